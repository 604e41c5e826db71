// Standard errors by the sandwich formula, which lets rows in a cluster be related in any way.

import ./connections { Connections }
import ./grouping
import ./influences { ByPredictor, Influences, Spread }
import ./lanes { Lanes, add_multiple, width }
import ./layout { Groups, Layout }
import ./least_squares { Solution }

// A variance this small beside that of unrelated rows means that the clusters' totals canceled.
const canceled = 1e-12

// With large counts, rounding can leave more than that. It leaves up to this share of the variance
// that makes each row a cluster, or up to `canceled` where several clusterings' are subtracted.
const rounding = 1e-20

// A variance this small beside a typical one means that the slope's own rows were fitted exactly,
// so that nothing in them shows how noisy they are.
const fitted_exactly = 1e-16

// A plain fit's influences are far closer than this share of a typical one.
const plain_noise = 1e-6

// They also have the rounding of what was subtracted to leave the residuals, up to this share of
// it.
const subtracted_noise = 1e-13

// `errors` has one for each predictor. If they're `in_doubt`, one may be only rounding, and it
// takes an exact fit to tell.
pub data Estimates { errors: List<F64?>, in_doubt: Bool = false }

pub type Estimator {
  // For a t distribution. It's 0 if the data leaves nothing to estimate an error from.
  pub readonly degrees_of_freedom: Size,
  correction: F64,  // For a small sample.
}

pub fn Estimator.new(
  layout: Layout,
  connections: Connections,
  clusterings: [Groups],
  slope_count: Size,
) -> Estimator {
  rows = layout.masses.observation_count
  groupings = List.filled_by(layout.groupings.size, at => Size(at))
  effects = connections.count_effects(layout, groupings)
  spare_rows = rows - slope_count - effects
  if spare_rows <= 0 { return Estimator { degrees_of_freedom: 0, correction: 1.0 } }

  cluster_count = clusterings.map(each => each.count()).min() else return Estimator {
    degrees_of_freedom: spare_rows,
    correction: F64(rows) / F64(spare_rows),
  }

  // Clustering already allows for the effects of groups that each lie inside a cluster. The overall
  // mean always counts. Both counts of effects are upper bounds, and either can be the lower one.
  crossing = groupings.filter(at => {
    not clusterings.any(clusters => layout.groupings[at].is_nested_in(clusters, layout.rows))
  })

  parameters = slope_count + connections.count_effects(layout, crossing).clamp(1, effects)
  Estimator {
    degrees_of_freedom: cluster_count - 1,
    correction: F64(cluster_count) / F64(cluster_count - 1) * F64(rows - 1)
      / F64(rows - parameters),
  }
}

// An error is none where a number would claim a certainty that the data
// doesn't give, as when only one cluster has any influence. `subtracted` is about the most that
// was taken from a row to leave its residual.
internal fn Estimator.standard_errors(
  self,
  layout: Layout,
  clusterings: [Groups],
  influences: Influences,
  spread: Spread,
  solution: Solution,
  subtracted: F64,
) -> Estimates {
  proved require every each in clusterings {
    each.group_of.size == layout.rows.size + layout.removed.size
  }

  predictor_count = solution.verdicts.size
  if @degrees_of_freedom == 0 {
    return Estimates { errors: List.filled(predictor_count, none) }
  }

  // Each clustering's spread counts each row's own square, which has to be counted once.
  of_rows = spread.squares.map(each => each.of_rows)
  var variances = copy (spread.of_clusters.first() else spread.squares.map(each => each.of_copies))
  for way, clusters in clusterings {
    if way > 0 {
      add_pairs(edit variances, 1.0, spread.of_clusters[way])
      add_pairs(edit variances, -1.0, of_rows)
    }

    add_overlaps(edit variances, -1.0, layout, influences, clusters, clusterings[way + 1..])
  }

  var estimates = Estimates { errors: [] }
  for at in 0..predictor_count {
    (squares, lane) = (spread.squares[at / width], at % width)
    variance = Variance {
      value: variances[at / width].of[lane],
      of_clusters: spread.of_clusters.map(each => each[at / width].of[lane]),
      of_rows: squares.of_rows.of[lane],
      unrelated: squares.of_copies.of[lane],
      of_pulls: squares.of_pulls.of[lane],
      typical: solution.typical_square * squares.of_pulls.of[lane],
      loud: max(solution.typical_square, spread.average_square) * squares.of_pulls.of[lane],
    }

    if variance.is_lost(layout.rows.size) {
      estimates.errors.push(none)
    } else {
      estimates.errors.push((@correction * variance.value).sqrt())
      if variance.may_be_noise(subtracted) { estimates.in_doubt = true }
    }
  }

  estimates
}

// One slope's variance, and what it would be in other cases.
type Variance {
  value: F64,
  of_clusters: List<F64>,  // With each clustering alone.
  of_rows: F64,            // With a cluster for each row.
  unrelated: F64,          // With no clusters, like the rest of these.
  of_pulls: F64,           // With residuals of 1.
  typical: F64,            // With residuals that are typical by mass.
  loud: F64,               // Or by row, if those are larger. Rounding goes by this.
}

// About how large the sums were that made it.
fn Variance.gross(self) -> F64 {
  if @of_clusters.is_empty() { @unrelated } else { @of_clusters.sum() + @of_rows }
}

fn Variance.is_lost(self, row_count: Size) -> Bool {
  lost = match @of_clusters.size {
    0 => 0.0
    1 => rounding
    else => canceled
  }

  if @unrelated < fitted_exactly * @typical or @value < lost * @of_rows { return true }
  if @of_clusters.size < 2 or @unrelated == 0.0 { return @value < canceled * @unrelated }

  // What's subtracted keeps all of its rounding, even in an exact fit.
  share = F64.epsilon() * (F64(row_count) / 4.0 + 8.0 * (1.0 + @loud / @unrelated).sqrt())
  @value < canceled * @unrelated + share * @gross()
}

// Whether errors in a plain fit's influences could account for all of it.
fn Variance.may_be_noise(self, subtracted: F64) -> Bool {
  squares =
    plain_noise.powi(2) * (@unrelated + @loud) + (subtracted_noise * subtracted).powi(2) * @of_pulls
  share = (squares / @unrelated).sqrt()
  @value < share * (2.0 + share) * @gross()
}

// With several clusterings, a pair of rows that's related in two ways mustn't count twice. So the
// clusterings' overlaps are subtracted and added in turn (Cameron, Gelbach and Miller, 2011).
// allow(deep-input): it goes one deeper for each call of `cluster_by`.
fn add_overlaps(
  edit variances: ByPredictor,
  sign: F64,
  layout: Layout,
  influences: Influences,
  clusters: Groups,
  later: [Groups],
) {
  decreases later.size
  proved require clusters.group_of.size == layout.rows.size + layout.removed.size

  for at, other in later {
    add_pairs(edit variances, sign, influences.overlap(clusters, other))
    if at + 1 == later.size { break }
    both = grouping.crossed(clusters.group_of, other.group_of)
    cells = Groups.new(both, layout.rows, layout.removed)
    add_overlaps(edit variances, -sign, layout, influences, cells, later[at + 1..])
  }
}

fn add_pairs(edit variances: ByPredictor, sign: F64, products: ByPredictor) {
  add_multiple(edit variances, Lanes(_ => sign), products)
}
