// Standard errors by the sandwich formula, which lets rows in a cluster be related in any way.

import ./connections { Connections }
import ./grouping
import ./influences { ByPredictor, Influences, Spread }
import ./lanes { Lanes, add_multiple, width }
import ./layout { Groups, Layout }
import ./least_squares { Solution }

// A variance this small beside that of unrelated rows means that the clusters' totals canceled.
const canceled = 1e-12

// With large counts, rounding can leave more than that. It leaves up to this share of the variance
// that makes each row a cluster, or up to `canceled` where several clusterings' are subtracted.
const canceled_with_counts = 1e-20

// A variance this small beside a typical one means that the slope's own rows were fitted exactly,
// so that nothing in them shows how noisy they are.
const fitted_exactly = 1e-16

// A plain fit's influences are right to well within this share of a typical one.
const plain_noise = 1e-6

// Its residuals are right to within this share of what was subtracted to leave them.
const subtracted_noise = 1e-13

// `errors` has one for each predictor. If they're `in_doubt`, one may be only rounding, and it
// takes an exact fit to tell.
pub data Estimates { errors: List<F64?>, in_doubt: Bool = false }

pub type Estimator {
  // For a t distribution. It's 0 if the data leaves nothing to estimate an error from.
  pub readonly degrees_of_freedom: Size,
  correction: F64,  // For a small sample.
}

pub fn Estimator.new(
  layout: Layout,
  connections: Connections,
  clusterings: [Groups],
  slope_count: Size,
) -> Estimator {
  rows = layout.masses.observation_count
  groupings = List.filled_by(layout.groupings.size, at => Size(at))
  effects = connections.count_effects(layout, groupings)
  spare_rows = rows - slope_count - effects
  if spare_rows <= 0 { return Estimator { degrees_of_freedom: 0, correction: 1.0 } }

  cluster_count = clusterings.map(each => each.count()).min() else return Estimator {
    degrees_of_freedom: spare_rows,
    correction: F64(rows) / F64(spare_rows),
  }

  // Clustering already allows for the effects of groups that each lie inside a cluster. The overall
  // mean always counts. Both counts of effects are upper bounds, and either can be the lower one.
  crossing = groupings.filter(at => {
    not clusterings.any(clusters => layout.groupings[at].is_nested_in(clusters, layout.rows))
  })

  parameters = slope_count + connections.count_effects(layout, crossing).clamp(1, effects)
  Estimator {
    degrees_of_freedom: cluster_count - 1,
    correction: F64(cluster_count) / F64(cluster_count - 1) * F64(rows - 1)
      / F64(rows - parameters),
  }
}

// An error is none where a number would claim a certainty that the data
// doesn't give, as when only one cluster has any influence. `subtracted` is about the most that
// was taken from a row to leave its residual.
internal fn Estimator.standard_errors(
  self,
  layout: Layout,
  clusterings: [Groups],
  influences: Influences,
  spread: Spread,
  solution: Solution,
  subtracted: F64,
) -> Estimates {
  proved require every each in clusterings {
    each.group_of.size == layout.rows.size + layout.removed.size
  }

  predictor_count = solution.verdicts.size
  if @degrees_of_freedom == 0 {
    return Estimates { errors: List.filled(predictor_count, none) }
  }

  // Each clustering's spread counts each row's own square, which has to be counted once.
  of_rows = spread.squares.map(each => each.of_rows)
  var variances = copy (spread.of_clusters.first() else spread.squares.map(each => each.of_copies))
  for way, clusters in clusterings {
    if way > 0 {
      add_pairs(edit variances, 1.0, spread.of_clusters[way])
      add_pairs(edit variances, -1.0, of_rows)
    }

    add_overlaps(edit variances, -1.0, layout, influences, clusters, clusterings[way + 1..])
  }

  var estimates = Estimates { errors: [] }
  for at in 0..predictor_count {
    (squares, lane) = (spread.squares[at / width], at % width)
    variance = Variance {
      value: variances[at / width].of[lane],
      of_clusters: spread.of_clusters.map(each => each[at / width].of[lane]),
      of_rows: squares.of_rows.of[lane],
      unrelated: squares.of_copies.of[lane],
      of_pulls: squares.of_pulls.of[lane],
      typical: solution.typical_square * squares.of_pulls.of[lane],
      most: solution.typical_square * layout.masses.total * solution.weight_squares[at],
    }

    if variance.is_lost(layout.rows.size) {
      estimates.errors.push(none)
    } else {
      estimates.errors.push((@correction * variance.value).sqrt())
      if variance.may_be_noise(layout.rows.size, subtracted) { estimates.in_doubt = true }
    }
  }

  estimates
}

// One slope's variance, and what it would be in other cases.
type Variance {
  value: F64,
  of_clusters: List<F64>,  // With each clustering alone.
  of_rows: F64,            // With a cluster for each row.
  unrelated: F64,          // With no clusters,
  of_pulls: F64,           // and then with residuals of 1,
  typical: F64,            // or with typical ones.
  most: F64,               // The most that these residuals could give, in any rows.
}

// About how large the sums were that made it.
fn Variance.gross(self) -> F64 {
  if @of_clusters.is_empty() { @unrelated } else { @of_clusters.sum() + @of_rows }
}

fn Variance.is_lost(self, row_count: Size) -> Bool {
  lost = match @of_clusters.size {
    0 => 0.0
    1 => canceled_with_counts
    else => canceled
  }

  if @unrelated < fitted_exactly * @typical or @value < lost * @of_rows { return true }

  // A difference keeps the rounding of its sums and of their influences, even in an exact fit.
  sums = F64(row_count) / 4.0 * @gross() + 4.0 * @gross().sqrt() * @most.sqrt()
  @value < canceled * @unrelated + if @of_clusters.size > 1 { F64.epsilon() * sums } else { 0.0 }
}

// Whether errors in a plain fit's influences could account for all of it.
fn Variance.may_be_noise(self, row_count: Size, subtracted: F64) -> Bool {
  of_sweeps = plain_noise.powi(2) * (1.0 + @most / F64(row_count) / @of_rows)
  of_subtracting = (subtracted_noise * subtracted).powi(2) * @of_pulls / @unrelated
  share = (of_sweeps + of_subtracting).sqrt()
  @value < share * (2.0 + share) * @gross()
}

// With several clusterings, a pair of rows that's related in two ways mustn't count twice. So the
// clusterings' overlaps are subtracted and added in turn (Cameron, Gelbach and Miller, 2011).
// allow(deep-input): it goes one deeper for each call of `cluster_by`.
fn add_overlaps(
  edit variances: ByPredictor,
  sign: F64,
  layout: Layout,
  influences: Influences,
  clusters: Groups,
  later: [Groups],
) {
  decreases later.size
  proved require clusters.group_of.size == layout.rows.size + layout.removed.size

  for at, other in later {
    add_pairs(edit variances, sign, influences.overlap(clusters, other))
    if at + 1 == later.size { break }
    both = grouping.crossed(clusters.group_of, other.group_of)
    cells = Groups.new(both, layout.rows, layout.removed)
    add_overlaps(edit variances, -sign, layout, influences, cells, later[at + 1..])
  }
}

fn add_pairs(edit variances: ByPredictor, sign: F64, products: ByPredictor) {
  add_multiple(edit variances, Lanes(_ => sign), products)
}
