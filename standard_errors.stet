// Standard errors by the sandwich formula, which lets rows in a cluster be related in any way.

import ./connections { Connections }
import ./grouping
import ./influences { ByPredictor, Influences, Spread }
import ./lanes { Lanes, add_multiple, width }
import ./layout { Groups, Layout }
import ./least_squares { Solution }

// A variance this small beside that of unrelated rows means that the clusters' totals canceled.
const canceled = 1e-12

// With large counts, rounding can leave more than that. It leaves up to this share of the variance
// that makes each row a cluster, or up to `canceled` where several clusterings' are subtracted.
const rounding = 1e-20

// A variance this small beside a typical one means that the slope's own rows were fitted exactly,
// so that nothing in them shows how noisy they are.
const fitted_exactly = 1e-16

pub type Estimator {
  // For a t distribution. It's 0 if the data leaves nothing to estimate an error from.
  pub readonly degrees_of_freedom: Size,
  correction: F64,  // For a small sample.
}

pub fn Estimator.new(
  layout: Layout,
  connections: Connections,
  clusterings: [Groups],
  slope_count: Size,
) -> Estimator {
  rows = layout.masses.observation_count
  groupings = List.filled_by(layout.groupings.size, at => Size(at))
  effects = connections.count_effects(layout, groupings)
  spare_rows = rows - slope_count - effects
  if spare_rows <= 0 { return Estimator { degrees_of_freedom: 0, correction: 1.0 } }

  cluster_count = clusterings.map(each => each.count()).min() else return Estimator {
    degrees_of_freedom: spare_rows,
    correction: F64(rows) / F64(spare_rows),
  }

  // Clustering already allows for the effects of groups that each lie inside a cluster. The overall
  // mean always counts. Both counts of effects are upper bounds, and either can be the lower one.
  crossing = groupings.filter(at => {
    not clusterings.any(clusters => layout.groupings[at].is_nested_in(clusters, layout.rows))
  })

  parameters = slope_count + connections.count_effects(layout, crossing).clamp(1, effects)
  Estimator {
    degrees_of_freedom: cluster_count - 1,
    correction: F64(cluster_count) / F64(cluster_count - 1) * F64(rows - 1)
      / F64(rows - parameters),
  }
}

// Returns one for each predictor. It's none where a number would claim a certainty that the data
// doesn't give, as when only one cluster has any influence.
internal fn Estimator.standard_errors(
  self,
  layout: Layout,
  clusterings: [Groups],
  influences: Influences,
  spread: Spread,
  solution: Solution,
) -> List<F64?> {
  proved require every each in clusterings {
    each.group_of.size == layout.rows.size + layout.removed.size
  }

  predictor_count = solution.verdicts.size
  if @degrees_of_freedom == 0 { return List.filled(predictor_count, none) }

  // Each clustering's spread counts each row's own square, which has to be counted once.
  of_rows = spread.squares.map(each => each.of_rows)
  var variances = copy (spread.of_clusters.first() else spread.squares.map(each => each.of_copies))
  for way, clusters in clusterings {
    if way > 0 {
      add_pairs(edit variances, 1.0, spread.of_clusters[way])
      add_pairs(edit variances, -1.0, of_rows)
    }

    add_overlaps(edit variances, -1.0, layout, influences, clusters, clusterings[way + 1..])
  }

  lost = match clusterings.size {
    0 => 0.0
    1 => rounding
    else => canceled
  }

  List.filled_by(predictor_count, at => {
    (squares, lane) = (spread.squares[at / width], at % width)
    (variance, unrelated) = (variances[at / width].of[lane], squares.of_copies.of[lane])
    typical = solution.typical_square * squares.of_pulls.of[lane]
    if unrelated < fitted_exactly * typical or variance < lost * squares.of_rows.of[lane] {
      return none
    }

    if variance < canceled * unrelated { none } else { (@correction * variance).sqrt() }
  })
}

// With several clusterings, a pair of rows that's related in two ways mustn't count twice. So the
// clusterings' overlaps are subtracted and added in turn (Cameron, Gelbach and Miller, 2011).
// allow(deep-input): it goes one deeper for each call of `cluster_by`.
fn add_overlaps(
  edit variances: ByPredictor,
  sign: F64,
  layout: Layout,
  influences: Influences,
  clusters: Groups,
  later: [Groups],
) {
  decreases later.size
  proved require clusters.group_of.size == layout.rows.size + layout.removed.size

  for at, other in later {
    add_pairs(edit variances, sign, influences.overlap(clusters, other))
    if at + 1 == later.size { break }
    both = grouping.crossed(clusters.group_of, other.group_of)
    cells = Groups.new(both, layout.rows, layout.removed)
    add_overlaps(edit variances, -sign, layout, influences, cells, later[at + 1..])
  }
}

fn add_pairs(edit variances: ByPredictor, sign: F64, products: ByPredictor) {
  add_multiple(edit variances, Lanes(_ => sign), products)
}
