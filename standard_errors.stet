// Standard errors by the sandwich formula, which lets rows in a cluster be related in any way.

import ./columns { Columns }
import ./connections { Connections }
import ./grouping
import ./influences { ByPredictor, Influences, Spread }
import ./lanes { Lanes, add_multiple, width }
import ./layout { Groups, Layout }
import ./least_squares { Solution }
import ./variances { Variance }

pub data Estimates {
  errors: List<F64?>,         // One for each predictor.
  variances: List<Variance>,  // One for each error that isn't none.
  degrees_of_freedom: Size,
  residuals: List<F64>,  // They're found along the way, and are multiplied by `unit`.
}

// An error is none where a number would claim a certainty that the data doesn't give, as when only
// one cluster has any influence.
internal fn estimate(
  layout: Layout,
  connections: Connections,
  clusterings: [Groups],
  columns: Columns,
  solution: Solution,
  unit: F64,
) -> Estimates {
  proved require every each in clusterings {
    each.group_of.size == layout.rows.size + layout.removed.size
  }

  slope_count = solution.verdicts.count(verdict => verdict is :slope(_))
  Estimator { degrees_of_freedom, correction } =
    Estimator.new(layout, connections, clusterings, slope_count)
  influences = Influences.new(layout, columns, solution)
  spread = influences.spread(clusterings, unit)

  var errors: List<F64?> = List.filled(solution.verdicts.size, none), variances = List<Variance>()
  if degrees_of_freedom > 0 {
    for at, variance in variances_of(layout, clusterings, influences, spread, solution) {
      if variance.is_lost(layout.rows.size) { continue }
      errors[at] = (correction * variance.value).sqrt()
      variances.push(variance)
    }
  }

  Estimates { errors, variances, degrees_of_freedom, residuals: spread.residuals }
}

type Estimator {
  // For a t distribution. It's 0 if the data leaves nothing to estimate an error from.
  degrees_of_freedom: Size,
  correction: F64,  // For a small sample.
}

fn Estimator.new(
  layout: Layout,
  connections: Connections,
  clusterings: [Groups],
  slope_count: Size,
) -> Estimator {
  rows = layout.masses.observation_count
  groupings = List.filled_by(layout.groupings.size, at => Size(at))
  effects = connections.count_effects(layout, groupings)
  spare_rows = rows - slope_count - effects
  if spare_rows <= 0 { return Estimator { degrees_of_freedom: 0, correction: 1.0 } }

  cluster_count = clusterings.map(each => each.count()).min() else return Estimator {
    degrees_of_freedom: spare_rows,
    correction: F64(rows) / F64(spare_rows),
  }

  // Clustering already allows for the effects of groups that each lie inside a cluster. The overall
  // mean always counts. Both counts of effects are upper bounds, and either can be the lower one.
  crossing = groupings.filter(at => {
    not clusterings.any(clusters => layout.groupings[at].is_nested_in(clusters, layout.rows))
  })

  parameters = slope_count + connections.count_effects(layout, crossing).clamp(1, effects)
  Estimator {
    degrees_of_freedom: cluster_count - 1,
    correction: F64(cluster_count) / F64(cluster_count - 1) * F64(rows - 1)
      / F64(rows - parameters),
  }
}

// One for each predictor, before the correction.
fn variances_of(
  layout: Layout,
  clusterings: [Groups],
  influences: Influences,
  spread: Spread,
  solution: Solution,
) -> List<Variance> {
  proved require every each in clusterings {
    each.group_of.size == layout.rows.size + layout.removed.size
  }

  // Each clustering's spread counts each row's own square, which has to be counted once.
  of_rows = spread.squares.map(each => each.of_rows)
  var variances = copy (spread.of_clusters.first() else spread.squares.map(each => each.of_copies))
  for at, clusters in clusterings {
    if at > 0 {
      add_pairs(edit variances, 1.0, spread.of_clusters[at])
      add_pairs(edit variances, -1.0, of_rows)
    }

    add_overlaps(edit variances, -1.0, layout, influences, clusters, clusterings[at + 1..])
  }

  List.filled_by(solution.verdicts.size, at => {
    (squares, lane) = (spread.squares[at / width], at % width)
    Variance {
      value: variances[at / width].of[lane],
      of_clusters: spread.of_clusters.map(each => each[at / width].of[lane]),
      of_rows: squares.of_rows.of[lane],
      unrelated: squares.of_copies.of[lane],
      of_pulls: squares.of_pulls.of[lane],
      typical: solution.typical_square * squares.of_pulls.of[lane],
      most: solution.typical_square * layout.masses.total * solution.weight_squares[at],
    }
  })
}

// With several clusterings, a pair of rows that's related in two ways mustn't count twice. So the
// clusterings' overlaps are subtracted and added in turn (Cameron, Gelbach and Miller, 2011).
// allow(deep-input): it goes one deeper for each call of `cluster_by`.
fn add_overlaps(
  edit variances: ByPredictor,
  sign: F64,
  layout: Layout,
  influences: Influences,
  clusters: Groups,
  later: [Groups],
) {
  decreases later.size
  proved require clusters.group_of.size == layout.rows.size + layout.removed.size

  for at, other in later {
    add_pairs(edit variances, sign, influences.overlap(clusters, other))
    if at + 1 == later.size { break }
    both = grouping.crossed(clusters.group_of, other.group_of)
    cells = Groups.new(both, layout.rows, layout.removed)
    add_overlaps(edit variances, -sign, layout, influences, cells, later[at + 1..])
  }
}

fn add_pairs(edit variances: ByPredictor, sign: F64, products: ByPredictor) {
  add_multiple(edit variances, Lanes(_ => sign), products)
}
