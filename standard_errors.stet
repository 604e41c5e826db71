// Standard errors by the sandwich formula, which lets rows in a cluster be related in any way.

import math
import ./connections { Connections }
import ./grouping { Grouping, by_key }
import ./layout { Groups, Layout }

// A variance this small beside that of unrelated rows means that the clusters' totals canceled.
const canceled = 1e-12

pub type Estimator {
  // For a t distribution. It's 0 if the data leaves nothing to estimate an error from.
  pub readonly degrees_of_freedom: Size,
  correction: F64,    // For a small sample.
  terms: List<Term>,  // Empty if the rows are unrelated.
}

// With several clusterings, a pair of rows that's related in two ways mustn't count twice. So the
// clusterings' overlaps are subtracted and added in turn (Cameron, Gelbach and Miller, 2011).
type Term { sign: F64, clusters: Grouping }

pub fn Estimator.new(
  layout: Layout,
  connections: Connections,
  clusterings: [Groups],
  slope_count: Size,
) -> Estimator {
  rows = layout.rows.size
  groupings = List.filled_by(layout.groupings.size, at => Size(at))
  effects = connections.count_effects(layout, groupings)
  spare_rows = rows - slope_count - effects
  if spare_rows <= 0 {
    return Estimator { degrees_of_freedom: 0, correction: 1.0, terms: [] }
  }

  cluster_count = clusterings.map(each => each.count()).min() else return Estimator {
    degrees_of_freedom: spare_rows,
    correction: F64(rows) / F64(spare_rows),
    terms: [],
  }

  // Clustering already allows for the effects of groups that each lie inside a cluster. The overall
  // mean always counts. Both counts of effects are upper bounds, and either can be the lower one.
  crossing = groupings.filter(at => {
    not clusterings.any(clusters => layout.groupings[at].is_nested_in(clusters, layout.rows))
  })

  parameters = slope_count + connections.count_effects(layout, crossing).clamp(1, effects)
  Estimator {
    degrees_of_freedom: cluster_count - 1,
    correction: F64(cluster_count) / F64(cluster_count - 1) * F64(rows - 1)
      / F64(rows - parameters),
    terms: terms_of(
      clusterings.map(each => by_key(layout.rows, row => each.group_of[row]).grouping)
    ),
  }
}

fn terms_of(clusterings: [Grouping]) -> List<Term> {
  var terms = List<Term>()
  for clusters in clusterings {
    overlaps =
      terms.map(term => Term { sign: -term.sign, clusters: term.clusters.crossed_with(clusters) })
    terms.append(overlaps)
    terms.push(Term { sign: 1.0, clusters })
  }

  terms
}

// Takes each row's influence on a slope. Returns none where a number would claim a certainty that
// the data doesn't give, as when only one cluster has any influence.
pub fn Estimator.standard_error(self, influences: [F64]) -> F64? {
  if @degrees_of_freedom == 0 { return none }

  unrelated = math.dot(influences, influences)
  variance = if @terms.is_empty() {
    unrelated
  } else {
    math.sum_of(@terms, term => term.sign * sum_of_squared_totals(term.clusters, influences))
  }

  if variance < canceled * unrelated { none } else { (@correction * variance).sqrt() }
}

fn sum_of_squared_totals(clusters: Grouping, values: [F64]) -> F64 {
  var totals = List.filled(clusters.group_count(), 0.0)
  for row, cluster in clusters.group_of { totals[cluster] += values[row] }
  math.dot(totals, totals)
}
