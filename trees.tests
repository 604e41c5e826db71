import random
import ./runs
import ./tests/samples { Sample, labeled }
import ./weighting { Weighting }

// Each run has two rows, which link a new group to an earlier one. The last run has the same groups
// as the first, and is so light that it hardly holds them back.
test "if the links make a tree, its means take out all of the totals" {
  var rng = random.new(each(0..20))
  groups = labeled(100, row => {
    if row >= 98 { row - 98 } else if row % 2 == 1 { row / 2 + 1 } else { rng.below(row / 2 + 1) }
  })

  weights = List.filled_by(100, row => if row >= 98 { 1.0 } else { 1e6 * 1e3.pow(rng.float()) })
  (sample, weighting) = (Sample.new([labeled(100, row => row / 2), groups]), Weighting { weights })
  layout = sample.layout().weighted(weighting)
  parts = runs.sort(layout, layout.groupings[0], [layout.groupings[1].group_of])
  of_runs = networks.tally(parts, 0, 50, group => group)

  var totals = List.filled_by(50, _ => Lanes(_ => rng.normal()))
  totals[0] = Lanes(lane => -totals[1..].sum(total => total.of[lane]))
  effects = Trees.new(of_runs, 50).means_of(totals)
  for run in 0..50 {
    [a, b] = of_runs.links_of(run) else panic("a run has two groups")
    flow = (effects[a.to] - effects[b.to]) * (a.weight * b.weight / (a.weight + b.weight))
    totals[a.to] -= flow
    totals[b.to] += flow
  }

  expect totals.all(total => total.of.all(rest => rest.abs() < 1e-4))
}
