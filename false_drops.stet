// The limit on what counts as explained is a share of a predictor's range. So a code for missing
// data, such as 9999999999 throughout one store, can make real differences look like nothing. This
// checks such a drop, by fitting again without the codes.

import parallel
import ./columns { NotConverged }
import ./connections { Connections }
import ./grouping { Grouping }
import ./layout { Groups, Layout }
import ./least_squares { Verdict }
import ./regression { Regression }
import ./singletons { Selection }
import ./variables { Values, is_huge }
import ./weighting { Weighting }

// A huge number stands out once it's this many ranges away from the ordinary ones. A nearer one
// hardly changes the limit.
const far = 10.0

// Ordinary numbers that are all this close can't be told from one number and its rounding dust.
const dust = 1e-13

// A predictor that got itself or a later one dropped, and the row of its largest number to blame.
pub data Culprit { predictor: Size, row: Size }

// `values` has the predictors and then the outcome, and `found` is their fit.
internal fn find_culprit(
  groupings: [Grouping],
  weighting: Weighting,
  layout: Layout,
  values: [read Values],
  found: Regression,
  max_sweeps: Int,
) -> Culprit? fails NotConverged {
  proved require every each in groupings {
    each.group_of.size == layout.rows.size + layout.removed.size
  }

  claim if succeeds and result is some(culprit) {
    values.get(culprit.predictor) is some(each) and each.is_beyond_a_million(culprit.row)
  }

  suspects = Set.of(found.noise_sources.flatten())
  for retry in Retry.all {
    if suspects.all(at => retry.ordinary(values[at], layout) is none) { continue }

    bounds = values[..values.size - 1].map(each => retry.ordinary(each, layout))
    verdicts = match retry {
      :swap_codes => with_codes_swapped(layout, values, bounds, max_sweeps)
      :leave_out_rows =>
        with_rows_left_out(groupings, weighting, layout, values, bounds, max_sweeps)
    }

    for at, verdict in verdicts {
      if verdict is :dropped(_) { continue }
      for predictor in found.noise_sources[at] {
        if bounds[predictor]?.largest_outlier(values[predictor], layout.rows) is some(row) {
          return Culprit { predictor, row }
        }
      }
    }
  }

  none
}

// A code is a huge number that's in all of a group's used rows. The group's effect would take up an
// ordinary number just as well, so a code can be swapped for one. Huge numbers that differ within a
// group can only be left out. That isn't enough for codes, since a slope may rest on their rows, as
// it does if every other store charges the list price.
type Retry = swap_codes | leave_out_rows

fn with_codes_swapped(
  layout: Layout,
  values: [read Values],
  bounds: [Ordinary?],
  max_sweeps: Int,
) -> List<Verdict> fails NotConverged {
  tamed = List.filled_by(bounds.size, at => {
    Values.read(values[at].all, value => bounds[at]?.tame(value) else value)
  })

  var swapped: List<read Values> = tamed.map(each => each)
  swapped.push(values[bounds.size])
  verdicts_of(layout, swapped, max_sweeps)
}

// There are no verdicts if no rows are left.
fn with_rows_left_out(
  groupings: [Grouping],
  weighting: Weighting,
  layout: Layout,
  values: [read Values],
  bounds: [Ordinary?],
  max_sweeps: Int,
) -> List<Verdict> fails NotConverged {
  proved require every each in groupings {
    each.group_of.size == layout.rows.size + layout.removed.size
  }

  var is_used = List.filled(layout.rows.size + layout.removed.size, false)
  for row in layout.rows { is_used[row] = true }
  for at, each in bounds {
    ordinary = each else continue
    for row in layout.rows {
      if ordinary.excludes(values[at].all[row]) { is_used[row] = false }
    }
  }

  rows = Selection.of(is_used)
  if rows.used.is_empty() { return [] }
  smaller = Layout.new(groupings, rows.used, rows.removed).weighted(weighting)
  verdicts_of(smaller, values, max_sweeps)
}

fn verdicts_of(layout: Layout, values: [read Values], max_sweeps: Int) -> List<Verdict>
    fails NotConverged {
  regression.regress(layout, Connections.new(layout), values, [], max_sweeps).verdicts
}

// The bounds of a predictor's ordinary numbers.
type Ordinary { low: F64, high: F64 }

// Returns none unless there are ordinary rows that vary, and a used row stands out from them.
fn Ordinary.of(values: Values, rows: [Size], is_ordinary: fn(Size) -> Bool) -> Ordinary? {
  var low = F64.infinity(), high = -F64.infinity()
  for row in rows {
    value = values.all[row]
    if not (low <= value <= high) and is_ordinary(row) {
      (low, high) = (min(low, value), max(high, value))
    }
  }

  ordinary = Ordinary { low, high }
  if high - low <= dust or not rows.any(row => ordinary.excludes(values.all[row])) { return none }
  ordinary
}

fn Ordinary.excludes(self, value: F64) -> Bool {
  is_huge(value) and max(@low - value, value - @high) > far * (@high - @low)
}

fn Ordinary.tame(self, value: F64) -> F64 {
  if @excludes(value) { value.clamp(@low, @high) } else { value }
}

fn Ordinary.largest_outlier(self, values: Values, rows: [Size]) -> Size? {
  rows.filter(row => @excludes(values.all[row])).max_by(row => values.all[row].abs())
}

// Returns none if this retry would leave the predictor as it is.
fn Retry.ordinary(self, values: Values, layout: Layout) -> Ordinary? {
  if not values.has_huge() { return none }

  are_level = parallel.filled_by(layout.groupings.size, at => {
    level_groups(values, layout.groupings[at], layout.rows)
  })

  // If one grouping explains the predictor, its size doesn't matter.
  if are_level.any(is_level => not is_level.has(false)) { return none }

  match self {
    :swap_codes => Ordinary.of(values, layout.rows, row => {
      not is_huge(values.all[row]) or not is_in_any(are_level, layout, row)
    })

    // Where the numbers run on past a million without a gap, no row is to blame.
    :leave_out_rows => {
      ordinary = try Ordinary.of(values, layout.rows, row => not is_huge(values.all[row]))
      for row in layout.rows {
        if is_huge(values.all[row]) and not ordinary.excludes(values.all[row]) { return none }
      }

      ordinary
    }
  }
}

fn is_in_any(are_marked: [List<Bool>], layout: Layout, row: Size) -> Bool {
  for at, is_marked in are_marked {
    if is_marked[layout.groupings[at].group_of[row]] { return true }
  }

  false
}

// For each group, whether its used rows all have the same value.
fn level_groups(values: Values, groups: Groups, rows: [Size]) -> List<Bool> {
  var firsts = List.filled(groups.sizes.size, 0.0), is_level = List.filled(groups.sizes.size, true)
  for row in groups.first_rows { firsts[groups.group_of[row]] = values.all[row] }
  for row in rows {
    group = groups.group_of[row]
    if values.all[row] != firsts[group] { is_level[group] = false }
  }

  is_level
}
