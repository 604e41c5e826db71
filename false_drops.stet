// The limit on what counts as explained is a share of a predictor's range. So a code for missing
// data, such as 9999999999 throughout one store, can make real differences look like nothing. This
// checks such a drop, by fitting again without the codes.

import ./columns { NotConverged }
import ./connections { Connections }
import ./layout { Groups, Layout }
import ./regression { Regression }
import ./variables { Values, is_huge }

// A huge number stands out once it's this many ranges away from the ordinary ones. A nearer one
// hardly changes the limit.
const far = 10.0

// Ordinary numbers that are all this close can't be told from one number and its rounding dust.
const dust = 1e-13

// A predictor that got itself or a later one dropped, and the row of its largest number to blame.
pub data Culprit { predictor: Size, row: Size }

// `values` has the predictors and then the outcome, and `found` is their fit.
internal fn find_culprit(
  layout: Layout,
  values: [read Values],
  found: Regression,
  max_sweeps: Int,
) -> Culprit? fails NotConverged {
  claim if succeeds and result is some(culprit) {
    values.get(culprit.predictor) is some(each) and each.is_beyond_a_million(culprit.row)
  }

  suspects = Set.of(found.noise_sources.flatten())
  if suspects.all(at => apart_from_codes(values[at], layout) is none) { return none }

  // A group's effect takes up any value that fills it, so a code can be swapped for another.
  outcome = values.size - 1
  bounds = List.filled_by(values.size, at => {
    if at < outcome { apart_from_codes(values[at], layout) } else { none }
  })

  tamed = List.filled_by(values.size, at => {
    Values.read(values[at].all, value => bounds[at]?.tame(value) else value)
  })

  again =
    regression.regress(layout, Connections.new(layout), tamed.map(each => each), [], max_sweeps)
  for at, sources in found.noise_sources {
    if again.verdicts[at] is :dropped(_) { continue }
    for predictor in sources {
      ordinary = bounds[predictor] else continue
      if ordinary.largest_outlier(values[predictor], layout.rows) is some(row) {
        return Culprit { predictor, row }
      }
    }
  }

  none
}

// The bounds of a predictor's ordinary numbers.
type Ordinary { low: F64, high: F64 }

// Returns none unless the ordinary rows vary, and a used row stands out from them.
fn Ordinary.of(values: Values, rows: [Size], is_ordinary: fn(Size) -> Bool) -> Ordinary? {
  var low = F64.infinity(), high = -F64.infinity()
  for row in rows {
    if is_ordinary(row) {
      (low, high) = (min(low, values.all[row]), max(high, values.all[row]))
    }
  }

  ordinary = Ordinary { low, high }
  if high - low <= dust or not rows.any(row => ordinary.excludes(values.all[row])) { return none }
  ordinary
}

fn Ordinary.excludes(self, value: F64) -> Bool {
  is_huge(value) and max(@low - value, value - @high) > far * (@high - @low)
}

fn Ordinary.tame(self, value: F64) -> F64 {
  if @excludes(value) { value.clamp(@low, @high) } else { value }
}

fn Ordinary.largest_outlier(self, values: Values, rows: [Size]) -> Size? {
  rows.filter(row => @excludes(values.all[row])).max_by(row => values.all[row].abs())
}

// A code is a huge number that's in all of a group's used rows.
fn apart_from_codes(values: Values, layout: Layout) -> Ordinary? {
  if not values.has_huge() { return none }

  var are_level = List<List<Bool>>()
  for groups in layout.groupings {
    is_level = level_groups(values, groups, layout.rows)
    if not is_level.has(false) { return none }  // This grouping explains it, whatever its size.
    are_level.push(is_level)
  }

  Ordinary.of(values, layout.rows, row => {
    not is_huge(values.all[row]) or not is_in_any(are_level, layout, row)
  })
}

fn is_in_any(are_marked: [List<Bool>], layout: Layout, row: Size) -> Bool {
  for at, is_marked in are_marked {
    if is_marked[layout.groupings[at].group_of[row]] { return true }
  }

  false
}

// For each group, whether its used rows all have the same value.
fn level_groups(values: Values, groups: Groups, rows: [Size]) -> List<Bool> {
  var firsts = List.filled(groups.sizes.size, 0.0), is_level = List.filled(groups.sizes.size, true)
  for row in groups.first_rows { firsts[groups.group_of[row]] = values.all[row] }
  for row in rows {
    group = groups.group_of[row]
    if values.all[row] != firsts[group] { is_level[group] = false }
  }

  is_level
}
