// The variables of a fit, less what the groups explain. What's left of a row is worked out from the
// model's own number whenever it's needed, which is faster than storing it as well as smaller.

part precision, sums, surveys, wide_rows

import parallel
import ./lanes { Lanes, width, zero, zeros }
import ./layout { Layout }
import ./subtracted { Subtracted }
import ./sweeps { ByGroup, Summary, Sweeper, no_limits }
import ./tiles { Totals, tile_size }
import ./variables { Variable }
import ./wide { Wide }

// A mean has vanished once it's this small beside the largest number that's left. In a group of a
// million sorted rows, the rounding of its sum can hide a few times that.
const tolerance = 1e-12

pub data NotConverged {}

// Columns are numbered in the order that they're given. A batch is eight that share their lanes.
pub type Columns {
  pub readonly layout: read Layout,
  max_steps: Int,
  columns: List<Column>,
  effects: List<ByGroup> = [],  // For each batch, what's been subtracted from its values.
  low_effects: List<ByGroup> = [],  // Their low parts, if the batch is wide.
  pub readonly largest: List<F64>,  // For each column, the size of the largest number left.
  pub readonly products: List<List<F64>>,  // For each two columns, their dot product by mass.
} where largest.size == columns.size, products.size == columns.size

// A column starts as its variable less `center`, and can be replaced by numbers of its own.
type Column { variable: Variable, center: F64, replacement: Replacement? = none }

// A column's own numbers, and what had been subtracted to leave them.
type Replacement { by_row: ByRow, subtracted: Subtracted }

// The column `at` becomes a sum of multiples of the columns, as the changes before this leave them.
pub data Change { at: Size, multiples: List<F64> }

// Subtracts group means from each variable until they vanish.
pub fn Columns.new(
  layout: Layout,
  take variables: List<Variable>,
  edit sweeper: Sweeper,
  max_sweeps: Int,
) -> Columns fails NotConverged {
  from layout, variables

  count = variables.size
  var columns = Columns {
    layout,
    // A sweep goes through the groupings and back, which is two steps. The first is a plain one.
    max_steps: max_sweeps.saturating_mul(2) - 1,
    columns: variables.map(variable => Column { variable, center: variable.center() }),
    largest: List.filled(count, 0.0),
    products: List.filled(count, List.filled(count, 0.0)),
  }

  for batch in 0..count.ceil_div(width) {
    columns.effects.push([])
    columns.low_effects.push([])
    columns.demean(batch, pending: [], is_fresh: true, edit sweeper)
  }

  columns
}

pub fn Columns.count(self) -> Size { @columns.size }
pub fn Columns.batch_count(self) -> Size { @effects.size }

// The multiples that make up just one column.
pub fn Columns.only(self, at: Size) -> List<F64> {
  List.filled_by(@count(), other => F64(Int(other == at)))
}

// Replaces some columns, and demeans them afresh. The changes are in order of their columns.
pub fn Columns.replace(edit self, changes: [Change], edit sweeper: Sweeper) fails NotConverged {
  @store(changes)
  batches = Set.of(changes.map(change => Size(change.at / width))).keys()
  for done, batch in batches {
    @demean(batch, pending: batches[done + 1..], is_fresh: batches.size > 1, edit sweeper)
  }
}

// The sweeps only see totals, whose rounding is large beside a column that they nearly explain. So
// demeaning goes in rounds, each of which looks at the rows, and then sweeps any mean that's left.
//
// Each round takes more care than the last. One that `keeps_errors` adds up its totals with their
// rounding errors. One that `stores` first stores what's left of a column, and sweeps that as a
// variable of its own. Wide numbers leave room for more rounds before that's needed.
table Round | keeps_errors: Bool | stores: Bool | stores_if_wide: Bool {
  first     | false              | false        | false
  second    | false              | true         | false
  third     | true               | true         | false
  later     | true               | true         | true
}

table Round.next(self) -> Round {
  :first           => :second
  :second          => :third
  :third or :later => :later
}

// How much of the allowance of steps a round uses up, if it took `steps`. Rounding can call for
// three rounds, and each gets the whole allowance. Later ones share what the third left, and always
// use some, so that they end.
fn Round.cost(self, steps: Int) -> Int {
  match self {
    :first | :second => 0
    :third => max(steps, 0)
    :later => max(steps, 1)
  }
}

// A look at the rows also finds the batch's products with every batch but the `pending` ones, which
// will find their own. That's most of its time, so a batch that `is_fresh` is swept once before
// that's tried.
fn Columns.demean(edit self, batch: Size, pending: [Size], is_fresh: Bool, edit sweeper: Sweeper)
    fails NotConverged {
  // It returns only after a look at the rows has found no mean left.
  claim if succeeds { last Columns.open_lanes returned open and open.is_empty() }

  others = List.filled_by(@batch_count(), each => Size(each)).filter(each => not pending.has(each))
  var steps_left = @max_steps, round = Round.first
  loop {
    decreases (Int(Round.later) - Int(round), max(steps_left + 1, 0))

    is_swept = not @effects[batch].is_empty()
    may_be_done = not (is_fresh and round is :first)
    var summary = @survey(batch, if may_be_done { others[..] } else { [] }, round.keeps_errors)
    open = @open_lanes(batch, summary)
    if may_be_done and open.is_empty() { return }
    if steps_left < 0 { fail NotConverged {} }

    stores = if @sweeps_wide(batch) { round.stores_if_wide } else { round.stores }
    if stores {
      @store(open.map(lane => Change {
        at: batch * width + lane,
        multiples: @only(batch * width + lane),
      }))
    }

    if is_swept { summary.keep_only(Lanes(lane => F64(Int(open.has(lane))))) }
    (effects, steps) = sweeper.sweep(@layout, summary, steps_left)
    @add_effects(batch, effects)

    // A sweep that took all of its steps is the last, though the rows get one more look.
    steps_left = if steps == steps_left { -1 } else { steps_left - round.cost(steps) }
    round = round.next()
  }
}

// The lanes whose means haven't vanished.
fn Columns.open_lanes(self, batch: Size, summary: Summary) -> List<Size> {
  worst = summary.largest_mean(@layout)
  var open = List<Size>()
  for lane, column in @columns.chunk_up_to(batch, width) {
    (variable, largest) = (column.variable, summary.largest.of[lane])
    squares = summary.squares.of[lane]

    // If the groups explain everything, the means shrink no faster than the rest does. Then we stop
    // when only rounding error is left. swamping.stet checks that it's no more than that.
    // Nor is a predictor swept any further once so little is left that it'll be dropped.
    is_gone = largest <= 4.0 * F64.epsilon() * (variable.high - variable.low)
      or (squares / @layout.masses.lightest).sqrt() <= variable.negligible
    has_vanished = is_gone or worst.of[lane] <= tolerance * largest
    if not (squares.is_finite() and has_vanished and worst.of[lane] <= summary.limits.of[lane]) {
      open.push(lane)
    }
  }

  open
}

fn Columns.add_effects(edit self, batch: Size, take effects: ByGroup) {
  if @effects[batch].is_empty() {
    @effects[batch] = effects
  } else if @sweeps_wide(batch) {
    if @low_effects[batch].is_empty() {
      @low_effects[batch] = effects.map(each => zeros(each.size))
    }

    for at, each in effects {
      add_wide(edit @effects[batch][at], edit @low_effects[batch][at], each)
    }
  } else {
    for at, each in effects { lanes.add(edit @effects[batch][at], each) }
  }
}

fn Columns.store(edit self, changes: [Change]) {
  var sums = @sums_by_row(changes)
  for number, Change { at, multiples } in changes {
    subtracted = @subtracted_from(multiples)
    by_row = replace(edit sums[number], ByRow {})
    @columns[at].replacement = Replacement { by_row, subtracted }
    clear_lane(edit @effects[at / width], at % width)
    clear_lane(edit @low_effects[at / width], at % width)
  }
}

fn clear_lane(edit effects: ByGroup, lane: Size) {
  for edit by_group in effects {
    for edit effect in by_group { effect.of[lane] = 0.0 }
  }
}

// What was subtracted to leave a sum of multiples of the columns.
pub fn Columns.subtracted_from(self, multiples: [F64]) -> Subtracted {
  require multiples.size == @columns.size

  swept = List.filled_by(@layout.groupings.size, at => @swept_effects_of(multiples, at))
  var sum = Subtracted.new(swept)
  for at, column in @columns {
    if multiples[at] == 0.0 { continue }
    if column.replacement is some(stored) {
      sum.add_multiple(multiples[at], stored.subtracted)
    } else if column.center != 0.0 {
      sum.add_center(multiples[at] * column.center)
    }
  }

  sum
}

// What the sweeps have subtracted in one grouping, since each column was last stored.
fn Columns.swept_effects_of(self, multiples: [F64], grouping: Size) -> List<F64> {
  var sums = List.filled(@layout.groupings[grouping].sizes.size, 0.0)
  for batch, effects in @effects {
    factors = multiples.chunk_up_to(batch, width)
    if factors.all(factor => factor == 0.0) { continue }
    for group, effect in effects[grouping] { sums[group] = add_lanes(sums[group], factors, effect) }
  }

  sums
}

inline fn add_lanes(start: F64, factors: [F64], values: Lanes) -> F64 {
  var sum = start
  for lane, factor in factors { sum += factor * values.of[lane] }
  sum
}
