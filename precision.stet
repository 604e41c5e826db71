// Says when the arithmetic is wide, and why. Wide numbers are slower than F64s, so each job uses
// them only where an F64 would lose something that matters. That has two causes.
//
// The masses may be uneven. What a light row adds to a total is then smaller than the rounding of
// the heavy rows, so every job is wide, from the start.
//
// Or a variable may need more than ordinary accuracy. It's first demeaned in F64s like any other,
// which takes out nearly all that the groups explain. Then its column is refined: what's left is
// stored in wide numbers, and swept again with wide totals, down to the limit that it asked for.

part of columns

// Wide numbers can take a mean down to this share of the largest number that's left.
const wide_reach = 1e-29

// With wide numbers, effects that are this many times the size of their variable aren't trusted.
const most_drift = 1e3

fn Column.needs_extra_accuracy(self) -> Bool { @variable.accuracy is not :ordinary }

fn Column.is_refined(self) -> Bool { @needs_extra_accuracy() and @replacement is not none }

// If so, the column has to be replaced before it's as accurate as its variable needs.
pub fn Columns.needs_refining(self, at: Size) -> Bool {
  @columns[at].needs_extra_accuracy() and not @columns[at].is_refined()
}

// Whether what's left of the rows is stored in wide numbers, when it replaces a column. Storing is
// what refines a column, so this goes by what it needs and not by what it has.
fn Columns.stores_wide(self, at: Size) -> Bool {
  @layout.masses.are_uneven() or @columns[at].needs_extra_accuracy()
}

// Whether a batch's totals and effects are wide. Its columns share their arithmetic, so one that's
// refined is enough. One that's still to be refined doesn't count, since it'll be swept again.
fn Columns.sweeps_wide(self, batch: Size) -> Bool {
  @layout.masses.are_uneven() or @columns.chunk_up_to(batch, width).any(each => each.is_refined())
}

// Whether a row is worked out in wide numbers even where it's only wanted as an F64, as for a dot
// product or an influence. With even masses a refined column doesn't need that, since its large
// effects were taken out before it was stored. With uneven ones, a heavy row's rounding would be
// multiplied by its mass.
fn Columns.fills_wide(self) -> Bool { @layout.masses.are_uneven() }

// The largest mean that a column's accuracy allows, beside the limit that every column has.
// `largest` is the size of the largest number that's left in it.
fn Columns.limit_of(self, at: Size, largest: F64) -> F64 {
  (column, masses) = (@columns[at], @layout.masses)
  if not column.is_refined() { return F64.infinity() }

  // If the groups explain everything, what's left has no size of its own to stop at.
  size = max(largest, F64.epsilon() * (column.variable.high - column.variable.low))
  reach = wide_reach * size * masses.unevenness().clamp(1e3, 1e17)
  :to_detail(detail) = column.variable.accuracy else return reach

  // A light row may be all that links two heavy groups, and only with uneven masses does a group's
  // yardstick already allow for that.
  max(tolerance * detail / if masses.are_uneven() { 1.0 } else { masses.unevenness() }, reach)
}

// Wide sweeps can add huge shifts to the effects that change no row. Those do the rows no harm, but
// the effects have few digits left once they're rounded.
pub fn Columns.have_drifted(self) -> Bool {
  for at, Column { variable, .. } in @columns {
    if not @sweeps_wide(at / width) { continue }
    limit = most_drift * max(variable.low.abs(), variable.high.abs())
    effects = @subtracted_from(@only(at)).effects
    if effects.any(each => each.any(effect => effect.abs() > limit)) { return true }
  }

  false
}
