// Subtracts group means until they vanish, from eight variables at once.
//
// What's subtracted from the rows changes the groups' totals in a way that doesn't depend on the
// variables. So the sweeps start from the totals, and never read a variable themselves.
//
// They may bend their steps (search.stet) and subtract the means of merged groups (shortcuts.stet),
// but they never solve the model's equations directly.

import ./connections { Connections }
import ./lanes { Lanes, share_of, width, zero }
import ./layout { Layout }
import ./others { Others, slice_of }
import ./search { Rules, Search }
import ./search_rules { PlainRules, WideRules }
import ./shortcuts { Shortcuts }

// A number for each group of each grouping.
pub type ByGroup = List<List<Lanes>>

// What the sweeps need to know about the rows. In the sums, each row is multiplied by its mass.
pub data Summary {
  totals: ByGroup,
  squares: Lanes,
  largest: Lanes,
  limits: Lanes = no_limits,  // The means have to get below these too, however large the rows are.
  is_wide: Bool = false,      // Whether the totals were added up in wide numbers.
}

pub const no_limits = Lanes { of: [F64.infinity(); width] }

// A NaN in a total is also in `squares`, so it's ignored here.
pub simd fn Summary.largest_mean(self, layout: Layout) -> Lanes {
  var largest = zero
  for at, totals in @totals {
    for group, total in totals {
      largest = largest.or_larger(total * share_of(layout.yardstick(at, group)))
    }
  }

  largest
}

// Hides the lanes in which `mask` is 0, so that the sweeps leave them alone.
pub simd fn Summary.keep_only(edit self, mask: Lanes) {
  for edit totals in @totals {
    for edit total in totals { total *= mask }
  }
}

pub type Sweeper { pub readonly others: Others, shortcuts: Shortcuts }

pub fn Sweeper.new(layout: Layout, connections: Connections) -> Sweeper {
  Sweeper { others: Others.new(layout, connections), shortcuts: Shortcuts.new() }
}

// Returns the effects that were subtracted, and how many steps that took. A step subtracts the
// other groupings' means, and then the lead's. The means may not have vanished, so the caller has
// to check.
pub fn Sweeper.sweep(
  edit self,
  layout: Layout,
  take summary: Summary,
  max_steps: Int,
) -> (ByGroup, Int) {
  var by_group = take summary.totals
  var totals = @others.groupings.flat_map(at => by_group[at])
  explained = @others.take_lead_means(edit by_group[@others.lead], edit totals)

  var search = Search.new(totals, summary.squares - explained, summary.limits, @others.parts.size)
  if summary.is_wide {
    @run(layout, edit search, WideRules.new(layout, @others, explained), max_steps)
  } else {
    @run(layout, edit search, PlainRules { largest: summary.largest }, max_steps)
  }

  @others.adjust_lead(edit by_group[@others.lead], search.effects)
  for other, at in @others.groupings {
    by_group[at].copy_from(slice_of(search.effects, @others, other))
  }

  (by_group, search.steps)
}

// Takes steps until the search has no open lane, or has had `max_steps`.
fn Sweeper.run<R: Rules>(
  edit self,
  layout: Layout,
  edit search: Search,
  take rules: R,
  max_steps: Int,
) {
  search.best = rules.first_best()
  @shortcuts.start(search)
  while search.steps < max_steps and search.take_means(@others, layout.masses, rules) {
    decreases max_steps - search.steps

    @shortcuts.review(layout, @others, edit search)

    // The first step is a plain one, which is all that balanced groupings need.
    if search.steps > 0 {
      @others.boost(edit search.means)
      @shortcuts.propose(@others, search.totals, edit search.means)
      rules.steady(@others, edit search.means)
    }

    search.step(@others, edit rules, has_shortcuts: @shortcuts.are_in_use())
  }
}
