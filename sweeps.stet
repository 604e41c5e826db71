// Subtracts group means until they vanish, from eight variables at once.
//
// What's subtracted from the rows changes the groups' totals in a way that doesn't depend on the
// variables. So the sweeps start from the totals, and never read a variable themselves.

import ./connections { Connections }
import ./lanes { Lanes, width, zero }
import ./layout { Layout }
import ./others { Others, share_of }
import ./search { Rules, Search }
import ./search_rules { PlainRules, WideRules }
import ./weak_links { Shortcut }

// Shortcuts are given up unless they take the means down by this much in each trial of so many
// steps. They can gain slowly, or stall for a while, and still save thousands of steps.
const trial_gain = 10.0
const trial_steps = 200

// Trees that are on their own get only this many.
const tree_trial_steps = 10

// A number for each group of each grouping.
pub type ByGroup = List<List<Lanes>>

// What the sweeps need to know about the rows. In the sums, each row is multiplied by its mass.
pub data Summary {
  totals: ByGroup,
  squares: Lanes,
  largest: Lanes,
  limits: Lanes = no_limits,  // The means have to get below these too, however large the rows are.
  is_wide: Bool = false,      // Whether the totals were added up in wide numbers.
}

pub const no_limits = Lanes { of: [F64.infinity(); width] }

// A NaN in a total is also in `squares`, so it's ignored here.
pub simd fn Summary.largest_mean(self, layout: Layout) -> Lanes {
  var largest = zero
  for at, totals in @totals {
    for group, total in totals {
      largest = largest.or_larger(total * share_of(layout.yardstick(at, group)))
    }
  }

  largest
}

// Hides the lanes in which `mask` is 0, so that the sweeps leave them alone.
pub simd fn Summary.keep_only(edit self, mask: Lanes) {
  for edit totals in @totals {
    for edit total in totals { total *= mask }
  }
}

pub type Sweeper {
  pub readonly others: Others,
  shortcuts: List<Shortcut> = [],
  trusts_shortcuts: Bool = true,
}

pub fn Sweeper.new(layout: Layout, connections: Connections) -> Sweeper {
  Sweeper { others: Others.new(layout, connections) }
}

// Returns the effects that were subtracted, and how many steps that took. A step subtracts the
// other groupings' means, and then the lead's. The means may not have vanished, so the caller has
// to check.
pub fn Sweeper.sweep(
  edit self,
  layout: Layout,
  take summary: Summary,
  max_steps: Int,
) -> (ByGroup, Int) {
  var by_group = take summary.totals
  var totals = @others.groupings.flat_map(at => by_group[at])
  explained = @others.take_lead_means(edit by_group[@others.lead], edit totals)

  var search = Search.new(totals, summary.squares - explained, summary.limits, @others.parts.size)
  if summary.is_wide {
    @run(layout, edit search, WideRules.new(layout, @others, explained), max_steps)
  } else {
    @run(layout, edit search, PlainRules { largest: summary.largest }, max_steps)
  }

  @others.adjust_lead(edit by_group[@others.lead], search.effects)
  for way, at in @others.groupings {
    by_group[at].copy_from(search.effects[@others.starts[way]..@others.starts[way + 1]])
  }

  (by_group, search.steps)
}

fn Sweeper.run<R: Rules>(
  edit self,
  layout: Layout,
  edit search: Search,
  take rules: R,
  max_steps: Int,
) {
  search.best = rules.first_best()
  var next_look = 2, trial = Trial.new(search, @shortcuts)
  while search.steps < max_steps and search.take_means(@others, layout.masses, rules) {
    decreases max_steps - search.steps

    // Looking takes a while, so it's done less and less often.
    if @trusts_shortcuts and search.is_slow and search.steps >= next_look {
      if weak_links.add_shortcuts(
        edit @shortcuts,
        layout,
        @others,
        search.direction,
        search.steps,
      ) {
        trial = Trial.new(search, @shortcuts)
      }

      next_look = 2 * search.steps
    }

    // Where three groupings are to blame together, shortcuts only keep conjugate gradients from
    // learning, since what they propose isn't quite in proportion to the means.
    if not @shortcuts.is_empty() and search.steps >= trial.end {
      if not search.has_reached(trial.goal) {
        @replace_shortcuts(layout)
        search.forget_direction()
      }

      trial = Trial.new(search, @shortcuts)
    }

    if search.steps > 0 {
      @others.boost(edit search.means)
      weak_links.propose(@shortcuts, @others, search.totals, edit search.means)
      rules.steady(@others, edit search.means)
    }

    search.step(@others, edit rules, has_shortcuts: not @shortcuts.is_empty())
  }
}

// Trees get neighborhoods, and those are given up.
fn Sweeper.replace_shortcuts(edit self, layout: Layout) {
  if @shortcuts.any(each => each.has_only_trees()) {
    for edit each in @shortcuts { each.add_neighborhoods(layout, @others) }
  } else {
    (@shortcuts, @trusts_shortcuts) = ([], false)
  }
}

// By the step `end`, each lane's largest mean has to have reached its `goal`.
type Trial { end: Int, goal: Lanes }

fn Trial.new(search: Search, shortcuts: [Shortcut]) -> Trial {
  steps = if shortcuts.any(each => each.has_only_trees()) { tree_trial_steps } else { trial_steps }
  Trial { end: search.steps + steps, goal: search.best / trial_gain }
}
