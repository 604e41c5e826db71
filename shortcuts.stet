// Decides when the sweeps get a shortcut, what kind it is, and when it's given up. A shortcut
// proposes a better step for a pair of weakly linked groupings than their own means would.
//
// A fit starts with none. When a step is slow, each pair is looked at, and one that's weak gets:
// - Neighborhoods, if neither of the two is the lead, or if its groups aren't crowded.
// - Trees, if they're crowded and only the heavy rows make the pair weak. Those are usually enough,
//   and are far quicker to make.
// - Crowds, if they're crowded and it's weak even without the masses. If too few groups turn out to
//   be in a crowd, it gets neighborhoods after all.
//
// Shortcuts are always on trial. Trees are replaced if they fail it, or if their pair is later
// found to be weak without the masses. If a trial fails with no trees to replace, all of the
// shortcuts are given up, and the sweeper never gets more.

import ./crowds { Crowds, Graph }
import ./lanes { Lanes, zero }
import ./layout { Layout }
import ./neighborhoods { Neighborhoods }
import ./networks { Network, between_groups, tally }
import ./others { Others, slice_of }
import ./runs
import ./search { Search }
import ./trees { Trees }
import ./weak_links { Pair, is_weak, is_weak_by_mass, pairs_of }

// A search isn't looked at before this step.
const first_look = 2

// A trial is passed if the means go down by this much in so many steps. Shortcuts can gain slowly,
// or stall for a while, and still save thousands of steps.
const trial_gain = 10.0
const trial_steps = 200

// A trial has only this many while there are trees.
const tree_trial_steps = 10

// They last from one search to the next.
pub type Shortcuts {
  all: List<Shortcut> = [],
  are_given_up: Bool = false,
  // These two start again with each search.
  next_look: Int = first_look,
  trial: Trial = Trial { end: 0, goal: zero },
}

type Shortcut { pair: Pair, means: Means }

type Means =
  | neighborhoods(Neighborhoods)
  | crowds(Crowds, Neighborhoods)  // The neighborhoods are of the crowds' nodes.
  | trees(Trees)

// What makes a pair weak.
type Cause = few_rows | heavy_rows

// By the step `end`, each lane's largest mean has to have reached its `goal`.
type Trial { end: Int, goal: Lanes }

pub fn Shortcuts.new() -> Shortcuts { Shortcuts {} }

pub fn Shortcuts.are_in_use(self) -> Bool { not @all.is_empty() }

fn Shortcut.is_trees(self) -> Bool { @means is :trees(_) }

fn Shortcuts.has_trees(self) -> Bool { @all.any(each => each.is_trees()) }

// It's called before a search's first step.
pub fn Shortcuts.start(edit self, search: Search) {
  @next_look = first_look
  @start_trial(search)
}

fn Shortcuts.start_trial(edit self, search: Search) {
  steps = if @has_trees() { tree_trial_steps } else { trial_steps }
  @trial = Trial { end: search.steps + steps, goal: search.best / trial_gain }
}

// It's called before each step, and adds, replaces or gives up shortcuts as the search calls for.
pub fn Shortcuts.review(edit self, layout: Layout, others: Others, edit search: Search) {
  // Looking takes a while, so it's done less and less often.
  if not @are_given_up and search.is_slow and search.steps >= @next_look {
    if @add_for_weak_pairs(layout, others, search) { @start_trial(search) }
    @next_look = 2 * search.steps
  }

  if @are_in_use() and search.steps >= @trial.end {
    if not search.has_reached(@trial.goal) {
      @fail_trial(layout, others)
      search.forget_direction()
    }

    @start_trial(search)
  }
}

// Returns whether any pair got a new shortcut.
fn Shortcuts.add_for_weak_pairs(edit self, layout: Layout, others: Others, search: Search) -> Bool {
  var has_added = false
  for pair in pairs_of(others) {
    known = @all.find_where(each => each.pair == pair)
    if known is some(at) and not @all[at].is_trees() { continue }

    cause: Cause = if is_weak(others, pair, search.direction) {
      :few_rows
    } else if known is none and is_weak_by_mass(others, pair, search.direction, search.steps) {
      :heavy_rows
    } else {
      continue
    }

    @all.retain(each => each.pair != pair)
    @all.push(Shortcut.new(layout, others, pair, cause))
    has_added = true
  }

  has_added
}

fn Shortcuts.fail_trial(edit self, layout: Layout, others: Others) {
  if @has_trees() {
    // The heavy rows weren't all that was to blame.
    for edit each in @all {
      if each.is_trees() { each = Shortcut.new(layout, others, each.pair, :few_rows) }
    }
  } else {
    // Where three groupings are to blame together, shortcuts only keep conjugate gradients from
    // learning, since what they propose isn't quite in proportion to the means.
    (@all, @are_given_up) = ([], true)
  }
}

fn Shortcut.new(layout: Layout, others: Others, pair: Pair, cause: Cause) -> Shortcut {
  means = match pair.partner {
    some(partner) => means_with_partner(layout, others, pair.other, partner)
    none => means_with_lead(others, pair.other, layout.masses.are_given(), cause)
  }

  Shortcut { pair, means }
}

// The rows are sorted again, so that the partner's groups are the runs.
fn means_with_partner(layout: Layout, others: Others, other: Size, partner: Size) -> Means {
  (count, group_of) =
    (others.group_count(other), layout.groupings[others.groupings[other]].group_of)
  parts = runs.sort(layout, layout.groupings[others.groupings[partner]], [group_of])
  network = between_groups(parts, tally(parts, 0, count, group => group), count, keeps_runs: true)
  :neighborhoods(Neighborhoods.new(network, layout.masses.are_given()))
}

fn means_with_lead(others: Others, other: Size, has_masses: Bool, cause: Cause) -> Means {
  count = others.group_count(other)
  of_runs = tally(others.parts, other, count, group => group)
  match take choose_kind(of_runs, count, has_masses, cause) {
    :neighborhoods => {
      network = between_groups(others.parts, of_runs, count, keeps_runs: false)
      :neighborhoods(Neighborhoods.new(network, has_masses))
    }

    // A crowd's links are far heavier than a group's, just as if the rows had masses.
    :crowds(crowds) => {
      to_nodes = tally(others.parts, other, crowds.node_count, group => crowds.node_of[group])
      network = between_groups(others.parts, to_nodes, crowds.node_count, keeps_runs: false)
      :crowds(crowds, Neighborhoods.new(network, has_masses: true))
    }

    :trees => :trees(Trees.new(of_runs, count))
  }
}

// It takes finding the crowds to know that there are some.
type Kind = neighborhoods | crowds(Crowds) | trees

fn choose_kind(of_runs: Network, group_count: Size, has_masses: Bool, cause: Cause) -> Kind {
  graph = Graph.if_crowded(of_runs, group_count, has_masses) else return :neighborhoods
  match cause {
    :heavy_rows => :trees
    :few_rows => :crowds(Crowds.find(graph, has_masses) else return :neighborhoods)
  }
}

// Replaces the means of the groupings that have shortcuts with the effects that those propose.
pub simd fn Shortcuts.propose(self, others: Others, totals: [Lanes], edit means: [Lanes]) {
  for Shortcut { pair, .. } in @all {
    slice_of(edit means, others, pair.other).fill(zero)
    if pair.partner is some(partner) { slice_of(edit means, others, partner).fill(zero) }
  }

  for Shortcut { pair, means: kind } in @all {
    own = slice_of(totals, others, pair.other)
    match kind {
      :neighborhoods(all) => add_neighborhoods_means(all, pair, others, totals, edit means)
      :crowds(crowds, between) =>
        crowds.propose(between, own, edit slice_of(edit means, others, pair.other))
      :trees(trees) => lanes.add(edit slice_of(edit means, others, pair.other), trees.means_of(own))
    }
  }
}

simd fn add_neighborhoods_means(
  neighborhoods: Neighborhoods,
  pair: Pair,
  others: Others,
  totals: [Lanes],
  edit means: [Lanes],
) {
  // The nodes after the grouping's own are its partner's, whose effects cancel and so change sign.
  (start, count) = (others.starts[pair.other], others.group_count(pair.other))
  offset = pair.partner.map(partner => others.starts[partner] - count)
  neighborhoods.propose(
    node => {
      if node < count {
        totals[start + node]
      } else if offset is some(shift) {
        -totals[shift + node]
      } else {
        zero
      }
    },
    (node, effect) => {
      if node < count {
        means[start + node] += effect
      } else if offset is some(shift) {
        means[shift + node] -= effect
      }
    },
  )
}
