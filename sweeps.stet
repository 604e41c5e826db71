// Subtracts group means until they vanish, from eight variables at once.
//
// What's subtracted from the rows changes the groups' totals in a way that doesn't depend on the
// variables. So the sweeps start from the totals, and never read a variable themselves.
//
// Plain sweeps crawl when few rows link the groups. So after the first step, the means only propose
// a step, and the method of conjugate gradients bends it so that it doesn't undo the earlier ones.

import ./connections { Connections }
import ./lanes { Lanes, add_multiple, dot, width, zero, zeros }
import ./layout { Layout }
import ./masses { Masses }
import ./others { Others, share_of }
import ./uneven { Uneven }
import ./weak_links { Shortcut }

// The sweeps go on until each mean is this small beside a typical number that's left,
const aim = 4e-13

// or until it's lost in the rounding of the largest number that they started with.
const rounding = 2e-15

// A direction that changes the rows this little, in squares, is only rounding error.
const no_change = 1e-14
const no_wide_change = 1e-30  // With wide totals.

// A step that leaves more than this share of the largest mean is slow.
const slow = 0.35

// Shortcuts are given up unless they take the means down by this much in each trial of so many
// steps. They can gain slowly, or stall for a while, and still save thousands of steps.
const trial_gain = 10.0
const trial_steps = 200

// Trees that are on their own get only this many.
const tree_trial_steps = 10

// A number for each group of each grouping.
pub type ByGroup = List<List<Lanes>>

// What the sweeps need to know about the rows. In the sums, each row is multiplied by its mass.
pub data Summary {
  totals: ByGroup,
  squares: Lanes,
  largest: Lanes,
  limits: Lanes = no_limits,  // The means have to get below these too, however large the rows are.
  is_wide: Bool = false,      // Whether the totals were added up in wide numbers.
}

pub const no_limits = Lanes { of: [F64.infinity(); width] }

// A NaN in a total is also in `squares`, so it's ignored here.
pub simd fn Summary.largest_mean(self, layout: Layout) -> Lanes {
  var largest = zero
  for at, totals in @totals {
    for group, total in totals {
      largest = largest.or_larger(total * share_of(layout.yardstick(at, group)))
    }
  }

  largest
}

// Hides the lanes in which `mask` is 0, so that the sweeps leave them alone.
pub simd fn Summary.keep_only(edit self, mask: Lanes) {
  for edit totals in @totals {
    for edit total in totals { total *= mask }
  }
}

pub type Sweeper {
  pub readonly others: Others,
  shortcuts: List<Shortcut> = [],
  trusts_shortcuts: Bool = true,
}

pub fn Sweeper.new(layout: Layout, connections: Connections) -> Sweeper {
  Sweeper { others: Others.new(layout, connections) }
}

// Returns the effects that were subtracted, and how many steps that took. A step subtracts the
// other groupings' means, and then the lead's. The means may not have vanished, so the caller has
// to check.
pub fn Sweeper.sweep(
  edit self,
  layout: Layout,
  take summary: Summary,
  max_steps: Int,
) -> (ByGroup, Int) {
  var by_group = take summary.totals
  var totals = @others.groupings.flat_map(at => by_group[at])
  explained = @others.take_lead_means(edit by_group[@others.lead], edit totals)

  var search = Search.new(totals, summary.squares - explained, summary.largest, @others.parts.size)
  search.limits = summary.limits
  if summary.is_wide {
    (search.uneven, search.best) =
      (Uneven.new(layout, @others, explained), Lanes(_ => F64.infinity()))
  }

  var next_look = 2, trial = search.start_trial(@shortcuts)
  while search.steps < max_steps and search.take_means(@others, layout.masses) {
    decreases max_steps - search.steps

    // Looking takes a while, so it's done less and less often.
    if @trusts_shortcuts and search.is_slow and search.steps >= next_look {
      if weak_links.add_shortcuts(
        edit @shortcuts,
        layout,
        @others,
        search.direction,
        search.steps,
      ) {
        trial = search.start_trial(@shortcuts)
      }

      next_look = 2 * search.steps
    }

    // Where three groupings are to blame together, shortcuts only keep conjugate gradients from
    // learning, since what they propose isn't quite in proportion to the means.
    if not @shortcuts.is_empty() and search.steps >= trial.end {
      if not search.has_passed(trial) {
        @replace_shortcuts(layout)
        search.forget_direction()
      }

      trial = search.start_trial(@shortcuts)
    }

    if search.steps > 0 {
      @others.boost(edit search.means)
      weak_links.propose(@shortcuts, @others, search.totals, edit search.means)

      // A shortcut can blow up rounding into a huge shift of a whole set, which would cost digits.
      if search.uneven is not none { @others.center(edit search.means) }
    }

    search.step(@others, has_shortcuts: not @shortcuts.is_empty())
  }

  @others.adjust_lead(edit by_group[@others.lead], search.effects)
  for way, at in @others.groupings {
    by_group[at].copy_from(search.effects[@others.starts[way]..@others.starts[way + 1]])
  }

  (by_group, search.steps)
}

// Trees get neighborhoods, and those are given up.
fn Sweeper.replace_shortcuts(edit self, layout: Layout) {
  if @shortcuts.any(each => each.has_only_trees()) {
    for edit each in @shortcuts { each.add_neighborhoods(layout, @others) }
  } else {
    (@shortcuts, @trusts_shortcuts) = ([], false)
  }
}

// By the step `end`, each lane's largest mean has to have reached its `goal`.
type Trial { end: Int, goal: Lanes }

fn Search.start_trial(self, shortcuts: [Shortcut]) -> Trial {
  steps = if shortcuts.any(each => each.has_only_trees()) { tree_trial_steps } else { trial_steps }
  Trial { end: @steps + steps, goal: @best / trial_gain }
}

fn Search.has_passed(self, trial: Trial) -> Bool {
  @where_open(lane => @best.of[lane] - trial.goal.of[lane]).of.all(excess => excess <= 0.0)
}

// The sweeps so far. Each list has an item for each of the other groups.
type Search {
  steps: Int = 0,
  effects: List<Lanes>,
  totals: List<Lanes>,  // Of what's left of the rows.
  squares: Lanes,       // Likewise.
  largest: Lanes,       // At the start.
  limits: Lanes = no_limits,
  is_open: [Bool; width] = [true; width],
  means: List<Lanes>,
  best: Lanes,            // The smallest that the largest mean has been.
  is_slow: Bool = false,  // Whether the last step took little off a lane's means.
  direction: List<Lanes>,
  changes: List<List<Lanes>>,     // The first is what `direction` does to the totals.
  curvature: Lanes = zero + 1.0,  // The sum of squares of what it does to the rows.
  uneven: Uneven? = none,
}
  where totals.size == effects.size,
    means.size == effects.size,
    direction.size == effects.size,
    not changes.is_empty()

fn Search.new(
  take totals: List<Lanes>,
  squares: Lanes,
  largest: Lanes,
  part_count: Size,
) -> Search {
  count = totals.size
  Search {
    effects: zeros(count),
    totals,
    squares,
    largest,
    means: zeros(count),
    best: largest,
    direction: zeros(count),
    changes: List.filled_by(part_count, _ => zeros(count)),
  }
}

// Closes the lanes that are done, and returns whether any is still open.
fn Search.take_means(edit self, others: Others, masses: Masses) -> Bool {
  others.drop_rounding(edit @totals)
  var worst = divide(@totals, others.shares, edit @means)
  if @uneven is some(uneven) { worst = uneven.largest_mean(@totals) }
  left = if @uneven is none { zero } else { dot(@totals, @means) }

  @is_slow = false
  for lane in 0..width {
    (mean, largest) = (worst.of[lane], @largest.of[lane])
    typical = (max(@squares.of[lane], 0.0) / masses.total).sqrt()
    is_slow = mean > slow * @best.of[lane]
    @best.of[lane] = min(@best.of[lane], mean)

    is_lost = if @uneven is some(uneven) {
      left.of[lane] <= uneven.noise(lane)
    } else {
      // Means that were nearly gone only grow again if the steps are chasing rounding error.
      mean <= rounding * largest
        or (@best.of[lane] < 1e-10 * largest and mean > 1e3 * @best.of[lane])
    }

    if is_lost or mean <= min(aim * typical, @limits.of[lane] / 2.0) { @is_open[lane] = false }
    if @is_open[lane] and is_slow { @is_slow = true }
  }

  @is_open.has(true)
}

// Returns the size of the largest mean.
simd fn divide(totals: [Lanes], shares: [F64], edit means: [Lanes]) -> Lanes {
  require totals.size == shares.size, means.size == shares.size

  var largest = zero
  for group, share in shares {
    means[group] = totals[group] * share
    largest = largest.or_larger(means[group])
  }

  largest
}

fn Search.step(edit self, others: Others, has_shortcuts: Bool) {
  // The new direction mustn't undo the last.
  overlap = dot(@means, @changes[0])
  var bend = @where_open(lane => -overlap.of[lane] / @curvature.of[lane])
  var known_slope: Lanes? = none

  // With uneven masses, the rounding in that can stall the search for good. The ratio of two slopes
  // comes to the same and doesn't (Fletcher and Reeves), but it can't allow for shortcuts.
  if edit @uneven is some(uneven) and not has_shortcuts {
    (last, next) = (uneven.slope, dot(@means, @totals))
    bend = Lanes(lane => if bend.of[lane] == 0.0 { 0.0 } else { next.of[lane] / last.of[lane] })
    (uneven.slope, known_slope) = (next, next)
  }

  size = aim_at(@means, @where_open(_ => 1.0), bend, others.masses, edit @direction)

  others.find_totals(@direction, edit @changes)
  @curvature = dot(@direction, @changes[0])
  slope = known_slope else dot(@direction, @totals)
  least = if @uneven is none { no_change } else { no_wide_change }
  for lane in 0..width {
    if not (@curvature.of[lane] > least * size.of[lane]) { @is_open[lane] = false }
  }

  length = @where_open(lane => if @steps > 0 { slope.of[lane] / @curvature.of[lane] } else { 1.0 })
  add_multiple(edit @effects, length, @direction)
  add_multiple(edit @totals, -length, @changes[0])
  gain = length * (slope * 2.0 - length * @curvature)
  @squares -= gain
  if edit @uneven is some(uneven) { uneven.gained += gain }
  if @steps == 0 { @forget_direction() }
  @steps += 1
}

// The next step will go straight along the means.
fn Search.forget_direction(edit self) { @changes[0].fill(zero) }

fn Search.where_open(self, value_in: fn(Int) -> F64) -> Lanes {
  Lanes(lane => if @is_open[lane] { value_in(lane) } else { 0.0 })
}

// Returns the direction's sum of squares, in which each group counts by its mass.
simd fn aim_at(
  means: [Lanes],
  share: Lanes,
  bend: Lanes,
  masses: [F64],
  edit direction: [Lanes],
) -> Lanes {
  require means.size == masses.size, direction.size == masses.size

  var squares = zero
  for group, mass in masses {
    direction[group] = share * means[group] + bend * direction[group]
    squares += direction[group] * direction[group] * mass
  }

  squares
}
