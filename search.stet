// The steps of one call of the sweeps, which look for the effects that take out the groups' totals.
//
// Plain sweeps crawl when few rows link the groups. So after the first step, the means only propose
// a step, and the method of conjugate gradients bends it so that it doesn't undo the earlier ones.

import ./lanes { Lanes, add_multiple, dot, width, zero, zeros }
import ./masses { Masses }
import ./others { Others }

// The steps go on until each mean is this small beside a typical number that's left, or is lost in
// rounding.
const aim = 4e-13

// A step that leaves more than this share of the largest mean is slow.
const slow = 0.35

// How a search allows for rounding. search_rules.stet has those for plain totals and for wide ones.
pub trait Rules {
  // What a search's `best` starts at.
  first_best(self) -> Lanes

  // The size of the largest mean. `by_mass` is that of the totals over their groups' masses.
  largest_mean(self, search: Search, by_mass: Lanes) -> Lanes

  // Which lanes have only rounding left. `worst` is their largest mean.
  lost_lanes(self, search: Search, worst: Lanes) -> [Bool; width]

  // Makes a proposed step safe to take.
  steady(self, others: Others, edit proposed: [Lanes])

  // How to turn for the next step. `bend` is the usual one.
  turn(edit self, search: Search, bend: Lanes, has_shortcuts: Bool) -> Turn

  // A direction that changes the rows by no more than this share, in squares, is only rounding.
  least_change(self) -> F64

  // Hears how much a step took off the sum of squares.
  note_gain(edit self, gain: Lanes)
}

// The next direction is the means plus `bend` times the last. `slope` is its dot product with the
// totals, if that's known already.
pub data Turn { bend: Lanes, slope: Lanes? = none }

// Each list has an item for each of the other groups.
pub type Search {
  pub readonly steps: Int = 0,
  pub readonly effects: List<Lanes>,
  pub readonly totals: List<Lanes>,  // Of what's left of the rows.
  squares: Lanes,                    // Likewise.
  limits: Lanes,
  is_open: [Bool; width] = [true; width],
  pub means: List<Lanes>,  // They propose the next step, and a caller may improve on them.
  pub best: Lanes = zero,  // The smallest that the largest mean has been.
  pub readonly is_slow: Bool = false,  // Whether the last step took little off a lane's means.
  pub readonly direction: List<Lanes>,
  changes: List<List<Lanes>>,     // The first is what `direction` does to the totals.
  curvature: Lanes = zero + 1.0,  // The sum of squares of what it does to the rows.
}
  where totals.size == effects.size,
    means.size == effects.size,
    direction.size == effects.size,
    not changes.is_empty()

// The means have to get below `limits`, however large the rows are.
pub fn Search.new(
  take totals: List<Lanes>,
  squares: Lanes,
  limits: Lanes,
  part_count: Size,
) -> Search {
  count = totals.size
  Search {
    effects: zeros(count),
    totals,
    squares,
    limits,
    means: zeros(count),
    direction: zeros(count),
    changes: List.filled_by(part_count, _ => zeros(count)),
  }
}

// Closes the lanes that are done, and returns whether any is still open.
pub fn Search.take_means<R: Rules>(edit self, others: Others, masses: Masses, rules: R) -> Bool {
  others.drop_rounding(edit @totals)
  by_mass = divide(@totals, others.shares, edit @means)
  worst = rules.largest_mean(self, by_mass)
  is_lost = rules.lost_lanes(self, worst)

  @is_slow = false
  for lane, mean in worst.of {
    typical = (max(@squares.of[lane], 0.0) / masses.total).sqrt()
    if is_lost[lane] or mean <= min(aim * typical, @limits.of[lane] / 2.0) {
      @is_open[lane] = false
    }

    if @is_open[lane] and mean > slow * @best.of[lane] { @is_slow = true }
    @best.of[lane] = min(@best.of[lane], mean)
  }

  @is_open.has(true)
}

// Returns the size of the largest mean.
simd fn divide(totals: [Lanes], shares: [F64], edit means: [Lanes]) -> Lanes {
  require totals.size == shares.size, means.size == shares.size

  var largest = zero
  for group, share in shares {
    means[group] = totals[group] * share
    largest = largest.or_larger(means[group])
  }

  largest
}

// Whether each open lane's largest mean has been as small as its goal.
pub fn Search.has_reached(self, goal: Lanes) -> Bool {
  @where_open(lane => @best.of[lane] - goal.of[lane]).of.all(excess => excess <= 0.0)
}

pub fn Search.step<R: Rules>(edit self, others: Others, edit rules: R, has_shortcuts: Bool) {
  // The new direction mustn't undo the last.
  overlap = dot(@means, @changes[0])
  bend = @where_open(lane => -overlap.of[lane] / @curvature.of[lane])
  turn = rules.turn(self, bend, has_shortcuts)
  size = aim_at(@means, @where_open(_ => 1.0), turn.bend, others.masses, edit @direction)

  others.find_totals(@direction, edit @changes)
  @curvature = dot(@direction, @changes[0])
  slope = turn.slope else dot(@direction, @totals)
  for lane in 0..width {
    if not (@curvature.of[lane] > rules.least_change() * size.of[lane]) { @is_open[lane] = false }
  }

  length = @where_open(lane => if @steps > 0 { slope.of[lane] / @curvature.of[lane] } else { 1.0 })
  add_multiple(edit @effects, length, @direction)
  add_multiple(edit @totals, -length, @changes[0])
  gain = length * (slope * 2.0 - length * @curvature)
  @squares -= gain
  rules.note_gain(gain)
  if @steps == 0 { @forget_direction() }
  @steps += 1
}

// The next step will go straight along the means.
pub fn Search.forget_direction(edit self) { @changes[0].fill(zero) }

fn Search.where_open(self, value_in: fn(Int) -> F64) -> Lanes {
  Lanes(lane => if @is_open[lane] { value_in(lane) } else { 0.0 })
}

// Returns the direction's sum of squares, in which each group counts by its mass.
simd fn aim_at(
  means: [Lanes],
  share: Lanes,
  bend: Lanes,
  masses: [F64],
  edit direction: [Lanes],
) -> Lanes {
  require means.size == masses.size, direction.size == masses.size

  var squares = zero
  for group, mass in masses {
    direction[group] = share * means[group] + bend * direction[group]
    squares += direction[group] * direction[group] * mass
  }

  squares
}
