// What's been subtracted from a variable, or from a sum of multiples of several: an effect for each
// group, and the variables' centers.

// A number for each group of each grouping.
pub type Effects = List<List<F64>>

// The first grouping's effects take in the centers, which can cost them digits that a prediction
// needs. Taking the centers out again wouldn't bring those back, so that grouping is kept both
// ways.
pub type Subtracted { pub readonly effects: Effects, first_without_centers: List<F64> }

// It starts with no centers.
pub fn Subtracted.new(take effects: Effects) -> Subtracted {
  Subtracted { first_without_centers: effects[0], effects }
}

pub fn Subtracted.add_center(edit self, center: F64) {
  for edit effect in @effects[0] { effect += center }
}

pub fn Subtracted.add_multiple(edit self, factor: F64, other: Subtracted) {
  for at, effects in other.effects { add_multiple(edit @effects[at], factor, effects) }
  add_multiple(edit @first_without_centers, factor, other.first_without_centers)
}

pub fn Subtracted.without_centers(self) -> Effects { [@first_without_centers] + @effects[1..] }

fn add_multiple(edit effects: [F64], factor: F64, other: [F64]) {
  for group, effect in other { effects[group] += factor * effect }
}
