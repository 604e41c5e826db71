import random
import ./lanes { dot, zeros }
import ./tests/samples { Sample, labeled }

fn summary_of(layout: Layout, values: [Lanes]) -> Summary {
  var totals = layout.groupings.map(each => zeros(each.sizes.size)), largest = zero
  for row, value in values {
    largest = largest.or_larger(value)
    for at, groups in layout.groupings { totals[at][groups.group_of[row]] += value }
  }

  Summary { totals, squares: dot(values, values), largest }
}

// Returns what's left of the rows, and the count of steps.
fn swept(labels: [List<Size>], take values: List<Lanes>, max_steps: Int) -> (List<Lanes>, Int) {
  sample = Sample.new(labels)
  layout = sample.layout()
  var sweeper = Sweeper.new(layout, Connections.new(layout))
  (effects, steps) = sweeper.sweep(layout, summary_of(layout, values), max_steps)
  for row, edit value in values {
    for at, groups in layout.groupings { value -= effects[at][groups.group_of[row]] }
  }

  (values, steps)
}

fn largest_total(labels: [List<Size>], values: [Lanes]) -> F64 {
  sample = Sample.new(labels)
  totals = summary_of(sample.layout(), values).totals.flatten()
  totals.flat_map(total => total.of.map(each => each.abs())).max() else 0.0
}

fn noise(count: Size) -> List<Lanes> {
  var rng = random.new(1)
  List.filled_by(count, _ => Lanes(_ => rng.normal()))
}

test "one grouping takes no steps, and balanced groupings take one" {
  balanced = [
    labeled(60, row => row / 12),
    labeled(60, row => row % 3),
    labeled(60, row => row % 4),
  ]
  count = each(1, 2, 3)
  (rest, steps) = swept(balanced[..count], noise(60), 100)
  expect steps == min(count - 1, 1) and largest_total(balanced[..count], rest) < 1e-13
}

test "the means vanish with any number of groupings" {
  var rng = random.new(2)
  count = each(300, 10_000)
  labels = [20, 70, 5, 9][..each(2, 3, 4)].map(span => labeled(count, _ => rng.below(span)))
  (rest, steps) = swept(labels, noise(count), 100)
  expect steps < 40 and largest_total(labels, rest) < 1e-13 * F64(count)
}

test "the sweeps stop at their limit" {
  ring = [labeled(200, row => row / 2), labeled(200, row => (row + 1) % 200 / 2)]
  (rest, steps) = swept(ring, noise(200), 3)
  expect steps == 3 and largest_total(ring, rest) > 1e-3
}

test "a lane's arithmetic isn't affected by the others" {
  labels = [labeled(90, row => row / 4), labeled(90, row => row * row % 7)]
  alone = noise(90).map(value => Lanes(lane => if lane == 2 { value.of[2] } else { 0.0 }))
  (all, only) = (swept(labels, noise(90), 100).0, swept(labels, alone, 100).0)
  expect all.map(value => value.of[2]) == only.map(value => value.of[2])
  expect only.all(value => value.of[0] == 0.0)
}

test "a long chain takes few steps, whichever two groupings it links" {
  var rng = random.new(3)
  stores = labeled(12_000, _ => rng.below(400))
  products = stores.map(store => Size(store + rng.below(3)))
  span = each(5, 1000)
  labels = [stores, products, labeled(12_000, _ => rng.below(span))]
  (rest, steps) = swept(labels, noise(12_000), 1000)
  expect steps < 45 and largest_total(labels, rest) < 1e-9
}

// No two of these are to blame, since each group of the third is a sum of the other two.
test "shortcuts that don't help are given up" {
  var rng = random.new(4)
  ages = labeled(1900, _ => rng.below(160))
  years = ages.map(age => Size(age + rng.below(6)))
  labels = [ages, years, labeled(1900, row => ages[row] + years[row])]
  (rest, steps) = swept(labels, noise(1900), 5000)
  expect steps < 2000 and largest_total(labels, rest) < 1e-9
}
