import ./connections { Connections }
import ./tests/samples { Sample, labeled }

fn comparability_of(labels: [List<Size>]) -> Comparability {
  sample = Sample.new(labels)
  layout = sample.layout()
  connections = Connections.new(layout)
  var sweeper = Sweeper.new(layout, connections)
  Comparability.new(layout, connections, edit sweeper, 10_000)
}

fn blocks_of(labels: [List<Size>]) -> List<List<u32>> { comparability_of(labels).blocks }

test "with two groupings, the blocks are the connected sets" {
  expect blocks_of([[0, 1, 2, 2], [0, 0, 1, 2]]) == [[0, 0, 1], [0, 1, 1]]
}

test "stores are only comparable within their region, and regions not at all" {
  groupings = [labeled(8, row => row / 2), labeled(8, row => row / 4), labeled(8, row => row % 2)]
  expect blocks_of(groupings) == [[0, 0, 1, 1], [0, 1], [0, 0]]
}

test "no two ages, years or birth years are comparable" {
  ages = labeled(3600, row => row / 60)
  years = labeled(3600, row => row % 60)
  births = labeled(3600, row => row % 60 - row / 60 + 60)
  expect blocks_of([ages, years, births]).all(labels => Set.of(labels).size == labels.size)
}

test "groups that only a long ring connects stay comparable" {
  stores = labeled(2000, row => row / 4)
  products = labeled(2000, row => (row + 2) % 2000 / 4)
  days = labeled(2000, row => row % 2)
  expect blocks_of([stores, products, days]).all(labels => labels.all(label => label == 0))
}

type Label = Int where 0 <= it < 4

test "ties give the blocks that random shifts do" (rows: List<[Label; 4]>) {
  if rows.is_empty() { return }
  sample = Sample.new(List.filled_by(each(3, 4), at => rows.map(row => Size(row[at]))))
  layout = sample.layout()
  connections = Connections.new(layout)
  var sweeper = Sweeper.new(layout, connections)
  shifts = random_shifts(layout, edit sweeper, 10_000)
  for at, found in Comparability.new(layout, connections, edit sweeper, 10_000).blocks {
    expect found == blocks_by_shifts(layout, at, connections.sets, shifts)
  }
}

test "years are tied by workers who stay, but don't make unlinked firms comparable" {
  labels = [labeled(12, row => row / 3), labeled(12, row => row / 6), labeled(12, row => row % 3)]
  sample = Sample.new(labels)
  layout = sample.layout()
  expect free_groupings(layout, Others.new(layout, Connections.new(layout)), 1) == [0, 1]
  expect blocks_of(labels) == [[0, 0, 1, 1], [0, 1], [0, 0, 0]]
}

// An age and a year add up to a birth year, so a trend can move between the three. Here each is 0
// or a power of two, and the trend moves the first two groups only 2^-doublings as far as the last.
fn doubling_ages(doublings: Size) -> List<List<Size>> {
  var pairs: List<(Size, Size)> = [(0, 0), (1, 0), (0, 1)]
  for step in 0..doublings {
    age = Size(1 << step)
    pairs.extend([(age, age), (2 * age, 0), (0, 2 * age)])
  }

  [pairs.map(pair => pair.0), pairs.map(pair => pair.1), pairs.map(pair => Size(pair.0 + pair.1))]
}

test "groups that a shift moves apart only slightly aren't comparable" {
  for labels in blocks_of(doubling_ages(each(1..=27))) { expect Set.of(labels).size == labels.size }
}

test "the shifts' own error doesn't divide groups that only a long ring connects" {
  stores = labeled(20_000, row => row / 4)
  products = labeled(20_000, row => (row + 2) % 20_000 / 4)
  sample = Sample.new([stores, products, labeled(20_000, row => row % 2)])
  layout = sample.layout()
  connections = Connections.new(layout)
  var sweeper = Sweeper.new(layout, connections)
  shifts = random_shifts(layout, edit sweeper, 10_000)
  for at in 0..3 {
    expect blocks_by_shifts(layout, at, connections.sets, shifts).all(block => block == 0)
  }
}

// With this many, some two of one shift's moves are the same by chance.
test "no two of a great many confounded groups are comparable by chance" {
  set_time_limit(120s)
  count = 100_000
  stores = labeled(2 * count, row => row / 2)
  sample = Sample.new([stores, stores, labeled(2 * count, row => row % 2)])
  layout = sample.layout()
  connections = Connections.new(layout)
  var sweeper = Sweeper.new(layout, connections)
  shifts = random_shifts(layout, edit sweeper, 10_000)
  expect Set.of(blocks_by_shifts(layout, 0, connections.sets, shifts)).size == count
}

test "a store's effect may only be added to its own region's" {
  groupings = [labeled(8, row => row / 2), labeled(8, row => row / 4), labeled(8, row => row % 2)]
  (store, region, product) = (Size(each(0..4)), Size(each(0..2)), Size(each(0..2)))
  shifts = comparability_of(groupings).shifts
  expect shifts.change_sum_of([store, region, product]) == (region != store / 2)
}

// No row has an age of 2 in year 2, and no two groups of a grouping are comparable.
test "an age and a year may only be added to their own birth year" {
  rows = labeled(16, row => row).filter(row => row != 10)
  ages = rows.map(row => Size(row / 4))
  years = rows.map(row => Size(row % 4))
  shifts = comparability_of([ages, years, rows.map(row => Size(row / 4 + row % 4))]).shifts
  (age, year, sum) = (Size(each(0..4)), Size(each(0..4)), Size(each(0..7)))
  expect shifts.change_sum_of([age, year, sum]) == (sum != age + year)
}

test "a sum that a shift changes only slightly is still confounded" {
  shifts = comparability_of(doubling_ages(each(1..=27))).shifts
  expect shifts.change_sum_of([1, 1, 1]) and not shifts.change_sum_of([1, 1, 2])
}
