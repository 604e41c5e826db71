import random
import ./grouping { by_label }
import ./layout { Layout }
import ./tests/samples { labeled }

fn Runs.sizes(self) -> List<Size> { List.filled_by(@count(), number => @run(number).size) }

test "the runs hold each used row's other groups, in order" {
  var rng = random.new(1)
  count = each(1, 50, 12_000)
  span = each(1, 3, 700)
  groupings = [span, 9, 40].map(size => by_label(labeled(count, _ => rng.below(size))))
  all = labeled(count, row => row)
  layout = Layout.new(groupings, all.filter(row => row % 9 != 4), all.filter(row => row % 9 == 4))
  others = groupings[1..each(1, 2, 3)].map(each => each.group_of[..])

  lead = layout.groupings[0]
  parts = sort(layout, lead, others)
  sorted = layout.rows.sorted_by(row => lead.group_of[row])
  expect parts.flat_map(part => part.sizes()) == lead.sizes
  expect parts.map(part => part.first) == starts_of(parts.map(part => part.count()))[..parts.size]
  expect parts.flat_map(part => part.members)
    == sorted.flat_map(row => others.map(group_of => group_of[row]))
}

test "stayers that are alike but for their first member are folded into one" {
  members: List<u32> = [5, 0, 5, 1, 6, 0, 6, 1, 5, 0, 6, 1, 7, 1, 7, 2, 7, 3]
  folded = try Runs { first: 0, starts: starts_of([2, 2, 0, 2, 3]), width: 2, members }.folded()
  expect folded.movers.sizes() == [2] and folded.movers.members == [5, 0, 6, 1]
  expect folded.stayers.sizes() == [2, 3] and folded.stayers.members == [0, 1, 1, 2, 3]
  expect folded.counts == [2.0, 1.0]
  expect Runs { first: 0, starts: starts_of([2, 7]), width: 2, members }.folded() is none
}
