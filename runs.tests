import random
import ./grouping { by_label }
import ./layout { Layout }
import ./tests/samples { labeled }

test "the runs hold each used row's other groups, in order" {
  var rng = random.new(1)
  count = each(1, 50, 12_000)
  span = each(1, 3, 700)
  groupings = [span, 9, 40].map(size => by_label(labeled(count, _ => rng.below(size))))
  all = labeled(count, row => row)
  layout = Layout.new(groupings, all.filter(row => row % 9 != 4), all.filter(row => row % 9 == 4))
  others = groupings[1..each(1, 2, 3)].map(each => each.group_of[..])

  lead = layout.groupings[0]
  parts = sort(layout, lead, others)
  sorted = layout.rows.sorted_by(row => lead.group_of[row])
  expect parts.flat_map(part => part.sizes) == lead.sizes
  expect parts.map(part => part.first) == starts_of(parts.map(part => Size(part.sizes.size)))
  expect parts.flat_map(part => part.members)
    == sorted.flat_map(row => others.map(group_of => group_of[row]))
}
