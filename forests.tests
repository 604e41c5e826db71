type Group = Int where 0 <= it < 12

test "it joins what a relabeling of every group would" (pairs: List<(Group, Group)>) {
  var forest = Forest.new(12), labels = List.filled_by(12, group => group)
  for (a, b) in pairs {
    (low, high) = (min(labels[a], labels[b]), max(labels[a], labels[b]))
    expect forest.join(u32(a), u32(b)) == (low != high)
    labels = labels.map(label => if label == high { low } else { label })
  }

  for group, label in labels { expect forest.root(u32(group)) == label }
}
