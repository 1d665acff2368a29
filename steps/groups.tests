import random

// The proofs would allow a `join` that's always true, or trees of any height.
test "groups are joined as plain labels are, and their trees stay low" (seed: u64) {
  var groups = Groups.new(), rng = random.new(seed)
  for size in [40, 5, 60] {
    var labels = List.filled_by(size, actor => actor)
    groups.clear()
    groups.grow_to(size)
    for _ in 0..2 * size {
      (first, second) = (u32(rng.below(size)), u32(rng.below(size)))
      (from, to) = (labels[first], labels[second])
      expect groups.join(first, second) == (from != to)

      labels = labels.map(label => if label == from { to } else { label })
      height = Int(groups.nodes[groups.root(first)].height)
      expect 1 << height <= labels.count(label => label == to)
    }
  }
}
