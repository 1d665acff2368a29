import random

// The lists swell and shrink in turn, so they pass through each of their forms in both directions.
test "lists behave like plain ones, whether or not their changes have been made" (seed: u64) {
  var lists = AddressLists.new(), model = List.filled(24, List<u32>()), rng = random.new(seed)
  for _ in model { lists.add_slot() }

  for step in 0..800 {
    (holder, target) = (u32(rng.below(2)), u32(rng.below(model.size)))
    edit plain = model[holder]
    if rng.chance(if step / 200 % 2 == 0 { 0.8 } else { 0.05 }) {
      lists.add(holder, target)
      plain.push_unique(target)
    } else {
      lists.remove(holder, target)
      if plain.find(target) is some(at) { plain.swap_remove(at) }
    }

    if rng.chance(0.005) {
      if rng.chance(0.5) { lists.settle() } else { lists.cancel_changes(holder) }
      lists.clear(holder, if rng.chance(0.5) { :free } else { :keep })
      plain.clear()
    }

    expect lists.items(0) == model[0] and lists.items(1) == model[1]

    // No tail has leaked.
    long_count = [0, 1].count(each => lists.is_long.has(u32(each)))
    expect lists.tails.size == long_count + lists.spare_tails.size
  }

  expect lists.tails.size <= 2
}
