// Lemmas about Bits.

part of bits

// Whether `actors` has just those below `end` that `select` should return.
spec fn Bits.are_selected(self, actors: [u32], count: Int, is_set: Bool, end: Int) -> Bool {
  every actor: u32 {
    actors.has(actor) == (actor < min(count, end) and @holds(actor) == is_set)
  }
}

proof fn lowest_bit(word: u64) {
  require word != 0

  spec lowest = word.trailing_zeros()
  claim has_bit(word, lowest) and every k in 0..lowest { not has_bit(word, k) }
  claim every k in 0..64 {
    has_bit(word & (word - 1), k) == (k != lowest and has_bit(word, k))
  }
}

internal proof fn size_after_adding(before: Bits, after: Bits, actor: u32) {
  require every other: u32 {
    after.holds(other) == (other == actor or before.holds(other))
  }

  claim after.size() == before.size() + Int(not before.holds(actor))

  count_differs_at(
    range_list(0, 1 << 32),
    actor,
    other => before.holds(u32(other)),
    other => after.holds(u32(other)),
  )
}

internal proof fn same_size(first: Bits, second: Bits) {
  require every actor: u32 { first.holds(actor) == second.holds(actor) }
  claim first.size() == second.size()
}

// The actors can be counted in any list that has each of them once.
internal proof fn size_by_list(bits: Bits, list: [u32]) {
  require has_no_repeats(list),
    every actor: u32 {
      if bits.holds(actor) { list.has(actor) }
    }

  claim bits.size() == list.count(actor => bits.holds(actor))

  size_within_list(bits, list)
  count_same(
    range_list(0, 1 << 32),
    actor => bits.holds(u32(actor)),
    actor => bits.holds(u32(actor)) and list.has(u32(actor)),
  )
}

proof fn size_within_list(bits: Bits, list: [u32]) {
  require has_no_repeats(list)
  claim range_list(0, 1 << 32).count(actor => bits.holds(u32(actor)) and list.has(u32(actor)))
    == list.count(actor => bits.holds(actor))

  if list.last() is some(last) {
    rest = list[..list.size - 1]
    size_within_list(bits, rest)
    count_differs_at(
      range_list(0, 1 << 32),
      last,
      actor => bits.holds(u32(actor)) and rest.has(u32(actor)),
      actor => bits.holds(u32(actor)) and list.has(u32(actor)),
    )
  }
}
