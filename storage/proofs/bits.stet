// Lemmas about Bits.

part of bits

// Whether `actors` has just those below `end` that `select` should return.
spec fn Bits.are_selected(self, actors: [u32], count: Int, is_set: Bool, end: Int) -> Bool {
  every actor: u32 {
    actors.has(actor) == (actor < min(count, end) and @holds(actor) == is_set)
  }
}

pub proof fn size_after_adding(before: Bits, after: Bits, actor: u32) {
  require every other: u32 {
    after.holds(other) == (other == actor or before.holds(other))
  }

  claim after.size() == before.size() + Int(not before.holds(actor))

  count_differs_at(
    range_list(0, 1 << 32),
    actor,
    other => before.holds(u32(other)),
    other => after.holds(u32(other)),
  )
}

pub proof fn same_size(first: Bits, second: Bits) {
  require every actor: u32 { first.holds(actor) == second.holds(actor) }
  claim first.size() == second.size()
}

// The actors can be counted in any list that has each of them once.
pub proof fn size_by_list(bits: Bits, list: [u32]) {
  require has_no_repeats(list),
    every actor: u32 {
      if bits.holds(actor) { list.has(actor) }
    }

  claim bits.size() == list.count(actor => bits.holds(actor))

  size_within_list(bits, list)
}

proof fn size_within_list(bits: Bits, list: [u32]) {
  require has_no_repeats(list)
  claim range_list(0, 1 << 32).count(actor => bits.holds(u32(actor)) and list.has(u32(actor)))
    == list.count(actor => bits.holds(actor))

  if list.last() is some(last) {
    rest = list[..list.size - 1]
    size_within_list(bits, rest)
    count_differs_at(
      range_list(0, 1 << 32),
      last,
      actor => bits.holds(u32(actor)) and rest.has(u32(actor)),
      actor => bits.holds(u32(actor)) and list.has(u32(actor)),
    )
  }
}
