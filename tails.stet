// The rest of an address list that's too long for its row.

part of address_lists

// Most are only a little too long, and those need no allocation of their own.
const few_limit = 7

type Few { slots: [u32; few_limit], size: u8 } where size <= few_limit
type Tail = few(Few) | many(Box<Set<u32>>)

fn Tail.empty() -> Tail { :few(Few { slots: [0; few_limit], size: 0 }) }

fn Tail.of_two(first: u32, second: u32) -> Tail {
  claim result.items() == [first, second]

  :few(Few { slots: [first, second, 0, 0, 0, 0, 0], size: 2 })
}

inline fn Tail.size(self) -> Size {
  claim result == @items().size

  match self {
    :few(few) => few.size
    :many(set) => set.value.size
  }
}

inline fn Tail.last(self) -> u32 {
  claim @items().size > 0 and result == @items()[@items().size - 1]

  match self {
    :few(few) => few.slots[few.size - 1]
    :many(set) => set.key_at(set.value.size - 1)
  }
}

inline fn Tail.each(self, visit: fn(u32)) {
  match self {
    :few(few) => for target in few.slots[..few.size] { visit(target) }
    :many(set) => for target in set.value { visit(target) }
  }
}

fn Tail.add(edit self, target: u32) {
  proved require has_no_repeats(@items())
  claim @items() == with_address((old self).items(), target)

  match edit self {
    :many(set) => set.add(target)
    :few(few) if few.slots[..few.size].has(target) => {}
    :few(few) if few.size < few_limit => {
      few.slots[few.size] = target
      few.size += 1
    }
    :few(few) => self = :many(Box.of(Set.of(few.slots[..] + [target])))
  }
}

inline fn Tail.swap_remove(edit self, target: u32) {
  claim @items() == without_address((old self).items(), target)

  match edit self {
    :many(set) => set.swap_remove(target)
    :few(few) => if few.slots[..few.size].find(target) is some(at) {
      few.size -= 1
      few.slots[at] = few.slots[few.size]
    }
  }
}

spec fn Tail.items(self) -> [u32] {
  match self {
    :few(few) => few.slots[..few.size]
    :many(set) => set.keys()
  }
}
