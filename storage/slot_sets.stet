// A set of slots, in the order that they were added, except that a removal moves the last one into
// the gap. Each change tells a Scrap of the memory that it takes or is done with.

import ./bits { has_no_repeats }
import ./scrap { Roomy, Scrap }

// Most sets are small, and those need no allocation of their own.
const few_limit = 7

pub type Few { slots: [u32; few_limit], size: u8 } where size <= few_limit

// `room` follows the room that a Set has for its items, which doubles when it's full. The Set also
// grows its hash table, at other sizes, which `room` says nothing about. A Set never shrinks, so
// it's copied once only a quarter is in use, by when there have been enough removals to pay for
// that.
pub type Many { set: Box<Set<u32>>, room: Size }
pub type SlotSet = few(Few) | many(Many)

// What becomes of the memory of a set that's cleared. A step or a quit has to keep it.
pub type Disposal = free | keep

pub Many is Roomy {
  fn room(self) -> Size { @room }
}

pub fn SlotSet.empty() -> SlotSet { :few(Few { slots: [0; few_limit], size: 0 }) }

pub fn SlotSet.of_two(first: u32, second: u32) -> SlotSet {
  claim result.items() == [first, second]

  :few(Few { slots: [first, second, 0, 0, 0, 0, 0], size: 2 })
}

fn SlotSet.of(slots: [u32]) -> SlotSet {
  proved require has_no_repeats(slots)
  claim result.items() == slots

  if slots.size > few_limit {
    return :many(Many { set: Box.of(Set.of(slots)), room: slots.size })
  }

  var first = [u32(0); few_limit]
  first[..slots.size].copy_from(slots)
  :few(Few { slots: first, size: u8(slots.size) })
}

pub inline fn SlotSet.size(self) -> Size {
  claim result == @items().size

  match self {
    :few(few) => few.size
    :many(many) => many.set.value.size
  }
}

// How many slots it has allocated room for.
pub inline fn SlotSet.room(self) -> Size {
  if self is :many(many) { many.room } else { 0 }
}

// For a set that has allocated room, how many changes are sure to leave its `room` as it is.
pub inline fn SlotSet.changes_before_resizing(self) -> Int {
  min(@room() - @size(), @size() - @room() / 4 - 1)
}

pub inline fn SlotSet.last(self) -> u32 {
  claim @items().size > 0 and result == @items()[@items().size - 1]

  match self {
    :few(few) => few.slots[few.size - 1]
    :many(many) => many.set.key_at(many.set.value.size - 1)
  }
}

pub inline fn SlotSet.get(self, position: Size) -> u32? {
  claim result == @items().get(position)

  if position >= @size() { return none }
  match self {
    :few(few) => few.slots[position]
    :many(many) => many.set.key_at(position)
  }
}

pub inline fn SlotSet.each(self, visit: fn(u32)) {
  match self {
    :few(few) => for target in few.slots[..few.size] { visit(target) }
    :many(many) => for target in many.set.value { visit(target) }
  }
}

// This may free some scrap, so a step or a quit mustn't call it.
pub inline fn SlotSet.add(edit self, target: u32, edit scrap: Scrap<Many>) {
  proved require has_no_repeats(@items())
  claim @items() == with_address((old self).items(), target)

  @add_untidily(target, edit scrap)
  scrap.tidy()
}

// This and the next free nothing, so a step can call them. Their caller has to `tidy` the scrap
// later.
pub fn SlotSet.add_untidily(edit self, target: u32, edit scrap: Scrap<Many>) {
  proved require has_no_repeats(@items())
  claim @items() == with_address((old self).items(), target)

  match edit self {
    :many(many) => {
      many.set.add(target)
      if many.set.value.size > many.room {
        scrap.make_room_later(many.room)
        many.room *= 2
      }
    }
    :few(few) if few.slots[..few.size].has(target) => {}
    :few(few) if few.size < few_limit => {
      few.slots[few.size] = target
      few.size += 1
    }
    :few(few) => {
      self = SlotSet.of(few.slots[..] + [target])
      scrap.make_room_later(@room())
    }
  }
}

pub inline fn SlotSet.remove_untidily(edit self, target: u32, edit scrap: Scrap<Many>) {
  claim @items() == without_address((old self).items(), target)

  match edit self {
    :many(many) => {
      many.set.swap_remove(target)
      if many.set.value.size <= many.room / 4 {
        smaller = SlotSet.of(many.set.keys())
        if replace(edit self, smaller) is :many(larger) { scrap.keep_briefly(larger) }
      }
    }
    :few(few) => if few.slots[..few.size].find(target) is some(at) {
      few.size -= 1
      few.slots[at] = few.slots[few.size]
    }
  }
}

pub inline fn SlotSet.clear(edit self, disposal: Disposal, edit scrap: Scrap<Many>) {
  claim @items().is_empty()

  :many(many) = replace(edit self, SlotSet.empty()) else return
  match disposal {
    :free => scrap.note_freed(many.room)
    :keep => scrap.keep(many)
  }
}

pub spec fn SlotSet.items(self) -> [u32] {
  match self {
    :few(few) => few.slots[..few.size]
    :many(many) => many.set.keys()
  }
}

pub spec fn with_address(list: [u32], target: u32) -> [u32] {
  if list.has(target) { list } else { list + [target] }
}

pub spec fn with_addresses(list: [u32], targets: [u32]) -> [u32] {
  claim every slot: u32 { result.has(slot) == (list.has(slot) or targets.has(slot)) }

  claim list.is_prefix_of(result)

  last = targets.last() else return list
  with_address(with_addresses(list, targets[..targets.size - 1]), last)
}

pub spec fn without_address(list: [u32], target: u32) -> [u32] {
  claim if has_no_repeats(list) {
    has_no_repeats(result)
      and every other: u32 { result.has(other) == (other != target and list.has(other)) }
  }

  at = list.find(target) else return list
  list.with_item_at(at, list[list.size - 1])[..list.size - 1]
}
