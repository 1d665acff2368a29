// The addresses that each actor has received since it last finished, by slot.

import ../full/search { Known }
import ./bits { Bits, has_no_repeats }
import ./scrap { Scrap }
import ./slot_sets { Disposal, Many, SlotSet, with_address }

// An actor usually finishes before the next one receives anything. So the latest one's addresses
// have a set that's reused, and only move to the table if it hasn't finished when another needs
// that. They then stay there until it finishes.
pub type Hands {
  latest: u32 = 0,
  latest_addresses: SlotSet = SlotSet.empty(),
  earlier: Map<u32, SlotSet> = Map(),
  has_earlier: Bits = Bits {},
  scrap: Scrap<Many> = Scrap.new(),
}
  claim every holder: u32 { @has_earlier.holds(holder) == @earlier.has(holder) }
  claim if @earlier.has(@latest) { @latest_addresses.items().is_empty() }
  // However long an actor stays busy, it takes no more room than the addresses that it knows.
  claim every holder: u32 { has_no_repeats(@items(holder)) }

pub fn Hands.new() -> Hands { Hands {} }

pub fn Hands.grow_to(edit self, count: Size) { @has_earlier.grow_to(count) }

// Makes `holder` the actor that `add` gives addresses to.
pub inline fn Hands.turn_to(edit self, holder: u32) {
  claim @latest == holder
  claim every other: u32 { @items(other) == (old self).items(other) }

  if @latest_addresses.size() > 0 and holder != @latest { @set_aside() }
  @latest = holder
}

pub inline fn Hands.add(edit self, target: u32) {
  claim @items(@latest) == with_address((old self).items(@latest), target)
  claim every other: u32 { other == @latest or @items(other) == (old self).items(other) }

  if @has_earlier.has(@latest) and edit @earlier.get(@latest) is some(addresses) {
    addresses.add(target, edit @scrap)
  } else {
    @latest_addresses.add(target, edit @scrap)
  }
}

fn Hands.set_aside(edit self) {
  @earlier[@latest] = replace(edit @latest_addresses, SlotSet.empty())
  @has_earlier.add(@latest)
}

pub inline fn Hands.clear(edit self, holder: u32, disposal: Disposal) {
  claim @items(holder).is_empty()
  claim every other: u32 { other == holder or @items(other) == (old self).items(other) }

  if holder == @latest { @latest_addresses.clear(disposal, edit @scrap) }
  if @has_earlier.has(holder) {
    var addresses = @earlier.swap_remove(holder) else panic("its bit says that it's there")
    addresses.clear(disposal, edit @scrap)
    @has_earlier.remove(holder)
  }
}

// Adds an actor's addresses to `known`, in the order that it first received them.
pub inline fn Hands.read(self, holder: u32, edit known: Known) {
  claim known.has_gained(@items(holder), :address_list, old known)

  if @has_earlier.has(holder) and @earlier.get(holder) is some(addresses) {
    addresses.each(target => known.add(target, :address_list))
  } else if holder == @latest {
    @latest_addresses.each(target => known.add(target, :address_list))
  }
}

pub inline fn Hands.count(self, holder: u32) -> Size {
  claim result == @items(holder).size

  if @has_earlier.has(holder) and @earlier.get(holder) is some(addresses) {
    return addresses.size()
  }

  if holder == @latest { @latest_addresses.size() } else { 0 }
}

pub inline fn Hands.get(self, holder: u32, position: Size) -> u32? {
  claim result == @items(holder).get(position)

  if @has_earlier.has(holder) and @earlier.get(holder) is some(addresses) {
    return addresses.get(position)
  }

  if holder == @latest { @latest_addresses.get(position) } else { none }
}

pub spec fn Hands.items(self, holder: u32) -> [u32] {
  if @earlier.get(holder) is some(addresses) { return addresses.items() }
  if holder == @latest { @latest_addresses.items() } else { [] }
}
