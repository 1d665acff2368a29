// The addresses that each busy actor has received since it was last idle, by slot.

import ./bits { Bits, has_no_repeats }
import ./search { Known }

// An actor usually finishes before the next one receives anything. So the latest one's addresses
// have a list that's reused, and only move to the table if it's still busy when another needs that.
internal type Hands {
  latest: u32 = 0,
  latest_addresses: List<u32> = [],
  earlier: Map<u32, List<u32>> = Map(),
  has_earlier: Bits = Bits {},
}
  claim every holder: u32 { @has_earlier.holds(holder) == @earlier.has(holder) }
  // However long an actor stays busy, it takes no more room than the addresses that it knows.
  claim every holder: u32 { has_no_repeats(@items(holder)) }

internal fn Hands.new() -> Hands { Hands {} }

internal fn Hands.grow_to(edit self, count: Size) { @has_earlier.grow_to(count) }

// Makes `holder` the actor that `add` gives addresses to.
internal inline fn Hands.turn_to(edit self, holder: u32) {
  claim @latest == holder
  claim every other: u32 { @items(other) == (old self).items(other) }

  if not @latest_addresses.is_empty() and holder != @latest { @set_aside() }
  @latest = holder
}

internal inline fn Hands.add(edit self, target: u32) { @latest_addresses.push(target) }

fn Hands.set_aside(edit self) {
  @earlier.get_or_insert(@latest, []).extend(@latest_addresses)
  @has_earlier.add(@latest)
  @latest_addresses.clear()
}

internal inline fn Hands.clear(edit self, holder: u32) {
  claim @items(holder).is_empty()
  claim every other: u32 { other == holder or @items(other) == (old self).items(other) }

  if holder == @latest { @latest_addresses.clear() }
  if @has_earlier.has(holder) {
    @earlier.swap_remove(holder)
    @has_earlier.remove(holder)
  }
}

// Adds an actor's addresses to `known`, in the order that it received them.
internal inline fn Hands.read(self, holder: u32, edit known: Known) {
  claim known.has_gained(@items(holder), :address_list, old known)

  if @has_earlier.has(holder) and @earlier.get(holder) is some(addresses) {
    known.add_all(addresses)
  }

  if holder == @latest { known.add_all(@latest_addresses) }
}

internal spec fn Hands.items(self, holder: u32) -> [u32] {
  (@earlier.get(holder) else []) + if holder == @latest { @latest_addresses } else { [] }
}
