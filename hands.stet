// The addresses that each busy actor has received since it was last idle, by slot.

import ./bits { Bits }

// An actor usually finishes before the next one receives anything. So the latest one's addresses
// have a list that's reused, and only move to the table if it's still busy when another needs that.
internal type Hands {
  latest: u32 = 0,
  latest_addresses: List<u32> = [],
  earlier: Map<u32, List<u32>> = Map(),
  has_earlier: Bits = Bits {},
}
  claim every holder: u32 { @has_earlier.holds(holder) == @earlier.has(holder) }

internal fn Hands.new() -> Hands { Hands {} }

internal fn Hands.grow_to(edit self, count: Size) { @has_earlier.grow_to(count) }

// Makes `holder` the actor that `add` gives addresses to.
internal inline fn Hands.turn_to(edit self, holder: u32) {
  claim @latest == holder
  claim every other: u32 { @items(other) == (old self).items(other) }

  if not @latest_addresses.is_empty() and holder != @latest { @set_aside() }
  @latest = holder
}

internal inline fn Hands.add(edit self, target: u32) { @latest_addresses.push(target) }

fn Hands.set_aside(edit self) {
  @earlier.get_or_insert(@latest, []).extend(@latest_addresses)
  @has_earlier.add(@latest)
  @latest_addresses.clear()
}

internal inline fn Hands.clear(edit self, holder: u32) {
  claim @items(holder).is_empty()
  claim every other: u32 { other == holder or @items(other) == (old self).items(other) }

  if holder == @latest { @latest_addresses.clear() }
  if @has_earlier.has(holder) {
    @earlier.swap_remove(holder)
    @has_earlier.remove(holder)
  }
}

// Visits an actor's addresses in the order that it received them.
internal inline fn Hands.each(self, holder: u32, visit: fn(u32)) {
  if @has_earlier.has(holder) and @earlier.get(holder) is some(addresses) {
    for target in addresses { visit(target) }
  }

  if holder == @latest {
    for target in @latest_addresses { visit(target) }
  }
}

internal spec fn Hands.items(self, holder: u32) -> [u32] {
  (@earlier.get(holder) else []) + if holder == @latest { @latest_addresses } else { [] }
}
