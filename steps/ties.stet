// For each actor, a stack of those that have to be kept if it is. The stacks share one list, so
// they can all be dropped in constant time.

import ../reasons { Contact, Place }

// The actor at the other end of an address, and whether it's the one that holds that address.
internal data Tie { actor: u32, is_holder: Bool, place: Place }

// Returns why the tie's actor survives, if the one that it's tied to does.
internal fn Tie.contact(self, survivor: u32) -> Contact<u32> {
  if @is_holder { :knows(survivor, @place) } else { :known_by(survivor, @place) }
}

// Entries are numbered from 1, and 0 ends a stack.
type Entry { tie: Tie, below: Size }

internal type Ties { tops: List<Size> = [], entries: List<Entry> = [] }
  claim every i, entry in @entries { entry.below <= i }

internal fn Ties.new() -> Ties { Ties {} }

internal fn Ties.room(self) -> Size { @tops.size }

internal fn Ties.reserve(edit self, stack_count: Size, tie_count: Size) {
  @tops.reserve(stack_count - @tops.size)
  @entries.reserve(tie_count)
}

internal fn Ties.grow_to(edit self, count: Size) {
  claim every owner: u32 { @has_same_stack(owner, old self) }

  @tops.grow_to(count, 0)
}

// After this, an actor's stack has to be opened again before it's used.
internal fn Ties.clear(edit self) { @entries.clear() }

internal inline fn Ties.open(edit self, owner: u32) {
  claim @is_open(owner) and @items(owner).is_empty()
  claim every other: u32 { other == owner or @has_same_stack(other, old self) }

  @tops[owner] = 0
}

internal inline fn Ties.has_any(self, owner: u32) -> Bool {
  claim if @is_open(owner) { result == (@items(owner).size > 0) }

  @tops[owner] > 0
}

internal inline fn Ties.push(edit self, owner: u32, tie: Tie) {
  proved require @is_open(owner)
  claim @is_open(owner) and @items(owner) == (old self).items(owner) + [tie]
  claim every other: u32 { other == owner or @has_same_stack(other, old self) }

  @entries.push(Entry { tie, below: @tops[owner] })
  @tops[owner] = @entries.size
}

internal inline fn Ties.pop(edit self, owner: u32) -> Tie? {
  proved require @is_open(owner)
  claim @is_open(owner) and match result {
    some(tie) => (old self).items(owner) == @items(owner) + [tie]
    none => @items(owner).is_empty() and identical(self, old self)
  }

  claim every other: u32 { other == owner or @has_same_stack(other, old self) }

  if not @has_any(owner) { return none }
  entry = @entries[@tops[owner] - 1]
  @tops[owner] = entry.below
  entry.tie
}

internal spec fn Ties.is_open(self, owner: u32) -> Bool {
  owner < @tops.size and @tops[owner] <= @entries.size
}

internal spec fn Ties.items(self, owner: u32) -> [Tie] {
  opaque
  stack(@entries, @tops.get(owner) else 0)
}

internal spec fn Ties.has_same_stack(self, owner: u32, before: Ties) -> Bool {
  if before.is_open(owner) { @is_open(owner) and @items(owner) == before.items(owner) }
}

spec fn stack(entries: [Entry], top: Int) -> [Tie] {
  decreases top

  entry = entries.get(top - 1) else return []
  if entry.below >= top { return [] }
  stack(entries, entry.below) + [entry.tie]
}
