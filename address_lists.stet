// The address list of every actor in a System, by slot. A list has each address once, in the order
// that they were added, except that a removal moves the last one into the gap.

import ./bits { Bits }
import ./search { Row }

// A list of up to four is all in its row, whose spare places hold the actor's own slot. A longer
// one has its first three there, and then the index of a tail that has the rest.
internal type AddressLists {
  internal readonly rows: List<Row> = [],
  internal readonly is_long: Bits = Bits {},
  knows_itself: Bits = Bits {},  // This tells an actor's own address from a spare place.
  tails: List<Set<u32>> = [],
  spare_tails: List<u32> = [],
}

internal fn AddressLists.new() -> AddressLists { AddressLists {} }

// Adds an empty list, for the next slot.
internal fn AddressLists.add_slot(edit self) {
  @rows.push([u32(@rows.size); 4])
  @is_long.grow_to(@rows.size)
  @knows_itself.grow_to(@rows.size)
}

internal fn AddressLists.items(self, holder: u32) -> List<u32> {
  row = @rows[holder]
  if not @is_long.has(holder) { return row[..@short_size(holder)].list() }
  row[..3] + @tails[row[3]].keys()
}

// Visits a list's addresses in order. It may also visit the holder's own.
internal inline fn AddressLists.each(self, holder: u32, visit: fn(u32)) {
  row = @rows[holder]
  for target in row[..3] { visit(target) }
  if not @is_long.has(holder) { return visit(row[3]) }
  for target in @tails[row[3]] { visit(target) }
}

internal inline fn AddressLists.prefetch_tail(self, holder: u32) {
  if @is_long.has(holder) { @tails.prefetch(@rows[holder][3]) }
}

internal inline fn AddressLists.add(edit self, holder: u32, target: u32) {
  if @is_long.has(holder) { return @add_to_long(holder, target) }
  if (if target == holder { @knows_itself.has(holder) } else { @rows[holder].has(target) }) {
    return
  }

  size = @short_size(holder)
  if size == 4 { @lengthen(holder, target) } else { @rows[holder][size] = target }
  if target == holder { @knows_itself.add(holder) }
}

internal inline fn AddressLists.remove(edit self, holder: u32, target: u32) {
  if target == holder and not @knows_itself.has(holder) { return }
  if @is_long.has(holder) {
    @remove_from_long(holder, target)
  } else {
    last = @short_size(holder) - 1
    edit row = @rows[holder]
    at = row.find(target) else return
    row[at] = row[last]
    row[last] = holder
  }

  if target == holder { @knows_itself.remove(holder) }
}

internal inline fn AddressLists.clear(edit self, holder: u32) {
  if @is_long.has(holder) { @drop_tail(holder) }
  @rows[holder] = [holder; 4]
  @knows_itself.remove(holder)
}

inline fn AddressLists.short_size(self, holder: u32) -> Int {
  var size = Int(@knows_itself.has(holder))
  for target in @rows[holder] { size += Int(target != holder) }
  size
}

fn AddressLists.lengthen(edit self, holder: u32, fifth: u32) {
  index = @spare_tails.pop() else {
    @tails.push(Set())
    u32(@tails.size - 1)
  }

  edit tail = @tails[index]
  tail.add(replace(edit @rows[holder][3], index))
  tail.add(fifth)
  @is_long.add(holder)
}

fn AddressLists.add_to_long(edit self, holder: u32, target: u32) {
  row = @rows[holder]
  if not row[..3].has(target) { @tails[row[3]].add(target) }
  if target == holder { @knows_itself.add(holder) }
}

fn AddressLists.remove_from_long(edit self, holder: u32, target: u32) {
  edit row = @rows[holder]
  edit tail = @tails[row[3]]
  if row[..3].find(target) is some(at) {
    row[at] = tail.key_at(tail.size - 1)
    tail.swap_remove(row[at])
  } else {
    tail.swap_remove(target)
  }

  if tail.size > 1 { return }
  fourth = copy tail.key_at(0)
  @drop_tail(holder)
  @rows[holder][3] = fourth
}

fn AddressLists.drop_tail(edit self, holder: u32) {
  index = @rows[holder][3]
  @tails[index] = Set()
  @spare_tails.push(index)
  @is_long.remove(holder)
}
