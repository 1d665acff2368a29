// The address list of every actor in a System, by slot. A list has each address once, in the order
// that they were added, except that a removal moves the last one into the gap.

part list_model

import ../full/search { Known, Link, Row }
import ./bits { Bits, has_no_repeats }
import ./scrap { Scrap }
import ./slot_sets { Disposal, Many, SlotSet, with_address, without_address }

// A change has to read its list, which is likely to miss the cache. So it only starts that read,
// and waits until there's a batch of this many, by which time the lists have arrived.
const batch_size = 32

// A step makes whatever changes are pending, and could pay to resize a whole batch of lists. So
// changes to one with more room than this don't wait if a batch of them could change its room. That
// doesn't foresee the growth of its hash table, so one step can still pay for that in several
// lists.
const quickly_resized = 256

type Change { holder: u32, target: u32, is_addition: Bool }

// A list of up to four is all in its row, whose spare places hold the actor's own slot. A longer
// one has its first three there, and then the index of a tail that has the rest.
pub type AddressLists {
  pub readonly rows: List<Row> = [],
  pub readonly is_long: Bits = Bits {},
  is_urgent: Bits = Bits {},     // The lists whose changes don't wait.
  knows_itself: Bits = Bits {},  // This tells an actor's own address from a spare place.
  tails: List<SlotSet> = [],
  spare_tails: List<u32> = [],
  pending: List<Change> = [],
  scrap: Scrap<Many> = Scrap.new(),
}

pub fn AddressLists.new() -> AddressLists {
  claim result.is_valid() and result.rows.size == 0

  AddressLists {}
}

// Adds an empty list, for the next slot.
pub fn AddressLists.add_slot(edit self) {
  proved require @is_valid()
  claim @is_valid() and @rows.size == old @rows.size + 1
  claim every holder: u32 { @list(holder) == (old self).list(holder) }

  @rows.push([u32(@rows.size); 4])
  @is_long.grow_to(@rows.size)
  @is_urgent.grow_to(@rows.size)
  @knows_itself.grow_to(@rows.size)
}

pub fn AddressLists.items(self, holder: u32) -> List<u32> {
  proved require @is_valid()
  claim result == @list(holder)

  var items = @rows[holder].list()
  if @is_long.has(holder) {
    items.truncate(3)
    @tails[@rows[holder][3]].each(target => items.push(target))
  } else {
    items.truncate(@short_size(holder))
  }

  for i, change in @pending {
    invariant items == changed(@stored(holder), holder, @pending[..i])

    if change.holder != holder { continue }
    if change.is_addition {
      items.push_unique(change.target)
    } else if items.find(change.target) is some(at) {
      items.swap_remove(at)
    }
  }

  items
}

pub inline fn AddressLists.add(edit self, holder: u32, target: u32) {
  proved require @is_valid() and holder < @rows.size
  claim @is_valid() and @differs_only_in(holder, old self)
  claim @list(holder) == with_address((old self).list(holder), target)

  @put_off(Change { holder, target, is_addition: true })
}

pub inline fn AddressLists.remove(edit self, holder: u32, target: u32) {
  proved require @is_valid() and holder < @rows.size
  claim @is_valid() and @differs_only_in(holder, old self)
  claim @list(holder) == without_address((old self).list(holder), target)

  @put_off(Change { holder, target, is_addition: false })
}

inline fn AddressLists.put_off(edit self, change: Change) {
  proved require @is_valid() and change.holder < @rows.size
  claim @is_valid() and @rows.size == old @rows.size
  claim every holder: u32 {
    @list(holder) == change.applied_to((old self).list(holder), holder)
  }

  @rows.prefetch(change.holder)
  @pending.push(change)
  if @pending.size == batch_size or @is_urgent.has(change.holder) { @settle() }

  // Only `learn` and `forget` come here, so they tidy up after the changes that steps make too.
  @scrap.tidy()
}

// Makes the pending changes. Call this before `read`, `count`, `get` or reading the rows. It frees
// no scrap, so a step can call it.
pub fn AddressLists.settle(edit self) {
  proved require @is_valid()
  claim @is_valid() and @is_settled() and @rows.size == old @rows.size
  claim every holder: u32 { @list(holder) == (old self).list(holder) }

  for change in @pending { @prefetch_tail(change.holder) }
  for i in 0..@pending.size {
    invariant every slot: u32 {
      @stored(slot) == changed((old self).stored(slot), slot, @pending[..i])
    }

    Change { holder, target, is_addition } = @pending[i]
    if is_addition { @add_now(holder, target) } else { @remove_now(holder, target) }
  }

  @pending.clear()
}

// Drops the pending changes to a list that's about to be cleared. Unlike `settle`, it never has to
// wait for another actor's long list to grow.
pub fn AddressLists.cancel_changes(edit self, holder: u32) {
  proved require @is_valid()
  claim @is_valid() and @is_settled_for(holder) and @differs_only_in(holder, old self)

  @pending.retain(change => change.holder != holder)
  proof canceling_spares_others(old self, holder, old @pending)
}

// Replaces `known` with a list's addresses, in order. It may also get the holder's own.
pub inline fn AddressLists.read(self, holder: u32, edit known: Known) {
  claim if @is_valid() and @is_settled() {
    every link: Link {
      link.actor == holder
        or known.links().has(link)
          == (link.place is :address_list and @list(holder).has(link.actor))
    }
  }

  row = @rows[holder]
  known.reset(row, has_fourth: not @is_long.has(holder))
  if @is_long.has(holder) {
    @tails[row[3]].each(target => known.add(target, :address_list))
  }
}

pub inline fn AddressLists.count(self, holder: u32) -> Int {
  claim if @is_valid() and @is_settled() { result == @list(holder).size }

  if @is_long.has(holder) { 3 + @tails[@rows[holder][3]].size() } else { @short_size(holder) }
}

pub inline fn AddressLists.get(self, holder: u32, position: Size) -> u32? {
  claim if @is_valid() and @is_settled() { result == @list(holder).get(position) }

  if position >= @count(holder) { return none }
  row = @rows[holder]
  if position >= 3 and @is_long.has(holder) {
    @tails[row[3]].get(position - 3)
  } else {
    row[position]
  }
}

pub inline fn AddressLists.prefetch_tail(self, holder: u32) {
  if @is_long.has(holder) { @tails.prefetch(@rows[holder][3]) }
}

inline fn AddressLists.add_now(edit self, holder: u32, target: u32) {
  proved require @is_valid()
  claim @is_valid() and @has_rewritten(holder, old self)
  claim @stored(holder) == with_address((old self).stored(holder), target)

  if target == holder and not @knows_itself.add(holder) { return }

  row = @rows[holder]
  if @is_long.has(holder) {
    if not row[..3].has(target) { @tails[row[3]].add_untidily(target, edit @scrap) }
    @update_urgency(holder)
  } else if target == holder or not row.has(target) {
    size = @short_size(holder) - Int(target == holder)
    if size == 4 { @lengthen(holder, target) } else { @rows[holder][size] = target }
  }
}

inline fn AddressLists.remove_now(edit self, holder: u32, target: u32) {
  proved require @is_valid()
  claim @is_valid() and @has_rewritten(holder, old self)
  claim @stored(holder) == without_address((old self).stored(holder), target)

  if target == holder and not @knows_itself.has(holder) { return }
  if @is_long.has(holder) { return @remove_from_long(holder, target) }

  last = @short_size(holder) - 1
  edit row = @rows[holder]
  at = row.find(target) else return
  row[at] = row[last]
  row[last] = holder
  if target == holder { @knows_itself.remove(holder) }
}

pub inline fn AddressLists.clear(edit self, holder: u32, disposal: Disposal) {
  proved require @is_valid() and @is_settled_for(holder)
  claim @is_valid() and @differs_only_in(holder, old self)
  claim @list(holder).is_empty() and @is_settled() == (old self).is_settled()

  if @is_long.has(holder) { @drop_tail(holder, disposal) }
  @rows[holder] = [holder; 4]
  @knows_itself.remove(holder)
}

inline fn AddressLists.short_size(self, holder: u32) -> Int {
  claim result == others_in(@rows[holder], holder) + Int(@knows_itself.holds(holder))

  var size = Int(@knows_itself.has(holder))
  for target in @rows[holder] { size += Int(target != holder) }
  size
}

fn AddressLists.lengthen(edit self, holder: u32, fifth: u32) {
  index = @spare_tails.pop() else {
    @tails.push(SlotSet.empty())
    u32(@tails.size - 1)
  }

  @tails[index] = SlotSet.of_two(replace(edit @rows[holder][3], index), fifth)
  @is_long.add(holder)
}

fn AddressLists.remove_from_long(edit self, holder: u32, target: u32) {
  proved require @is_valid() and @is_long.holds(holder)
  claim @is_valid() and @has_rewritten(holder, old self)
  claim @stored(holder) == without_address((old self).stored(holder), target)

  if target == holder { @knows_itself.remove(holder) }
  edit row = @rows[holder]
  edit tail = @tails[row[3]]
  if row[..3].find(target) is some(at) {
    row[at] = tail.last()
    tail.remove_untidily(row[at], edit @scrap)
  } else {
    tail.remove_untidily(target, edit @scrap)
  }

  if tail.size() > 1 { return @update_urgency(holder) }
  fourth = tail.last()
  @drop_tail(holder, :keep)  // A step may be making this change, and mustn't free anything.
  @rows[holder][3] = fourth
}

inline fn AddressLists.update_urgency(edit self, holder: u32) {
  tail = @tails[@rows[holder][3]]
  if tail.room() > quickly_resized and tail.changes_before_resizing() < batch_size {
    @is_urgent.add(holder)
  } else {
    @is_urgent.remove(holder)
  }
}

fn AddressLists.drop_tail(edit self, holder: u32, disposal: Disposal) {
  index = @rows[holder][3]
  @tails[index].clear(disposal, edit @scrap)
  @spare_tails.push(index)
  @is_long.remove(holder)
  @is_urgent.remove(holder)
}
