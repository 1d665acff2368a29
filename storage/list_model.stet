// What AddressLists stands for. Only claims use these.

part of address_lists

// An actor's address list, once the pending changes are made. A slot that doesn't exist has none.
pub spec fn AddressLists.list(self, holder: u32) -> [u32] {
  changed(@stored(holder), holder, @pending)
}

pub spec fn AddressLists.is_settled(self) -> Bool { @pending.is_empty() }

pub spec fn AddressLists.is_settled_for(self, holder: u32) -> Bool {
  every change in @pending { change.holder != holder }
}

pub spec fn AddressLists.differs_only_in(self, holder: u32, before: AddressLists) -> Bool {
  @rows.size == before.rows.size
    and every other: u32 { other == holder or @list(other) == before.list(other) }
}

spec fn Change.applied_to(self, list: [u32], holder: u32) -> [u32] {
  if @holder != holder { return list }
  if @is_addition { with_address(list, @target) } else { without_address(list, @target) }
}

spec fn changed(list: [u32], holder: u32, changes: [Change]) -> [u32] {
  claim if every change in changes { change.holder != holder } { result == list }

  claim if has_no_repeats(list) { has_no_repeats(result) }

  last = changes.last() else return list
  last.applied_to(changed(list, holder, changes[..changes.size - 1]), holder)
}

// A list as its row and its tail have it.
spec fn AddressLists.stored(self, holder: u32) -> [u32] {
  row = @rows.get(holder) else return []
  if @is_long.holds(holder) { return row[..3] + @tail_items(row[3]) }
  row[..min(others_in(row, holder) + Int(@knows_itself.holds(holder)), 4)]
}

spec fn AddressLists.tail_items(self, index: u32) -> [u32] {
  if index < @tails.size { @tails[index].items() } else { [] }
}

spec fn others_in(row: Row, holder: u32) -> Int {
  Int(row[0] != holder) + Int(row[1] != holder) + Int(row[2] != holder) + Int(row[3] != holder)
}

spec fn AddressLists.has_rewritten(self, holder: u32, before: AddressLists) -> Bool {
  @rows.size == before.rows.size
    and @pending == before.pending
    and every other: u32 { other == holder or @stored(other) == before.stored(other) }
}

pub spec fn AddressLists.is_valid(self) -> Bool {
  @shares_no_tail()
    and (every change in @pending { change.holder < @rows.size })
    and every holder: u32 { @is_well_formed(holder) }
}

// No tail is part of two lists, or of one while it's spare.
spec fn AddressLists.shares_no_tail(self) -> Bool {
  has_no_repeats(@spare_tails)
    and (every index in @spare_tails { index < @tails.size })
    and every holder: u32 {
      if @is_long.holds(holder) {
        holder < @rows.size
          and @rows[holder][3] < @tails.size
          and not @spare_tails.has(@rows[holder][3])
          and every other: u32 {
            if other < holder and @is_long.holds(other) { @rows[other][3] != @rows[holder][3] }
          }
      }
    }
}

// A list has no address twice, and is only long if it has to be.
spec fn AddressLists.is_well_formed(self, holder: u32) -> Bool {
  list = @stored(holder)
  has_no_repeats(list)
    and @is_long.holds(holder) == (list.size > 4)
    and @knows_itself.holds(holder) == list.has(holder)
    and if holder < @rows.size {
      every i in list.size..4 { @rows[holder][i] == holder }
    }
}

proof fn canceling_spares_others(lists: AddressLists, holder: u32, changes: [Change]) {
  spec kept = changes.filter(change => change.holder != holder)

  decreases changes.size

  claim every other: u32 {
    list = lists.stored(other)
    other == holder or changed(list, other, kept) == changed(list, other, changes)
  }

  if not changes.is_empty() {
    canceling_spares_others(lists, holder, changes[..changes.size - 1])
  }
}
