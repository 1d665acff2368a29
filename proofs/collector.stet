// Lemmas that tie a System's tables to the rules.

part of actorgc

proof fn same_world<State: Owned, Body: Owned>(
  first: Tables<State, Body>,
  second: Tables<State, Body>,
) {
  require first.actors.size == second.actors.size
  require every slot: u32 { first.profile(slot) == second.profile(slot) }
  claim first.as_world() == second.as_world()
}

proof fn same_actors_same_world<State: Owned, Body: Owned>(
  before: Tables<State, Body>,
  after: Tables<State, Body>,
) {
  require before.is_valid() and after.is_valid() and after.has_same_actors_as(before)
  claim after.as_world() == before.as_world()
  claim if before.has_no_dangling_address() { after.has_no_dangling_address() }

  same_world(after, before)
}

proof fn marks_by_list(marks: Marks, list: [u32]) {
  require has_no_repeats(list) and every slot: u32 {
    if marks.holds(slot) { list.has(slot) }
  }

  claim marks.count == list.count(slot => marks.holds(slot))

  size_by_list(marks.as_bits(), list)
}

proof fn only_one_is_gone(slots: Slots, position: Size) {
  require slots.is_valid() and slots.gone_count == 1
  require position < slots.order.size and slots.is_gone(slots.order[position])
  claim every slot: u32 {
    if slots.is_in_use(slot) and slots.is_gone(slot) { slot == slots.order[position] }
  }

  marks_by_list(slots.spared, slots.order)
}

proof fn world_is_whole<State: Owned, Body: Owned>(tables: Tables<State, Body>) {
  require tables.is_valid() and tables.has_no_dangling_address()
  claim tables.as_world().is_whole()
}

proof fn nothing_dangles<State: Owned, Body: Owned>(
  before: Tables<State, Body>,
  after: Tables<State, Body>,
) {
  require before.is_valid() and before.has_no_dangling_address()
  require after.is_valid() and after.has_only_actors_of(before)
  require before.slots.gone_count == 0 and after.slots.gone_count == 0
  require every slot: u32 {
    after.slots.is_in_use(slot) == before.as_world().survives(slot)
  }

  claim after.has_no_dangling_address()

  survivors_keep_their_addresses(before, after)
  prove every slot: u32 { after.holds_only_live(slot) } by {
    if after.slots.is_in_use(slot) { survivor_holds_only_live(before, after, slot) }
  }
}

proof fn receiving_leaves_nothing_dangling<State: Owned, Body: Owned>(
  before: Tables<State, Body>,
  after: Tables<State, Body>,
  recipient: Address,
  message: Message<Body>,
) {
  spec slot = recipient.slot

  require before.slots.is_valid()
    and before.has_no_dangling_address()
    and before.slots.holds(recipient)
  require after.changes_only(recipient, before)
  require identical(before.mail(slot), [message] + after.mail(slot))
  require after.lists.list(slot) == before.lists.list(slot)
  require after.in_hand(slot) == with_addresses(before.in_hand(slot), slots_of(message.addresses))

  claim after.has_no_dangling_address()

  prove before.holds_only_live(slot) and identical(before.mail(slot)[0], message)
  prove every target in slots_of(message.addresses) { before.slots.is_alive(target) }
  prove after.holds_only_live(slot)
}

proof fn survivors_keep_their_addresses<State: Owned, Body: Owned>(
  before: Tables<State, Body>,
  after: Tables<State, Body>,
) {
  require before.slots.is_valid() and after.slots.is_valid() and after.has_only_actors_of(before)
  require before.slots.gone_count == 0 and after.slots.gone_count == 0
  claim every address: Address {
    after.slots.holds(address)
      == (before.slots.holds(address) and after.slots.is_in_use(address.slot))
  }

  claim every slot: u32 {
    if after.slots.is_in_use(slot) { after.is_untouched(slot, before) }
  }

  prove every slot: u32 {
    if after.slots.is_in_use(slot) {
      after.slots.holds(after.slots.address_of(slot))
        and before.slots.address_of(slot) == after.slots.address_of(slot)
        and after.is_untouched(slot, before)
    }
  }
}

proof fn only_survivors_know<State: Owned, Body: Owned>(
  before: Tables<State, Body>,
  after: Tables<State, Body>,
) {
  spec world = before.as_world()

  require before.is_valid() and after.is_valid() and after.slots.gone_count == 0
  require after.has_only_actors_of(before) and after.has_just_survivors_of(before)

  claim every holder: u32 {
    every target: u32 {
      after.as_world().knows(holder, target)
        == (world.survives(holder) and world.knows(holder, target))
    }
  }

  one_address_a_slot(before.slots)
  one_address_a_slot(after.slots)
  prove every holder: u32 {
    after.as_world().actor(holder)
      == if world.survives(holder) { world.actor(holder) } else { Profile {} }
  } by {
    prove before.slots.holds(before.slots.address_of(holder)) == before.slots.is_alive(holder)
    prove after.slots.holds(after.slots.address_of(holder)) == after.slots.is_alive(holder)
    prove after.slots.is_alive(holder) == (before.slots.is_alive(holder) and world.survives(holder))
  }
}

proof fn one_address_a_slot(slots: Slots) {
  require slots.is_valid()
  claim every address: Address {
    slots.holds(address)
      == (slots.is_alive(address.slot) and address == slots.address_of(address.slot))
  }
}

proof fn survivor_holds_only_live<State: Owned, Body: Owned>(
  before: Tables<State, Body>,
  after: Tables<State, Body>,
  slot: u32,
) {
  spec world = before.as_world()

  require slot < before.actors.size and world.survives(slot) and before.slots.gone_count == 0
  require after.slots.gone_count == 0
  require before.holds_only_live(slot) and after.is_untouched(slot, before)
  require every other: u32 { after.slots.is_in_use(other) == world.survives(other) }
  require every address: Address {
    after.slots.holds(address)
      == (before.slots.holds(address) and after.slots.is_in_use(address.slot))
  }

  claim after.holds_only_live(slot)

  surviving_spreads(world)
  prove every target: u32 {
    if world.knows(slot, target) { world.is_kept_by(target, slot) and world.survives(target) }
  }
}
