// A System's claims are written in terms of these definitions, which a program never includes.

part of actorgc

// An actor's queued messages, oldest first.
spec fn Tables.mail(self, slot: u32) -> [Message<Body>] {
  actor = @actors.get(slot) else return []
  if @statuses.has_mail.holds(slot) { @letters.items(actor.mailbox) } else { [] }
}

// The addresses that an actor has received since it last finished.
spec fn Tables.in_hand(self, slot: u32) -> [u32] { @hands.items(slot) }

spec fn Tables.is_busy(self, slot: u32) -> Bool { @handling.holds(slot) or @starts.count(slot) > 0 }

// The actors as the rules see them, numbered by their slots.
spec fn Tables.as_world(self) -> World {
  opaque

  claim result.actors.size == min(@actors.size, 1 << 32)
  claim every slot: u32 {
    result.actor(slot) == if slot < @actors.size { @profile(slot) } else { Profile {} }
  }

  World { actors: range_list(0, min(@actors.size, 1 << 32)).map(slot => @profile(u32(slot))) }
}

spec fn Tables.profile(self, slot: u32) -> Profile {
  if @slots.is_gone(slot) { return Profile {} }
  Profile {
    exists: @slots.is_in_use(slot),
    faces_outside: @statuses.outside.holds(slot),
    is_busy: @is_busy(slot),
    has_mail: @mail(slot).size > 0,
    listed: @lists.list(slot) + @in_hand(slot),
    mailed: carried_slots(@mail(slot)),
  }
}

spec fn carried_slots<Body: Owned>(mail: [Message<Body>]) -> [u32] {
  claim every slot: u32 {
    result.has(slot) == any message in mail {
      any address in message.addresses { address.slot == slot }
    }
  }

  mail.flat_map(message => slots_of(message.addresses))
}

// All that's stored for one slot.
spec data Contents<State: Owned, Body: Owned> {
  state: State?,
  faces_outside: Bool,
  is_handling: Bool = false,
  starts: Int = 0,
  list: List<u32> = [],
  in_hand: List<u32> = [],
  mail: List<Message<Body>> = [],
}

spec fn Tables.contents(self, slot: u32) -> Contents<State, Body> {
  Contents {
    state: @state_in(slot),
    faces_outside: @statuses.outside.holds(slot),
    is_handling: @handling.holds(slot),
    starts: @starts.count(slot),
    list: @lists.list(slot),
    in_hand: @in_hand(slot),
    mail: @mail(slot),
  }
}

spec fn slots_of(addresses: [Address]) -> [u32] { addresses.map(address => address.slot) }

spec fn Tables.stores(self, address: Address, contents: Contents<State, Body>) -> Bool {
  identical(@contents(address.slot), contents)
}

spec fn Tables.is_untouched(self, slot: u32, before: Tables<State, Body>) -> Bool {
  identical(@contents(slot), before.contents(slot))
}

spec fn Tables.state_in(self, slot: u32) -> State? {
  if slot < @actors.size { @actors[slot].state } else { none }
}

// Whether each actor was there before, at the same address and just as it is now.
spec fn Tables.has_only_actors_of(self, before: Tables<State, Body>) -> Bool {
  every address: Address {
    if @slots.holds(address) {
      before.slots.holds(address) and @is_untouched(address.slot, before)
    }
  }
}

// Whether nothing has changed but actors that were gone.
spec fn Tables.has_same_actors_as(self, before: Tables<State, Body>) -> Bool {
  @actors.size == before.actors.size
    and (every address: Address { @slots.holds(address) == before.slots.holds(address) })
    and every slot: u32 {
      @slots.is_alive(slot) == before.slots.is_alive(slot)
        and if @slots.is_alive(slot) { @is_untouched(slot, before) }
    }
}

// Whether each actor has as many starts as it had before.
spec fn Tables.has_starts_of(self, before: Tables<State, Body>) -> Bool {
  every slot: u32 {
    if @slots.is_in_use(slot) { @starts.count(slot) == before.starts.count(slot) }
  }
}

spec fn Tables.changes_only(self, address: Address, before: Tables<State, Body>) -> Bool {
  identical(@slots, before.slots)
    and every slot: u32 { slot == address.slot or @is_untouched(slot, before) }
}

// Whether the only mail that has changed is an actor's oldest, which has been `taken`.
spec fn Tables.has_given_up(
  self,
  taken: [Message<Body>],
  slot: u32,
  before: Tables<State, Body>,
) -> Bool {
  @is_valid() and identical(before.mail(slot), taken + @mail(slot)) and every other: u32 {
    other == slot
      or (identical(@mail(other), before.mail(other))
        and @mail_places(other) == before.mail_places(other))
  }
}

// Whether the slots that have been vacated are just those of the `freed`, who have their states.
spec fn Tables.has_returned_only(self, freed: [Freed<State>], before: Tables<State, Body>) -> Bool {
  (every each in freed {
    before.slots.is_occupied_by(each.address)
      and not @slots.is_occupied_by(each.address)
      and before.state_in(each.address.slot) is some(state)
      and identical(each.state, state)
  })
    and every address: Address {
      @slots.is_occupied_by(address) == before.slots.is_occupied_by(address)
        or any each in freed { each.address == address }
    }
}

spec fn Tables.can_do_without(self, slot: u32, before: World) -> Bool {
  not before.actor(slot).faces_outside and every other: u32 {
    if before.could_send(slot, other) { not @slots.is_in_use(other) }
  }
}

spec fn Tables.has_none_known_to(self, slot: u32, before: World) -> Bool {
  every other: u32 {
    if before.knows(slot, other) { not @slots.is_in_use(other) }
  }
}

spec fn Tables.can_keep(self, survivors: Bits) -> Bool {
  every slot: u32 {
    if survivors.holds(slot) { @slots.is_in_use(slot) } else { not @statuses.outside.holds(slot) }
  }
}

spec fn Tables.has_no_dangling_address(self) -> Bool {
  every slot: u32 { @slots.is_gone(slot) or @holds_only_live(slot) }
}

spec fn Tables.holds_only_live(self, slot: u32) -> Bool {
  (every target in @lists.list(slot) { @slots.is_alive(target) })
    and (every target in @in_hand(slot) { @slots.is_alive(target) })
    and every message in @mail(slot) {
      every address in message.addresses { @slots.holds(address) }
    }
}

spec fn Tables.has_just_survivors_of(self, before: Tables<State, Body>) -> Bool {
  every address: Address {
    @slots.holds(address)
      == (before.slots.holds(address) and before.as_world().survives(address.slot))
  }
}

spec fn Slots.has_all_kept_by(self, grounds: Grounds) -> Bool {
  every slot: u32 {
    if grounds.keeps(slot) { @is_alive(slot) }
  }
}

spec fn Slots.has_all_marked_by(self, findings: Findings) -> Bool {
  every slot: u32 {
    if findings.has_mark(slot) { @is_in_use(slot) }
  }
}

spec fn System.is_survivor(self, address: Address) -> Bool {
  @tables.slots.holds(address) and @last.keeps(address.slot)
}

// This and the next don't use `renamed`, as the code does, since a slip there could undo itself.
spec fn reason_by_slots(reason: Reason) -> reasons.Reason<u32> {
  reasons.Reason {
    waking: match reason.waking {
      :faces_outside => :faces_outside
      :busy => :busy
      :has_mail => :has_mail
      :known_by(holder, place) => :known_by(holder.slot, place)
    },
    contact: match reason.contact {
      :faces_outside => :faces_outside
      :known_by(holder, place) => :known_by(holder.slot, place)
      :knows(target, place) => :knows(target.slot, place)
    },
  }
}

spec fn fact_by_slots(fact: Fact) -> reasons.Fact<u32> {
  match fact {
    :faces_outside(actor) => :faces_outside(actor.slot)
    :busy(actor) => :busy(actor.slot)
    :has_mail(actor) => :has_mail(actor.slot)
    :knows(holder, target, place) => :knows(holder.slot, target.slot, place)
  }
}

spec fn named_by_fact(fact: Fact) -> [Address] {
  match fact {
    :faces_outside(actor) | :busy(actor) | :has_mail(actor) => [actor]
    :knows(holder, target, _) => [holder, target]
  }
}

spec fn named_by_reason(reason: Reason) -> [Address] {
  (if reason.waking is :known_by(waker, _) { [waker] } else { [] })
    + if reason.contact is :known_by(contact, _) | :knows(contact, _) { [contact] } else { [] }
}

// This is true of every System, so a caller's claim needn't ask.
pub spec fn System.is_valid(self) -> Bool { @tables.is_valid() }

// The tables agree with the slots, and with each other.
spec fn Tables.is_valid(self) -> Bool {
  @slots.is_valid()
    and @actors.size == @slots.count()
    and @lists.is_valid()
    and @lists.rows.size == @actors.size
    and @has_own_mailboxes()
    and @outside_count == @statuses.outside.size()
    and every slot: u32 {
      @statuses.busy.holds(slot) == @is_busy(slot)
        and (if @slots.is_gone(slot) { not @statuses.outside.holds(slot) })
        and (if @in_hand(slot).size > 0 { @handling.holds(slot) })
        and if @slots.is_in_use(slot) { @state_in(slot) is not none } else { @is_blank(slot) }
    }
}

// A new actor mustn't inherit anything from the last one in its slot.
spec fn Tables.is_blank(self, slot: u32) -> Bool {
  @lists.list(slot).is_empty()
    and not @statuses.outside.holds(slot)
    and not @statuses.busy.holds(slot)
    and not @statuses.has_mail.holds(slot)
}

spec fn Tables.has_own_mailboxes(self) -> Bool {
  every slot: u32 {
    if @statuses.has_mail.holds(slot) {
      slot < @actors.size and @letters.is_open(@actors[slot].mailbox) and every other: u32 {
        if other < slot and @statuses.has_mail.holds(other) {
          @actors[other].mailbox != @actors[slot].mailbox
        }
      }
    }
  }
}

// Whether an address's actor is gone, or its slot has moved on to a later generation or been
// retired.
pub spec fn System.has_expired(self, address: Address) -> Bool {
  @tables.slots.has_expired(address)
}

// Whether every address that had expired still has, and every one that named an actor either still
// does or has expired.
pub spec fn System.remembers(self, before: System<State, Body>) -> Bool {
  @tables.slots.remembers(before.tables.slots)
}

spec fn Generations.of(self, slot: u32) -> u32 {
  small = @small.get(slot) else return 0
  if small == is_large { @large.get(slot) else 0 } else { small }
}

spec fn Slots.holds(self, address: Address) -> Bool {
  @is_occupied_by(address) and not @is_gone(address.slot)
}

// This may also be true of a vacant slot.
spec fn Slots.is_gone(self, slot: u32) -> Bool { @gone_count > 0 and not @spared.holds(slot) }

spec fn Slots.is_alive(self, slot: u32) -> Bool { @is_in_use(slot) and not @is_gone(slot) }

// Whether an actor either exists, or is gone and has yet to be returned.
spec fn Slots.is_occupied_by(self, address: Address) -> Bool {
  address.slot < @count()
    and if address.generation == 0 {
      @has_first.holds(address.slot)
    } else {
      @generations.of(address.slot) == address.generation
    }
}

spec fn Slots.address_of(self, slot: u32) -> Address {
  Address { slot, generation: @generations.of(slot) }
}

spec fn Slots.is_in_use(self, slot: u32) -> Bool {
  @has_first.holds(slot) or @generations.of(slot) > 0
}

// Each slot belongs to at most one actor or vacancy, and `order` has all those that are in use.
spec fn Slots.is_valid(self) -> Bool {
  @count() <= 1 << 32
    and (if @gone_count > 0 {
      @order.size == @gone_count + @spared.count and every slot: u32 {
        if @spared.holds(slot) { @is_in_use(slot) }
      }
    })
    and (every slot: u32 {
      if @is_in_use(slot) { @order.has(slot) }
    })
    and (every i, slot in @order {
      slot < @count()
        and @has_first.holds(slot) == (@generations.of(slot) == 0)
        and every j in 0..i { @order[j] != slot }
    })
    and every i, vacancy in @vacancies {
      vacancy.slot < @count()
        and vacancy.generation > 0
        and not @is_in_use(vacancy.slot)
        and every j in 0..i { @vacancies[j].slot != vacancy.slot }
    }
}

spec fn Slots.has_expired(self, address: Address) -> Bool {
  @has_moved_past(address) or (@is_occupied_by(address) and @is_gone(address.slot))
}

spec fn Slots.has_moved_past(self, address: Address) -> Bool {
  generation = @generations.of(address.slot)
  address.slot < @count()
    and not @has_first.holds(address.slot)
    and (generation == 0 or address.generation < generation)
    and every vacancy in @vacancies {
      vacancy.slot != address.slot or address.generation < vacancy.generation
    }
}

spec fn Slots.remembers(self, before: Slots) -> Bool {
  every address: Address {
    (if before.has_expired(address) { @has_expired(address) })
      and if before.holds(address) { @holds(address) or @has_expired(address) }
  }
}
