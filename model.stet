// A System's claims are written in terms of these definitions, which a program never includes.

part of actorgc

// An actor's queued messages, oldest first.
spec fn System.mail(self, slot: u32) -> [Message<Body>] {
  if @tables.statuses.has_mail.has(slot) {
    @tables.letters.items(@tables.actors[slot].mailbox)
  } else {
    []
  }
}

// The addresses that an actor has received since it was last idle.
spec fn System.in_hand(self, slot: u32) -> [u32] { @tables.hands.items(slot) }

// Whether the actor in a slot was there before, at the same address and just as it is now.
spec fn System.is_untouched(self, slot: u32, before: System<State, Body>) -> Bool {
  before.has(@tables.slots.address_in(slot))
    and identical(@tables.actors[slot].state, before.tables.actors[slot].state)
    and @tables.statuses.outside.has(slot) == before.tables.statuses.outside.has(slot)
    and @tables.statuses.busy.has(slot) == before.tables.statuses.busy.has(slot)
    and @tables.lists.list(slot) == before.tables.lists.list(slot)
    and @in_hand(slot) == before.in_hand(slot)
    and identical(@mail(slot), before.mail(slot))
}

spec fn System.has_only_actors_of(self, before: System<State, Body>) -> Bool {
  every slot in @tables.slots.order { @is_untouched(slot, before) }
}

spec fn System.changes_only(self, address: Address, before: System<State, Body>) -> Bool {
  identical(@tables.slots, before.tables.slots)
    and every slot in @tables.slots.order { slot == address.slot or @is_untouched(slot, before) }
}

spec fn Tables.has_lost_only(self, freed: [Freed<State>], before: Tables<State, Body>) -> Bool {
  (every each in freed {
    before.slots.holds(each.address) and not @slots.holds(each.address)
  })
    and every address: Address {
      @slots.holds(address) == before.slots.holds(address)
        or any each in freed { each.address == address }
    }
}

// This is true of every System, so a caller's claim needn't ask.
pub spec fn System.is_valid(self) -> Bool { @tables.is_valid() }

spec fn Tables.is_valid(self) -> Bool {
  @slots.is_valid()
    and @actors.size == @slots.count()
    and @lists.is_valid()
    and @lists.rows.size == @actors.size
}

// Whether an address's slot has moved on to a later generation, or has been retired.
pub spec fn System.has_expired(self, address: Address) -> Bool {
  @tables.slots.has_expired(address)
}

// Whether every address that had expired still has, and every one that named an actor either still
// does or has expired.
pub spec fn System.remembers(self, before: System<State, Body>) -> Bool {
  @tables.slots.remembers(before.tables.slots)
}

spec fn Generations.of(self, slot: u32) -> u32 {
  small = @small.get(slot) else return 0
  if small == is_large { @large.get(slot) else 0 } else { small }
}

spec fn Slots.holds(self, address: Address) -> Bool {
  address.slot < @count()
    and if address.generation == 0 {
      @has_first.holds(address.slot)
    } else {
      @generations.of(address.slot) == address.generation
    }
}

spec fn Slots.is_in_use(self, slot: u32) -> Bool {
  @has_first.holds(slot) or @generations.of(slot) > 0
}

// Each slot belongs to at most one actor or vacancy, and `order` has all those that are in use.
spec fn Slots.is_valid(self) -> Bool {
  (every slot: u32 {
    if @is_in_use(slot) { @order.has(slot) }
  })
    and (every i, slot in @order {
      slot < @count()
        and @has_first.holds(slot) == (@generations.of(slot) == 0)
        and every j in 0..i { @order[j] != slot }
    })
    and every i, vacancy in @vacancies {
      vacancy.slot < @count()
        and vacancy.generation > 0
        and not @is_in_use(vacancy.slot)
        and every j in 0..i { @vacancies[j].slot != vacancy.slot }
    }
}

spec fn Slots.has_expired(self, address: Address) -> Bool {
  generation = @generations.of(address.slot)
  address.slot < @count()
    and not @has_first.holds(address.slot)
    and (generation == 0 or address.generation < generation)
    and every vacancy in @vacancies {
      vacancy.slot != address.slot or address.generation < vacancy.generation
    }
}

spec fn Slots.remembers(self, before: Slots) -> Bool {
  every address: Address {
    (if before.has_expired(address) { @has_expired(address) })
      and if before.holds(address) { @holds(address) or @has_expired(address) }
  }
}

// Whether the other tables agree with the slots and with each other. That they go on doing so is
// only tested.
spec fn System.is_consistent(self) -> Bool {
  count = @tables.slots.count()
  with_mail = @tables.slots.order.filter(slot => @tables.statuses.has_mail.holds(slot))
  @is_valid()
    and @tables.hands.is_valid(count)
    and [@tables.statuses.outside, @tables.statuses.busy, @tables.statuses.has_mail].all(bits => {
      bits.words.size == count.ceil_div(64)
    })
    and @tables.letters.is_valid(with_mail.map(slot => @tables.actors[slot].mailbox))
    and every slot in 0..count {
      @tables.slots.is_in_use(u32(slot)) == @tables.slots.order.has(u32(slot))
        and @tables.slots.is_in_use(u32(slot)) == (@tables.actors[slot].state is not none)
    }
}
