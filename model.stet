// A System's claims are written in terms of these definitions, which a program never includes.

part of actorgc

// An actor's queued messages, oldest first.
spec fn System.mail(self, slot: u32) -> [Message<Body>] {
  if @statuses.has_mail.has(slot) { @letters.items(@actors[slot].mailbox) } else { [] }
}

// The addresses that an actor has received since it was last idle.
spec fn System.in_hand(self, slot: u32) -> [u32] { @hands.items(slot) }

// Whether the actor in a slot was there before, at the same address and just as it is now.
spec fn System.is_untouched(self, slot: u32, before: System<State, Body>) -> Bool {
  before.has(@slots.address_in(slot))
    and identical(@actors[slot].state, before.actors[slot].state)
    and @statuses.outside.has(slot) == before.statuses.outside.has(slot)
    and @statuses.busy.has(slot) == before.statuses.busy.has(slot)
    and @lists.items(slot) == before.lists.items(slot)
    and @in_hand(slot) == before.in_hand(slot)
    and identical(@mail(slot), before.mail(slot))
}

spec fn System.has_only_actors_of(self, before: System<State, Body>) -> Bool {
  every slot in @slots.order { @is_untouched(slot, before) }
}

spec fn System.changes_only(self, address: Address, before: System<State, Body>) -> Bool {
  identical(@slots, before.slots)
    and every slot in @slots.order { slot == address.slot or @is_untouched(slot, before) }
}

spec fn System.has_lost_only(self, freed: [Freed<State>], before: System<State, Body>) -> Bool {
  (every each in freed { before.has(each.address) and not @has(each.address) })
    and every address: Address {
      @has(address) == before.has(address) or any each in freed { each.address == address }
    }
}

pub spec fn System.is_valid(self) -> Bool { @slots.is_valid() }

// Whether an address's slot has moved on to a later generation, or has been retired.
pub spec fn System.has_expired(self, address: Address) -> Bool { @slots.has_expired(address) }

// Whether every address that had expired still has, and every one that named an actor either still
// does or has expired.
pub spec fn System.remembers(self, before: System<State, Body>) -> Bool {
  @slots.remembers(before.slots)
}

spec fn Generations.of(self, slot: u32) -> u32 {
  small = @small.get(slot) else return 0
  if small == is_large { @large.get(slot) else 0 } else { small }
}

spec fn Slots.holds(self, address: Address) -> Bool {
  address.slot < @count()
    and if address.generation == 0 {
      @has_first.holds(address.slot)
    } else {
      @generations.of(address.slot) == address.generation
    }
}

spec fn Slots.is_in_use(self, slot: u32) -> Bool {
  @has_first.holds(slot) or @generations.of(slot) > 0
}

// Each slot belongs to at most one actor or vacancy, and `order` has all those that are in use.
spec fn Slots.is_valid(self) -> Bool {
  (every slot: u32 {
    if @is_in_use(slot) { @order.has(slot) }
  })
    and (every i, slot in @order {
      slot < @count()
        and @has_first.holds(slot) == (@generations.of(slot) == 0)
        and every j in 0..i { @order[j] != slot }
    })
    and every i, vacancy in @vacancies {
      vacancy.slot < @count()
        and vacancy.generation > 0
        and not @is_in_use(vacancy.slot)
        and every j in 0..i { @vacancies[j].slot != vacancy.slot }
    }
}

spec fn Slots.has_expired(self, address: Address) -> Bool {
  generation = @generations.of(address.slot)
  address.slot < @count()
    and not @has_first.holds(address.slot)
    and (generation == 0 or address.generation < generation)
    and every vacancy in @vacancies {
      vacancy.slot != address.slot or address.generation < vacancy.generation
    }
}

spec fn Slots.remembers(self, before: Slots) -> Bool {
  every address: Address {
    (if before.has_expired(address) { @has_expired(address) })
      and if before.holds(address) { @holds(address) or @has_expired(address) }
  }
}

// Whether the other tables agree with the slots and with each other. That they go on doing so is
// only tested.
spec fn System.is_consistent(self) -> Bool {
  count = @slots.count()
  with_mail = @slots.order.filter(slot => @statuses.has_mail.holds(slot))
  @is_valid()
    and @actors.size == count
    and @lists.is_valid(count)
    and @hands.is_valid(count)
    and [@statuses.outside, @statuses.busy, @statuses.has_mail].all(bits => {
      bits.words.size == count.ceil_div(64)
    })
    and @letters.is_valid(with_mail.map(slot => @actors[slot].mailbox))
    and every slot in 0..count {
      @slots.is_in_use(u32(slot)) == @slots.order.has(u32(slot))
        and @slots.is_in_use(u32(slot)) == (@actors[slot].state is not none)
    }
}
