// A System's claims are written in terms of these definitions, which a program never includes.

part of actorgc

// An actor's queued messages, oldest first.
spec fn System.mail(self, slot: u32) -> [Message<Body>] {
  if @statuses.has_mail.has(slot) { @letters.items(@actors[slot].mailbox) } else { [] }
}

// The addresses that an actor has received since it was last idle.
spec fn System.in_hand(self, slot: u32) -> [u32] { @hands.items(slot) }

// Whether the actor in a slot was there before, at the same address and just as it is now.
spec fn System.is_untouched(self, slot: u32, before: System<State, Body>) -> Bool {
  before.has(@slots.address_in(slot))
    and identical(@actors[slot].state, before.actors[slot].state)
    and @statuses.outside.has(slot) == before.statuses.outside.has(slot)
    and @statuses.busy.has(slot) == before.statuses.busy.has(slot)
    and @lists.items(slot) == before.lists.items(slot)
    and @in_hand(slot) == before.in_hand(slot)
    and identical(@mail(slot), before.mail(slot))
}

spec fn System.has_only_actors_of(self, before: System<State, Body>) -> Bool {
  every slot in @slots.order { @is_untouched(slot, before) }
}

spec fn System.changes_only(self, address: Address, before: System<State, Body>) -> Bool {
  identical(@slots, before.slots)
    and every slot in @slots.order { slot == address.slot or @is_untouched(slot, before) }
}

// Each table has room for every slot, and the slots are in order.
pub spec fn System.is_valid(self) -> Bool {
  count = @slots.count()
  @slots.is_valid()
    and @actors.size == count
    and @lists.rows.size == count
    and [@statuses.outside, @statuses.busy, @statuses.has_mail].all(bits => {
      bits.words.size == count.ceil_div(64)
    })
}

// Each slot belongs to at most one actor or vacancy.
spec fn Slots.is_valid(self) -> Bool {
  @has_first.words.size == @count().ceil_div(64)
    and (every i, slot in @order {
      slot < @count() and @is_in_use(slot) and every j in 0..i { @order[j] != slot }
    })
    and every i, vacancy in @vacancies {
      vacancy.slot < @count()
        and vacancy.generation > 0
        and not @is_in_use(vacancy.slot)
        and every j in 0..i { @vacancies[j].slot != vacancy.slot }
    }
}

spec fn Slots.is_in_use(self, slot: u32) -> Bool {
  @has_first.has(slot) or @generations.get(slot) > 0
}

// Whether an address's slot has moved on to a later generation, or has been retired.
pub spec fn System.has_expired(self, address: Address) -> Bool {
  address.slot < @slots.count()
    and not @slots.has_first.has(address.slot)
    and (@slots.generations.get(address.slot) == 0
      or address.generation < @slots.generations.get(address.slot))
    and every vacancy in @slots.vacancies {
      vacancy.slot != address.slot or address.generation < vacancy.generation
    }
}

// Whether every address that had expired still has.
pub spec fn System.remembers(self, before: System<State, Body>) -> Bool {
  every address: Address {
    if before.has_expired(address) { @has_expired(address) }
  }
}
