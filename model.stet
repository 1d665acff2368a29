// A System's claims are written in terms of these definitions, which a program never includes.

part of actorgc

// An actor's queued messages, oldest first.
spec fn System.mail(self, slot: u32) -> [Message<Body>] {
  if @statuses.has_mail.has(slot) { @letters.items(@actors[slot].mailbox) } else { [] }
}

// The addresses that an actor has received since it was last idle.
spec fn System.in_hand(self, slot: u32) -> [u32] { @hands.items(slot) }

// Whether the actor in a slot was there before, at the same address and just as it is now.
spec fn System.is_untouched(self, slot: u32, before: System<State, Body>) -> Bool {
  before.has(@slots.address_in(slot))
    and identical(@actors[slot].state, before.actors[slot].state)
    and @statuses.outside.has(slot) == before.statuses.outside.has(slot)
    and @statuses.busy.has(slot) == before.statuses.busy.has(slot)
    and @lists.items(slot) == before.lists.items(slot)
    and @in_hand(slot) == before.in_hand(slot)
    and identical(@mail(slot), before.mail(slot))
}

spec fn System.has_only_actors_of(self, before: System<State, Body>) -> Bool {
  every slot in @slots.order { @is_untouched(slot, before) }
}

spec fn System.changes_only(self, address: Address, before: System<State, Body>) -> Bool {
  identical(@slots, before.slots)
    and every slot in @slots.order { slot == address.slot or @is_untouched(slot, before) }
}

// Each table has room for every slot, and each slot belongs to at most one actor or vacancy.
pub spec fn System.is_valid(self) -> Bool {
  count = @slots.generations.size
  @actors.size == count
    and @lists.rows.size == count
    and [@slots.in_use, @statuses.outside, @statuses.busy, @statuses.has_mail].all(
      bits => bits.words.size == count.ceil_div(64)
    )
    and (every i, slot in @slots.order {
      slot < count and @slots.in_use.has(slot) and every j in 0..i { @slots.order[j] != slot }
    })
    and every i, slot in @slots.vacancies {
      slot < count
        and not @slots.in_use.has(slot)
        and every j in 0..i { @slots.vacancies[j] != slot }
    }
}

// Whether an address's slot has moved on to a later generation, or has been retired.
pub spec fn System.has_expired(self, address: Address) -> Bool {
  address.slot < @slots.generations.size
    and (address.generation < @slots.generations[address.slot]
      or not (@slots.in_use.has(address.slot) or @slots.vacancies.has(address.slot)))
}

// Whether every address that had expired still has.
pub spec fn System.remembers(self, before: System<State, Body>) -> Bool {
  every address: Address {
    if before.has_expired(address) { @has_expired(address) }
  }
}
