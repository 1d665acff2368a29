// The terms of the claims about a collection in steps, which a program never includes.

part of actorgc

spec fn System.is_collecting(self) -> Bool {
  @survey.stage is not :off or @tables.slots.gone_count > 0
}

spec fn System.has_decided_in(self, step: Step<State>, before: System<State, Body>) -> Bool {
  before.tables.slots.gone_count == 0 and (step.has_ended or @tables.slots.gone_count > 0)
}

// While no actor is gone, this is the same as asking `as_world()`.
spec fn Tables.bears_out(self, fact: SlotFact) -> Bool {
  match fact {
    :faces_outside(actor) => @statuses.outside.holds(actor)
    :busy(actor) => @is_busy(actor)
    :has_mail(actor) => @mail(actor).size > 0
    :knows(holder, target, :address_list) =>
      @lists.list(holder).has(target) or @in_hand(holder).has(target)
    :knows(holder, target, :mailbox) => carried_slots(@mail(holder)).has(target)
  }
}

spec fn Survey.has_heard(self, fact: SlotFact) -> Bool { @tracer.facts().has(fact) }

// Whether all that it has heard since `before` is true in the tables.
spec fn Survey.has_gained_only_truths<State: Owned, Body: Owned>(
  self,
  before: Survey,
  tables: Tables<State, Body>,
) -> Bool {
  every fact: SlotFact {
    if @has_heard(fact) { before.has_heard(fact) or tables.bears_out(fact) }
  }
}

spec fn Survey.is_blank(self) -> Bool {
  @stage is :off and @reading is none and @tracer.is_valid() and @tracer.facts().is_empty()
}

// Whether each true fact has either been heard, or is yet to be looked for.
spec fn Survey.fits<State: Owned, Body: Owned>(self, tables: Tables<State, Body>) -> Bool {
  opaque

  if @stage is :off { return @is_blank() }
  @tracer.is_valid()
    and tables.slots.gone_count == 0
    and @unvisited <= tables.slots.order.size
    and (if @reading is some(reading) {
      @tracer.grounds.wakes(reading.holder)
        and reading.bookmark.is_among(tables.mail_places(reading.holder))
    })
    and (every fact: SlotFact {
      if @has_heard(fact) { tables.slots.has_all_named_by(fact) }
    })
    and every fact: SlotFact {
      if tables.bears_out(fact) { @has_heard(fact) or @will_find(fact, tables) }
    }
}

spec fn Slots.has_all_named_by(self, fact: SlotFact) -> Bool {
  match fact {
    :faces_outside(actor) | :busy(actor) | :has_mail(actor) => @is_in_use(actor)
    :knows(holder, target, _) => @is_in_use(holder) and @is_in_use(target)
  }
}

// An address is only looked for once its holder is woken.
spec fn Survey.will_find<State: Owned, Body: Owned>(
  self,
  fact: SlotFact,
  tables: Tables<State, Body>,
) -> Bool {
  match fact {
    :faces_outside(actor) | :busy(actor) | :has_mail(actor) =>
      @stage is :from_outside or is_before(actor, @unvisited, tables.slots.order)
    :knows(holder, _, _) => not @tracer.has_asked_for(holder)
      or (@reading is some(reading) and tables.is_ahead(fact, reading))
  }
}

// Whether a reading has yet to come to an address. One that's both listed and in hand has to be
// ahead in both, since either may be dropped.
spec fn Tables.is_ahead(self, fact: SlotFact, reading: Reading) -> Bool {
  :knows(holder, target, place) = fact else return false
  holder == reading.holder and match place {
    :address_list => @bears_out(fact)
      and (if @lists.list(holder).has(target) {
        is_before(target, reading.listed, @lists.list(holder))
      })
      and if @in_hand(holder).has(target) { is_before(target, reading.in_hand, @in_hand(holder)) }
    :mailbox => is_after(target, reading.bookmark.passed, reading.carried, @mail(holder))
  }
}

// Whether what a reading found is true, and is all that it has passed.
spec fn Tables.has_read_on(self, found: Found, reading: Reading, before: Reading) -> Bool {
  holder = reading.holder
  holder == before.holder
    and reading.bookmark.is_among(@mail_places(holder))
    and (if found is :address(link) { @bears_out(:knows(holder, link.actor, link.place)) })
    and every fact: SlotFact {
      if @is_ahead(fact, before) {
        (found is not :end and @is_ahead(fact, reading))
          or (found is :address(link) and fact == :knows(holder, link.actor, link.place))
      }
    }
}

spec fn is_before(slot: u32, end: Int, slots: [u32]) -> Bool {
  any i, each in slots { i < end and each == slot }
}

spec fn is_after<Body: Owned>(slot: u32, passed: Int, carried: Int, mail: [Message<Body>]) -> Bool {
  any i, message in mail {
    any j, address in message.addresses {
      address.slot == slot and (i > passed or (i == passed and j >= carried))
    }
  }
}

spec fn Tables.mail_places(self, slot: u32) -> [Int] {
  actor = @actors.get(slot) else return []
  if @statuses.has_mail.holds(slot) { @letters.places(actor.mailbox) } else { [] }
}

spec fn Tables.has_lost_first_place(self, slot: u32, before: Tables<State, Body>) -> Bool {
  before.mail_places(slot).size > 0
    and @mail_places(slot) == before.mail_places(slot)[1..]
    and every other: u32 {
      other == slot or @mail_places(other) == before.mail_places(other)
    }
}

spec fn Survey.has_lost_oldest(self, holder: u32, before: Survey) -> Bool {
  was = before.reading else return @reading is none
  now = @reading else return false
  if was.holder != holder { return now == was }
  now.holder == holder
    and now.listed == was.listed
    and now.in_hand == was.in_hand
    and now.bookmark.letter == was.bookmark.letter
    and now.bookmark.passed == max(was.bookmark.passed - 1, 0)
    and now.carried == if was.bookmark.passed > 0 { was.carried } else { 0 }
}

// Whether it has been told just the `news`, if it was listening.
spec fn Survey.has_taken(self, news: [SlotFact], before: Survey) -> Bool {
  if before.stage is :off { return identical(self, before) }
  @stage == before.stage
    and @unvisited == before.unvisited
    and @tracer.is_valid()
    and @tracer.follows(before.tracer)
    and every fact: SlotFact {
      (if @has_heard(fact) { before.has_heard(fact) or news.has(fact) })
        and if before.has_heard(fact) or (news.has(fact) and before.tracer.wants(fact)) {
          @has_heard(fact)
        }
    }
}

spec fn outside_news(slot: u32, faces_outside: Bool) -> [SlotFact] {
  if faces_outside { [:faces_outside(slot)] } else { [] }
}

spec fn message_news(
  status: SlotFact,
  holder: u32,
  addresses: [Address],
  place: reasons.Place,
) -> [SlotFact] {
  opaque

  claim every fact: SlotFact {
    result.has(fact)
      == (fact == status
        or any address in addresses { fact == :knows(holder, address.slot, place) })
  }

  [status] + addresses.map(address => SlotFact.knows(holder, address.slot, place))
}

// Whether it has heard all that matters of what's true, and has drawn every conclusion.
spec fn Survey.is_ready<State: Owned, Body: Owned>(self, tables: Tables<State, Body>) -> Bool {
  opaque

  @stage is not :off and @tracer.grounds.is_complete() and every fact: SlotFact {
    if tables.bears_out(fact) and @tracer.wants(fact) { @has_heard(fact) }
  }
}

spec fn Tables.can_be_surveyed(self) -> Bool {
  opaque
  @is_valid() and @lists.is_settled() and @slots.gone_count == 0 and @names_only_actors()
}

// Whether all that has changed is that some who were gone have been `freed`, or have lost mail.
spec fn Tables.has_swept(self, freed: [Freed<State>], before: Tables<State, Body>) -> Bool {
  @is_valid()
    and @lists.is_settled()
    and @slots.remembers(before.slots)
    and @has_same_actors_as(before)
    and @has_returned_only(freed, before)
    and @has_starts_of(before)
    and (every slot: u32 {
      if @slots.is_in_use(slot) { identical(@state_in(slot), before.state_in(slot)) }
    })
    and (every address: Address {
      if @slots.is_occupied_by(address) { before.slots.is_occupied_by(address) }
    })
    and @slots.order.size + freed.size == before.slots.order.size
    and @slots.gone_count + freed.size == before.slots.gone_count
}
