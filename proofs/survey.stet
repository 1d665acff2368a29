// Why a survey misses nothing.

part of actorgc

// Whether the `news` is true, and is all that has become true since `before`.
spec fn Tables.has_gained(self, news: [SlotFact], before: Tables<State, Body>) -> Bool {
  every fact: SlotFact {
    if news.has(fact) { @bears_out(fact) } else { not @bears_out(fact) or before.bears_out(fact) }
  }
}

// Whether a change to the tables, and to a reading, hides nothing from it but the `news`.
spec fn Tables.hides_only(
  self,
  news: [SlotFact],
  reading: Reading,
  before: Tables<State, Body>,
  old_reading: Reading,
) -> Bool {
  reading.holder == old_reading.holder
    and (if old_reading.bookmark.is_among(before.mail_places(reading.holder)) {
      reading.bookmark.is_among(@mail_places(reading.holder))
    })
    and every fact: SlotFact {
      if before.is_ahead(fact, old_reading) and @bears_out(fact) {
        news.has(fact) or @is_ahead(fact, reading)
      }
    }
}

proof fn call_is_heard<State: Owned, Body: Owned>(
  old_survey: Survey,
  survey: Survey,
  before: Tables<State, Body>,
  after: Tables<State, Body>,
  news: [SlotFact],
) {
  require old_survey.fits(before) and survey.has_taken(news, old_survey)
  require after.has_gained(news, before)
    and every fact in news { after.slots.has_all_named_by(fact) }
  require before.slots.order.is_prefix_of(after.slots.order)
    and after.slots.gone_count == before.slots.gone_count
  require every slot: u32 {
    if before.slots.is_in_use(slot) { after.slots.is_in_use(slot) }
  }

  require match old_survey.reading {
    some(old_reading) =>
      survey.reading is some(reading) and after.hides_only(news, reading, before, old_reading)
    none => survey.reading is none
  }

  claim survey.fits(after) and survey.has_gained_only_truths(old_survey, after)
}

proof fn spawn_is_heard<State: Owned, Body: Owned>(
  old_survey: Survey,
  survey: Survey,
  before: Tables<State, Body>,
  after: Tables<State, Body>,
  address: Address,
  faces_outside: Bool,
) {
  spec slot = address.slot
  spec news = outside_news(slot, faces_outside)

  require old_survey.fits(before)
    and survey.has_taken(news, old_survey)
    and survey.reading == old_survey.reading
  require before.slots.order.is_prefix_of(after.slots.order)
    and after.slots.gone_count == before.slots.gone_count
  require every other: u32 {
    after.slots.is_in_use(other) == (other == slot or before.slots.is_in_use(other))
  }

  require every other: u32 { other == slot or after.is_untouched(other, before) }
  require every other: u32 { after.mail_places(other) == before.mail_places(other) }
  require after.stores(address, Contents { state: after.state_in(slot), faces_outside })

  claim survey.fits(after) and survey.has_gained_only_truths(old_survey, after)

  call_is_heard(old_survey, survey, before, after, news)
}

// This is for the calls that leave the mail alone.
proof fn change_is_heard<State: Owned, Body: Owned>(
  old_survey: Survey,
  survey: Survey,
  before: Tables<State, Body>,
  after: Tables<State, Body>,
  address: Address,
  news: [SlotFact],
) {
  spec slot = address.slot
  spec (was, now) = (before.contents(slot), after.contents(slot))

  require old_survey.fits(before)
    and survey.has_taken(news, old_survey)
    and survey.reading == old_survey.reading
  require after.changes_only(address, before) and identical(now.mail, was.mail)
  require every other: u32 { after.mail_places(other) == before.mail_places(other) }
  require every fact in news { after.bears_out(fact) and after.slots.has_all_named_by(fact) }
  require if now.faces_outside { was.faces_outside or news.has(:faces_outside(slot)) }
  require if after.is_busy(slot) { before.is_busy(slot) or news.has(:busy(slot)) }
  require now.in_hand.is_empty() or now.in_hand == was.in_hand
  require moves_nothing_back(was.list, now.list) and every target in now.list {
    was.list.has(target) or news.has(:knows(slot, target, :address_list))
  }

  claim survey.fits(after) and survey.has_gained_only_truths(old_survey, after)

  call_is_heard(old_survey, survey, before, after, news)
}

spec fn moves_nothing_back(before: [u32], after: [u32]) -> Bool {
  every i, slot in before {
    if after.has(slot) { is_before(slot, i + 1, after) }
  }
}

proof fn forgetting_moves_nothing_back(list: [u32], target: u32) {
  require has_no_repeats(list)
  claim moves_nothing_back(list, without_address(list, target))
}

proof fn send_is_heard<State: Owned, Body: Owned>(
  old_survey: Survey,
  survey: Survey,
  before: Tables<State, Body>,
  after: Tables<State, Body>,
  recipient: Address,
  message: Message<Body>,
) {
  spec slot = recipient.slot
  spec news = message_news(:has_mail(slot), slot, message.addresses, :mailbox)

  require old_survey.fits(before)
    and survey.has_taken(news, old_survey)
    and survey.reading == old_survey.reading
  require before.slots.holds(recipient)
    and every address in message.addresses { before.slots.holds(address) }
  require after.changes_only(recipient, before)
  require after.stores(recipient, Contents {
    ..before.contents(slot),
    mail: before.mail(slot) + [message],
  })

  require every other: u32 {
    before.mail_places(other).is_prefix_of(after.mail_places(other))
  }

  claim survey.fits(after) and survey.has_gained_only_truths(old_survey, after)

  call_is_heard(old_survey, survey, before, after, news)
}

proof fn receive_is_heard<State: Owned, Body: Owned>(
  old_survey: Survey,
  survey: Survey,
  before: Tables<State, Body>,
  after: Tables<State, Body>,
  recipient: Address,
  message: Message<Body>,
) {
  spec slot = recipient.slot
  spec news = message_news(:busy(slot), slot, message.addresses, :address_list)
  spec (mail, in_hand) =
    (after.mail(slot), with_addresses(before.in_hand(slot), slots_of(message.addresses)))

  require old_survey.fits(before) and survey.has_taken(news, old_survey)
  require old_survey.stage is :off or survey.has_lost_oldest(slot, old_survey)
  require before.slots.holds(recipient) and before.has_no_dangling_address()
  require after.changes_only(recipient, before) and identical(before.mail(slot), [message] + mail)
  require after.stores(recipient, Contents {
    ..before.contents(slot),
    is_handling: true,
    in_hand,
    mail,
  })

  require after.has_lost_first_place(slot, before)

  claim survey.fits(after) and survey.has_gained_only_truths(old_survey, after)

  prove identical(before.mail(slot)[0], message)
  prove every i, later in mail { identical(later, before.mail(slot)[i + 1]) }
  prove every i in 1..before.mail(slot).size { identical(before.mail(slot)[i], mail[i - 1]) }
  call_is_heard(old_survey, survey, before, after, news)
}

// Quitting makes nothing true, so a survey has no news to hear.
proof fn quit_is_heard<State: Owned, Body: Owned>(
  old_survey: Survey,
  survey: Survey,
  before: Tables<State, Body>,
  after: Tables<State, Body>,
  address: Address,
) {
  spec slot = address.slot
  spec was_reading_it = old_survey.reading is some(reading) and reading.holder == slot

  require old_survey.fits(before)
    and identical(survey, Survey { ..old_survey, reading: survey.reading })
  require if old_survey.stage is not :off and was_reading_it {
    survey.reading is none
  } else {
    survey.reading == old_survey.reading
  }

  require after.changes_only(address, before)
  require after.stores(address, Contents { state: after.state_in(slot), faces_outside: false })
  require every other: u32 {
    other == slot or after.mail_places(other) == before.mail_places(other)
  }

  claim survey.fits(after) and survey.has_gained_only_truths(old_survey, after)
}

proof fn true_facts_name_actors<State: Owned, Body: Owned>(tables: Tables<State, Body>) {
  require tables.is_valid() and tables.has_no_dangling_address() and tables.slots.gone_count == 0
  claim tables.names_only_actors()
}

spec fn Tables.names_only_actors(self) -> Bool {
  every fact: SlotFact {
    if @bears_out(fact) { @slots.has_all_named_by(fact) }
  }
}

proof fn facts_are_the_worlds<State: Owned, Body: Owned>(tables: Tables<State, Body>) {
  require tables.is_valid() and tables.slots.gone_count == 0
  claim every fact: SlotFact { tables.bears_out(fact) == tables.as_world().bears_out(fact) }
}

proof fn decision_is_safe<State: Owned, Body: Owned>(survey: Survey, tables: Tables<State, Body>) {
  spec grounds = survey.tracer.grounds

  require tables.is_valid() and survey.fits(tables) and survey.is_ready(tables)

  claim grounds.is_explainable() and tables.slots.has_all_kept_by(grounds)
  claim grounds.spares(tables.as_world())

  facts_are_the_worlds(tables)
  complete_grounds_spare(grounds, tables.as_world())
}

proof fn nothing_dangles_after_deciding<State: Owned, Body: Owned>(
  before: Tables<State, Body>,
  after: Tables<State, Body>,
  grounds: Grounds,
) {
  require before.is_valid() and before.has_no_dangling_address() and before.slots.gone_count == 0
  require grounds.spares(before.as_world())
  require identical(after, Tables { ..before, slots: after.slots })
  require every slot: u32 {
    after.slots.is_alive(slot) == grounds.keeps(slot)
      and after.slots.is_in_use(slot) == before.slots.is_in_use(slot)
  }

  require every address: Address {
    after.slots.is_occupied_by(address) == before.slots.is_occupied_by(address)
  }

  claim after.has_no_dangling_address()

  prove every slot: u32 {
    if grounds.keeps(slot) { after.holds_only_live(slot) }
  } by {
    prove slot < before.actors.size and before.holds_only_live(slot)
    prove every target: u32 {
      if before.as_world().knows(slot, target) { grounds.keeps(target) }
    }
  }
}

proof fn settling_changes_nothing<State: Owned, Body: Owned>(
  survey: Survey,
  before: Tables<State, Body>,
  after: Tables<State, Body>,
) {
  require before.is_valid() and before.has_no_dangling_address() and survey.fits(before)
  require identical(after, Tables { ..before, lists: after.lists }) and after.is_valid()
  require after.lists.is_settled()
    and every slot: u32 { after.lists.list(slot) == before.lists.list(slot) }
  claim survey.fits(after) and after.has_no_dangling_address() and after.has_same_actors_as(before)
  claim after.as_world() == before.as_world()
  claim if after.slots.gone_count == 0 {
    after.can_be_surveyed()
      and every fact: SlotFact { after.bears_out(fact) == before.as_world().bears_out(fact) }
  }

  same_actors_same_world(before, after)
  if after.slots.gone_count == 0 {
    true_facts_name_actors(after)
    facts_are_the_worlds(after)
  }
}
