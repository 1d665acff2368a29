// A store of message-passing actors, with a collector that frees those that can never communicate
// with the outside world. It holds each actor's state, address list and mailbox, and leaves it to
// you when each one runs. If you store actors yourself, use the module snapshot instead.

pub module

part storage/freeing
part storage/posting
part storage/slots
part storage/tables
part full/collector
part full/graph
part steps/reading
part steps/steps
part steps/survey
part explanations/answers
part claims/laws
part claims/model
part claims/survey_model
part proofs/collector
part proofs/survey

import ./claims/rules {
  Profile, World, are_enough, only_holders_keep, plain_cases, surviving_spreads,
}
import ./explanations/last_collection { LastCollection }
import ./full/search { Findings, Graph, Known, Link, Row, Statuses, is_all_known }
import ./reasons
import ./steps/grounds { Grounds, complete_grounds_spare, facts_are_enough }
import ./steps/tracer { Tracer }
import ./storage/address_lists { AddressLists }
import ./storage/bits { Bits, Words, has_no_repeats, size_by_list }
import ./storage/hands { Hands }
import ./storage/mail { Bookmark, Letters, Mailbox }
import ./storage/marks { Marks }
import ./storage/scrap { Roomy, Scrap }
import ./storage/slot_sets { Disposal, with_address, with_addresses, without_address }
import ./storage/starts { Starts }

// Names an actor. Once that actor is freed, the address never names another. Nothing ties it to one
// System, so use it only with the one that it came from.
pub type Address { slot: u32, generation: u32 }

Address is Equal

Address is Shown {
  fn text(self) -> Text { "actor {@slot}.{@generation}" }
}

// The collector can't see inside `body`, so every address that a message carries goes beside it.
pub data Message<Body: Owned> { body: Body, addresses: List<Address> }

pub type SystemError = no_such_actor(Address) | too_many_actors | not_started(Address)

SystemError is Shown {
  fn text(self) -> Text {
    match self {
      :no_such_actor(address) => "{address} has been collected, or belongs to another system"
      :too_many_actors => "the system has used all of its 2^32 slots"
      :not_started(address) => "{address} has no start left to stop"
    }
  }
}

pub type System<State: Owned, Body: Owned> {
  tables: Tables<State, Body> = Tables {},
  last: LastCollection = LastCollection.new(),
  survey: Survey = Survey {},
}
  claim @tables.is_valid()
  // No actor holds the address of one that has been freed.
  claim @tables.has_no_dangling_address()
  // Each survivor of the last collection still exists, and only one in steps leaves actors gone.
  claim every slot: u32 {
    if @last.keeps(slot) { @tables.slots.is_alive(slot) }
  }
  claim @last.was_in_steps or @tables.slots.gone_count == 0
  claim @tables.slots.has_all_marked_by(@last.findings)
  // A collection in steps misses nothing, whatever is called between them.
  claim @survey.fits(@tables)
  // Whatever else happens to an actor, its own work goes on until it's stopped or quits.
  claim every pub method except [state, start, stop, quit] { @tables.has_starts_of(old @tables) }
  // An address that stops naming an actor has expired, and so never comes back into use.
  claim every pub method except [state] { @remembers(old self) }
  // A call that's refused changes nothing.
  claim every pub method except [state, collect] {
    if fails { identical(self, old self) }
  }
  // `why` and `explain` describe the last collection, whatever has changed since.
  claim every pub method except [state, collect, collect_step] {
    @last.has_same_answers_as(old @last)
  }
  // A collection in steps only goes by facts that have been true at some time since it began.
  claim every pub method except [state] { @survey.has_gained_only_truths(old @survey, @tables) }

pub fn System.new() -> System<State, Body> {
  claim result.actor_count() == 0 and not result.is_collecting()

  System {}
}

pub fn System.actor_count(self) -> Size { @tables.slots.order.size - @tables.slots.gone_count }

// Returns the address of every actor, in no particular order.
pub fn System.addresses(self) -> List<Address> {
  claim every address: Address { result.has(address) == @has(address) }
  claim result.size == @actor_count() and has_no_repeats(slots_of(result))

  slots = @tables.slots
  if slots.gone_count == 0 { return slots.order.map(slot => slots.address_in(slot)) }
  slots.spared_in_order().map(slot => slots.address_in(slot))
}

pub inline fn System.has(self, address: Address) -> Bool {
  claim result == @tables.slots.holds(address)
  claim if @has_expired(address) { not result }

  @tables.slots.has(address)
}

// Adds an idle actor that knows nobody. Unless it faces the outside, give it a reason to live
// before the next collection or step, as by having its parent `learn` it.
pub fn System.spawn(edit self, take state: State, faces_outside: Bool = false) -> Address
    fails SystemError {
  claim fails
    == (old @tables.slots.vacancies.size == 0 and (old self).tables.slots.count() >= 1 << 32)
  claim if succeeds {
    not (old self).has(result)
      and not (old self).has_expired(result)
      and every other: Address { @has(other) == (other == result or (old self).has(other)) }
  }

  claim if succeeds {
    @tables.stores(result, Contents { state: old state, faces_outside }) and every slot: u32 {
      slot == result.slot or @tables.is_untouched(slot, old @tables)
    }
  }

  address = @tables.slots.occupy()
  if address.slot == @tables.actors.size { @tables.add_slot() }
  @tables.actors[address.slot].state = state
  if faces_outside { @tables.turn(address.slot, true) }
  if @survey.is_listening() { @survey.hear_spawn(address.slot, faces_outside) }
  proof spawn_is_heard(old @survey, @survey, old @tables, @tables, address, faces_outside)
  address
}

// Returns an actor's state itself and not a copy, so it can be changed in place. The collector
// can't see inside it, so `learn` any address that you keep there.
pub fn System.state(self, address: Address) -> edit State? {
  if @has(address) and edit @tables.actors[address.slot].state is some(state) {
    state
  } else {
    none
  }
}

// A function that lends a place can't have claims of its own.
internal proof fn state_is_the_actors_own(system: System<Int, Int>, address: Address) {
  claim (system.state(address) is not none) == system.has(address)
  claim if system.state(address) is some(state) { system.tables.state_in(address.slot) == state }
}

// An actor faces the outside if it may do input or output, or spawn one that does, or if code that
// isn't an actor may send to it.
pub fn System.set_faces_outside(edit self, address: Address, faces_outside: Bool)
    fails SystemError {
  spec before = (old @tables).contents(address.slot)
  claim succeeds == (old self).has(address)
  claim if succeeds {
    @tables.stores(address, Contents { ..before, faces_outside })
  }

  claim @tables.changes_only(address, old @tables)

  @tables.turn(@slot_of(address), faces_outside)
  if faces_outside and @survey.is_listening() { @survey.hear(:faces_outside(address.slot)) }
  proof change_is_heard(
    old @survey,
    @survey,
    old @tables,
    @tables,
    address,
    outside_news(address.slot, faces_outside),
  )
}

// Adds `target` to an actor's address list, unless it's there already.
pub fn System.learn(edit self, holder: Address, target: Address) fails SystemError {
  spec before = (old @tables).contents(holder.slot)
  claim fails == not ((old self).has(holder) and (old self).has(target))
  claim if succeeds { @tables.lists.list(holder.slot).has(target.slot) }
  claim if succeeds {
    @tables.stores(holder, Contents { ..before, list: with_address(before.list, target.slot) })
  }

  claim @tables.changes_only(holder, old @tables)

  target_slot = @slot_of(target)
  @tables.lists.add(@slot_of(holder), target_slot)
  if @survey.is_listening() {
    @survey.hear(:knows(holder.slot, target_slot, :address_list))
  }

  proof change_is_heard(old @survey, @survey, old @tables, @tables, holder, [
    :knows(holder.slot, target_slot, :address_list),
  ])
}

// Removes `target` from an actor's address list, if it's there.
pub fn System.forget(edit self, holder: Address, target: Address) fails SystemError {
  spec before = (old @tables).contents(holder.slot)
  spec list = if (old self).has(target) {
    without_address(before.list, target.slot)
  } else {
    before.list
  }

  claim succeeds == (old self).has(holder)
  claim if succeeds { @tables.stores(holder, Contents { ..before, list }) }
  claim @tables.changes_only(holder, old @tables)

  slot = @slot_of(holder)

  // If the target has been freed, its slot may now stand for an actor that mustn't be forgotten.
  if @has(target) { @tables.lists.remove(slot, target.slot) }
  proof forgetting_moves_nothing_back(before.list, target.slot)
  proof change_is_heard(old @survey, @survey, old @tables, @tables, holder, [])
}

// Returns an actor's address list, in no particular order.
pub fn System.address_list(self, holder: Address) -> List<Address> fails SystemError {
  claim succeeds == @has(holder)
  claim if succeeds { slots_of(result) == @tables.lists.list(holder.slot) }
  claim if succeeds {
    every address in result { @has(address) }
  }

  @tables.lists.items(@slot_of(holder)).map(slot => @tables.slots.address_in(slot))
}

// Queues a message. From now on, its recipient counts as knowing the `addresses`.
pub fn System.send(
  edit self,
  recipient: Address,
  take body: Body,
  take addresses: List<Address> = [],
) fails SystemError {
  spec before = (old @tables).contents(recipient.slot)
  spec message = Message { body: old body, addresses: old addresses }
  claim succeeds
    == ((old self).has(recipient) and (old addresses).all(each => (old self).has(each)))
  claim if succeeds {
    @tables.stores(recipient, Contents { ..before, mail: before.mail + [message] })
  }

  claim @tables.changes_only(recipient, old @tables)

  for address in addresses { _ = @slot_of(address) }
  slot = @slot_of(recipient)
  @tables.actors.prefetch(slot)
  if @survey.is_listening() {
    @survey.hear_message(:has_mail(slot), slot, addresses, :mailbox)
  }

  @tables.post(slot, Message { body, addresses })
  proof send_is_heard(old @survey, @survey, old @tables, @tables, recipient, message)
}

pub fn System.mail_count(self, address: Address) -> Size fails SystemError {
  claim if @has(address) { succeeds and result == @tables.mail(address.slot).size } else { fails }

  slot = @slot_of(address)
  if @tables.statuses.has_mail.has(slot) {
    @tables.letters.count(@tables.actors[slot].mailbox)
  } else {
    0
  }
}

// Takes an actor's oldest message, if it has one. The actor is then busy, and goes on knowing the
// message's addresses, until you call `finish`. To have it know one for longer, call `learn`.
pub fn System.receive(edit self, address: Address) -> Message<Body>? fails SystemError {
  spec before = (old @tables).contents(address.slot)
  claim succeeds == (old self).has(address)
  claim if succeeds and result is none {
    before.mail.is_empty() and @tables.stores(address, before)
  }

  claim if succeeds and result is some(message) {
    mail = @tables.mail(address.slot)
    in_hand = with_addresses(before.in_hand, slots_of(message.addresses))
    identical(before.mail, [message] + mail)
      and @tables.stores(address, Contents { ..before, is_handling: true, in_hand, mail })
  }

  claim @tables.changes_only(address, old @tables)

  slot = @slot_of(address)
  if not @tables.statuses.has_mail.has(slot) { return none }

  message = @tables.hand_over_oldest(slot)
  @tables.handling.add(slot)
  @tables.statuses.busy.add(slot)
  take_in_hand(edit @tables.hands, slot, message.addresses)
  if @survey.is_listening() { @survey.hear_receive(slot, message.addresses) }
  proof receiving_leaves_nothing_dangling(old @tables, @tables, address, message)
  proof receive_is_heard(old @survey, @survey, old @tables, @tables, address, message)
  message
}

inline fn take_in_hand(edit hands: Hands, holder: u32, addresses: [Address]) {
  claim hands.items(holder) == with_addresses((old hands).items(holder), slots_of(addresses))
  claim every other: u32 {
    other == holder or hands.items(other) == (old hands).items(other)
  }

  hands.turn_to(holder)
  for address in addresses { hands.add(address.slot) }
}

// Begins one piece of an actor's own work, such as waiting for a timer. The actor is busy until
// each `start` has had a `stop`, whatever messages it handles meanwhile.
pub fn System.start(edit self, address: Address) fails SystemError {
  spec before = (old @tables).contents(address.slot)
  claim succeeds == (old self).has(address)
  claim if succeeds {
    @tables.stores(address, Contents { ..before, starts: before.starts + 1 })
  }

  claim @tables.changes_only(address, old @tables)

  slot = @slot_of(address)
  @tables.starts.add(slot)
  @tables.statuses.busy.add(slot)
  if @survey.is_listening() { @survey.hear(:busy(slot)) }
  proof change_is_heard(old @survey, @survey, old @tables, @tables, address, [:busy(slot)])
}

// Ends one piece of an actor's own work, but not its handling of a message.
pub fn System.stop(edit self, address: Address) fails SystemError {
  spec before = (old @tables).contents(address.slot)
  claim if not (old self).has(address) {
    fails SystemError.no_such_actor(address)
  } else if before.starts == 0 {
    fails SystemError.not_started(address)
  } else {
    succeeds and @tables.stores(address, Contents { ..before, starts: before.starts - 1 })
  }

  claim @tables.changes_only(address, old @tables)

  slot = @slot_of(address)
  if not @tables.starts.has_any(slot) { fail :not_started(address) }
  @tables.starts.remove_one(slot)
  @tables.rest_if_done(slot)
  proof change_is_heard(old @survey, @survey, old @tables, @tables, address, [])
}

// Ends an actor's handling of all the messages that it has received, but not its own work. It no
// longer knows the addresses that it received but didn't learn.
pub fn System.finish(edit self, address: Address) fails SystemError {
  spec before = (old @tables).contents(address.slot)
  claim succeeds == (old self).has(address)
  claim if succeeds {
    @tables.stores(address, Contents { ..before, is_handling: false, in_hand: [] })
  }

  claim @tables.changes_only(address, old @tables)

  slot = @slot_of(address)
  @tables.hands.clear(slot, :free)
  @tables.handling.remove(slot)
  @tables.rest_if_done(slot)
  proof change_is_heard(old @survey, @survey, old @tables, @tables, address, [])
}

// Leaves an actor idle, with no starts, mail or addresses, and not facing the outside. It returns
// the messages that were queued, oldest first. Their addresses no longer count as known, so pass
// them on before the next collection or step.
//
// The next collection that begins frees the actor, unless a survivor knows it. Until then it's like
// any other idle actor.
pub fn System.quit(edit self, address: Address) -> List<Message<Body>> fails SystemError {
  spec before = (old @tables).contents(address.slot)
  claim if (old self).has(address) { succeeds } else { fails SystemError.no_such_actor(address) }
  claim if succeeds { identical(result, before.mail) }
  claim if succeeds {
    @tables.stores(address, Contents { state: before.state, faces_outside: false })
  }

  claim @tables.changes_only(address, old @tables)

  slot = @slot_of(address)
  mail = @tables.hand_over_mail(slot)
  @tables.lists.cancel_changes(slot)
  @tables.drop_work_and_addresses(slot, :keep)
  @tables.turn(slot, false)
  if @survey.is_listening() { @survey.hear_quit(slot) }
  proof quit_is_heard(old @survey, @survey, old @tables, @tables, address)
  mail
}

// An actor is busy while it's handling a message, or has a `start` that hasn't been stopped.
pub fn System.is_busy(self, address: Address) -> Bool fails SystemError {
  claim if @has(address) { succeeds and result == @tables.is_busy(address.slot) } else { fails }

  @tables.statuses.busy.has(@slot_of(address))
}

inline fn System.slot_of(self, address: Address) -> u32 fails SystemError {
  if not @has(address) { fail :no_such_actor(address) }
  address.slot
}
