// A store of message-passing actors, with a collector that frees those that can never communicate
// with the outside world. It holds each actor's state, address list and mailbox, and leaves it to
// you when each one runs. If you store actors yourself, use the module snapshot instead.

pub module

part collector

import ./reasons
import ./snapshot { Activity, Snapshot, Verdict }

// Names an actor. Once that actor is freed, the address never names another. Nothing ties it to one
// System, so use it only with the one that it came from.
pub type Address { slot: u32, generation: u32 }

Address is Equal

Address is Shown {
  fn text(self) -> Text { "actor {@slot}.{@generation}" }
}

// The collector can't see inside `body`, so every address that a message carries goes beside it.
pub data Message<Body: Owned> { body: Body, addresses: List<Address> }

pub type SystemError = no_such_actor(Address) | too_many_actors

SystemError is Shown {
  fn text(self) -> Text {
    match self {
      :no_such_actor(address) => "{address} has been collected, or belongs to another system"
      :too_many_actors => "the system has used all of its 2^32 slots"
    }
  }
}

// No stored address ever names a freed actor, so its slot is enough.
type Actor<State: Owned, Body: Owned> {
  address: Address,
  state: State,
  faces_outside: Bool,
  is_busy: Bool = false,
  known: Set<u32> = Set(),
  in_hand: List<u32> = [],  // The addresses that it has received since it was last idle.
  mailbox: Deque<Message<Body>> = Deque(),
  reason: reasons.Reason<u32>? = none,  // Why it survived the last collection, in terms of slots.
}

// The actors are kept without gaps, so a collection doesn't pay for those that are long gone.
pub type System<State: Owned, Body: Owned> {
  actors: List<Actor<State, Body>>,
  positions: List<u32>,      // For each slot that's in use, the index of its actor.
  vacancies: List<Address>,  // For each slot that can be reused, the address of its next actor.
}
  // A freed actor's address never comes back into use.
  claim every pub method except [state] {
    if (old self).is_valid() { @is_valid() and @remembers(old self) }
  }

pub fn System.new() -> System<State, Body> {
  claim result.is_valid() and result.actor_count() == 0

  System { actors: [], positions: [], vacancies: [] }
}

pub fn System.actor_count(self) -> Size { @actors.size }

// Returns the address of every actor, in no particular order.
pub fn System.addresses(self) -> List<Address> { @actors.map(actor => actor.address) }

pub fn System.has(self, address: Address) -> Bool {
  claim if @has_expired(address) { not result }

  @find(address) is not none
}

// Adds an idle actor that knows nobody. Unless it faces the outside, give it a reason to live
// before the next collection, as by having its parent `learn` it.
pub fn System.spawn(edit self, take state: State, faces_outside: Bool = false) -> Address
    fails SystemError {
  claim fails == (old @vacancies.size == 0 and old @positions.size >= 1 << 32)
  claim if succeeds and (old self).is_valid() {
    @has(result) and not (old self).has(result) and not (old self).has_expired(result)
  }

  address = @vacancies.pop() else { @add_slot() }
  @positions[address.slot] = u32(@actors.size)
  @actors.push(Actor { address, state, faces_outside })
  address
}

fn System.add_slot(edit self) -> Address {
  slot = u32.of(@positions.size) else fail SystemError.too_many_actors
  @positions.push(0)
  Address { slot, generation: 0 }
}

// Returns an actor's state itself and not a copy, so it can be changed in place. The collector
// can't see inside it, so `learn` any address that you keep there.
pub fn System.state(self, address: Address) -> edit State? {
  edit actor = try @find(address)
  actor.state
}

// An actor faces the outside if it does input or output, or if code that isn't an actor may send to
// it.
pub fn System.set_faces_outside(edit self, address: Address, faces_outside: Bool)
    fails SystemError {
  edit actor = @find(address) else fail :no_such_actor(address)
  actor.faces_outside = faces_outside
}

// Adds `target` to an actor's address list, unless it's there already.
pub fn System.learn(edit self, holder: Address, target: Address) fails SystemError {
  claim fails == not ((old self).has(holder) and (old self).has(target))
  claim if fails { identical(self, old self) } else { @lists(holder, target) }

  if not @has(target) { fail :no_such_actor(target) }
  edit actor = @find(holder) else fail :no_such_actor(holder)
  actor.known.add(target.slot)
}

// Removes `target` from an actor's address list, if it's there.
pub fn System.forget(edit self, holder: Address, target: Address) fails SystemError {
  // If the target has been freed, its slot may now stand for an actor that mustn't be forgotten.
  is_current = @has(target)
  edit actor = @find(holder) else fail :no_such_actor(holder)
  if is_current { actor.known.swap_remove(target.slot) }
}

// Returns an actor's address list, in no particular order.
pub fn System.address_list(self, holder: Address) -> List<Address> fails SystemError {
  actor = @find(holder) else fail :no_such_actor(holder)
  actor.known.map(slot => @address_in(slot))
}

// Queues a message. From now on, its recipient counts as knowing the `addresses`.
pub fn System.send(
  edit self,
  recipient: Address,
  take body: Body,
  take addresses: List<Address> = [],
) fails SystemError {
  claim succeeds
    == ((old self).has(recipient) and (old addresses).all(each => (old self).has(each)))
  claim if fails { identical(self, old self) }
  claim if succeeds {
    identical(
      @mail(recipient),
      (old self).mail(recipient) + [Message { body: old body, addresses: old addresses }],
    )
  }

  claim every other: Address {
    other == recipient or identical(@find(other), (old self).find(other))
  }

  for address in addresses {
    if not @has(address) { fail :no_such_actor(address) }
  }

  edit actor = @find(recipient) else fail :no_such_actor(recipient)
  actor.mailbox.push_back(Message { body, addresses })
}

pub fn System.mail_count(self, address: Address) -> Size fails SystemError {
  actor = @find(address) else fail :no_such_actor(address)
  actor.mailbox.size
}

// Takes an actor's oldest message, if it has one. The actor is then busy, and goes on knowing the
// message's addresses, until you call `finish`. To have it know one for longer, call `learn`.
pub fn System.receive(edit self, address: Address) -> Message<Body>? fails SystemError {
  claim succeeds == (old self).has(address)
  claim if succeeds {
    match result {
      some(message) => identical((old self).mail(address), [message] + @mail(address))
      none => (old self).mail(address).is_empty()
    }
  }

  claim if succeeds and result is some(message) {
    @find(address) is some(actor)
      and actor.is_busy
      and every each in message.addresses { actor.in_hand.has(each.slot) }
  }

  claim every other: Address {
    other == address or identical(@find(other), (old self).find(other))
  }

  edit actor = @find(address) else fail :no_such_actor(address)
  message = try actor.mailbox.pop_front()
  actor.is_busy = true
  for carried in message.addresses { actor.in_hand.push(carried.slot) }
  message
}

// Makes an actor busy with no message, as when it has work of its own or is waiting for a timer.
pub fn System.start(edit self, address: Address) fails SystemError {
  edit actor = @find(address) else fail :no_such_actor(address)
  actor.is_busy = true
}

// Makes an actor idle. It no longer knows the addresses that it received but didn't learn.
pub fn System.finish(edit self, address: Address) fails SystemError {
  edit actor = @find(address) else fail :no_such_actor(address)
  actor.is_busy = false
  actor.in_hand.clear()
}

pub fn System.is_busy(self, address: Address) -> Bool fails SystemError {
  actor = @find(address) else fail :no_such_actor(address)
  actor.is_busy
}

fn System.find(self, address: Address) -> edit Actor<State, Body>? {
  edit actor = try @actors.get(try @positions.get(address.slot))
  if actor.address == address { actor } else { none }
}

fn System.address_in(self, slot: u32) -> Address { @actors[@positions[slot]].address }

// The claims above are written in terms of these definitions, which are never compiled.

spec fn System.lists(self, holder: Address, target: Address) -> Bool {
  @find(holder) is some(actor) and actor.known.has(target.slot)
}

// An actor's queued messages, oldest first.
spec fn System.mail(self, address: Address) -> [Message<Body>] {
  actor = @find(address) else return []
  actor.mailbox.items()
}

// Each slot belongs to at most one actor or vacancy, and an actor's slot leads to that actor.
pub spec fn System.is_valid(self) -> Bool {
  (every position, actor in @actors {
    actor.address.slot < @positions.size and @positions[actor.address.slot] == position
  })
    and every i, vacancy in @vacancies {
      vacancy.slot < @positions.size
        and (every actor in @actors { actor.address.slot != vacancy.slot })
        and every j in 0..i { @vacancies[j].slot != vacancy.slot }
    }
}

// Whether an address's slot has moved on to a later generation, or has been retired.
pub spec fn System.has_expired(self, address: Address) -> Bool {
  address.slot < @positions.size
    and (every actor in @actors { precedes(address, actor.address) })
    and every vacancy in @vacancies { precedes(address, vacancy) }
}

spec fn precedes(address: Address, other: Address) -> Bool {
  address.slot != other.slot or address.generation < other.generation
}

// Whether every address that had expired still has.
pub spec fn System.remembers(self, before: System<State, Body>) -> Bool {
  every address: Address {
    if before.has_expired(address) { @has_expired(address) }
  }
}
