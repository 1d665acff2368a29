// Frees a System's useless actors, and explains the rest.

part of actorgc

pub type Reason = reasons.Reason<Address>
pub type Fact = reasons.Fact<Address>

// What's left of a collected actor, in case its state needs more cleaning up than being dropped.
pub data Freed<State: Owned> { address: Address, state: State }

// Frees every actor that can never communicate with the outside, along with its mail, and returns
// them in no particular order. Busy actors may be among them, so stop running those.
pub fn System.collect(edit self) -> ignorable List<Freed<State>> {
  claim if (old self).is_valid() {
    every each in result { @has_expired(each.address) }
  }

  claim if (old self).is_valid() { @has_only_actors_of(old self) }
  claim @actor_count() + result.size == (old self).actor_count()

  verdict = @analyze() catch _ {
    panic("a system only stores the addresses of its own actors")
  }

  @record_reasons(verdict)

  // Going backward, the actor that fills each gap is one that survives.
  garbage = verdict.garbage()
  var freed = List<Freed<State>>()
  freed.reserve(garbage.size)
  for position in reverse garbage {
    invariant if (old self).is_valid() {
      @is_valid() and @remembers(old self) and every each in freed { @has_expired(each.address) }
    }

    freed.push(@free(position))
  }

  freed
}

// Returns the immediate reason that an actor survived the last collection, in constant time. It's
// none if the actor didn't, or has been spawned since.
pub fn System.why(self, address: Address) -> Reason? {
  actor = try @find(address)
  reason = try actor.reason
  reason.renamed(slot => @address_in(slot))
}

// Returns facts that held at the last collection and were enough to keep an actor, starting from
// the outside. It's none whenever `why` is, and takes time in proportion to their number.
pub fn System.explain(self, address: Address) -> List<Fact>? {
  if @why(address) is none { return none }
  reasons.explain(address, each => @why(each) else panic("a reason only names survivors"))
}

// The verdict numbers the actors by their positions.
fn System.analyze(self) -> Verdict {
  var snapshot = Snapshot.new(), targets = List<u32>()
  for actor in @actors {
    targets.clear()
    for slot in actor.known { targets.push(@positions[slot]) }
    for slot in actor.in_hand { targets.push(@positions[slot]) }
    activity: Activity = if actor.is_busy { :busy } else { :idle }
    number = snapshot.add_actor(targets, activity, actor.faces_outside)

    for message in actor.mailbox {
      targets.clear()
      for address in message.addresses { targets.push(@positions[address.slot]) }
      snapshot.add_message(number, targets)
    }
  }

  snapshot.analyze()
}

// Freeing changes the survivors' positions but not their slots, so reasons are kept by slot.
fn System.record_reasons(edit self, verdict: Verdict) {
  claim @positions == old @positions and @vacancies == old @vacancies
  claim @actors.size == old @actors.size
  claim every i, actor in @actors { is_untouched(actor, (old @actors)[i]) }

  slots = @actors.map(actor => actor.address.slot)
  for position, edit actor in @actors {
    actor.reason = verdict.why(u32(position)).map(reason => reason.renamed(other => slots[other]))
  }
}

fn System.free(edit self, position: u32) -> Freed<State> {
  claim if (old self).is_valid() {
    @is_valid() and @remembers(old self) and @has_expired(result.address)
  }

  claim @actors.size == old @actors.size - 1
  claim if (old self).is_valid() { @has_only_actors_of(old self) }

  actor = @actors.swap_remove(position)
  if @actors.get(position) is some(moved) { @positions[moved.address.slot] = position }

  // A slot that has run out of generations is retired, since starting over would revive addresses.
  address = actor.address
  if address.generation.checked_add(1) is some(generation) {
    @vacancies.push(Address { slot: address.slot, generation })
  }

  Freed { address, state: take actor.state }
}

// Whether each actor here was there before, at the same address and just as it is now.
spec fn System.has_only_actors_of(self, before: System<State, Body>) -> Bool {
  every actor in @actors {
    before.find(actor.address) is some(earlier) and is_untouched(actor, earlier)
  }
}

spec fn is_untouched<State: Owned, Body: Owned>(
  actor: Actor<State, Body>,
  earlier: Actor<State, Body>,
) -> Bool {
  identical(actor, Actor { ..earlier, reason: actor.reason })
}
