// Who survives, as the README has it, for claims to use. A program never includes any of this.

part proofs/rules

import ../reasons { Contact, Fact, Place, Reason, Waking }
import ../storage/bits { Bits }

// All that the rules need to know of one actor. A number that names no actor has the defaults.
pub spec data Profile {
  exists: Bool = false,
  faces_outside: Bool = false,
  is_busy: Bool = false,
  has_mail: Bool = false,
  listed: List<u32> = [],  // Its address list, and the addresses in any message that it's handling.
  mailed: List<u32> = [],  // The addresses in its queued messages.
}

// Some actors, by number.
pub spec data World { actors: List<Profile> = [] }

pub spec fn World.actor(self, number: u32) -> Profile {
  if number < @actors.size { @actors[number] } else { Profile {} }
}

pub spec fn World.with_actor(self, number: u32, profile: Profile) -> World {
  require number < @actors.size

  World { actors: @actors.with_item_at(number, profile) }
}

pub spec fn World.has(self, actor: u32) -> Bool { @actor(actor).exists }

pub spec fn World.is_active(self, actor: u32) -> Bool {
  @actor(actor).faces_outside or @actor(actor).is_busy or @actor(actor).has_mail
}

pub spec fn World.knows_in(self, holder: u32, target: u32, place: Place) -> Bool {
  match place {
    :address_list => @actor(holder).listed.has(target)
    :mailbox => @actor(holder).mailed.has(target)
  }
}

pub spec fn World.knows(self, holder: u32, target: u32) -> Bool {
  @knows_in(holder, target, :address_list) or @knows_in(holder, target, :mailbox)
}

// Only actors that exist do anything, and every address names one.
pub spec fn World.is_whole(self) -> Bool {
  every actor: u32 {
    (if @is_active(actor) { @has(actor) }) and every target: u32 {
      if @knows(actor, target) { @has(actor) and @has(target) }
    }
  }
}

// Whether the bits have room for every number, and are only set for actors that exist.
pub spec fn World.includes(self, bits: Bits) -> Bool {
  @actors.size <= 64 * bits.words.size and every actor: u32 {
    if bits.holds(actor) { @has(actor) }
  }
}

spec data Steps { count: Int }

// An actor can run if it's active, or is known to one that can run.
pub spec fn World.can_run(self, actor: u32) -> Bool {
  opaque
  any steps: Steps { @can_run_within(steps.count, actor) }
}

spec fn World.can_run_within(self, steps: Int, actor: u32) -> Bool {
  decreases steps

  if steps <= 0 { return @is_active(actor) }
  any holder: u32 { @can_run_within(steps - 1, holder) and @knows(holder, actor) }
}

// An actor survives if it faces the outside, or is kept by a survivor.
pub spec fn World.survives(self, actor: u32) -> Bool {
  opaque
  any steps: Steps { @survives_within(steps.count, actor) }
}

spec fn World.survives_within(self, steps: Int, actor: u32) -> Bool {
  decreases steps

  if steps <= 0 { return @actor(actor).faces_outside }
  any other: u32 {
    @survives_within(steps - 1, other) and @is_kept_by(actor, other)
  }
}

// A survivor keeps each actor that it knows, and each that can run and knows it.
pub spec fn World.is_kept_by(self, actor: u32, survivor: u32) -> Bool {
  @knows(survivor, actor) or (@can_run(actor) and @knows(actor, survivor))
}

pub spec fn World.bears_out(self, fact: Fact<u32>) -> Bool {
  match fact {
    :faces_outside(actor) => @actor(actor).faces_outside
    :busy(actor) => @actor(actor).is_busy
    :has_mail(actor) => @actor(actor).has_mail
    :knows(holder, target, place) => @knows_in(holder, target, place)
  }
}

// Whether an actor survives in any world where these facts are true, whatever else is or isn't.
pub spec fn are_enough(facts: [Fact<u32>], actor: u32) -> Bool {
  every world: World {
    if world.bears_out_all(facts) { world.survives(actor) }
  }
}

pub spec fn World.bears_out_all(self, facts: [Fact<u32>]) -> Bool {
  every fact in facts { @bears_out(fact) }
}

// Whether a fact is true, and names only survivors.
pub spec fn World.is_about_survivors(self, fact: Fact<u32>) -> Bool {
  @bears_out(fact) and match fact {
    :faces_outside(actor) | :busy(actor) | :has_mail(actor) => @survives(actor)
    :knows(holder, target, _) => @survives(holder) and @survives(target)
  }
}

// The facts that the two parts of a reason state of their actor.
pub spec fn waking_fact(waking: Waking<u32>, actor: u32) -> Fact<u32> {
  match waking {
    :faces_outside => :faces_outside(actor)
    :busy => :busy(actor)
    :has_mail => :has_mail(actor)
    :known_by(holder, place) => :knows(holder, actor, place)
  }
}

pub spec fn contact_fact(contact: Contact<u32>, actor: u32) -> Fact<u32> {
  match contact {
    :faces_outside => :faces_outside(actor)
    :known_by(holder, place) => :knows(holder, actor, place)
    :knows(target, place) => :knows(actor, target, place)
  }
}

pub spec fn named_by(fact: Fact<u32>) -> [u32] {
  match fact {
    :faces_outside(actor) | :busy(actor) | :has_mail(actor) => [actor]
    :knows(holder, target, _) => [holder, target]
  }
}

pub spec fn named_in(contact: Contact<u32>) -> u32? {
  if contact is :known_by(other, _) | :knows(other, _) { other } else { none }
}

// Whether both parts of a reason are true of an actor, and name only survivors.
pub spec fn World.is_reason(self, reason: Reason<u32>, actor: u32) -> Bool {
  is_woken = match reason.waking {
    :faces_outside => @actor(actor).faces_outside
    :busy => @actor(actor).is_busy
    :has_mail => @actor(actor).has_mail
    :known_by(holder, place) => @survives(holder) and @knows_in(holder, actor, place)
  }

  is_woken and match reason.contact {
    :faces_outside => @actor(actor).faces_outside
    :known_by(holder, place) => @survives(holder) and @knows_in(holder, actor, place)
    :knows(target, place) => @survives(target) and @knows_in(actor, target, place)
  }
}

// What could happen next, with no mention of who survives. Any actor that's active may send to
// anyone it knows, with its own address and any that it has. Actors may also forget or go idle.
spec fn World.could_become(self, later: World) -> Bool {
  every actor: u32 {
    (if later.actor(actor).faces_outside { @actor(actor).faces_outside })
      and (if later.is_active(actor) {
        @is_active(actor) or any sender: u32 { @could_send(sender, actor) }
      })
      and every target: u32 {
        if later.knows(actor, target) {
          @knows(actor, target) or any sender: u32 {
            @could_send(sender, actor) and (target == sender or @knows(sender, target))
          }
        }
      }
  }
}

// An active actor may also spawn an idle one, whose address it then has.
spec fn World.could_spawn(self, parent: u32, child: u32, later: World) -> Bool {
  @is_active(parent) and @is_forgotten(child) and every actor: u32 {
    later.actor(actor).faces_outside == @actor(actor).faces_outside
      and later.is_active(actor) == @is_active(actor)
      and not @knows(child, actor)
      and every target: u32 {
        later.knows(actor, target)
          == (@knows(actor, target) or (actor == parent and target == child))
      }
  }
}

pub spec fn World.is_forgotten(self, actor: u32) -> Bool {
  not @is_active(actor) and every other: u32 { other == actor or not @knows(other, actor) }
}

pub spec fn World.could_send(self, sender: u32, recipient: u32) -> Bool {
  @is_active(sender) and @knows(sender, recipient)
}

// Either kind of step, in the lifetime of `actor`.
spec fn World.could_go_on(self, later: World, actor: u32) -> Bool {
  @could_become(later) or any parent: u32 {
    any child: u32 { child != actor and @could_spawn(parent, child, later) }
  }
}

// The harm that the rules have to prevent. However the actors go on from the first world, one that
// could send to an actor that faces the outside, or hear from one, was a survivor at the start.
pub proof fn garbage_never_matters(history: [World], actor: u32, door: u32) {
  require history.size > 0
  require every i in 1..history.size { history[i - 1].could_go_on(history[i], actor) }

  spec last = history[history.size - 1]
  claim if last.actor(door).faces_outside {
    if last.could_send(actor, door) or last.could_send(door, actor) { history[0].survives(actor) }
  }

  waking_spreads(last)
  surviving_spreads(last)
  prove every i in 0..history.size {
    if history[i].survives(actor) { history[0].survives(actor) }
  } by {
    if i > 0 { no_step_saves(history[i - 1], history[i], actor) }
  }
}
