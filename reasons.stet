// Why an actor survived a collection. `Id` is whatever names an actor: a number in a Snapshot, or
// an Address in a System.

pub module

// Where an actor keeps an address: among its own, or in a message that's queued for it.
pub type Place = address_list | mailbox

// Why an actor can run. One that's `known_by` another could be woken by it.
pub type Waking<Id> = faces_outside | busy | has_mail | known_by(Id, Place)

// An actor's first step toward the outside. The Place is that of whichever one has the address.
pub type Contact<Id> = faces_outside | known_by(Id, Place) | knows(Id, Place)

// Any actor that a Reason names survived too, and following either field never leads in a circle.
pub data Reason<Id> { waking: Waking<Id>, contact: Contact<Id> }

// Returns the same reason, for actors that go by other names.
pub fn Reason.renamed<Id, NewId>(self, rename: fn(Id) -> NewId) -> Reason<NewId> {
  Reason {
    waking: match @waking {
      :faces_outside => :faces_outside
      :busy => :busy
      :has_mail => :has_mail
      :known_by(holder, place) => :known_by(rename(holder), place)
    },
    contact: match @contact {
      :faces_outside => :faces_outside
      :known_by(holder, place) => :known_by(rename(holder), place)
      :knows(target, place) => :knows(rename(target), place)
    },
  }
}

// In `knows`, the first actor has the second's address.
pub type Fact<Id> = faces_outside(Id) | busy(Id) | has_mail(Id) | knows(Id, Id, Place)

// Returns the fact as a sentence, with each actor called by its `name`.
pub fn Fact.sentence(self, name: fn(Id) -> Text) -> Text {
  match self {
    :faces_outside(actor) => "{name(actor)} faces the outside."
    :busy(actor) => "{name(actor)} is busy."
    :has_mail(actor) => "{name(actor)} has mail."
    :knows(holder, target, :address_list) => "{name(holder)} knows {name(target)}."
    :knows(holder, target, :mailbox) => "A message for {name(holder)} mentions {name(target)}."
  }
}

// Follows reasons from a survivor to the outside, and returns facts that would keep it alive with
// no others. They start at the outside, and each of the rest is about an actor that's already
// named.
internal fn explain<Id: Key + Plain>(
  survivor: Id,
  reason_of: fn(Id) -> Reason<Id>,
) -> List<Fact<Id>> {
  // Most survivors can be reached from the outside, and then the path's steps are all the facts.
  var steps = List<Fact<Id>>(), last = survivor
  while reason_of(last).contact is :known_by(holder, place) {
    steps.push(:knows(holder, last, place))
    last = holder
  }

  if reason_of(last).contact is not :faces_outside { return explain_stray(survivor, reason_of) }
  steps.push(:faces_outside(last))
  steps.reverse()
  steps
}

fn explain_stray<Id: Key + Plain>(survivor: Id, reason_of: fn(Id) -> Reason<Id>) -> List<Fact<Id>> {
  var path: List<Id> = [survivor]
  while reason_of(path[path.size - 1]).contact is :known_by(next, _) | :knows(next, _) {
    path.push(next)
  }

  var facts = Set<Fact<Id>>(), shown_to_run = Set<Id>()
  for actor in reverse path {
    match reason_of(actor).contact {
      :faces_outside => facts.add(:faces_outside(actor))
      :known_by(holder, place) => facts.add(:knows(holder, actor, place))
      :knows(target, place) => {
        // Knowing a survivor only counts for an actor that can run.
        facts.add(:knows(actor, target, place))
        show_waking(actor, reason_of, edit facts, edit shown_to_run)
      }
    }

    shown_to_run.add(actor)
  }

  facts.into_list()
}

// Adds the facts that show how an actor could be woken, back to one that's already shown to run.
fn show_waking<Id: Key + Plain>(
  sleeper: Id,
  reason_of: fn(Id) -> Reason<Id>,
  edit facts: Set<Fact<Id>>,
  edit shown_to_run: Set<Id>,
) {
  var actor = sleeper
  while shown_to_run.add(actor) {
    match reason_of(actor).waking {
      :faces_outside => facts.add(:faces_outside(actor))
      :busy => facts.add(:busy(actor))
      :has_mail => facts.add(:has_mail(actor))
      :known_by(holder, place) => {
        facts.add(:knows(holder, actor, place))
        actor = holder
      }
    }
  }
}
