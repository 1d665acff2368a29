// Why an actor survived a collection. `Id` is whatever names an actor: a number in a Snapshot, or
// an Address in a System.

pub module

// Where an actor holds an address: among its own, or in a message that's queued for it. Those in a
// message that it's handling count as its own.
pub type Place = address_list | mailbox

// Why an actor can run. One that's `known_by` another could be woken by it.
pub type Waking<Id> = faces_outside | busy | has_mail | known_by(Id, Place)

// An actor's first step toward the outside. The Place is that of whichever one has the address.
pub type Contact<Id> = faces_outside | known_by(Id, Place) | knows(Id, Place)

// Any actor that a Reason names survived too, and following either field never leads in a circle.
pub data Reason<Id> { waking: Waking<Id>, contact: Contact<Id> }

// Returns the same reason, for actors that go by other names.
pub fn Reason.renamed<Id, NewId>(self, rename: fn(Id) -> NewId) -> Reason<NewId> {
  Reason {
    waking: match @waking {
      :faces_outside => :faces_outside
      :busy => :busy
      :has_mail => :has_mail
      :known_by(holder, place) => :known_by(rename(holder), place)
    },
    contact: match @contact {
      :faces_outside => :faces_outside
      :known_by(holder, place) => :known_by(rename(holder), place)
      :knows(target, place) => :knows(rename(target), place)
    },
  }
}

// In `knows`, the first actor has the second's address.
pub type Fact<Id> = faces_outside(Id) | busy(Id) | has_mail(Id) | knows(Id, Id, Place)

// Returns the same fact, for actors that go by other names.
internal fn Fact.renamed<Id, NewId>(self, rename: fn(Id) -> NewId) -> Fact<NewId> {
  match self {
    :faces_outside(actor) => :faces_outside(rename(actor))
    :busy(actor) => :busy(rename(actor))
    :has_mail(actor) => :has_mail(rename(actor))
    :knows(holder, target, place) => :knows(rename(holder), rename(target), place)
  }
}

// Returns the fact as a sentence, with each actor called by its `name`.
pub fn Fact.sentence(self, name: fn(Id) -> Text) -> Text {
  match self {
    :faces_outside(actor) => "{name(actor)} faces the outside."
    :busy(actor) => "{name(actor)} is busy."
    :has_mail(actor) => "{name(actor)} has mail."
    :knows(holder, target, :address_list) => "{name(holder)} knows {name(target)}."
    :knows(holder, target, :mailbox) => "A message for {name(holder)} mentions {name(target)}."
  }
}
