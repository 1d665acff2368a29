// A slow, obvious search for reasons and explanations, with no batches or indexes. The real ones
// have to give exactly these reasons, and these facts in this order.
import ../reasons { Contact, Fact, Place, Reason, Waking }
import ./worlds { Actor }

// An actor's own addresses come first, and then those in its mail, newest first.
fn known_by(actor: Actor) -> List<(u32, Place)> {
  mailed = actor.mail.flat_map(addresses => addresses).reversed()
  actor.knows.map(target => (target, Place.address_list))
    + mailed.map(target => (target, Place.mailbox))
}

fn own_waking(actor: Actor) -> Waking<u32>? {
  if actor.faces_outside { return :faces_outside }
  if actor.is_busy { return :busy }
  if actor.mail.is_empty() { none } else { :has_mail }
}

// Searches breadth first from the actors that pass `is_start`, leaving out those that are already
// `woken`. It adds each actor that it finds, with the one that it was found from, if any.
fn wake(world: [Actor], edit woken: Map<u32, (u32, Place)?>, is_start: fn(Actor) -> Bool) {
  var queue = Deque<u32>()
  for number, actor in world {
    if is_start(actor) and not woken.has(u32(number)) {
      woken[u32(number)] = none
      queue.push_back(u32(number))
    }
  }

  while queue.pop_front() is some(holder) {
    for (target, place) in known_by(world[holder]) {
      if woken.has(target) { continue }
      woken[target] = (holder, place)
      queue.push_back(target)
    }
  }
}

// Returns each actor's reason to survive, or none if it's garbage.
pub fn reasons(world: [Actor]) -> List<Reason<u32>?> {
  var woken = Map<u32, (u32, Place)?>(), contacts = Map<u32, Contact<u32>>()
  wake(world, edit woken, actor => actor.faces_outside)
  for actor, source in woken {
    contacts[actor] = match source {
      some((holder, place)) => :known_by(holder, place)
      none => :faces_outside
    }
  }

  wake(world, edit woken, actor => own_waking(actor) is not none)
  rescue(world, woken.keys().filter(actor => not contacts.has(actor)).sorted(), edit contacts)
  List.filled_by(world.size, number => {
    contact = try contacts.get(u32(number))
    waking = own_waking(world[number]) else {
      some(some((holder, place))) = woken.get(u32(number)) else panic("nothing woke a survivor")
      Waking<u32>.known_by(holder, place)
    }

    Reason { waking, contact }
  })
}

// Finds a contact for each of the `strays` that's joined to the actors that have one.
fn rescue(world: [Actor], strays: [u32], edit contacts: Map<u32, Contact<u32>>) {
  reached = Set.of(contacts.keys())
  var queue = Deque<u32>()
  for stray in strays {
    (target, place) = known_by(world[stray]).first_where(link => reached.has(link.0)) else continue
    contacts[stray] = :knows(target, place)
    queue.push_back(stray)
  }

  while queue.pop_front() is some(survivor) {
    for (target, place) in known_by(world[survivor]) {
      if contacts.has(target) { continue }
      contacts[target] = :known_by(survivor, place)
      queue.push_back(target)
    }

    for holder in reverse strays {
      for (target, place) in reverse known_by(world[holder]) {
        if target != survivor or contacts.has(holder) { continue }
        contacts[holder] = :knows(survivor, place)
        queue.push_back(holder)
      }
    }
  }
}

pub fn explain<Id: Key + Plain>(survivor: Id, reason_of: fn(Id) -> Reason<Id>) -> List<Fact<Id>> {
  var path: List<Id> = [survivor]
  while reason_of(path[path.size - 1]).contact is :known_by(next, _) | :knows(next, _) {
    path.push(next)
  }

  var facts = Set<Fact<Id>>(), shown_to_run = Set<Id>()
  for actor in reverse path {
    match reason_of(actor).contact {
      :faces_outside => facts.add(:faces_outside(actor))
      :known_by(holder, place) => facts.add(:knows(holder, actor, place))
      :knows(target, place) => {
        facts.add(:knows(actor, target, place))
        show_waking(actor, reason_of, edit facts, edit shown_to_run)
      }
    }

    shown_to_run.add(actor)
  }

  facts.into_list()
}

fn show_waking<Id: Key + Plain>(
  sleeper: Id,
  reason_of: fn(Id) -> Reason<Id>,
  edit facts: Set<Fact<Id>>,
  edit shown_to_run: Set<Id>,
) {
  var actor = sleeper
  while shown_to_run.add(actor) {
    match reason_of(actor).waking {
      :faces_outside => facts.add(:faces_outside(actor))
      :busy => facts.add(:busy(actor))
      :has_mail => facts.add(:has_mail(actor))
      :known_by(holder, place) => {
        facts.add(:knows(holder, actor, place))
        actor = holder
      }
    }
  }
}
