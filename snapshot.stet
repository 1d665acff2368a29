// Decides which actors to keep, for a runtime that stores its actors itself. Describe them in a
// Snapshot, which numbers them from 0, and `analyze` says which of them survive.

pub module

part search

import bitset { BitSet }
import ./reasons { Contact, Fact, Place, Reason, Waking }

// What an actor is doing, apart from any mail that's waiting for it.
pub type Activity = idle | busy

pub type SnapshotError = no_such_actor(u32) | too_many_actors

SnapshotError is Shown {
  fn text(self) -> Text {
    match self {
      :no_such_actor(number) => "the snapshot has no actor {number}"
      :too_many_actors => "a snapshot can't number more than 2^32 actors"
    }
  }
}

// The strongest reason that an actor has to run. A dormant one has none, until it's sent a message.
type Status = dormant | has_mail | busy | faces_outside

// An actor's address list starts at `first_listed`, and ends where the next row's starts.
type Row { first_listed: Size, last_mailed: MailLink }

// Messages may be added in any order, so the addresses in one actor's mail form a linked list.
type Mailed { target: u32, previous: MailLink }

// One more than an index of Snapshot.mailed, or `no_mail` at the end of a list.
type MailLink = Size

const no_mail = 0

pub type Snapshot {
  statuses: List<Status>,
  rows: List<Row>,  // There's one for each actor, and an empty one that ends the last actor's list.
  listed: List<u32>,
  mailed: List<Mailed>,
}

pub fn Snapshot.new() -> Snapshot {
  rows = [Row { first_listed: 0, last_mailed: no_mail }]
  Snapshot { statuses: [], rows, listed: [], mailed: [] }
}

pub fn Snapshot.actor_count(self) -> Size { @statuses.size }

// Adds an actor and returns its number. `addresses` may name actors that are added later. For a
// busy actor, include those that came in the message that it's handling.
pub fn Snapshot.add_actor(
  edit self,
  addresses: [u32],
  activity: Activity,
  faces_outside: Bool = false,
) -> ignorable u32 fails SnapshotError {
  number = u32.of(@statuses.size) else fail :too_many_actors
  @statuses.push(
    if faces_outside { :faces_outside } else if activity is :busy { :busy } else { :dormant }
  )
  @listed.extend(addresses)
  @rows.push(Row { first_listed: @listed.size, last_mailed: no_mail })
  number
}

// Adds a message that's queued for an actor, or is on its way there. The recipient has to have been
// added already, but the actors whose addresses the message carries needn't have been.
pub fn Snapshot.add_message(edit self, recipient: u32, addresses: [u32]) fails SnapshotError {
  edit status = @statuses.get(recipient) else fail :no_such_actor(recipient)
  if status is :dormant { status = :has_mail }

  edit row = @rows[recipient]
  for target in addresses {
    @mailed.push(Mailed { target, previous: row.last_mailed })
    row.last_mailed = @mailed.size
  }
}

// Works out which actors survive. It fails if an address names an actor that was never added.
pub fn Snapshot.analyze(self) -> Verdict fails SnapshotError {
  for target in @listed {
    if target >= @actor_count() { fail :no_such_actor(target) }
  }

  for mailed in @mailed {
    if mailed.target >= @actor_count() { fail :no_such_actor(mailed.target) }
  }

  search(self)
}

// Calls `visit` with each address that an actor knows, from its own list and then from its mail.
inline fn Snapshot.each_known(self, holder: u32, visit: fn(u32, Place)) {
  row = @rows[holder]
  for target in @listed[row.first_listed..@rows[Int(holder) + 1].first_listed] {
    visit(target, :address_list)
  }

  var link = row.last_mailed
  while link != no_mail {
    mailed = @mailed[link - 1]
    visit(mailed.target, :mailbox)
    link = mailed.previous
  }
}

// Which of a snapshot's actors survive, and why.
pub type Verdict {
  pub readonly actor_count: Size,
  survivors: BitSet,
  statuses: List<Status>,
  trails: List<Trail>,
}

pub fn Verdict.survives(self, actor: u32) -> Bool {
  require actor < @actor_count

  @survivors.has(actor)
}

// Returns the actors that can be freed, in ascending order.
pub fn Verdict.garbage(self) -> List<u32> {
  var garbage = List<u32>()
  @survivors.complement(@actor_count).each_in(0, @actor_count, actor => garbage.push(u32(actor)))
  garbage
}

// Returns the immediate reason that an actor survives, in constant time, or none if it's garbage.
pub fn Verdict.why(self, actor: u32) -> Reason<u32>? {
  require actor < @actor_count

  if not @survives(actor) { return none }

  trail = @trails[actor]
  waking: Waking<u32> = match @statuses[actor] {
    :faces_outside => return Reason { waking: :faces_outside, contact: :faces_outside }
    :busy => :busy
    :has_mail => :has_mail
    :dormant => :known_by(trail.waker, trail.waker_place)
  }

  contact: Contact<u32> = match trail.direction {
    :forward => :known_by(trail.contact, trail.contact_place)
    :backward => :knows(trail.contact, trail.contact_place)
  }

  Reason { waking, contact }
}

// Returns facts that are enough to keep an actor alive, starting from the outside, or none if it's
// garbage. It takes time in proportion to their number.
pub fn Verdict.explain(self, actor: u32) -> List<Fact<u32>>? {
  require actor < @actor_count

  if not @survives(actor) { return none }
  reasons.explain(actor, each => @why(each) else panic("a reason only names survivors"))
}
