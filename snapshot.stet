// Decides which actors to keep, for a runtime that stores its actors itself. Describe them in a
// Snapshot, which numbers them from 0, and `analyze` says which of them survive.

pub module

part claims/snapshot_model

import ./claims/rules { Profile, World, are_enough }
import ./explanations/explaining
import ./full/search { Findings, Graph, Known, Link, Row, Statuses, is_all_known }
import ./reasons { Fact, Place, Reason }
import ./storage/bits { Bits, Words, is_ascending }

// What an actor is doing, apart from any mail that's waiting for it.
pub type Activity = idle | busy

pub type SnapshotError = no_such_actor(u32) | too_many_actors

SnapshotError is Shown {
  fn text(self) -> Text {
    match self {
      :no_such_actor(number) => "the snapshot has no actor {number}"
      :too_many_actors => "a snapshot can't number more than 2^32 actors"
    }
  }
}

// The rest of what an actor knows, if it has more than four addresses or any in its mail. The last
// place in its row is then the annex's index. Its list goes on from `first_listed`, and ends where
// the next annex's starts.
type Annex { first_listed: Size, last_mailed: MailLink = no_mail }

// Messages may be added in any order, so the addresses in one actor's mail form a linked list.
type Mailed { target: u32, previous: MailLink }

// One more than an index of Snapshot.mailed, or `no_mail` at the end of a list.
type MailLink = Size

const no_mail = 0

// The bits get room for this many actors at a time.
const block_size = 512

pub type Snapshot {
  rows: List<Row> = [],
  statuses: Statuses = Statuses {},
  has_annex: Bits = Bits {},
  annexes: List<Annex>,  // There's an empty one at the end, which ends the last list.
  listed: List<u32> = [],
  mailed: List<Mailed> = [],
  highest: Row = [0; 4],  // The greatest of these is at least as great as any address.
  described: ProofOnly<World> = proof_only(World {}),
}
  // The tables hold just what has been described.
  claim @described.actors.size == @rows.size and @rows.size <= 1 << 32
  claim every actor: u32 { @described.has(actor) == (actor < @rows.size) }
  claim @statuses.are_those_of(@described)
  claim are_in_bounds(@annexes, @listed, @mailed)
  claim have_own_annexes(@rows, @has_annex, @annexes.size - 1)
  claim every actor in 0..@rows.size {
    is_stored(
      @described.actor(u32(actor)),
      u32(actor),
      @rows[actor],
      @has_annex,
      @annexes,
      @listed,
      @mailed,
    )
  }
  claim every each in @mailed {
    any holder: u32 { @described.knows(holder, each.target) }
  }
  claim every holder: u32 {
    every target: u32 {
      if @described.knows(holder, target) { target <= greatest(@highest) }
    }
  }

pub fn Snapshot.new() -> Snapshot {
  claim result.described.actors.is_empty()

  Snapshot { annexes: [Annex { first_listed: 0 }] }
}

pub fn Snapshot.actor_count(self) -> Size { @rows.size }

// Adds an actor and returns its number. `addresses` may name actors that are added later. For a
// busy actor, include those that came in the message that it's handling.
pub inline fn Snapshot.add_actor(
  edit self,
  addresses: [u32],
  activity: Activity,
  faces_outside: Bool = false,
) -> ignorable u32 fails SnapshotError {
  claim fails == (old @rows.size == 1 << 32)
  claim if fails { identical(self, old self) }
  claim if succeeds {
    result == old @rows.size
      and @described.actors
        == old @described.actors + [new_profile(addresses, activity, faces_outside)]
  }

  number = u32.of(@rows.size) else fail :too_many_actors
  if number % block_size == 0 { @make_room() }
  if faces_outside { @statuses.outside.add(number) }
  if activity is :busy { @statuses.busy.add(number) }

  row = row_of(addresses, number)
  for k in 0..4 { @highest[k] = max(@highest[k], row[k]) }
  @rows.push(row)
  spec in_row = new_profile(addresses[..min(4, addresses.size)], activity, faces_outside)
  @described = proof_only(World { actors: @described.actors + [in_row] })
  if addresses.size > 4 { @add_annex(number, addresses[4..]) }
  number
}

fn Snapshot.make_room(edit self) {
  claim @described == old @described

  // Moving the rows was a large part of describing, so they grow eightfold until there are
  // millions.
  if @rows.size is 4096 | 32_768 | 262_144 { @rows.reserve_exact(7 * @rows.size) }
  @statuses.grow_to(@rows.size + block_size)
  @has_annex.grow_to(@rows.size + block_size)
}

// Returns the first four addresses. The length of a list is hard to predict, so this only branches
// on whether it's empty.
inline fn row_of(addresses: [u32], number: u32) -> Row {
  claim every target: u32 {
    result.has(target)
      == if addresses.is_empty() {
        target == number
      } else {
        addresses[..min(4, addresses.size)].has(target)
      }
  }

  if addresses.is_empty() { return [number; 4] }
  last = addresses.size - 1
  [addresses[0], addresses[min(1, last)], addresses[min(2, last)], addresses[min(3, last)]]
}

fn Snapshot.add_annex(edit self, actor: u32, addresses: [u32]) {
  proved require actor < @rows.size and not @has_annex.holds(actor)
  spec profile = old @described.actor(actor)
  claim @has_annex.holds(actor)
  claim @described
    == (old @described).with_actor(actor, Profile { ..profile, listed: profile.listed + addresses })

  @has_annex.add(actor)
  @listed.push(replace(edit @rows[actor][3], u32(@annexes.size - 1)))
  @listed.extend(addresses)
  @annexes.push(Annex { first_listed: @listed.size })
  raise_to(edit @highest[0], addresses)
  @described = proof_only(
    @described.with_actor(actor, Profile { ..profile, listed: profile.listed + addresses }),
  )
}

inline fn raise_to(edit highest: u32, addresses: [u32]) {
  claim highest >= old highest and every target in addresses { target <= highest }

  for target in addresses { highest = max(highest, target) }
}

// Adds a message that's queued for an actor, or is on its way there. The recipient has to have been
// added already, but the actors whose addresses the message carries needn't have been.
pub fn Snapshot.add_message(edit self, recipient: u32, addresses: [u32]) fails SnapshotError {
  claim fails == (recipient >= old @rows.size)
  claim if fails { identical(self, old self) }
  claim if succeeds {
    @described == with_mail(old @described, recipient, addresses)
  }

  if recipient >= @actor_count() { fail :no_such_actor(recipient) }
  @statuses.has_mail.add(recipient)
  @described = proof_only(with_mail(@described, recipient, []))
  if addresses.is_empty() { return }

  if not @has_annex.has(recipient) { @add_annex(recipient, []) }
  for i, target in addresses {
    invariant @has_annex.holds(recipient)
    invariant @described == with_mail(old @described, recipient, addresses[..i])

    @add_mailed(recipient, target)
  }
}

inline fn Snapshot.add_mailed(edit self, recipient: u32, target: u32) {
  proved require @has_annex.holds(recipient) and @described.actor(recipient).has_mail
  claim @has_annex.holds(recipient) and @described == with_mail(old @described, recipient, [target])

  edit annex = @annexes[@rows[recipient][3]]
  @highest[0] = max(@highest[0], target)
  @mailed.push(Mailed { target, previous: annex.last_mailed })
  annex.last_mailed = @mailed.size
  @described = proof_only(with_mail(@described, recipient, [target]))
  proof chains_stay(old @mailed, @mailed)
}

// Works out which actors survive. It fails if an address names an actor that was never added.
pub fn Snapshot.analyze(self) -> Verdict fails SnapshotError {
  claim terminates
  claim succeeds == @described.is_whole()
  claim if succeeds { result.findings.world == @described }

  may_be_unknown = @highest.any(target => target >= @actor_count())
  if may_be_unknown and @first_unknown() is some(target) { fail :no_such_actor(target) }

  var findings = Findings.new()
  findings.search(self)
  Verdict { actor_count: @actor_count(), findings }
}

// Returns the first address that names no actor, from the address lists or else from the mail.
fn Snapshot.first_unknown(self) -> u32? {
  claim (result is none) == @described.is_whole()

  var known = Known {}
  for holder in 0..@actor_count() {
    invariant every earlier in 0..holder {
      every target in @described.actor(u32(earlier)).listed { target < @rows.size }
    }

    @read_known(u32(holder), edit known)
    if known.first_listed_from(@actor_count()) is some(target) { return target }
  }

  @mailed.first_where(mailed => mailed.target >= @actor_count())?.target
}

Snapshot is Graph {
  spec fn world(self) -> World { @described }
  spec fn is_readable(self) -> Bool { true }
  fn all_rows(self) -> [Row] { @rows }
  fn all_statuses(self) -> read Statuses { @statuses }
  fn fits_row(self, actor: u32) -> Bool { not @has_annex.has(actor) }

  inline fn read_known(self, holder: u32, edit known: Known) {
    claim is_all_known(known.links(), holder, @described)

    row = @rows[holder]
    known.reset(row, has_fourth: not @has_annex.has(holder))
    if not @has_annex.has(holder) { return }

    annex = @annexes[row[3]]
    known.add_all(@listed[annex.first_listed..@annexes[Int(row[3]) + 1].first_listed])
    add_chain(edit known, @mailed, annex.last_mailed)
  }

  fn prefetch_known(self, holder: u32, depth: Int) {
    if depth == 0 { @annexes.prefetch(@rows[holder][3]) }
    if depth == 1 {
      annex = @annexes[@rows[holder][3]]
      @listed.prefetch(annex.first_listed)
      @mailed.prefetch(annex.last_mailed - 1)
    }
  }

  fn words(self) -> Words { :first(@actor_count().ceil_div(64)) }
  fn facing_outside(self) -> List<u32> { @statuses.outside.select(@actor_count(), true) }

  fn all_except(self, excluded: Bits, _count: Size) -> List<u32> {
    excluded.select(@actor_count(), false)
  }
}

inline fn add_chain(edit known: Known, mailed: [Mailed], last: MailLink) {
  proved require lead_backward(mailed)
  claim known.has_gained(chain(mailed, last), :mailbox, old known)

  var link = last
  spec var added: [u32] = []
  while link != no_mail {
    invariant added + chain(mailed, link) == chain(mailed, last)
    decreases link

    Mailed { target, previous } = mailed[link - 1]
    known.add(target, :mailbox)
    spec added = added + [target]
    link = previous
  }
}

// Which of a snapshot's actors survive, and why.
pub type Verdict { pub readonly actor_count: Size, findings: Findings }
  claim @findings.is_valid() and @actor_count == @findings.world.actors.size

pub fn Verdict.survives(self, actor: u32) -> Bool {
  require actor < @actor_count
  claim result == @findings.world.survives(actor)

  @findings.survives(actor)
}

// Returns the actors that can be freed, in ascending order.
pub fn Verdict.garbage(self) -> List<u32> {
  claim is_ascending(result)
  claim every actor: u32 {
    result.has(actor) == (actor < @actor_count and not @findings.world.survives(actor))
  }

  @findings.survivor_bits().select(@actor_count, false)
}

// Returns the immediate reason that an actor survives, in constant time, or none if it's garbage.
pub fn Verdict.why(self, actor: u32) -> Reason<u32>? {
  require actor < @actor_count
  claim (result is not none) == @findings.world.survives(actor)
  claim if result is some(reason) { @findings.world.is_reason(reason, actor) }

  @findings.why(actor)
}

// Returns facts that are enough to keep an actor alive, starting from the outside, or none if it's
// garbage. It takes time in proportion to their number.
pub fn Verdict.explain(self, actor: u32) -> List<Fact<u32>>? {
  require actor < @actor_count
  claim terminates
  claim (result is not none) == @findings.world.survives(actor)
  claim if result is some(facts) {
    every fact in facts { @findings.world.bears_out(fact) }
  }

  claim if result is some(facts) { are_enough(facts, actor) }

  if not @survives(actor) { return none }
  explaining.explain(@findings, actor)
}
