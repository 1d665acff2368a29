// Frees a System's useless actors, and explains the rest.

part of actorgc

pub type Reason = reasons.Reason<Address>
pub type Fact = reasons.Fact<Address>

// What's left of a collected actor, in case its state needs more cleaning up than being dropped.
pub data Freed<State: Owned> { address: Address, state: State }

// Frees every actor that can never communicate with the outside, along with its mail, and returns
// them in no particular order. Busy actors may be among them, so stop running those.
pub fn System.collect(edit self) -> ignorable List<Freed<State>> {
  claim every each in result { @has_expired(each.address) }

  // It returns the addresses of just those actors that it removes.
  claim @tables.has_lost_only(result, old @tables)
  claim @actor_count() + result.size == (old self).actor_count()
  claim @tables.has_only_actors_of(old @tables)

  @tables.lists.settle()
  survivor_count = @findings.search(@tables)
  @tables.sweep(@findings.survivor_bits(), survivor_count)
}

// Returns the immediate reason that an actor survived the last collection, in constant time. It's
// none if the actor didn't, or has been spawned since.
pub fn System.why(self, address: Address) -> Reason? {
  if not @has(address) { return none }
  reason = try @findings.why(address.slot)
  reason.renamed(slot => @tables.slots.address_in(slot))
}

// Returns facts that held at the last collection and were enough to keep an actor, starting from
// the outside. It's none whenever `why` is, and takes time in proportion to their number.
pub fn System.explain(self, address: Address) -> List<Fact>? {
  if @why(address) is none { return none }
  reasons.explain(address, each => @why(each) else panic("a reason only names survivors"))
}

// Frees all the actors but the `count` that are among the `survivors`.
fn Tables.sweep(edit self, survivors: Bits, count: Size) -> List<Freed<State>> {
  proved require @is_valid() and @lists.is_settled()
  claim @is_valid() and @slots.remembers(old @slots) and @has_lost_only(result, old self)
  claim @has_only_actors_of(old self)
  claim @slots.order.size + result.size == old @slots.order.size

  // Going backward, the actor that fills each gap is one that survives.
  var freed = List<Freed<State>>(), position = @slots.order.size
  garbage_count = position - count
  freed.reserve_exact(garbage_count)
  while freed.size < garbage_count {
    invariant @is_valid() and @slots.remembers(old @slots) and @has_lost_only(freed, old self)

    invariant @lists.is_settled() and @has_only_actors_of(old self)

    position -= 1
    if not survivors.has(@slots.order[position]) { freed.push(@free(position)) }
  }

  freed
}

inline fn Tables.free(edit self, position: Size) -> Freed<State> {
  proved require @is_valid() and @lists.is_settled()
  claim @is_valid() and @slots.remembers(old @slots) and @has_lost_only([result], old self)
  claim every slot: u32 { slot == result.address.slot or @is_untouched(slot, old self) }
  claim @lists.is_settled() and @slots.order.size == old @slots.order.size - 1

  address = @slots.vacate(position)
  actor = replace(edit @actors[address.slot], Actor {})
  @lists.clear(address.slot)
  @statuses.busy.remove(address.slot)
  @hands.clear(address.slot)
  if @statuses.has_mail.has(address.slot) {
    @letters.close(actor.mailbox)
    @statuses.has_mail.remove(address.slot)
  }

  Freed { address, state: take actor.state else panic("a slot that's in use has a state") }
}

// The search numbers the actors by their slots.
Tables<State: Owned, Body: Owned> is Graph {
  spec fn world(self) -> World { @as_world() }

  spec fn is_readable(self) -> Bool {
    opaque
    @is_valid() and @lists.is_settled()
  }

  fn all_rows(self) -> [Row] { @lists.rows }
  fn all_statuses(self) -> read Statuses { @statuses }

  fn fits_row(self, actor: u32) -> Bool {
    not (@lists.is_long.has(actor) | @statuses.busy.has(actor) | @statuses.has_mail.has(actor))
  }

  inline fn read_known(self, holder: u32, edit known: Known) {
    @lists.read(holder, edit known)
    @hands.each(holder, target => known.add(target, :address_list))
    if not @statuses.has_mail.has(holder) { return }

    start = known.rest.size
    @letters.each(@actors[holder].mailbox, message => {
      for address in message.addresses { known.add(address.slot, :mailbox) }
    })

    known.rest[start..].reverse()
  }

  fn prefetch_known(self, holder: u32, depth: Int) {
    if depth == 0 { @lists.prefetch_tail(holder) }
    if not @statuses.has_mail.has(holder) { return }
    if depth == 0 { @actors.prefetch(holder) } else { @letters.prefetch(@actors[holder].mailbox) }
  }

  // Once most of the slots are vacant, it's quicker to go by the actors.
  fn each_word(self, visit: fn(Size)) {
    word_count = @actors.size.ceil_div(64)
    if word_count <= @slots.order.size {
      for at in 0..word_count { visit(at) }
    } else {
      for slot in @slots.order { visit(slot / 64) }
    }
  }

  // These stop as soon as they've found them all. Actors that face the outside tend to be old, and
  // those that it can't reach tend to be young, so they start from opposite ends.
  fn facing_outside(self) -> List<u32> {
    var found = List<u32>()
    for slot in @slots.order {
      if found.size == @outside_count { break }
      if @statuses.outside.has(slot) { found.push(slot) }
    }

    found
  }

  fn all_except(self, excluded: Bits, count: Size) -> List<u32> {
    var found = List.filled(@slots.order.size - count, u32(0)), left = found.size
    for slot in reverse @slots.order {
      if left == 0 { break }
      found[left - 1] = slot
      left -= Int(not excluded.has(slot))
    }

    found
  }
}
