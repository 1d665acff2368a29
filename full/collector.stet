// Frees a System's useless actors, and explains the rest.

part of actorgc

pub type Reason = reasons.Reason<Address>
pub type Fact = reasons.Fact<Address>

// What's left of a collected actor, in case its state needs more cleaning up than being dropped.
pub data Freed<State: Owned> { address: Address, state: State }

// Frees every actor that can never communicate with the outside, along with its mail, and returns
// them in no particular order. Busy actors may be among them, so stop running those. It ends any
// collection in steps, and also returns the actors that were gone but not yet returned.
pub fn System.collect(edit self) -> ignorable List<Freed<State>> {
  claim terminates
  claim every each in result { @has_expired(each.address) }

  // It returns the addresses of just those actors that it removes.
  claim @tables.has_returned_only(result, old @tables)
  claim @actor_count() + result.size == (old self).actor_count() + old @tables.slots.gone_count
  claim not @is_collecting()
  claim @tables.has_only_actors_of(old @tables)

  // Just those survive that the rules say should.
  claim every address: Address {
    @has(address) == ((old self).has(address) and (old @tables).as_world().survives(address.slot))
  }

  claim not @last_was_in_steps and @findings.world == (old @tables).as_world()

  // Without using those rules: nobody is freed who faced the outside, or who could have sent to a
  // survivor just then. Nobody is kept who had nothing to do and was unknown.
  claim every each in result {
    @tables.can_do_without(each.address.slot, (old @tables).as_world())
  }

  claim every address: Address {
    if (old @tables).as_world().is_forgotten(address.slot) { not @has(address) }
  }

  // Without using what busy means: nobody is freed who had work of its own and knew a survivor.
  claim every each in result {
    if (old @tables).starts.count(each.address.slot) > 0 {
      @tables.has_none_known_to(each.address.slot, (old @tables).as_world())
    }
  }

  @tables.lists.settle()
  @survey.end()
  @last_was_in_steps = false
  gone = @tables.sweep_all_gone(@unswept, edit @findings)
  proof same_actors_same_world(old @tables, @tables)
  proof world_is_whole(@tables)
  survivor_count = @findings.search(@tables)
  proof surviving_spreads(@findings.world)
  proof plain_cases(@findings.world)
  spec searched = @tables
  var freed = @tables.sweep(@findings.survivor_bits(), survivor_count)
  proof survivors_keep_their_addresses(searched, @tables)
  proof nothing_dangles(searched, @tables)
  freed.append(gone)
  freed
}

// Returns the immediate reason that an actor survived the last collection, in constant time. It's
// none if the actor didn't, or has been spawned since.
pub fn System.why(self, address: Address) -> Reason? {
  claim (result is not none) == @is_survivor(address)
  claim if result is some(reason) {
    @was_reason(reason_by_slots(reason), address.slot)
      and every named in named_by_reason(reason) { @has(named) }
  }

  if not @has(address) { return none }
  reason = try if @last_was_in_steps {
    @grounds.why(address.slot)
  } else {
    @findings.why(address.slot)
  }

  reason.renamed(slot => @tables.slots.address_in(slot))
}

// Returns facts that held at the last collection and were enough to keep an actor, starting from
// the outside. It's none whenever `why` is, and takes time in proportion to their number. After
// a collection in steps, each held at some time from its beginning to its decision.
pub fn System.explain(self, address: Address) -> List<Fact>? {
  claim terminates
  claim (result is not none) == @is_survivor(address)
  claim if result is some(facts) {
    every fact in facts {
      @was_true(fact_by_slots(fact))
        and every named in named_by_fact(fact) { @has(named) and @is_survivor(named) }
    }
  }

  claim if result is some(facts) {
    are_enough(facts.map(fact => fact_by_slots(fact)), address.slot)
  }

  if @why(address) is none { return none }
  proof one_address_a_slot(@tables.slots)
  numbered = if @last_was_in_steps {
    explaining.explain(@grounds, address.slot)
  } else {
    explaining.explain(@findings, address.slot)
  }

  facts = numbered.map(fact => fact.renamed(slot => @tables.slots.address_in(slot)))
  prove facts.map(fact => fact_by_slots(fact)) == numbered
  facts
}

// Frees all the actors but the `count` that are among the `survivors`.
fn Tables.sweep(edit self, survivors: Bits, count: Size) -> List<Freed<State>> {
  proved require @is_valid() and @lists.is_settled() and count == survivors.size()
  proved require @can_keep(survivors) and @slots.gone_count == 0
  claim @is_valid() and @slots.remembers(old @slots) and @has_returned_only(result, old self)
  claim @has_only_actors_of(old self) and @slots.gone_count == 0
  claim @slots.order.size + result.size == old @slots.order.size
  claim every slot: u32 { @slots.is_in_use(slot) == survivors.holds(slot) }

  proof size_by_list(survivors, @slots.order)

  // Going backward, the actor that fills each gap is one that survives.
  var freed = List<Freed<State>>(), position = @slots.order.size
  garbage_count = position - count
  freed.reserve_exact(garbage_count)
  while freed.size < garbage_count {
    invariant @is_valid() and @slots.remembers(old @slots) and @has_returned_only(freed, old self)
    invariant @lists.is_settled() and @has_only_actors_of(old self) and @can_keep(survivors)
    invariant @slots.order.size + freed.size == old @slots.order.size
      and freed.size <= garbage_count
      and @slots.gone_count == 0

    position -= 1
    if not survivors.has(@slots.order[position]) { freed.push(@free(position, :free)) }
  }

  proof size_by_list(survivors, @slots.order)
  prove every slot in @slots.order { survivors.holds(slot) }
  freed
}

inline fn Tables.free(edit self, position: Size, disposal: Disposal) -> Freed<State> {
  proved require @is_valid() and @lists.is_settled()
  proved require position < @slots.order.size
    and not @statuses.outside.holds(@slots.order[position])
  proved require @slots.gone_count == 0 or @slots.is_gone(@slots.order[position])
  claim @slots.gone_count == max(old @slots.gone_count - 1, 0)
  claim if old @slots.gone_count > 0 { @has_same_actors_as(old self) }
  claim @is_valid() and @slots.remembers(old @slots) and @has_returned_only([result], old self)
  claim @lists.is_settled() and @slots.order.size == old @slots.order.size - 1
  claim result.address.slot == old @slots.order[position]
  claim every slot: u32 {
    slot == result.address.slot
      or (@is_untouched(slot, old self) and @slots.is_in_use(slot) == (old @slots).is_in_use(slot))
  }

  address = @slots.vacate(position)
  actor = replace(edit @actors[address.slot], Actor {})
  @drop_work_and_addresses(address.slot, disposal)
  if @statuses.has_mail.has(address.slot) {
    @letters.close(actor.mailbox)
    @statuses.has_mail.remove(address.slot)
  }

  Freed { address, state: take actor.state else panic("a slot that's in use has a state") }
}

// The search numbers the actors by their slots.
Tables<State: Owned, Body: Owned> is Graph {
  spec fn world(self) -> World { @as_world() }

  spec fn is_readable(self) -> Bool {
    opaque
    @is_valid() and @lists.is_settled() and @slots.gone_count == 0
  }

  fn all_rows(self) -> [Row] { @lists.rows }
  fn all_statuses(self) -> read Statuses { @statuses }

  fn fits_row(self, actor: u32) -> Bool {
    not (@lists.is_long.has(actor) | @statuses.busy.has(actor) | @statuses.has_mail.has(actor))
  }

  inline fn read_known(self, holder: u32, edit known: Known) {
    claim if @is_valid() and @lists.is_settled() and @slots.gone_count == 0 {
      is_all_known(known.links(), holder, @as_world())
    }

    @lists.read(holder, edit known)
    @hands.read(holder, edit known)
    if @statuses.has_mail.has(holder) { read_mail(@letters, @actors[holder].mailbox, edit known) }
  }

  fn prefetch_known(self, holder: u32, depth: Int) {
    if depth == 0 { @lists.prefetch_tail(holder) }
    if not @statuses.has_mail.has(holder) { return }
    if depth == 0 { @actors.prefetch(holder) } else { @letters.prefetch(@actors[holder].mailbox) }
  }

  // Once most of the slots are vacant, it's quicker to go by the actors.
  fn words(self) -> Words {
    word_count = @actors.size.ceil_div(64)
    if word_count <= @slots.order.size { :first(word_count) } else { :of(@slots.order) }
  }

  // These stop as soon as they've found them all. Actors that face the outside tend to be old, and
  // those that it can't reach tend to be young, so they start from opposite ends.
  fn facing_outside(self) -> List<u32> {
    proof if @is_valid() { size_by_list(@statuses.outside, @slots.order) }
    first_among(@slots.order, @statuses.outside, @outside_count)
  }

  fn all_except(self, excluded: Bits, count: Size) -> List<u32> {
    proof if @is_readable() and @as_world().includes(excluded) {
      size_by_list(excluded, @slots.order)
    }

    last_not_among(@slots.order, excluded, @slots.order.size - count)
  }
}

// Adds the addresses in a mailbox, newest first.
inline fn read_mail<Body: Owned>(
  letters: Letters<Message<Body>>,
  mailbox: Mailbox,
  edit known: Known,
) {
  claim if letters.is_open(mailbox) {
    known.has_gained(carried_slots(letters.items(mailbox)), :mailbox, old known)
  }

  start = known.rest.size
  letters.each(mailbox, (i, message) => {
    invariant start <= known.rest.size and known.rest[..start] == old known.rest
    invariant if letters.is_open(mailbox) {
      known.has_gained(carried_slots(letters.items(mailbox)[..i]), :mailbox, old known)
    }

    add_carried(edit known, message.addresses)
  })

  known.rest[start..].reverse()
}

inline fn add_carried(edit known: Known, addresses: [Address]) {
  claim known.has_gained(addresses.map(address => address.slot), :mailbox, old known)

  for address in addresses { known.add(address.slot, :mailbox) }
}

// Returns the slots that are among `wanted`, of which there are `count`.
fn first_among(slots: [u32], wanted: Bits, count: Size) -> List<u32> {
  claim if count == slots.count(slot => wanted.holds(slot)) {
    result == slots.filter(slot => wanted.holds(slot))
  }

  var found = List<u32>()
  for slot in slots {
    if found.size == count { break }
    if wanted.has(slot) { found.push(slot) }
  }

  found
}

// Returns the slots that aren't among `unwanted`, of which there are `count`.
fn last_not_among(slots: [u32], unwanted: Bits, count: Size) -> List<u32> {
  claim if count == slots.size - slots.count(slot => unwanted.holds(slot)) {
    result == slots.filter(slot => not unwanted.holds(slot))
  }

  var found = List.filled(count, u32(0)), left = found.size
  for i, slot in reverse slots {
    invariant found[left..] == slots[i..].filter(each => not unwanted.holds(each))

    if left == 0 { break }
    found[left - 1] = slot
    left -= Int(not unwanted.has(slot))
  }

  found
}
