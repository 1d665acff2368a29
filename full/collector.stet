// Frees all of a System's useless actors in one call.

part of actorgc

// What's left of a collected actor, in case its state needs more cleaning up than being dropped.
pub data Freed<State: Owned> { address: Address, state: State }

// Frees every actor that can never communicate with the outside, along with its mail, and returns
// them in no particular order. Busy actors may be among them, so stop running those. It ends any
// collection in steps, and also returns the actors that were gone but not yet returned.
pub fn System.collect(edit self) -> ignorable List<Freed<State>> {
  claim terminates
  claim every each in result { @has_expired(each.address) }

  // It returns the addresses of just those actors that it removes.
  claim @tables.has_returned_only(result, old @tables)
  claim @actor_count() + result.size == (old self).actor_count() + old @tables.slots.gone_count
  claim not @is_collecting()
  claim @tables.has_only_actors_of(old @tables)

  // Just those survive that the rules say should.
  claim every address: Address {
    @has(address) == ((old self).has(address) and (old @tables).as_world().survives(address.slot))
  }

  claim not @last_was_in_steps and @findings.world == (old @tables).as_world()

  // Without using those rules: nobody is freed who faced the outside, or who could have sent to a
  // survivor just then. Nobody is kept who had nothing to do and was unknown.
  claim every each in result {
    @tables.can_do_without(each.address.slot, (old @tables).as_world())
  }

  claim every address: Address {
    if (old @tables).as_world().is_forgotten(address.slot) { not @has(address) }
  }

  // Without using what busy means: nobody is freed who had work of its own and knew a survivor.
  claim every each in result {
    if (old @tables).starts.count(each.address.slot) > 0 {
      @tables.has_none_known_to(each.address.slot, (old @tables).as_world())
    }
  }

  @tables.lists.settle()
  @survey.end()
  @last_was_in_steps = false
  gone = @tables.sweep_all_gone(@unswept, edit @findings)
  proof same_actors_same_world(old @tables, @tables)
  proof world_is_whole(@tables)
  survivor_count = @findings.search(@tables)
  proof surviving_spreads(@findings.world)
  proof plain_cases(@findings.world)
  spec searched = @tables
  var freed = @tables.sweep(@findings.survivor_bits(), survivor_count)
  proof survivors_keep_their_addresses(searched, @tables)
  proof nothing_dangles(searched, @tables)
  freed.append(gone)
  freed
}

// Frees all the actors but the `count` that are among the `survivors`.
fn Tables.sweep(edit self, survivors: Bits, count: Size) -> List<Freed<State>> {
  proved require @is_valid() and @lists.is_settled() and count == survivors.size()
  proved require @can_keep(survivors) and @slots.gone_count == 0
  claim @is_valid() and @slots.remembers(old @slots) and @has_returned_only(result, old self)
  claim @has_only_actors_of(old self) and @slots.gone_count == 0
  claim @slots.order.size + result.size == old @slots.order.size
  claim every slot: u32 { @slots.is_in_use(slot) == survivors.holds(slot) }

  proof size_by_list(survivors, @slots.order)

  // Going backward, the actor that fills each gap is one that survives.
  var freed = List<Freed<State>>(), position = @slots.order.size
  garbage_count = position - count
  freed.reserve_exact(garbage_count)
  while freed.size < garbage_count {
    invariant @is_valid() and @slots.remembers(old @slots) and @has_returned_only(freed, old self)
    invariant @lists.is_settled() and @has_only_actors_of(old self) and @can_keep(survivors)
    invariant @slots.order.size + freed.size == old @slots.order.size
      and freed.size <= garbage_count
      and @slots.gone_count == 0

    position -= 1
    if not survivors.has(@slots.order[position]) { freed.push(@free(position, :free)) }
  }

  proof size_by_list(survivors, @slots.order)
  prove every slot in @slots.order { survivors.holds(slot) }
  freed
}

inline fn Tables.free(edit self, position: Size, disposal: Disposal) -> Freed<State> {
  proved require @is_valid() and @lists.is_settled()
  proved require position < @slots.order.size
    and not @statuses.outside.holds(@slots.order[position])
  proved require @slots.gone_count == 0 or @slots.is_gone(@slots.order[position])
  claim @slots.gone_count == max(old @slots.gone_count - 1, 0)
  claim if old @slots.gone_count > 0 { @has_same_actors_as(old self) }
  claim @is_valid() and @slots.remembers(old @slots) and @has_returned_only([result], old self)
  claim @lists.is_settled() and @slots.order.size == old @slots.order.size - 1
  claim result.address.slot == old @slots.order[position]
  claim every slot: u32 {
    slot == result.address.slot
      or (@is_untouched(slot, old self) and @slots.is_in_use(slot) == (old @slots).is_in_use(slot))
  }

  address = @slots.vacate(position)
  actor = replace(edit @actors[address.slot], Actor {})
  @drop_work_and_addresses(address.slot, disposal)
  if @statuses.has_mail.has(address.slot) {
    @letters.close(actor.mailbox)
    @statuses.has_mail.remove(address.slot)
  }

  Freed { address, state: take actor.state else panic("a slot that's in use has a state") }
}
