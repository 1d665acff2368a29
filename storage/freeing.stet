// Takes useless actors out of the tables. A full collection frees them all at once. One in steps
// makes them gone, and then *sweeps* the slots for them a few at a time.

part of actorgc

// What's left of a collected actor, in case its state needs more cleaning up than being dropped.
pub data Freed<State: Owned> { address: Address, state: State }

// Frees all the actors but the `count` that are among the `survivors`.
fn Tables.free_all_but(edit self, survivors: Bits, count: Size) -> List<Freed<State>> {
  proved require @is_valid() and @lists.is_settled() and count == survivors.size()
  proved require @can_keep(survivors) and @slots.gone_count == 0
  claim @is_valid() and @slots.remembers(old @slots) and @has_returned_only(result, old self)
  claim @has_only_actors_of(old self) and @slots.gone_count == 0
  claim @slots.order.size + result.size == old @slots.order.size
  claim every slot: u32 { @slots.is_in_use(slot) == survivors.holds(slot) }

  proof size_by_list(survivors, @slots.order)

  // Going backward, the actor that fills each gap is one that survives.
  var freed = List<Freed<State>>(), position = @slots.order.size
  garbage_count = position - count
  freed.reserve_exact(garbage_count)
  while freed.size < garbage_count {
    invariant @is_valid() and @slots.remembers(old @slots) and @has_returned_only(freed, old self)
    invariant @lists.is_settled() and @has_only_actors_of(old self) and @can_keep(survivors)
    invariant @slots.order.size + freed.size == old @slots.order.size
      and freed.size <= garbage_count
      and @slots.gone_count == 0

    position -= 1
    if not survivors.has(@slots.order[position]) { freed.push(@free(position, :free)) }
  }

  proof size_by_list(survivors, @slots.order)
  prove every slot in @slots.order { survivors.holds(slot) }
  freed
}

// Returns as many of the actors that are gone as the budget allows. It's for a step, so it drops
// their mail a message at a time, and keeps their memory as scrap.
fn Tables.sweep(edit self, edit last: LastCollection, budget: Size) -> List<Freed<State>> {
  proved require @is_valid() and @lists.is_settled() and @slots.has_all_marked_by(last.findings)
  proved require last.was_in_steps or @slots.gone_count == 0
  claim last.has_same_answers_as(old last)
  claim @has_swept(result, old self)
    and @slots.has_all_marked_by(last.findings)
    and result.size <= budget

  var freed = List<Freed<State>>(), spent = 0
  while spent < budget and @slots.gone_count > 0 {
    invariant @has_swept(freed, old self) and @slots.has_all_marked_by(last.findings)
    decreases budget - spent

    slot = @slots.order[@slots.unswept - 1]
    if not @slots.has_gone(slot) {
      @slots.unswept -= 1
    } else if @statuses.has_mail.has(slot) {
      spent += @scrap_oldest(slot)
    } else {
      spent += @lists.count(slot) + @hands.count(slot)
      @slots.unswept -= 1
      last.unmark(slot)
      freed.push(@free(@slots.unswept, :keep))
    }

    spent += 1
  }

  freed
}

// Returns all the actors that are still gone, for a full collection that cuts into a sweep. That
// has no budget to stay within, so this frees their memory at once.
fn Tables.finish_sweep(edit self, edit last: LastCollection) -> List<Freed<State>> {
  proved require @is_valid() and @lists.is_settled() and @slots.has_all_marked_by(last.findings)
  proved require last.was_in_steps or @slots.gone_count == 0
  claim last.has_same_answers_as(old last)
  claim @has_swept(result, old self)
    and @slots.has_all_marked_by(last.findings)
    and @slots.gone_count == 0

  var freed = List<Freed<State>>(), position = @slots.unswept
  while @slots.gone_count > 0 {
    invariant @has_swept(freed, old self) and @slots.has_all_marked_by(last.findings)
    invariant last.has_same_answers_as(old last)
    decreases position

    position -= 1
    slot = @slots.order[position]
    if not @slots.has_gone(slot) { continue }
    last.unmark(slot)
    freed.push(@free(position, :free))
  }

  freed
}

// Frees the actor at a position of the slots' order, along with any mail that it has.
inline fn Tables.free(edit self, position: Size, disposal: Disposal) -> Freed<State> {
  proved require @is_valid() and @lists.is_settled()
  proved require position < @slots.order.size
    and not @statuses.outside.holds(@slots.order[position])
  proved require @slots.gone_count == 0 or @slots.is_gone(@slots.order[position])
  claim @slots.gone_count == max(old @slots.gone_count - 1, 0)
  claim if old @slots.gone_count > 0 { @has_same_actors_as(old self) }
  claim @is_valid() and @slots.remembers(old @slots) and @has_returned_only([result], old self)
  claim @lists.is_settled() and @slots.order.size == old @slots.order.size - 1
  claim result.address.slot == old @slots.order[position]
  claim every slot: u32 {
    slot == result.address.slot
      or (@is_untouched(slot, old self) and @slots.is_in_use(slot) == (old @slots).is_in_use(slot))
  }

  address = @slots.vacate(position)
  actor = replace(edit @actors[address.slot], Actor {})
  @drop_work_and_addresses(address.slot, disposal)

  // Only a full collection finds mail here. The scrap isn't told of it, and so may be freed sooner.
  if @statuses.has_mail.has(address.slot) {
    @letters.close(actor.mailbox)
    @statuses.has_mail.remove(address.slot)
  }

  Freed { address, state: take actor.state else panic("a slot that's in use has a state") }
}
