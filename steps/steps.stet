// Collects in short steps.

part of actorgc

// What one step of a collection did.
pub data Step<State: Owned> { freed: List<Freed<State>>, has_ended: Bool }

// Does one step of a collection, and begins one if none is under way. It takes time in proportion
// to `budget`, and returns no more actors than that. Any other call may be made between steps.
//
// In one step the collection decides, and all the actors that it frees are gone from then on,
// though it may take more steps to return them. So have a parent `learn` its child before the next
// step, and ask whether the system still `has` an actor before you run it.
pub fn System.collect_step(edit self, budget: Size) -> Step<State> {
  spec before = (old @tables).as_world()
  claim terminates
  claim result.freed.size <= budget
  claim if budget == 0 { identical(self, old self) and not result.has_ended }
  claim if result.has_ended { not @is_collecting() }
  claim if old @tables.slots.gone_count > 0 { result.has_ended == (@tables.slots.gone_count == 0) }

  // It returns the addresses of just those actors that it removes, each once.
  claim @tables.has_returned_only(result.freed, old @tables)
  claim @tables.slots.order.size + result.freed.size == old @tables.slots.order.size
  claim @tables.has_only_actors_of(old @tables)

  // Nobody goes whom a full collection would keep.
  claim every address: Address {
    if (old self).has(address) and before.survives(address.slot) { @has(address) }
  }

  // Nobody goes, and no explanation changes, but in the step that decides.
  claim @has_decided_in(result, old self)
    or (@tables.has_same_actors_as(old @tables) and @last.has_same_answers_as(old @last))

  // Nobody stays who is useless even with all that has been true since the collection began.
  claim if @has_decided_in(result, old self) {
    @last.was_in_steps
      and (every fact in @last.grounds.facts {
        (old @survey).has_heard(fact) or before.bears_out(fact)
      })
      and every address: Address {
        if @has(address) {
          @is_survivor(address) and are_enough(@last.grounds.facts, address.slot)
        }
      }
  }

  if budget == 0 { return Step { freed: [], has_ended: false } }

  @tables.lists.settle()
  proof settling_changes_nothing(@survey, old @tables, @tables)
  var left = budget
  if @tables.slots.gone_count == 0 {
    old_room = @survey.tracer.room()
    left = @survey.run(@tables, budget)
    @last.grow_spare_grounds(@survey.tracer.room() - old_room, @tables.slots.count())
    if left == 0 { return Step { freed: [], has_ended: false } }
    @survey.decide(edit @tables, edit @last)
  }

  spec decided = @tables
  freed = @tables.sweep(edit @last, left)
  proof same_actors_same_world(decided, @tables)
  Step { freed, has_ended: @tables.slots.gone_count == 0 }
}

// Makes every actor that the survey didn't keep gone, in constant time.
fn Survey.decide<State: Owned, Body: Owned>(
  edit self,
  edit tables: Tables<State, Body>,
  edit last: LastCollection,
) {
  proved require tables.is_valid()
    and tables.has_no_dangling_address()
    and tables.slots.gone_count == 0
  proved require @fits(tables) and @is_ready(tables)
  claim @is_blank() and identical(last.grounds, old @tracer.grounds) and last.was_in_steps
  claim tables.is_valid()
    and tables.has_no_dangling_address()
    and tables.slots.remembers(old tables.slots)
  claim every slot: u32 {
    tables.slots.is_alive(slot) == last.grounds.keeps(slot)
      and (if (old tables).as_world().survives(slot) { last.grounds.keeps(slot) })
      and if last.grounds.keeps(slot) { are_enough(last.grounds.facts, slot) }
  }

  proof decision_is_safe(self, tables)
  last.record_decision(edit @tracer, edit tables.slots.spared)
  tables.slots.leave_only_spared()
  @end()
  proof nothing_dangles_after_deciding(old tables, tables, last.grounds)
  proof facts_are_enough(last.grounds)
}
