// Collects in short steps.

part of actorgc

// What one step of a collection did.
pub data Step<State: Owned> { freed: List<Freed<State>>, has_ended: Bool }

// Does one step of a collection, and begins one if none is under way. It takes time in proportion
// to `budget`, and returns no more actors than that. Any other call may be made between steps.
//
// In one step the collection decides, and all the actors that it frees are gone from then on,
// though it may take more steps to return them. So have a parent `learn` its child before the next
// step, and ask whether the system still `has` an actor before you run it.
pub fn System.collect_step(edit self, budget: Size) -> Step<State> {
  if budget == 0 { return Step { freed: [], has_ended: false } }

  @tables.lists.settle()
  var left = budget
  if @tables.slots.gone_count == 0 {
    left = @survey.run(@tables, budget)
    if left == 0 { return Step { freed: [], has_ended: false } }
    @decide()
  }

  freed = @tables.sweep_gone(edit @unswept, edit @findings, left)
  Step { freed, has_ended: @tables.slots.gone_count == 0 }
}

// Makes every actor that the survey didn't keep gone, in constant time.
fn System.decide(edit self) {
  edit slots = @tables.slots
  @survey.tracer.conclude(edit @grounds, edit slots.spared)
  slots.gone_count = slots.order.size - slots.spared.count
  slots.vacancies.reserve(slots.gone_count)
  @unswept = slots.order.size
  @last_was_in_steps = true
  @survey.end()
}

// Returns as many of the actors that are gone as the budget allows.
fn Tables.sweep_gone(
  edit self,
  edit unswept: Size,
  edit findings: Findings,
  budget: Size,
) -> List<Freed<State>> {
  var freed = List<Freed<State>>(), spent = 0
  while spent < budget and @slots.gone_count > 0 {
    // Dropping a list gives its memory back, which takes longer for a long one.
    slot = @slots.order[unswept - 1]
    if not @slots.has_lost(slot) {
      unswept -= 1
    } else if @statuses.has_mail.has(slot) {
      spent += @take_oldest(slot).addresses.size
    } else {
      spent += @lists.count(slot) + @hands.count(slot)
      unswept -= 1
      findings.unmark(slot)
      freed.push(@free(unswept))
    }

    spent += 1
  }

  freed
}

fn Tables.sweep_all_gone(edit self, unswept: Size, edit findings: Findings) -> List<Freed<State>> {
  var freed = List<Freed<State>>(), position = unswept
  while @slots.gone_count > 0 {
    position -= 1
    slot = @slots.order[position]
    if not @slots.has_lost(slot) { continue }
    findings.unmark(slot)
    freed.push(@free(position))
  }

  freed
}
