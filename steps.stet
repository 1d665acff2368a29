// Collects in short steps.

part of actorgc

// Returns as many of the actors that are gone as the budget allows.
fn Tables.sweep_gone(
  edit self,
  edit unswept: Size,
  edit findings: Findings,
  budget: Size,
) -> List<Freed<State>> {
  var freed = List<Freed<State>>(), spent = 0
  while spent < budget and @slots.gone_count > 0 {
    // Dropping a list gives its memory back, which takes longer for a long one.
    slot = @slots.order[unswept - 1]
    if not @slots.has_lost(slot) {
      unswept -= 1
    } else if @statuses.has_mail.has(slot) {
      spent += @take_oldest(slot).addresses.size
    } else {
      spent += @lists.count(slot) + @hands.count(slot)
      unswept -= 1
      findings.unmark(slot)
      freed.push(@free(unswept))
    }

    spent += 1
  }

  freed
}

fn Tables.sweep_all_gone(edit self, unswept: Size, edit findings: Findings) -> List<Freed<State>> {
  var freed = List<Freed<State>>(), position = unswept
  while @slots.gone_count > 0 {
    position -= 1
    slot = @slots.order[position]
    if not @slots.has_lost(slot) { continue }
    findings.unmark(slot)
    freed.push(@free(position))
  }

  freed
}
