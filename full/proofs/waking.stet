// What holds partway through marking.

part of search

// Whether the search can go on in this graph.
spec fn Findings.is_searching(self, graph: any Graph) -> Bool {
  graph.is_readable() and @world == graph.world() and @world.is_whole()
}

// No actor has been noted as woken by mail before it's marked.
spec fn Findings.has_fresh_notes(self) -> Bool {
  every actor: u32 {
    if @world.has(actor) and @woken_by_mail.holds(actor) { @survivors.holds(actor) }
  }
}

spec fn Findings.has_marking_order(self) -> Bool {
  every actor: u32 { @marking_order.has(actor) == @survivors.holds(actor) }
}

// Whether the actors that were marked before keep their ranks, and each new one follows its waker.
spec fn Findings.has_ranked(self, starts: [u32], before: Findings) -> Bool {
  @has_marking_order() and every actor: u32 {
    own = rank(@marking_order, actor)
    (if before.survivors.holds(actor) { own == rank(before.marking_order, actor) })
      and if @is_new(actor, before) and not starts.has(actor) {
        rank(@marking_order, @link(actor)) < own
      }
  }
}

proof fn ranks_stay(order: [u32], added: [u32]) {
  claim every actor: u32 {
    if order.has(actor) {
      rank(order + added, actor) == rank(order, actor) and rank(order, actor) < order.size
    } else {
      rank(order + added, actor) >= order.size
    }
  }
}

spec fn Findings.has_same_note(self, actor: u32, before: Findings) -> Bool {
  @link(actor) == before.link(actor)
    and @woken_by_mail.holds(actor) == before.woken_by_mail.holds(actor)
}

// Whether just the actors in `added` have been marked, each by an address in one of the `holders`.
spec fn Findings.has_marked(self, added: [u32], holders: [u32], before: Findings) -> Bool {
  @survivors.size() == before.survivors.size() + added.size and every actor: u32 {
    if added.has(actor) {
      @survivors.holds(actor)
        and not before.survivors.holds(actor)
        and holders.has(@link(actor))
        and @world.knows_in(@link(actor), actor, @waking_place(actor))
    } else {
      @survivors.holds(actor) == before.survivors.holds(actor) and @has_same_note(actor, before)
    }
  }
}

spec fn has_all_known_to(holder: u32, marked: Bits, world: World) -> Bool {
  every target: u32 {
    if world.knows(holder, target) { marked.holds(target) }
  }
}

// Whether each newly marked actor is one of the `starts`, or could be woken from those.
spec fn Findings.has_woken(self, starts: [u32], before: Findings) -> Bool {
  @has_fresh_notes() and (every actor in starts { @survivors.holds(actor) }) and every actor: u32 {
    if before.survivors.holds(actor) {
      @survivors.holds(actor) and @has_same_note(actor, before)
    } else if @survivors.holds(actor) {
      @world.has(actor)
        and @world.can_run(actor)
        and (if all_survive(starts, @world) { @world.survives(actor) })
        and (starts.has(actor)
          or (@is_new(@link(actor), before)
            and @world.knows_in(@link(actor), actor, @waking_place(actor))))
    } else {
      true
    }
  }
}

spec fn all_survive(actors: [u32], world: World) -> Bool {
  every actor in actors { world.survives(actor) }
}

spec fn Findings.is_new(self, actor: u32, before: Findings) -> Bool {
  @survivors.holds(actor) and not before.survivors.holds(actor)
}

// Whether each newly marked actor is `waiting`, or has had all its addresses followed.
spec fn Findings.has_left_only(self, waiting: [u32], before: Findings) -> Bool {
  (every actor in waiting { @is_new(actor, before) }) and every actor: u32 {
    if @is_new(actor, before) {
      waiting.has(actor) or has_all_known_to(actor, @survivors, @world)
    }
  }
}

proof fn waking_goes_on(
  start: Findings,
  before: Findings,
  after: Findings,
  starts: [u32],
  holders: [u32],
  waiting: [u32],
  added: [u32],
) {
  require after.world == before.world and before.world.is_whole()
  require before.has_woken(starts, start) and before.has_left_only(holders + waiting, start)
  require after.has_marked(added, holders, before)
  require every holder in holders { has_all_known_to(holder, after.survivors, after.world) }
  require before.has_ranked(starts, start) and after.marking_order == before.marking_order + added
  claim after.has_ranked(starts, start)
  claim after.has_woken(starts, start)
  claim after.has_left_only(waiting + added, start)

  ranks_stay(before.marking_order, added)
  waking_spreads(after.world)
  surviving_spreads(after.world)
  prove every holder in holders { before.is_new(holder, start) }
  prove every actor in added {
    before.is_new(after.link(actor), start) and after.world.is_kept_by(actor, after.link(actor))
  }
}

// Whether these are true addresses of the holders, and lead to all they know that isn't marked.
spec fn are_leads_of(leads: [Lead], holders: [u32], marked: Bits, world: World) -> Bool {
  (every lead in leads {
    holders.has(lead.holder) and world.knows_in(lead.holder, lead.target, lead.place)
  })
    and every holder in holders {
      every target: u32 {
        if world.knows(holder, target) { marked.holds(target) or leads_to(leads, target) }
      }
    }
}

spec fn leads_to(leads: [Lead], target: u32) -> Bool {
  any lead in leads { lead.target == target }
}

spec fn Batch.kept(self) -> [Lead] { @leads[..min(@count, @leads.size)] }

// Whether a batch has gained the leads of some more holders.
spec fn Batch.has_read(self, holders: [u32], marked: Bits, world: World, before: Batch) -> Bool {
  before.count <= @count <= @leads.size
    and @leads[..before.count] == before.kept()
    and are_leads_of(@leads[before.count..@count], holders, marked, world)
}

proof fn reading_goes_on(
  before: Batch,
  after: Batch,
  done: [u32],
  more: [u32],
  marked: Bits,
  world: World,
) {
  require are_leads_of(before.kept(), done, marked, world)
  require after.has_read(more, marked, world, before)
  claim are_leads_of(after.kept(), done + more, marked, world)
}

// Whether the holders are marked, and their rows are all that they know.
spec fn fit_rows(holders: [u32], rows: [Row], marked: Bits, world: World) -> Bool {
  every holder in holders { marked.holds(holder) and fits(holder, rows, world) }
}

spec fn fits(holder: u32, rows: [Row], world: World) -> Bool {
  holder < rows.size and is_all_known(row_links(rows[holder]), holder, world)
}

proof fn all_known_are_marked(links: [Link], holder: u32, marked: Bits, world: World) {
  require is_all_known(links, holder, world) and marked.holds(holder)
  require every link in links { marked.holds(link.actor) }
  claim has_all_known_to(holder, marked, world)
}

spec fn targets(leads: [Lead]) -> [u32] { leads.map(lead => lead.target) }

spec fn Findings.has_noted(self, lead: Lead) -> Bool {
  @link(lead.target) == lead.holder and @waking_place(lead.target) == lead.place
}

// Whether `firsts` has one of the leads for each target that's newly marked, and all are marked.
spec fn are_firsts(firsts: [Lead], leads: [Lead], marked: Bits, before: Bits) -> Bool {
  marked.size() == before.size() + firsts.size
    and has_no_repeats(targets(firsts))
    and (every lead in firsts { leads.has(lead) and not before.holds(lead.target) })
    and (every lead in leads { marked.holds(lead.target) })
    and every actor: u32 {
      marked.holds(actor) == (before.holds(actor) or targets(firsts).has(actor))
    }
}

// Whether these positions go upward, and every holder that isn't at one fits its row.
spec fn are_all_unusual(positions: [u16], holders: [u32], rows: [Row], world: World) -> Bool {
  (every j, position in positions {
    position < holders.size and every i in 0..j { positions[i] < position }
  })
    and every at, holder in holders {
      fits(holder, rows, world) or any position in positions { position == at }
    }
}

spec fn is_marked(actor: u32, words: [u64]) -> Bool {
  actor / 64 < words.size and has_bit(words[actor / 64], Int(actor % 64))
}

spec fn unmarked_leads(links: [Link], holder: u32, marked: [u64]) -> [Lead] {
  claim every lead: Lead {
    result.has(lead)
      == (lead.holder == holder
        and not is_marked(lead.target, marked)
        and links.has(Link { actor: lead.target, place: lead.place }))
  }

  last = links.last() else return []
  earlier = unmarked_leads(links[..links.size - 1], holder, marked)
  if is_marked(last.actor, marked) { return earlier }
  earlier + [Lead { target: last.actor, holder, place: last.place }]
}

spec fn row_leads(rows: [Row], holders: [u32], marked: [u64]) -> [Lead] {
  last = holders.last() else return []
  row = rows.get(last) else return []
  row_leads(rows, holders[..holders.size - 1], marked)
    + unmarked_leads(row_links(row), last, marked)
}

proof fn known_leads_are_leads(links: [Link], holder: u32, marked: Bits, world: World) {
  require marked.holds(holder) and is_all_known(links, holder, world)

  spec leads = unmarked_leads(links, holder, marked.words)
  claim are_leads_of(leads, [holder], marked, world)

  prove every link in links {
    marked.holds(link.actor) or leads.has(Lead { target: link.actor, holder, place: link.place })
  }
}

proof fn row_leads_are_leads(rows: [Row], holders: [u32], marked: Bits, world: World) {
  require fit_rows(holders, rows, marked, world)
  claim are_leads_of(row_leads(rows, holders, marked.words), holders, marked, world)

  if holders.last() is some(last) {
    earlier = holders[..holders.size - 1]
    row_leads_are_leads(rows, earlier, marked, world)
    known_leads_are_leads(row_links(rows[last]), last, marked, world)
  }
}

// Whether the marks have room for every actor, and `reached` has nothing else.
spec fn Findings.has_room(self) -> Bool {
  @world.actors.size <= min(@links.size, 64 * @survivors.words.size) and @world.includes(@reached)
}

spec fn Findings.has_statuses(self) -> Bool {
  every actor: u32 {
    if @world.has(actor) { @statuses.are_right_for(actor, @world) }
  }
}

spec fn Findings.has_reached(self) -> Bool {
  every actor: u32 {
    (if @world.actor(actor).faces_outside { @reached.holds(actor) })
      and if @reached.holds(actor) { @world.can_run(actor) and @is_rightly_reached(actor) }
  }
}

// Whether the strays are the marked ones among `actors`, and only their links have changed.
spec fn Findings.has_listed(self, actors: [u32], before: Findings) -> Bool {
  @links.size == before.links.size
    and (every i, stray in @strays {
      actors.has(stray.actor)
        and @survivors.holds(stray.actor)
        and @link(stray.actor) == i
        and stray.waker == before.link(stray.actor)
    })
    and every actor: u32 {
      if actors.has(actor) and @survivors.holds(actor) {
        @link(actor) < @strays.size and @strays[@link(actor)].actor == actor
      } else {
        @link(actor) == before.link(actor)
      }
    }
}
