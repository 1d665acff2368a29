// What holds partway through rescuing strays.

part of search

spec fn Findings.has_same_strays(self, before: Findings) -> Bool {
  @strays.size == before.strays.size
    and every i, stray in @strays { stray.actor == before.strays[i].actor }
}

spec fn Findings.has_grown(self, before: Findings) -> Bool {
  @has_same_strays(before) and every actor: u32 {
    if before.survivors.holds(actor) { @survivors.holds(actor) }
  }
}

// Whether the survivors so far are the reached actors and the strays in `queue`, and rightly so.
spec fn Findings.is_rescuing(self, queue: [u32]) -> Bool {
  @has_found_wakeable()
    and @survivors.size() == @reached.size() + queue.size
    and (every actor: u32 {
      @survivors.holds(actor) == (@reached.holds(actor) or queue.has(actor))
    })
    and every actor in queue {
      @is_stray(actor)
        and @world.survives(actor)
        and @has_contact(actor)
        and @turn(actor) < queue.size
    }
}

spec fn Findings.know_nobody_reached(self, strays: [u32]) -> Bool {
  every stray in strays {
    @is_stray(stray) and every target: u32 {
      if @world.knows(stray, target) { not @reached.holds(target) }
    }
  }
}

spec fn Findings.has_sorted_strays(self, queue: [u32], others: [u32]) -> Bool {
  every actor: u32 {
    if @is_stray(actor) { queue.has(actor) or others.has(actor) }
  }
}

spec fn Findings.has_joined_all_to(self, survivor: u32, others: [u32]) -> Bool {
  has_all_known_to(survivor, @survivors, @world) and every other in others {
    if @world.knows(other, survivor) { @survivors.holds(other) }
  }
}

proof fn contact_survives(
  findings: Findings,
  queue: [u32],
  actor: u32,
  survivor: Link,
  direction: Direction,
) {
  require findings.is_rescuing(queue) and findings.survivors.holds(survivor.actor)
  require not findings.survivors.holds(actor)
    and is_contact(actor, survivor, direction, findings.world)
  claim findings.world.survives(survivor.actor)
  claim findings.world.survives(actor) and findings.is_stray(actor)

  waking_spreads(findings.world)
  surviving_spreads(findings.world)
}

proof fn rescue_is_complete(findings: Findings, queue: [u32], others: [u32]) {
  require findings.is_rescuing(queue)
  require findings.know_nobody_reached(others) and findings.has_sorted_strays(queue, others)
  require others.is_empty()
    or every survivor in queue { findings.has_joined_all_to(survivor, others) }
  claim findings.is_valid()

  waking_spreads(findings.world)

  nobody_else_survives(findings.world, findings.survivors)
}

// Whether these are true addresses of the holders, and lead to everyone else that they know.
spec fn are_all_leads_of(leads: [Lead], holders: [u32], world: World) -> Bool {
  (every lead in leads {
    holders.has(lead.holder) and world.knows_in(lead.holder, lead.target, lead.place)
  })
    and every holder in holders {
      every target: u32 {
        if target != holder and world.knows(holder, target) {
          any lead in leads { lead.holder == holder and lead.target == target }
        }
      }
    }
}

// Whether there's a lead for each of the links' actors but the holder, and for nothing else.
spec fn stand_for(leads: [Lead], holder: u32, links: [Link]) -> Bool {
  (every lead in leads {
    lead.holder == holder
      and lead.target != holder
      and links.has(Link { actor: lead.target, place: lead.place })
  }) and every link in links { link.actor == holder or leads_to(leads, link.actor) }
}

proof fn all_leads_grow(
  before: [Lead],
  after: [Lead],
  done: [u32],
  holder: u32,
  links: [Link],
  world: World,
) {
  require are_all_leads_of(before, done, world) and is_all_known(links, holder, world)
  require before.is_prefix_of(after) and stand_for(after[before.size..], holder, links)
  claim are_all_leads_of(after, done + [holder], world)
}

spec fn are_holders_of(links: [Link], target: u32, among: [u32], world: World) -> Bool {
  (every link in links {
    among.has(link.actor) and world.knows_in(link.actor, target, link.place)
  })
    and every holder in among {
      if holder != target and world.knows(holder, target) {
        any link in links { link.actor == holder }
      }
    }
}

proof fn groups_are_holders(findings: Findings, by_actor: [Lead], by_index: [Lead], among: [u32]) {
  require are_all_leads_of(by_actor, among, findings.world) and by_index.size == by_actor.size
  require every i, lead in by_actor {
    findings.is_stray(lead.target)
      and by_index[i] == Lead { ..lead, target: findings.link(lead.target) }
  }

  claim every stray: u32 {
    if findings.is_stray(stray) {
      are_holders_of(holders_in(by_index, findings.link(stray)), stray, among, findings.world)
    }
  }

  prove every lead in by_actor {
    holders_in(by_index, findings.link(lead.target))
      .has(Link { actor: lead.holder, place: lead.place })
  }
}

spec fn HolderIndex.group(self, target: Int) -> [Link] {
  start = @starts.get(target) else return []
  end = @starts.get(target + 1) else return []
  if start <= end <= @holders.size { @holders[start..end] } else { [] }
}

// The holders of the leads to one target, last first.
spec fn holders_in(leads: [Lead], target: Int) -> [Link] {
  claim result.size == leads.count(lead => lead.target == target)
  claim every link: Link {
    result.has(link) == any lead in leads {
      lead.target == target and lead.holder == link.actor and lead.place == link.place
    }
  }

  last = leads.last() else return []
  earlier = holders_in(leads[..leads.size - 1], target)
  if last.target == target {
    [Link { actor: last.holder, place: last.place }] + earlier
  } else {
    earlier
  }
}

spec fn group_start(leads: [Lead], target: Int) -> Int {
  claim result == leads.count(lead => lead.target < target)

  if target <= 0 {
    0
  } else {
    group_start(leads, target - 1) + holders_in(leads, target - 1).size
  }
}

// Whether the end of a target's group has the holders from the first `done` leads.
spec fn is_filled(starts: [Size], holders: [Link], leads: [Lead], done: Int, target: Int) -> Bool {
  end = group_start(leads, target + 1)
  0 <= target < starts.size
    and 0 <= done <= leads.size
    and starts[target] <= end <= holders.size
    and holders[starts[target]..end] == holders_in(leads[..done], target)
}

proof fn filling_goes_on(starts: [Size], holders: [Link], leads: [Lead], done: Int, target: Int) {
  require 0 <= done < leads.size

  spec lead = leads[done]

  require is_filled(starts, holders, leads, done, target)
  require is_filled(starts, holders, leads, done, lead.target)

  spec at = starts[lead.target] - 1
  claim at >= 0
    and is_filled(
      starts.with_item_at(lead.target, at),
      holders.with_item_at(at, Link { actor: lead.holder, place: lead.place }),
      leads,
      done + 1,
      target,
    )

  prove holders_in(leads[..done], target).size <= holders_in(leads, target).size
  prove at >= group_start(leads, lead.target) and starts[target] >= group_start(leads, target)

  prove if target > lead.target {
    group_start(leads, Int(lead.target) + 1) <= group_start(leads, target)
  }
}
