// Finds the strays that are joined to the actors that the outside can reach.

part of search

// No reached actor knows a stray, so this starts from the strays that know a reached one. It
// returns how many survive.
fn Findings.rescue(edit self, graph: any Graph) -> Size {
  proved require @is_searching(graph) and @is_rescuing([])
  claim @is_valid() and @survivors.size() == @reached.size() + result

  var queue = List<u32>(), others = List<u32>(), known = Known {}
  queue.reserve(@strays.size)
  others.reserve(@strays.size)
  for i in 0..@strays.size {
    invariant @is_rescuing(queue) and @has_same_strays(old self) and @know_nobody_reached(others)
    invariant every j in 0..i { queue.has(@strays[j].actor) or others.has(@strays[j].actor) }

    stray = @strays[i].actor
    prove @is_stray(stray) and @world.can_run(stray) and @world.has(stray)
    graph.read_known(stray, edit known)
    if known.first_among(@reached) is some(link) {
      @join(stray, link, :backward, edit queue)
    } else {
      others.push(stray)
    }
  }

  if not queue.is_empty() and not others.is_empty() { @spread(graph, others, edit queue) }
  proof rescue_is_complete(self, queue, others)
  queue.size
}

// Goes through the queue, adding the strays that each one knows, and the `others` that know it.
inline fn Findings.spread(edit self, graph: any Graph, others: [u32], edit queue: List<u32>) {
  proved require @is_searching(graph) and @is_rescuing(queue) and @know_nobody_reached(others)
  claim @is_rescuing(queue) and @has_same_strays(old self) and (old queue).is_prefix_of(queue)
  claim every survivor in queue { @has_joined_all_to(survivor, others) }

  index = @index_holders(graph, others)
  var done: Size = 0, known = Known {}
  while done < queue.size {
    // Each stray in the queue rightly survives, and those that are done have saved their neighbors.
    invariant @is_rescuing(queue)
    invariant done <= queue.size and every i in 0..done { @has_joined_all_to(queue[i], others) }
    decreases (1 << 32) - done

    index.prefetch(queue[done..], graph.all_rows(), @links)
    survivor = queue[done]
    prove @is_stray(survivor) and (old self).is_stray(survivor) and @world.has(survivor)
    graph.read_known(survivor, edit known)
    @join_known(survivor, known, edit queue)
    @join_holders(survivor, index.holders_of(@links[survivor]), edit queue)
    done += 1
  }
}

inline fn Findings.join_known(edit self, survivor: u32, known: Known, edit queue: List<u32>) {
  proved require @is_rescuing(queue) and queue.has(survivor)
  proved require is_all_known(known.links(), survivor, @world)
  claim @is_rescuing(queue) and @has_grown(old self) and (old queue).is_prefix_of(queue)
  claim has_all_known_to(survivor, @survivors, @world)

  known.each((at, link) => {
    invariant every i in 0..at { @survivors.holds(known.links()[i].actor) }

    @join(link.actor, Link { actor: survivor, place: link.place }, :forward, edit queue)
  })

  proof all_known_are_marked(known.links(), survivor, @survivors, @world)
}

inline fn Findings.join_holders(edit self, survivor: u32, holders: [Link], edit queue: List<u32>) {
  proved require @is_rescuing(queue) and queue.has(survivor)
  proved require every holder in holders {
    @world.can_run(holder.actor) and @world.knows_in(holder.actor, survivor, holder.place)
  }

  claim @is_rescuing(queue) and @has_grown(old self) and (old queue).is_prefix_of(queue)
  claim every holder in holders { @survivors.holds(holder.actor) }

  for at, holder in holders {
    invariant every i in 0..at { @survivors.holds(holders[i].actor) }

    @join(holder.actor, Link { actor: survivor, place: holder.place }, :backward, edit queue)
  }
}

inline fn Known.first_among(self, actors: Bits) -> Link? {
  claim match result {
    some(link) => @links().has(link) and actors.holds(link.actor)
    none => every link in @links() { not actors.holds(link.actor) }
  }

  var found: Link? = none
  @each((at, link) => {
    invariant match found {
      some(first) => @links().has(first) and actors.holds(first.actor)
      none => every i in 0..at { not actors.holds(@links()[i].actor) }
    }

    if found is none and actors.has(link.actor) { found = link }
  })

  found
}

// Unless an actor survives already, queues it and records which survivor it's joined to.
inline fn Findings.join(
  edit self,
  actor: u32,
  survivor: Link,
  direction: Direction,
  edit queue: List<u32>,
) {
  proved require @is_rescuing(queue) and @survivors.holds(survivor.actor)
  proved require @survivors.holds(actor) or is_contact(actor, survivor, direction, @world)
  claim @is_rescuing(queue) and @has_grown(old self) and (old queue).is_prefix_of(queue)
  claim @survivors.holds(actor)

  if not @survivors.add(actor) { return }
  proof contact_survives(old self, queue, actor, survivor, direction)
  edit stray = @strays[@links[actor]]
  stray.contact = survivor.actor
  stray.contact_place = survivor.place
  stray.direction = direction
  stray.turn = proof_only(queue.size)
  queue.push(actor)
}

// For each stray, by its index, those among some set of strays that have its address.
type HolderIndex { starts: List<Size>, holders: List<Link> }

// Those `among` know no actor that's reached, so each one that they do know is a stray.
//
// Each step has a loop of its own, so that its cache misses don't wait for one another.
fn Findings.index_holders(self, graph: any Graph, among: [u32]) -> HolderIndex {
  proved require @is_searching(graph) and @has_found_wakeable() and @know_nobody_reached(among)
  claim every stray: u32 {
    if @is_stray(stray) {
      are_holders_of(result.group(@link(stray)), stray, among, @world)
    }
  }

  var leads = List<Lead>(), known = Known {}
  leads.reserve(among.size)
  for i, holder in among {
    spec earlier = leads
    graph.read_known(holder, edit known)
    add_leads(edit leads, holder, known)
    proof all_leads_grow(earlier, leads, among[..i], holder, known.links(), @world)
  }

  spec by_actor = leads
  proof waking_spreads(@world)
  prove every lead in leads {
    @world.knows(lead.holder, lead.target) and @is_stray(lead.target)
  }

  for edit lead in leads { lead.target = @links[lead.target] }

  proof groups_are_holders(self, by_actor, leads, among)
  HolderIndex.of(leads, @strays.size)
}

// Of two in a row for one target only the later counts, which skips a row's repeats.
inline fn add_leads(edit leads: List<Lead>, holder: u32, known: Known) {
  claim (old leads).is_prefix_of(leads)
    and stand_for(leads[old leads.size..], holder, known.links())

  start = leads.size
  known.each((at, link) => {
    invariant (old leads).is_prefix_of(leads)
      and stand_for(leads[start..], holder, known.links()[..at])

    if link.actor != holder {
      if leads.size > start and leads[leads.size - 1].target == link.actor { leads.pop() }
      leads.push(Lead { target: link.actor, holder, place: link.place })
    }
  })
}

// This is a counting sort of the leads, whose targets are indexes below `count`.
fn HolderIndex.of(leads: [Lead], count: Size) -> HolderIndex {
  claim every target in 0..count { result.group(target) == holders_in(leads, target) }

  var starts = group_ends(leads, count)

  // Each entry moves back to the start of its group as that's filled.
  var holders = List.filled(leads.size, Link { actor: 0, place: :address_list })
  for i, lead in leads {
    invariant every target in 0..=count { is_filled(starts, holders, leads, i, target) }

    if i + 32 < leads.size {
      starts.prefetch(leads[i + 32].target)
      holders.prefetch(starts[leads[i + 16].target] - 1)
    }

    spec (old_starts, old_holders) = (starts, holders)
    starts[lead.target] -= 1
    holders[starts[lead.target]] = Link { actor: lead.holder, place: lead.place }
    prove every target in 0..=count { is_filled(starts, holders, leads, i + 1, target) } by {
      filling_goes_on(old_starts, old_holders, leads, i, target)
    }
  }

  HolderIndex { starts, holders }
}

inline fn group_ends(leads: [Lead], count: Size) -> List<Size> {
  claim result.size == count + 1
  claim every target in 0..=count { result[target] == group_start(leads, target + 1) }

  var ends = List<Size>.filled(count + 1, 0)
  for i, lead in leads {
    invariant every target in 0..=count { ends[target] == holders_in(leads[..i], target).size }

    ends[lead.target] += 1
  }

  for i in 1..count + 1 {
    invariant every target in 0..i { ends[target] == group_start(leads, target + 1) }
    invariant every target in i..=count { ends[target] == holders_in(leads, target).size }

    ends[i] += ends[i - 1]
  }

  ends
}

fn HolderIndex.holders_of(self, stray: u32) -> [Link] {
  claim result == @group(stray)

  @holders[@starts[stray]..@starts[Int(stray) + 1]]
}

// Finding an actor's holders takes three reads, and each is likely to miss the cache. So each is
// started some way ahead in the queue, once the one before it has come.
inline fn HolderIndex.prefetch(self, upcoming: [u32], rows: [Row], links: [u32]) {
  if upcoming.size <= 24 { return }
  rows.prefetch(upcoming[24])
  links.prefetch(upcoming[24])
  @starts.prefetch(links[upcoming[16]])
  @holders.prefetch(@starts[links[upcoming[8]]])
}
