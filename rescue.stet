// Finds the strays that are joined to the actors that the outside can reach.

part of search

// No reached actor knows a stray, so this starts from the strays that know a reached one. It
// returns how many survive.
fn Findings.rescue(edit self, graph: any Graph) -> Size {
  var queue = List<u32>(), others = List<u32>(), known = Known {}
  queue.reserve(@strays.size)
  others.reserve(@strays.size)
  for edit stray in @strays {
    graph.read_known(stray.actor, edit known)
    if known.first_among(@reached) is some(link) {
      stray.join(link, :backward)
      @survivors.add(stray.actor)
      queue.push(stray.actor)
    } else {
      others.push(stray.actor)
    }
  }

  if queue.is_empty() or others.is_empty() { return queue.size }

  index = HolderIndex.of(graph, others, @links, @strays.size)
  var done = 0
  while done < queue.size {
    index.prefetch(queue[done..], graph.all_rows(), @links)
    survivor = queue[done]
    graph.read_known(survivor, edit known)
    known.each((_, link) => if @survivors.add(link.actor) {
      @strays[@links[link.actor]].join(Link { actor: survivor, place: link.place }, :forward)
      queue.push(link.actor)
    })

    for holder in index.holders_of(@links[survivor]) {
      if not @survivors.add(holder.actor) { continue }
      @strays[@links[holder.actor]].join(Link { actor: survivor, place: holder.place }, :backward)
      queue.push(holder.actor)
    }

    done += 1
  }

  queue.size
}

inline fn Known.first_among(self, actors: Bits) -> Link? {
  var found: Link? = none
  @each((_, link) => if found is none and actors.has(link.actor) { found = link })
  found
}

// Records which survivor a stray is joined to.
fn Stray.join(edit self, survivor: Link, direction: Direction) {
  @contact = survivor.actor
  @contact_place = survivor.place
  @direction = direction
}

// For each stray, by its index, those among some set of strays that have its address.
type HolderIndex { starts: List<Size>, holders: List<Link> }

// This is a counting sort of the addresses, by the stray that each one names. Those `among` know no
// actor that's reached, so `links` has an index below `count` for each one that they do know.
//
// Each step has a loop of its own, so that its cache misses don't wait for one another.
fn HolderIndex.of(graph: any Graph, among: [u32], links: [u32], count: Size) -> HolderIndex {
  var leads = List<Lead>(), known = Known {}
  leads.reserve(among.size)
  for holder in among {
    // Of two in a row for one target only the later counts, which skips a row's repeats.
    start = leads.size
    graph.read_known(holder, edit known)
    known.each((_, link) => if link.actor != holder {
      if leads.size > start and leads[leads.size - 1].target == link.actor { leads.pop() }
      leads.push(Lead { target: link.actor, holder, place: link.place })
    })
  }

  var starts = List<Size>.filled(count + 1, 0)
  for edit lead in leads { lead.target = links[lead.target] }
  for lead in leads { starts[lead.target] += 1 }

  // Each entry becomes the end of its group, and moves back to the start as the group is filled.
  for i in 1..=count { starts[i] += starts[i - 1] }

  var holders = List.filled(leads.size, Link { actor: 0, place: :address_list })
  for i, lead in leads {
    if i + 32 < leads.size {
      starts.prefetch(leads[i + 32].target)
      holders.prefetch(starts[leads[i + 16].target] - 1)
    }

    starts[lead.target] -= 1
    holders[starts[lead.target]] = Link { actor: lead.holder, place: lead.place }
  }

  HolderIndex { starts, holders }
}

fn HolderIndex.holders_of(self, stray: u32) -> [Link] {
  @holders[@starts[stray]..@starts[Int(stray) + 1]]
}

// Finding an actor's holders takes three reads, and each is likely to miss the cache. So each is
// started some way ahead in the queue, once the one before it has come.
inline fn HolderIndex.prefetch(self, upcoming: [u32], rows: [Row], links: [u32]) {
  if upcoming.size <= 24 { return }
  rows.prefetch(upcoming[24])
  links.prefetch(upcoming[24])
  @starts.prefetch(links[upcoming[16]])
  @holders.prefetch(@starts[links[upcoming[8]]])
}
