// Ordinary marking, breadth first, which is where a collection spends most of its time.
//
// Nearly every read of an actor misses the cache, and nearly every test of a mark could go either
// way. So a long queue is taken in batches. One loop reads a batch's addresses, which it can load
// well ahead, and another marks them. Neither has a branch that depends on a mark. The actors are
// still found in the order that they would be one at a time.

part of search

const batch_size = 256
const smallest_batch = 16

// An address for the search to follow.
type Lead { target: u32, holder: u32, place: Place }

const no_lead = Lead { target: 0, holder: 0, place: :address_list }

// The addresses of some actors, less those whose targets were already marked. Only the first
// `count` mean anything, so a loop can write every address after those, and keep one by counting
// it.
type Batch { leads: List<Lead> = [], count: Size = 0, known: Known = Known {} }

// Marks the actors in `queue` as survivors, and all that those could wake, and notes their wakers.
// Returns how many it marked.
fn Findings.wake(edit self, graph: any Graph, take queue: List<u32>) -> Size {
  proved require @is_searching(graph) and @has_fresh_notes() and has_no_repeats(queue)
  proved require every actor in queue { @world.is_active(actor) and not @survivors.holds(actor) }
  proved require @has_marking_order()
  claim @has_ranked(old queue, old self)
  claim @has_woken(old queue, old self) and @has_left_only([], old self)
  claim @survivors.size() == (old @survivors).size() + result
  claim @survivors.words.size == old @survivors.words.size and @links.size == old @links.size

  spec starts = queue
  add_all(edit @survivors, queue)
  proof waking_spreads(@world)
  proof ranks_stay(@marking_order, starts)
  @marking_order = proof_only(@marking_order + starts)

  var batch = Batch {}, known = Known {}, done: Size = 0, dropped: Size = 0
  while done < queue.size {
    invariant @has_woken(starts, old self) and @has_left_only(queue[done..], old self)
    invariant @survivors.size() == (old @survivors).size() + dropped + queue.size
    decreases (1 << 32) - dropped - done

    // The queue sheds its front once that's most of it, so it never has to hold every actor.
    if done >= 16 * batch_size and done >= queue.size / 2 {
      queue.remove_range(0, done)
      (done, dropped) = (0, dropped + done)
    }

    spec (before, waiting, end) = (self, queue[done..], queue.size)
    size = if queue.size - done < smallest_batch { 1 } else { min(batch_size, queue.size - done) }
    if size == 1 {
      graph.read_known(queue[done], edit known)
      @follow_one(queue[done], known, edit queue)
    } else {
      batch.read(graph, queue[done..done + size], @survivors)
      @follow_batch(edit batch, proof_only(waiting[..size]), edit queue)
    }

    @marking_order = proof_only(@marking_order + queue[end..])
    proof waking_goes_on(
      old self,
      before,
      self,
      starts,
      waiting[..size],
      waiting[size..],
      queue[end..],
    )
    done += size
  }

  dropped + done
}

inline fn add_all(edit marked: Bits, actors: [u32]) {
  proved require has_no_repeats(actors) and every actor in actors { not marked.holds(actor) }
  claim marked.size() == (old marked).size() + actors.size
  claim every actor: u32 {
    marked.holds(actor) == ((old marked).holds(actor) or actors.has(actor))
  }

  for i, actor in actors {
    invariant marked.size() == (old marked).size() + i
    invariant every other: u32 {
      marked.holds(other) == ((old marked).holds(other) or actors[..i].has(other))
    }

    marked.add(actor)
  }
}

// Marks and queues the actors that one holder knows.
inline fn Findings.follow_one(edit self, holder: u32, known: Known, edit queue: List<u32>) {
  proved require @world.is_whole() and @has_fresh_notes() and @survivors.holds(holder)
  proved require is_all_known(known.links(), holder, @world)
  claim (old queue).is_prefix_of(queue) and @has_marked(queue[old queue.size..], [holder], old self)
  claim has_all_known_to(holder, @survivors, @world)

  known.each((at, link) => {
    invariant @has_marked(queue[old queue.size..], [holder], old self)
    invariant every i in 0..at { @survivors.holds(known.links()[i].actor) }

    if @survivors.add(link.actor) {
      prove @world.knows_in(holder, link.actor, link.place)
      queue.push(link.actor)
      @note(Lead { target: link.actor, holder, place: link.place })
    }
  })

  proof all_known_are_marked(known.links(), holder, @survivors, @world)
}

// Marks and queues the actors that a batch leads to.
inline fn Findings.follow_batch(
  edit self,
  edit batch: Batch,
  holders: ProofOnly<List<u32>>,
  edit queue: List<u32>,
) {
  proved require @world.is_whole() and @has_fresh_notes()
  proved require are_leads_of(batch.kept(), holders, @survivors, @world)
  claim (old queue).is_prefix_of(queue) and @has_marked(queue[old queue.size..], holders, old self)
  claim every holder in holders { has_all_known_to(holder, @survivors, @world) }

  count = keep_unmarked(edit batch.leads[..batch.count], edit @survivors)
  firsts = batch.leads[..count]
  prove every lead in firsts {
    holders.has(lead.holder) and @world.knows_in(lead.holder, lead.target, lead.place)
  }

  for i, lead in firsts {
    invariant queue == old queue + targets(firsts[..i])

    @links.prefetch(lead.target)
    queue.push(lead.target)
  }

  prove queue[old queue.size..] == targets(firsts)
  @note_all(firsts)
}

inline fn Findings.note_all(edit self, leads: [Lead]) {
  proved require has_no_repeats(targets(leads))
  proved require every lead in leads { not @woken_by_mail.holds(lead.target) }
  claim every lead in leads { @has_noted(lead) }
  claim every actor: u32 { targets(leads).has(actor) or @has_same_note(actor, old self) }

  for i, lead in leads {
    invariant every actor: u32 {
      targets(leads)[..i].has(actor) or @has_same_note(actor, old self)
    }

    @note(lead)
  }
}

inline fn Findings.note(edit self, lead: Lead) {
  @links[lead.target] = lead.holder
  if lead.place is :mailbox { @woken_by_mail.add(lead.target) }
}

// Replaces the leads with those of each holder.
fn Batch.read(edit self, graph: any Graph, holders: [u32], marked: Bits) {
  require holders.size <= batch_size
  spec world = graph.world()
  proved require graph.is_readable()
  proved require every holder in holders { world.has(holder) and marked.holds(holder) }
  claim are_leads_of(@kept(), holders, marked, world)

  // These are the positions of the holders that know more than their rows.
  var unusual = [u16(0); batch_size + 1], unusual_count = 0
  rows = graph.all_rows()
  for i, holder in holders {
    invariant are_all_unusual(unusual[..unusual_count], holders[..i], rows, world)

    rows.prefetch(holder)
    unusual[unusual_count] = u16(i)
    unusual_count += Int(not graph.fits_row(holder))
  }

  for depth in 0..prefetch_depth {
    for i in unusual[..unusual_count] { graph.prefetch_known(holders[i], depth) }
  }

  var start: Size = 0
  @count = 0
  for done, i in unusual[..unusual_count] {
    invariant start == if done == 0 { 0 } else { unusual[done - 1] + 1 }

    // Every holder before `start` has been read, one way or the other.
    invariant are_leads_of(@kept(), holders[..start], marked, world)

    @read_rows(rows, holders[start..i], marked, proof_only(holders[..start]), proof_only(world))
    graph.read_known(holders[i], edit @known)
    @read_all(holders[i], marked, proof_only(holders[..i]), proof_only(world))
    start = Int(i) + 1
  }

  @read_rows(rows, holders[start..], marked, proof_only(holders[..start]), proof_only(world))
}

// This and the next add leads after those of the holders that are `done`.
inline fn Batch.read_rows(
  edit self,
  rows: [Row],
  holders: [u32],
  marked: Bits,
  done: ProofOnly<List<u32>>,
  world: ProofOnly<World>,
) {
  proved require @count <= @leads.size and are_leads_of(@kept(), done, marked, world)
  proved require fit_rows(holders, rows, marked, world)
  claim @count <= @leads.size and are_leads_of(@kept(), done + holders, marked, world)

  @leads.grow_to(@count + 4 * holders.size, no_lead)
  @count += write_leads(rows, holders, marked.words, edit @leads[@count..])
  proof row_leads_are_leads(rows, holders, marked, world)
  proof reading_goes_on(old self, self, done, holders, marked, world)
}

// Adds the leads of the holder whose addresses are in `known`.
fn Batch.read_all(
  edit self,
  holder: u32,
  marked: Bits,
  done: ProofOnly<List<u32>>,
  world: ProofOnly<World>,
) {
  proved require @count <= @leads.size and are_leads_of(@kept(), done, marked, world)
  proved require marked.holds(holder) and is_all_known(@known.links(), holder, world)
  claim @count <= @leads.size and are_leads_of(@kept(), done + [holder], marked, world)

  @leads.grow_to(@count + 4 + @known.rest.size, no_lead)
  @known.each((at, link) => {
    invariant old @count <= @count <= @leads.size and @leads[..old @count] == (old self).kept()
    invariant @leads[old @count..@count]
      == unmarked_leads(@known.links()[..at], holder, marked.words)

    @leads[@count] = Lead { target: link.actor, holder, place: link.place }
    @count += Int(not marked.has(link.actor))
  })

  proof known_leads_are_leads(@known.links(), holder, marked, world)
  proof reading_goes_on(old self, self, done, [holder], marked, world)
}

// This and the next are `simd` only for the bit instructions that come with that.
simd fn write_leads(rows: [Row], holders: [u32], marked: [u64], edit leads: [Lead]) -> Size {
  claim result <= leads.size and leads[..result] == row_leads(rows, holders, marked)

  var count: Size = 0
  for holder in holders {
    count += write_row(rows[holder], holder, marked, edit leads[count..count + 4])
  }

  count
}

inline fn write_row(row: Row, holder: u32, marked: [u64], edit room: [Lead]) -> Size {
  claim result <= room.size and room[..result] == unmarked_leads(row_links(row), holder, marked)

  var kept: Size = 0
  for k in 0..4 {
    target = row[k]
    room[kept] = Lead { target, holder, place: :address_list }
    kept += Int((marked[target / 64] & (u64(1) << Int(target % 64))) == 0)
  }

  kept
}

// Marks the targets, and moves the leads that got there first to the front. Returns their number.
simd fn keep_unmarked(edit leads: [Lead], edit marked: Bits) -> Size {
  claim result <= leads.size and are_firsts(leads[..result], old leads, marked, old marked)

  var count: Size = 0
  for i in 0..leads.size {
    invariant count <= i and leads[i..] == (old leads)[i..]
    invariant are_firsts(leads[..count], (old leads)[..i], marked, old marked)

    lead = leads[i]
    spec (firsts, before) = (leads[..count], marked)
    leads[count] = lead
    count += Int(marked.add(lead.target))
    prove leads[..count] == if before.holds(lead.target) { firsts } else { firsts + [lead] }
  }

  count
}
