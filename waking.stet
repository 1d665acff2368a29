// Ordinary marking, breadth first, which is where a collection spends most of its time.
//
// Nearly every read of an actor misses the cache, and nearly every test of a mark could go either
// way. So a long queue is taken in batches. One loop reads a batch's addresses, which it can load
// well ahead, and another marks them. Neither has a branch that depends on a mark. The actors are
// still found in the order that they would be one at a time.

part of search

const batch_size = 256
const smallest_batch = 16

// An address for the search to follow.
type Lead { target: u32, holder: u32, place: Place }

const no_lead = Lead { target: 0, holder: 0, place: :address_list }

// The addresses of some actors, less those whose targets were already marked. Only the first
// `count` mean anything, so a loop can write every address after those, and keep one by counting
// it.
type Batch { leads: List<Lead> = [], count: Size = 0, known: Known = Known {} }

// Marks the actors in `queue` as survivors, and all that those could wake, and notes their wakers.
// Returns how many it marked.
fn Findings.wake(edit self, graph: any Graph, take queue: List<u32>) -> Size {
  for actor in queue { @survivors.add(actor) }

  var batch = Batch {}, known = Known {}, done: Size = 0, dropped: Size = 0
  while done < queue.size {
    // The queue sheds its front once that's most of it, so it never has to hold every actor.
    if done >= 16 * batch_size and done >= queue.size / 2 {
      queue.remove_range(0, done)
      (done, dropped) = (0, dropped + done)
    }

    if queue.size - done < smallest_batch {
      holder = queue[done]
      graph.read_known(holder, edit known)
      known.each((_, link) => if @survivors.add(link.actor) {
        queue.push(link.actor)
        @note(Lead { target: link.actor, holder, place: link.place })
      })

      done += 1
      continue
    }

    size = min(batch_size, queue.size - done)
    batch.count = 0
    batch.read(graph, queue[done..done + size], @survivors)
    count = keep_unmarked(edit batch.leads[..batch.count], edit @survivors)
    for lead in batch.leads[..count] {
      @links.prefetch(lead.target)
      queue.push(lead.target)
    }

    for lead in batch.leads[..count] { @note(lead) }

    done += size
  }

  dropped + done
}

inline fn Findings.note(edit self, lead: Lead) {
  @links[lead.target] = lead.holder
  if lead.place is :mailbox { @woken_by_mail.add(lead.target) }
}

// Adds the leads of each holder.
fn Batch.read(edit self, graph: any Graph, holders: [u32], marked: Bits) {
  require holders.size <= batch_size

  // These are the positions of the holders that know more than their rows.
  var unusual = [u16(0); batch_size + 1], unusual_count = 0
  rows = graph.all_rows()
  for i, holder in holders {
    rows.prefetch(holder)
    unusual[unusual_count] = u16(i)
    unusual_count += Int(not graph.fits_row(holder))
  }

  for depth in 0..prefetch_depth {
    for i in unusual[..unusual_count] { graph.prefetch_known(holders[i], depth) }
  }

  var start: Size = 0
  for i in unusual[..unusual_count] {
    @read_rows(rows, holders[start..i], marked)
    @read_all(graph, holders[i], marked)
    start = Int(i) + 1
  }

  @read_rows(rows, holders[start..], marked)
}

inline fn Batch.read_rows(edit self, rows: [Row], holders: [u32], marked: Bits) {
  @leads.grow_to(@count + 4 * holders.size, no_lead)
  @count += write_leads(rows, holders, marked.words, edit @leads[@count..])
}

// This and the next are `simd` only for the bit instructions that come with that.
simd fn write_leads(rows: [Row], holders: [u32], marked: [u64], edit leads: [Lead]) -> Size {
  var count: Size = 0
  for holder in holders {
    row = rows[holder]
    edit room = leads[count..count + 4]
    var kept = 0
    for k in 0..4 {
      target = row[k]
      room[kept] = Lead { target, holder, place: :address_list }
      kept += Int((marked[target / 64] & (u64(1) << Int(target % 64))) == 0)
    }

    count += kept
  }

  count
}

fn Batch.read_all(edit self, graph: any Graph, holder: u32, marked: Bits) {
  graph.read_known(holder, edit @known)
  @leads.grow_to(@count + 4 + @known.rest.size, no_lead)
  @known.each((_, link) => {
    @leads[@count] = Lead { target: link.actor, holder, place: link.place }
    @count += Int(not marked.has(link.actor))
  })
}

// Marks the targets, and moves the leads that got there first to the front. Returns their number.
simd fn keep_unmarked(edit leads: [Lead], edit marked: Bits) -> Size {
  var count: Size = 0
  for i in 0..leads.size {
    lead = leads[i]
    leads[count] = lead
    count += Int(marked.add(lead.target))
  }

  count
}
