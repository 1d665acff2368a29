// The search for survivors.
//
// An actor is *wakeable* if it faces the outside, is busy, has mail, or is known to a wakeable one.
// No other actor can ever run. A wakeable actor can send its own address to anyone it knows, so an
// address lets messages pass in both directions. The survivors are therefore the wakeable actors
// that are joined to the outside by addresses among wakeable actors, whichever way those point.
//
// Following an address backward needs an index, which costs more than the rest. So ordinary marking
// goes first, and only the *strays* are indexed: the wakeable actors that it didn't reach.

part of snapshot

// Visiting an actor reads its row and then its addresses, and each read is likely to miss the
// cache. So the row is fetched `far_ahead` in the queue, and the addresses `near_ahead`, once it
// has come.
const far_ahead = 16
const near_ahead = 8

// Whether the search followed an address from its holder to the actor that it names, or back.
type Direction = forward | backward

// How the search came to an actor: `waker` made it wakeable, and `contact` made it a survivor.
// It's a flat Reason, so that marking an actor writes just twelve bytes, in one place.
type Trail {
  waker: u32 = 0,
  contact: u32 = 0,
  waker_place: Place = :address_list,
  contact_place: Place = :address_list,
  direction: Direction = :forward,
}

// A breadth-first search. Each pass starts with an empty queue, and keeps the earlier ones' marks.
type Search { marked: BitSet, queue: List<u32>, trails: List<Trail> }

fn search(snapshot: Snapshot) -> Verdict {
  count = snapshot.actor_count()
  var search = Search {
    marked: BitSet.of_words(List.filled(count.ceil_div(64), u64(0))),
    queue: [],
    trails: List.filled(count, Trail {}),
  }

  search.queue.reserve(count)
  search.wake(snapshot, status => status is :faces_outside)
  known_outside = copy search.marked

  search.wake(snapshot, status => status is not :dormant)
  var strays = replace(edit search.marked, known_outside)
  strays.remove_all(search.marked)

  search.rescue(snapshot, strays)
  Verdict {
    actor_count: count,
    survivors: take search.marked,
    statuses: snapshot.statuses,
    trails: take search.trails,
  }
}

// Marks each actor whose status passes `is_start`, and all that those could wake.
fn Search.wake(edit self, snapshot: Snapshot, is_start: fn(Status) -> Bool) {
  @queue.clear()
  for actor, status in snapshot.statuses {
    if is_start(status) and @marked.add(actor) { @queue.push(u32(actor)) }
  }

  var done = 0
  while done < @queue.size {
    snapshot.prefetch(@queue[done..])
    holder = @queue[done]
    snapshot.each_known(holder, (target, place) => if @marked.add(target) {
      @queue.push(target)
      @trails[target] = Trail {
        waker: holder,
        contact: holder,
        waker_place: place,
        contact_place: place,
      }
    })

    done += 1
  }
}

// Given that the marked actors are survivors, marks the strays that are joined to them. No marked
// actor knows a stray to begin with, so this starts from the strays that know a marked one.
fn Search.rescue(edit self, snapshot: Snapshot, take strays: BitSet) {
  @queue.clear()
  strays.each_in(0, snapshot.actor_count(), stray => {
    var found: Link? = none
    snapshot.each_known(u32(stray), (target, place) => {
      if found is none and @marked.has(target) { found = Link { actor: target, place } }
    })

    if found is some(link) { @join(u32(stray), link, :backward) }
  })

  if @queue.is_empty() { return }

  // These weren't marked as they were found, or one could be explained by a long chain of others.
  for stray in @queue { @marked.add(stray) }
  strays.remove_all(@marked)

  index = HolderIndex.of(snapshot, strays)
  var done = 0
  while done < @queue.size {
    snapshot.prefetch(@queue[done..])
    index.prefetch(@queue[done..])
    survivor = @queue[done]
    snapshot.each_known(survivor, (target, place) => {
      if @marked.add(target) { @join(target, Link { actor: survivor, place }, :forward) }
    })

    for holder in index.holders_of(survivor) {
      if @marked.add(holder.actor) {
        @join(holder.actor, Link { actor: survivor, place: holder.place }, :backward)
      }
    }

    done += 1
  }
}

inline fn Snapshot.prefetch(self, upcoming: [u32]) {
  if upcoming.size <= far_ahead { return }
  @rows.prefetch(upcoming[far_ahead])
  row = @rows[upcoming[near_ahead]]
  @listed.prefetch(row.first_listed)
  @mailed.prefetch(row.last_mailed - 1)
}

// Queues a stray that has turned out to survive, and records which survivor it's joined to.
inline fn Search.join(edit self, stray: u32, survivor: Link, direction: Direction) {
  @queue.push(stray)
  edit trail = @trails[stray]
  trail.contact = survivor.actor
  trail.contact_place = survivor.place
  trail.direction = direction
}

// The actor at one end of an address, and where the holder keeps that address.
type Link { actor: u32, place: Place }

// For each actor, those among some set of actors that have its address.
type HolderIndex { starts: List<Size>, holders: List<Link> }

// This is a counting sort of the addresses, by the actor that each one names.
fn HolderIndex.of(snapshot: Snapshot, among: BitSet) -> HolderIndex {
  count = snapshot.actor_count()
  var starts = List<Size>.filled(count + 1, 0)
  among.each_in(0, count, holder => {
    snapshot.each_known(u32(holder), (target, _) => starts[target] += 1)
  })

  // Each entry becomes the end of its group, and moves back to the start as the group is filled.
  for actor in 1..=count { starts[actor] += starts[actor - 1] }

  var holders = List.filled(starts[count], Link { actor: 0, place: :address_list })
  among.each_in(0, count, holder => snapshot.each_known(u32(holder), (target, place) => {
    starts[target] -= 1
    holders[starts[target]] = Link { actor: u32(holder), place }
  }))

  HolderIndex { starts, holders }
}

fn HolderIndex.holders_of(self, actor: u32) -> [Link] {
  @holders[@starts[actor]..@starts[Int(actor) + 1]]
}

inline fn HolderIndex.prefetch(self, upcoming: [u32]) {
  if upcoming.size <= far_ahead { return }
  @starts.prefetch(upcoming[far_ahead])
  @holders.prefetch(@starts[upcoming[near_ahead]])
}
