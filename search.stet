// The search for survivors.
//
// An actor is *wakeable* if it faces the outside, is busy, has mail, or is known to a wakeable one.
// No other actor can ever run. A wakeable actor can send its own address to anyone it knows, so an
// address lets messages pass in both directions. The survivors are therefore the wakeable actors
// that are joined to the outside by addresses among wakeable actors, whichever way those point.
//
// Following an address backward needs an index, which costs more than the rest. So ordinary marking
// goes first, and only the *strays* are indexed: the wakeable actors that it didn't reach.

part of snapshot

fn search(snapshot: Snapshot) -> Verdict {
  count = snapshot.actor_count()
  var wakeable = BitSet.of_words(List.filled(count.ceil_div(64), u64(0))), queue = List<u32>()
  queue.reserve(count)

  wake(snapshot, status => status is :faces_outside, edit wakeable, edit queue)
  var survivors = copy wakeable

  wake(snapshot, status => status is not :dormant, edit wakeable, edit queue)
  var strays = wakeable
  strays.remove_all(survivors)

  rescue(snapshot, strays, edit survivors, edit queue)
  Verdict { actor_count: count, survivors }
}

// Adds to `wakeable` each actor whose status passes `is_start`, and all that those could wake.
fn wake(
  snapshot: Snapshot,
  is_start: fn(Status) -> Bool,
  edit wakeable: BitSet,
  edit queue: List<u32>,
) {
  queue.clear()
  for actor, status in snapshot.statuses {
    if is_start(status) and wakeable.add(actor) { queue.push(u32(actor)) }
  }

  var done = 0
  while done < queue.size {
    holder = queue[done]
    snapshot.each_known(holder, target => if wakeable.add(target) { queue.push(target) })
    done += 1
  }
}

// Adds to `survivors` the strays that are joined to them. No survivor knows a stray to begin with,
// so the search starts from the strays that know a survivor.
fn rescue(snapshot: Snapshot, take strays: BitSet, edit survivors: BitSet, edit queue: List<u32>) {
  queue.clear()
  strays.each_in(0, snapshot.actor_count(), stray => {
    var knows_survivor = false
    snapshot.each_known(u32(stray), target => if survivors.has(target) { knows_survivor = true })
    if knows_survivor { queue.push(u32(stray)) }
  })

  if queue.is_empty() { return }
  for stray in queue { survivors.add(stray) }
  strays.remove_all(survivors)

  index = HolderIndex.of(snapshot, strays)
  var done = 0
  while done < queue.size {
    survivor = queue[done]
    snapshot.each_known(survivor, target => if survivors.add(target) { queue.push(target) })
    for holder in index.holders_of(survivor) {
      if survivors.add(holder) { queue.push(holder) }
    }

    done += 1
  }
}

// For each actor, those among some set of actors that have its address.
type HolderIndex { starts: List<Size>, holders: List<u32> }

// This is a counting sort of the addresses, by the actor that each one names.
fn HolderIndex.of(snapshot: Snapshot, among: BitSet) -> HolderIndex {
  count = snapshot.actor_count()
  var starts = List<Size>.filled(count + 1, 0)
  among.each_in(0, count, holder => snapshot.each_known(u32(holder), target => starts[target] += 1))

  // Each entry becomes the end of its group, and moves back to the start as the group is filled.
  for actor in 1..=count { starts[actor] += starts[actor - 1] }

  var holders = List.filled(starts[count], u32(0))
  among.each_in(0, count, holder => snapshot.each_known(u32(holder), target => {
    starts[target] -= 1
    holders[starts[target]] = u32(holder)
  }))

  HolderIndex { starts, holders }
}

fn HolderIndex.holders_of(self, actor: u32) -> [u32] {
  @holders[@starts[actor]..@starts[Int(actor) + 1]]
}
