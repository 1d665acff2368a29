// How a Snapshot's tables stand for what has been described. Only claims use these.

part of snapshot

spec fn new_profile(addresses: [u32], activity: Activity, faces_outside: Bool) -> Profile {
  Profile { exists: true, faces_outside, is_busy: activity is :busy, listed: addresses }
}

spec fn with_mail(world: World, recipient: u32, addresses: [u32]) -> World {
  profile = world.actors.get(recipient) else return world
  mailed = profile.mailed + addresses
  world.with_actor(recipient, Profile { ..profile, has_mail: true, mailed })
}

spec fn greatest(row: Row) -> Int { max(max(row[0], row[1]), max(row[2], row[3])) }

spec fn are_in_bounds(annexes: [Annex], listed: [u32], mailed: [Mailed]) -> Bool {
  annexes.last() == Annex { first_listed: listed.size }
    and (every annex in annexes {
      annex.first_listed <= listed.size and annex.last_mailed <= mailed.size
    })
    and lead_backward(mailed)
}

spec fn lead_backward(mailed: [Mailed]) -> Bool {
  every i, each in mailed { each.previous <= i }
}

spec fn have_own_annexes(rows: [Row], has_annex: Bits, annex_count: Int) -> Bool {
  every actor: u32 {
    if has_annex.holds(actor) {
      actor < rows.size and rows[actor][3] < annex_count and every other: u32 {
        if other < actor and has_annex.holds(other) { rows[other][3] != rows[actor][3] }
      }
    }
  }
}

// Whether the tables have just an actor's addresses. A row may also have the actor's own.
spec fn is_stored(
  profile: Profile,
  actor: u32,
  row: Row,
  has_annex: Bits,
  annexes: [Annex],
  listed: [u32],
  mailed: [Mailed],
) -> Bool {
  if not has_annex.holds(actor) {
    return profile.mailed.is_empty() and is_list_of(actor, row, profile)
  }

  annex = annexes.get(row[3]) else return false
  next = annexes.get(row[3] + 1) else return false
  annex.first_listed <= next.first_listed <= listed.size
    and is_list_of(actor, row[..3] + listed[annex.first_listed..next.first_listed], profile)
    and every target: u32 {
      chain(mailed, annex.last_mailed).has(target) == profile.mailed.has(target)
    }
}

spec fn is_list_of(actor: u32, list: [u32], profile: Profile) -> Bool {
  every target: u32 {
    target == actor or list.has(target) == profile.listed.has(target)
  }
}

// The addresses in a linked list.
spec fn chain(mailed: [Mailed], link: Int) -> [u32] {
  decreases link
  claim every target in result {
    any each in mailed { each.target == target }
  }

  last = mailed.get(link - 1) else return []
  [last.target] + chain(mailed, min(last.previous, link - 1))
}

proof fn chains_stay(before: [Mailed], after: [Mailed]) {
  require before.is_prefix_of(after)
  claim every link in 0..=before.size { chain(after, link) == chain(before, link) }
}
