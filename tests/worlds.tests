// A plain description of some actors, and ways to make many of them.
import random
import ../snapshot { Snapshot, Verdict }

pub data Actor {
  knows: List<u32> = [],
  mail: List<List<u32>> = [],  // The addresses in each queued message.
  is_busy: Bool = false,
  faces_outside: Bool = false,
}

pub fn analyze(world: [Actor]) -> Verdict {
  var snapshot = Snapshot.new()
  for actor in world {
    snapshot.add_actor(actor.knows, if actor.is_busy { :busy } else { :idle }, actor.faces_outside)
  }

  for number, actor in world {
    for addresses in actor.mail { snapshot.add_message(u32(number), addresses) }
  }

  snapshot.analyze()
}

// Calls `check` with every world of three actors, in which each has one of the four statuses, and
// knows any of the other two. One that has mail knows them only through it.
pub fn each_small_world<E>(check: fn([Actor]) fails E) fails E {
  for code in 0..1 << 12 {
    check(List.filled_by(3, number => {
      bits = code >> (4 * number)
      known = [1, 2].filter(step => (bits & step) != 0).map(step => u32((number + step) % 3))
      match (bits >> 2) & 3 {
        0 => Actor { knows: known }
        1 => Actor { mail: [known] }
        2 => Actor { knows: known, is_busy: true }
        else => Actor { knows: known, faces_outside: true }
      }
    }))
  }
}

// Addresses are kept sparse, since in a dense world nearly every actor survives.
pub fn random_world(seed: u64, max_size: Size) -> List<Actor> {
  var rng = random.new(seed)
  size = 1 + rng.below(max_size)
  max_known = 1 + rng.below(3)
  liveliness = 0.4 * rng.float()
  List.filled_by(size, _ => Actor {
    knows: random_addresses(edit rng, size, max_known),
    mail: List.filled_by(if rng.chance(liveliness) { 1 + rng.below(2) } else { 0 }, _ => {
      random_addresses(edit rng, size, max_known)
    }),
    is_busy: rng.chance(liveliness),
    faces_outside: rng.below(size) == 0,
  })
}

pub fn random_addresses(edit rng: random.Rng, size: Size, most: Size) -> List<u32> {
  List.filled_by(rng.below(most + 1), _ => u32(rng.below(size)))
}
