// Compares the real search with the plain one, down to which reason each survivor is given.
import random
import ./plain_search
import ./worlds { Actor, analyze }

fn expect_plain_reasons(world: [Actor]) {
  verdict = analyze(world)
  expected = plain_search.reasons(world)
  for number, reason in expected {
    actor = u32(number)
    expect verdict.why(actor) == reason
    if reason is none { continue }
    expect verdict.explain(actor)
      == plain_search.explain(actor, each => expected[each] else panic("it didn't survive"))
  }
}

test "in every small world, the reasons are those of the plain search" {
  worlds.each_small_world(world => expect_plain_reasons(world))
}

test "in random worlds, the reasons are those of the plain search" (seed: u64) {
  expect_plain_reasons(worlds.random_world(seed, 10))
  expect_plain_reasons(worlds.random_world(seed, 120))
}

test "with long address lists and long messages, the reasons are those of the plain search" (
  seed: u64,
) {
  var world = worlds.random_world(seed, 120), rng = random.new(seed)
  actor_count = world.size
  for edit actor in world {
    if rng.chance(0.1) {
      actor.knows += worlds.random_addresses(edit rng, actor_count, 12)
    }

    if rng.chance(0.05) {
      actor.mail.push(worlds.random_addresses(edit rng, actor_count, 8))
    }
  }

  expect_plain_reasons(world)
}

// The search only takes its queue in batches once that's long, which needs a large, dense world.
test "in large worlds, the reasons are those of the plain search" (seed: u64) {
  var rng = random.new(seed)
  size = 600 + rng.below(600)
  first_stray = size - 60
  world = List.filled_by(size, number => {
    among = if number < first_stray { first_stray } else { size }
    most = if rng.chance(0.1) { 9 } else { 4 }
    Actor {
      knows: worlds.random_addresses(edit rng, among, most),
      mail: List.filled_by(if rng.chance(0.1) { 2 } else { 0 }, _ => {
        worlds.random_addresses(edit rng, among, 2)
      }),
      is_busy: rng.chance(0.1),
      faces_outside: rng.chance(0.02),
    }
  })

  expect_plain_reasons(world)
}
