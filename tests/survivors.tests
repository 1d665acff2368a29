import ../snapshot { Snapshot, SnapshotError }
import ./plain
import ./worlds { Actor, analyze }

fn garbage(world: [Actor]) -> List<u32> { analyze(world).garbage() }

const printer = Actor { faces_outside: true }

expect garbage([]) == []

test "an idle actor that nobody knows is collected, unless it faces the outside" {
  expect garbage([printer, Actor {}, Actor { knows: [0] }, Actor { knows: [3] }]) == [1, 2, 3]
}

test "whatever the outside can reach is kept" {
  expect garbage([Actor { knows: [1], faces_outside: true }, Actor { knows: [2] }, Actor {}]) == []
}

test "an actor that nobody knows is kept if it could still send something outside" {
  expect garbage([printer, Actor { knows: [0], is_busy: true }]) == []
  expect garbage([printer, Actor { knows: [0], mail: [[]] }]) == []
}

test "a busy clique with no way out is collected" {
  clique = [Actor { knows: [2], is_busy: true }, Actor { knows: [1], mail: [[1, 2]] }]
  expect garbage([printer] + clique) == [1, 2]
}

test "an idle actor is kept if it could be woken to pass a message on" {
  relays = [printer, Actor { knows: [0] }, Actor { knows: [1] }]
  expect garbage(relays + [Actor { knows: [2], is_busy: true }]) == []
  expect garbage(relays + [Actor { knows: [2] }]) == [1, 2, 3]
}

test "an address in a queued message is known to its recipient" {
  expect garbage([printer, Actor { mail: [[], [0]] }]) == []
  expect garbage([Actor { mail: [[1], [2]], faces_outside: true }, Actor {}, Actor {}]) == []
}

test "two busy actors can meet through an idle one that they both know" {
  reporter = Actor { knows: [0, 2], is_busy: true }
  expect garbage([printer, reporter, Actor {}, Actor { knows: [2], is_busy: true }]) == []
}

test "an actor that can never run doesn't join the two that it knows" {
  expect garbage([printer, Actor { knows: [0, 2] }, Actor { is_busy: true }]) == [1, 2]
}

test "an address of an actor that was never added is refused" {
  expect garbage([Actor { knows: [1] }]) fails :no_such_actor(1)
  expect garbage([Actor { mail: [[0xffff_ffff]] }]) fails :no_such_actor(0xffff_ffff)

  var snapshot = Snapshot.new()
  expect snapshot.add_message(0, []) fails :no_such_actor(0)
}

test "a refusal names the first unknown address in a list, or else the first in the mail" {
  expect garbage([Actor { mail: [[7]] }, Actor { knows: [0, 0, 0, 8, 9] }]) fails :no_such_actor(8)
  expect garbage([Actor { knows: [0, 0, 0, 0, 0, 9] }]) fails :no_such_actor(9)
  expect garbage([Actor { knows: [0, 0, 0, 6], mail: [[7]] }]) fails :no_such_actor(6)
  expect garbage([Actor { mail: [[0, 7], [8]] }]) fails :no_such_actor(7)
}

test "messages can be added in any order" {
  var snapshot = Snapshot.new()
  snapshot.add_actor([], :idle, faces_outside: true)
  snapshot.add_actor([], :idle)
  snapshot.add_message(0, [2])
  snapshot.add_message(1, [3])
  snapshot.add_message(0, [4])
  for _ in 2..=4 { snapshot.add_actor([], :idle) }
  expect snapshot.analyze().garbage() == [1, 3]
}

test "a snapshot can be added to and analyzed again, which changes no earlier verdict" {
  var snapshot = Snapshot.new()
  snapshot.add_actor([], :idle, faces_outside: true)
  snapshot.add_actor([0], :idle)
  first = snapshot.analyze()
  snapshot.add_message(1, [])
  second = snapshot.analyze()
  expect first.garbage() == [1] and second.garbage() == []

  refusal = SnapshotError.no_such_actor(7)
  expect snapshot.add_message(7, []) fails refusal
  expect "{refusal}" == "the snapshot has no actor 7"
}

fn expect_plain_answer(world: [Actor]) {
  verdict = analyze(world)
  expected = plain.garbage(world)
  expect verdict.garbage() == expected
  for number in 0..world.size {
    expect verdict.survives(u32(number)) != expected.has(u32(number))
  }
}

test "it agrees with the plain collector on every small world" {
  worlds.each_small_world(world => expect_plain_answer(world))
}

test "it agrees with the plain collector on random worlds" (seed: u64) {
  expect_plain_answer(worlds.random_world(seed, 10))
  expect_plain_answer(worlds.random_world(seed, 200))
}
