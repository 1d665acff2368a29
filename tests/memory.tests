// How much memory a System holds, wherever it keeps it.
import random
import sim
import ../actorgc { Address, System }
import ../test/holding { Holding }

// A copy needs room for all that the original holds, with hash tables that are just as large.
fn bytes_in(system: System<Int, Int>) -> Int {
  var copies = List<System<Int, Int>>()
  copies.reserve(1)
  sim.bytes_allocated(() => copies.push(copy system))
}

// None of these leaves an actor with more after the hundredth time than after the first.
type Habit = chat | chat_unfinished | meet | time | reroute | step
data Turn { habit: Habit, actor: Address, others: List<Address> }

fn Turn.play(self, edit system: System<Int, Int>) {
  if not (system.has(@actor) and @others.all(other => system.has(other))) { return }
  match @habit {
    :chat | :chat_unfinished => {
      system.send(@actor, 0, @others)
      _ = system.receive(@actor)
      if @habit is :chat { system.finish(@actor) }
    }
    :meet => {
      for other in @others { system.learn(@actor, other) }
      for other in @others { system.forget(@actor, other) }
    }
    :time => {
      system.start(@actor)
      system.stop(@actor)
    }
    :reroute => for message in system.quit(@actor) {
      system.send(@actor, message.body, message.addresses)
    }
    :step => _ = system.collect_step(1)
  }
}

// Plays the turns ten times, and then many more. Steps may get further meanwhile, but all their
// tables for so few actors take less than three bytes for each of those repeats.
fn expect_no_growth(edit system: System<Int, Int>, turns: [Turn]) {
  for _ in 0..10 {
    for turn in turns { turn.play(edit system) }
  }

  before = bytes_in(system)
  for _ in 0..1000 {
    for turn in turns { turn.play(edit system) }
  }

  expect bytes_in(system) - before < 3000
}

test "repeating calls takes no more memory, wherever a collection has got to" (seed: u64) {
  var system = System<Int, Int>.new(), rng = random.new(seed)
  actors = List.filled_by(10, number => system.spawn(number, faces_outside: number == 0))
  for actor in actors {
    if rng.chance(0.5) { system.learn(actor, actors[rng.below(10)]) }
    if rng.chance(0.5) { system.send(actor, 0, [actors[rng.below(10)]]) }
  }

  _ = system.collect_step(rng.below(80))
  turns = List.filled_by(1 + rng.below(4), _ => Turn {
    habit: Habit.all[rng.below(Habit.all.size)],
    actor: actors[rng.below(10)],
    others: List.filled_by(rng.below(16), _ => actors[rng.below(10)]),
  })

  expect_no_growth(edit system, turns)
}

test "steps that never catch up with an actor's mail take no more memory" {
  var system = System<Int, Int>.new()
  (actor, other) = (system.spawn(0), system.spawn(1))
  system.send(actor, 0, [other])
  turns = [Habit.chat, :step].map(habit => Turn { habit, actor, others: [other] })
  expect_no_growth(edit system, turns)
}

// Three rooms, and the users that they might know.
fn add_rooms(edit system: System<Int, Int>) -> (List<Address>, List<Address>) {
  actors = List.filled_by(3000, number => system.spawn(number, faces_outside: true))
  (copy actors[..3], copy actors[3..])
}

test "lists take memory in proportion to what they hold, whatever they once held" (seed: u64) {
  var system = System<Int, Int>.new(), rng = random.new(seed)
  (rooms, users) = add_rooms(edit system)
  system.collect()
  when_empty = bytes_in(system)
  for _ in 0..8 {
    room = rooms[rng.below(rooms.size)]
    for user in users[rng.below(users.size)..] { system.learn(room, user) }

    var known = system.address_list(room)
    rng.shuffle(edit known)
    for user in known[known.size >> rng.below(12)..] { system.forget(room, user) }

    held = rooms.sum(each => system.address_list(each).size)
    expect bytes_in(system) - when_empty < 10_000 + 150 * held
  }
}

// The allocator lets what's freed mount up, and then pauses to return it all at once. So the only
// memory that may leave is that of the messages that `quit` returns.
test "steps and quits give no memory back, wherever the addresses were" (seed: u64) {
  var system = System<Int, Int>.new(), rng = random.new(seed), returned = 0
  actors = List.filled_by(100, number => system.spawn(number))
  holdings = List.filled_by(1 + rng.below(3), _ => Holding.all[rng.below(3)])
  for actor in actors {
    for holding in holdings { holding.give(edit system, actor, actors[rng.below(100)..]) }
  }

  before = bytes_in(system)
  for actor in actors[rng.below(101)..] {
    returned += system.quit(actor).sum(message => 8 * message.addresses.size)
  }

  while not system.collect_step(1 + rng.below(500)).has_ended {}

  // A copy leaves out the entries that have been removed from shared tables.
  expect system.actor_count() == 0 and bytes_in(system) + returned > before - 64 * actors.size
}

test "steps give no memory back when they come between forgets" {
  var system = System<Int, Int>.new()
  actors = List.filled_by(200, number => system.spawn(number, faces_outside: true))
  for actor in actors { system.learn(actors[0], actor) }
  for actor in actors {
    system.forget(actors[0], actor)
    before = bytes_in(system)
    _ = system.collect_step(1)
    expect bytes_in(system) > before - 64
  }
}

// A step may still grow the hash tables of several lists, which this allows for.
test "a step allocates little, even if several long lists swell and shrink together" {
  var system = System<Int, Int>.new()
  (rooms, users) = add_rooms(edit system)

  // It takes two collections for the steps' own tables to grow.
  for _ in 0..2 { expect system.collect_step(1_000_000).has_ended }
  for is_swelling in [true, false] {
    for user in users {
      for room in rooms {
        if is_swelling { system.learn(room, user) } else { system.forget(room, user) }
      }

      expect sim.bytes_allocated(() => { _ = system.collect_step(1) }) < 32 * users.size
    }
  }
}

// The rooms have lists from the start, and small messages come between the large ones.
test "the room that's kept doesn't grow with how many long lists and messages have gone" (
  seed: u64,
) {
  var system = System<Int, Int>.new(), rng = random.new(seed)
  rooms = List.filled_by(100, number => system.spawn(number, faces_outside: true))
  for room in rooms { Holding.listed.give(edit system, room, rooms[..12]) }

  before = bytes_in(system)
  holding = Holding.all[rng.below(3)]
  for room in rooms[12..] {
    crowd = List.filled_by(500, number => system.spawn(number))
    holding.give(edit system, room, crowd[rng.below(100)..])
    for other in rooms[..12] { system.forget(room, other) }
    if rng.chance(0.3) { _ = system.quit(room) } else { system.set_faces_outside(room, false) }
    while not system.collect_step(1000).has_ended {}
    system.send(rooms[0], 0)
  }

  expect system.actor_count() == 12 and bytes_in(system) - before < 150_000
}
