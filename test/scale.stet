// Times the collector on large systems of several shapes, and checks how many actors it frees. Its
// argument is the number of actors. A collector that isn't close to linear would take hours on some
// of these, so it also fails if a collection takes far longer than it should.
import actorgc { Address, System, SystemError }
import random
import actorgc/snapshot { Snapshot }
import ./checks { Mismatch, check }
import ./timing { best_times, longest, step_budget, time_each_step }

const default_size = 1_000_000
const slowest_per_actor = 50us
const slowest_step = 1ms  // This is for each million actors, since a step may free a list of them.
const slowest_quit = 500ms  // This is for each million messages and addresses.
const slowest_small_quit = 100us
const slowest_hovering = 500ms

// Actor 0 faces the outside, and the others are as follows.
type Shape =
  | known_web  // Each knows the next and three at random, so the outside reaches all of them.
  | stray_web  // The same, but they're busy, and only the last one knows actor 0, which knows none.
  | relay      // Each knows the next. The first is busy, and the last knows actor 0.
  | zigzag     // Every other one is busy, and knows both of its neighbors.
  | hub        // Actor 0 knows them all.
  | backlog    // Actor 0 has a message about each of them.
  | cliques    // They form busy groups of four, which are all garbage.

// Each number in `mail` is the one address in a queued message.
data Plan { knows: List<u32>, is_busy: Bool, mail: List<u32> = [] }

fn Shape.plan(self, number: Int, size: Int, edit rng: random.Rng) -> Plan {
  next = u32((number + 1) % size)
  if number == 0 {
    everyone = List.filled_by(size, other => u32(other))
    knows: List<u32> = match self {
      :known_web => [next]
      :hub => everyone
      :backlog => return Plan { knows: [], is_busy: false, mail: everyone }
      :stray_web | :relay | :zigzag | :cliques => []
    }

    return Plan { knows, is_busy: false }
  }

  match self {
    :known_web | :stray_web => Plan {
      knows: List.filled_by(4, i => if i == 0 { next } else { u32(1 + rng.below(size - 1)) }),
      is_busy: self is :stray_web,
    }
    :relay => Plan { knows: [next], is_busy: number == 1 }
    :zigzag if number % 2 == 1 => Plan {
      knows: [u32(number - 1), u32(min(number + 1, size - 1))],
      is_busy: true,
    }
    :zigzag | :hub | :backlog => Plan { knows: [], is_busy: false }
    :cliques => {
      first = number - (number - 1) % 4
      Plan { knows: List.filled_by(4, i => u32(min(first + i, size - 1))), is_busy: true }
    }
  }
}

fn Shape.garbage_count(self, size: Int) -> Int {
  if self is :cliques { size - 1 } else { 0 }
}

// Returns how long the work took, as a column of the table.
fn timed(size: Int, work: fn() fails Mismatch) -> Text {
  start = Clock.monotonic()
  work()
  elapsed = Clock.monotonic() - start
  check(elapsed < 1s + slowest_per_actor * size, "that took {elapsed}")
  "{elapsed.ms()} ms".pad_start(12)
}

fn time_snapshot(shape: Shape, size: Int) -> Text {
  var snapshot = Snapshot.new(), rng = random.new(1)
  for number in 0..size {
    plan = shape.plan(number, size, edit rng)
    snapshot.add_actor(plan.knows, if plan.is_busy { :busy } else { :idle }, number == 0)
    for target in plan.mail { snapshot.add_message(u32(number), [target]) }
  }

  timed(size, () => {
    verdict = snapshot.analyze() catch e { fail Mismatch { what: "{e}" } }
    check(verdict.garbage().size == shape.garbage_count(size), "the wrong actors are garbage")
  })
}

fn Shape.fill(self, edit system: System<Int, Int>, size: Int) {
  var rng = random.new(1)
  addresses = List.filled_by(size, number => system.spawn(number, number == 0))
  for number, address in addresses {
    plan = @plan(number, size, edit rng)
    for target in plan.knows { system.learn(address, addresses[target]) }
    for target in plan.mail { system.send(address, 0, [addresses[target]]) }
    if plan.is_busy { system.start(address) }
  }
}

// Returns the time to collect, and then to explain the last actor.
fn time_system(shape: Shape, size: Int) -> Text {
  var system = System<Int, Int>.new()
  shape.fill(edit system, size)
  last = system.addresses()[size - 1]
  collecting = timed(size, () => {
    check(system.collect().size == shape.garbage_count(size), "the wrong actors were freed")
  })

  explaining = timed(size, () => {
    is_explained = system.explain(last) is not none
    check(is_explained == (shape.garbage_count(size) == 0), "an explanation is missing or extra")
  })

  collecting + explaining
}

// Actor 0 knows a crowd, and has as many messages queued, one of which mentions them all. It has
// received another like it. A hoarder, which nobody knows, has as many that mention nobody.
fn fill_hoard(edit system: System<Int, Int>, size: Int, faces_outside: Bool) {
  (screen, hoarder) = (system.spawn(0, faces_outside), system.spawn(1))
  crowd = List.filled_by(size, number => system.spawn(2 + number))
  for _ in 0..2 { system.send(screen, 0, crowd) }
  _ = system.receive(screen)
  for member in crowd {
    system.learn(screen, member)
    system.send(screen, 0)
    system.send(hoarder, 0)
  }
}

// Prints a row for a system's first collection in steps, in which its tables have to grow. Then it
// fills and collects the system twice more, and checks each step by the better of its two times.
fn time_steps(
  name: Str,
  size: Int,
  garbage_count: Int,
  fill: fn(edit System<Int, Int>) fails SystemError,
) {
  var system = System<Int, Int>.new(), tries = List<List<Duration>>()
  for _ in 0..3 {
    fill(edit system)
    steps = time_each_step(edit system)
    check(steps.freed.size == garbage_count, "the wrong actors were freed in steps")
    tries.push(steps.times)
    for actor in system.addresses() { system.set_faces_outside(actor, false) }
    system.collect()
  }

  var total = 0s
  for time in tries[0] { total += time }
  once_grown = longest(best_times(tries[1..]))
  columns = [
    "{tries[0].size}",
    "{total.ms()} ms",
    "{longest(tries[0]).micros()} us",
    "{once_grown.micros()} us",
  ]
  Console.print(name.pad_end(10) + columns.map(column => column.pad_start(12)).join(""))
  check(once_grown < slowest_step * size.ceil_div(default_size), "a step took {once_grown}")
  check(tries[0].size <= 1 + 20 * size / step_budget, "that took {tries[0].size} steps")
}

// What a system has been through, before it's left with one actor that has no mail.
type Past =
  | crowd         // There were many others.
  | long_list     // It knew many others, and has forgotten them.
  | full_mailbox  // It had many messages queued at once.
  | busy_spell    // It has received many messages about itself, and never finished.
  | timers        // It has stopped many timers, and many others were freed with two running.

fn Past.lone_survivor(self, size: Int) -> System<Int, Int> {
  var system = System<Int, Int>.new()
  survivor = system.spawn(0, faces_outside: true)
  match self {
    :crowd => for number in 0..size { _ = system.spawn(number) }
    :long_list => {
      for number in 0..size { system.learn(survivor, system.spawn(number)) }
      for other in system.address_list(survivor) { system.forget(survivor, other) }
    }
    :full_mailbox => {
      for number in 0..size { system.send(survivor, number, [survivor]) }
      while system.receive(survivor) is not none { system.finish(survivor) }
    }
    :busy_spell => for number in 0..size {
      system.send(survivor, number, [survivor])
      _ = system.receive(survivor)
    }
    :timers => {
      for number in 0..size {
        other = system.spawn(number)
        for actor in [survivor, other, other] { system.start(actor) }
      }

      for _ in 0..size { system.stop(survivor) }
      check(not system.is_busy(survivor), "an actor is busy after its last stop")
    }
  }

  system.collect()
  system
}

fn time_collections(take system: System<Int, Int>, count: Int, limit: Duration) -> Duration {
  start = Clock.monotonic()
  for done in 0..count {
    check(system.collect().is_empty() and system.actor_count() == 1, "there isn't one survivor")
    if done % 1024 == 0 and Clock.monotonic() - start > limit {
      fail Mismatch { what: "only {done} collections of one actor were done in {limit}" }
    }
  }

  Clock.monotonic() - start
}

// Collections mustn't pay for the past. Clearing just a bit for each of a million slots makes them
// hundreds of times slower.
fn time_after(past: Past, size: Int) -> Duration {
  without_past = time_collections(past.lone_survivor(1), size, 1s + slowest_per_actor * size)
  time_collections(past.lone_survivor(size), size, 1s + without_past * 10)
}

// Nor must the past add to the budget that a collection in steps needs.
fn check_budget_after(past: Past, size: Int) {
  var system = past.lone_survivor(size)
  for _ in 0..3 {
    check(system.collect_step(20).has_ended, "one actor needed a large budget")
  }
}

// Conn knows `size` idle actors, and has as many starts and messages. Returns how long it takes to
// quit.
fn time_large_quit(size: Int) -> Duration {
  var system = System<Int, Int>.new()
  (screen, conn) = (system.spawn(0, faces_outside: true), system.spawn(1, faces_outside: true))
  for number in 0..size {
    system.learn(conn, system.spawn(2 + number))
    system.start(conn)
    system.send(conn, number)
  }

  start = Clock.monotonic()
  mail = system.quit(conn)
  elapsed = Clock.monotonic() - start
  check(elapsed < slowest_quit * size.ceil_div(default_size), "quitting took {elapsed}")
  bodies = mail.map(message => message.body)
  check(bodies == List.filled_by(size, number => number), "the wrong messages came back")
  check(system.collect().size == size + 1, "the wrong actors were freed after a quit")
  check(system.addresses() == [screen], "the wrong actors are left after a quit")
  elapsed
}

// Quitting mustn't pay for other actors, or for starts. In a crowd that all have mail, a few have
// one address and `size` starts. Returns the best time for one of those to quit, since the machine
// may hold up any one.
fn time_small_quit(size: Int) -> Duration {
  var system = System<Int, Int>.new(), best = 1s
  crowd = List.filled_by(size, number => system.spawn(number, faces_outside: true))
  for member in crowd { system.send(member, 0, [member]) }
  for conn in crowd.first_items(5) {
    system.learn(conn, crowd[size - 1])
    for _ in 0..size { system.start(conn) }

    start = Clock.monotonic()
    mail = system.quit(conn)
    best = min(best, Clock.monotonic() - start)
    check(mail.size == 1 and not system.is_busy(conn), "an actor didn't quit")
  }

  check(best < slowest_small_quit, "quitting with one message took {best}")
  best
}

// Nor must it pay for another actor's address list to grow. Conn holds nothing, and quits each time
// that Hub has learned an address. Returns the longest that any of those took at its best.
fn time_quit_beside_hub(size: Int) -> Duration {
  rounds = List.filled_by(3, _ => {
    var system = System<Int, Int>.new()
    (hub, conn) = (system.spawn(0, faces_outside: true), system.spawn(1))
    List.filled_by(size, _ => {
      system.learn(hub, system.spawn(2))

      start = Clock.monotonic()
      _ = system.quit(conn)
      Clock.monotonic() - start
    })
  })

  worst = longest(best_times(rounds))
  check(worst < slowest_small_quit, "quitting beside a growing list took {worst}")
  worst
}

// A list mustn't be resized again and again at any one length. A room that has come down from
// `most` users to `kept` learns and forgets one more a million times.
fn time_hovering(kept: Int, most: Int) -> Duration {
  var system = System<Int, Int>.new()
  (room, visitor) = (system.spawn(0, faces_outside: true), system.spawn(1))
  users = List.filled_by(most, number => system.spawn(2 + number))
  for user in users { system.learn(room, user) }
  for user in users[kept..] { system.forget(room, user) }

  start = Clock.monotonic()
  for _ in 0..1_000_000 {
    system.learn(room, visitor)
    system.forget(room, visitor)
  }

  elapsed = Clock.monotonic() - start
  check(elapsed < slowest_hovering, "learning and forgetting beside {kept} took {elapsed}")
  check(system.address_list(room) == users[..kept], "a room's list has changed")
  elapsed
}

fn time_hovering_at_edges() -> Duration {
  var worst = 0s
  for kept in List.filled_by(41, i => i) + List.filled_by(16, i => 65_530 + i) {
    for most in [kept, 300_000] { worst = max(worst, time_hovering(kept, most)) }
  }

  worst
}

fn main() {
  size = match Env.args() {
    [] => default_size
    [arg] if arg.to_int() is some(count) and 2 <= count <= 1 << 32 => count
    else => fail Mismatch { what: "usage: scale [ACTORS], with 2 to 2^32 actors" }
  }

  Console.print("{size.with_commas()} actors")
  Console.print("shape          analyze     collect     explain")
  for shape in Shape.all {
    Console.print("{shape.name.pad_end(10)}{time_snapshot(shape, size)}{time_system(shape, size)}")
  }

  Console.print("in steps         steps       total     longest  once grown")
  for shape in Shape.all {
    time_steps(shape.name, size, shape.garbage_count(size), system => shape.fill(edit system, size))
  }

  time_steps("hoard", size, 1, system => fill_hoard(edit system, size, faces_outside: true))
  time_steps(
    "lost_hoard",
    size,
    size + 2,
    system => fill_hoard(edit system, size, faces_outside: false),
  )
  for past in Past.all { check_budget_after(past, size) }

  Console.print("quitting with as many starts, and")
  Console.print("as many messages and addresses  {time_large_quit(size).ms()} ms")
  Console.print("one message and one address     {time_small_quit(size).micros()} us")
  Console.print("quitting beside a growing list  {time_quit_beside_hub(size).micros()} us")

  Console.print("a million learns and forgets    {time_hovering_at_edges().ms()} ms")

  Console.print("as many collections of one survivor, after a")
  for past in Past.all {
    Console.print("{past.name.pad_end(14)}{time_after(past, size).ms()} ms")
  }
}
