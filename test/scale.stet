// Times collections of large systems of several shapes, in full and in steps, and checks how many
// actors they free. Its argument is the number of actors. A collector that isn't close to linear
// would take hours on some of these, so it also fails if a collection or a step takes too long.
import actorgc { System, SystemError }
import random
import actorgc/snapshot { Snapshot }
import ./checks { Mismatch, check }
import ./timing {
  best_times, default_size, longest, size_argument, slowest_per_actor, step_budget, time_each_step,
}

const slowest_step = 1ms  // This is for each million actors, since a step may free a list of them.

// Actor 0 faces the outside, and the others are as follows.
type Shape =
  | known_web  // Each knows the next and three at random, so the outside reaches all of them.
  | stray_web  // The same, but they're busy, and only the last one knows actor 0, which knows none.
  | relay      // Each knows the next. The first is busy, and the last knows actor 0.
  | zigzag     // Every other one is busy, and knows both of its neighbors.
  | hub        // Actor 0 knows them all.
  | backlog    // Actor 0 has a message about each of them.
  | cliques    // They form busy groups of four, which are all garbage.

// Each number in `mail` is the one address in a queued message.
data Plan { knows: List<u32>, is_busy: Bool, mail: List<u32> = [] }

fn Shape.plan(self, number: Int, size: Int, edit rng: random.Rng) -> Plan {
  next = u32((number + 1) % size)
  if number == 0 {
    everyone = List.filled_by(size, other => u32(other))
    knows: List<u32> = match self {
      :known_web => [next]
      :hub => everyone
      :backlog => return Plan { knows: [], is_busy: false, mail: everyone }
      :stray_web | :relay | :zigzag | :cliques => []
    }

    return Plan { knows, is_busy: false }
  }

  match self {
    :known_web | :stray_web => Plan {
      knows: List.filled_by(4, i => if i == 0 { next } else { u32(1 + rng.below(size - 1)) }),
      is_busy: self is :stray_web,
    }
    :relay => Plan { knows: [next], is_busy: number == 1 }
    :zigzag if number % 2 == 1 => Plan {
      knows: [u32(number - 1), u32(min(number + 1, size - 1))],
      is_busy: true,
    }
    :zigzag | :hub | :backlog => Plan { knows: [], is_busy: false }
    :cliques => {
      first = number - (number - 1) % 4
      Plan { knows: List.filled_by(4, i => u32(min(first + i, size - 1))), is_busy: true }
    }
  }
}

fn Shape.garbage_count(self, size: Int) -> Int {
  if self is :cliques { size - 1 } else { 0 }
}

// Returns how long the work took, as a column of the table.
fn timed(size: Int, work: fn() fails Mismatch) -> Text {
  start = Clock.monotonic()
  work()
  elapsed = Clock.monotonic() - start
  check(elapsed < 1s + slowest_per_actor * size, "that took {elapsed}")
  "{elapsed.ms()} ms".pad_start(12)
}

fn time_snapshot(shape: Shape, size: Int) -> Text {
  var snapshot = Snapshot.new(), rng = random.new(1)
  for number in 0..size {
    plan = shape.plan(number, size, edit rng)
    snapshot.add_actor(plan.knows, if plan.is_busy { :busy } else { :idle }, number == 0)
    for target in plan.mail { snapshot.add_message(u32(number), [target]) }
  }

  timed(size, () => {
    verdict = snapshot.analyze() catch e { fail Mismatch { what: "{e}" } }
    check(verdict.garbage().size == shape.garbage_count(size), "the wrong actors are garbage")
  })
}

fn Shape.fill(self, edit system: System<Int, Int>, size: Int) {
  var rng = random.new(1)
  addresses = List.filled_by(size, number => system.spawn(number, number == 0))
  for number, address in addresses {
    plan = @plan(number, size, edit rng)
    for target in plan.knows { system.learn(address, addresses[target]) }
    for target in plan.mail { system.send(address, 0, [addresses[target]]) }
    if plan.is_busy { system.start(address) }
  }
}

// Returns the time to collect, and then to explain the last actor.
fn time_system(shape: Shape, size: Int) -> Text {
  var system = System<Int, Int>.new()
  shape.fill(edit system, size)
  last = system.addresses()[size - 1]
  collecting = timed(size, () => {
    check(system.collect().size == shape.garbage_count(size), "the wrong actors were freed")
  })

  explaining = timed(size, () => {
    is_explained = system.explain(last) is not none
    check(is_explained == (shape.garbage_count(size) == 0), "an explanation is missing or extra")
  })

  collecting + explaining
}

// Actor 0 knows a crowd, and has as many messages queued, one of which mentions them all. It has
// received another like it. A hoarder, which nobody knows, has as many that mention nobody.
fn fill_hoard(edit system: System<Int, Int>, size: Int, faces_outside: Bool) {
  (screen, hoarder) = (system.spawn(0, faces_outside), system.spawn(1))
  crowd = List.filled_by(size, number => system.spawn(2 + number))
  for _ in 0..2 { system.send(screen, 0, crowd) }
  _ = system.receive(screen)
  for member in crowd {
    system.learn(screen, member)
    system.send(screen, 0)
    system.send(hoarder, 0)
  }
}

// Prints a row for a system's first collection in steps, in which its tables have to grow. Then it
// fills and collects the system twice more, and checks each step by the better of its two times.
fn time_steps(
  name: Str,
  size: Int,
  garbage_count: Int,
  fill: fn(edit System<Int, Int>) fails SystemError,
) {
  var system = System<Int, Int>.new(), tries = List<List<Duration>>()
  for _ in 0..3 {
    fill(edit system)
    steps = time_each_step(edit system)
    check(steps.freed.size == garbage_count, "the wrong actors were freed in steps")
    tries.push(steps.times)
    for actor in system.addresses() { system.set_faces_outside(actor, false) }
    system.collect()
  }

  var total = 0s
  for time in tries[0] { total += time }
  once_grown = longest(best_times(tries[1..]))
  columns = [
    "{tries[0].size}",
    "{total.ms()} ms",
    "{longest(tries[0]).micros()} us",
    "{once_grown.micros()} us",
  ]
  Console.print(name.pad_end(10) + columns.map(column => column.pad_start(12)).join(""))
  check(once_grown < slowest_step * size.ceil_div(default_size), "a step took {once_grown}")
  check(tries[0].size <= 1 + 20 * size / step_budget, "that took {tries[0].size} steps")
}

fn main() {
  size = size_argument("scale")
  Console.print("{size.with_commas()} actors")
  Console.print("shape          analyze     collect     explain")
  for shape in Shape.all {
    Console.print("{shape.name.pad_end(10)}{time_snapshot(shape, size)}{time_system(shape, size)}")
  }

  Console.print("in steps         steps       total     longest  once grown")
  for shape in Shape.all {
    time_steps(shape.name, size, shape.garbage_count(size), system => shape.fill(edit system, size))
  }

  time_steps("hoard", size, 1, system => fill_hoard(edit system, size, faces_outside: true))
  time_steps(
    "lost_hoard",
    size,
    size + 2,
    system => fill_hoard(edit system, size, faces_outside: false),
  )
}
