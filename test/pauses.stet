// Checks that no step or quit pauses when millions of actors go, in a System that has been as large
// before.
import actorgc { System, SystemError }
import ./checks { Mismatch, check }
import ./holding { Holding }
import ./timing { best_times, longest, time_each_step }

const slowest_call = 1ms

// Runs rounds that each return the times of their calls. The first may grow tables. Each call of
// the others is judged by its better time in two rounds in a row.
fn check_rounds(
  name: Str,
  rounds: Int,
  run_round: fn(edit System<Int, Int>) -> List<Duration> fails Mismatch | SystemError,
) {
  var system = System<Int, Int>.new()
  _ = run_round(edit system)
  var earlier = run_round(edit system), worst = 0s, worst_once = longest(earlier)
  for _ in 2..rounds {
    times = run_round(edit system)
    worst = max(worst, longest(best_times([earlier, times])))
    worst_once = max(worst_once, longest(times))
    earlier = times
  }

  Console.print("{name.pad_end(24)}{worst.micros()} us, or once {worst_once.micros()} us")
  check(worst < slowest_call, "{name}: a call took {worst}")
}

// How many of those after it each actor of a ring holds.
table ring_reach(holding: Holding) -> Size {
  :listed  => 12
  :in_hand => 9
  :queued  => 2
}

fn add_ring(edit system: System<Int, Int>, holding: Holding, size: Int) {
  copies = if holding is :queued { 10 } else { 1 }
  ring = List.filled_by(size, number => system.spawn(number))
  for number, actor in ring {
    next = List.filled_by(ring_reach(holding), i => ring[(number + 1 + i) % size])
    for _ in 0..copies { holding.give(edit system, actor, next) }
  }
}

// Each actor's state is its number, from 0.
fn check_once_each(numbers: [Int], size: Int) {
  check(numbers.sorted() == List.filled_by(size, number => number), "the wrong actors were freed")
}

fn time_ring(edit system: System<Int, Int>, holding: Holding, size: Int) -> List<Duration> {
  add_ring(edit system, holding, size)
  steps = time_each_step(edit system)
  check_once_each(steps.freed, size)
  steps.times
}

fn time_quits(edit system: System<Int, Int>, size: Int, service_count: Int) -> List<Duration> {
  while system.actor_count() < service_count { _ = system.spawn(-1, faces_outside: true) }
  services = system.addresses()
  connections = List.filled_by(size, number => system.spawn(number, faces_outside: true))
  for connection in connections {
    for service in services { system.learn(connection, service) }
  }

  times = connections.map(connection => {
    start = Clock.monotonic()
    _ = system.quit(connection)
    Clock.monotonic() - start
  })

  check_once_each(system.collect().map(freed => freed.state), size)
  times
}

fn main() {
  for holding in Holding.all {
    check_rounds(
      "a million, {holding.name}",
      6,
      system => time_ring(edit system, holding, 1_000_000),
    )
  }

  check_rounds("three million, listed", 6, system => time_ring(edit system, :listed, 3_000_000))
  check_rounds("four million quits", 4, system => time_quits(edit system, 4_000_000, 12))
  check_rounds("quits with long lists", 3, system => time_quits(edit system, 600, 40_000))
}
