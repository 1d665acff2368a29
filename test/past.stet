// Checks that a collection doesn't pay, in time or in budget, for what a System once held. Its
// argument is how many of each thing there were.
import actorgc { System }
import ./checks { Mismatch, check }
import ./timing { size_argument, slowest_per_actor }

// What a system has been through, before it's left with one actor that has no mail.
type Past =
  | crowd         // There were many others.
  | long_list     // It knew many others, and has forgotten them.
  | full_mailbox  // It had many messages queued at once.
  | busy_spell    // It has received many messages about itself, and never finished.
  | timers        // It has stopped many timers, and many others were freed with two running.

fn Past.lone_survivor(self, size: Int) -> System<Int, Int> {
  var system = System<Int, Int>.new()
  survivor = system.spawn(0, faces_outside: true)
  match self {
    :crowd => for number in 0..size { _ = system.spawn(number) }
    :long_list => {
      for number in 0..size { system.learn(survivor, system.spawn(number)) }
      for other in system.address_list(survivor) { system.forget(survivor, other) }
    }
    :full_mailbox => {
      for number in 0..size { system.send(survivor, number, [survivor]) }
      while system.receive(survivor) is not none { system.finish(survivor) }
    }
    :busy_spell => for number in 0..size {
      system.send(survivor, number, [survivor])
      _ = system.receive(survivor)
    }
    :timers => {
      for number in 0..size {
        other = system.spawn(number)
        for actor in [survivor, other, other] { system.start(actor) }
      }

      for _ in 0..size { system.stop(survivor) }
      check(not system.is_busy(survivor), "an actor is busy after its last stop")
    }
  }

  system.collect()
  system
}

fn time_collections(take system: System<Int, Int>, count: Int, limit: Duration) -> Duration {
  start = Clock.monotonic()
  for done in 0..count {
    check(system.collect().is_empty() and system.actor_count() == 1, "there isn't one survivor")
    if done % 1024 == 0 and Clock.monotonic() - start > limit {
      fail Mismatch { what: "only {done} collections of one actor were done in {limit}" }
    }
  }

  Clock.monotonic() - start
}

// Collections mustn't pay for the past. Clearing just a bit for each of a million slots makes them
// hundreds of times slower.
fn time_after(past: Past, size: Int) -> Duration {
  without_past = time_collections(past.lone_survivor(1), size, 1s + slowest_per_actor * size)
  time_collections(past.lone_survivor(size), size, 1s + without_past * 10)
}

// Nor must the past add to the budget that a collection in steps needs.
fn check_budget_after(past: Past, size: Int) {
  var system = past.lone_survivor(size)
  for _ in 0..3 {
    check(system.collect_step(20).has_ended, "one actor needed a large budget")
  }
}

fn main() {
  size = size_argument("past")
  Console.print("{size.with_commas()} collections of one survivor, after a")
  for past in Past.all {
    check_budget_after(past, size)
    Console.print("{past.name.pad_end(14)}{time_after(past, size).ms()} ms")
  }
}
