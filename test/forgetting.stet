// Checks that an address list isn't resized again and again at any one length.
import actorgc { System }
import ./checks { check }

const slowest_hovering = 500ms

// A room that has come down from `most` users to `kept` learns and forgets one more a million
// times.
fn time_hovering(kept: Int, most: Int) -> Duration {
  var system = System<Int, Int>.new()
  (room, visitor) = (system.spawn(0, faces_outside: true), system.spawn(1))
  users = List.filled_by(most, number => system.spawn(2 + number))
  for user in users { system.learn(room, user) }
  for user in users[kept..] { system.forget(room, user) }

  start = Clock.monotonic()
  for _ in 0..1_000_000 {
    system.learn(room, visitor)
    system.forget(room, visitor)
  }

  elapsed = Clock.monotonic() - start
  check(elapsed < slowest_hovering, "learning and forgetting beside {kept} took {elapsed}")
  check(system.address_list(room) == users[..kept], "a room's list has changed")
  elapsed
}

fn main() {
  var worst = 0s
  for kept in List.filled_by(41, i => i) + List.filled_by(16, i => 65_530 + i) {
    for most in [kept, 300_000] { worst = max(worst, time_hovering(kept, most)) }
  }

  Console.print("a million learns and forgets took at most {worst.ms()} ms")
}
