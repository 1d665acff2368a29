// Checks that `quit` only pays for its actor's own messages and addresses. Its argument is the
// number of actors.
import actorgc { System }
import ./checks { check }
import ./timing { best_times, default_size, longest, size_argument }

const slowest_quit = 500ms  // This is for each million messages and addresses.
const slowest_small_quit = 100us

// Conn knows `size` idle actors, and has as many starts and messages. Returns how long it takes to
// quit.
fn time_large_quit(size: Int) -> Duration {
  var system = System<Int, Int>.new()
  (screen, conn) = (system.spawn(0, faces_outside: true), system.spawn(1, faces_outside: true))
  for number in 0..size {
    system.learn(conn, system.spawn(2 + number))
    system.start(conn)
    system.send(conn, number)
  }

  start = Clock.monotonic()
  mail = system.quit(conn)
  elapsed = Clock.monotonic() - start
  check(elapsed < slowest_quit * size.ceil_div(default_size), "quitting took {elapsed}")
  bodies = mail.map(message => message.body)
  check(bodies == List.filled_by(size, number => number), "the wrong messages came back")
  check(system.collect().size == size + 1, "the wrong actors were freed after a quit")
  check(system.addresses() == [screen], "the wrong actors are left after a quit")
  elapsed
}

// Quitting mustn't pay for other actors, or for starts. In a crowd that all have mail, a few have
// one address and `size` starts. Returns the best time for one of those to quit, since the machine
// may hold up any one.
fn time_small_quit(size: Int) -> Duration {
  var system = System<Int, Int>.new(), best = 1s
  crowd = List.filled_by(size, number => system.spawn(number, faces_outside: true))
  for member in crowd { system.send(member, 0, [member]) }
  for conn in crowd.first_items(5) {
    system.learn(conn, crowd[size - 1])
    for _ in 0..size { system.start(conn) }

    start = Clock.monotonic()
    mail = system.quit(conn)
    best = min(best, Clock.monotonic() - start)
    check(mail.size == 1 and not system.is_busy(conn), "an actor didn't quit")
  }

  check(best < slowest_small_quit, "quitting with one message took {best}")
  best
}

// Nor must it pay for another actor's address list to grow. Conn holds nothing, and quits each time
// that Hub has learned an address. Returns the longest that any of those took at its best.
fn time_quit_beside_hub(size: Int) -> Duration {
  rounds = List.filled_by(3, _ => {
    var system = System<Int, Int>.new()
    (hub, conn) = (system.spawn(0, faces_outside: true), system.spawn(1))
    List.filled_by(size, _ => {
      system.learn(hub, system.spawn(2))

      start = Clock.monotonic()
      _ = system.quit(conn)
      Clock.monotonic() - start
    })
  })

  worst = longest(best_times(rounds))
  check(worst < slowest_small_quit, "quitting beside a growing list took {worst}")
  worst
}

fn main() {
  size = size_argument("quitting")
  Console.print("quitting with {size.with_commas()} starts, and")
  Console.print("as many messages and addresses  {time_large_quit(size).ms()} ms")
  Console.print("one message and one address     {time_small_quit(size).micros()} us")
  Console.print("quitting beside a growing list  {time_quit_beside_hub(size).micros()} us")
}
