// Checks how much memory the built package takes. A process has only one peak, so the checks that
// allow the least come first. Its argument is the number of rooms, and slow/memory.sh gives more.
import actorgc { System }
import unix { Process }
import ./checks { Mismatch, check }

const megabyte = 1_000_000
const default_rooms = 200
const most_per_room = 200_000

fn peak_memory() -> Int {
  :ok(_, _, bytes) = Process.resource_usage() else panic("the peak memory can't be read")
  bytes
}

// Screen knows a chain of a thousand. After so many steps, twenty million messages pass between the
// last two. Returns whether those steps had already ended the collection.
fn chat_after(steps: Int) -> Bool {
  var system = System<Int, Int>.new(), has_ended = false
  chain = List.filled_by(1001, number => system.spawn(number, faces_outside: number == 0))
  for i in 1..chain.size { system.learn(chain[i - 1], chain[i]) }
  for _ in 0..steps { has_ended = step_frees_nobody(edit system) }
  for _ in 0..20_000_000 {
    system.send(chain[999], 0, [chain[1000]])
    _ = system.receive(chain[999])
    system.finish(chain[999])
  }

  while not step_frees_nobody(edit system) {}
  has_ended
}

// Returns whether the collection has ended.
fn step_frees_nobody(edit system: System<Int, Int>) -> Bool {
  step = system.collect_step(1000)
  check(step.freed.is_empty(), "a survivor was freed")
  step.has_ended
}

fn check_chat() {
  _ = chat_after(0)
  without_steps = peak_memory()
  var steps = 0, has_ended = false
  while not has_ended {
    steps += 1
    has_ended = chat_after(steps)
    extra = peak_memory() - without_steps
    check(extra < 5 * megabyte, "messages after step {steps} took {extra / megabyte} MB more")
  }

  Console.print("messages between steps: {peak_memory() / megabyte} MB")
}

// The rooms each in turn learn 100,000 users, and then forget all but the first few.
fn check_rooms(count: Int, kept: Int, collects: Bool) {
  var system = System<Int, Int>.new()
  screen = system.spawn(0, faces_outside: true)
  users = List.filled_by(100_000, number => system.spawn(number))
  for user in users { system.learn(screen, user) }

  rooms = List.filled_by(count, number => system.spawn(number, faces_outside: true))
  for room in rooms {
    for user in users { system.learn(room, user) }
    for user in users[kept..] { system.forget(room, user) }
    if collects { check(system.collect().is_empty(), "a survivor was freed") }
  }

  for room in rooms {
    known = system.address_list(room)
    check(known.size == kept and Set.of(known) == Set.of(users[..kept]), "a room's list is wrong")
  }

  check(system.collect().is_empty(), "a survivor was freed")
  peak = peak_memory()
  check(peak < count * most_per_room, "rooms that kept {kept} took {peak / megabyte} MB")
}

fn main() {
  rooms = match Env.args() {
    [] => default_rooms
    [arg] if arg.to_int() is some(count) and count >= default_rooms => count
    else => fail Mismatch { what: "usage: memory [ROOMS], with at least {default_rooms} rooms" }
  }

  check_chat()
  for kept in [5, 50, 1000] {
    for collects in [false, true] { check_rooms(rooms, kept, collects) }
    Console.print("rooms that keep {kept}: {peak_memory() / megabyte} MB")
  }
}
