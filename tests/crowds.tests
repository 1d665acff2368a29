// The search takes a long queue in batches, where it reads most actors' rows and nothing else.
// These put each way of holding an address in such a batch.
import ../actorgc { Address, System }

type Crowd = System<Int, Int>

type Holding =
  | in_row
  | in_short_tail
  | in_long_tail
  | in_mail
  | in_hand
  | in_hand_set_aside
  | in_full_hand

fn hold(edit system: Crowd, holder: Address, target: Address, way: Holding, others: [Address]) {
  match way {
    :in_row => system.learn(holder, target)
    :in_short_tail => for each in others[..5] + [target] { system.learn(holder, each) }
    :in_long_tail => for each in others[..15] + [target] { system.learn(holder, each) }
    :in_mail => system.send(holder, 0, [target])
    :in_hand | :in_hand_set_aside => {
      system.send(holder, 0, [target])
      _ = system.receive(holder)
    }
    :in_full_hand => {
      system.send(holder, 0, others[..15] + [target])
      _ = system.receive(holder)
    }
  }

  if way is :in_hand_set_aside { hold(edit system, others[1], others[1], :in_hand, others) }
}

test "an actor is kept by one of many that face the outside, however that holds its address" {
  var system = Crowd.new()
  doors = List.filled_by(20, number => system.spawn(number, faces_outside: true))
  (door, guest) = (doors[each(0, 7, 19)], system.spawn(20))
  hold(edit system, door, guest, each(Holding.all), doors)
  expect system.collect().is_empty()
  expect system.why(guest)?.contact is some(:known_by(holder, _)) and holder == door
}

test "an actor is woken by one of many strays, however that holds its address" {
  var system = Crowd.new()
  door = system.spawn(0, faces_outside: true)
  workers = List.filled_by(20, number => system.spawn(1 + number))
  for worker in workers { system.start(worker) }

  (worker, relay) = (workers[each(0, 7, 19)], system.spawn(21))
  system.learn(relay, door)
  hold(edit system, worker, relay, each(Holding.all), workers)
  system.collect()
  expect system.has(relay) and system.has(worker)
}

test "nobody is lost when the queue sheds its front" {
  var system = Crowd.new()
  tree = List.filled_by(12_000, number => system.spawn(number, faces_outside: number == 0))
  for number in 1..tree.size { system.learn(tree[(number - 1) / 2], tree[number]) }
  loner = system.spawn(-1)
  expect system.collect().map(freed => freed.address) == [loner]
}
