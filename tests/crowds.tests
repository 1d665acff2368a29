// The search takes a long queue in batches, where it reads most actors' rows and nothing else.
// These put each way of holding an address in such a batch.
import ../actorgc { Address, System }
import ../test/holding { Holding }

type Crowd = System<Int, Int>

// Where an address is stored depends on how it's held, and on how many others came before it.
table Storage       | holding: Holding | others_before: Size {
  in_row            | :listed          | 0
  in_short_tail     | :listed          | 5
  in_long_tail      | :listed          | 15
  in_mail           | :queued          | 0
  in_hand           | :in_hand         | 0
  in_hand_set_aside | :in_hand         | 0
  in_full_hand      | :in_hand         | 15
}

fn hold(edit system: Crowd, holder: Address, target: Address, way: Storage, others: [Address]) {
  way.holding.give(edit system, holder, others[..way.others_before] + [target])
  if way is :in_hand_set_aside { Holding.in_hand.give(edit system, others[1], [others[1]]) }
}

test "an actor is kept by one of many that face the outside, however that holds its address" {
  var system = Crowd.new()
  doors = List.filled_by(20, number => system.spawn(number, faces_outside: true))
  (door, guest) = (doors[each(0, 7, 19)], system.spawn(20))
  hold(edit system, door, guest, each(Storage.all), doors)
  expect system.collect().is_empty()
  expect system.why(guest)?.contact is some(:known_by(holder, _)) and holder == door
}

test "an actor is woken by one of many strays, however that holds its address" {
  var system = Crowd.new()
  door = system.spawn(0, faces_outside: true)
  workers = List.filled_by(20, number => system.spawn(1 + number))
  for worker in workers { system.start(worker) }

  (worker, relay) = (workers[each(0, 7, 19)], system.spawn(21))
  system.learn(relay, door)
  hold(edit system, worker, relay, each(Storage.all), workers)
  system.collect()
  expect system.has(relay) and system.has(worker)
}

test "nobody is lost when the queue sheds its front" {
  var system = Crowd.new()
  tree = List.filled_by(12_000, number => system.spawn(number, faces_outside: number == 0))
  for number in 1..tree.size { system.learn(tree[(number - 1) / 2], tree[number]) }
  loner = system.spawn(-1)
  expect system.collect().map(freed => freed.address) == [loner]
}
