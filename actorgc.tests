import ./tests/scenes { Named, Scene, freed_names, story }

test "an actor's state can be changed in place" {
  var system = Named.new()
  ann = system.spawn("ann")
  bo = system.spawn("bo")
  if edit system.state(ann) is some(name) { name.add("e") }
  expect system.state(ann) == "anne" and system.state(bo) == "bo"
  expect system.actor_count() == 2 and system.addresses() == [ann, bo]
}

unique type Token { number: Int }

test "a state may be none, and a body may be something that can't be copied" {
  var system = System<Token?, Token>.new()
  actor = system.spawn(none)
  for number in 1..=2 { system.send(actor, Token { number }) }
  expect system.state(actor) is some(none) and system.receive(actor)?.body.number == 1

  freed = system.collect()
  expect freed.size == 1 and freed[0].state is none
}

test "an address list holds each address once" {
  var system = Named.new()
  ann = system.spawn("ann")
  bo = system.spawn("bo")
  for target in [bo, ann, bo] { system.learn(ann, target) }
  expect system.address_list(ann) == [bo, ann] and system.address_list(bo) == []

  for _ in 0..2 { system.forget(ann, bo) }
  expect system.address_list(ann) == [ann]
}

test "messages arrive in order, and make their recipient busy until it finishes" {
  var system = Named.new()
  ann = system.spawn("ann")
  expect system.receive(ann) is none and not system.is_busy(ann)

  system.send(ann, 1, [ann])
  system.send(ann, 2)
  expect system.mail_count(ann) == 2 and not system.is_busy(ann)
  expect system.receive(ann) == Message { body: 1, addresses: [ann] }
  expect system.receive(ann) == Message { body: 2, addresses: [] }
  expect system.receive(ann) is none and system.is_busy(ann)

  system.finish(ann)
  expect not system.is_busy(ann)
  system.start(ann)
  expect system.is_busy(ann)
}

test "every call refuses an address that names no actor" {
  var system = Named.new()
  ann = system.spawn("ann")
  nobody = each(Address { slot: 1, generation: 0 }, Address { slot: 0, generation: 1 })
  refusal = SystemError.no_such_actor(nobody)

  expect not system.has(nobody) and system.state(nobody) is none
  expect system.set_faces_outside(nobody, true) fails refusal
  expect system.learn(nobody, ann) fails refusal
  expect system.learn(ann, nobody) fails refusal
  expect system.forget(nobody, ann) fails refusal
  expect system.address_list(nobody) fails refusal
  expect system.send(nobody, 1) fails refusal
  expect system.send(ann, 1, [ann, nobody]) fails refusal
  expect system.mail_count(nobody) fails refusal
  expect system.receive(nobody) fails refusal
  expect system.start(nobody) fails refusal
  expect system.stop(nobody) fails refusal
  expect system.finish(nobody) fails refusal
  expect system.quit(nobody) fails refusal
  expect system.is_busy(nobody) fails refusal
  expect system.mail_count(ann) == 0 and system.address_list(ann) == []
}

test "a collection frees a busy clique, and keeps a reporter that nobody knows" {
  var system = Named.new()
  printer = system.spawn("printer", faces_outside: true)
  ping = system.spawn("ping")
  pong = system.spawn("pong")
  reporter = system.spawn("reporter")
  system.learn(ping, pong)
  system.send(pong, 0, [ping])
  system.start(ping)
  system.send(reporter, 0, [printer])

  expect freed_names(edit system) == ["ping", "pong"]
  expect not system.has(ping) and system.why(ping) is none and system.explain(ping) is none
  expect system.explain(reporter)
    == [:faces_outside(printer), :knows(reporter, printer, :mailbox), :has_mail(reporter)]
}

test "why says what could wake each survivor, and its first step toward the outside" {
  var system = Named.new()
  door = system.spawn("door", faces_outside: true)
  (worker, reader, helper) =
    (system.spawn("worker"), system.spawn("reader"), system.spawn("helper"))
  system.start(worker)
  system.learn(worker, door)
  system.send(reader, 0, [door, helper])
  system.collect()

  expect system.why(door) == Reason { waking: :faces_outside, contact: :faces_outside }
  expect system.why(worker) == Reason { waking: :busy, contact: :knows(door, :address_list) }
  expect system.why(reader) == Reason { waking: :has_mail, contact: :knows(door, :mailbox) }
  expect system.why(helper)
    == Reason { waking: :known_by(reader, :mailbox), contact: :known_by(reader, :mailbox) }
}

test "a received address is known until its recipient finishes" {
  var system = Named.new()
  printer = system.spawn("printer", faces_outside: true)
  worker = system.spawn("worker")
  system.send(worker, 0, [printer])
  _ = system.receive(worker)
  expect freed_names(edit system) == []

  system.finish(worker)
  system.start(worker)
  expect freed_names(edit system) == ["worker"]
}

test "a received address explains its recipient, though it isn't in the address list" {
  var scene = Scene.new()
  worker = scene.system.spawn("Worker")
  scene.system.send(worker, 0, [scene.screen])
  expect scene.system.receive(worker) is not none
  expect scene.collect(in_steps: each(false, true)) == []
  expect scene.system.address_list(worker).is_empty()
  expect story(scene.system, worker)
    == "Screen faces the outside. Worker knows Screen. Worker is busy."
}

test "a freed actor's address isn't mistaken for the one that takes its slot" {
  var system = Named.new()
  door = system.spawn("door", faces_outside: true)
  gull = system.spawn("gull")
  system.collect()
  tern = system.spawn("tern")
  expect tern.slot == gull.slot and system.state(gull) is none
  expect system.send(gull, 0) fails :no_such_actor(_)

  system.learn(door, tern)
  system.forget(door, gull)
  expect freed_names(edit system) == []
}

// Only another System could have made these addresses.
test "a vacant slot has no actor of any generation" {
  var system = Named.new()
  for _ in 0..each(1, 2) {
    _ = system.spawn("mayfly")
    system.collect()
  }

  expect not system.has(Address { slot: 0, generation: u32(each(0..4)) })
}

test "an address names only its own actor, however often its slot is reused" {
  var system = Named.new(), previous = system.spawn("first")
  for _ in 0..300 {
    expect system.collect().map(freed => freed.address) == [previous]
    expect not system.has(previous)
    next = system.spawn("next")
    expect system.has(next) and not system.has(previous) and system.addresses() == [next]
    previous = next
  }
}

test "a steady turnover of actors needs no more slots" {
  var system = Named.new()
  for _ in 0..1000 {
    _ = system.spawn("mayfly")
    system.collect()
  }

  expect system.tables.actors.size == 1
}

test "a steady turnover needs no more slots when it's collected in steps" {
  var system = Named.new()
  for _ in 0..300 {
    mayfly = system.spawn("mayfly")
    while not system.collect_step(1).has_ended {}
    expect not system.has(mayfly)
  }

  expect system.tables.actors.size == 1
}

// No generated test would get this far, so it starts just short of the limit.
test "a slot is retired before its generation can wrap around" {
  var system = Named.new()
  _ = system.spawn("first")
  system.collect()
  system.tables.slots.vacancies[0].generation = 0xffff_ffff
  expect system.spawn("last").slot == 0
  system.collect()
  expect system.spawn("next").slot == 1
}

test "an explanation describes the last collection" {
  var system = Named.new()
  door = system.spawn("door", faces_outside: true)
  guest = system.spawn("guest")
  system.learn(door, guest)
  system.collect()

  system.forget(door, guest)
  latecomer = system.spawn("latecomer", faces_outside: true)
  expect system.explain(guest) == [:faces_outside(door), :knows(door, guest, :address_list)]
  expect system.why(latecomer) is none and system.explain(latecomer) is none
}

// With so few actors for its slots, a collection goes by the actors to clear its bits.
test "a few survivors of a crowd are collected and explained as before" {
  var system = Named.new()
  crowd = List.filled_by(1000, _ => system.spawn("extra"))
  (door, guest, caller) = (crowd[10], crowd[500], crowd[990])
  system.set_faces_outside(door, true)
  for member in crowd { system.learn(door, member) }
  system.collect()

  for member in crowd {
    if member != guest { system.forget(door, member) }
  }

  system.send(caller, 0, [guest])
  expect system.collect().size == 997

  latecomer = system.spawn("latecomer")
  expect system.why(latecomer) is none
  system.forget(door, guest)
  system.learn(guest, door)
  expect freed_names(edit system) == ["latecomer"]
  expect system.explain(guest) == [
    :faces_outside(door),
    :knows(guest, door, :address_list),
    :knows(caller, guest, :mailbox),
    :has_mail(caller),
  ]
}

type Call = spawn | learn | forget | send | receive | finish | quit | collect | collect_step

// A door and the twelve guests that it knows.
fn party() -> Named {
  var system = Named.new()
  door = system.spawn("door", faces_outside: true)
  for _ in 0..12 { system.learn(door, system.spawn("guest")) }
  system
}

fn make_call(edit system: Named, call: Call, first: u8, second: u8) {
  everyone = system.addresses()
  (actor, other) = (everyone[first % everyone.size], everyone[second % everyone.size])
  match call {
    :spawn => _ = system.spawn("guest")
    :learn => system.learn(actor, other)
    :forget => system.forget(actor, other)
    :send => system.send(actor, 0, [other])
    :receive => _ = system.receive(actor)
    :finish => system.finish(actor)
    :quit => if system.state(actor) != "door" { _ = system.quit(actor) }  // Someone has to be left.
    :collect => system.collect()
    :collect_step => _ = system.collect_step(second)
  }
}

// The proofs would allow a letter that's in no mailbox and isn't spare.
test "every letter is either queued or spare" (calls: List<(Call, u8, u8)>) {
  var system = party()
  for (call, first, second) in calls {
    make_call(edit system, call, first, second)
    expect system.tables.letters.in_use() == system.addresses().sum(each => system.mail_count(each))
  }
}

// How many addresses a collection would read for an actor, besides the four in its row.
fn reads_past_row(edit system: Named, actor: Address) -> Int {
  var known = Known {}
  system.tables.lists.settle()
  system.tables.read_known(actor.slot, edit known)
  known.rest.size
}

test "an actor that stays busy doesn't pile up copies of an address" {
  var system = Named.new()
  client = system.spawn("client", faces_outside: true)
  server = system.spawn("server")
  for _ in 0..1000 {
    system.send(server, 0, [client])
    _ = system.receive(server)
  }

  expect reads_past_row(edit system, server) == 1
  expect freed_names(edit system) == []
}

// An actor can have each address in its list and in hand, and each of these messages has one.
test "repeating calls adds nothing for a collection to read but mail" (
  calls: List<(Call, u8, u8)>,
) {
  var system = party()
  for (call, first, second) in calls {
    // Three actors make all of the calls, so that their sends and receives meet.
    for _ in 0..if call is :spawn | :collect { 1 } else { 50 } {
      make_call(edit system, call, first % 3, second)
    }

    for actor in system.addresses() {
      most = 2 * system.actor_count() + system.mail_count(actor)
      expect reads_past_row(edit system, actor) <= most
    }
  }
}

// Returns the next address, or none at the end.
fn read_next(edit system: Named, edit reading: Reading) -> Link? {
  system.tables.lists.settle()
  loop {
    match system.tables.read_on(edit reading) {
      :address(link) => return link
      :nothing => {}
      :end => return none
    }
  }
}

test "forgetting one address doesn't hide another from a reading" {
  var system = party()
  everyone = system.addresses()
  (door, forgotten, read_first) = (everyone[0], everyone[each(1..=12)], each(1..=12))
  system.tables.lists.settle()
  var reading = system.tables.start_reading(door.slot), found = List<u32>()
  while read_next(edit system, edit reading) is some(link) {
    found.push(link.actor)
    if found.size == read_first { system.forget(door, forgotten) }
  }

  expect system.address_list(door).all(guest => found.has(guest.slot)) and found.size <= 12
}

test "a reading keeps its place in a mailbox while messages come and go" {
  var system = party()
  everyone = system.addresses()
  (reader, read_first, received) = (everyone[12], each(1..=6), each(0..=3))
  for pair in everyone[..6].chunks(2) { system.send(reader, 0, pair) }
  var reading = system.tables.start_reading(reader.slot), found = List<u32>()
  while read_next(edit system, edit reading) is some(link) {
    found.push(link.actor)
    if found.size != read_first { continue }
    for _ in 0..received {
      _ = system.receive(reader)
      reading.lose_oldest()
    }

    system.send(everyone[11], 0, [everyone[11]])  // This takes a letter that was just freed.
    system.send(reader, 0, everyone[6..8])
  }

  slots = everyone[..8].map(actor => actor.slot)
  expect found == slots[..read_first] + slots[max(read_first, 2 * received)..]
}

test "actors that are gone are hidden at once, and are each returned once" {
  var system = Named.new()
  door = system.spawn("door", faces_outside: true)
  ghosts = List.filled_by(5, _ => system.spawn("ghost"))
  for ghost in ghosts { system.send(ghosts[3], 0, [ghost]) }
  system.tables.slots.spared.grow_to(6)
  system.tables.slots.spared.add(door.slot)
  (system.tables.slots.gone_count, system.tables.slots.unswept) = (5, 6)
  expect system.addresses() == [door] and system.actor_count() == 1
  expect system.start(ghosts[0]) fails :no_such_actor(_)

  budget = each(0..20)
  var freed = system.tables.sweep(edit system.last, budget)
  expect freed.size <= budget
  late = system.spawn("late")
  system.learn(door, late)
  expect system.actor_count() == 2 and ghosts.all(ghost => not system.has(ghost))

  freed.append(system.collect())
  expect freed.size == 5 and Set.of(freed.map(each => each.address)) == Set.of(ghosts)
  expect system.addresses() == [door, late] and system.tables.letters.in_use() == 0
}
