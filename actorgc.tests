type Named = System<Text, Int>

test "an actor's state can be changed in place" {
  var system = Named.new()
  ann = system.spawn("ann")
  bo = system.spawn("bo")
  if edit system.state(ann) is some(name) { name.add("e") }
  expect system.state(ann) == "anne" and system.state(bo) == "bo"
  expect system.actor_count() == 2 and system.addresses() == [ann, bo]
}

test "an address list holds each address once" {
  var system = Named.new()
  ann = system.spawn("ann")
  bo = system.spawn("bo")
  for target in [bo, ann, bo] { system.learn(ann, target) }
  expect system.address_list(ann) == [bo, ann] and system.address_list(bo) == []

  for _ in 0..2 { system.forget(ann, bo) }
  expect system.address_list(ann) == [ann]
}

test "messages arrive in order, and make their recipient busy until it finishes" {
  var system = Named.new()
  ann = system.spawn("ann")
  expect system.receive(ann) is none and not system.is_busy(ann)

  system.send(ann, 1, [ann])
  system.send(ann, 2)
  expect system.mail_count(ann) == 2 and not system.is_busy(ann)
  expect system.receive(ann) == Message { body: 1, addresses: [ann] }
  expect system.receive(ann) == Message { body: 2, addresses: [] }
  expect system.receive(ann) is none and system.is_busy(ann)

  system.finish(ann)
  expect not system.is_busy(ann)
  system.start(ann)
  expect system.is_busy(ann)
}

test "every call refuses an address that names no actor" {
  var system = Named.new()
  ann = system.spawn("ann")
  nobody = each(Address { slot: 1, generation: 0 }, Address { slot: 0, generation: 1 })
  refusal = SystemError.no_such_actor(nobody)

  expect not system.has(nobody) and system.state(nobody) is none
  expect system.set_faces_outside(nobody, true) fails refusal
  expect system.learn(nobody, ann) fails refusal
  expect system.learn(ann, nobody) fails refusal
  expect system.forget(nobody, ann) fails refusal
  expect system.address_list(nobody) fails refusal
  expect system.send(nobody, 1) fails refusal
  expect system.send(ann, 1, [ann, nobody]) fails refusal
  expect system.mail_count(nobody) fails refusal
  expect system.receive(nobody) fails refusal
  expect system.start(nobody) fails refusal
  expect system.finish(nobody) fails refusal
  expect system.is_busy(nobody) fails refusal
  expect system.mail_count(ann) == 0 and system.address_list(ann) == []
}
