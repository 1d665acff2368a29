// An actor that quits. In each test, Screen and Conn begin by facing the outside.
import ../actorgc { Address, Freed, Message, SystemError }
import ./scenes { Scene, names, story }

fn Scene.add_conn(edit self) -> Address { @system.spawn("Conn", faces_outside: true) }

fn Scene.expect_at_rest(edit self, actor: Address) {
  expect not @system.is_busy(actor) and @system.mail_count(actor) == 0
  expect @system.address_list(actor).is_empty()
  refusal = SystemError.not_started(actor)
  expect @system.stop(actor) fails refusal
}

test "quitting ends an actor's starts and its message, and drops its addresses" {
  var scene = Scene.new()
  (conn, buffer) = (scene.add_conn(), scene.system.spawn("Buffer"))
  for target in [scene.screen, buffer] { scene.system.learn(conn, target) }
  for _ in 0..3 { scene.system.start(conn) }
  scene.system.send(conn, 0, [buffer])
  expect scene.system.receive(conn) is not none

  expect scene.system.quit(conn).is_empty()
  scene.expect_at_rest(conn)
  expect scene.system.state(conn) == "Conn"
  expect scene.system.actor_count() == 3 and scene.system.addresses().has(conn)
  expect scene.collect(in_steps: each(false, true)) == ["Buffer", "Conn"]
}

// Sends Conn four messages, and has it receive the first. Returns Client, whom two of them mention.
fn Scene.add_backlog(edit self, conn: Address) -> Address {
  client = @system.spawn("Client")
  @system.send(conn, 1)
  @system.send(conn, 2, [@screen, client])
  @system.send(conn, 3, [client, client])
  @system.send(conn, 4)
  expect @system.receive(conn)?.body == 1
  client
}

test "quitting returns the queued messages once, oldest first" {
  var scene = Scene.new()
  conn = scene.add_conn()
  client = scene.add_backlog(conn)
  expect scene.system.quit(conn) == [
    Message { body: 2, addresses: [scene.screen, client] },
    Message { body: 3, addresses: [client, client] },
    Message { body: 4, addresses: [] },
  ]

  expect scene.system.quit(conn).is_empty()
  expect scene.collect() == ["Client", "Conn"]
}

test "messages that are passed on keep those that they mention" {
  var scene = Scene.new()
  conn = scene.add_conn()
  client = scene.add_backlog(conn)
  for message in scene.system.quit(conn) {
    scene.system.send(scene.screen, message.body, message.addresses)
  }

  expect scene.collect() == ["Conn"]
  expect scene.system.mail_count(scene.screen) == 3
  expect story(scene.system, client)
    == "Screen faces the outside. A message for Screen mentions Client."
}

test "an actor that quits keeps its explanation until it's freed, and leaves its heir nothing" {
  var scene = Scene.new()
  _ = scene.add_conn()
  ticker = scene.system.spawn("Ticker")
  scene.system.learn(ticker, scene.screen)
  for _ in 0..2 { scene.system.start(ticker) }
  expect scene.collect() == []

  expect scene.system.quit(ticker).is_empty()
  expect story(scene.system, ticker)
    == "Screen faces the outside. Ticker knows Screen. Ticker is busy."
  expect scene.collect() == ["Ticker"]

  late = scene.system.spawn("Late")
  scene.system.learn(scene.screen, late)
  refusal = SystemError.no_such_actor(ticker)
  expect scene.system.quit(ticker) fails refusal
  scene.expect_at_rest(late)
}

test "an actor that has its own way to the outside outlives one that quits" {
  var scene = Scene.new()
  (conn, worker) = (scene.add_conn(), scene.system.spawn("Worker"))
  scene.system.learn(conn, worker)
  scene.system.learn(worker, scene.screen)
  scene.system.start(worker)
  scene.system.send(worker, 0)

  expect scene.system.quit(conn).is_empty()
  expect scene.collect() == ["Conn"]
  expect scene.system.is_busy(worker) and scene.system.mail_count(worker) == 1
  expect scene.system.address_list(worker) == [scene.screen]
}

test "an actor that has quit stays for as long as a survivor knows it" {
  var scene = Scene.new()
  (screen, conn, in_steps) = (scene.screen, scene.add_conn(), each(false, true))
  scene.system.learn(conn, scene.system.spawn("Buffer"))
  scene.system.learn(screen, conn)
  scene.system.send(conn, 0, [conn])
  returned = scene.system.quit(conn)
  expect scene.collect(in_steps) == ["Buffer"]
  expect story(scene.system, conn) == "Screen faces the outside. Screen knows Conn."

  scene.system.forget(screen, conn)
  scene.system.send(screen, returned[0].body, returned[0].addresses)
  expect scene.collect(in_steps) == []

  expect scene.system.receive(screen) is not none
  expect scene.collect(in_steps) == []

  scene.system.finish(screen)
  expect scene.collect(in_steps) == ["Conn"]
}

test "an actor that has quit isn't kept by itself, or by those that only it was keeping" {
  var scene = Scene.new()
  (conn, writer) = (scene.add_conn(), scene.system.spawn("Writer"))
  for holder in [conn, writer] { scene.system.learn(holder, conn) }
  scene.system.start(writer)
  expect scene.collect() == []

  expect scene.system.quit(conn).is_empty()
  expect scene.collect(in_steps: each(false, true)) == ["Conn", "Writer"]
}

test "mail that comes after a quit keeps an actor until it has been handled" {
  var scene = Scene.new()
  (conn, in_steps) = (scene.add_conn(), each(false, true))
  expect scene.system.quit(conn).is_empty()
  scene.system.send(conn, 0, [scene.screen])
  expect scene.collect(in_steps) == []
  expect story(scene.system, conn)
    == "Screen faces the outside. A message for Conn mentions Screen. Conn has mail."

  expect scene.system.receive(conn) is not none
  scene.system.finish(conn)
  expect scene.collect(in_steps) == ["Conn"]

  refusal = SystemError.no_such_actor(conn)
  expect scene.system.send(conn, 0) fails refusal
  expect "{refusal}" == "actor 1.0 has been collected, or belongs to another system"
}

test "an actor can quit after any step of a collection" {
  for steps in 1..1000 {
    var scene = Scene.new(), freed = List<Freed<Text>>()
    conn = scene.add_conn()
    scene.add_chain(20)
    note = scene.system.spawn("Note")
    scene.system.learn(conn, scene.system.spawn("Buffer"))
    sent = List.filled_by(3, body => Message { body, addresses: [note] })
    for message in sent { scene.system.send(conn, message.body, message.addresses) }

    has_ended = scene.take_steps(edit freed, steps)
    expect scene.system.quit(conn) == sent
    if not has_ended { expect scene.take_steps(edit freed) }
    expect scene.take_steps(edit freed)
    expect names(freed) == ["Buffer", "Conn", "Note"]
    if has_ended { return }
  }

  panic("the first collection never ended")
}

// The collection may be partway through Conn's old mail, whose letters are now Spinner's or spare.
test "mail that comes after a quit between steps isn't mixed up with the old" {
  var scene = Scene.new(), freed = List<Freed<Text>>()
  (conn, spinner, note) =
    (scene.add_conn(), scene.system.spawn("Spinner"), scene.system.spawn("Note"))
  for _ in 0..3 { scene.system.send(conn, 0, [conn]) }
  scene.system.learn(scene.screen, conn)
  scene.system.learn(scene.screen, note)

  has_ended = scene.take_steps(edit freed, each(1..=30))
  expect scene.system.quit(conn).size == 3
  if scene.system.has(spinner) {
    for _ in 0..each(0..=3) { scene.system.send(spinner, 0, [spinner]) }
  }

  for _ in 0..each(1..=4) { scene.system.send(conn, 0, [note]) }
  scene.system.forget(scene.screen, note)
  if not has_ended { expect scene.take_steps(edit freed) }
  expect names(freed) == ["Spinner"]
}
