// Collections in steps. Screen faces the outside, and in most tests it knows a long chain of idle
// actors, so that a collection takes many steps.
import ../actorgc { Address, Freed }
import ./scenes { Named, Scene, names, story }

const long = 100_000

fn chain_scene(length: Size = long) -> Scene {
  var scene = Scene.new()
  scene.add_chain(length)
  scene
}

fn Scene.add_ring(edit self) -> List<Address> {
  ring = List.filled_by(long, _ => @system.spawn("Ring"))
  for i, actor in ring {
    @system.learn(actor, ring[(i + 1) % long])
    @system.start(actor)
  }

  ring
}

fn expect_once_each(freed: [Freed<Text>], actors: [Address]) {
  expect freed.size == actors.size and Set.of(freed.map(each => each.address)) == Set.of(actors)
}

test "an empty system's collection ends in the first step that has a budget" {
  var system = Named.new()
  expect system.collect().is_empty() and not system.collect_step(0).has_ended
  step = system.collect_step(100)
  expect step.freed.is_empty() and step.has_ended
}

test "steps of any size free a spinner and a sleeper, and keep a reporter" {
  var scene = chain_scene()
  spinner = scene.system.spawn("Spinner")
  reporter = scene.system.spawn("Reporter")
  scene.system.send(spinner, 0, [spinner])
  scene.system.send(reporter, 0, [scene.screen])
  scene.system.learn(scene.system.spawn("Sleeper"), scene.screen)

  budget = each(100, 1, 1_000_000_000)
  nothing = scene.system.collect_step(0)
  expect nothing.freed.is_empty() and not nothing.has_ended

  first = scene.system.collect_step(budget)
  expect first.has_ended == (budget > 100)
  freed = if first.has_ended { first.freed } else { first.freed + scene.step_to_end(budget) }

  expect names(freed) == ["Sleeper", "Spinner"]
  expect story(scene.system, reporter)
    == "Screen faces the outside. A message for Reporter mentions Screen. Reporter has mail."
}

test "an address that's passed back and forth between steps is never missed" {
  var scene = Scene.new(), ended = 0
  tail = scene.add_chain(long)[long - 1]
  token = scene.system.spawn("Token")
  var holder = tail, other = scene.screen
  scene.system.learn(holder, token)
  while ended < 3 {
    step = scene.system.collect_step(100)
    expect step.freed.is_empty()
    ended += Int(step.has_ended)

    while scene.system.receive(holder) is not none {}
    scene.system.send(other, 0, [token])
    scene.system.forget(holder, token)
    scene.system.finish(holder)
    (holder, other) = (other, holder)
  }
}

test "a busy clique can't save itself by chatting and spawning between steps" {
  var scene = chain_scene(), freed = List<Freed<Text>>()
  var player = scene.system.spawn("Ping"), partner = scene.system.spawn("Pong")
  var clique: List<Address> = [player, partner]
  scene.system.learn(player, partner)
  scene.system.learn(partner, player)
  scene.system.send(player, 0)
  loop {
    step = scene.system.collect_step(100)
    freed.extend(step.freed)
    if step.has_ended { break }
    if not scene.system.has(player) { continue }

    expect scene.system.receive(player) is not none
    helper = scene.system.spawn("Helper")
    clique.push(helper)
    scene.system.learn(player, helper)
    scene.system.learn(helper, player)
    scene.system.send(partner, 0)
    scene.system.finish(player)
    (player, partner) = (partner, player)
  }

  expect clique.size > 1000
  expect_once_each(freed, clique)
}

// Returns Waker and Alarm.
fn Scene.add_alarm(edit self) -> (Address, Address) {
  (waker, alarm) = (@system.spawn("Waker"), @system.spawn("Alarm"))
  @system.learn(waker, alarm)
  @system.learn(alarm, @screen)
  @system.learn(alarm, @system.spawn("Note"))
  (waker, alarm)
}

test "starting an actor between steps saves those that it could wake" {
  var scene = chain_scene()
  (waker, alarm) = scene.add_alarm()
  expect scene.system.collect_step(100).freed.is_empty()
  scene.system.start(waker)
  expect scene.step_to_end().is_empty()
  expect story(scene.system, alarm)
    == "Screen faces the outside. Alarm knows Screen. Waker knows Alarm. Waker is busy."
}

test "a start either comes in time to save three actors, or is refused" {
  var outcomes = Set<Bool>()
  for steps in 1..1000 {
    var scene = chain_scene(20), freed = List<Freed<Text>>()
    (waker, _) = scene.add_alarm()
    has_ended = scene.take_steps(edit freed, steps)

    var is_refused = false
    scene.system.start(waker) catch :no_such_actor(_) { is_refused = true }
    if not has_ended { freed.append(scene.step_to_end(1)) }
    expect names(freed).join(" ") == if is_refused { "Alarm Note Waker" } else { "" }
    outcomes.add(is_refused)
    if has_ended { break }
  }

  expect outcomes.size == 2
}

test "a ring goes all at once, and is returned a little at a time" {
  var scene = chain_scene(), freed = List<Freed<Text>>(), steps = 0, existed = true
  ring = scene.add_ring()
  loop {
    step = scene.system.collect_step(100)
    expect step.freed.size <= 100
    freed.extend(step.freed)
    steps += 1

    // It asks about a different sample after each step, and about everyone when the answer changes.
    exists = scene.system.has(ring[0])
    expect scene.system.actor_count() == if exists { 200_001 } else { 100_001 }
    for i in steps % 1000..long by 1000 { expect scene.system.has(ring[i]) == exists }
    if exists != existed or step.has_ended {
      expect ring.all(actor => not scene.system.has(actor))
      expect scene.system.addresses().size == 100_001
    }

    existed = exists
    if step.has_ended { break }
  }

  expect_once_each(freed, ring)
}

test "a full collection returns those that were gone, along with the new garbage" {
  var scene = Scene.new(), freed = List<Freed<Text>>()
  chain = scene.add_chain(long)
  ring = scene.add_ring()
  while freed.is_empty() { freed = scene.system.collect_step(100).freed }

  late = scene.system.spawn("Late")
  scene.system.learn(scene.screen, late)
  scene.system.forget(scene.screen, chain[0])
  expect_once_each(freed + scene.system.collect(), ring + chain)
  expect Set.of(scene.system.addresses()) == Set.of([scene.screen, late])
  expect not scene.system.is_busy(late) and scene.system.mail_count(late) == 0
  expect scene.system.address_list(late).is_empty()
  expect scene.step_to_end().is_empty()
}

test "explanations describe the collection before, until the decision" {
  var scene = chain_scene()
  elder = scene.system.spawn("Old")
  scene.system.learn(scene.screen, elder)
  expect scene.system.collect().is_empty() and scene.system.collect_step(100).freed.is_empty()
  scene.system.forget(scene.screen, elder)
  expect story(scene.system, elder) == "Screen faces the outside. Screen knows Old."
  expect names(scene.step_to_end() + scene.step_to_end()) == ["Old"]
  expect story(scene.system, elder) is none
}

test "each collection replaces the explanations of the one before, whichever kinds they are" {
  var scene = Scene.new(), last_story: Text? = none
  turns = [("A", false), ("B", true), ("C", true), ("D", false)]
  holders = turns.map(((name, _)) => scene.system.spawn(name))
  for holder in holders { scene.system.learn(scene.screen, holder) }

  token = scene.system.spawn("Token")
  for i, (name, in_steps) in turns {
    if i > 0 { scene.system.forget(holders[i - 1], token) }
    scene.system.learn(holders[i], token)
    expect story(scene.system, token) == last_story
    expect scene.collect(in_steps) == []

    last_story = "Screen faces the outside. Screen knows {name}. {name} knows Token."
    expect story(scene.system, token) == last_story
  }
}

test "a copy that's made between steps goes on by itself" {
  var original = Scene.new()
  note = original.system.spawn("Note")
  expect not original.system.collect_step(1).has_ended

  var twin = copy original
  twin.system.learn(twin.screen, note)
  expect original.collect(in_steps: true) == ["Note"]
  expect twin.collect(in_steps: true) == []
  expect story(twin.system, note) == "Screen faces the outside. Screen knows Note."
}

test "addresses that are passed again and again count until the next collection" {
  for steps in 1..1000 {
    var scene = chain_scene(20)
    (a, b, c) = (scene.system.spawn("A"), scene.system.spawn("B"), scene.system.spawn("C"))
    scene.system.start(a)
    for _ in 0..steps { _ = scene.system.collect_step(1) }
    if not scene.system.has(c) {
      expect steps > 20
      return
    }

    for _ in 0..1000 {
      scene.system.send(a, 0, [b, scene.screen])
      expect scene.system.receive(a) is not none
      scene.system.finish(a)
    }

    scene.system.send(a, 0, [b, scene.screen])
    expect names(scene.step_to_end(1)) == ["C"]

    expect scene.system.receive(a) is not none
    scene.system.finish(a)
    expect names(scene.step_to_end(1)) == ["A", "B"]
  }

  panic("the first collection never decided")
}
