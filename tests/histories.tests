// Makes long series of calls on a System and on a plain list of actors, and compares the two.
import random
import ../actorgc { Address, Fact, System, SystemError }
import ../reasons
import ./explanations
import ./plain
import ./worlds { Actor }

// The model numbers actors in the order that they were spawned, and never reuses a number. It sets
// a freed one back to an idle actor that knows nobody.
type ModelActor {
  address: Address,
  is_freed: Bool = false,
  faces_outside: Bool = false,
  is_busy: Bool = false,
  known: List<u32> = [],
  in_hand: List<u32> = [],
  mail: List<(Int, List<u32>)> = [],
}

// An actor's state is its number, and a message's body is a random one.
type Pair { system: System<u32, Int>, model: List<ModelActor>, rng: random.Rng }

type Step = spawn | learn | forget | send | receive | start | finish | turn | collect

// Usually returns an actor that's alive, but sometimes one that has been freed.
fn Pair.pick(edit self) -> u32 {
  alive = @numbers().filter(number => not @model[number].is_freed)
  if @rng.chance(0.9) and @rng.choice(alive) is some(number) { return number }
  u32(@rng.below(@model.size))
}

fn Pair.numbers(self) -> List<u32> { List.filled_by(@model.size, number => u32(number)) }

fn Pair.addresses(self, numbers: [u32]) -> List<Address> {
  numbers.map(number => @model[number].address)
}

fn Pair.spawn(edit self, faces_outside: Bool) {
  address = @system.spawn(u32(@model.size), faces_outside)
  expect @model.all(actor => actor.address != address)
  @model.push(ModelActor { address, faces_outside })
}

// The system's call comes first, so the model is left alone if that's refused.
fn Pair.apply(edit self, step: Step, number: u32, others: [u32]) {
  address = @model[number].address
  carried = @addresses(others)
  edit actor = @model[number]
  match step {
    :spawn => @spawn(@rng.chance(0.1))
    :collect => @collect()
    :learn => {
      @system.learn(address, carried[0])
      actor.known.push_unique(others[0])
    }
    :forget => {
      @system.forget(address, carried[0])
      actor.known.retain(target => target != others[0])
    }
    :send => {
      body = @rng.below(1000)
      @system.send(address, body, carried)
      actor.mail.push((body, others))
    }
    :receive => {
      received = @system.receive(address)
      expect (received is none) == actor.mail.is_empty()
      message = received else return
      (body, numbers) = actor.mail.remove(0)
      actor.is_busy = true
      actor.in_hand.extend(numbers)
      expect message.body == body and message.addresses == @addresses(numbers)
    }
    :start => {
      @system.start(address)
      actor.is_busy = true
    }
    :finish => {
      @system.finish(address)
      actor.is_busy = false
      actor.in_hand = []
    }
    :turn => {
      faces_outside = @rng.chance(0.3)
      @system.set_faces_outside(address, faces_outside)
      actor.faces_outside = faces_outside
    }
  }
}

fn Pair.collect(edit self) {
  world = @model.map(actor => Actor {
    knows: actor.known + actor.in_hand,
    mail: actor.mail.map(message => message.1),
    is_busy: actor.is_busy,
    faces_outside: actor.faces_outside,
  })

  expected = plain.garbage(world).filter(number => not @model[number].is_freed)
  freed = @system.collect().sorted_by(each => each.state)
  expect freed.map(each => each.state) == expected
  expect freed.map(each => each.address) == @addresses(expected)
  for number in expected {
    @model[number] = ModelActor { address: @model[number].address, is_freed: true }
  }

  for number, actor in @model {
    expect (@system.explain(actor.address) is none) == actor.is_freed
    facts = @system.explain(actor.address) else continue
    explanations.expect_explains(facts.map(fact => @numbered(fact)), u32(number), world)
  }
}

fn Pair.numbered(self, fact: Fact) -> reasons.Fact<u32> {
  match fact {
    :faces_outside(actor) => :faces_outside(@number_of(actor))
    :busy(actor) => :busy(@number_of(actor))
    :has_mail(actor) => :has_mail(@number_of(actor))
    :knows(holder, target, place) => :knows(@number_of(holder), @number_of(target), place)
  }
}

fn Pair.number_of(self, address: Address) -> u32 {
  @system.state(address) else panic("an explanation names a freed actor")
}

fn Pair.expect_alike(self) {
  alive = @numbers().filter(number => not @model[number].is_freed)
  expect @system.actor_count() == alive.size
  expect Set.of(@system.addresses()) == Set.of(@addresses(alive))
  for number, actor in @model {
    expect @system.has(actor.address) != actor.is_freed
    if actor.is_freed { continue }

    expect @system.state(actor.address) == u32(number)
    expect @system.is_busy(actor.address) == actor.is_busy
    expect @system.mail_count(actor.address) == actor.mail.size
    expect Set.of(@system.address_list(actor.address)) == Set.of(@addresses(actor.known))

    held = actor.known + actor.in_hand + actor.mail.flat_map(message => message.1)
    expect held.all(target => @system.has(@model[target].address))
  }
}

test "a system behaves like a plain list of actors, through many collections" (seed: u64) {
  var pair = Pair { system: System.new(), model: [], rng: random.new(seed) }
  pair.spawn(true)
  for _ in 0..150 {
    step = Step.all[
      pair.rng.weighted([4.0, 5.0, 3.0, 4.0, 3.0, 1.0, 2.0, 0.5, 1.0]) else panic("no weights")
    ]
    number = pair.pick()
    other_count = match step {
      :learn | :forget => 1
      :send => pair.rng.below(3)
      else => 0
    }

    others = List.filled_by(other_count, _ => pair.pick())

    needed: List<u32> = match step {
      :spawn | :collect => []
      :forget => [number]
      else => others + [number]
    }

    if needed.any(each => pair.model[each].is_freed) {
      expect pair.apply(step, number, others) fails SystemError.no_such_actor(_)
    } else {
      pair.apply(step, number, others)
    }

    pair.expect_alike()
  }
}
