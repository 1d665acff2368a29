// Makes long series of calls on a System and on a plain list of actors, and compares the two.
import random
import ../actorgc { Address, Fact, Reason, System, SystemError }
import ../reasons
import ./explanations
import ./plain
import ./plain_search
import ./worlds { Actor }

// The model numbers actors in the order that they were spawned, and never reuses a number. It sets
// a freed one back to an idle actor that knows nobody.
type ModelActor {
  address: Address,
  is_freed: Bool = false,
  faces_outside: Bool = false,
  is_handling: Bool = false,
  starts: Int = 0,
  known: List<u32> = [],
  in_hand: List<u32> = [],
  mail: List<(Int, List<u32>)> = [],
  reason: Reason? = none,
}

fn ModelActor.is_busy(self) -> Bool { @is_handling or @starts > 0 }

fn ModelActor.cost(self) -> Int {
  7 + 3 * (@known.size + Set.of(@in_hand).size) + @mail.sum(message => 2 + 3 * message.1.size)
}

// An actor's state is its number, and a message's body is a random one.
type Pair {
  system: System<u32, Int>,
  model: List<ModelActor>,
  order: List<u32> = [],  // The actors that haven't been returned, as `addresses` would list them.
  seen: Seen? = none,  // It's none unless a collection in steps has begun, and has yet to decide.
  most_budget: Size = 0,
  allowance: Int = 0,  // The README says that the collection needs no more budget than this to end.
  rng: random.Rng,
}

// How many actors there were when a collection began, and all that has been so at any time since.
type Seen { first_count: Size, world: List<Actor> }

type Call =
  | spawn
  | learn
  | forget
  | send
  | receive
  | start
  | finish
  | set_faces_outside
  | collect
  | stop
  | collect_step
  | quit

// How often a history makes each call, compared with the others.
data Mix {
  spawn: F64 = 0.0,
  learn: F64 = 0.0,
  forget: F64 = 0.0,
  send: F64 = 0.0,
  receive: F64 = 0.0,
  start: F64 = 0.0,
  finish: F64 = 0.0,
  set_faces_outside: F64 = 0.0,
  collect: F64 = 0.0,
  stop: F64 = 0.0,
  collect_step: F64 = 0.0,
  quit: F64 = 0.0,
}

fn Mix.weight(self, call: Call) -> F64 {
  match call {
    :spawn => @spawn
    :learn => @learn
    :forget => @forget
    :send => @send
    :receive => @receive
    :start => @start
    :finish => @finish
    :set_faces_outside => @set_faces_outside
    :collect => @collect
    :stop => @stop
    :collect_step => @collect_step
    :quit => @quit
  }
}

fn Mix.choose(self, edit rng: random.Rng) -> Call {
  Call.all[rng.weighted(Call.all.map(call => @weight(call))) else panic("the mix has no calls")]
}

// Usually returns an actor that's alive, but sometimes one that has been freed.
fn Pair.pick(edit self) -> u32 {
  alive = @numbers().filter(number => not @model[number].is_freed)
  if @rng.chance(0.9) and @rng.choice(alive) is some(number) { return number }
  u32(@rng.below(@model.size))
}

fn Pair.numbers(self) -> List<u32> { List.filled_by(@model.size, number => u32(number)) }

fn Pair.addresses(self, numbers: [u32]) -> List<Address> {
  numbers.map(number => @model[number].address)
}

fn Pair.spawn(edit self, faces_outside: Bool) {
  address = @system.spawn(u32(@model.size), faces_outside)
  expect @model.all(actor => actor.address != address)
  @order.push(u32(@model.size))
  @model.push(ModelActor { address, faces_outside })
}

// The system's call comes first, so the model is left alone if that's refused.
fn Pair.apply(edit self, call: Call, number: u32, others: [u32]) {
  address = @model[number].address
  carried = @addresses(others)
  if call is :spawn | :learn | :send { @allowance += 7 }
  edit actor = @model[number]
  match call {
    :spawn => @spawn(@rng.chance(0.1))
    :collect => @collect()
    :collect_step => @collect_step(@rng.below(@most_budget + 1))
    :learn => {
      @system.learn(address, carried[0])
      actor.known.push_unique(others[0])
    }
    :forget => {
      @system.forget(address, carried[0])
      if actor.known.find(others[0]) is some(at) { actor.known.swap_remove(at) }
    }
    :send => {
      body = @rng.below(1000)
      @system.send(address, body, carried)
      actor.mail.push((body, others))
      @allowance += 5 * others.size
    }
    :receive => {
      received = @system.receive(address)
      expect (received is none) == actor.mail.is_empty()
      message = received else return
      (body, numbers) = actor.mail.remove(0)
      actor.is_handling = true
      actor.in_hand.extend(numbers)
      @allowance += 5 * numbers.size
      expect message.body == body and message.addresses == @addresses(numbers)
    }
    :start => {
      @system.start(address)
      actor.starts += 1
    }
    :stop => {
      @system.stop(address)
      actor.starts -= 1
    }
    :finish => {
      @system.finish(address)
      actor.is_handling = false
      actor.in_hand = []
    }
    :set_faces_outside => {
      faces_outside = @rng.chance(0.3)
      @system.set_faces_outside(address, faces_outside)
      actor.faces_outside = faces_outside
    }
    :quit => {
      returned = @system.quit(address)
      queued = replace(edit actor, ModelActor { address, reason: actor.reason }).mail
      expect returned.map(message => (message.body, message.addresses))
        == queued.map(((body, numbers)) => (body, @addresses(numbers)))
    }
  }
}

fn Pair.world(self) -> List<Actor> {
  @model.map(actor => Actor {
    knows: actor.known + actor.in_hand,
    mail: actor.mail.map(message => message.1),
    is_busy: actor.is_busy(),
    faces_outside: actor.faces_outside,
  })
}

fn Pair.collect(edit self) {
  world = @world()
  expected = plain.garbage(world).filter(number => @order.has(number))
  var gone = List<u32>()
  for position, number in reverse copy @order {
    if @model[number].is_freed { gone.push(@order.swap_remove(position)) }
  }

  @seen = none
  in_order = @system.collect()
  expect in_order.map(each => each.state) == @collect_model(world) + gone

  freed = in_order.sorted_by(each => each.state)
  expect freed.map(each => each.state) == expected
  expect freed.map(each => each.address) == @addresses(expected)
  for number in expected {
    @model[number] = ModelActor { address: @model[number].address, is_freed: true }
  }

  for number, actor in @model {
    expect (@system.explain(actor.address) is none) == actor.is_freed
    facts = @system.explain(actor.address) else continue
    explanations.expect_explains(facts.map(fact => @numbered(fact)), u32(number), world)
  }
}

fn Pair.collect_step(edit self, budget: Size) {
  is_searching = budget > 0 and @order.all(number => not @model[number].is_freed)
  if is_searching and @seen is none {
    @seen = Seen { first_count: @model.size, world: @world() }
    @allowance = 4 + @order.sum(number => @model[number].cost())
  }

  count = @system.actor_count()
  step = @system.collect_step(budget)
  if is_searching and (step.has_ended or @system.actor_count() < count) { @expect_fair_decision() }

  @allowance -= budget
  expect budget == 0 or step.has_ended or @allowance > 0
  expect step.freed.size <= budget
  for freed in step.freed {
    expect @model[freed.state].is_freed and @model[freed.state].address == freed.address
    @order.swap_remove(@order.find(freed.state) else panic("an actor was returned twice"))
  }

  expect step.has_ended
    == (budget > 0 and @seen is none and @order.all(number => not @model[number].is_freed))
}

// The model follows the system's choice, once it has checked that the rules for steps allow it.
fn Pair.expect_fair_decision(edit self) {
  seen = @seen.take() else panic("no collection has begun")
  (may_go, must_go) = (plain.garbage(@world()), plain.garbage(seen.world))
  for number in copy @order {
    address = @model[number].address
    if @system.has(address) {
      expect number >= seen.first_count or not must_go.has(number)
      facts = @system.explain(address) else panic("a survivor has no explanation")
      explanations.expect_explains(facts.map(fact => @numbered(fact)), number, seen.world)
      explanations.expect_wakeable(seen.world, number, other => {
        @system.why(@model[other].address).map(reason => reason.renamed(each => @number_of(each)))
      })

      @model[number].reason = @system.why(address)
    } else {
      expect may_go.has(number) and @system.explain(address) is none
      @model[number] = ModelActor { address, is_freed: true }
    }
  }
}

fn Seen.add(edit self, now: [Actor]) {
  @world.grow_to(now.size, Actor {})
  for number, actor in now {
    edit ever = @world[number]
    for target in actor.knows { ever.knows.push_unique(target) }
    for addresses in actor.mail { ever.mail.push_unique(addresses) }
    ever.is_busy = ever.is_busy or actor.is_busy
    ever.faces_outside = ever.faces_outside or actor.faces_outside
  }
}

// Gives each actor the plain search's reason, and returns the rest in the order that they're freed.
fn Pair.collect_model(edit self, world: [Actor]) -> List<u32> {
  order = copy @order
  found = plain_search.reasons(order.map(number => Actor {
    ..world[number],
    knows: positions(world[number].knows, order),
    mail: world[number].mail.map(addresses => positions(addresses, order)),
  }))

  addresses = @addresses(order)
  var freed = List<u32>()
  for position, reason in reverse found {
    @model[order[position]].reason = reason.map(each => each.renamed(other => addresses[other]))
    if reason is none { freed.push(@order.swap_remove(position)) }
  }

  freed
}

fn positions(numbers: [u32], order: [u32]) -> List<u32> {
  numbers.map(number => u32(order.find(number) else panic("a freed actor is still known")))
}

fn Pair.numbered(self, fact: Fact) -> reasons.Fact<u32> {
  match fact {
    :faces_outside(actor) => :faces_outside(@number_of(actor))
    :busy(actor) => :busy(@number_of(actor))
    :has_mail(actor) => :has_mail(@number_of(actor))
    :knows(holder, target, place) => :knows(@number_of(holder), @number_of(target), place)
  }
}

fn Pair.number_of(self, address: Address) -> u32 {
  @system.state(address) else panic("an explanation names a freed actor")
}

fn Pair.expect_alike(self) {
  alive = @numbers().filter(number => not @model[number].is_freed)
  expect @system.actor_count() == alive.size
  expect Set.of(@system.addresses()) == Set.of(@addresses(alive))
  expect @system.addresses() == @addresses(@order.filter(number => not @model[number].is_freed))
  for number, actor in @model {
    expect @system.has(actor.address) != actor.is_freed
    expect @system.why(actor.address) == actor.reason
    if actor.is_freed { continue }

    expect @system.state(actor.address) == u32(number)
    expect @system.is_busy(actor.address) == actor.is_busy()
    expect @system.mail_count(actor.address) == actor.mail.size
    expect @system.address_list(actor.address) == @addresses(actor.known)

    held = actor.known + actor.in_hand + actor.mail.flat_map(message => message.1)
    expect held.all(target => @system.has(@model[target].address))
  }
}

// `most_carried` limits a message's addresses.
fn Pair.make_any_call(edit self, mix: Mix, most_carried: Int) {
  call = mix.choose(edit @rng)
  number = @pick()
  other_count = match call {
    :learn | :forget => 1
    :send => @rng.below(most_carried + 1)
    else => 0
  }

  others = List.filled_by(other_count, _ => @pick())

  needed: List<u32> = match call {
    :spawn | :collect | :collect_step => []
    :forget => [number]
    else => others + [number]
  }

  if needed.any(each => @model[each].is_freed) {
    expect @apply(call, number, others) fails SystemError.no_such_actor(_)
  } else if call is :stop and @model[number].starts == 0 {
    refusal = SystemError.not_started(@model[number].address)
    expect @apply(call, number, others) fails refusal
  } else {
    @apply(call, number, others)
  }

  if @seen is not none {
    now = @world()
    if edit @seen is some(seen) { seen.add(now) }
  }
}

fn run_history(seed: u64, mix: Mix, most_carried: Int) {
  var pair = Pair { system: System.new(), model: [], rng: random.new(seed) }
  pair.spawn(true)
  for _ in 0..150 {
    pair.make_any_call(mix, most_carried)
    pair.expect_alike()
  }
}

test "a system behaves like a plain list of actors, through many collections" (seed: u64) {
  mix = Mix {
    spawn: 4.0,
    learn: 5.0,
    forget: 3.0,
    send: 4.0,
    receive: 3.0,
    start: 1.0,
    finish: 2.0,
    set_faces_outside: 0.5,
    collect: 1.0,
    stop: 1.0,
  }

  run_history(seed, mix, most_carried: 2)
}

test "a system behaves like a plain list of actors that have long address lists" (seed: u64) {
  mix = Mix {
    spawn: 1.5,
    learn: 14.0,
    forget: 5.0,
    send: 0.5,
    receive: 0.5,
    start: 0.5,
    finish: 0.5,
    set_faces_outside: 0.3,
    collect: 0.5,
    stop: 0.5,
  }

  run_history(seed, mix, most_carried: 2)
}

test "a system behaves like a plain list of actors that have much mail" (seed: u64) {
  mix = Mix {
    spawn: 1.0,
    learn: 0.5,
    forget: 0.5,
    send: 8.0,
    receive: 7.0,
    start: 0.5,
    finish: 2.0,
    set_faces_outside: 0.5,
    collect: 1.0,
    stop: 0.5,
  }

  run_history(seed, mix, most_carried: 5)
}

test "a system behaves like a plain list of actors that have much work of their own" (seed: u64) {
  mix = Mix {
    spawn: 1.0,
    learn: 2.0,
    forget: 0.5,
    send: 4.0,
    receive: 4.0,
    start: 5.0,
    finish: 3.0,
    set_faces_outside: 0.2,
    collect: 1.0,
    stop: 6.0,
  }

  run_history(seed, mix, most_carried: 2)
}

test "a system behaves like a plain list of actors that often quit" (seed: u64) {
  mix = Mix {
    spawn: 3.0,
    learn: 8.0,
    forget: 1.0,
    send: 6.0,
    receive: 2.0,
    start: 3.0,
    finish: 0.5,
    set_faces_outside: 1.5,
    collect: 0.5,
    stop: 1.0,
    quit: 2.0,
  }

  run_history(seed, mix, most_carried: 3)
}

// There are enough of them for both searches to go in batches: the one from the outside, and the
// one from the busy actors that it didn't reach.
test "a system behaves like a plain list of actors that are a crowd" (seed: u64) {
  mix = Mix {
    learn: 3.0,
    forget: 0.5,
    send: 4.0,
    receive: 4.0,
    start: 1.0,
    finish: 0.5,
    set_faces_outside: 0.2,
    stop: 0.5,
  }

  var pair = Pair { system: System.new(), model: [], rng: random.new(seed) }
  for _ in 0..3 {
    for number in 0..120 { pair.spawn(number < 18) }
    for _ in 0..6 {
      hub = pair.order[pair.rng.below(pair.order.size)]
      for _ in 0..4 + pair.rng.below(12) {
        pair.apply(:learn, hub, [pair.order[pair.rng.below(pair.order.size)]])
      }
    }

    for _ in 0..250 { pair.make_any_call(mix, most_carried: 2) }

    pair.collect()
    pair.expect_alike()
  }
}

// It begins with a small crowd, so that there's something to find in each of a collection's stages.
fn run_in_steps(seed: u64, mix: Mix, most_carried: Int) {
  var pair = Pair { system: System.new(), model: [], rng: random.new(seed) }
  pair.most_budget = 2 << pair.rng.below(6)
  for number in 0..4 + pair.rng.below(16) { pair.spawn(number == 0) }

  setting_up = Mix { ..mix, collect: 0.0, stop: 0.0, collect_step: 0.0, quit: 0.0 }
  for _ in 0..pair.rng.below(40) { pair.make_any_call(setting_up, most_carried) }
  for _ in 0..300 {
    pair.make_any_call(mix, most_carried)
    pair.expect_alike()
  }
}

test "collections in steps keep their rules, whatever is called between them" (seed: u64) {
  mix = Mix {
    spawn: 4.0,
    learn: 3.0,
    forget: 3.0,
    send: 2.0,
    receive: 3.0,
    start: 1.0,
    finish: 3.0,
    set_faces_outside: 0.5,
    collect: 0.1,
    stop: 1.0,
    collect_step: 20.0,
  }

  run_in_steps(seed, mix, most_carried: 2)
}

test "collections in steps keep their rules, while long address lists change" (seed: u64) {
  mix = Mix {
    spawn: 1.5,
    learn: 14.0,
    forget: 10.0,
    send: 0.5,
    receive: 0.5,
    start: 0.5,
    finish: 0.5,
    set_faces_outside: 0.5,
    collect: 0.1,
    stop: 0.5,
    collect_step: 20.0,
  }

  run_in_steps(seed, mix, most_carried: 2)
}

test "collections in steps keep their rules, while much mail comes and goes" (seed: u64) {
  mix = Mix {
    spawn: 2.0,
    learn: 0.2,
    forget: 0.5,
    send: 5.0,
    receive: 7.0,
    start: 0.5,
    finish: 4.0,
    set_faces_outside: 0.5,
    collect: 0.1,
    stop: 0.5,
    collect_step: 20.0,
  }

  run_in_steps(seed, mix, most_carried: 4)
}

test "collections in steps keep their rules, while actors quit and are used again" (seed: u64) {
  mix = Mix {
    spawn: 3.0,
    learn: 5.0,
    forget: 1.0,
    send: 8.0,
    receive: 1.0,
    start: 1.0,
    finish: 0.5,
    set_faces_outside: 2.0,
    collect: 0.1,
    stop: 0.5,
    collect_step: 20.0,
    quit: 3.0,
  }

  run_in_steps(seed, mix, most_carried: 3)
}

test "collections in steps keep their rules, while mailboxes are emptied and refilled" (seed: u64) {
  mix = Mix {
    spawn: 0.3,
    learn: 1.0,
    forget: 0.2,
    send: 30.0,
    receive: 0.5,
    start: 0.5,
    finish: 0.5,
    set_faces_outside: 3.0,
    collect: 0.1,
    stop: 0.2,
    collect_step: 8.0,
    quit: 5.0,
  }

  run_in_steps(seed, mix, most_carried: 2)
}

test "a full collection can cut into a collection in steps at any point" (seed: u64) {
  mix = Mix {
    spawn: 8.0,
    learn: 5.0,
    forget: 3.0,
    send: 3.0,
    receive: 2.0,
    start: 1.0,
    finish: 2.0,
    set_faces_outside: 0.5,
    collect: 1.5,
    stop: 1.0,
    collect_step: 20.0,
  }

  run_in_steps(seed, mix, most_carried: 2)
}

test "with no changes between its steps, a collection frees what a full one would" (seed: u64) {
  mix = Mix {
    learn: 4.0,
    forget: 2.0,
    send: 2.0,
    receive: 2.0,
    start: 1.0,
    finish: 1.0,
    set_faces_outside: 0.5,
  }

  var pair = Pair { system: System.new(), model: [], rng: random.new(seed) }
  for _ in 0..3 {
    for number in 0..40 { pair.spawn(number == 0) }
    for _ in 0..80 { pair.make_any_call(mix, most_carried: 2) }

    var twin = copy pair.system
    twin.collect()
    pair.collect_step(1)
    while pair.seen is not none or pair.order.size > pair.system.actor_count() {
      pair.collect_step(pair.rng.below(30))
    }

    expect Set.of(pair.system.addresses()) == Set.of(twin.addresses())
  }
}
