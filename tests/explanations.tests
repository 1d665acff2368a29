import ../reasons { Fact, Reason }
import ../snapshot { Verdict }
import ./plain
import ./worlds { Actor, analyze }

fn story(world: [Actor], actor: u32) -> Text? {
  facts = try analyze(world).explain(actor)
  facts.map(fact => fact.sentence(number => "#{number}")).join(" ")
}

const printer = Actor { faces_outside: true }

test "an actor that the outside can reach is explained by the path to it" {
  world = [Actor { knows: [1], faces_outside: true }, Actor { mail: [[2]] }, Actor {}, Actor {}]
  expect story(world, 0) == "#0 faces the outside."
  expect story(world, 2) == "#0 faces the outside. #0 knows #1. A message for #1 mentions #2."
  expect story(world, 3) is none
}

test "an actor that the outside can't reach is explained by what could wake it" {
  world = [printer, Actor { knows: [0] }, Actor { knows: [1], mail: [[]] }]
  expect story(world, 1) == "#0 faces the outside. #1 knows #0. #2 knows #1. #2 has mail."
  expect analyze(world).why(1)
    == Reason<u32> { waking: :known_by(2, :address_list), contact: :knows(0, :address_list) }
}

test "a path can change direction" {
  world = [
    printer,
    Actor { knows: [0, 2], is_busy: true },
    Actor {},
    Actor { knows: [2], is_busy: true },
  ]
  expect story(world, 3)
    == "#0 faces the outside. #1 knows #0. #1 is busy. #1 knows #2. #3 knows #2. #3 is busy."
}

test "an explanation doesn't go the long way around" {
  workers = List.filled_by(5, before => Actor { knows: [u32(before), 0], is_busy: true })
  expect story([printer] + workers, 5) == "#0 faces the outside. #5 knows #0. #5 is busy."
}

test "the path from the outside is a shortest one" {
  far = [Actor { knows: [1], faces_outside: true }, Actor { knows: [2] }, Actor {}]
  world = far[..] + [Actor { knows: [1, 2], faces_outside: true }]
  expect story(world, 2) == "#3 faces the outside. #3 knows #2."
}

fn is_true(fact: Fact<u32>, world: [Actor]) -> Bool {
  match fact {
    :faces_outside(actor) => world[actor].faces_outside
    :busy(actor) => world[actor].is_busy
    :has_mail(actor) => not world[actor].mail.is_empty()
    :knows(holder, target, :address_list) => world[holder].knows.has(target)
    :knows(holder, target, :mailbox) => world[holder].mail.any(addresses => addresses.has(target))
  }
}

// Returns a world in which nothing is so but these facts.
fn world_of(facts: [Fact<u32>], size: Size) -> List<Actor> {
  var world = List.filled(size, Actor {})
  for fact in facts {
    match fact {
      :faces_outside(actor) => world[actor].faces_outside = true
      :busy(actor) => world[actor].is_busy = true
      :has_mail(actor) => world[actor].mail.push([])
      :knows(holder, target, :address_list) => world[holder].knows.push(target)
      :knows(holder, target, :mailbox) => world[holder].mail.push([target])
    }
  }

  world
}

pub fn expect_explains(facts: [Fact<u32>], actor: u32, world: [Actor]) {
  expect facts.all(fact => is_true(fact, world))
  expect not plain.garbage(world_of(facts, world.size)).has(actor)
  expect facts[0] is :faces_outside(_) and Set.of(facts).size == facts.size
}

fn expect_good_explanations(world: [Actor]) {
  verdict = analyze(world)
  for number in 0..world.size {
    actor = u32(number)
    expect (verdict.why(actor) is not none) == verdict.survives(actor)
    expect (verdict.explain(actor) is not none) == verdict.survives(actor)

    facts = verdict.explain(actor) else continue
    expect_explains(facts, actor, world)
    expect_wakeable(world, actor, other => verdict.why(other))
  }
}

// An explanation leaves out the `waking` of an actor that a survivor knows, so this follows it.
pub fn expect_wakeable(world: [Actor], survivor: u32, why: fn(u32) -> Reason<u32>?) {
  var actor = survivor, seen = Set<u32>()
  loop {
    expect seen.add(actor)
    reason = why(actor) else panic("a waker didn't survive")
    match reason.waking {
      :faces_outside => expect is_true(:faces_outside(actor), world)
      :busy => expect is_true(:busy(actor), world)
      :has_mail => expect is_true(:has_mail(actor), world)
      :known_by(holder, place) => expect is_true(:knows(holder, actor, place), world)
    }

    :known_by(waker, _) = reason.waking else return
    actor = waker
  }
}

test "in every small world, each explanation is true and is enough by itself" {
  worlds.each_small_world(world => expect_good_explanations(world))
}

test "in random worlds, each explanation is true and is enough by itself" (seed: u64) {
  expect_good_explanations(worlds.random_world(seed, 10))
  expect_good_explanations(worlds.random_world(seed, 80))
}
