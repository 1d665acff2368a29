import random
import ../tests/plain
import ../tests/worlds { Actor }

fn statuses_in(world: [Actor]) -> List<Fact<u32>> {
  var facts = List<Fact<u32>>()
  for number, actor in world {
    if actor.faces_outside { facts.push(:faces_outside(u32(number))) }
    if actor.is_busy { facts.push(:busy(u32(number))) }
    if not actor.mail.is_empty() { facts.push(:has_mail(u32(number))) }
  }

  facts
}

fn Tracer.read(edit self, holder: u32, actor: Actor, edit rng: random.Rng) {
  for target in actor.knows {
    @note(:knows(holder, target, :address_list), may_repeat: rng.chance(0.5))
  }

  for target in actor.mail.flat_map(each => each) {
    @note(:knows(holder, target, :mailbox), may_repeat: rng.chance(0.5))
  }
}

// It does all the work that it can after each status, so an outside that comes late finds ties.
fn Tracer.expect_right(edit self, world: [Actor], edit rng: random.Rng) {
  var facts = statuses_in(world)
  rng.shuffle(edit facts)
  @clear()
  @grow_to(world.size)
  for fact in facts {
    @note(fact)
    while @next_to_read() is some(holder) { @read(holder, world[holder], edit rng) }
    while @spread() {}
  }

  numbers = List.filled_by(world.size, number => u32(number))
  expect numbers.filter(number => not @survivors.has(number)) == plain.garbage(world)
  expect numbers.filter(number => @grounds.why(number) is none) == plain.garbage(world)
}

test "one tracer finds the survivors of every small world in turn" {
  var tracer = Tracer.new(), rng = random.new(1)
  worlds.each_small_world(world => tracer.expect_right(world, edit rng))
}

test "one tracer finds the survivors of random worlds in turn" (seed: u64) {
  var tracer = Tracer.new(), rng = random.new(seed)
  for size in [80, 10, 40] {
    tracer.expect_right(worlds.random_world(seed, size), edit rng)
  }
}
