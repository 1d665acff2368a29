// Why an explanation's facts are enough. Each of these is about every world in which they're true.

part of explaining

spec fn has_all(facts: [Fact<u32>], some_facts: [Fact<u32>]) -> Bool {
  every fact in some_facts { facts.has(fact) }
}

spec fn pass_survival(facts: [Fact<u32>], from: u32, to: u32) -> Bool {
  every world: World {
    if world.bears_out_all(facts) and world.survives(from) { world.survives(to) }
  }
}

proof fn path_grows(steps: [Fact<u32>], holder: u32, last: u32, place: Place, survivor: u32) {
  require pass_survival(steps, last, survivor)

  spec longer = steps + [Fact<u32>.knows(holder, last, place)]
  claim pass_survival(longer, holder, survivor)

  prove every world: World {
    if world.bears_out_all(longer) and world.survives(holder) { world.survives(survivor) }
  } by {
    surviving_spreads(world)
  }
}

proof fn path_ends(steps: [Fact<u32>], facts: [Fact<u32>], last: u32, survivor: u32) {
  require pass_survival(steps, last, survivor)
  require has_all(facts, steps) and facts.has(:faces_outside(last))
  claim are_enough(facts, survivor)
}

spec fn shows_running(facts: [Fact<u32>], actor: u32) -> Bool {
  every world: World {
    if world.bears_out_all(facts) { world.can_run(actor) }
  }
}

spec fn show_running(facts: [Fact<u32>], actors: [u32]) -> Bool {
  every actor in actors { shows_running(facts, actor) }
}

proof fn more_facts_show_running(facts: [Fact<u32>], more: [Fact<u32>], actors: [u32]) {
  require has_all(more, facts) and show_running(facts, actors)
  claim show_running(more, actors)
}

proof fn contact_is_enough(
  old_facts: [Fact<u32>],
  facts: [Fact<u32>],
  actor: u32,
  contact: Contact<u32>,
  shown: [u32],
) {
  require has_all(facts, old_facts)
  require show_running(old_facts, shown) or show_running(facts, shown)
  require match contact {
    :faces_outside => facts.has(:faces_outside(actor))
    :known_by(holder, place) =>
      are_enough(old_facts, holder) and facts.has(:knows(holder, actor, place))
    :knows(target, place) =>
      are_enough(old_facts, target) and facts.has(:knows(actor, target, place)) and shown.has(actor)
  }

  claim are_enough(facts, actor) and shows_running(facts, actor) and show_running(facts, shown)

  prove every world: World {
    if world.bears_out_all(facts) { world.survives(actor) and world.can_run(actor) }
  } by {
    surviving_spreads(world)
    survivors_can_run(world)
  }
}

spec fn pass_running(facts: [Fact<u32>], from: u32, to: u32) -> Bool {
  every world: World {
    if world.bears_out_all(facts) and world.can_run(from) { world.can_run(to) }
  }
}

// Whether the facts show that an actor can run, or will once they show it of an earlier waker.
spec fn is_shown(source: any Reasoned, facts: [Fact<u32>], actor: u32, waker: u32) -> Bool {
  shows_running(facts, actor)
    or (pass_running(facts, waker, actor) and source.waking_rank(waker) < source.waking_rank(actor))
}

proof fn waking_is_shown(
  source: any Reasoned,
  old_facts: [Fact<u32>],
  facts: [Fact<u32>],
  actor: u32,
  waking: Waking<u32>,
  next: u32,
) {
  require has_all(facts, old_facts)
  require match waking {
    :faces_outside => facts.has(:faces_outside(actor))
    :busy => facts.has(:busy(actor))
    :has_mail => facts.has(:has_mail(actor))
    :known_by(holder, place) => holder == next
      and facts.has(:knows(holder, actor, place))
      and source.waking_rank(holder) < source.waking_rank(actor)
  }

  claim is_shown(source, facts, actor, next)
  claim every shown: u32 {
    if is_shown(source, old_facts, shown, actor) { is_shown(source, facts, shown, next) }
  }

  prove every world: World {
    if world.bears_out_all(facts) and (waking is not :known_by(_, _) or world.can_run(next)) {
      world.can_run(actor)
    }
  } by {
    waking_spreads(world)
  }
}

proof fn all_are_shown(source: any Reasoned, facts: [Fact<u32>], shown: [u32], last: u32) {
  require shown.has(last) and every actor in shown { is_shown(source, facts, actor, last) }
  claim show_running(facts, shown)
}
