// Lemmas that tie a collection's grounds to the rules.

part of grounds

// Whether it keeps each survivor of a world, and each actor that a kept one knows there.
pub spec fn Grounds.spares(self, world: World) -> Bool {
  every actor: u32 {
    (if world.survives(actor) or world.actor(actor).faces_outside { @keeps(actor) })
      and every target: u32 {
        if @keeps(actor) and world.knows(actor, target) { @keeps(target) }
      }
  }
}

pub proof fn complete_grounds_spare(grounds: Grounds, world: World) {
  require grounds.is_complete() and every fact: Fact<u32> {
    if world.bears_out(fact) and (if fact is :knows(holder, _, _) { grounds.wakes(holder) }) {
      grounds.facts.has(fact)
    }
  }

  claim grounds.spares(world) and grounds.is_explainable()

  prove every holder: u32 {
    every target: u32 {
      if grounds.wakes(holder) and world.knows(holder, target) {
        grounds.wakes(target) and grounds.keeps(holder) == grounds.keeps(target)
      }
    }
  } by {
    prove grounds.facts.has(:knows(holder, target, :address_list))
      or grounds.facts.has(:knows(holder, target, :mailbox))
  }

  prove every actor: u32 {
    if world.actor(actor).faces_outside { grounds.keeps(actor) }
  } by {
    prove grounds.facts.has(:faces_outside(actor))
  }

  prove every actor: u32 {
    if world.is_active(actor) { grounds.wakes(actor) }
  } by {
    prove grounds.keeps(actor)
      or grounds.facts.has(:busy(actor))
      or grounds.facts.has(:has_mail(actor))
  }

  nobody_else_runs(world, grounds.woken.as_bits())
  nobody_else_survives(world, grounds.kept.as_bits())
}

// An actor is only kept if it survives wherever all the facts are true together.
pub proof fn facts_are_enough(grounds: Grounds) {
  claim every actor: u32 {
    if grounds.keeps(actor) { are_enough(grounds.facts, actor) }
  }

  prove every actor: u32 {
    every world: World {
      if grounds.keeps(actor) and world.bears_out_all(grounds.facts) { world.survives(actor) }
    }
  } by {
    kept_survive(grounds, world, actor)
  }
}

proof fn kept_survive(grounds: Grounds, world: World, actor: u32) {
  require grounds.keeps(actor) and world.bears_out_all(grounds.facts)
  decreases grounds.survival_rank(actor)
  claim world.survives(actor)

  surviving_spreads(world)
  woken_can_run(grounds, world, actor)
  if grounds.next_step(actor) is some(contact) { kept_survive(grounds, world, contact) }
}

proof fn woken_can_run(grounds: Grounds, world: World, actor: u32) {
  require grounds.wakes(actor) and world.bears_out_all(grounds.facts)
  decreases grounds.waking_rank(actor)
  claim world.can_run(actor)

  waking_spreads(world)
  if grounds.note(actor).waking is :known_by(waker, _) { woken_can_run(grounds, world, waker) }
}
