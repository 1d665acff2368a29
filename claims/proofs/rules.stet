// Lemmas about the rules. Other proofs use these, and don't look at the definitions.

part of rules

pub proof fn waking_spreads(world: World) {
  claim every actor: u32 {
    if world.is_active(actor) { world.can_run(actor) }
  }

  claim every holder: u32 {
    every target: u32 {
      if world.can_run(holder) and world.knows(holder, target) { world.can_run(target) }
    }
  }

  prove every actor: u32 {
    if world.is_active(actor) { world.can_run(actor) }
  } by {
    runs_after(world, Steps { count: 0 }, actor)
  }

  prove every holder: u32 {
    every target: u32 {
      every steps: Steps {
        if world.can_run_within(steps.count, holder) and world.knows(holder, target) {
          world.can_run(target)
        }
      }
    }
  } by {
    runs_after(world, Steps { count: max(steps.count, 0) + 1 }, target)
  }
}

proof fn runs_after(world: World, steps: Steps, actor: u32) {
  claim if world.can_run_within(steps.count, actor) { world.can_run(actor) }
}

pub proof fn surviving_spreads(world: World) {
  claim every actor: u32 {
    if world.actor(actor).faces_outside { world.survives(actor) }
  }

  claim every survivor: u32 {
    every actor: u32 {
      if world.survives(survivor) and world.is_kept_by(actor, survivor) { world.survives(actor) }
    }
  }

  prove every actor: u32 {
    if world.actor(actor).faces_outside { world.survives(actor) }
  } by {
    survives_after(world, Steps { count: 0 }, actor)
  }

  prove every survivor: u32 {
    every actor: u32 {
      every steps: Steps {
        if world.survives_within(steps.count, survivor) and world.is_kept_by(actor, survivor) {
          world.survives(actor)
        }
      }
    }
  } by {
    survives_after(world, Steps { count: max(steps.count, 0) + 1 }, actor)
  }
}

proof fn survives_after(world: World, steps: Steps, actor: u32) {
  claim if world.survives_within(steps.count, actor) { world.survives(actor) }
}

// A group that the rule adds nobody to already has all who can run.
pub proof fn nobody_else_runs(world: World, group: Bits) {
  require world.wakes_only(group)
  claim every actor: u32 {
    if world.can_run(actor) { group.holds(actor) }
  }

  prove every steps: Steps {
    every actor: u32 {
      if world.can_run_within(steps.count, actor) { group.holds(actor) }
    }
  } by {
    nobody_else_runs_within(world, group, steps.count)
  }
}

spec fn World.wakes_only(self, group: Bits) -> Bool {
  every actor: u32 {
    (if @is_active(actor) { group.holds(actor) }) and every target: u32 {
      if group.holds(actor) and @knows(actor, target) { group.holds(target) }
    }
  }
}

proof fn nobody_else_runs_within(world: World, group: Bits, steps: Int) {
  require world.wakes_only(group)
  decreases steps
  claim every actor: u32 {
    if world.can_run_within(steps, actor) { group.holds(actor) }
  }

  if steps > 0 { nobody_else_runs_within(world, group, steps - 1) }
}

// The same goes for the survivors.
pub proof fn nobody_else_survives(world: World, group: Bits) {
  require world.keeps_only(group)
  claim every actor: u32 {
    if world.survives(actor) { group.holds(actor) }
  }

  prove every steps: Steps {
    every actor: u32 {
      if world.survives_within(steps.count, actor) { group.holds(actor) }
    }
  } by {
    nobody_else_survives_within(world, group, steps.count)
  }
}

spec fn World.keeps_only(self, group: Bits) -> Bool {
  every actor: u32 {
    (if @actor(actor).faces_outside { group.holds(actor) }) and every survivor: u32 {
      if group.holds(survivor) and @is_kept_by(actor, survivor) { group.holds(actor) }
    }
  }
}

proof fn nobody_else_survives_within(world: World, group: Bits, steps: Int) {
  require world.keeps_only(group)
  decreases steps
  claim every actor: u32 {
    if world.survives_within(steps, actor) { group.holds(actor) }
  }

  if steps > 0 { nobody_else_survives_within(world, group, steps - 1) }
}

proof fn no_step_saves(world: World, later: World, actor: u32) {
  require world.could_go_on(later, actor)
  claim if later.survives(actor) { world.survives(actor) }

  if world.could_become(later) { garbage_stays_garbage(world, later) }
  prove every parent: u32 {
    every child: u32 {
      if child != actor and world.could_spawn(parent, child, later) and later.survives(actor) {
        world.survives(actor)
      }
    }
  } by {
    spawning_saves_nobody(world, later, parent, child)
  }
}

// A child can do no more than its parent could, so the parent stands in for it before it's spawned.
spec fn stand_in(actor: u32, parent: u32, child: u32) -> u32 {
  if actor == child { parent } else { actor }
}

proof fn spawning_saves_nobody(world: World, later: World, parent: u32, child: u32) {
  require world.could_spawn(parent, child, later)
  claim every actor: u32 {
    if later.survives(actor) { world.survives(stand_in(actor, parent, child)) }
  }

  prove every steps: Steps {
    every actor: u32 {
      if later.can_run_within(steps.count, actor) { actor == child or world.can_run(actor) }
    }
  } by {
    spawning_wakes_nobody_within(world, later, parent, child, steps.count)
  }

  prove every steps: Steps {
    every actor: u32 {
      if later.survives_within(steps.count, actor) {
        world.survives(stand_in(actor, parent, child))
      }
    }
  } by {
    spawning_saves_nobody_within(world, later, parent, child, steps.count)
  }
}

proof fn spawning_wakes_nobody_within(
  world: World,
  later: World,
  parent: u32,
  child: u32,
  steps: Int,
) {
  require world.could_spawn(parent, child, later)
  decreases steps
  claim every actor: u32 {
    if later.can_run_within(steps, actor) { actor == child or world.can_run(actor) }
  }

  waking_spreads(world)
  if steps > 0 {
    spawning_wakes_nobody_within(world, later, parent, child, steps - 1)
  }
}

proof fn spawning_saves_nobody_within(
  world: World,
  later: World,
  parent: u32,
  child: u32,
  steps: Int,
) {
  require world.could_spawn(parent, child, later)
  require every actor: u32 {
    if later.can_run(actor) { actor == child or world.can_run(actor) }
  }

  decreases steps
  claim every actor: u32 {
    if later.survives_within(steps, actor) { world.survives(stand_in(actor, parent, child)) }
  }

  surviving_spreads(world)
  if steps > 0 {
    spawning_saves_nobody_within(world, later, parent, child, steps - 1)
  }
}

proof fn garbage_stays_garbage(world: World, later: World) {
  require world.could_become(later)
  claim every actor: u32 {
    if later.survives(actor) { world.survives(actor) }
  }

  prove every steps: Steps {
    every actor: u32 {
      if later.can_run_within(steps.count, actor) { world.can_run(actor) }
    }
  } by {
    sleepers_stay_asleep_within(world, later, steps.count)
  }

  waking_spreads(world)
  surviving_spreads(world)
  prove world.keeps_all_that_are_kept_in(later)
  prove every steps: Steps {
    every actor: u32 {
      if later.survives_within(steps.count, actor) { world.survives(actor) }
    }
  } by {
    garbage_stays_garbage_within(world, later, steps.count)
  }
}

proof fn sleepers_stay_asleep_within(world: World, later: World, steps: Int) {
  require world.could_become(later)
  decreases steps
  claim every actor: u32 {
    if later.can_run_within(steps, actor) { world.can_run(actor) }
  }

  waking_spreads(world)
  if steps > 0 { sleepers_stay_asleep_within(world, later, steps - 1) }
}

spec fn World.keeps_all_that_are_kept_in(self, later: World) -> Bool {
  every actor: u32 {
    (if later.actor(actor).faces_outside { @survives(actor) }) and every survivor: u32 {
      if @survives(survivor) and later.is_kept_by(actor, survivor) { @survives(actor) }
    }
  }
}

proof fn garbage_stays_garbage_within(world: World, later: World, steps: Int) {
  require world.keeps_all_that_are_kept_in(later)
  decreases steps
  claim every actor: u32 {
    if later.survives_within(steps, actor) { world.survives(actor) }
  }

  if steps > 0 { garbage_stays_garbage_within(world, later, steps - 1) }
}

pub proof fn survivors_can_run(world: World) {
  claim every actor: u32 {
    if world.survives(actor) { world.can_run(actor) }
  }

  prove every steps: Steps {
    every actor: u32 {
      if world.survives_within(steps.count, actor) { world.can_run(actor) }
    }
  } by {
    survivors_can_run_within(world, steps.count)
  }
}

proof fn survivors_can_run_within(world: World, steps: Int) {
  decreases steps
  claim every actor: u32 {
    if world.survives_within(steps, actor) { world.can_run(actor) }
  }

  waking_spreads(world)
  if steps > 0 { survivors_can_run_within(world, steps - 1) }
}

pub proof fn plain_cases(world: World) {
  claim every actor: u32 {
    if world.is_forgotten(actor) { not world.survives(actor) }
  }

  claim every actor: u32 {
    every other: u32 {
      if world.could_send(actor, other) and world.survives(other) { world.survives(actor) }
    }
  }

  surviving_spreads(world)
  survivors_can_run(world)
  prove every actor: u32 {
    every steps: Steps {
      if world.is_forgotten(actor) { not world.can_run_within(steps.count, actor) }
    }
  } by {
    forgotten_sleep_within(world, actor, steps.count)
  }
}

pub proof fn only_holders_keep(world: World, actor: u32) {
  require not world.actor(actor).faces_outside
    and every other: u32 { not world.knows(actor, other) }
  claim world.survives(actor)
    == any holder: u32 { world.survives(holder) and world.knows(holder, actor) }

  surviving_spreads(world)
}

proof fn forgotten_sleep_within(world: World, actor: u32, steps: Int) {
  decreases steps
  claim if world.is_forgotten(actor) { not world.can_run_within(steps, actor) }

  if steps > 0 { forgotten_sleep_within(world, actor, steps - 1) }
}
