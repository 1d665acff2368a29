// Claims about several calls in a row. Each function makes the real calls, but nothing calls it.

part of actorgc

// However an actor came to be kept, quitting leaves nothing that can keep it but another actor that
// has its address.
internal fn quit_and_collect(edit system: System<Int, Int>, address: Address) -> List<Freed<Int>>
    fails SystemError {
  claim succeeds == (old system).has(address)
  claim if succeeds {
    system.has(address) == any holder: u32 {
      holder != address.slot and system.tables.as_world().knows(holder, address.slot)
    }
  }

  claim if succeeds and not system.has(address) {
    any each in result {
      each.address == address and (old system).tables.state_in(address.slot) == each.state
    }
  }

  _ = system.quit(address)
  spec after_quit = system.tables
  freed = system.collect()
  proof only_holders_keep(after_quit.as_world(), address.slot)
  proof only_survivors_know(after_quit, system.tables)
  freed
}

// With no changes between its steps, a collection leaves exactly the actors that a full one would,
// whatever the budgets. This returns whether they were enough to end it.
internal fn steps_agree_with_collect(edit system: System<Int, Int>, budgets: [Size]) -> Bool {
  spec world = (old system.tables).as_world()
  proved require not system.is_collecting()
  claim if result { system.tables.has_just_survivors_of(old system.tables) }

  for budget in budgets {
    invariant if system.tables.slots.gone_count > 0 {
      system.tables.has_just_survivors_of(old system.tables)
    } else {
      system.tables.has_same_actors_as(old system.tables)
        and world.bears_out_all(system.survey.tracer.facts())
    }

    spec before = system
    step = system.collect_step(budget)
    proof if before.tables.slots.gone_count == 0 {
      same_actors_same_world(old system.tables, before.tables)
      if system.has_decided_in(step, before) {
        prove world.bears_out_all(system.last.grounds.facts)
      } else {
        same_actors_same_world(before.tables, system.tables)
        facts_are_the_worlds(system.tables)
      }
    }

    if step.has_ended { return true }
  }

  false
}
