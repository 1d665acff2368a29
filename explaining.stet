// Turns each survivor's immediate reason into a whole explanation.

part of search

// Follows reasons from a survivor to the outside, and returns facts that would keep it alive with
// no others. They start at the outside, and each of the rest is about an actor that's already
// named.
internal fn Findings.explain(self, survivor: u32) -> List<Fact<u32>> {
  proved require @is_valid()
  claim every fact in result { @world.is_about_survivors(fact) }

  // Most survivors can be reached from the outside, and then the path's steps are all the facts.
  var steps = List<Fact<u32>>(), last = survivor
  while @reason_of(last).contact is :known_by(holder, place) {
    invariant every fact in steps { @world.is_about_survivors(fact) }

    steps.push(:knows(holder, last, place))
    last = holder
  }

  if @reason_of(last).contact is not :faces_outside { return @explain_stray(survivor) }
  steps.push(:faces_outside(last))
  steps.reverse()
  steps
}

fn Findings.reason_of(self, survivor: u32) -> Reason<u32> {
  claim if @is_valid() {
    @world.survives(survivor) and @world.is_reason(result, survivor)
  }

  @why(survivor) else panic("a reason only names survivors")
}

fn Findings.explain_stray(self, survivor: u32) -> List<Fact<u32>> {
  proved require @is_valid()
  claim every fact in result { @world.is_about_survivors(fact) }

  var path: List<u32> = [survivor]
  while @reason_of(path[path.size - 1]).contact is :known_by(next, _) | :knows(next, _) {
    path.push(next)
  }

  var facts = Set<Fact<u32>>(), shown_to_run = Set<u32>()
  for actor in reverse path {
    invariant every fact in facts { @world.is_about_survivors(fact) }

    match @reason_of(actor).contact {
      :faces_outside => facts.add(:faces_outside(actor))
      :known_by(holder, place) => facts.add(:knows(holder, actor, place))
      :knows(target, place) => {
        // Knowing a survivor only counts for an actor that can run.
        facts.add(:knows(actor, target, place))
        @show_waking(actor, edit facts, edit shown_to_run)
      }
    }

    shown_to_run.add(actor)
  }

  facts.into_list()
}

// Adds the facts that show how an actor could be woken, back to one that's already shown to run.
fn Findings.show_waking(
  self,
  sleeper: u32,
  edit facts: Set<Fact<u32>>,
  edit shown_to_run: Set<u32>,
) {
  proved require @is_valid() and every fact in facts { @world.is_about_survivors(fact) }
  claim every fact in facts { @world.is_about_survivors(fact) }

  var actor = sleeper
  while shown_to_run.add(actor) {
    invariant every fact in facts { @world.is_about_survivors(fact) }

    match @reason_of(actor).waking {
      :faces_outside => facts.add(:faces_outside(actor))
      :busy => facts.add(:busy(actor))
      :has_mail => facts.add(:has_mail(actor))
      :known_by(holder, place) => {
        facts.add(:knows(holder, actor, place))
        actor = holder
      }
    }
  }
}
