// Turns each survivor's immediate reason into a whole explanation.

part proofs/explaining

import ../claims/rules {
  World, are_enough, contact_fact, named_in, surviving_spreads, survivors_can_run, waking_fact,
  waking_spreads,
}
import ../reasons { Contact, Fact, Place, Reason, Waking }

// What a collection has recorded of why it kept each survivor.
pub trait Reasoned {
  // Whether the record is complete.
  spec is_explainable(self) -> Bool

  // Whether the collection found a fact to be true, and kept each actor that it names.
  spec vouches_for(self, fact: Fact<u32>) -> Bool

  // A survivor's first step toward the outside.
  spec next_step(self, actor: u32) -> u32?

  // A waker comes earlier in the first of these orders, and a contact in the second.
  spec waking_rank(self, actor: u32) -> Int
  spec survival_rank(self, actor: u32) -> Int

  reason_of(self, survivor: u32) -> Reason<u32>
    claim if @is_explainable() {
      @vouches_for(waking_fact(result.waking, survivor))
        and @vouches_for(contact_fact(result.contact, survivor))
    }
    claim @next_step(survivor) == named_in(result.contact)
    claim if @is_explainable() {
      @waking_rank(survivor) >= 0 and @survival_rank(survivor) >= 0
    }
    claim if @is_explainable() and result.waking is :known_by(waker, _) {
      0 <= @waking_rank(waker) < @waking_rank(survivor)
    }
    claim if @is_explainable() and named_in(result.contact) is some(contact) {
      0 <= @survival_rank(contact) < @survival_rank(survivor)
    }
}

// Follows reasons from a survivor to the outside, and returns facts that would keep it alive with
// no others. They start at the outside, and each of the rest is about an actor that's already
// named.
pub fn explain(source: any Reasoned, survivor: u32) -> List<Fact<u32>> {
  proved require source.is_explainable()
  claim every fact in result { source.vouches_for(fact) }
  claim are_enough(result, survivor)

  // Most survivors can be reached from the outside, and then the path's steps are all the facts.
  var steps = List<Fact<u32>>(), last = survivor
  while source.reason_of(last).contact is :known_by(holder, place) {
    invariant every fact in steps { source.vouches_for(fact) }

    // If `last` survives, these steps carry that to the survivor.
    invariant pass_survival(steps, last, survivor)
    decreases source.survival_rank(last)

    proof path_grows(steps, holder, last, place, survivor)
    steps.push(:knows(holder, last, place))
    last = holder
  }

  if source.reason_of(last).contact is not :faces_outside { return explain_stray(source, survivor) }
  spec path = steps
  steps.push(:faces_outside(last))
  steps.reverse()
  proof path_ends(path, steps, last, survivor)
  steps
}

fn explain_stray(source: any Reasoned, survivor: u32) -> List<Fact<u32>> {
  proved require source.is_explainable()
  claim every fact in result { source.vouches_for(fact) }
  claim are_enough(result, survivor)

  var path: List<u32> = [survivor]
  while source.reason_of(path[path.size - 1]).contact is :known_by(next, _) | :knows(next, _) {
    invariant path.size > 0 and path[0] == survivor
    invariant every i in 1..path.size { source.next_step(path[i - 1]) == path[i] }
    decreases source.survival_rank(path[path.size - 1])

    path.push(next)
  }

  prove source.next_step(path[path.size - 1]) is none
  var facts = Set<Fact<u32>>(), shown_to_run = Set<u32>()
  for i, actor in reverse path {
    invariant every fact in facts { source.vouches_for(fact) }
    invariant show_running(facts.keys(), shown_to_run.keys())
    invariant i == path.size or are_enough(facts.keys(), path[i])

    spec (old_facts, old_shown) = (facts.keys(), shown_to_run.keys())
    contact = source.reason_of(actor).contact
    match contact {
      :faces_outside => facts.add(:faces_outside(actor))
      :known_by(holder, place) => facts.add(:knows(holder, actor, place))
      :knows(target, place) => {
        // Knowing a survivor only counts for an actor that can run.
        facts.add(:knows(actor, target, place))
        proof more_facts_show_running(old_facts, facts.keys(), old_shown)
        show_waking(source, actor, edit facts, edit shown_to_run)
      }
    }

    proof contact_is_enough(old_facts, facts.keys(), actor, contact, shown_to_run.keys())
    shown_to_run.add(actor)
  }

  facts.into_list()
}

// Adds the facts that show how an actor could be woken, back to one that's already shown to run.
fn show_waking(
  source: any Reasoned,
  sleeper: u32,
  edit facts: Set<Fact<u32>>,
  edit shown_to_run: Set<u32>,
) {
  proved require source.is_explainable() and every fact in facts { source.vouches_for(fact) }
  proved require show_running(facts.keys(), shown_to_run.keys())
  claim every fact in facts { source.vouches_for(fact) }
  claim has_all(facts.keys(), (old facts).keys()) and shown_to_run.has(sleeper)
  claim show_running(facts.keys(), shown_to_run.keys())

  var actor = sleeper
  while shown_to_run.add(actor) {
    invariant every fact in facts { source.vouches_for(fact) }
    invariant has_all(facts.keys(), (old facts).keys())
      and (actor == sleeper or shown_to_run.has(sleeper))
    invariant every shown in shown_to_run { is_shown(source, facts.keys(), shown, actor) }
    decreases (source.waking_rank(actor), Int(not shown_to_run.has(actor)))

    spec (old_facts, sleeping) = (facts.keys(), actor)
    waking = source.reason_of(actor).waking
    match waking {
      :faces_outside => facts.add(:faces_outside(actor))
      :busy => facts.add(:busy(actor))
      :has_mail => facts.add(:has_mail(actor))
      :known_by(holder, place) => {
        facts.add(:knows(holder, actor, place))
        actor = holder
      }
    }

    proof waking_is_shown(source, old_facts, facts.keys(), sleeping, waking, actor)
  }

  proof all_are_shown(source, facts.keys(), shown_to_run.keys(), actor)
}
