// A System's record of why its last collection kept each survivor, by slot.

import ../claims/rules { World, are_enough, contact_fact, named_by, waking_fact }
import ../full/search { Findings, Graph }
import ../reasons { Fact, Reason }
import ../steps/grounds { Grounds }
import ../steps/tracer { Tracer }
import ../storage/marks { Marks }
import ./explaining { Reasoned }

// Each kind of collection has its own form of record. Only one is current, but this isn't a
// variant, since the other's tables are kept for the next collection of that kind to reuse.
pub type LastCollection {
  pub readonly was_in_steps: Bool = false,
  pub readonly findings: Findings = Findings.new(),  // A full collection's.
  pub readonly grounds: Grounds = Grounds.new(),     // Those of one that decided in steps.
}
  claim if @was_in_steps { @grounds.is_explainable() } else { @findings.is_valid() }

pub fn LastCollection.new() -> LastCollection {
  claim not result.was_in_steps and every actor: u32 {
    not result.keeps(actor) and not result.findings.has_mark(actor)
  }

  LastCollection {}
}

// Replaces the record with that of a full search, and returns the number of survivors.
pub inline fn LastCollection.record_search(edit self, graph: any Graph) -> Size {
  proved require graph.is_readable() and graph.world().is_whole()
  proved require every actor: u32 {
    if @findings.has_mark(actor) { graph.world().has(actor) }
  }

  claim @was_search_of(graph.world()) and result == @findings.survivor_bits().size()
  claim every actor: u32 { @findings.has_mark(actor) == @findings.world.survives(actor) }

  @was_in_steps = false
  @findings.search(graph)
}

// Replaces the record with a tracer's, and `survivors` with those that it kept.
pub fn LastCollection.record_decision(edit self, edit tracer: Tracer, edit survivors: Marks) {
  proved require tracer.is_valid() and tracer.grounds.is_explainable()
  claim @was_in_steps and identical(@grounds, old tracer.grounds)
  claim every actor: u32 { survivors.holds(actor) == @grounds.keeps(actor) }

  tracer.conclude(edit @grounds, edit survivors)
  @was_in_steps = true
}

// A decision gives the tracer these grounds in exchange for its own. So while they explain nobody,
// they grow as much as its tables do, and the collection after that finds them ready.
pub inline fn LastCollection.grow_spare_grounds(edit self, growth: Int, slot_count: Size) {
  claim @has_same_answers_as(old self)

  if @was_in_steps { return }
  @grounds.reserve(slot_count)
  @grounds.grow_to(min(@grounds.room() + growth, slot_count))
}

// The next search only clears old marks where there are actors, so a sweep has to clear those of
// each actor that it frees.
pub inline fn LastCollection.unmark(edit self, actor: u32) {
  proved require @was_in_steps
  claim every other: u32 {
    @findings.has_mark(other) == (other != actor and (old @findings).has_mark(other))
  }

  @findings.unmark(actor)
}

pub inline fn LastCollection.why(self, actor: u32) -> Reason<u32>? {
  claim (result is not none) == @keeps(actor)
  claim if result is some(reason) { @was_reason(reason, actor) }

  if @was_in_steps { @grounds.why(actor) } else { @findings.why(actor) }
}

pub inline fn LastCollection.explain(self, survivor: u32) -> List<Fact<u32>> {
  claim every fact in result {
    @was_true(fact) and every actor in named_by(fact) { @keeps(actor) }
  }

  claim are_enough(result, survivor)

  if @was_in_steps {
    explaining.explain(@grounds, survivor)
  } else {
    explaining.explain(@findings, survivor)
  }
}

pub spec fn LastCollection.was_search_of(self, world: World) -> Bool {
  not @was_in_steps and @findings.world == world
}

pub spec fn LastCollection.keeps(self, actor: u32) -> Bool {
  if @was_in_steps { @grounds.keeps(actor) } else { @findings.world.survives(actor) }
}

// Whether a fact was true at the collection, or at some time during it.
pub spec fn LastCollection.was_true(self, fact: Fact<u32>) -> Bool {
  if @was_in_steps { @grounds.facts.has(fact) } else { @findings.world.bears_out(fact) }
}

pub spec fn LastCollection.was_reason(self, reason: Reason<u32>, actor: u32) -> Bool {
  if not @was_in_steps { return @findings.world.is_reason(reason, actor) }
  @grounds.vouches_for(waking_fact(reason.waking, actor))
    and @grounds.vouches_for(contact_fact(reason.contact, actor))
}

// Whether the current record is as it was, whatever has happened to the other.
pub spec fn LastCollection.has_same_answers_as(self, before: LastCollection) -> Bool {
  @was_in_steps == before.was_in_steps
    and if @was_in_steps {
      identical(@grounds, before.grounds)
    } else {
      identical(@findings, before.findings)
    }
}
