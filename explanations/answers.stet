// The calls that say why a System's actors survived.

part of actorgc

pub type Reason = reasons.Reason<Address>
pub type Fact = reasons.Fact<Address>

// Returns the immediate reason that an actor survived the last collection, in constant time. It's
// none if the actor didn't, or has been spawned since.
pub fn System.why(self, address: Address) -> Reason? {
  claim (result is not none) == @is_survivor(address)
  claim if result is some(reason) {
    @last.was_reason(reason_by_slots(reason), address.slot)
      and every named in named_by_reason(reason) { @has(named) }
  }

  if not @has(address) { return none }
  reason = try @last.why(address.slot)
  reason.renamed(slot => @tables.slots.address_in(slot))
}

// Returns facts that held at the last collection and were enough to keep an actor, starting from
// the outside. It's none whenever `why` is, and takes time in proportion to their number. After
// a collection in steps, each held at some time from its beginning to its decision.
pub fn System.explain(self, address: Address) -> List<Fact>? {
  claim terminates
  claim (result is not none) == @is_survivor(address)
  claim if result is some(facts) {
    every fact in facts {
      @last.was_true(fact_by_slots(fact))
        and every named in named_by_fact(fact) { @has(named) and @is_survivor(named) }
    }
  }

  claim if result is some(facts) {
    are_enough(facts.map(fact => fact_by_slots(fact)), address.slot)
  }

  if @why(address) is none { return none }
  proof one_address_a_slot(@tables.slots)
  numbered = @last.explain(address.slot)
  facts = numbered.map(fact => fact.renamed(slot => @tables.slots.address_in(slot)))
  prove facts.map(fact => fact_by_slots(fact)) == numbered
  facts
}
