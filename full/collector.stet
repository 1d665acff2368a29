// Frees all of a System's useless actors in one call.

part of actorgc

// Frees every actor that can never communicate with the outside, along with its mail, and returns
// them in no particular order. Busy actors may be among them, so stop running those. It ends any
// collection in steps, and also returns the actors that were gone but not yet returned.
pub fn System.collect(edit self) -> ignorable List<Freed<State>> {
  claim terminates
  claim every each in result { @has_expired(each.address) }

  // It returns the addresses of just those actors that it removes.
  claim @tables.has_returned_only(result, old @tables)
  claim @actor_count() + result.size == (old self).actor_count() + old @tables.slots.gone_count
  claim not @is_collecting()
  claim @tables.has_only_actors_of(old @tables)

  // Just those survive that the rules say should.
  claim every address: Address {
    @has(address) == ((old self).has(address) and (old @tables).as_world().survives(address.slot))
  }

  claim @last.was_search_of((old @tables).as_world())

  // Without using those rules: nobody is freed who faced the outside, or who could have sent to a
  // survivor just then. Nobody is kept who had nothing to do and was unknown.
  claim every each in result {
    @tables.can_do_without(each.address.slot, (old @tables).as_world())
  }

  claim every address: Address {
    if (old @tables).as_world().is_forgotten(address.slot) { not @has(address) }
  }

  // Without using what busy means: nobody is freed who had work of its own and knew a survivor.
  claim every each in result {
    if (old @tables).starts.count(each.address.slot) > 0 {
      @tables.has_none_known_to(each.address.slot, (old @tables).as_world())
    }
  }

  @tables.lists.settle()
  @survey.end()
  gone = @tables.finish_sweep(edit @last)
  proof same_actors_same_world(old @tables, @tables)
  proof world_is_whole(@tables)
  survivor_count = @last.record_search(@tables)
  proof surviving_spreads(@last.findings.world)
  proof plain_cases(@last.findings.world)
  spec searched = @tables
  var freed = @tables.free_all_but(@last.findings.survivor_bits(), survivor_count)
  proof survivors_keep_their_addresses(searched, @tables)
  proof nothing_dangles(searched, @tables)
  freed.append(gone)
  freed
}
