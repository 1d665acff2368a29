// The terms of the tracer's claims, which a program never includes.

part of tracer

spec fn Queue.holds(self, actor: u32) -> Bool {
  opaque
  @actors[@done..].has(actor)
}

// The facts that it has noted, and not ignored.
pub spec fn Tracer.facts(self) -> [Fact<u32>] { @grounds.facts }

pub spec fn Tracer.wants(self, fact: Fact<u32>) -> Bool {
  if fact is :knows(holder, _, _) { @grounds.wakes(holder) }
}

// Whether `next_to_read` has returned an actor.
pub spec fn Tracer.has_asked_for(self, actor: u32) -> Bool {
  @grounds.wakes(actor) and not @unread.holds(actor)
}

pub spec fn Tracer.has_asked_for_all(self) -> Bool {
  every actor: u32 {
    if @grounds.wakes(actor) { @has_asked_for(actor) }
  }
}

// Whether those that were woken still are, and it has asked for nobody new.
pub spec fn Tracer.follows(self, before: Tracer) -> Bool {
  every actor: u32 {
    (if before.grounds.wakes(actor) { @grounds.wakes(actor) })
      and if @has_asked_for(actor) { before.has_asked_for(actor) }
  }
}

pub spec fn Tracer.is_valid(self) -> Bool {
  opaque
  @is_sound() and @has_tied_its_groups() and every fact: Fact<u32> {
    if @facts().has(fact) { @has_used(fact) }
  }
}

// Each tie stands for a fact, and will be followed if its actor is kept.
spec fn Tracer.is_sound(self) -> Bool {
  every actor: u32 {
    @survivors.holds(actor) == @grounds.keeps(actor)
      and (if @unread.holds(actor) { @grounds.wakes(actor) })
      and (if @spreading.holds(actor) { @grounds.keeps(actor) })
      and (if @grounds.keeps(actor) and not @spreading.holds(actor) {
        @ties.items(actor).is_empty()
      })
      and if @grounds.wakes(actor) {
        @ties.is_open(actor) and every tie: Tie {
          if @ties.items(actor).has(tie) {
            @grounds.wakes(tie.actor) and @facts().has(tied_by(actor, tie))
          }
        }
      }
  }
}

spec fn tied_by(owner: u32, tie: Tie) -> Fact<u32> {
  if tie.is_holder {
    :knows(tie.actor, owner, tie.place)
  } else {
    :knows(owner, tie.actor, tie.place)
  }
}

spec fn Tracer.has_used(self, fact: Fact<u32>) -> Bool {
  match fact {
    :faces_outside(actor) => @grounds.keeps(actor)
    :busy(actor) | :has_mail(actor) => @grounds.wakes(actor)
    :knows(holder, target, place) =>
      @has_tied(holder, target, place) or @has_grouped(holder, target)
  }
}

spec fn Tracer.has_tied(self, holder: u32, target: u32, place: Place) -> Bool {
  @would_keep(holder, Tie { actor: target, is_holder: false, place })
    and @would_keep(target, Tie { actor: holder, is_holder: true, place })
}

spec fn Tracer.has_grouped(self, first: u32, second: u32) -> Bool {
  @grounds.wakes(first)
    and @grounds.wakes(second)
    and @groups.leader(first) == @groups.leader(second)
}

spec fn Tracer.has_tied_its_groups(self) -> Bool {
  every pair in @groups.pairs {
    @has_tied(pair.0, pair.1, :address_list) or @has_tied(pair.0, pair.1, :mailbox)
  }
}

spec fn Tracer.would_keep(self, owner: u32, tie: Tie) -> Bool {
  @grounds.wakes(owner) and (@grounds.keeps(tie.actor) or @ties.items(owner).has(tie))
}

// Whether it has the same facts, and has lost none of what it made of them.
spec fn Tracer.has_added_to(self, before: Tracer) -> Bool {
  @facts() == before.facts() and @follows(before) and every actor: u32 {
    (if before.grounds.keeps(actor) { @grounds.keeps(actor) })
      and (every other: u32 {
        if before.has_grouped(actor, other) { @has_grouped(actor, other) }
      })
      and every tie: Tie {
        if before.would_keep(actor, tie) { @would_keep(actor, tie) }
      }
  }
}
