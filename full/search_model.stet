// The terms of the search's claims, which a program never includes.

part of search

pub spec fn row_links(row: Row) -> [Link] {
  [
    Link { actor: row[0], place: :address_list },
    Link { actor: row[1], place: :address_list },
    Link { actor: row[2], place: :address_list },
    Link { actor: row[3], place: :address_list },
  ]
}

pub spec fn Known.links(self) -> [Link] { row_links(@row) + @rest }

pub spec fn Known.has_gained(self, actors: [u32], place: Place, before: Known) -> Bool {
  @row == before.row and every link: Link {
    @rest.has(link) == (before.rest.has(link) or (link.place == place and actors.has(link.actor)))
  }
}

// Whether these are just the addresses that an actor knows, leaving aside its own.
pub spec fn is_all_known(links: [Link], holder: u32, world: World) -> Bool {
  every link: Link {
    link.actor == holder or links.has(link) == world.knows_in(holder, link.actor, link.place)
  }
}

pub spec fn Statuses.are_those_of(self, world: World) -> Bool {
  every actor: u32 { @are_right_for(actor, world) }
}

spec fn Statuses.are_right_for(self, actor: u32, world: World) -> Bool {
  @outside.holds(actor) == world.actor(actor).faces_outside
    and @busy.holds(actor) == world.actor(actor).is_busy
    and @has_mail.holds(actor) == world.actor(actor).has_mail
}

pub spec fn Findings.has_mark(self, actor: u32) -> Bool {
  @survivors.holds(actor) or @reached.holds(actor)
}

spec fn Findings.link(self, actor: u32) -> u32 { @links.get(actor) else 0 }

// Whether `waker` was marked before an actor, and has its address where that was noted.
spec fn Findings.was_woken_by(self, actor: u32, waker: u32) -> Bool {
  rank(@marking_order, waker) < rank(@marking_order, actor)
    and @world.knows_in(waker, actor, @waking_place(actor))
}

spec fn rank(order: [u32], actor: u32) -> Int {
  opaque

  claim 0 <= result <= order.size

  order.find(actor) else order.size
}

spec fn Findings.waking_place(self, actor: u32) -> Place {
  if @woken_by_mail.holds(actor) { :mailbox } else { :address_list }
}

spec fn Findings.is_stray(self, actor: u32) -> Bool {
  not @reached.holds(actor) and @link(actor) < @strays.size and @strays[@link(actor)].actor == actor
}

// Whether the findings have just the survivors of their world, and true reasons for them.
pub spec fn Findings.is_valid(self) -> Bool {
  @has_found_wakeable() and every actor: u32 {
    @survivors.holds(actor) == @world.survives(actor)
      and if @survivors.holds(actor) and not @reached.holds(actor) { @has_contact(actor) }
  }
}

// Whether each actor that can run is either reached or a stray, and has a true waker.
spec fn Findings.has_found_wakeable(self) -> Bool {
  @world.actors.size <= min(@links.size, 64 * @survivors.words.size)
    and (every i, stray in @strays { @link(stray.actor) == i and not @reached.holds(stray.actor) })
    and (every stray in @strays { @has_true_waker(stray) })
    and every actor: u32 {
      @world.can_run(actor) == (@reached.holds(actor) or @is_stray(actor))
        and (if @world.can_run(actor) {
          @world.has(actor) and @statuses.are_right_for(actor, @world)
        })
        and (if @world.actor(actor).faces_outside { @reached.holds(actor) })
        and if @reached.holds(actor) { @is_rightly_reached(actor) }
    }
}

spec fn Findings.is_rightly_reached(self, actor: u32) -> Bool {
  @world.survives(actor)
    and has_all_known_to(actor, @reached, @world)
    and (@world.actor(actor).faces_outside
      or (@reached.holds(@link(actor)) and @was_woken_by(actor, @link(actor))))
}

spec fn Findings.has_true_waker(self, stray: Stray) -> Bool {
  @world.is_active(stray.actor)
    or (@world.can_run(stray.waker) and @was_woken_by(stray.actor, stray.waker))
}

spec fn Findings.turn(self, actor: u32) -> Int {
  if @strays.get(@link(actor)) is some(stray) { stray.turn } else { 0 }
}

spec fn Findings.has_contact(self, actor: u32) -> Bool {
  @is_stray(actor)
    and @strays.get(@link(actor)) is some(stray)
    and @world.survives(stray.contact)
    and @survivors.holds(stray.contact)
    and (@reached.holds(stray.contact) or @turn(stray.contact) < stray.turn)
    and is_contact(
      actor,
      Link { actor: stray.contact, place: stray.contact_place },
      stray.direction,
      @world,
    )
}

spec fn is_contact(actor: u32, contact: Link, direction: Direction, world: World) -> Bool {
  match direction {
    :forward => world.knows_in(contact.actor, actor, contact.place)
    :backward => world.can_run(actor) and world.knows_in(actor, contact.actor, contact.place)
  }
}
