// The terms of the search's claims, which a program never includes.

part of search

internal spec fn row_links(row: Row) -> [Link] {
  [
    Link { actor: row[0], place: :address_list },
    Link { actor: row[1], place: :address_list },
    Link { actor: row[2], place: :address_list },
    Link { actor: row[3], place: :address_list },
  ]
}

internal spec fn Known.links(self) -> [Link] { row_links(@row) + @rest }

internal spec fn Known.has_gained(self, actors: [u32], place: Place, before: Known) -> Bool {
  @row == before.row and every link: Link {
    @rest.has(link) == (before.rest.has(link) or (link.place == place and actors.has(link.actor)))
  }
}

// Whether these are just the addresses that an actor knows, leaving aside its own.
internal spec fn is_all_known(links: [Link], holder: u32, world: World) -> Bool {
  every link: Link {
    link.actor == holder or links.has(link) == world.keeps(holder, link.actor, link.place)
  }
}

internal spec fn Statuses.are_those_of(self, world: World) -> Bool {
  every actor: u32 { @are_right_for(actor, world) }
}

spec fn Statuses.are_right_for(self, actor: u32, world: World) -> Bool {
  @outside.holds(actor) == world.actor(actor).faces_outside
    and @busy.holds(actor) == world.actor(actor).is_busy
    and @has_mail.holds(actor) == world.actor(actor).has_mail
}

spec fn Findings.link(self, actor: u32) -> u32 { @links.get(actor) else 0 }

spec fn Findings.waking_place(self, actor: u32) -> Place {
  if @woken_by_mail.holds(actor) { :mailbox } else { :address_list }
}
