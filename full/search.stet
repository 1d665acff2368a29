// The search for survivors.
//
// An actor is *wakeable* if it faces the outside, is busy, has mail, or is known to a wakeable one.
// No other actor can ever run. A wakeable actor can send its own address to anyone it knows, so an
// address lets messages pass in both directions. The survivors are therefore the wakeable actors
// that are joined to the outside by addresses among wakeable actors, whichever way those point.
//
// Following an address backward needs an index, which costs more than the rest. So ordinary marking
// goes first, and only the *strays* are indexed: the wakeable actors that it didn't reach.

part waking, rescue, search_model, proofs/waking, proofs/rescue

import ../claims/rules {
  World, named_in, nobody_else_runs, nobody_else_survives, surviving_spreads, survivors_can_run,
  waking_spreads,
}
import ../explanations/explaining { Reasoned }
import ../reasons { Contact, Fact, Place, Reason, Waking }
import ../storage/bits { Bits, Words, has_no_repeats, same_size }

// Up to four addresses, so that most actors cost the search one read from memory. The spare places
// repeat an address or hold the actor's own, neither of which makes a difference to the search.
pub type Row = [u32; 4]

// The reasons that actors have to run. One with none is dormant, until it's sent a message.
pub data Statuses { outside: Bits = Bits {}, busy: Bits = Bits {}, has_mail: Bits = Bits {} }

pub fn Statuses.grow_to(edit self, count: Size) {
  @outside.grow_to(count)
  @busy.grow_to(count)
  @has_mail.grow_to(count)
}

// The actor at one end of an address, and where the holder has that address.
pub data Link { actor: u32, place: Place }

// The addresses that one actor knows. Most need only the row, which can stay in registers.
pub data Known { row: Row = [0; 4], rest: List<Link> = [] }

// Starts again from a row. If its last place isn't an address, the one before it is repeated.
pub inline fn Known.reset(edit self, row: Row, has_fourth: Bool) {
  @row = [row[0], row[1], row[2], if has_fourth { row[3] } else { row[2] }]
  @rest.clear()
}

pub inline fn Known.add(edit self, actor: u32, place: Place) { @rest.push(Link { actor, place }) }

// Adds more of the address list.
pub inline fn Known.add_all(edit self, actors: [u32]) {
  claim @has_gained(actors, :address_list, old self)

  for actor in actors { @add(actor, :address_list) }
}

// Returns the first in the address list whose number is at least `least`.
pub fn Known.first_listed_from(self, least: Size) -> u32? {
  claim match result {
    some(actor) => actor >= least and @links().has(Link { actor, place: :address_list })
    none => every link in @links() { link.place is :mailbox or link.actor < least }
  }

  if @row.first_where(actor => actor >= least) is some(actor) { return actor }
  @rest.first_where(link => link.place is :address_list and link.actor >= least)?.actor
}

// Visits each address, with its position.
inline fn Known.each(self, visit: fn(Int, Link)) {
  for at in 0..4 { visit(at, Link { actor: @row[at], place: :address_list }) }
  for at, link in @rest { visit(4 + at, link) }
}

const prefetch_depth = 2

// What the search needs to know of some actors, whose numbers may have gaps.
pub trait Graph {
  // The actors as the rules see them.
  spec world(self) -> World

  // Whether the graph's tables are up to date, so that its members describe that world.
  spec is_readable(self) -> Bool

  // Has a row for every number.
  all_rows(self) -> [Row]
    claim if @is_readable() { result.size == @world().actors.size }

  all_statuses(self) -> read Statuses
    claim if @is_readable() { result.are_those_of(@world()) }

  // Whether an actor's row is all that it knows. If not, only `read_known` can say what it knows.
  fits_row(self, actor: u32) -> Bool
    claim if result and @is_readable() and @world().has(actor) {
      is_all_known(row_links(@all_rows()[actor]), actor, @world())
    }

  // Replaces `known` with an actor's addresses: its own, and then those in its mail, newest first.
  read_known(self, holder: u32, edit known: Known)
    claim if @is_readable() and @world().has(holder) {
      is_all_known(known.links(), holder, @world())
    }

  // Starts to load some of what `read_known` will read. It's called with each depth in turn, so it
  // can follow the links that the last call loaded.
  prefetch_known(self, holder: u32, depth: Int)

  // Has at least each word of a Bits that has an actor in it.
  words(self) -> Words
    claim if @is_readable() {
      every actor: u32 {
        if @world().has(actor) { result.indexes().has(actor / 64) }
      }
    }

  // These return actors in the order that breaks ties. `excluded` has `count` actors.
  facing_outside(self) -> List<u32>
    claim if @is_readable() {
      has_no_repeats(result)
        and every actor: u32 { result.has(actor) == @world().actor(actor).faces_outside }
    }

  all_except(self, excluded: Bits, count: Size) -> List<u32>
    claim if @is_readable() and @world().includes(excluded) and count == excluded.size() {
      has_no_repeats(result) and every actor: u32 {
        result.has(actor) == (@world().has(actor) and not excluded.holds(actor))
      }
    }
}

// What a search found. It's complete by itself, so it stays true when the graph changes.
pub type Findings {
  statuses: Statuses = Statuses {},
  reached: Bits = Bits {},  // The actors that the outside can reach.
  survivors: Bits = Bits {},
  woken_by_mail: Bits = Bits {},  // The actors whose waker has their address in its mail.

  // For an actor that's reached, this is its waker, which is also its contact. For a stray, it's an
  // index of `strays`.
  links: List<u32> = [],
  strays: List<Stray> = [],
  marking_order: ProofOnly<List<u32>> = proof_only([]),  // A waker always comes earlier in this.
  pub readonly world: ProofOnly<World> = proof_only(World {}),  // The one that was searched.
}

// `waker` made it wakeable, and if it survives, `contact` made it a survivor.
type Stray {
  actor: u32,
  waker: u32,
  contact: u32 = 0,
  contact_place: Place = :address_list,
  direction: Direction = :forward,
  turn: ProofOnly<Size> = proof_only(0),  // How many strays were rescued before it.
}

// Whether the search followed an address from its holder to the actor that it names, or back.
type Direction = forward | backward

pub fn Findings.new() -> Findings {
  claim result.is_valid() and every actor: u32 {
    not result.world.survives(actor) and not result.has_mark(actor)
  }

  Findings {}
}

// Replaces the findings with those for a graph, and returns the number of survivors. If they were
// for an earlier state of it, the time that this takes doesn't depend on the gaps in its numbers.
pub fn Findings.search(edit self, graph: any Graph) -> ignorable Size {
  proved require graph.is_readable() and graph.world().is_whole()

  // Old marks are only cleared where there are actors.
  proved require every actor: u32 {
    if @has_mark(actor) { graph.world().has(actor) }
  }

  claim @world == graph.world() and @is_valid() and result == @survivor_bits().size()
  claim every actor: u32 { @has_mark(actor) == @world.survives(actor) }

  @start_over(graph)
  reached_count = @mark_reached(graph)
  @find_strays(graph, reached_count)
  reached_count + @rescue(graph)
}

fn Findings.start_over(edit self, graph: any Graph) {
  proved require graph.is_readable()
  proved require every actor: u32 {
    if @has_mark(actor) { graph.world().has(actor) }
  }

  claim @world == graph.world() and @has_room() and @has_statuses() and @strays.is_empty()
  claim @has_marking_order()
  claim @has_fresh_notes() and every actor: u32 { not @survivors.holds(actor) }

  count = graph.all_rows().size
  @statuses.grow_to(count)
  @reached.grow_to(count)
  @survivors.grow_to(count)
  @woken_by_mail.grow_to(count)
  @links.grow_to(count, 0)
  @strays.clear()
  @world = proof_only(graph.world())
  @marking_order = proof_only([])

  statuses = graph.all_statuses()
  graph.words().copy_bits(statuses.outside, edit @statuses.outside)
  graph.words().copy_bits(statuses.busy, edit @statuses.busy)
  graph.words().copy_bits(statuses.has_mail, edit @statuses.has_mail)
  graph.words().clear_bits(edit @survivors)
  graph.words().clear_bits(edit @woken_by_mail)
}

// Marks the actors that the outside can reach, and returns their number.
fn Findings.mark_reached(edit self, graph: any Graph) -> Size {
  proved require @is_searching(graph) and @has_room() and @has_fresh_notes()
  proved require @has_marking_order() and every actor: u32 { not @survivors.holds(actor) }
  claim @has_room() and @has_fresh_notes() and @has_reached() and result == @reached.size()
  claim @has_marking_order()
    and every actor: u32 { @survivors.holds(actor) == @reached.holds(actor) }

  proof surviving_spreads(@world)
  count = @wake(graph, graph.facing_outside())
  graph.words().copy_bits(@survivors, edit @reached)
  proof same_size(@survivors, @reached)
  count
}

fn Findings.find_strays(edit self, graph: any Graph, reached_count: Size) {
  proved require @is_searching(graph) and @has_room() and @has_statuses() and @strays.is_empty()
  proved require @has_fresh_notes() and @has_reached() and reached_count == @reached.size()
  proved require @has_marking_order()
  proved require every actor: u32 { @survivors.holds(actor) == @reached.holds(actor) }
  claim @is_rescuing([])

  // For now the survivors' bits also mark the strays.
  unreached = graph.all_except(@reached, reached_count)
  active = unreached.filter(actor => @statuses.busy.has(actor) | @statuses.has_mail.has(actor))
  stray_count = @wake(graph, active)
  proof nobody_else_runs(@world, @survivors)
  prove every actor: u32 { @survivors.holds(actor) == @world.can_run(actor) }
  prove @has_reached()

  @strays.reserve_exact(stray_count)
  @list_strays(unreached)
  graph.words().copy_bits(@reached, edit @survivors)
  proof same_size(@survivors, @reached)
}

// Lists the marked ones among `unreached`. Each one's waker moves there, to free its link.
inline fn Findings.list_strays(edit self, unreached: [u32]) {
  proved require has_no_repeats(unreached) and @strays.is_empty()
  claim @has_listed(unreached, old self)

  for actor in unreached {
    if not @survivors.has(actor) { continue }
    waker = replace(edit @links[actor], u32(@strays.size))
    @strays.push(Stray { actor, waker })
  }
}

// It's false for a number that the graph didn't have.
pub fn Findings.survives(self, actor: u32) -> Bool {
  claim if @is_valid() { result == @world.survives(actor) }

  actor < @links.size and @survivors.has(actor)
}

// Clears the marks of an actor that's freed without a search, since the next search wouldn't. The
// findings can't explain anyone after that.
pub inline fn Findings.unmark(edit self, actor: u32) {
  claim every other: u32 {
    @has_mark(other) == (other != actor and (old self).has_mark(other))
  }

  if actor / 64 < @survivors.words.size { @survivors.remove(actor) }
  if actor / 64 < @reached.words.size { @reached.remove(actor) }
}

pub fn Findings.survivor_bits(self) -> read Bits { @survivors }

pub fn Findings.why(self, actor: u32) -> Reason<u32>? {
  claim if @is_valid() { (result is not none) == @world.survives(actor) }
  claim if @is_valid() and result is some(reason) { @world.is_reason(reason, actor) }

  proof surviving_spreads(@world)

  if not @survives(actor) { return none }
  if @statuses.outside.has(actor) {
    return Reason { waking: :faces_outside, contact: :faces_outside }
  }

  link = @links[actor]
  place: Place = if @woken_by_mail.has(actor) { :mailbox } else { :address_list }
  if @reached.has(actor) {
    return Reason { waking: @waking(actor, link, place), contact: :known_by(link, place) }
  }

  stray = @strays[link]
  contact: Contact<u32> = match stray.direction {
    :forward => :known_by(stray.contact, stray.contact_place)
    :backward => :knows(stray.contact, stray.contact_place)
  }

  Reason { waking: @waking(actor, stray.waker, place), contact }
}

fn Findings.waking(self, actor: u32, waker: u32, place: Place) -> Waking<u32> {
  if @statuses.busy.has(actor) { return :busy }
  if @statuses.has_mail.has(actor) { :has_mail } else { :known_by(waker, place) }
}

pub Findings is Reasoned {
  spec fn is_explainable(self) -> Bool { @is_valid() }
  spec fn vouches_for(self, fact: Fact<u32>) -> Bool { @world.is_about_survivors(fact) }

  spec fn next_step(self, actor: u32) -> u32? {
    if @statuses.outside.holds(actor) { return none }
    if @reached.holds(actor) { @link(actor) } else { @strays.get(@link(actor))?.contact }
  }

  spec fn waking_rank(self, actor: u32) -> Int { rank(@marking_order, actor) }

  spec fn survival_rank(self, actor: u32) -> Int {
    if @reached.holds(actor) {
      rank(@marking_order, actor)
    } else {
      @marking_order.size + 1 + @turn(actor)
    }
  }

  fn reason_of(self, survivor: u32) -> Reason<u32> {
    @why(survivor) else panic("a reason only names survivors")
  }
}
