// The part of a collection in steps that comes before its decision. It goes through the tables and
// tells a tracer what it finds, and each call between steps tells it what that call has made true.
// So the tracer only hears of what was true at some time, and by the end it has heard all that
// matters of what's true then.

part of actorgc

type SlotFact = reasons.Fact<u32>

// The actors that face the outside go first, since those that they reach need no ties.
type Stage = off | from_outside | from_active

type Survey {
  stage: Stage = :off,
  unvisited: Size = 0,  // The stage has yet to look at this many actors, at the front of the order.
  reading: Reading? = none,
  has_new_mail: Bool = false,  // Whether any message has been sent since it began.
  tracer: Tracer = Tracer.new(),
}

// How many slots the tracer's tables grow by for each unit of a budget, if few are vacant.
const growth_per_unit = 4

inline fn Survey.is_listening(self) -> Bool { @stage is :from_outside | :from_active }

// Works until it has spent the budget, or is ready to decide. Returns how much is left.
fn Survey.run<State: Owned, Body: Owned>(
  edit self,
  tables: Tables<State, Body>,
  budget: Size,
) -> Size {
  proved require tables.can_be_surveyed() and @fits(tables)
  claim @fits(tables) and @has_gained_only_truths(old self, tables)
  claim result <= budget and if result > 0 { @is_ready(tables) }

  for spent in 0..budget {
    if not @advance(tables) { return budget - spent }
  }

  0
}

// Does one unit of work, or returns false if it's ready to decide. One that's off makes room
// for every slot, and then begins.
inline fn Survey.advance<State: Owned, Body: Owned>(
  edit self,
  tables: Tables<State, Body>,
) -> Bool {
  proved require tables.can_be_surveyed() and @fits(tables)
  claim @fits(tables) and @has_gained_only_truths(old self, tables)
  claim result or @is_ready(tables)

  if not @is_listening() {
    @make_room(tables)
  } else if @unvisited > 0 {
    @visit_next(tables)
  } else if @tracer.spread() {
    // Following ties comes before reading, since an actor that's kept needs no more of them.
  } else if @reading is not none {
    @read_on(tables)
  } else if @tracer.next_to_read() is some(holder) {
    @reading = tables.start_reading(holder)
  } else if @stage is :from_outside {
    (@stage, @unvisited) = (:from_active, tables.slots.order.size)
  } else {
    return false
  }

  true
}

// Vacant slots need room too, but mustn't add to the budget that a collection needs.
fn Survey.make_room<State: Owned, Body: Owned>(edit self, tables: Tables<State, Body>) {
  proved require tables.can_be_surveyed() and @fits(tables) and @stage is :off
  claim @fits(tables) and @has_gained_only_truths(old self, tables)

  slots = tables.slots
  @tracer.reserve(slots.count(), slots.order.size)
  growth = growth_per_unit * slots.count().ceil_div(slots.order.size + 1)
  @tracer.grow_to(min(@tracer.room() + growth, slots.count()))
  if @tracer.room() >= slots.count() { (@stage, @unvisited) = (:from_outside, slots.order.size) }
}

inline fn Survey.visit_next<State: Owned, Body: Owned>(edit self, tables: Tables<State, Body>) {
  proved require tables.can_be_surveyed()
    and @fits(tables)
    and @stage is not :off
    and @unvisited > 0
  claim @fits(tables) and @has_gained_only_truths(old self, tables)

  @unvisited -= 1
  slot = tables.slots.order[@unvisited]
  if tables.statuses.outside.has(slot) { @tracer.note(:faces_outside(slot)) }
  if @stage is :from_outside { return }
  if tables.statuses.busy.has(slot) { @tracer.note(:busy(slot)) }
  if tables.statuses.has_mail.has(slot) { @tracer.note(:has_mail(slot)) }
}

inline fn Survey.read_on<State: Owned, Body: Owned>(edit self, tables: Tables<State, Body>) {
  proved require tables.can_be_surveyed() and @fits(tables) and @stage is not :off
  claim @fits(tables) and @has_gained_only_truths(old self, tables)

  edit reading = @reading else return
  match tables.read_on(edit reading) {
    :address(link) => {
      // A reading may never catch up with a mailbox that's being refilled.
      may_repeat = @has_new_mail and link.place is :mailbox
      @tracer.note(:knows(reading.holder, link.actor, link.place), may_repeat)
    }
    :nothing => {}
    :end => @reading = none
  }
}

fn Survey.end(edit self) {
  claim @is_blank()

  @stage = :off
  @reading = none
  @has_new_mail = false
  @tracer.clear()
}

// The calls between steps use the rest, while it's listening. They aren't inlined, so that a
// runtime that takes no steps only pays for that test.
fn Survey.hear(edit self, fact: SlotFact) {
  proved require @is_listening() and @tracer.is_valid()
  claim @has_taken([fact], old self)

  if fact is :has_mail(_) { @has_new_mail = true }
  @tracer.note(fact, may_repeat: true)
}

fn Survey.hear_spawn(edit self, slot: u32, faces_outside: Bool) {
  proved require @is_listening() and @tracer.is_valid()
  claim @has_taken(outside_news(slot, faces_outside), old self)

  @tracer.grow_to(Int(slot) + 1)
  if faces_outside { @hear(:faces_outside(slot)) }
}

// A message gives its holder a status, as well as its addresses.
fn Survey.hear_message(
  edit self,
  status: SlotFact,
  holder: u32,
  addresses: [Address],
  place: reasons.Place,
) {
  proved require @is_listening() and @tracer.is_valid()
  claim @has_taken(message_news(status, holder, addresses, place), old self)

  @hear(status)
  for i, address in addresses {
    invariant @has_taken(message_news(status, holder, addresses[..i], place), old self)

    @hear(:knows(holder, address.slot, place))
  }
}

fn Survey.hear_receive(edit self, recipient: u32, addresses: [Address]) {
  proved require @is_listening() and @tracer.is_valid()
  claim @has_taken(message_news(:busy(recipient), recipient, addresses, :address_list), old self)
  claim @has_lost_oldest(recipient, old self)

  @hear_message(:busy(recipient), recipient, addresses, :address_list)
  if edit @reading is some(reading) and reading.holder == recipient { reading.lose_oldest() }
}

// An actor that has quit has nothing left to read, and a place in its old mail would lead into
// letters that others may reuse. It's woken, so whatever it gains later is heard as it comes.
fn Survey.hear_quit(edit self, slot: u32) {
  if @reading is some(reading) and reading.holder == slot { @reading = none }
}
