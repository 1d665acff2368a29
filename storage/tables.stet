// What a System stores about its actors. It's a record of its own because a System's claims hold
// between its calls, and these helpers run partway through one.

part of actorgc

// These two share a record because handling a message usually needs both.
type Actor<State: Owned> {
  state: State? = none,  // It's none while the slot is vacant.
  mailbox: Mailbox = 0,  // This means nothing unless the actor's status says that it has mail.
}

// Each table is indexed by slot. No stored address ever names a freed actor, so its slot is enough.
type Tables<State: Owned, Body: Owned> {
  slots: Slots = Slots {},
  actors: List<Actor<State>> = [],
  letters: Letters<Message<Body>> = Letters.new(),
  envelopes: Scrap<Envelope> = Scrap.new(),
  handling: Bits = Bits {},  // The actors that have received a message since they last finished.
  hands: Hands = Hands.new(),
  starts: Starts = Starts.new(),
  lists: AddressLists = AddressLists.new(),
  statuses: Statuses = Statuses {},
  outside_count: Size = 0,
}

fn Tables.add_slot(edit self) {
  proved require @lists.is_valid()

  @actors.push(Actor {})
  @lists.add_slot()
  @handling.grow_to(@actors.size)
  @hands.grow_to(@actors.size)
  @starts.grow_to(@actors.size)
  @statuses.grow_to(@actors.size)
}

fn Tables.turn(edit self, slot: u32, faces_outside: Bool) {
  @outside_count += Int(faces_outside) - Int(@statuses.outside.has(slot))
  if faces_outside { @statuses.outside.add(slot) } else { @statuses.outside.remove(slot) }
}

// Makes an actor idle, unless it's still handling a message or has work of its own.
inline fn Tables.rest_if_done(edit self, slot: u32) {
  if not (@handling.has(slot) or @starts.has_any(slot)) { @statuses.busy.remove(slot) }
}

// Leaves an actor idle, and knowing nobody but those in its mail.
inline fn Tables.drop_work_and_addresses(edit self, slot: u32, disposal: Disposal) {
  proved require @lists.is_valid() and @lists.is_settled_for(slot)
  claim every other: u32 { other == slot or @is_untouched(other, old self) }

  @lists.clear(slot, disposal)
  @statuses.busy.remove(slot)
  @handling.remove(slot)
  @hands.clear(slot, disposal)
  @starts.clear(slot)
}
