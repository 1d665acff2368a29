// Lets the search read a System's tables.

part of actorgc

// The search numbers the actors by their slots.
Tables<State: Owned, Body: Owned> is Graph {
  spec fn world(self) -> World { @as_world() }

  spec fn is_readable(self) -> Bool {
    opaque
    @is_valid() and @lists.is_settled() and @slots.gone_count == 0
  }

  fn all_rows(self) -> [Row] { @lists.rows }
  fn all_statuses(self) -> read Statuses { @statuses }

  fn fits_row(self, actor: u32) -> Bool {
    not (@lists.is_long.has(actor) | @statuses.busy.has(actor) | @statuses.has_mail.has(actor))
  }

  inline fn read_known(self, holder: u32, edit known: Known) {
    claim if @is_valid() and @lists.is_settled() and @slots.gone_count == 0 {
      is_all_known(known.links(), holder, @as_world())
    }

    @lists.read(holder, edit known)
    @hands.read(holder, edit known)
    if @statuses.has_mail.has(holder) { read_mail(@letters, @actors[holder].mailbox, edit known) }
  }

  fn prefetch_known(self, holder: u32, depth: Int) {
    if depth == 0 { @lists.prefetch_tail(holder) }
    if not @statuses.has_mail.has(holder) { return }
    if depth == 0 { @actors.prefetch(holder) } else { @letters.prefetch(@actors[holder].mailbox) }
  }

  // Once most of the slots are vacant, it's quicker to go by the actors.
  fn words(self) -> Words {
    word_count = @actors.size.ceil_div(64)
    if word_count <= @slots.order.size { :first(word_count) } else { :of(@slots.order) }
  }

  // These stop as soon as they've found them all. Actors that face the outside tend to be old, and
  // those that it can't reach tend to be young, so they start from opposite ends.
  fn facing_outside(self) -> List<u32> {
    proof if @is_valid() { size_by_list(@statuses.outside, @slots.order) }
    first_among(@slots.order, @statuses.outside, @outside_count)
  }

  fn all_except(self, excluded: Bits, count: Size) -> List<u32> {
    proof if @is_readable() and @as_world().includes(excluded) {
      size_by_list(excluded, @slots.order)
    }

    last_not_among(@slots.order, excluded, @slots.order.size - count)
  }
}

// Adds the addresses in a mailbox, newest first.
inline fn read_mail<Body: Owned>(
  letters: Letters<Message<Body>>,
  mailbox: Mailbox,
  edit known: Known,
) {
  claim if letters.is_open(mailbox) {
    known.has_gained(carried_slots(letters.items(mailbox)), :mailbox, old known)
  }

  start = known.rest.size
  letters.each(mailbox, (i, message) => {
    invariant start <= known.rest.size and known.rest[..start] == old known.rest
    invariant if letters.is_open(mailbox) {
      known.has_gained(carried_slots(letters.items(mailbox)[..i]), :mailbox, old known)
    }

    add_carried(edit known, message.addresses)
  })

  known.rest[start..].reverse()
}

inline fn add_carried(edit known: Known, addresses: [Address]) {
  claim known.has_gained(addresses.map(address => address.slot), :mailbox, old known)

  for address in addresses { known.add(address.slot, :mailbox) }
}

// Returns the slots that are among `wanted`, of which there are `count`.
fn first_among(slots: [u32], wanted: Bits, count: Size) -> List<u32> {
  claim if count == slots.count(slot => wanted.holds(slot)) {
    result == slots.filter(slot => wanted.holds(slot))
  }

  var found = List<u32>()
  for slot in slots {
    if found.size == count { break }
    if wanted.has(slot) { found.push(slot) }
  }

  found
}

// Returns the slots that aren't among `unwanted`, of which there are `count`.
fn last_not_among(slots: [u32], unwanted: Bits, count: Size) -> List<u32> {
  claim if count == slots.size - slots.count(slot => unwanted.holds(slot)) {
    result == slots.filter(slot => not unwanted.holds(slot))
  }

  var found = List.filled(count, u32(0)), left = found.size
  for i, slot in reverse slots {
    invariant found[left..] == slots[i..].filter(each => not unwanted.holds(each))

    if left == 0 { break }
    found[left - 1] = slot
    left -= Int(not unwanted.has(slot))
  }

  found
}
