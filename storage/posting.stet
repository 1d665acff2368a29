// Puts messages into an actor's mailbox and takes them out, and accounts for their memory.

part of actorgc

// What's left of a message that a step has dropped.
type Envelope { addresses: List<Address> }

Envelope is Roomy {
  fn room(self) -> Size { room_for(@addresses) }
}

// Even an empty list takes some room.
inline fn room_for(addresses: [Address]) -> Size { addresses.size + 1 }

// Queues a message. This may free some scrap, so a step or a quit mustn't call it.
inline fn Tables.post(edit self, slot: u32, take message: Message<Body>) {
  proved require @is_valid()

  @envelopes.make_room(room_for(message.addresses))
  newest = @letters.open(message)
  if not @statuses.has_mail.add(slot) { @letters.join(@actors[slot].mailbox, newest) }
  @actors[slot].mailbox = newest
}

// Takes out an actor's oldest message for the user, who will free it.
inline fn Tables.hand_over_oldest(edit self, slot: u32) -> Message<Body> {
  proved require @is_valid() and @statuses.has_mail.holds(slot)

  message = @take_oldest(slot)
  @envelopes.note_freed(room_for(message.addresses))
  message
}

// Drops an actor's oldest message but keeps its envelope, and returns how many addresses it had.
inline fn Tables.scrap_oldest(edit self, slot: u32) -> Size {
  proved require @is_valid() and @statuses.has_mail.holds(slot)

  message = @take_oldest(slot)
  address_count = message.addresses.size
  @envelopes.keep(Envelope { addresses: take message.addresses })
  address_count
}

fn Tables.hand_over_mail(edit self, slot: u32) -> List<Message<Body>> {
  proved require @is_valid()
  claim @has_given_up(result, slot, old self) and not @statuses.has_mail.holds(slot)
  claim every other: u32 { other == slot or @is_untouched(other, old self) }

  var mail = List<Message<Body>>()
  while @statuses.has_mail.has(slot) { mail.push(@hand_over_oldest(slot)) }
  mail
}

// This leaves the accounting to its caller, so other files use the functions above.
inline fn Tables.take_oldest(edit self, slot: u32) -> Message<Body> {
  proved require @is_valid() and @statuses.has_mail.holds(slot)
  claim @is_valid() and identical((old self).mail(slot), [result] + @mail(slot))
  claim every other: u32 {
    other == slot or identical(@mail(other), (old self).mail(other))
  }

  claim @has_lost_first_place(slot, old self)

  (message, was_last) = @letters.pop(@actors[slot].mailbox)
  if was_last { @statuses.has_mail.remove(slot) }
  message
}
