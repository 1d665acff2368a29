// Reads one actor's addresses, one at a time. The actor may change in between. An address that it
// holds in one place throughout is read at least once, and others may or may not be.

part of actorgc

// The address list is read backward, since a removal moves its last address into the gap.
type Reading {
  holder: u32,
  listed: Size,   // How much of its address list is left.
  in_hand: Size,  // The same, for the addresses that it has received.
  bookmark: Bookmark = Bookmark {},
  carried: Size = 0,  // How many addresses have been read in the message after the bookmark.
}

type Found = address(Link) | nothing | end

inline fn Tables.start_reading(self, holder: u32) -> Reading {
  proved require @is_valid() and @lists.is_settled()
  claim result.holder == holder and result.bookmark.passed == 0
  claim every fact: SlotFact {
    if @bears_out(fact) and fact is :knows(actor, _, _) and actor == holder {
      @is_ahead(fact, result)
    }
  }

  Reading { holder, listed: @lists.count(holder), in_hand: @hands.count(holder) }
}

inline fn Tables.read_on(self, edit reading: Reading) -> Found {
  proved require @is_valid()
    and @lists.is_settled()
    and reading.bookmark.is_among(@mail_places(reading.holder))
  claim @has_read_on(result, reading, old reading)

  if reading.listed > 0 {
    reading.listed -= 1
    actor = @lists.get(reading.holder, reading.listed) else return :nothing
    :address(Link { actor, place: :address_list })
  } else if reading.in_hand > 0 {
    reading.in_hand -= 1
    actor = @hands.get(reading.holder, reading.in_hand) else return :nothing
    :address(Link { actor, place: :address_list })
  } else {
    @read_on_in_mail(edit reading)
  }
}

inline fn Tables.read_on_in_mail(self, edit reading: Reading) -> Found {
  proved require reading.listed == 0 and reading.in_hand == 0
  proved require @is_valid()
    and @lists.is_settled()
    and reading.bookmark.is_among(@mail_places(reading.holder))
  claim @has_read_on(result, reading, old reading)

  if not @statuses.has_mail.has(reading.holder) { return :end }
  (message, after) =
    @letters.next(@actors[reading.holder].mailbox, reading.bookmark) else return :end
  if message.addresses.get(reading.carried) is some(address) {
    reading.carried += 1
    return :address(Link { actor: address.slot, place: :mailbox })
  }

  (reading.bookmark, reading.carried) = (after, 0)
  :nothing
}

// Keeps its place in the mail, after the holder has received a message.
fn Reading.lose_oldest(edit self) {
  if @bookmark.passed > 0 { @bookmark.passed -= 1 } else { @carried = 0 }
}
