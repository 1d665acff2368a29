// The queued messages of every actor in a System. They share one list, whose places are reused, so
// a mailbox allocates nothing of its own.

// A mailbox is a ring of letters, and is named by the index of its newest.
pub type Mailbox = Size

type Letter<Item: Owned> {
  item: Item?,  // It's none while the letter is spare.
  next: Size,   // The one that came after it, or for the newest, the oldest.
  count: Size,  // How many are in the mailbox. Only the newest keeps this up to date.
}

// For proofs, a mailbox's items and the indexes of their letters, oldest first.
spec data Ring<Item: Owned> { items: List<Item> = [], indexes: List<Int> = [] }

pub type Letters<Item: Owned> {
  letters: List<Letter<Item>>,
  spare: List<Size>,

  // There's one for each letter, which is empty unless that letter names a mailbox.
  rings: ProofOnly<List<Ring<Item>>>,
}
  claim @rings.size == @letters.size
  claim every mailbox, ring in @rings { ring.is_in(@letters, mailbox) }
  claim are_apart(@rings)
  claim every j, at in @spare {
    at < @letters.size and @letters[at].item is none and every i in 0..j { @spare[i] != at }
  }

pub fn Letters.new() -> Letters<Item> { Letters { letters: [], spare: [], rings: proof_only([]) } }

pub fn Letters.count(self, mailbox: Mailbox) -> Size {
  claim if @is_open(mailbox) { result == @items(mailbox).size }

  @letters[mailbox].count
}

// How many letters aren't spare.
pub fn Letters.in_use(self) -> Int { @letters.size - @spare.size }

// Returns a new mailbox that has just this item.
pub inline fn Letters.open(edit self, take item: Item) -> Mailbox {
  claim not (old self).is_open(result) and identical(@items(result), [old item])
  claim every other: Mailbox {
    other == result or identical(@items(other), (old self).items(other))
  }

  claim every other: Mailbox {
    other == result or @places(other) == (old self).places(other)
  }

  spec sent = item
  if @spare.pop() is some(at) {
    @letters[at] = Letter { item, next: at, count: 1 }
    @rings = proof_only(@rings.with_item_at(at, Ring { items: [sent], indexes: [at] }))
    return at
  }

  @letters.push(Letter { item, next: @letters.size, count: 1 })
  @rings = proof_only(@rings + [Ring { items: [sent], indexes: [@letters.size - 1] }])
  @letters.size - 1
}

// Moves the one item in `single` to the back of a mailbox, which is then named by `single`.
pub inline fn Letters.join(edit self, mailbox: Mailbox, single: Mailbox) {
  proved require mailbox != single and @is_open(mailbox) and @items(single).size == 1
  claim identical(@items(single), (old self).items(mailbox) + (old self).items(single))
  claim every other: Mailbox {
    other == single or other == mailbox or identical(@items(other), (old self).items(other))
  }

  claim @places(single) == (old self).places(mailbox) + [single]
  claim every other: Mailbox {
    other == single or other == mailbox or @places(other) == (old self).places(other)
  }

  spec ring = @rings[mailbox]
  spec joined = Ring { items: ring.items + @items(single), indexes: ring.indexes + [single] }
  @letters[single].next = replace(edit @letters[mailbox].next, single)
  @letters[single].count = @letters[mailbox].count + 1
  @rings = proof_only(@rings.with_item_at(mailbox, Ring {}).with_item_at(single, joined))
}

// Removes the oldest item, and also returns whether that was the last.
pub inline fn Letters.pop(edit self, mailbox: Mailbox) -> (Item, Bool) {
  proved require @is_open(mailbox)
  claim identical((old self).items(mailbox), [result.0] + @items(mailbox))
  claim result.1 == not @is_open(mailbox)
  claim every other: Mailbox {
    other == mailbox or identical(@items(other), (old self).items(other))
  }

  claim @places(mailbox) == (old self).places(mailbox)[1..]
  claim every other: Mailbox {
    other == mailbox or @places(other) == (old self).places(other)
  }

  spec ring = @rings[mailbox]
  oldest = @letters[mailbox].next
  if oldest != mailbox {
    @letters[mailbox].next = @letters[oldest].next
    @letters[mailbox].count -= 1
  }

  @rings = proof_only(
    @rings.with_item_at(mailbox, Ring { items: ring.items[1..], indexes: ring.indexes[1..] }),
  )
  @spare.push(oldest)
  (@letters[oldest].item.take() else panic("a mailbox has no spare letters"), oldest == mailbox)
}

// Drops all of a mailbox's items.
pub inline fn Letters.close(edit self, mailbox: Mailbox) {
  proved require @is_open(mailbox)
  claim every other: Mailbox {
    other == mailbox or identical(@items(other), (old self).items(other))
  }

  for _ in 0..@count(mailbox) { _ = @pop(mailbox) }
}

// Visits a mailbox's items, oldest first, with their positions.
pub inline fn Letters.each(self, mailbox: Mailbox, visit: fn(Int, Item)) {
  var at = mailbox
  for i in 0..@count(mailbox) {
    invariant if @is_open(mailbox) {
      at == if i == 0 { mailbox } else { @rings[mailbox].indexes[i - 1] }
    }

    at = @letters[at].next
    if @letters[at].item is some(item) { visit(i, item) }
  }
}

// A place in a mailbox, which stays good while more items join it.
pub data Bookmark {
  passed: Size = 0,  // How many items come before it.
  letter: Size = 0,  // The letter of the last of those, if there are any.
}

// Returns the item just after a bookmark, and a bookmark that's past it.
pub inline fn Letters.next(self, mailbox: Mailbox, bookmark: Bookmark) -> (read Item, Bookmark)? {
  proved require @is_open(mailbox) and bookmark.is_among(@places(mailbox))
  claim (result is none) == (bookmark.passed >= @items(mailbox).size)
  claim if result is some((item, after)) {
    identical(item, @items(mailbox)[bookmark.passed])
      and after.passed == bookmark.passed + 1
      and after.is_among(@places(mailbox))
  }

  if bookmark.passed >= @count(mailbox) { return none }
  letter = @letters[if bookmark.passed == 0 { mailbox } else { bookmark.letter }].next
  item = @letters[letter].item else panic("a mailbox has no spare letters")
  (item, Bookmark { passed: bookmark.passed + 1, letter })
}

pub inline fn Letters.prefetch(self, mailbox: Mailbox) { @letters.prefetch(mailbox) }

// A mailbox's items, oldest first.
pub spec fn Letters.items(self, mailbox: Mailbox) -> [Item] {
  if mailbox < @rings.size { @rings[mailbox].items } else { [] }
}

// The indexes of their letters.
pub spec fn Letters.places(self, mailbox: Mailbox) -> [Int] {
  if mailbox < @rings.size { @rings[mailbox].indexes } else { [] }
}

pub spec fn Bookmark.is_among(self, places: [Int]) -> Bool {
  @passed == 0 or (@passed <= places.size and places[@passed - 1] == @letter)
}

// A mailbox only exists while it has an item.
pub spec fn Letters.is_open(self, mailbox: Mailbox) -> Bool { @items(mailbox).size > 0 }

// Whether the real letters have these items, and are linked in this order.
spec fn Ring.is_in(self, letters: [Letter<Item>], mailbox: Int) -> Bool {
  size = @indexes.size
  @items.size == size
    and (every i, at in @indexes {
      0 <= at < letters.size
        and (letters[at].item is some(item) and identical(item, @items[i]))
        and letters[at].next == @indexes[if i + 1 < size { i + 1 } else { 0 }]
    })
    and if size > 0 {
      @indexes[size - 1] == mailbox and letters[mailbox].count == size
    }
}

// No letter is in two rings, or twice in one.
spec fn are_apart<Item: Owned>(rings: [Ring<Item>]) -> Bool {
  every m in 0..rings.size {
    every n in 0..rings.size {
      every i, at in rings[m].indexes {
        every j, other in rings[n].indexes { at != other or (m == n and i == j) }
      }
    }
  }
}
