// The queued messages of every actor in a System. They share one list, whose places are reused, so
// a mailbox allocates nothing of its own.

// A mailbox is a ring of letters, and is named by the index of its newest.
internal type Mailbox = Size

type Letter<Item: Owned> {
  item: Item?,  // It's none while the letter is spare.
  next: Size,   // The one that came after it, or for the newest, the oldest.
  count: Size,  // How many are in the mailbox. Only the newest keeps this up to date.
}

internal type Letters<Item: Owned> { letters: List<Letter<Item>>, spare: List<Size> }

internal fn Letters.new() -> Letters<Item> { Letters { letters: [], spare: [] } }

internal fn Letters.count(self, mailbox: Mailbox) -> Size { @letters[mailbox].count }

// Returns a new mailbox that has just this item.
internal inline fn Letters.open(edit self, take item: Item) -> Mailbox {
  if @spare.pop() is some(at) {
    @letters[at] = Letter { item, next: at, count: 1 }
    return at
  }

  @letters.push(Letter { item, next: @letters.size, count: 1 })
  @letters.size - 1
}

// Moves the one item in `single` to the back of a mailbox, which is then named by `single`.
internal inline fn Letters.join(edit self, mailbox: Mailbox, single: Mailbox) {
  @letters[single].next = replace(edit @letters[mailbox].next, single)
  @letters[single].count = @letters[mailbox].count + 1
}

// Removes the oldest item, and also returns whether that was the last.
internal inline fn Letters.pop(edit self, mailbox: Mailbox) -> (Item, Bool) {
  oldest = @letters[mailbox].next
  if oldest != mailbox {
    @letters[mailbox].next = @letters[oldest].next
    @letters[mailbox].count -= 1
  }

  @spare.push(oldest)
  (@letters[oldest].item.take() else panic("a mailbox has no spare letters"), oldest == mailbox)
}

// Visits a mailbox's items, oldest first.
internal inline fn Letters.each(self, mailbox: Mailbox, visit: fn(Item)) {
  var at = mailbox
  for _ in 0..@count(mailbox) {
    at = @letters[at].next
    if @letters[at].item is some(item) { visit(item) }
  }
}

internal inline fn Letters.prefetch(self, mailbox: Mailbox) { @letters.prefetch(mailbox) }

// A mailbox's items, oldest first.
internal spec fn Letters.items(self, mailbox: Mailbox) -> [Item] {
  @ring(mailbox).filter_map(at => @letters[at].item)
}

// The indexes of a mailbox's letters, oldest first.
spec fn Letters.ring(self, mailbox: Mailbox) -> [Size] {
  newest = @letters.get(mailbox) else return []
  @chain(newest.next, min(newest.count, @letters.size))
}

spec fn Letters.chain(self, first: Size, count: Int) -> [Size] {
  if count <= 0 or first >= @letters.size { return [] }
  [first] + @chain(@letters[first].next, count - 1)
}

// Each letter is either spare or in just one of the mailboxes, and each of those is a full ring.
internal spec fn Letters.is_valid(self, mailboxes: [Mailbox]) -> Bool {
  places = mailboxes.flat_map(mailbox => @ring(mailbox)) + @spare
  places.size == @letters.size
    and (every at in 0..@letters.size { places.any(place => place == at) })
    and every mailbox in mailboxes {
      @ring(mailbox).last() == mailbox and @items(mailbox).size == @letters[mailbox].count
    }
}
