// Holds allocations that a step or a quit has finished with. Freeing one is usually quick, but the
// allocator lets free memory mount up, and then returns it all to the operating system in one long
// pause. So each is only dropped when new ones need as much room, and will take its place.
//
// A Scrap has to hear of each allocation of its kind, and of each that its owner is done with. For
// messages, posting.stet does all of that, and for sets, slot_sets.stet does. Their callers owe it
// nothing, except that AddressLists has to `tidy`, since a step may be making its changes.

// The items are kept in bundles, since one list of millions would pause whenever it had to grow.
const bundle_size = 1024

pub trait Roomy: Owned {
  room(self) -> Size  // About how many addresses it has room for.
}

// What's kept, and what's in use, together take no more room than was once in use.
pub type Scrap<Item: Roomy> {
  bundles: List<List<Item>> = [],  // They fill in order, and stay when they're emptied.
  count: Size = 0,
  room: Size = 0,  // That of all the items.

  // Room that has been freed elsewhere. This is used first, or a steady turnover would free all the
  // items, and so bring on the pause.
  slack: Size = 0,
  due: Size = 0,  // How much room `tidy` has to free.
}

pub fn Scrap.new() -> Scrap<Item> { Scrap {} }

pub fn Scrap.keep(edit self, take item: Item) {
  @room += item.room()
  if @count == @bundles.size * bundle_size { @bundles.push([]) }
  @bundles[@count / bundle_size].push(item)
  @count += 1
}

// Keeps an item only until the next `tidy`.
pub fn Scrap.keep_briefly(edit self, take item: Item) {
  @due += item.room()
  @slack += item.room()
  @keep(item)
}

// Frees enough for a new allocation. A step or a quit mustn't call this.
pub inline fn Scrap.make_room(edit self, room: Size) {
  @make_room_later(room)
  @tidy()
}

// Has the next `tidy` free enough for a new allocation.
pub inline fn Scrap.make_room_later(edit self, room: Size) {
  if @room == 0 { return }
  reused = min(room, @slack)
  @slack -= reused
  @due += room - reused
}

// Notes an allocation that has been freed, or given to the user, instead of being kept.
pub inline fn Scrap.note_freed(edit self, room: Size) { @slack = min(@slack + room, @room) }

// Frees the room that's due. A step or a quit mustn't call this.
pub inline fn Scrap.tidy(edit self) {
  if @due > 0 { @free_due() }
}

fn Scrap.free_due(edit self) {
  var freed = 0
  while freed < @due and @count > 0 {
    @count -= 1
    item = @bundles[@count / bundle_size].pop() else panic("the bundles fill in order")
    freed += item.room()
  }

  @room -= freed
  @note_freed(max(freed - @due, 0))
  @due = 0
}
