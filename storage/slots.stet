// Gives each actor a slot, and an address that no other actor will ever have.

part of actorgc

// A generation for each slot. Most take only a byte, so that more of them stay in the cache.
type Generations {
  small: List<u8> = [],
  large: List<u32> = [],  // It only has room as far as the last slot that has needed it.
}
  claim every slot, small in @small {
    if small == is_large { slot < @large.size }
  }

// In `small`, this says to look in `large`.
const is_large: u8 = 255

inline fn Generations.get(self, slot: u32) -> u32 {
  claim result == @of(slot)

  if @small[slot] == is_large { @large[slot] } else { @small[slot] }
}

inline fn Generations.set(edit self, slot: u32, generation: u32) {
  claim @small.size == old @small.size
  claim every other: u32 {
    @of(other) == if other == slot { generation } else { (old self).of(other) }
  }

  if generation < is_large {
    @small[slot] = u8(generation)
  } else {
    @large.grow_to(Int(slot) + 1, 0)
    @large[slot] = generation
    @small[slot] = is_large
  }
}

// Every call tests an address, and the long-lived actors are mostly the first in their slots. So
// those are tested by a bit, which is likely to be in the cache.
type Slots {
  has_first: Bits = Bits {},
  generations: Generations = Generations {},  // It's 0 for a first actor, and for a vacant slot.

  // For each slot that can be reused, the address of its next actor.
  vacancies: List<Address> = [],

  // The slots that are in use, without gaps, so a collection doesn't pay for those that aren't.
  order: List<u32> = [],

  // A collection in steps leaves actors that are *gone*: their addresses name nobody, but their
  // slots are in use until it has returned them. While there are any, `spared` has all the others.
  gone_count: Size = 0,
  spared: Marks = Marks.new(),
  unswept: Size = 0,  // Each actor that's gone comes before this position in `order`.
}
  claim @generations.small.size <= 64 * @has_first.words.size

inline fn Slots.count(self) -> Size { @generations.small.size }

inline fn Slots.has(self, address: Address) -> Bool {
  claim result == @holds(address)

  if address.slot >= @count() or @has_gone(address.slot) { return false }
  if address.generation == 0 { return @has_first.has(address.slot) }
  @generations.get(address.slot) == address.generation
}

// This is the running form of `is_gone`.
inline fn Slots.has_gone(self, slot: u32) -> Bool {
  claim result == @is_gone(slot)

  @gone_count > 0 and not @spared.has(slot)
}

inline fn Slots.address_in(self, slot: u32) -> Address {
  Address { slot, generation: @generations.get(slot) }
}

inline fn Slots.occupy(edit self) -> Address fails SystemError {
  proved require @is_valid()
  claim fails == (old @vacancies.size == 0 and (old self).count() >= 1 << 32)
  claim @is_valid() and @remembers(old self)
  claim if succeeds {
    every slot: u32 {
      @is_in_use(slot) == (slot == result.slot or (old self).is_in_use(slot))
        and @is_gone(slot) == (slot != result.slot and (old self).is_gone(slot))
    }
  }

  claim if succeeds { not (old self).is_in_use(result.slot) }
  claim if fails { identical(self, old self) }
  claim if succeeds { @count() == max((old self).count(), Int(result.slot) + 1) }
  claim if succeeds { result.slot <= (old self).count() }
  claim if succeeds {
    not (old self).holds(result) and not (old self).has_expired(result) and every address: Address {
      @holds(address) == (address == result or (old self).holds(address))
    }
  }

  address = @vacancies.pop() else { @add() }
  @generations.set(address.slot, address.generation)
  @order.push(address.slot)
  if @gone_count > 0 {
    @spared.grow_to(@count())
    @spared.add(address.slot)
  }

  address
}

fn Slots.add(edit self) -> Address fails SystemError {
  slot = u32.of(@count()) else fail :too_many_actors
  @has_first.grow_to(@count() + 1)
  @has_first.add(slot)
  @generations.small.push(0)
  Address { slot, generation: 0 }
}

// Frees the slot at a position of `order`, and returns the address that it had. If any actors are
// gone, it has to be one of theirs.
inline fn Slots.vacate(edit self, position: Size) -> Address {
  proved require @is_valid() and position < @order.size
  proved require @gone_count == 0 or @is_gone(@order[position])
  claim @is_valid() and @remembers(old self)
  claim result.slot == old @order[position] and @order[..position] == old @order[..position]
  claim every slot: u32 {
    @is_in_use(slot) == (slot != result.slot and (old self).is_in_use(slot))
      and @is_alive(slot) == (slot != result.slot and (old self).is_alive(slot))
  }

  claim (old self).is_occupied_by(result) and @has_expired(result)
  claim every address: Address {
    @holds(address) == (address != result and (old self).holds(address))
      and @is_occupied_by(address) == (address != result and (old self).is_occupied_by(address))
  }

  claim @count() == (old self).count() and @order.size == old @order.size - 1
  claim @gone_count == max(old @gone_count - 1, 0)

  proof if @gone_count == 1 { only_one_is_gone(self, position) }
  address = @address_in(@order[position])
  @order[position] = @order[@order.size - 1]
  @order.pop()
  if @gone_count > 0 { @gone_count -= 1 }
  @has_first.remove(address.slot)
  @generations.set(address.slot, 0)

  // A slot that has run out of generations is retired, since starting over would revive addresses.
  if address.generation.checked_add(1) is some(generation) {
    @vacancies.push(Address { slot: address.slot, generation })
  }

  address
}

// Makes every actor gone but those that are `spared`.
fn Slots.leave_only_spared(edit self) {
  proved require @is_valid() and @gone_count == 0
  proved require every slot: u32 {
    if @spared.holds(slot) { @is_in_use(slot) }
  }

  claim @is_valid() and @remembers(old self)
  claim every slot: u32 { @is_alive(slot) == @spared.holds(slot) }

  proof marks_by_list(@spared, @order)
  @gone_count = @order.size - @spared.count
  @unswept = @order.size
  @vacancies.reserve(@gone_count)
}

fn Slots.spared_in_order(self) -> List<u32> {
  proved require @is_valid() and @gone_count > 0
  claim result.size == @order.size - @gone_count and has_no_repeats(result)
  claim every slot: u32 { result.has(slot) == @is_alive(slot) }

  proof marks_by_list(@spared, @order)
  @order.filter(slot => @spared.has(slot))
}
