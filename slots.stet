// Gives each actor a slot, and an address that no other actor will ever have.

part of actorgc

type Slots {
  in_use: Bits = Bits {},
  generations: List<u32> = [],  // For a vacant slot, this is the generation of its next actor.
  vacancies: List<u32> = [],

  // The slots that are in use, without gaps, so a collection doesn't pay for those that aren't.
  order: List<u32> = [],
}

inline fn Slots.has(self, address: Address) -> Bool {
  @generations.get(address.slot) == address.generation and @in_use.has(address.slot)
}

inline fn Slots.address_in(self, slot: u32) -> Address {
  Address { slot, generation: @generations[slot] }
}

inline fn Slots.occupy(edit self) -> Address fails SystemError {
  slot = @vacancies.pop() else { @add() }
  @in_use.add(slot)
  @order.push(slot)
  @address_in(slot)
}

fn Slots.add(edit self) -> u32 fails SystemError {
  slot = u32.of(@generations.size) else fail :too_many_actors
  @generations.push(0)
  @in_use.grow_to(@generations.size)
  slot
}

// Frees the slot at a position of `order`, and returns the address that it had.
inline fn Slots.vacate(edit self, position: Size) -> Address {
  address = @address_in(@order.swap_remove(position))
  @in_use.remove(address.slot)

  // A slot that has run out of generations is retired, since starting over would revive addresses.
  if address.generation.checked_add(1) is some(generation) {
    @generations[address.slot] = generation
    @vacancies.push(address.slot)
  }

  address
}
