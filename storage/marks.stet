// A bit for each actor, like Bits, except that they can all be cleared in constant time.

import ./bits { Bits, bit, size_after_adding }

// A word's bits only count in the round that they were set in.
type Word { round: Size = 0, bits: u64 = 0 }

pub type Marks { words: List<Word> = [], round: Size = 0, pub readonly count: Size = 0 }
  claim every word in @words { word.round <= @round }
  claim @count == @as_bits().size()

pub fn Marks.new() -> Marks {
  claim every actor: u32 { not result.holds(actor) }

  Marks {}
}

// There's room for the actors below this.
pub fn Marks.room(self) -> Int { 64 * @words.size }

pub fn Marks.grow_to(edit self, count: Size) {
  claim every actor: u32 { @holds(actor) == (old self).holds(actor) }

  @words.grow_to(count.ceil_div(64), Word {})
}

pub inline fn Marks.has(self, actor: u32) -> Bool {
  claim result == @holds(actor)

  word = @words.get(actor / 64) else return false
  word.round == @round and (word.bits & bit(actor)) != 0
}

// Returns whether the actor wasn't there already.
pub inline fn Marks.add(edit self, actor: u32) -> ignorable Bool {
  claim result == not (old self).holds(actor) and @count == old @count + Int(result)
  claim every other: u32 { @holds(other) == (other == actor or (old self).holds(other)) }

  if @has(actor) { return false }
  edit word = @words[actor / 64]
  if word.round != @round { word = Word { round: @round } }
  word.bits |= bit(actor)
  @count += 1
  proof size_after_adding((old self).as_bits(), bits_in(@words, @round), actor)
  true
}

pub fn Marks.clear(edit self) {
  claim every actor: u32 { not @holds(actor) }

  @round += 1
  @count = 0
}

pub spec fn Marks.holds(self, actor: u32) -> Bool {
  opaque
  @as_bits().holds(actor)
}

pub spec fn Marks.as_bits(self) -> Bits {
  opaque
  bits_in(@words, @round)
}

spec fn bits_in(words: [Word], round: Int) -> Bits {
  Bits { words: words.map(word => if word.round == round { word.bits } else { 0 }) }
}
