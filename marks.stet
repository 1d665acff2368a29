// A bit for each actor, like Bits, except that they can all be cleared in constant time.

import ./bits { bit }

// A word's bits only count in the round that they were set in.
type Word { round: Int = 0, bits: u64 = 0 }

internal type Marks { words: List<Word> = [], round: Int = 0, internal readonly count: Size = 0 }

internal fn Marks.new() -> Marks { Marks {} }

// There's room for the actors below this.
internal fn Marks.room(self) -> Int { 64 * @words.size }

internal fn Marks.grow_to(edit self, count: Size) { @words.grow_to(count.ceil_div(64), Word {}) }

internal inline fn Marks.has(self, actor: u32) -> Bool {
  word = @words.get(actor / 64) else return false
  word.round == @round and (word.bits & bit(actor)) != 0
}

// Returns whether the actor wasn't there already.
internal inline fn Marks.add(edit self, actor: u32) -> ignorable Bool {
  if @has(actor) { return false }
  edit word = @words[actor / 64]
  if word.round != @round { word = Word { round: @round } }
  word.bits |= bit(actor)
  @count += 1
  true
}

internal fn Marks.clear(edit self) {
  @round += 1
  @count = 0
}

internal spec fn Marks.holds(self, actor: u32) -> Bool {
  actor / 64 < @words.size
    and @words[actor / 64].round == @round
    and has_bit(@words[actor / 64].bits, Int(actor % 64))
}
