// A bit for each actor. A million of them fit in the processor's cache, where a byte each doesn't.
// Unlike a BitSet it never grows by itself, so changing a bit takes no branch.

part proofs/bits

pub data Bits { words: List<u64> = [] }

// Makes room for the actors below `count`.
pub fn Bits.grow_to(edit self, count: Size) {
  claim @words.size == max(old @words.size, count.ceil_div(64))
  claim every actor: u32 { @holds(actor) == (old self).holds(actor) }
  claim @size() == (old self).size()

  @words.grow_to(count.ceil_div(64), 0)
}

pub inline fn Bits.has(self, actor: u32) -> Bool {
  claim result == @holds(actor)

  (@words[actor / 64] & bit(actor)) != 0
}

// Returns whether the actor wasn't there already.
pub inline fn Bits.add(edit self, actor: u32) -> ignorable Bool {
  claim @words.size == old @words.size and result == not (old self).holds(actor)
  claim @size() == (old self).size() + Int(result) by { size_after_adding(old self, self, actor) }
  claim every other: u32 { @holds(other) == (other == actor or (old self).holds(other)) }

  edit word = @words[actor / 64]
  is_new = (word & bit(actor)) == 0
  word |= bit(actor)
  is_new
}

pub inline fn Bits.remove(edit self, actor: u32) {
  claim @words.size == old @words.size
  claim every other: u32 {
    @holds(other) == (other != actor and (old self).holds(other))
  }

  claim @size() == (old self).size() - Int((old self).holds(actor)) by {
    if (old self).holds(actor) { size_after_adding(self, old self, actor) }
  }

  @words[actor / 64] &= ~bit(actor)
}

// Returns the actors below `count` whose bits are set, or else clear, in ascending order.
pub fn Bits.select(self, count: Size, is_set: Bool) -> List<u32> {
  claim is_ascending(result)
  claim every actor: u32 {
    result.has(actor) == (actor < min(count, 64 * @words.size) and @holds(actor) == is_set)
  }

  var actors = List<u32>()
  for at, word in @words {
    var rest = if is_set { word } else { ~word }
    spec var done = 0
    while rest != 0 {
      invariant 0 <= done <= 64
      invariant every k in 0..64 {
        has_bit(rest, k) == (k >= done and has_bit(word, k) == is_set)
      }

      invariant is_ascending(actors) and @are_selected(actors, count, is_set, 64 * at + done)

      spec done = rest.trailing_zeros() + 1
      actor = at * 64 + rest.trailing_zeros()
      if actor >= count { return actors }
      actors.push(u32(actor))
      rest &= rest - 1
    }
  }

  actors
}

// Some of the words of a Bits: the first so many, or those that have certain actors' bits.
pub type Words = first(Size) | of([u32])

pub fn Words.copy_bits(self, from: Bits, edit to: Bits) {
  claim to.words.size == old to.words.size
  claim every actor: u32 {
    to.holds(actor)
      == if @indexes().has(actor / 64) { from.holds(actor) } else { (old to).holds(actor) }
  }

  @each((done, at) => {
    invariant to.words.size == old to.words.size
      and every i in @indexes()[..done] { i < to.words.size }
    invariant every i, word in to.words {
      if @indexes()[..done].has(i) { from.words.get(i) == word } else { word == (old to).words[i] }
    }

    to.words[at] = from.words[at]
  })
}

pub fn Words.clear_bits(self, edit bits: Bits) {
  claim bits.words.size == old bits.words.size
  claim every actor: u32 {
    bits.holds(actor) == (not @indexes().has(actor / 64) and (old bits).holds(actor))
  }

  @each((done, at) => {
    invariant every i, word in bits.words {
      word == if @indexes()[..done].has(i) { 0 } else { (old bits).words[i] }
    }

    bits.words[at] = 0
  })
}

// Visits each index, after the number that it has visited so far.
inline fn Words.each(self, visit: fn(Int, Size)) {
  match self {
    :first(count) => for at in 0..count { visit(at, at) }
    :of(actors) => for done, actor in actors { visit(done, actor / 64) }
  }
}

pub spec fn Words.indexes(self) -> [Int] {
  claim if self is :first(count) {
    every at in 0..count { result.has(at) }
  }

  claim if self is :of(actors) {
    every actor in actors { result.has(actor / 64) }
  }

  match self {
    :first(count) => range_list(0, count)
    :of(actors) => actors.map(actor => Int(actor) / 64)
  }
}

pub inline fn bit(actor: u32) -> u64 { u64(1) << Int(actor % 64) }

// For claims, this is `has` with an answer for every actor.
pub spec fn Bits.holds(self, actor: u32) -> Bool {
  actor / 64 < @words.size and has_bit(@words[actor / 64], Int(actor % 64))
}

// How many actors there are.
pub spec fn Bits.size(self) -> Int {
  opaque

  claim 0 <= result <= 1 << 32
  claim if every actor: u32 { not @holds(actor) } { result == 0 }

  range_list(0, 1 << 32).count(actor => @holds(u32(actor)))
}

pub spec fn is_ascending(actors: [u32]) -> Bool {
  every j in 0..actors.size {
    every i in 0..j { actors[i] < actors[j] }
  }
}

pub spec fn has_no_repeats(actors: [u32]) -> Bool {
  every j in 0..actors.size {
    every i in 0..j { actors[i] != actors[j] }
  }
}
