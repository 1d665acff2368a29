// Sorts actors into groups as pairs of them are joined, to tell when a pair adds nothing. It's a
// union-find that can be cleared in constant time.

import ../storage/marks { Marks }

// A group is a tree, whose root is its own parent. One whose root has the height h has at least 2^h
// actors, so a root is never more than 32 parents away.
type Node { parent: u32 = 0, height: u8 = 0 }

internal type Groups {
  members: Marks = Marks.new(),  // Any other actor is alone, whatever its node says.
  nodes: List<Node> = [],
  // The pairs that made two groups into one.
  internal readonly pairs: ProofOnly<List<(u32, u32)>> = proof_only([]),
}
  claim every actor: u32 {
    if @members.holds(actor) { @has_sound_parent(actor) }
  }

internal fn Groups.new() -> Groups {
  claim result.pairs.is_empty()

  Groups {}
}

// There's room for the actors below this.
internal fn Groups.room(self) -> Size { @nodes.size }

internal fn Groups.reserve(edit self, count: Size) { @nodes.reserve(count - @nodes.size) }

internal fn Groups.grow_to(edit self, count: Size) {
  claim @pairs == old @pairs

  @members.grow_to(count)
  @nodes.grow_to(count, Node {})
}

internal fn Groups.clear(edit self) {
  claim @pairs.is_empty()

  @members.clear()
  @pairs = proof_only([])
}

// Returns false if the two were in one group already, so it's true fewer times than there are
// actors.
internal fn Groups.join(edit self, first: u32, second: u32) -> Bool {
  claim @pairs == if result { old @pairs + [(first, second)] } else { old @pairs }
  claim @leader(first) == @leader(second)
  claim every one: u32 {
    every other: u32 {
      if (old self).leader(one) == (old self).leader(other) { @leader(one) == @leader(other) }
    }
  }

  @admit(first)
  @admit(second)
  var lower = @root(first), higher = @root(second)
  if lower == higher { return false }
  if @nodes[lower].height > @nodes[higher].height { swap(edit lower, edit higher) }
  if @nodes[lower].height == @nodes[higher].height { @nodes[higher].height += 1 }
  @nodes[lower].parent = higher
  @pairs = proof_only(@pairs + [(first, second)])
  true
}

inline fn Groups.admit(edit self, actor: u32) {
  claim @pairs == old @pairs
  claim every other: u32 {
    @members.holds(other) == (other == actor or (old @members).holds(other))
  }

  if @members.add(actor) { @nodes[actor] = Node { parent: actor } }
}

inline fn Groups.root(self, member: u32) -> u32 {
  proved require @members.holds(member)
  claim @members.holds(result) and @node(result).parent == result
  claim @leader(result) == @leader(member)

  var actor = member
  while @nodes[actor].parent != actor {
    invariant @members.holds(actor) and @leader(actor) == @leader(member)
    decreases 255 - Int(@node(actor).height)

    actor = @nodes[actor].parent
  }

  actor
}

// Two actors have the same leader if a chain of the pairs leads from one to the other.
internal spec fn Groups.leader(self, actor: u32) -> u32 { leader_by(@pairs, actor) }

spec fn leader_by(pairs: [(u32, u32)], actor: u32) -> u32 {
  (first, second) = pairs.last() else return actor
  earlier = pairs[..pairs.size - 1]
  leader = leader_by(earlier, actor)
  if leader == leader_by(earlier, first) { leader_by(earlier, second) } else { leader }
}

spec fn Groups.node(self, actor: u32) -> Node { @nodes.get(actor) else Node {} }

spec fn Groups.has_sound_parent(self, actor: u32) -> Bool {
  parent = @node(actor).parent
  actor < @nodes.size
    and @members.holds(parent)
    and @leader(parent) == @leader(actor)
    and (parent == actor or @node(parent).height > @node(actor).height)
}

// Marks that split no pair split no group.
internal proof fn groups_stay_whole(pairs: [(u32, u32)], marks: Marks) {
  require every pair in pairs { marks.holds(pair.0) == marks.holds(pair.1) }
  decreases pairs.size
  claim every actor: u32 { marks.holds(leader_by(pairs, actor)) == marks.holds(actor) }

  if not pairs.is_empty() { groups_stay_whole(pairs[..pairs.size - 1], marks) }
}
