// How many pieces of its own work each actor has under way, by slot.

import ./bits { Bits }

// Few actors have more than one, so the first takes only a bit.
pub type Starts {
  started: Bits = Bits {},
  extra: Map<u32, Int> = Map(),  // How many an actor has besides the first.
}
  claim every actor: u32 {
    if @extra.get(actor) is some(extra) { extra > 0 and @started.holds(actor) }
  }

pub fn Starts.new() -> Starts { Starts {} }

pub fn Starts.grow_to(edit self, count: Size) { @started.grow_to(count) }

pub inline fn Starts.has_any(self, actor: u32) -> Bool {
  claim result == (@count(actor) > 0)

  @started.has(actor)
}

pub inline fn Starts.add(edit self, actor: u32) {
  claim every other: u32 {
    @count(other) == (old self).count(other) + Int(other == actor)
  }

  if not @started.add(actor) { @extra.get_or_insert(actor, 0) += 1 }
}

pub inline fn Starts.remove_one(edit self, actor: u32) {
  proved require @count(actor) > 0
  claim every other: u32 {
    @count(other) == (old self).count(other) - Int(other == actor)
  }

  match @extra.get(actor) {
    none => @started.remove(actor)
    some(1) => @extra.swap_remove(actor)
    some(extra) => @extra[actor] = extra - 1
  }
}

pub inline fn Starts.clear(edit self, actor: u32) {
  claim @count(actor) == 0
  claim every other: u32 { other == actor or @count(other) == (old self).count(other) }

  if @started.has(actor) {
    @extra.swap_remove(actor)
    @started.remove(actor)
  }
}

pub spec fn Starts.count(self, actor: u32) -> Int {
  Int(@started.holds(actor)) + (@extra.get(actor) else 0)
}
