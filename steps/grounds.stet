// Why a collection in steps took each actor to be wakeable, and why it kept it. The first reason
// that it finds is the one that stands, so following them never leads in a circle.

part proofs/grounds

import ../claims/rules {
  World, are_enough, contact_fact, named_by, named_in, nobody_else_runs, nobody_else_survives,
  surviving_spreads, waking_fact, waking_spreads,
}
import ../explanations/explaining { Reasoned }
import ../reasons { Contact, Fact, Reason, Waking }
import ../storage/marks { Marks }

pub type Grounds {
  woken: Marks = Marks.new(),
  kept: Marks = Marks.new(),
  notes: List<Note> = [],  // A waking only counts once its actor is woken, and a contact once kept.
  // All that it has been told.
  pub readonly facts: ProofOnly<List<Fact<u32>>> = proof_only([]),
}
  claim every actor: u32 {
    if @wakes(actor) { @has_sound_waking(actor) }
  }
  claim every actor: u32 {
    if @keeps(actor) { @wakes(actor) and @has_sound_contact(actor) }
  }

type Note {
  waking: Waking<u32> = :faces_outside,
  contact: Contact<u32> = :faces_outside,
  woken_turn: ProofOnly<Size> = proof_only(0),  // How many actors were woken before it.
  kept_turn: ProofOnly<Size> = proof_only(0),
}

pub fn Grounds.new() -> Grounds {
  claim result.facts.is_empty()

  Grounds {}
}

pub fn Grounds.room(self) -> Size { @notes.size }

pub fn Grounds.reserve(edit self, count: Size) { @notes.reserve(count - @notes.size) }

pub fn Grounds.grow_to(edit self, count: Size) {
  claim @facts == old @facts
  claim every actor: u32 {
    @wakes(actor) == (old self).wakes(actor) and @keeps(actor) == (old self).keeps(actor)
  }

  @woken.grow_to(count)
  @kept.grow_to(count)
  @notes.grow_to(count, Note {})
}

pub fn Grounds.clear(edit self) {
  claim @facts.is_empty()

  @woken.clear()
  @kept.clear()
  @facts = proof_only([])
}

pub inline fn Grounds.add_fact(edit self, fact: Fact<u32>) {
  claim @facts == old @facts + [fact]

  @facts = proof_only(@facts + [fact])
}

pub inline fn Grounds.has_woken(self, actor: u32) -> Bool { @woken.has(actor) }
pub inline fn Grounds.has_kept(self, actor: u32) -> Bool { @kept.has(actor) }

// This and the next return false, and do nothing, if the actor has such a reason already.
pub inline fn Grounds.wake(edit self, actor: u32, waking: Waking<u32>) -> Bool {
  proved require @facts.has(waking_fact(waking, actor))
  proved require if waking is :known_by(waker, _) { @wakes(waker) }
  claim result == not (old self).wakes(actor)
  claim every other: u32 { @wakes(other) == (other == actor or (old self).wakes(other)) }

  if not @woken.add(actor) { return false }
  @notes[actor].waking = waking
  @notes[actor].woken_turn = proof_only(@woken.count - 1)
  true
}

pub inline fn Grounds.keep(edit self, actor: u32, contact: Contact<u32>) -> Bool {
  proved require @wakes(actor) and @facts.has(contact_fact(contact, actor))
  proved require if named_in(contact) is some(survivor) { @keeps(survivor) }
  claim result == not (old self).keeps(actor)
  claim every other: u32 { @keeps(other) == (other == actor or (old self).keeps(other)) }

  if not @kept.add(actor) { return false }
  @notes[actor].contact = contact
  @notes[actor].kept_turn = proof_only(@kept.count - 1)
  true
}

pub fn Grounds.why(self, actor: u32) -> Reason<u32>? {
  claim (result is not none) == @keeps(actor)
  claim if @is_explainable() and result is some(reason) {
    @vouches_for(waking_fact(reason.waking, actor))
      and @vouches_for(contact_fact(reason.contact, actor))
  }

  if not @kept.has(actor) { return none }
  Reason { waking: @notes[actor].waking, contact: @notes[actor].contact }
}

pub Grounds is Reasoned {
  // Whatever could wake a kept actor has been kept too.
  spec fn is_explainable(self) -> Bool {
    every actor: u32 {
      if @keeps(actor) and @note(actor).waking is :known_by(waker, _) { @keeps(waker) }
    }
  }

  spec fn vouches_for(self, fact: Fact<u32>) -> Bool {
    @facts.has(fact) and every actor in named_by(fact) { @keeps(actor) }
  }

  spec fn next_step(self, actor: u32) -> u32? { named_in(@note(actor).contact) }
  spec fn waking_rank(self, actor: u32) -> Int { @note(actor).woken_turn }
  spec fn survival_rank(self, actor: u32) -> Int { @note(actor).kept_turn }

  fn reason_of(self, survivor: u32) -> Reason<u32> {
    @why(survivor) else panic("a reason only names survivors")
  }
}

pub spec fn Grounds.wakes(self, actor: u32) -> Bool { @woken.holds(actor) }
pub spec fn Grounds.keeps(self, actor: u32) -> Bool { @kept.holds(actor) }

// Whether it has drawn every conclusion from its facts.
pub spec fn Grounds.is_complete(self) -> Bool {
  every fact: Fact<u32> {
    if @facts.has(fact) {
      match fact {
        :faces_outside(actor) => @keeps(actor)
        :busy(actor) | :has_mail(actor) => @wakes(actor)
        :knows(holder, target, _) => @wakes(target) and @keeps(holder) == @keeps(target)
      }
    }
  }
}

spec fn Grounds.note(self, actor: u32) -> Note { @notes.get(actor) else Note {} }

spec fn Grounds.has_sound_waking(self, actor: u32) -> Bool {
  note = @note(actor)
  actor < @notes.size
    and note.woken_turn < @woken.count
    and @facts.has(waking_fact(note.waking, actor))
    and if note.waking is :known_by(waker, _) {
      @wakes(waker) and @note(waker).woken_turn < note.woken_turn
    }
}

spec fn Grounds.has_sound_contact(self, actor: u32) -> Bool {
  note = @note(actor)
  note.kept_turn < @kept.count
    and @facts.has(contact_fact(note.contact, actor))
    and if named_in(note.contact) is some(other) {
      @keeps(other) and @note(other).kept_turn < note.kept_turn
    }
}
