// Why a collection in steps took each actor to be wakeable, and why it kept it. The first reason
// that it finds is the one that stands, so following them never leads in a circle.

import ./explaining { Reasoned }
import ./marks { Marks }
import ./reasons { Contact, Fact, Reason, Waking }
import ./rules { contact_fact, named_by, named_in, waking_fact }

internal type Grounds {
  woken: Marks = Marks.new(),
  kept: Marks = Marks.new(),
  notes: List<Note> = [],  // A waking only counts once its actor is woken, and a contact once kept.
}

type Note {
  waking: Waking<u32> = :faces_outside,
  contact: Contact<u32> = :faces_outside,
  woken_turn: ProofOnly<Size> = proof_only(0),  // How many actors were woken before it.
  kept_turn: ProofOnly<Size> = proof_only(0),
}

internal fn Grounds.new() -> Grounds { Grounds {} }

internal fn Grounds.room(self) -> Size { @notes.size }

internal fn Grounds.reserve(edit self, count: Size) { @notes.reserve(count - @notes.size) }

internal fn Grounds.grow_to(edit self, count: Size) {
  @woken.grow_to(count)
  @kept.grow_to(count)
  @notes.grow_to(count, Note {})
}

internal fn Grounds.clear(edit self) {
  @woken.clear()
  @kept.clear()
}

internal inline fn Grounds.has_woken(self, actor: u32) -> Bool { @woken.has(actor) }
internal inline fn Grounds.has_kept(self, actor: u32) -> Bool { @kept.has(actor) }

// This and the next return false, and do nothing, if the actor has such a reason already.
internal inline fn Grounds.wake(edit self, actor: u32, waking: Waking<u32>) -> Bool {
  if not @woken.add(actor) { return false }
  @notes[actor].waking = waking
  @notes[actor].woken_turn = proof_only(@woken.count - 1)
  true
}

internal inline fn Grounds.keep(edit self, actor: u32, contact: Contact<u32>) -> Bool {
  if not @kept.add(actor) { return false }
  @notes[actor].contact = contact
  @notes[actor].kept_turn = proof_only(@kept.count - 1)
  true
}

internal fn Grounds.why(self, actor: u32) -> Reason<u32>? {
  if not @kept.has(actor) { return none }
  Reason { waking: @notes[actor].waking, contact: @notes[actor].contact }
}

pub Grounds is Reasoned {
  // Whatever could wake a kept actor has been kept too.
  spec fn is_explainable(self) -> Bool {
    every actor: u32 {
      if @keeps(actor) and @note(actor).waking is :known_by(waker, _) { @keeps(waker) }
    }
  }

  spec fn vouches_for(self, fact: Fact<u32>) -> Bool {
    @cites(fact) and every actor in named_by(fact) { @keeps(actor) }
  }

  spec fn next_step(self, actor: u32) -> u32? { named_in(@note(actor).contact) }
  spec fn waking_rank(self, actor: u32) -> Int { @note(actor).woken_turn }
  spec fn survival_rank(self, actor: u32) -> Int { @note(actor).kept_turn }

  fn reason_of(self, survivor: u32) -> Reason<u32> {
    @why(survivor) else panic("a reason only names survivors")
  }
}

internal spec fn Grounds.wakes(self, actor: u32) -> Bool { @woken.holds(actor) }
internal spec fn Grounds.keeps(self, actor: u32) -> Bool { @kept.holds(actor) }

// Whether a fact is part of some actor's reason.
internal spec fn Grounds.cites(self, fact: Fact<u32>) -> Bool {
  any actor in named_by(fact) {
    (@wakes(actor) and fact == waking_fact(@note(actor).waking, actor))
      or (@keeps(actor) and fact == contact_fact(@note(actor).contact, actor))
  }
}

spec fn Grounds.note(self, actor: u32) -> Note { @notes.get(actor) else Note {} }
