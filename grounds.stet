// Why a collection in steps took each actor to be wakeable, and why it kept it. The first reason
// that it finds is the one that stands, so following them never leads in a circle.

import ./marks { Marks }
import ./reasons { Contact, Reason, Waking }

internal type Grounds {
  woken: Marks = Marks.new(),
  kept: Marks = Marks.new(),
  notes: List<Note> = [],  // A waking only counts once its actor is woken, and a contact once kept.
}

type Note { waking: Waking<u32> = :faces_outside, contact: Contact<u32> = :faces_outside }

internal fn Grounds.new() -> Grounds { Grounds {} }

internal fn Grounds.room(self) -> Size { @notes.size }

internal fn Grounds.grow_to(edit self, count: Size) {
  @woken.grow_to(count)
  @kept.grow_to(count)
  @notes.grow_to(count, Note {})
}

internal fn Grounds.clear(edit self) {
  @woken.clear()
  @kept.clear()
}

internal inline fn Grounds.has_woken(self, actor: u32) -> Bool { @woken.has(actor) }
internal inline fn Grounds.has_kept(self, actor: u32) -> Bool { @kept.has(actor) }

// This and the next return false, and do nothing, if the actor has such a reason already.
internal inline fn Grounds.wake(edit self, actor: u32, waking: Waking<u32>) -> Bool {
  if not @woken.add(actor) { return false }
  @notes[actor].waking = waking
  true
}

internal inline fn Grounds.keep(edit self, actor: u32, contact: Contact<u32>) -> Bool {
  if not @kept.add(actor) { return false }
  @notes[actor].contact = contact
  true
}

internal fn Grounds.why(self, actor: u32) -> Reason<u32>? {
  if not @kept.has(actor) { return none }
  Reason { waking: @notes[actor].waking, contact: @notes[actor].contact }
}
