// Works out who survives from facts that come one at a time, in any order, and does a bounded
// amount of work in each call. It never takes a fact back, so its answer is for all of them
// together.
//
// It only needs the addresses of the actors that it has *woken*, which are those that could run,
// and asks for each one's to be read. An address between two of those keeps each if the other is
// kept. If neither is kept yet, they're *tied* until one is.

part tracer_model

import ../claims/rules { contact_fact, named_in, waking_fact }
import ../reasons { Contact, Fact, Place, Waking }
import ../storage/marks { Marks }
import ./grounds { Grounds }
import ./groups { Groups, groups_stay_whole }
import ./ties { Tie, Ties }

type Queue { actors: List<u32> = [], done: Size = 0 }
  claim @done <= @actors.size

inline fn Queue.push(edit self, actor: u32) {
  claim every other: u32 { @holds(other) == (other == actor or (old self).holds(other)) }

  @actors.push(actor)
}

inline fn Queue.first(self) -> u32? {
  claim match result {
    some(actor) => @holds(actor)
    none => every actor: u32 { not @holds(actor) }
  }

  @actors.get(@done)
}

inline fn Queue.drop_first(edit self) {
  proved require @done < @actors.size
  claim every actor: u32 {
    actor == old @actors[@done] or @holds(actor) == (old self).holds(actor)
  }

  @done += 1
}

fn Queue.clear(edit self) {
  claim every actor: u32 { not @holds(actor) }

  @actors.clear()
  @done = 0
}

pub type Tracer {
  pub readonly grounds: Grounds = Grounds.new(),
  survivors: Marks = Marks.new(),  // The kept actors again, for the caller to have and add to.
  ties: Ties = Ties.new(),
  groups: Groups = Groups.new(),  // Who is tied to whom, at any remove, by facts that may repeat.
  unread: Queue = Queue {},       // The woken actors whose addresses haven't been asked for.
  spreading: Queue = Queue {},    // The kept actors that still have ties.
}

pub fn Tracer.new() -> Tracer {
  claim result.is_valid() and result.facts().is_empty()

  Tracer {}
}

// There's room for the actors below this.
pub fn Tracer.room(self) -> Int {
  min(min(@grounds.room(), @survivors.room()), min(@ties.room(), @groups.room()))
}

// Allocates without touching the memory, which is quick, so that later steps seldom copy a table.
pub fn Tracer.reserve(edit self, slot_count: Size, actor_count: Size) {
  claim identical(self, old self)

  @grounds.reserve(slot_count)
  @ties.reserve(slot_count, actor_count)
  @groups.reserve(slot_count)
  @unread.actors.reserve(actor_count)
  @spreading.actors.reserve(actor_count)
}

pub fn Tracer.grow_to(edit self, count: Size) {
  proved require @is_valid()
  claim @is_valid() and @follows(old self) and @facts() == (old self).facts()

  @grounds.grow_to(count)
  @survivors.grow_to(count)
  @ties.grow_to(count)
  @groups.grow_to(count)
}

// Forgets every fact.
pub fn Tracer.clear(edit self) {
  claim @is_valid() and @facts().is_empty()

  @grounds.clear()
  @survivors.clear()
  @ties.clear()
  @groups.clear()
  @unread.clear()
  @spreading.clear()
}

// An address is ignored if its holder hasn't been woken, since it will be read if that changes.
//
// If there's no limit to how often a fact may come, say that it `may_repeat`. It then only ties
// actors that no other such facts have tied, so all of those make at most two ties for each actor.
pub inline fn Tracer.note(edit self, fact: Fact<u32>, may_repeat: Bool = false) {
  proved require @is_valid()
  claim @is_valid() and @follows(old self)
  claim @facts()
    == if (old self).wants(fact) { (old self).facts() + [fact] } else { (old self).facts() }

  if fact is :knows(holder, _, _) and not @grounds.has_woken(holder) { return }
  @grounds.add_fact(fact)
  match fact {
    :faces_outside(actor) => {
      @wake(actor, :faces_outside)
      @keep(actor, :faces_outside)
    }
    :busy(actor) => @wake(actor, :busy)
    :has_mail(actor) => @wake(actor, :has_mail)
    :knows(holder, target, place) => @join(holder, target, place, may_repeat)
  }
}

// Returns a woken actor, whose addresses the caller then has to note. Each is returned once.
pub inline fn Tracer.next_to_read(edit self) -> u32? {
  proved require @is_valid()
  claim @is_valid() and identical(@grounds, old @grounds)
  claim match result {
    some(holder) => @grounds.wakes(holder) and every other: u32 {
      other == holder or @has_asked_for(other) == (old self).has_asked_for(other)
    }
    none => identical(self, old self) and @has_asked_for_all()
  }

  holder = try @unread.first()
  @unread.drop_first()
  holder
}

// Does one piece of the work of following ties, or returns false if there's none to do.
pub inline fn Tracer.spread(edit self) -> Bool {
  proved require @is_valid()
  claim @is_valid() and @follows(old self) and @facts() == (old self).facts()
  claim result or (identical(self, old self) and @grounds.is_complete())

  survivor = @spreading.first() else {
    proof groups_stay_whole(@groups.pairs, @survivors)
    return false
  }

  match @ties.pop(survivor) {
    some(tie) => @keep(tie.actor, tie.contact(survivor))
    none => @spreading.drop_first()
  }

  true
}

// Hands over the answer, once there's nothing left to read or spread. It takes
// the caller's old tables in exchange, so that none has to be allocated or freed.
pub fn Tracer.conclude(edit self, edit grounds: Grounds, edit survivors: Marks) {
  proved require @is_valid()
  claim identical(grounds, old @grounds)
  claim every actor: u32 { survivors.holds(actor) == grounds.keeps(actor) }

  swap(edit @grounds, edit grounds)
  swap(edit @survivors, edit survivors)
}

fn Tracer.join(edit self, holder: u32, target: u32, place: Place, may_repeat: Bool) {
  proved require @is_sound()
    and @grounds.wakes(holder)
    and @facts().has(:knows(holder, target, place))
  claim @is_sound() and @has_added_to(old self) and @has_used(:knows(holder, target, place))
  claim if (old self).has_tied_its_groups() { @has_tied_its_groups() }

  @wake(target, :known_by(holder, place))
  if @grounds.has_kept(holder) {
    @keep(target, :known_by(holder, place))
  } else if @grounds.has_kept(target) {
    @keep(holder, :knows(target, place))
  } else if not may_repeat or @groups.join(holder, target) {
    @ties.push(holder, Tie { actor: target, is_holder: false, place })
    @ties.push(target, Tie { actor: holder, is_holder: true, place })
  }
}

inline fn Tracer.wake(edit self, actor: u32, waking: Waking<u32>) {
  proved require @is_sound() and @facts().has(waking_fact(waking, actor))
  proved require if waking is :known_by(waker, _) { @grounds.wakes(waker) }
  claim @is_sound() and @has_added_to(old self) and @grounds.wakes(actor)

  if not @grounds.wake(actor, waking) { return }
  @ties.open(actor)
  @unread.push(actor)
}

inline fn Tracer.keep(edit self, actor: u32, contact: Contact<u32>) {
  proved require @is_sound()
    and @grounds.wakes(actor)
    and @facts().has(contact_fact(contact, actor))
  proved require if named_in(contact) is some(survivor) { @grounds.keeps(survivor) }
  claim @is_sound() and @has_added_to(old self) and @grounds.keeps(actor)

  if not @grounds.keep(actor, contact) { return }
  @survivors.add(actor)
  if @ties.has_any(actor) { @spreading.push(actor) }
}
