# actorgc

A garbage collector for message-passing actors. It frees the ones that can never communicate with the outside world, even if they're busy, and keeps the ones that could, even if nobody knows them. It can say why it kept each survivor.

Add it with `stet add DIR scope/actorgc`, where DIR is this folder and `scope` is a name of your choice.

```stet
import scope/actorgc { System }

fn main() {
  // Each actor's state is a name, and each message's body is a number.
  var system = System<Text, Int>.new()
  printer = system.spawn("Printer", faces_outside: true)

  // Nobody knows the reporter, but its mail has the printer's address.
  reporter = system.spawn("Reporter")
  system.send(reporter, 1, [printer])

  // The spinner has work to do, but no way to tell anyone.
  spinner = system.spawn("Spinner")
  system.send(spinner, 2, [spinner])

  for freed in system.collect() { Console.print("Freed {freed.state}") }
  for fact in system.explain(reporter) else [] {
    Console.print(fact.sentence(actor => system.state(actor) else "?"))
  }
}
```
```text
Freed Spinner
Printer faces the outside.
A message for Reporter mentions Printer.
Reporter has mail.
```

demo/main.stet is a whole runtime in 70 lines. Run it with `stet build demo/main.stet -o tmp/demo && tmp/demo`.

## Who survives
An actor *knows* the addresses in its address list, in its queued messages, and in the message that it's handling. It's *busy* while it's handling a message, from `receive` to `finish`, or has a `start` that hasn't been stopped. Ending one of those doesn't end the other. It *can run* if it faces the outside, is busy, has mail, or is known to one that can run. The survivors are:
- each actor that faces the outside
- each actor that a survivor knows
- each actor that can run and knows a survivor

The collector can't see inside states or message bodies, or into your own variables. So `learn` each address that an actor keeps, pass a message's addresses beside its body, and mark an actor as facing the outside if other code sends to it. If you miss one, its actor may be freed early, and calls with that address then fail with `:no_such_actor`.

Two more things are up to you:
- If an actor may later do input or output, or spawn one that does, mark it as facing the outside now.
- Use an address only with the System that it came from. In another, it may name an unrelated actor.

## The calls of a System
| Call | What it does |
|-|-|
| `spawn(state, faces_outside)` | Adds an idle actor and returns its address. Have its parent `learn` it before the next collection. |
| `learn(holder, target)`, `forget(holder, target)` | Change an address list. |
| `send(recipient, body, addresses)` | Queues a message. |
| `receive(actor)` | Takes the oldest message, and makes the actor busy. |
| `finish(actor)` | Ends the handling of all the messages received so far, and drops the addresses in them that weren't learned. |
| `start(actor)`, `stop(actor)` | Begin and end one piece of an actor's own work, such as a timer. They're counted, and a `stop` with no `start` left fails with `:not_started`. |
| `set_faces_outside(actor, flag)` | Changes whether an actor faces the outside. |
| `state(actor)` | Returns the state, which you can change in place. |
| `has`, `is_busy`, `mail_count`, `address_list`, `addresses`, `actor_count` | Read the system. |
| `collect()` | Frees the useless actors, and returns their addresses and states. |
| `why(actor)` | Says what could wake a survivor of the last collection, and its first step toward the outside. |
| `explain(actor)` | Follows those steps, and returns facts that are enough to keep that survivor. |

## If you store actors yourself
Describe them in a Snapshot, which numbers them from 0, and free the garbage yourself. The actors have to hold still while you describe them, and a message in transit counts as queued. A Verdict has `survives`, `why` and `explain` too.

```stet
import scope/actorgc/snapshot { Snapshot }

fn main() {
  var snapshot = Snapshot.new()
  snapshot.add_actor([], :idle, faces_outside: true)
  snapshot.add_actor([0], :idle)  // Actor 1 knows actor 0, but nothing can wake it.
  snapshot.add_actor([], :idle)
  snapshot.add_message(2, [0])  // Actor 2 has mail that mentions actor 0.
  Console.print("{snapshot.analyze().garbage()}")  // This prints [1].
}
```

## Speed and limits
A collection takes time in proportion to the actors, addresses and messages that there are, and doesn't recurse. `why` takes constant time, and `explain` takes time in proportion to its answer. These times are for a million actors, on one core:

| The actors | `Snapshot.analyze` | `System.collect` |
|-|-:|-:|
| Each knows four, and the outside reaches them all | 0.06 s | 0.06 s |
| Each knows four, and the outside reaches none, but they all survive | 0.5 s | 0.6 s |
| One chain, whose addresses point in alternate directions | 0.1 s | 0.12 s |
| Busy cliques, all garbage | 0.05 s | 0.09 s |

The slowest of those takes about 25 s for thirty million. To time your machine, run `stet build test/scale.stet -o tmp/scale && tmp/scale 1000000`.

test/load.stet is a busy service of a million actors. In each of twenty rounds it spawns 200,000 more, handles a million messages, collects, and explains a thousand survivors. In a System that takes about 8 s, of which nearly 3 s is the service's own work and 1.2 s is collecting, and peaks at about 90 MB. Describing and analyzing its twenty snapshots takes 1.6 s. The package is quickest when most actors know up to four others.

A System or a Snapshot holds up to 2^32 actors. A System drops a freed actor's address list and mail, and keeps its slot for a later actor. Its tables don't shrink, and that includes the room for queued messages.

## What's proved
These are proved of the code that runs, with its batches and indexes. rules.stet states "Who survives" for them.

**Who survives**
- `collect` frees exactly the actors that those rules don't keep, and a Verdict's `survives` and `garbage` give the same answer.
- So nobody is freed who faces the outside, or who is busy or has mail and knows a survivor. An idle actor with no mail that nobody else knows is always freed, unless it faces the outside.
- The rules keep enough. Whatever the actors go on to send or spawn, one that can ever send to an actor that faces the outside, or hear from one, is a survivor. This takes it that actors only use addresses that they know, and that no more of them come to face the outside.

**Who is busy**
- An actor is busy exactly while it's handling a message or has a `start` that hasn't been stopped. `is_busy`, collections and explanations all go by that.
- `start` adds one to an actor's count, `stop` takes one away, and no other call changes it while the actor lives. So an actor with a `start` left, and that knows a survivor, is never freed, whatever messages it handles.
- `finish` ends just the handling of messages, and `stop` just one `start`. So once both kinds of work have ended, in either order, the actor is idle.

**What a collection leaves**
- Each survivor's address, state, address list, mail and status are as they were, and none holds the address of a freed actor.
- `collect` returns each actor that it removes, with its state, and no others.
- Once an address has stopped naming an actor, it never names one again, and a new actor inherits nothing from an old one.

**Explanations**
- `why` and `explain` answer for just the survivors of the last collection, or of a Verdict. What they say was true at that time, and a System names each actor in it by its current address.
- An explanation is enough: its actor survives in any system where those facts are true.

**The other calls**
- `learn` and `forget` change just the holder's address list. `send` puts its message at the back of the mailbox. `receive` takes the one at the front, and makes the actor busy and the holder of its addresses. `start`, `stop`, `finish` and `set_faces_outside` change just what they say. None of those changes another actor.
- Each of those is refused exactly when an address that it needs names no actor, except that `stop` also fails, with `:not_started`, if its actor has no `start` left. A call that's refused changes nothing.
- `has`, `state`, `is_busy`, `mail_count`, `address_list` and `addresses` report what's stored, and `addresses` lists each actor once.
- However long an actor stays busy, it keeps just one copy of each address that it receives.
- A Snapshot is analyzed just as it was described, and `analyze` fails exactly when an address names no actor.

**Where the proofs stop**
- They're about calls that return. `collect`, `analyze` and `explain` are proved never to loop forever, but that no call panics is only tested, and so is that the other calls end. Indexes are checked at run time where they aren't proved, and asking a Verdict about a number that its snapshot didn't have panics.
- They know only the addresses that you declare, and not those inside a state or a body.
- They're checked with Int as the state and the body, and with the types that the demo and the scripts use.

## What's only tested
- **Which explanation is given.** That it follows a shortest path from the outside where there is one, starts at the outside and repeats no fact. Each is compared, fact for fact, with a plain search's.
- **Order and wording:** the order of the freed actors and of `addresses`, the address that a refusal names, and `Fact.sentence`.
- **Reuse.** The slots, queued messages and long address lists of freed actors make room for later ones.
- **Time.** test/scale.stet collects a million actors in each of seven shapes, and checks that collections don't pay for a crowd, a long address list, messages or `start`s that have gone. test/load.stet checks that a System and a Snapshot free the same actors under its load.

The tests also check what's proved, in case a claim says the wrong thing. They compare the survivors with a plain collector's, and with a simulation in which actors really pass on every address that they can, on 4,096 systems of three actors and on random larger ones. A System is compared with a plain list over long series of calls, and in crowds that are large enough to be searched in batches.
