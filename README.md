# actorgc

A garbage collector for message-passing actors. It frees the ones that can never communicate with the outside world, even if they're busy, and keeps the ones that could, even if nobody knows them. It can say why it kept each survivor.

Add it with `stet add DIR scope/actorgc`, where DIR is this folder and `scope` is a name of your choice.

```stet
import scope/actorgc { System }

fn main() {
  // Each actor's state is a name, and each message's body is a number.
  var system = System<Text, Int>.new()
  printer = system.spawn("Printer", faces_outside: true)

  // Nobody knows the reporter, but its mail has the printer's address.
  reporter = system.spawn("Reporter")
  system.send(reporter, 1, [printer])

  // The spinner has work to do, but no way to tell anyone.
  spinner = system.spawn("Spinner")
  system.send(spinner, 2, [spinner])

  for freed in system.collect() { Console.print("Freed {freed.state}") }
  for fact in system.explain(reporter) else [] {
    Console.print(fact.sentence(actor => system.state(actor) else "?"))
  }
}
```
```text
Freed Spinner
Printer faces the outside.
A message for Reporter mentions Printer.
Reporter has mail.
```

demo/main.stet is a whole runtime in 70 lines. Run it with `stet build demo/main.stet -o tmp/demo && tmp/demo`.

## Who survives
An actor *knows* the addresses in its address list, in its queued messages, and in the message that it's handling. It's *busy* while it's handling a message, from `receive` to `finish`, or has a `start` that hasn't been stopped. Ending one of those doesn't end the other. It *can run* if it faces the outside, is busy, has mail, or is known to one that can run. The survivors are:
- each actor that faces the outside
- each actor that a survivor knows
- each actor that can run and knows a survivor

The collector can't see inside states or message bodies, or into your own variables. So `learn` each address that an actor keeps, pass a message's addresses beside its body, and mark an actor as facing the outside if other code sends to it. If you miss one, its actor may be freed early, and calls with that address then fail with `:no_such_actor`.

Two more things are up to you:
- If an actor may later do input or output, or spawn one that does, mark it as facing the outside now.
- Use an address only with the System that it came from. In another, it may name an unrelated actor.

## The calls of a System
| Call | What it does |
|-|-|
| `spawn(state, faces_outside)` | Adds an idle actor and returns its address. Have its parent `learn` it before the next collection or step. |
| `learn(holder, target)`, `forget(holder, target)` | Change an address list. |
| `send(recipient, body, addresses)` | Queues a message. |
| `receive(actor)` | Takes the oldest message, and makes the actor busy. |
| `finish(actor)` | Ends the handling of all the messages received so far, and drops the addresses in them that weren't learned. |
| `start(actor)`, `stop(actor)` | Begin and end one piece of an actor's own work, such as a timer. They're counted, and a `stop` with no `start` left fails with `:not_started`. |
| `set_faces_outside(actor, flag)` | Changes whether an actor faces the outside. |
| `quit(actor)` | Leaves an actor idle, with no `start`s, mail or addresses, and not facing the outside. Returns the messages that were queued, oldest first. |
| `state(actor)` | Returns the state, which you can change in place. |
| `has`, `is_busy`, `mail_count`, `address_list`, `addresses`, `actor_count` | Read the system. |
| `collect()` | Frees the useless actors, and returns their addresses and states. |
| `collect_step(budget)` | Does a short piece of a collection, and returns some freed actors and whether it has ended. |
| `why(actor)` | Says what could wake a survivor of the last collection, and its first step toward the outside. |
| `explain(actor)` | Follows those steps, and returns facts that are enough to keep that survivor. |

## Quitting
When an actor's job is over, `quit` it, and answer or reroute the messages that come back. Their addresses no longer count as known, so pass them on before the next collection or step.

```stet
for message in system.quit(connection) {
  system.send(fallback, message.body, message.addresses) catch :no_such_actor(_) {
    undeliverable(message)
  }
}
```

A `send` is refused if the fallback is gone, or an actor that the message mentions is. `undeliverable` is your own function, which might log the message or tell its sender. A refused `send` drops its body, so this loop sends a copy. If your bodies are large or can't be copied, ask first whether the System `has` all of those actors.

The next collection that begins, or else one that's under way, frees the actor and whatever only it was keeping. **But it stays for as long as a survivor knows it,** since that survivor could still send to it. So have its holders `forget` it, and remember that a message that you pass on may mention it. Until it's freed it keeps its state, and calls work on it as they do on any idle actor, so they can give it a new reason to live.

## Collecting in steps
`collect` stops every actor until it's done. If that's too long, call `collect_step` between messages. It begins a collection if none is under way, takes time in proportion to its budget, and returns no more actors than that. Every other call may be made between steps.

```stet
import scope/actorgc { Address, System }

fn main() {
  var system = System<Text, Int>.new(), ready = Deque<Address>()
  (ping, pong) = (system.spawn("Ping"), system.spawn("Pong"))
  system.send(ping, 0, [pong])
  ready.push_back(ping)

  // These two would rally forever, so the loop only ends because they're collected.
  var is_collecting = false
  while is_collecting or not ready.is_empty() {
    // An actor may be gone before a step has returned it, so ask before you run one. One that has
    // quit since it became ready still exists, but has no mail.
    if ready.pop_front() is some(actor)
        and system.has(actor)
        and system.receive(actor) is some(message) {
      system.send(message.addresses[0], message.body + 1, [actor])
      ready.push_back(message.addresses[0])
      system.finish(actor)
    }

    step = system.collect_step(100)
    for freed in step.freed { Console.print("Freed {freed.state}") }
    is_collecting = not step.has_ended
  }
}
```

**Who goes.** In one of its steps, the collection *decides*. All the actors that it frees are *gone* from that moment: calls on them are refused, and they're neither counted nor listed. That step and later ones return each of them once, and then the collection ends.
- It frees only actors that `collect` would free at that moment. That may include one that was just spawned, so have its parent `learn` it before the next step.
- Take together every address that was held, and every actor that was busy, had mail or faced the outside, at any time from the beginning to the decision. An actor that's useless even with all of those goes. Any other useless one may wait for the next collection.
- Until the decision, `why` and `explain` describe the collection before. From then on they describe this one. Each fact was true at some time from its beginning to its decision, and they needn't follow a shortest path.
- You can call `collect` at any time. It ends a collection that's under way, and also returns the actors that were gone but not yet returned.

**Choosing a budget.** The total budget that one collection needs is at most 4, plus:

| For each | Budget |
|-|-:|
| actor at its beginning | 7 |
| queued message at its beginning | 2 |
| address that's held at its beginning | 3 |
| `spawn`, `learn` or `send` that comes meanwhile | 7 |
| address that's sent meanwhile, and again when it's received | 5 |

To keep up, give each step more than the calls since the last one have added. What's left over sets how soon the collection ends. Say that you take a step after each message, and a message has one address and causes one more. That adds at most 17, so a budget of 100 has 83 to spare. A million actors that each know four need at most 19 million, so a collection ends within 230,000 messages. Garbage may have to wait for the end of the next one, so raise the budget if you can't afford the actors that two collections' messages spawn. Keep stepping while there are no messages, and rest between collections if there's little garbage.

## If you store actors yourself
Describe them in a Snapshot, which numbers them from 0, and free the garbage yourself. The actors have to hold still while you describe them, and a message in transit counts as queued. A Verdict has `survives`, `why` and `explain` too.

```stet
import scope/actorgc/snapshot { Snapshot }

fn main() {
  var snapshot = Snapshot.new()
  snapshot.add_actor([], :idle, faces_outside: true)
  snapshot.add_actor([0], :idle)  // Actor 1 knows actor 0, but nothing can wake it.
  snapshot.add_actor([], :idle)
  snapshot.add_message(2, [0])  // Actor 2 has mail that mentions actor 0.
  Console.print("{snapshot.analyze().garbage()}")  // This prints [1].
}
```

## Speed and limits
A full collection takes time in proportion to the actors, addresses and messages that there are, and doesn't recurse. `why` takes constant time, and `explain` takes time in proportion to its answer. These times are for a million actors, on one core:

| The actors | `Snapshot.analyze` | `System.collect` |
|-|-:|-:|
| Each knows four, and the outside reaches them all | 0.06 s | 0.06 s |
| Each knows four, and the outside reaches none, but they all survive | 0.5 s | 0.6 s |
| One chain, whose addresses point in alternate directions | 0.1 s | 0.12 s |
| Busy cliques, all garbage | 0.05 s | 0.09 s |

The slowest of those takes about 25 s for thirty million. To time your machine, run `stet build test/scale.stet -o tmp/scale && tmp/scale 1000000`.

These are for a collection in steps of a million actors, with a budget of 1,000. They're from a machine on which `collect` took about 40% of the times above.

| The actors | Steps | Total time | Longest step | Longest once the tables have grown |
|-|-:|-:|-:|-:|
| Each knows four, and the outside reaches them all | 8,250 | 0.16 s | 0.1 ms | 0.1 ms |
| Each knows four, and the outside reaches none, but they all survive | 9,272 | 0.09 s | 0.5 ms | 0.04 ms |
| One chain, whose addresses point in alternate directions | 8,250 | 0.04 s | 0.4 ms | 0.01 ms |
| Busy cliques, all garbage | 13,250 | 0.08 s | 7 ms | 0.01 ms |
| One knows them all, and has a million messages, of which one mentions them all | 11,251 | 0.08 s | 1.2 ms | 0.08 ms |
| The same, but all garbage | 12,252 | 0.12 s | 6 ms | 0.08 ms |

The longest steps are those in which a table outgrows its memory, which happens when a collection needs more room than any before. With ten million actors they took up to 19 ms. Once the tables have grown, no step takes a millisecond, even as millions of actors go. But a step drops the bodies of freed messages, and what that costs depends on your type.

Steps have tables of their own, which take about 45 MB for a million actors, and up to 32 bytes for each address among actors that can run but that the outside can't reach. The addresses that are passed between steps add at most 32 bytes for each actor, however many calls there are. A System that never takes a step has none of those.

`quit` takes time in proportion to the messages and addresses that the actor held, and about 10 ms for a million of each. Its `start`s and the size of the System don't matter, except that, like a step, it occasionally has to grow a table. That took up to 12 ms as four million actors quit in turn, and well under a millisecond once as many had quit before.

test/load.stet is a busy service of a million actors. In each of twenty rounds it spawns 200,000 more, handles a million messages, collects, and explains a thousand survivors. In a System that takes about 8 s, of which nearly 3 s is the service's own work and 1.2 s is collecting, and peaks at about 90 MB. Describing and analyzing its twenty snapshots takes 1.6 s. The package is quickest when most actors know up to four others.

A System or a Snapshot holds up to 2^32 actors. A System keeps a freed actor's slot for a later actor. The tables that all actors share don't shrink, and that includes the room for queued messages.

An address list does shrink as its actor forgets, so it has room for at most about four times what it holds. `learn` and `forget` take constant time on average, though one occasionally has to copy its list.

`collect` frees the memory of the address lists and messages that it drops. Steps and `quit` keep it, since the allocator would now and then pause to return all that they had freed. A later `learn`, `send` or `receive` frees as much of it as that call needs. So for each of address lists, queued messages and messages that are being handled, a System holds about as much memory as the most that it has needed at once, or less.

## What's proved
These are proved of the code that really runs. "The rules" are the three under "Who survives" above, which claims/rules.stet states for the prover.

**Who survives**
- `collect` frees exactly the actors that the rules don't keep, and a Verdict's `survives` and `garbage` give the same answer.
- So nobody is freed who faces the outside, or who is busy or has mail and knows a survivor. An idle actor with no mail that nobody else knows is always freed, unless it faces the outside.
- The rules keep enough. Whatever the actors go on to send or spawn, one that can ever send to an actor that faces the outside, or hear from one, is a survivor. This takes it that actors only use addresses that they know, and that no more of them come to face the outside.

**Collections in steps**
- Whatever is called between steps, no step frees an actor that `collect` would keep at that moment, and no actor that exists holds the address of one that's gone.
- An actor is only kept if the rules would keep it, counting everything that was true at any time from the collection's beginning to its decision.
- With no changes between its steps, a collection that ends has freed exactly the actors that `collect` would, whatever the budgets.
- No step removes an actor or changes an explanation, except the one that decides. An actor that's gone is returned once, with its state, and no collection ends before all of them have been.
- A step returns no more actors than its budget, and one with a budget of 0 changes nothing.

**Who is busy**
- An actor is busy exactly while it's handling a message or has a `start` that hasn't been stopped. `is_busy`, collections and explanations all go by that.
- `start` adds one to an actor's count, `stop` takes one away, `quit` clears it, and no other call changes it while the actor lives. So an actor with a `start` left, and that knows a survivor, is never freed, whatever messages it handles.
- `finish` ends just the handling of messages, and `stop` just one `start`. So once both kinds of work have ended, in either order, the actor is idle.

**Quitting**
- `quit` returns exactly the messages that were queued for the actor, in order, with their bodies and addresses.
- It leaves the actor idle, with its state, but with no `start`s, mail or addresses, and not facing the outside. It changes no other actor, and no explanation.
- It's refused exactly when its address names no actor, and then changes nothing.
- A `collect` straight after it frees the actor and returns it with its state, unless another actor that survives knows it.

**What a collection leaves**
- Each survivor's address, state, address list, mail and status are as they were, and none holds the address of a freed actor.
- `collect` returns just the actors that it frees, and any that were gone but that no step had yet returned, each with its state.
- Once an address has stopped naming an actor, it never names one again, and a new actor inherits nothing from an old one.

**Explanations**
- `why` and `explain` answer for just the survivors of the last collection, or of a Verdict. What they say was true at that time, or at some time during a collection in steps, and a System names each actor in it by its current address.
- An explanation is enough: its actor survives in any system where those facts are true.

**The other calls**
- `learn` and `forget` change just the holder's address list. `send` puts its message at the back of the mailbox. `receive` takes the one at the front, and makes the actor busy and the holder of its addresses. `start`, `stop`, `finish` and `set_faces_outside` change just what they say. None of those changes another actor.
- Each of those is refused exactly when an address that it needs names no actor, except that `stop` also fails, with `:not_started`, if its actor has no `start` left. `forget` needs only its holder. A call that's refused changes nothing.
- `has`, `state`, `is_busy`, `mail_count`, `address_list` and `addresses` report what's stored, and `addresses` lists each actor once.
- Until it finishes, an actor holds each address that it has received once, however often it was sent.
- A Snapshot is analyzed just as it was described, and `analyze` fails exactly when an address names no actor.

**Where the proofs stop**
- They put no limit on time or memory.
- Each call of `collect`, `collect_step`, `analyze` and `explain` is proved never to loop forever. It's only tested that the other calls end, and that enough steps end a collection.
- They don't rule out panics, which only the tests look for. Asking a Verdict about a number that its snapshot didn't have does panic.
- They know only the addresses that you declare, and not those inside a state or a body.
- They're checked with Int as the state and the body, and with the types that the demo and the scripts use.

## What's only tested
- **Which explanation is given.** That it starts at the outside and repeats no fact, and that a full collection's follows a shortest path from the outside where there is one. Each of those is compared, fact for fact, with a plain search's.
- **Order and wording:** the order of the freed actors and of `addresses`, the address that a refusal names, and `Fact.sentence`.
- **Reuse.** The slots, queued messages and long address lists of freed actors make room for later ones.
- **That steps are short, and that their collection ends.** test/scale.stet checks that no step with a budget of 1,000 takes a millisecond, for a million actors in nine shapes, once the tables have grown. test/pauses.stet checks that of steps and of `quit`, as millions of actors go with many addresses each. Random series of calls check the total budget in "Choosing a budget".
- **That the next collection to begin frees an actor that quit between steps.** The tests quit one after each step of a collection in turn, and among random calls.
- **Memory.** tests/memory.tests weighs a System. Repeating calls between steps doesn't add to it, lists take room in proportion to what they hold, and steps and `quit` keep their room without letting it pile up. test/memory.stet checks the real peak, with twenty million messages between steps, and with 200 lists that were once 100,000 long. slow/memory.sh does so with a thousand.
- **This page's loops** for rerouting and for steps, which test/readme.py runs with refusals and with actors that quit.
- **Time.** test/scale.stet collects a million actors in each of seven shapes. test/past.stet checks that collections don't pay for a crowd, a long address list, messages or `start`s that have gone. test/quitting.stet times `quit` with a million messages, and checks that it doesn't pay for `start`s, a crowd or another actor's growing address list. test/forgetting.stet checks that a list isn't resized again and again at one length. test/load.stet checks that a System and a Snapshot free the same actors under its load.

The tests also check what's proved, in case a claim says the wrong thing. They compare the survivors with a plain collector's, and with a simulation in which actors really pass on every address that they can, on 4,096 systems of three actors and on random larger ones. A System is compared with a plain list over long series of calls, with and without steps between them, and in crowds that are large enough to be searched in batches.
