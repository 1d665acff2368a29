# actorgc

This is a garbage collector for message-passing actors, for use in your own actor runtime. It frees the actors that can never communicate with the outside world, even if they're busy. It keeps those that could, even if nobody knows them, and it can say why.

## Collecting actors
Add the package with `stet add DIR scope/actorgc`, where DIR is this folder and `scope` is a name of your choice. A System stores your actors and their mail, and you decide when each one runs.

```stet
import scope/actorgc { System }

fn main() {
  // Each actor's state is a name, and each message's body is a number.
  var system = System<Text, Int>.new()
  printer = system.spawn("Printer", faces_outside: true)

  // Nobody knows the reporter, but its mail has the printer's address.
  reporter = system.spawn("Reporter")
  system.send(reporter, 1, [printer])

  // The spinner has work to do, but no way to tell anyone.
  spinner = system.spawn("Spinner")
  system.send(spinner, 2, [spinner])

  for freed in system.collect() { Console.print("Freed {freed.state}") }
  for fact in system.explain(reporter) else [] {
    Console.print(fact.sentence(actor => system.state(actor) else "?"))
  }
}
```
```text
Freed Spinner
Printer faces the outside.
A message for Reporter mentions Printer.
Reporter has mail.
```

To run an actor, `receive` its oldest message, handle that, and call `finish`. For work of its own, such as a timer, call `start` and later `stop`. It's *busy* while either kind of work is under way. demo/main.stet is a whole runtime in 70 lines, and `stet doc actorgc.stet` lists every call.

An actor *knows* the addresses that it has learned, and those in the messages that it has queued or is handling. It *can run* if it faces the outside, is busy, has mail, or is known to one that can run. These actors survive a collection:
- Each actor that faces the outside survives.
- So does each actor that a survivor knows.
- So does each actor that can run and knows a survivor.

## What you have to do
The collector can't see inside states, message bodies or your own variables. If you miss one of these duties, an actor may be freed early, and calls with its address then fail with `:no_such_actor`.
- Call `learn` for each address that an actor stores, and don't `forget` it until the actor drops it.
- Pass a message's addresses to `send`, beside its body.
- Have a parent `learn` its new child before the next collection or step.
- Mark an actor as facing the outside if other code sends to it, or if it may ever do input or output, or spawn an actor that does.
- Use an address only with the System that it came from. In another, it may name an unrelated actor.

## Quitting
When an actor's job is over, `quit` it. That ends its work, drops its addresses and returns its queued messages. Pass those on before the next collection or step, since their addresses no longer count as known.

```stet
for message in system.quit(connection) {
  system.send(fallback, message.body, message.addresses) catch :no_such_actor(_) {
    undeliverable(message)
  }
}
```

Here `undeliverable` is your own function. A refused `send` drops its body, so this loop sends a copy. If a body can't be copied, first ask whether the System `has` each actor.

An actor that has quit stays, and accepts mail, for as long as a survivor knows it. So have its holders `forget` it, and remember that a message that you pass on may mention it.

## Collecting in steps
If `collect` pauses for too long, call `collect_step` between messages. Each step works in proportion to its budget, and you may make any other call between steps. In one step the collection *decides*, and all the actors that it frees are *gone* at once, though it may take more steps to return them.

```stet
import scope/actorgc { Address, System }

fn main() {
  var system = System<Text, Int>.new(), ready = Deque<Address>()
  (ping, pong) = (system.spawn("Ping"), system.spawn("Pong"))
  system.send(ping, 0, [pong])
  ready.push_back(ping)

  // These two would rally forever, so the loop only ends because they're collected.
  var is_collecting = false
  while is_collecting or not ready.is_empty() {
    // An actor may be gone before a step has returned it, so ask before you run one. One that has
    // quit since it became ready still exists, but has no mail.
    if ready.pop_front() is some(actor)
        and system.has(actor)
        and system.receive(actor) is some(message) {
      system.send(message.addresses[0], message.body + 1, [actor])
      ready.push_back(message.addresses[0])
      system.finish(actor)
    }

    step = system.collect_step(100)
    for freed in step.freed { Console.print("Freed {freed.state}") }
    is_collecting = not step.has_ended
  }
}
```

**Choosing a budget.** One collection needs a total budget of at most 4, plus these amounts:

| For each | Budget |
|-|-:|
| actor at its beginning | 7 |
| queued message at its beginning | 2 |
| address that's held at its beginning | 3 |
| `spawn`, `learn` or `send` that comes meanwhile | 7 |
| address that's sent meanwhile, and again when it's received | 5 |

Give each step more than the calls since the last one have added. For example, sending and receiving a message with one address adds 17, so a step of 100 after each message has 83 to spare. A million actors that each know four need 19 million, so a collection then ends within 230,000 messages. Garbage may have to wait for the end of the next one, so raise the budget if you can't afford that. Keep stepping while there are no messages.

## If you store actors yourself
Describe them in a Snapshot, which numbers them from 0, and free the garbage yourself. The actors have to hold still while you describe them, and a message in transit counts as queued.

```stet
import scope/actorgc/snapshot { Snapshot }

fn main() {
  var snapshot = Snapshot.new()
  snapshot.add_actor([], :idle, faces_outside: true)
  snapshot.add_actor([0], :idle)  // Actor 1 knows actor 0, but nothing can wake it.
  snapshot.add_actor([], :idle)
  snapshot.add_message(2, [0])  // Actor 2 has mail that mentions actor 0.
  Console.print("{snapshot.analyze().garbage()}")  // This prints [1].
}
```

## Speed and limits
A collection takes time in proportion to the actors, addresses and messages that there are. These times are for a million actors, on one core of one machine. To time yours, run `stet build test/scale.stet -o tmp/scale && tmp/scale`.

| The actors | `collect` | All the steps, with a budget of 1,000 | The longest of those steps |
|-|-:|-:|-:|
| Each knows four, and the outside reaches them all. | 25 ms | 240 ms | 0.5 ms |
| Each knows four, and they all survive, though the outside reaches none. | 230 ms | 180 ms | 1 ms |
| They form busy cliques, which are all garbage. | 65 ms | 160 ms | 10 ms |

- **A step or a `quit` pauses when one of the System's tables has to grow,** as in the longest steps above. Once the tables have grown, a step with that budget takes under a millisecond, unless it has to resize or free a very long address list or message.
- **One step can pay for several long lists that grow together.** When 30 rooms each learned the same 100,000 users, with a step after each user, one step took up to 10 ms, even in later rounds. With a million users it took about 250 ms, against about 4 ms for one room.
- **A `learn` or a `forget` occasionally copies its list.** A single `learn` took about 260 ms while one list grew to ten million.
- **A step drops the bodies of freed messages,** and what that costs depends on your type.
- **A System stays at about its peak size,** and reuses that memory. Steps need about 45 MB more for a million actors, and up to 32 bytes for each address among actors that can run but that the outside can't reach.
- **A System or a Snapshot holds at most 2^32 actors.** Asking about a number that a Snapshot didn't have when it was analyzed panics.

## What's proved
These are proved of the code that really runs:
- `collect` and a Snapshot keep exactly the three kinds of survivor above.
- Those are enough. An actor that could ever send to one that faces the outside, or hear from one, survives. This assumes that actors only use addresses that they know, and that no more come to face the outside.
- Whatever is called between steps, no step frees an actor that `collect` would keep at that moment. With no changes between its steps, a collection that ends has freed exactly the actors that `collect` would.
- A collection leaves the survivors as they were, and none holds the address of an actor that's gone. Each freed actor is returned once, with its state, and its address never names another.
- Each survivor has an explanation that's enough to keep it. Its facts were each true at the collection, or at some time during one in steps.
- Each other call that changes an actor does just what it says, and changes no other actor. For example, messages arrive in order, `quit` returns exactly the queued ones, and `finish` never ends a `start`. A call that's refused changes nothing.

The proofs use Int for states and bodies, along with the types in the demo and the scripts. They don't rule out panics.

## What's only tested
- Time and memory are only tested, including the table of budgets and the fact that enough steps end a collection.
- If an actor quits between steps, it's only tested that the next collection to begin frees it.
- The order of the freed actors, the choice among explanations and the wording of facts and refusals are only tested.

The tests also compare the package with plain, slow models, in case a claim says the wrong thing, and they run this page's examples.

## Changing the package
AGENTS.md has a map of the source, and NOTES.md has the rules that a change has to keep. To check a change, run `stet prove --thorough` and then `stet test --thorough --scripts`.
