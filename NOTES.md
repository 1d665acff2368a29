# Notes

## Rules that must always hold
1. An actor that could be woken and pass a message toward the outside is never collected, and nor is one that the outside could get a message to. An address inside a queued message counts as known to the message's recipient.
2. A full collection frees every other actor, even a busy one. So an idle actor with an empty mailbox that nobody knows always goes, unless it faces the outside.
3. A collection leaves the survivors as they were, and no actor that exists holds the address of one that's gone. A freed actor's address never reaches another actor, and no later actor inherits its `start`s.
4. Every survivor has an explanation that names only survivors, and is enough by itself to keep that actor. Its facts were true at a full collection, or each at some time from the beginning to the decision of one in steps.
5. An actor is busy exactly while it's handling a message or has a `start` that hasn't been stopped, in whichever order those end. So one that has such a `start` and knows a survivor is never freed, whatever messages it handles.
6. Whatever is called between steps, they free no actor that a full collection would keep at the moment of the decision. They do free each actor that was there at the beginning and is useless even with every address that was held, and every actor that was busy, had mail or faced the outside, at any time up to the decision. So with no changes between them, they free exactly the actors that a full collection would, whatever the budgets.
7. All the actors that a collection frees are gone from the moment that it decides. Each is returned exactly once, by a step or by a full collection, and a step returns no more than its budget.
8. `quit` hands back each of the actor's queued messages exactly once, in order, with its body and addresses. It leaves the actor idle, with its state, but with no `start`s, mail or addresses, and not facing the outside. It changes no other actor, and one that's refused changes nothing. The next collection that begins, or else one that's under way, frees the actor and whatever only it was keeping, unless a survivor knows it or a later call has given it a reason to live.
9. A full collection takes time in proportion to the actors, addresses and messages that there are now, counting those that are gone but not yet returned. One in steps needs a total budget in proportion to those at its beginning, plus the calls and addresses that come meanwhile.
10. A step's work is bounded by its budget, and that of `quit` by the messages and addresses that its actor held, but not its `start`s. That's so however large the System is and however much of it is going, apart from the occasional growth of a table. A step may also resize or free one very long address list or message, and one step can pay for several long lists that grow together. `learn` and `forget` take constant time on average.
11. Memory doesn't grow with what has come and gone. Passing the same addresses among the same actors again and again takes no more, wherever a collection has got to. An address list takes memory in proportion to what it holds now, without waiting for a collection. Freed room may be kept for reuse, but that doesn't grow with how many address lists or messages have been long in turn.

## Other rules
- A running actor may send any address that it has, including its own, to any actor that it knows. `send` doesn't ask who the sender is, so nothing checks that an actor only sends to those.
- Nothing records that an actor has quit. Until it's freed it can be sent to, started or marked as facing the outside, and then survives or not like any other.
- Each `start` needs its own `stop`, and a `stop` with no `start` left fails with `:not_started`.
- An actor that's gone but not yet returned is neither counted nor listed, and calls on it are refused. `collect` ends a collection that's under way, and returns those actors too.
- A freed actor's queued messages are dropped without being delivered.
- `why` and `explain` describe the last collection that decided, whatever has changed since, and return none for an actor that was spawned after that.
- After a full collection, an explanation of an actor that the outside can reach follows a shortest path. Any other may not be the shortest. Each starts at the outside and repeats no fact. `why` takes constant time, and `explain` takes time in proportion to its answer.
- A reason or a fact gives `:address_list` as the place of an address that a busy actor has received, though `address_list` only returns those that it has learned.
- An address list holds each address once, so one `forget` undoes any number of `learn`s. Forgetting an address that isn't there, or whose actor has been freed, does nothing.
- A busy actor may receive more messages, and knows all of their addresses until it finishes. It holds each of those once, however often it's sent. `finish` does nothing to an actor that isn't handling a message.
- A step never goes on into a second collection, however much of its budget is left. One with a budget of 0 doesn't begin a collection either.
- The step that decides may have no budget left, and so return nobody.
- An address list has room for at most about four times what it holds. The addresses that are passed between steps add at most 32 bytes for each actor, and a System that never takes a step has no tables for steps.
- `collect` frees the memory of the address lists and messages that it drops. Steps and `quit` keep it, and a later `learn`, `send` or `receive` frees as much as it needs. The tables that all actors share never shrink.
