# Notes

## Open questions about the spec
None.

## Rules that must always hold
1. An actor that could be woken and pass a message toward the outside is never collected, and nor is one that the outside could get a message to.
2. An address inside a queued message counts as known to the message's recipient.
3. Every other actor is collected by a full collection, even a busy one. An idle actor with an empty mailbox that nobody knows always is, unless it faces the outside.
4. A collection leaves the survivors as they were, and no actor that exists holds the address of one that's gone.
5. A freed actor's address never reaches another actor, and no later actor inherits its `start`s.
6. Every survivor has an explanation that names only survivors, and is enough by itself to keep that actor. Its facts were true at a full collection, or each at some time from the beginning to the decision of one in steps.
7. A full collection takes time in proportion to the actors, addresses and messages that there are now, counting those that are gone but not yet returned. One in steps needs a total budget in proportion to those at its beginning, plus the calls and addresses that come meanwhile.
8. An actor with a `start` that hasn't been stopped, and that knows a survivor, is never freed, whatever messages it handles meanwhile. `quit` stops all of its `start`s.
9. An actor is busy exactly while it's handling a message or has a `start` that hasn't been stopped. So once its last `start` is stopped and its messages are finished, it's idle, in whichever order those came.
10. Whatever is called between steps, no actor is freed that a full collection would keep at the moment of the decision.
11. An actor that was there when a collection in steps began is freed if it's useless even with every address that was held, and every actor that was busy, had mail or faced the outside, at any time up to the decision. So with no changes between its steps, a collection frees exactly the actors that a full one would, whatever the budgets.
12. All the actors that a collection frees are gone from the moment that it decides. Each is returned exactly once, by a step or by a full collection.
13. A step's work is bounded by its budget, however large the System is and however much of it is going, apart from the occasional growth of a table, or resizing or freeing one very long address list or message. It returns no more actors than its budget.
14. `quit` hands back each message that was queued for the actor exactly once, in the order that it was sent, with its body and addresses.
15. `quit` leaves the actor idle, with its state, but with no `start`s, mail or addresses, and not facing the outside. It changes no other actor, and one that's refused changes nothing.
16. The next collection that begins after a `quit`, or else one that's under way, frees the actor and whatever only it was keeping, unless a survivor knows it or a later call has given it a reason to live.
17. `quit` takes time in proportion to the messages and addresses that the actor held, however many `start`s it had, however large the System is and however much of it is going, apart from the occasional growth of a table.
18. Passing the same addresses among the same actors again and again takes no more memory, wherever a collection has got to.
19. An address list takes memory in proportion to what it holds now, without waiting for a collection. `learn` and `forget` take constant time on average.
20. Freed room may be kept for reuse, but that doesn't grow with how many address lists or messages have been long in turn.

## Other rules
- A running actor may send any address that it has, including its own, to any actor that it knows. So a busy actor that only knows a survivor survives too.
- The outside sends as well as listens. An actor that faces it may be woken at any time, and so keeps every actor that it knows.
- No actor opens a way to the outside unless it's marked as facing it. So a busy actor that's joined to no survivor is freed, whatever it was about to do.
- An address is only for the System that it came from, and a System needn't check that.
- A freed actor's queued messages are dropped without being delivered.
- `why` and `explain` describe the last collection that decided, whatever has changed since, and return none for an actor that was spawned after that.
- After a full collection, an explanation of an actor that the outside can reach follows a shortest path. Any other is enough to keep its actor, but may not be the shortest.
- A reason or a fact gives `:address_list` as the place of an address that a busy actor has received, though `address_list` only returns those that it has learned.
- An address list holds each address once, so one `forget` undoes any number of `learn`s. Forgetting an address that isn't there, or whose actor has been freed, does nothing.
- A busy actor may receive more messages, and knows all of their addresses until it finishes. It holds each of those once, however often it's sent.
- `finish` does nothing to an actor that isn't handling a message.
- Nothing records that an actor has quit. Until it's freed it can be sent to, started or marked as facing the outside, and then survives or not like any other.
- `send` doesn't ask who the sender is, so nothing checks that an actor only sends to those that it knows.
- A step never goes on into a second collection, however much of its budget is left. One with a budget of 0 doesn't begin a collection either.
- The step that decides may have no budget left, and so return nobody.
