# Reviews

## 2027-01-07, second review, at 71861e5
I found no wrong answer and no panic. The two new bugs are pauses that rules 13 and 17 in NOTES.md rule out. The first review's bugs, below, are still open.

### Bugs
**1. When most actors go, and each knows more than ten, a step or a `quit` pauses in proportion to the size of the System.**
- Input: spawn a ring of a million idle actors, each of which learns the next twelve. Call `collect_step(1000)` until the collection ends. Do that six times in one System, so that its tables have grown.
- Right: every step of the later rounds is well under a millisecond. Rule 13 bounds a step by its budget, and neither of its exceptions applies, since no table grows and no list is long. README.md gives at most 0.1 ms once the tables have grown.
- Seen: the same step of each later round is slow. The 8 ms one gives 261 MB back to the operating system, while returning 77 actors. With a budget of 1 it returns one actor, and takes as long.

  | Actors | Each knows | Longest step |
  |-:|-:|-:|
  | 1,000,000 | 10 | under 0.1 ms |
  | 1,000,000 | 12 | 8 ms |
  | 3,000,000 | 12 | 23 to 26 ms |
  | 10,000,000 | 12 | 76 to 86 ms |
  | 10,000,000 | 30 | 134 to 182 ms |

- `quit` does it too. Spawn four million connections that each learn the same twelve services, quit each in turn, `collect`, and repeat. The longest `quit` took 13 ms in the first round, and 31 to 33 ms in each later one. With ten million it took 87 to 97 ms. With four million and ten services, it took at most 0.3 ms. The first review listed a slow `quit` as a known gap, but rule 17 and the second open question only allow for a table's growth, and the later rounds have none.
- A million garbage actors that are each handling a message with nine addresses gave steps of 8 ms, and with ten queued messages of two addresses each, 2.6 ms. When only a tenth or a half of the actors went, the longest step was 1.6 ms, even with ten million.

**2. One step can give back many very long address lists, if they've since become short.**
- Input: Screen faces the outside, and knows a million users. Spawn 100 idle rooms, each of which learns every user and then forgets all but five. Call `collect_step(1000)` until the collection ends. Do that five times.
- Right: well under a millisecond for each step. Rule 13 excepts giving back *one* very long list.
- Seen: one step took 4.3 to 5.9 ms in each round after the first. Once the tables had grown, the longest was 0.2 ms if the rooms forgot nobody, and 0.04 ms if they kept four. This is much the lesser bug.

### Known gaps, for the owner to decide
- **An address list keeps the memory of its longest moment.** With 100,000 users, a thousand rooms that face the outside each learned them all in turn, and then forgot all but five. That peaked at 3 GB, despite a `collect` after each room, against 14 MB if they kept four. README.md says that a System's "tables don't shrink", but a reader may not expect that of each actor separately.
- **README.md's loop for steps isn't safe with `quit`.** Quit Ping once it's in `ready`, and the loop panics with "an actor that's ready has mail", since `has` is still true. The package does as the ticket says, but a runtime copied from that loop would crash when a connection with mail closes.
- **README.md's loop for rerouting loses mail if a `send` is refused.** With a fallback that had been freed, it failed on the first of three messages, and all three were lost. A refused `send` also drops its body, so a unique one can't be tried elsewhere.

### What I tried
All of it ran from a separate project that added this package with `stet add`. Both bugs show in release builds too.
- Pauses over repeated rounds: lists of 4 to a million addresses, a million actors that are handling messages or have two `start`s, and live messages with bodies of a megabyte.
- Reusing one slot 2^32 times. It was retired, and neither its first address nor its latest old one came back.
- Copying a System 6,000 times in 600,000 random calls, including steps. Each copy answered as its original had, and following either field of `why` never led in a circle. Plain, `--dev` and `--min` builds agreed.
- 300 Snapshots, with sizes at the edges of their tables' growth. Renumbering the actors, and reordering and repeating addresses and messages, changed no survivor. Nor did adding to a Snapshot change an earlier Verdict.
- States and bodies with cleanups, each of which ran once, through `quit`, steps and `collect`. Also NaN states, Addresses as keys, and `stet release` of a caller.

## 2027-01-07, at 931def4
No actor was wrongly freed or kept, no message was lost, and no allowed call panicked. Both bugs are costs of collecting in steps that README.md rules out.

### Bugs
**1. While a collection waits for its next step, finished messages use up memory without limit.**
- Input: Screen faces the outside, and knows the first of a chain of 1,000 idle actors, whose last two are A and B. Call `collect_step(1000)` once. Then repeat `send(A, 0, [B])`, `receive(A)` and `finish(A)` twenty million times, with no step. A runtime that only steps when it's idle would do this under load.
- Right: well under a megabyte more than without the step. README.md says that steps take about 35 MB for a million actors, and 32 bytes for each address among actors that the outside can't reach. Here it reaches all 1,001, and at most one message is ever queued. README.md warns that falling behind delays garbage, but there's none here.
- Seen: 1.2 GB resident after 1.5 s, and 125 MB after two million messages, so 64 bytes for each. Without the one step it's 0.6 MB. With a step after each message, memory stays bounded.

**2. A small step can pause for longer than a full collection, while an address list is growing.**
- Input: Screen knows the first of a chain of ten million idle actors. Run three collections in steps, so that their tables have grown. Spawn Hub, which faces the outside. Have it `learn` each actor in the chain, and call `collect_step(100)` after each. Quit it, and do the same with two more hubs.
- Right: README.md says that the longest steps come when a collection needs more room than any before, and gives up to 19 ms for ten million actors. The second and third hubs need no more than the first.
- Seen: the step after the 8,388,612th `learn` took 147, 151 and 145 ms for the three hubs. A full collection took 95 ms, and no `learn` took over 0.04 ms. With a million actors, the longest step was 2.5 to 9 ms. This is the lesser bug: if the "growth of a table" in NOTES.md's rule 13 includes an actor's address list, then only README.md is wrong.

### Known gaps, for the owner to decide
README.md or NOTES.md names each of these. I tried them, and each could hurt a user.
- **An actor that has quit can stay, and accept mail.** Conn has a message that mentions Conn. Quit it, and reroute that to Screen by README.md's loop. The next collection frees nobody, though the ticket says that it frees Conn. A later `send` to Conn succeeds, and once Screen has received and finished its message, a collection frees Conn and drops that mail silently. See the first open question in NOTES.md.
- **An address from another System isn't refused.** `quit` with another System's first address returned this one's Screen's mail, and the next collection freed Screen. The owner settled this before `quit` made the mistake so costly.
- **One step between `quit` and rerouting can be too many.** It freed the Client that a returned message mentioned, and sending that message on was then refused.
- **A small `quit` can be slow in a large System.** As four million actors quit in turn, each with two queued messages and twelve listed addresses, 29 calls took over 1 ms and the longest took 19 ms. README.md gives 12 ms. See the second open question.
- **A Verdict panics** if it's asked about a number that its snapshot didn't have.

### What I tried
All of it ran from a separate project that added this package with `stet add`.
- 4,000 random histories, of about seven million calls in all, against an independent model. They mixed every call that changes a System, freed addresses, repeats and budgets from 0 to 400. The model checked refusals, mail, the limits on who goes in 118,000 decisions, the total in "Choosing a budget", and about a million explanations.
- 4,000 random systems of 1 to 9,000 actors, on which a Snapshot, `collect` and a step agreed.
- README.md's three programs, an empty System and Snapshot, the largest budget and address number, and states and bodies that are optional, empty or unique. One state was itself a System.
- Times with up to ten million actors: steps after a crowd has gone, while the System grows, and while a long address list turns over. Also address lists whose slots are evenly spaced.
