# Reviews

## 2027-01-07, at 931def4
No actor was wrongly freed or kept, no message was lost, and no allowed call panicked. Both bugs are costs of collecting in steps that README.md rules out.

### Bugs
**1. While a collection waits for its next step, finished messages use up memory without limit.**
- Input: Screen faces the outside, and knows the first of a chain of 1,000 idle actors, whose last two are A and B. Call `collect_step(1000)` once. Then repeat `send(A, 0, [B])`, `receive(A)` and `finish(A)` twenty million times, with no step. A runtime that only steps when it's idle would do this under load.
- Right: well under a megabyte more than without the step. README.md says that steps take about 35 MB for a million actors, and 32 bytes for each address among actors that the outside can't reach. Here it reaches all 1,001, and at most one message is ever queued. README.md warns that falling behind delays garbage, but there's none here.
- Seen: 1.2 GB resident after 1.5 s, and 125 MB after two million messages, so 64 bytes for each. Without the one step it's 0.6 MB. With a step after each message, memory stays bounded.

**2. A small step can pause for longer than a full collection, while an address list is growing.**
- Input: Screen knows the first of a chain of ten million idle actors. Run three collections in steps, so that their tables have grown. Spawn Hub, which faces the outside. Have it `learn` each actor in the chain, and call `collect_step(100)` after each. Quit it, and do the same with two more hubs.
- Right: README.md says that the longest steps come when a collection needs more room than any before, and gives up to 19 ms for ten million actors. The second and third hubs need no more than the first.
- Seen: the step after the 8,388,612th `learn` took 147, 151 and 145 ms for the three hubs. A full collection took 95 ms, and no `learn` took over 0.04 ms. With a million actors, the longest step was 2.5 to 9 ms. This is the lesser bug: if the "growth of a table" in NOTES.md's rule 13 includes an actor's address list, then only README.md is wrong.

### Known gaps, for the owner to decide
README.md or NOTES.md names each of these. I tried them, and each could hurt a user.
- **An actor that has quit can stay, and accept mail.** Conn has a message that mentions Conn. Quit it, and reroute that to Screen by README.md's loop. The next collection frees nobody, though the ticket says that it frees Conn. A later `send` to Conn succeeds, and once Screen has received and finished its message, a collection frees Conn and drops that mail silently. See the first open question in NOTES.md.
- **An address from another System isn't refused.** `quit` with another System's first address returned this one's Screen's mail, and the next collection freed Screen. The owner settled this before `quit` made the mistake so costly.
- **One step between `quit` and rerouting can be too many.** It freed the Client that a returned message mentioned, and sending that message on was then refused.
- **A small `quit` can be slow in a large System.** As four million actors quit in turn, each with two queued messages and twelve listed addresses, 29 calls took over 1 ms and the longest took 19 ms. README.md gives 12 ms. See the second open question.
- **A Verdict panics** if it's asked about a number that its snapshot didn't have.

### What I tried
All of it ran from a separate project that added this package with `stet add`.
- 4,000 random histories, of about seven million calls in all, against an independent model. They mixed every call that changes a System, freed addresses, repeats and budgets from 0 to 400. The model checked refusals, mail, the limits on who goes in 118,000 decisions, the total in "Choosing a budget", and about a million explanations.
- 4,000 random systems of 1 to 9,000 actors, on which a Snapshot, `collect` and a step agreed.
- README.md's three programs, an empty System and Snapshot, the largest budget and address number, and states and bodies that are optional, empty or unique. One state was itself a System.
- Times with up to ten million actors: steps after a crowd has gone, while the System grows, and while a long address list turns over. Also address lists whose slots are evenly spaced.
