# Notes

## Open questions about the spec
- **May threads that share a core make calls that block it?** Here rule 4 only holds for calls that let the core's other tasks run. Otherwise a neighbor that was just told to go on counts as running, and requests wait for it until the call returns. A pause could pass over such a neighbor after a while, but then a stream of pauses could starve it, and a requester on that core would still be stuck.
- **Must two languages each have a coordinator at once?** Here only the innermost can be used, and a call for another panics, because a Stet cleanup can't name a type parameter. The alternative is one coordinator for a state with a case for each language, whose full stops stop both.
- **How many actions may wait at once?** The spec gives no sizes. Here each costs more as others wait with it, which shows from about a thousand. Lines with an index would cure that, at the price of reworking the proved bookkeeping.
- **Which requests are "compatible"?** The spec doesn't say. Here every full stop is compatible with every other, unless it asks to be `:alone`. Those that share a pause take turns in it, so even two that change things can't clash.
- **What if a thread is canceled while it's held?** Its waits end, and yet it mustn't run. Here it goes on waiting for the 5 s that cleanups get. Then it's evicted: its call fails, it has lost its state, and no request counts it any more. A deadline around one of its calls counts as a cancel, since Stet lets a package wait no longer past either. A request's own `timeout` doesn't.
- **What about "exactly once" if the requester gives up, or a target panics?** A requester that gives up is told which targets were skipped, and all the others do the action once. A thread that panics is no longer a target.
- **May a requester have a memory or CPU limit?** Here one that's stopped by a limit loses the states that it has in hand, and their threads are evicted. That includes a state that it's only fetching from a lane, as a suspension does. Sparing that one would take a second way to halt a thread, in its lane.

## Rules that must always hold
1. No thread runs interpreter code during a full stop, even one that was just born or is returning from a call.
2. A suspended thread runs no interpreter code until every suspension of it has ended.
3. Each requested action happens exactly once per target.
4. No request waits for a thread that's blocked in an outside call.
5. Compatible waiting requests share one pause.
6. Simultaneous requesters never deadlock, and no stream of full stops, actions or visits keeps a thread from running.
7. Polling stays cheap, and a thread that has a CPU and polls steadily stops within the pause target.

## Other rules
- A full stop can join a pause until the last thread has stopped. After that it waits for the next.
- Threads that were waiting to run get as far as their next poll, at least, before another pause has them.
- An action's targets are the threads that exist when it's requested, apart from any that has already finished interpreting. A thread that ends, even by a failure, first does the actions that it owes.
- No action or visit runs during a full stop, even if its thread has panicked or been evicted meanwhile. Such an action still has its reply.
- Only a thread that was running is named as the slowest or as a straggler, even if it stopped by ending. A report gives separately any time that the pause then waited for visits and actions.
- If a requester panics while it has borrowed states, those threads are evicted and the others go on. If its work only fails, the states go back with its edits.
- A `StripedCoordinator` starts afresh each time that it's provided, so its ids and pause numbers begin again at 1.
- A thread lets its core's other tasks run at its first check-in after each millisecond, and `poll` fails there if the task has been canceled. An action that comes at that moment is done on its behalf.
