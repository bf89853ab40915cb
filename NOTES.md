# Notes

## Open questions
There are none.

## Rules that must always hold
1. No thread runs interpreter code during a full stop, during a visit to it, or until every suspension of it has ended. That includes one that was just born, is returning from a call or is stalled.
2. Nor does any run during a hold, except the one being stepped, which never passes its nth poll. Polls inside a stretch don't count.
3. Each requested action happens exactly once per target. If it's given up, the targets that it names never do it, and the others still do it once.
4. No request waits for a thread that's blocked in an outside call. While the requesters' own cores are free, none waits out such a call, whichever threads share its core.
5. Compatible waiting requests share one pause.
6. Simultaneous requesters never deadlock.
7. Nobody is starved. No stream of full stops, actions, visits or hits keeps a thread from running, however crowded its core is, and no stream of calls, requests or steps keeps a core from its other tasks. The exception is overlapping full stops that keep one pause waiting for a slow thread, whatever their timeouts.
8. Polling stays cheap, and a thread that has a CPU and polls steadily stops within the pause target, plus the rest of any stretch that it's then in. Its stretches have to poll at its earlier pace, or with a cost that covers their time.
9. A stalled thread loses nothing, and goes on with every edit that was made to its state.
10. Each hit that isn't dropped is reported exactly once, and its thread doesn't move before that.
11. Only its debugger ends a hold, even one whose only hit is dropped: by a resume, by giving up the `hold` that began it, or by going away. One that goes away never leaves the program held, and no other request waits for its user.
12. No requester finds a stretch half done. Until the outermost ends, its thread isn't stopped, and nobody else sees or changes its state. A call or a request that the thread makes inside it panics, before it does anything.
13. No request gets a state from another coordinator.

## Other rules
These add to what README.md says.

### Requests
- A full stop can join a pause until the last thread has stopped. After that it waits for the next.
- Threads that were waiting to run get as far as their next poll, at least, before another pause has them, unless they stall.
- An action's targets are the threads that exist when it's requested, apart from any that has already finished interpreting. A thread that ends, even by a failure, first does the actions that it owes. One that panics is no longer a target.
- An action whose time runs out while its requester is doing the last of them succeeds. When one is given up, a target that it doesn't name may still be finishing it.
- No action or visit runs during a full stop, even if its thread has panicked or been evicted meanwhile. Such an action still has its reply.
- A requester that's stopped by a limit loses the states that it has in hand, even one from a lane, and their threads are evicted. A thread that hits a breakpoint counts as a requester.

### Shared cores
- A request treats a thread that stalls as blocked even if it was already waiting for it. Only a step waits for a stalled thread.
- A thread is favored once it has stalled, asked for its state and stalled again. A pause wakes such threads first, and gives them at least 0.5 ms plus the time that it took to wake everyone. A wait for one can exceed the pause target, and outlast a call that's shorter than the wait.
- An action that comes while a thread is giving its core's other tasks a turn is done on its behalf.
- A requester's millisecond runs from the first request, `hold`, `wait` or step that it began after its last wait. The turn that it gives comes before the request's timeout starts. Attaching a debugger and resuming never give one.

### Reports
- Only a thread that was running is named as the slowest or as a straggler, even if it stopped by ending. One that has yet to go on never is, and one that went on after a stall in the pause is only the slowest if it then missed the target by itself.
- A thread's time counts from when it was told that it may go on, unless it stalled.
- A stall counts as time for requests if it came before the last visit or action let its thread go.
- Each hold takes a pause number, and has one report, however often that's given. Its time ends when the last thread stopped or stalled, even if the debugger was busy then.

### The debugger
- A hold is in force once every thread has stopped. Until then running threads go on to their next check-ins, as they do for a full stop. So does one that the last resume let go, if it's still waiting for another request to finish with its state, for the sake of rule 7. A hold waits for no other visit, action or full stop.
- A step doesn't count a poll that its thread is stopped in. If several reasons for its end apply, it gives the first of: ended or evicted, an unreported hit, the nth poll, a suspension, a call or a request.
- A step that's given up names its thread, even a stalled one. Further steps are refused until that has stopped. A wait that's given up with no hit to report names nobody.

### Threads and coordinators
- An evicted thread can't begin a stretch, and a canceled one can.
- A `StripedCoordinator` is a new coordinator each time that it's provided, so its ids and pause numbers begin again at 1.
- Under a coordinator for a different type of state, a thread's polls and calls still work, and so does a breakpoint with no debugger. Its requests and hits panic.
