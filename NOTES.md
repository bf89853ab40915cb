# Notes

## Open questions
- Should a thread's polls and calls also panic under a coordinator for a *different* type of state? They still go to the thread's own coordinator there, and can't reach the other, so today they work, as they always have. Its requests panic, and so does a hit.

## Rules that must always hold
1. No thread runs interpreter code during a full stop, even one that was just born or is returning from a call.
2. A suspended thread runs no interpreter code until every suspension of it has ended.
3. Each requested action happens exactly once per target.
4. No request waits for a thread that's blocked in an outside call. While the requesters' own cores are free, none waits out such a call, whichever threads share its core.
5. Compatible waiting requests share one pause.
6. Simultaneous requesters never deadlock, and no stream of full stops, actions or visits keeps a thread from running, however crowded its core is. The exception is overlapping full stops that keep one pause waiting for a slow thread. Their timeouts don't limit that pause.
7. Polling stays cheap, and a thread that has a CPU and polls steadily, outside any stretch, stops within the pause target.
8. A stalled thread loses nothing. Rules 1 to 3 hold for it, it runs no interpreter code in a visit, and it goes on with every edit that was made to its state.
9. During a hold no thread runs interpreter code, even a newborn or one returning from a call, except the one being stepped, which never passes its nth poll. Polls inside a stretch don't count.
10. Each hit that isn't dropped is reported exactly once, and its thread doesn't move before that.
11. No other request waits for the debugger's user, and a debugger that goes away never leaves the program held.
12. A breakpoint that's hit over and over starves no other thread.
13. No requester finds a stretch half done. Until the outermost ends, its thread isn't stopped, and nobody else sees or changes its state.
14. A thread that runs stretches back to back stops within the pause target, plus the rest of the stretch that it's then in, if they poll at its earlier pace, or with a cost that covers their time. A cost of `max_countdown` in each is always enough.
15. A hold stays until a resume, even if its only hit is dropped. Otherwise only its debugger ends it, by going away or by giving up the `hold` that began it.
16. An outside call or a thread's request inside a stretch panics, before it does anything.
17. Neither a thread's calls nor a stream of requests or steps starves its core.
18. No request gets a state from another coordinator.
19. An action that's given up was done exactly once by each target that it doesn't name, and never by the others.

## Other rules
- A full stop can join a pause until the last thread has stopped. After that it waits for the next.
- A thread is *stalled* if it has been told that it may go on, and hasn't done so half a pause target later. Every request treats it as blocked, even one that was already waiting for it. Only a step waits for it.
- Threads that were waiting to run get as far as their next poll, at least, before another pause has them, unless they stall.
- A thread that stalls, asks for its state and stalls again is favored until it has run, for the sake of rule 6. While requests keep coming, each tells it afresh that it may go on, and the next waits for it. A pause wakes such threads first. It gives them at least 0.5 ms, plus the time that it took to wake everyone. After any other request the wait grows from 0.5 ms with each such stall, up to twice as long as requests have just kept the thread. So these waits can exceed the pause target, and outlast a call that's shorter than they are.
- An action's targets are the threads that exist when it's requested, apart from any that has already finished interpreting. A thread that ends, even by a failure, first does the actions that it owes.
- No action or visit runs during a full stop, even if its thread has panicked or been evicted meanwhile. Such an action still has its reply.
- Only a thread that was running is named as the slowest or as a straggler, even if it stopped by ending. One that has yet to go on never is, and one that went on after a stall in the pause is only the slowest if it then missed the target by itself.
- The slowest is the thread that ran longest in the pause, counting from when it was told that it may go on, unless it stalled. It's charged with just that time.
- Time that a visit or an action kept a thread is time for other requests, unless a running thread was being waited for too. That includes an action that the thread does itself, and a stall before the last such request ended. A report also gives the time for later stalls, and the time when only threads other than the slowest ran.
- If a requester panics while it has borrowed states, those threads are evicted and the others go on. If its work only fails, the states go back with its edits.
- A `StripedCoordinator` starts afresh each time that it's provided, so its ids and pause numbers begin again at 1.
- A thread lets its core's other tasks run at its first check-in after each millisecond, and `poll` fails there if the task has been canceled. An action that comes at that moment is done on its behalf.
- Time in calls counts toward that millisecond, even if they wait. The call that uses it up lets the others run as it returns, and the next poll fails if the task has been canceled. After about 200 quick calls in a row within one millisecond, that may come up to 16 calls late.
- A requester lets its core's other tasks run before a request, a `hold`, a `wait` or a step, if a millisecond has passed since the first of those that it began after its last wait. That's before the request's timeout starts. Attaching a debugger and resuming never do so.
- Only the innermost coordinator can be used, and a request or a new thread for another panics. Under another for the same type of state, even a second provision of one `StripedCoordinator`, so do a thread's check-ins, calls and breakpoints, before that coordinator gets its state or changes anything. A poll that only counts down doesn't notice, and nor does anything inside a stretch.
- Actions may slow down when thousands wait at once.
- All full stops are compatible, unless one asks to be `:alone`. Those that share a pause take turns in it.
- A canceled thread that's held for 5 s more is evicted. A deadline around one of its calls counts as a cancel, and a request's own `timeout` doesn't.
- An action is given up within a millisecond of its timeout or a cancel, plus the one action that its requester is then doing. If that was the last, it succeeds. Naming more than about 10,000 skipped threads takes longer. While it answers for sleepers, its core's other tasks get a turn every half millisecond.
- A target that an action doesn't name as skipped may still be finishing it. A thread that panics is no longer a target.
- A requester that's stopped by a limit loses the states that it has in hand, even one from a lane, and their threads are evicted. A thread that hits a breakpoint counts as a requester.
- A hold is in force once every thread has stopped. Until then running threads go on to their next check-ins, as they do for a full stop. So does one that the last resume let go, if it's still waiting for another request to finish with its state, for the sake of rule 12. A hold waits for no other visit, action or full stop.
- Each hold takes a pause number, and has one report, however often that's given. Its time ends when the last thread stopped or stalled, even if the debugger was busy then.
- A step of n ends when the thread reaches its nth poll, not counting one that it's stopped in. If several reasons for its end apply, it gives the first of: ended or evicted, an unreported hit, the nth poll, a suspension, a call or a request.
- A step that's given up names its thread, even a stalled one. Further steps are refused until that has stopped. A wait that's given up with no hit to report names nobody.
- A poll inside a stretch never stops the thread, does an action, yields the core or fails for a cancel, and a breakpoint there does nothing. The end of the outermost stretch is a poll, where all of that happens but the hit. If that poll fails, the stretch's result is dropped.
- A failure that leaves the outermost stretch ends it with no poll, and its edits stay. What was put off happens at the next poll, so a thread whose stretches all fail has to poll between them to be stopped.
- Requests and holds wait for a stretch as for any running thread, with the same timeouts and reports.
- An evicted thread can't begin a stretch. A canceled one can, and its 5 s run from the cancel, even during a stretch.
