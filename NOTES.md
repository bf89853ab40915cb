# Notes

## Open questions about the spec
- **Which requests are "compatible"?** The spec doesn't say. Here every full stop is compatible with every other, unless it asks to be `:alone`. Those that share a pause take turns in it, so even two that change things can't clash.
- **What if a thread is canceled while it's held?** Its waits end, and yet it mustn't run. Here it goes on waiting for the 5 s that cleanups get. Then it's evicted: its call fails, it has lost its state, and no request counts it any more.
- **What about "exactly once" if the requester gives up, or a target panics?** A requester that gives up is told which targets were skipped, and all the others do the action once. A thread that panics is no longer a target.

## Rules that must always hold
1. No thread runs interpreter code during a full stop, even one that was just born or is returning from a call.
2. A suspended thread runs no interpreter code until every suspension of it has ended.
3. Each requested action happens exactly once per target.
4. No request waits for a thread that's blocked in an outside call.
5. Compatible waiting requests share one pause.
6. Simultaneous requesters never deadlock, and a stream of requests never keeps a thread from running.
7. Polling stays cheap, and a thread that polls steadily stops within the pause target.
