# Reviews

## 2027-01-07, of commit 2f6f96a
I read all of the package, and called it from built programs on four real cores. The two bugs show with both coordinators and the default options.

### Bugs
**1. After a run of quick calls, a thread's slow calls freeze its core's other threads, and it misses a cancel, for a minute or so.**

- *Input.* `caller` and `neighbor` share a core, and `neighbor` polls over and over. `caller` runs this, as a program does that reads from a buffer and then from a slow device:
  ```stet
  for _ in 0..50_000 {
    thread.blocking(() => {})
    thread.poll()
  }

  while not thread.state.is_done {
    thread.blocking(() => Timer.block_core(50ms))
    thread.poll()
  }
  ```
- *Right answer.* `neighbor` waits for about one call at a time, and a cancel is told within a call or two. README.md says that threads which share a core may make calls that block it, and `caller` polls after each. Without the first loop, `neighbor`'s longest wait is 50 ms.
- *What it did.* `neighbor` took no step for 45 s with a `Coordinator`, and for 38 s with a `StripedCoordinator`. With a full stop every millisecond from another core, it took none for the whole run of 10 s. With `caller` alone, and `tasks.limit_waits(1s, …)` around its second loop, no poll had failed when I ended that at 60 s.
- *A milder form needs no quick calls.* If every call holds the core for 0.8 ms, `neighbor` waits up to 0.6 s at a time. Calls that compute for 0.2 ms kept it waiting for 3.3 s, with a `StripedCoordinator`. With calls of 2 ms, it waits 2 ms.
- NOTES.md says that a thread needn't yield after a short or an untimed call. It doesn't say that its neighbors can then stop for this long, and README.md gives no warning.

**2. Back-to-back stretches that poll steadily can keep a full stop waiting for seconds.**

- *Input.* This is the ticket's case 6, with slower polls inside. `ann` polls every few nanoseconds until 100 ms. Then she runs stretches of 10 ms back to back, and polls at even gaps in each. A full stop is asked for at 105 ms.
- *Right answer.* It begins at about 110 ms, by rule 14 and the ticket's "must hold". README.md promises that to a thread that keeps polling in a long stretch, or polls once in it with a `cost`, and only warns of stretches with no polls.
- *What it did.* The wait varies from run to run. Each is from one run:

  | In each stretch | `Coordinator` | `StripedCoordinator` |
  |-|-|-|
  | 1,000 polls, 10 µs apart | 166 ms | 5 ms |
  | 100 polls, 0.1 ms apart | 0.78 s | 1.2 s |
  | 10 polls, 1 ms apart | 13.4 s | 1.7 s |
  | One poll with `cost: 100` | 1.3 s | 1.0 s |

- *Case 5 goes the same way.* After quick polls, she ran stretches of 300 ms with a poll every 0.1 ms, and was canceled at 100 ms. She was told at 1,200 ms and not at 300 ms, so she began three more updates.
- The second open question in NOTES.md asks whether rule 14 should cover this. If the owner says no, the fault is in rule 14 and in README.md's promise.

### For the owner to decide
README.md or NOTES.md names each of these. I tried them, and each could hurt a user.

- **A stretch that runs on for 5 s after a cancel loses the thread's state if a request is waiting.** `ann` was canceled 0.1 s into a stretch of 5.5 s, and a full stop that did nothing was asked for at 1 s. She was evicted at the stretch's end, though she'd have been held for just that stop. In the ticket's case 5, whose stretch is short, she keeps her state.
- **A helper that calls `thread.blocking` in a stretch ends the whole process,** unless the thread is isolated. The compiler doesn't warn of it, and the ticket's aim is to use the same helpers inside a stretch and out.
- **A thread whose stretches all fail is never stopped,** even if it polls inside each. One that retried a failing stretch for 1 s kept a full stop waiting for all of that.
- **Thousands of requests at once are slow.** 4,000 threads that each called `ask_all` once took 13 s. 40,000 visits that waited for one thread took 5 s, which neither file mentions.

### Tried, with nothing wrong
- Random races of nested and failing stretches, calls that block the core, births and breakpoints, against every request and a debugger that steps. They had 1, 4 and 50 threads on each of three cores, both coordinators, and targets from 1 µs to `forever`. In 2.5 million requests and 250,000 steps, no stretch was found half done, no action was lost or repeated, no held thread moved, every step was exact and nothing hung.
- Threads that are stopped by limits on memory and CPU time, with states of up to 10 MB. None stayed listed.
- Timeouts that are negative, 0 or `forever`, costs of 0 and the highest, a step of the largest count and one of an unknown thread.
- 40,000 full stops or suspensions at once, README.md's first example, and the demo.

### What's called proved
I made these slips together in a scratch copy, and all 324 claims were still proved. README.md now says that these parts are only tested.

- `hold`, `wait` and `breakpoint` close no lanes, a lane is given out during a hold, and a check-in ignores a hold.
- A `hold` that's given up ends an earlier hold.
- A stepped thread doesn't have its polls counted.
- A countdown never gets shorter.
- `unbroken` starts the countdown afresh, and a poll inside a stretch can yield the core.
