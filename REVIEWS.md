# Reviews

## 2027-01-07, of commit 2f6f96a
I read all of the package, and called it from built programs on four real cores. The two bugs show with both coordinators and the default options.

### Bugs
**1. After a run of quick calls, a thread's slow calls freeze its core's other threads, and it misses a cancel, for a minute or so.**

- *Input.* `caller` and `neighbor` share a core, and `neighbor` polls over and over. `caller` runs this, as a program does that reads from a buffer and then from a slow device:
  ```stet
  for _ in 0..50_000 {
    thread.blocking(() => {})
    thread.poll()
  }

  while not thread.state.is_done {
    thread.blocking(() => Timer.block_core(50ms))
    thread.poll()
  }
  ```
- *Right answer.* `neighbor` waits for about one call at a time, and a cancel is told within a call or two. README.md says that threads which share a core may make calls that block it, and `caller` polls after each. Without the first loop, `neighbor`'s longest wait is 50 ms.
- *What it did.* `neighbor` took no step for 45 s with a `Coordinator`, and for 38 s with a `StripedCoordinator`. With a full stop every millisecond from another core, it took none for the whole run of 10 s. With `caller` alone, and `tasks.limit_waits(1s, …)` around its second loop, no poll had failed when I ended that at 60 s.
- *A milder form needs no quick calls.* If every call holds the core for 0.8 ms, `neighbor` waits up to 0.6 s at a time. Calls that compute for 0.2 ms kept it waiting for 3.3 s, with a `StripedCoordinator`. With calls of 2 ms, it waits 2 ms.
- NOTES.md says that a thread needn't yield after a short or an untimed call. It doesn't say that its neighbors can then stop for this long, and README.md gives no warning.

**2. Back-to-back stretches that poll steadily can keep a full stop waiting for seconds.**

- *Input.* This is the ticket's case 6, with slower polls inside. `ann` polls every few nanoseconds until 100 ms. Then she runs stretches of 10 ms back to back, and polls at even gaps in each. A full stop is asked for at 105 ms.
- *Right answer.* It begins at about 110 ms, by rule 14 and the ticket's "must hold". README.md promises that to a thread that keeps polling in a long stretch, or polls once in it with a `cost`, and only warns of stretches with no polls.
- *What it did.* The wait varies from run to run. Each is from one run:

  | In each stretch | `Coordinator` | `StripedCoordinator` |
  |-|-|-|
  | 1,000 polls, 10 µs apart | 166 ms | 5 ms |
  | 100 polls, 0.1 ms apart | 0.78 s | 1.2 s |
  | 10 polls, 1 ms apart | 13.4 s | 1.7 s |
  | One poll with `cost: 100` | 1.3 s | 1.0 s |

- *Case 5 goes the same way.* After quick polls, she ran stretches of 300 ms with a poll every 0.1 ms, and was canceled at 100 ms. She was told at 1,200 ms and not at 300 ms, so she began three more updates.
- The second open question in NOTES.md asks whether rule 14 should cover this. If the owner says no, the fault is in rule 14 and in README.md's promise.

### For the owner to decide
README.md or NOTES.md names each of these. I tried them, and each could hurt a user.

- **A stretch that runs on for 5 s after a cancel loses the thread's state if a request is waiting.** `ann` was canceled 0.1 s into a stretch of 5.5 s, and a full stop that did nothing was asked for at 1 s. She was evicted at the stretch's end, though she'd have been held for just that stop. In the ticket's case 5, whose stretch is short, she keeps her state.
- **A helper that calls `thread.blocking` in a stretch ends the whole process,** unless the thread is isolated. The compiler doesn't warn of it, and the ticket's aim is to use the same helpers inside a stretch and out.
- **A thread whose stretches all fail is never stopped,** even if it polls inside each. One that retried a failing stretch for 1 s kept a full stop waiting for all of that.
- **Thousands of requests at once are slow.** 4,000 threads that each called `ask_all` once took 13 s. 40,000 visits that waited for one thread took 5 s, which neither file mentions.

### Tried, with nothing wrong
- Random races of nested and failing stretches, calls that block the core, births and breakpoints, against every request and a debugger that steps. They had 1, 4 and 50 threads on each of three cores, both coordinators, and targets from 1 µs to `forever`. In 2.5 million requests and 250,000 steps, no stretch was found half done, no action was lost or repeated, no held thread moved, every step was exact and nothing hung.
- Threads that are stopped by limits on memory and CPU time, with states of up to 10 MB. None stayed listed.
- Timeouts that are negative, 0 or `forever`, costs of 0 and the highest, a step of the largest count and one of an unknown thread.
- 40,000 full stops or suspensions at once, README.md's first example, and the demo.

### What's called proved
I made these slips together in a scratch copy, and all 324 claims were still proved. README.md now says that these parts are only tested.

- `hold`, `wait` and `breakpoint` close no lanes, a lane is given out during a hold, and a check-in ignores a hold.
- A `hold` that's given up ends an earlier hold.
- A stepped thread doesn't have its polls counted.
- A countdown never gets shorter.
- `unbroken` starts the countdown afresh, and a poll inside a stretch can yield the core.

## 2027-01-07, of commit de88d4f
A second review, which looked where the first didn't: at reports, timeouts, cancels, nested coordinators, and requesters that share a core with threads. I called the package from built programs on four real cores. Its code hasn't changed since the first review, so those two bugs are still open. Each bug here shows with both coordinators and the default options.

### Bugs
**3. A thread that computes and then makes slow calls misses a cancel for over a minute. Meanwhile it freezes its core, and can lose its state.**

- *Input.* `reader` runs this, and its task is canceled at 1 s. `neighbor` shares its core, and polls over and over.
  ```stet
  for _ in 0..1_000_000 { thread.poll() }

  loop {
    thread.blocking(() => Timer.block_core(10ms))
    thread.poll()
  }
  ```
- *Right answer.* A poll fails with `canceled` within a call or two, and she keeps her state, as she does without the first line. `neighbor` waits for one call at a time, since NOTES.md says that a thread lets others run "after a call that blocked the core for a millisecond".
- *What it did.* No poll had failed when I ended the run at 70 s, and `neighbor` took no step in the 69 s after the cancel. In another run, with no neighbor, one full stop of 20 ms came at 7 s. She was evicted and lost her state, without ever having been told of the cancel.
- This resembles bug 1, but there are no quick calls, and `neighbor` only freezes from the cancel on. So try both inputs on any fix.

**4. Under a second coordinator for the same type of state, an outer thread is taken for an inner one, and nothing warns of it.**

- *Input.* `host` is the first thread of one coordinator. It provides a new one for the same type, as it would for a sandbox, and runs `guest` as that one's first thread. Under the inner `with`, `guest` calls a function of the host's, which calls `host.poll()` for 100 ms. Meanwhile another task there calls `ask_all`, and then `stop_all` to set `steps` to 99 in each state. At first `steps` is 1 for `host`, and 2 for `guest`.
- *Right answer.* A panic, since NOTES.md says that "only the innermost coordinator can be used, and a call for another panics". In any case, a request mustn't reach another coordinator's thread.
- *What it did.* Nothing panicked. The reply from `guest` was 1, which is the host's answer. The full stop began though `guest` had never stopped, and was given the host's state under the name `guest`. Afterward `host` had 99, and `guest` still had 2. A full stop inside `host.blocking(…)` was given the wrong state in the same way.

**5. A report blames a running thread for all the time that a visit kept her stopped.**

- *Input.* `ann` polls every few nanoseconds. A visit to her begins at 20 ms, and its work takes 300 ms. A full stop is asked for at 70 ms, from a third core.
- *Right answer.* About 250 ms is given as `time_for_requests`, and `ann` is blamed for a fraction of a millisecond at most. She wasn't running for the rest, and NOTES.md says that a report gives the wait for visits separately. If she's asleep in a call instead, it does say "waited 250.024ms for other requests".
- *What it did.* It said "pause 1 waited 250.173ms for ann, and missed its target", and `time_for_requests` was 0. That sends a user looking for a missing poll in code that has none missing.

**6. Two requesters that retry full stops with short timeouts keep every other thread stopped for as long as one thread is slow.**

- *Input.* `ann` is in one stretch of 3 s, and `bo` polls over and over on another core. Two requesters on a third core each call `stop_all(timeout: 10ms, …)`, and try again 1 ms after it's given up. The second starts 5 ms after the first.
- *Right answer.* `bo` gets to run between tries. Rule 6 says that no stream of full stops keeps a thread from running, and the ticket's case 2 has him run again when a stop is given up. With one requester, his longest wait is 11 ms.
- *What it did.* `bo` took no step for 2.97 s, while about 520 stops were given up. Rule 5 has these requests share a pause, so the owner may prefer to put an exception in rule 6, and warn that a timeout doesn't limit how long threads are stopped.

**7. `ask_all` ignores its timeout while it's answering for sleepers.**

- *Input.* 10,000 threads are asleep in calls, and `perform` takes 0.2 ms. A requester calls `ask_all(action, timeout: 10ms)`.
- *Right answer.* It fails with `AskCanceled` at about 10 ms, and names the threads that it skipped. Its comment says that "`timeout` limits the wait for all of the answers".
- *What it did.* It ran for 2.0 s, and returned all 10,000 replies as if it had been in time.

**8. A stream of requests starves the threads on the requester's own core.**

- *Input.* `ann` polls over and over. Another task on her core calls `Outside.visit` on her back to back for 3 s, as `while not Outside<Machine>.visit(id, machine => machine.is_halted) {}` would.
- *Right answer.* She keeps advancing, by rule 6. README.md doesn't say that a requester has to sleep between requests.
- *What it did.* She took no step during 20 to 30 million visits. It was the same with `stop_all` and `ask_all`. Likewise, a debugger on her core that repeated `step` while it ended with `:in_call` was still doing so after 3 s, though her call was a sleep of 20 ms.
- *From a thread.* One that made a million quick polls, and then full stops of 0.5 ms with a poll after each, kept its neighbor waiting for 2.1 s.

### For the owner to decide
- **A full stop waits for the whole of an earlier action, with the running threads stopped.** In bug 7's case, a full stop that came 50 ms after the action kept a busy thread stopped for 2 s. The package says to keep `perform` short, but not that the pause is its time multiplied by the number of sleepers.
- **When every thread hits one breakpoint, the time grows with the square of their number.** With a debugger that resumes at once, 3,000 threads on three cores took 0.05 s, and 30,000 took 3.9 s. Of 99,000, only a half to three quarters had been reported after 40 s.

### Tried, with nothing wrong
- Random races on real cores, in which isolated threads, requesters and the debugger panic, threads pass deadlines, and requests time out. They had 1, 5 and 40 threads on each of three cores, both coordinators, and targets of 50 µs and 1 ms. In 4.4 million requests, 149,000 steps and over 11,000 panics, no thread ran in a full stop or a hold, no state went to the wrong thread, and no thread replied twice. No report's parts were negative or added up to more than its whole, no thread stayed listed and nothing hung.
- A state that holds an open file, with threads and requesters inside `tasks.isolated` and outside it, and states with arrays of up to 8 MB.
- Reading `thread.state` inside `blocking`, and forging or copying a `Stopped` in a full stop's work. The compiler refuses those.
- Adding the package to a new project, as README.md says to.
