# safepoints

This package is for someone who is adding threads to an interpreter. It lets you pause those threads at safe places, so that you can inspect their stacks, replace their code or write a debugger. You can stop one thread or all of them, and you don't have to wait for a thread that's blocked in an outside call, such as a read from the network.

## A first program
Add the package with `stet add PATH lang/safepoints`, and put `may use Clock, tasks` below its entry in package.stet.

This program runs two interpreter threads. One is busy, and the other spends its time asleep in a call. A supervisor stops them both, and changes their states so that they end.

```stet
import cores
import lang/safepoints { Departures, Outside, Safepoints, State, StripedCoordinator }
import tasks

// This is what one thread of the interpreter keeps. A real one would have a stack.
data Machine { steps: Int = 0, is_halted: Bool = false }
type Question = count_steps

Machine is State {
  // This stands in for a thread's state while the coordinator has that.
  fn empty() -> Machine { Machine {} }

  // This is what each thread does for `ask_all`.
  fn perform(edit self, _question: Question) -> Int { @steps }
}

fn interpret(name: Str, naps: Bool) {
  safepoints.run_thread(name, Machine {}, (edit thread) => {
    while not thread.state.is_halted {
      thread.state.steps += 1
      if naps { _ = thread.blocking(() => tasks.sleep(1s)) }
      thread.poll()  // The thread may be stopped here.
    }
  })
}

fn supervise() {
  // Wait until both threads have been born.
  while tasks.sleep(10ms) is :woke and safepoints.threads<Machine>().size < 2 {}

  for reply in Outside<Machine>.ask_all(:count_steps) {
    Console.print("{reply.thread.name} is on step {reply.answer}")
  }

  report = Outside<Machine>.stop_all((edit stopped) => {
    for edit thread in stopped { thread.state.is_halted = true }
  })

  Console.print("{report}")
}

fn main() {
  with Safepoints, Departures = StripedCoordinator<Machine>.new() {
    cores.each(3, core => match core {
      0 => supervise()
      1 => interpret("runner", false)
      else => interpret("napper", true)
    })
  }
}
```

It prints something like this, and ends a second later, when the napper wakes. Neither request waited for the napper's call.

```text
napper is on step 1
runner is on step 5636096
pause 1 waited 0.024ms for runner
```

demo/main.stet is a larger example. It's a debugger for a tiny language, which samples stacks, stops at a breakpoint, steps and replaces code. Run it with `stet build demo/main.stet -o tmp/demo && tmp/demo`.

## How to use it
One *coordinator* keeps track of all of the threads. A thread owns its interpreter state while it runs, and leaves it with the coordinator whenever it stops or blocks. A task that wants to see or change a state is a *requester*. It borrows the state from the coordinator, so it can't touch one that's in use.

Provide the coordinator around all of your threads and requesters, as `main` does above. Use a `StripedCoordinator` if your state and its answers are of types that can be copied, though it makes no extra copies. A `Coordinator` takes any state, such as one that holds a file. It's only slower when several cores make quick blocking calls at once, since those then share a lock.

### Threads
A thread marks each safe place with a *poll*. Put one in every loop and every call of your language, or after every instruction. Nearly every poll only counts down. When the count runs out, the poll is a *check-in*, which asks the coordinator whether anyone is waiting, and stops the thread if it has to.

The *pause target* is how long a thread should take to stop. It's 1 ms unless you set it, as in `new(Options { pause_target: 5ms })`. Each thread tunes its count so that it checks in four times per target, or more often if its polls are very fast.

| A thread calls | To |
|-|-|
| `run_thread(name, state, interpret)` | Be an interpreter thread for the length of `interpret`. It can have a core to itself, or be one task of many. |
| `thread.poll()` | Mark a safe place. Before a slow step, `poll(cost: n)` counts as n polls. |
| `thread.blocking(call)` | Make a call that may block. Meanwhile the thread is a *sleeper*, and no request waits for it. Afterward it waits until it may run. |
| `thread.unbroken(update)` | Run an update of several steps without being stopped in the middle. |
| `thread.breakpoint()` | Mark a safe place that isn't a poll, and stop there if a debugger is attached. |

### Requests
There are four kinds of *request*.

| Request | Call | What it does |
|-|-|-|
| A full stop | `stop_all(work)` | It stops every thread, and lets `work` see or change all of their states. It returns a `Report`, which names the thread that was slowest to stop. |
| An action | `ask_all(action)` | It has each thread `perform` the action once, and no thread waits for the others. The requester does it for those that are blocked or stopped. |
| A visit | `visit(id, work)` | It stops one thread, and lets `work` see or change its state. |
| A suspension | `suspend(id, meanwhile)` | It keeps one thread stopped while `meanwhile` waits, or makes other requests. |

Full stops that wait at the same time take turns in one *pause*, unless they pass `:alone`.

To limit how long a request waits, pass it a `timeout`. A full stop that's given up names the threads that hadn't stopped. An action that's given up names the threads that will never do it.

### When a thread has to end
A thread's polls and calls can fail with `Interrupted`, in two ways. Let either failure end the thread.

- `:canceled` means that its task was canceled, or is past its deadline. The thread still has its state.
- `:evicted` means that it couldn't get its state back. An *evicted* thread no longer belongs to the coordinator, and must run no more interpreter code.

A thread is evicted if it has been canceled and is still kept stopped 5 s later, or if a requester panics while it has the thread's state. The other threads go on. If a requester's `work` only fails, the states go back with its edits, and nobody is evicted.

### Four rules to follow
1. **Interpreter code makes requests through its thread,** as in `thread.stop_all(…)`. Any other task uses `Outside<Machine>`. Interpreter code that used `Outside` would wait for itself.
2. **`work` and `perform` can't wait,** and the compiler enforces that. So they can't deadlock by making another request. Keep them short, since threads are waiting for them.
3. **Put a call's time limit inside `thread.blocking`.** A limit that's around any of a thread's calls counts as a cancel of the thread, and so can get it evicted. A request's own `timeout` doesn't.
4. **Have a thread load shared code inside `run_thread`.** What it copied earlier may have missed a replacement.

### What you can rely on
No thread runs interpreter code during a full stop, even one that was just born or is returning from a call. Each action happens exactly once for each thread, unless it's given up. The coordinator's side of those two rules is proved, and that threads and requesters use it correctly is tested. That requesters never deadlock, that no thread is starved and that threads stop within the target are only tested. [What's proved and what's tested](#whats-proved-and-whats-tested) has the whole list, and [Limits](#limits) has the exceptions.

## Updates that take several steps
If an update uses helpers that poll, a requester could find it half done. Run it as an unbroken *stretch*, which returns its function's result or passes on its failure.

```stet
thread.unbroken((edit inner) => {
  inner.state.slots = rehash(edit inner)  // This may poll as often as it likes.
  inner.state.capacity *= 2
})
```

Until the stretch ends, the thread isn't stopped, and nobody else sees or changes its state. A poll inside never stops the thread, does an action, lets the core's other tasks run or fails for a cancel. A breakpoint there does nothing. Stretches may nest, and only the outermost counts.

The end of the outermost stretch is a poll, and whatever would have happened at a poll inside happens there. If it fails for a cancel, the function has run to its end, and only its result is lost.

If a failure leaves the outermost stretch, that ends with no poll, and later polls work as usual. Its edits stay, so put things right inside the stretch before you fail.

**`thread.blocking` and the thread's requests panic inside a stretch,** before they do anything, and the compiler doesn't warn of that. They would have to give up the state half done, or else make requests wait out the call, or for themselves. Make them before or after it.

## Debugging
A task becomes the debugger for the length of `Outside<Machine>.debug(session)`, and `session` may wait. A debugger *holds* the program: every thread stops, as for a full stop, but stays stopped for as long as the user thinks. That includes threads that are born or return from calls meanwhile.

```stet
Outside<Machine>.debug((edit debugger) => {
  hit = debugger.wait()  // Some thread calls thread.breakpoint().
  step = debugger.step(hit.thread.id, 10)
  steps = Outside<Machine>.visit(hit.thread.id, machine => machine.steps)
  Console.print("{hit.thread.name} ran for {step.polls} polls, and has taken {steps} steps")

  while debugger.resume() == :hit_unreported {
    Console.print("{debugger.wait().thread.name} is at a breakpoint too")
  }
})
```

| The debugger calls | To |
|-|-|
| `hold()` | Hold the program, and get a `Report` once every thread has stopped. If there's a hold already, it only waits for that. |
| `wait()` | Wait for a *hit*, which is a breakpoint that's reached while a debugger is attached. A hit begins a hold by itself. Once every thread has stopped, this returns the oldest unreported hit's thread, and the hold's report. |
| `step(id, n)` | Let one thread run to its nth next poll, whatever the polls cost. A whole stretch is one poll. It returns how many were reached, and why it ended: `:last_poll`, or early with `:breakpoint`, `:suspended`, `:in_call` or `:thread_ended`. It's refused unless there's a hold and every thread has stopped. |
| `resume()` | End any hold. If a hit is unreported, nothing moves, and it returns `:hit_unreported`. |

Other requests work as usual during a hold or a step. So read stacks by `ask_all`, set a variable by `visit`, and replace code by `stop_all`. A suspension outlasts a resume, and a hold outlasts a suspension.

Each hit is reported once, by a wait, or by a step that ends with `:breakpoint`. However `session` ends, even by a cancel or a panic, any hold ends and unreported hits are dropped.

`hold`, `wait` and `step` take a `timeout`. If that runs out they fail with `DebugCanceled`, which names the threads that they were waiting to stop. A hold that's given up is undone, but an earlier hold or a hit's stays. A step that's given up stops its thread by the next poll.

There's one debugger at a time, and a second fails with `AlreadyDebugged`. It also does one thing at a time. To let the user interrupt a wait or a step, cancel it, as with `tasks.cancel_when`, and then call `hold`.

## Threads that share a core
Threads may share a core, and may even make calls that block it, as foreign calls and most calls on files do. A thread that's told that it may go on, and hasn't within half the pause target, is *stalled*. Requests treat it as blocked, and it loses nothing.

A thread gives its core's other tasks a turn at its first check-in after each millisecond, and looks for a cancel then. Time in calls counts, even if they wait. Once a call has used the millisecond up, the others get a turn as it returns, and the next poll fails if the thread is canceled.

A requester gives them a turn every millisecond or so too, between its requests or steps, and never with a state in hand. So a request may first wait for its core.

## Reading a report
A report's `time_to_stop` is how long the threads took to stop, and `missed_target` says whether that was over the pause target. Its `slowest` is the thread that ran longest in the pause, which is only charged with the time that it ran. The rest is divided among three totals, and the report's text needn't give them in the order that they came.

- `time_for_requests` is the time when a visit or an action kept a thread, and no other thread was still running. That includes an action that a thread does itself.
- `time_for_stalled` is the wait for stalled threads.
- `time_for_other_threads` is the time when only threads other than the slowest ran. A thread that was kept goes on to its next check-in, so several may run at different times.

## Limits

### Pauses that take longer than the target
- A thread whose polls suddenly slow down can miss the target each time that they do, by up to `max_countdown` slow polls. That option is 16,384 by default, so pass a `cost` or lower it. A thread that isn't given a CPU can miss the target too. The report says when either happens.
- A full stop waits for an earlier action to be done for all of its sleepers, and the running threads are stopped meanwhile. With 10,000 sleepers and a `perform` of 0.2 ms, that's 2 s.
- A timeout doesn't limit how long threads are stopped, since a pause lasts while any full stop is waiting in it. So if full stops overlap, as two requesters' retries can, the threads that have stopped stay stopped until the slowest does, however short each timeout is.

### Long stretches
- Requests and holds wait for a stretch as for any running thread, with the same timeouts and reports. So a long one may make a pause miss its target. It also keeps its core from the other tasks, and a canceled thread's 5 s go on running.
- In a long stretch, keep polling at the thread's earlier pace, or poll with a `cost` that covers the time, since that's how the thread knows that time has passed. One poll with a cost of `max_countdown` is always enough. Then a thread that runs stretches back to back stops within the pause target, plus the rest of the stretch that it's then in. Otherwise, if long stretches follow quick polls, a pause or a cancel can wait for up to `max_countdown` of their polls.
- A thread whose stretches all fail has to poll between them, or it's never stopped.

### Timeouts and cancels
- An action is given up within a millisecond of its timeout or a cancel, plus the one `perform` that the requester is then doing. Naming each skipped thread takes 50 to 100 ns, which comes on top of that if there are more than about 10,000.
- After about 200 quick calls in a row within one millisecond, a thread may be up to 16 calls late in giving its core a turn, or noticing a cancel.
- A canceled thread is evicted after 5 s in a debugger's hold too, and its hit is dropped. The hold stays until a resume. So if threads can be evicted, give `wait` a timeout, and resume after it.

### Busy cores
- A requester whose own core is blocked can't go on, and other requests may wait behind it.
- A request that takes over a millisecond delays the turn that its requester gives the core. If that request had to wait, so can the next.
- A requester that's answering for sleepers gives its core a turn every half millisecond, to hear of a cancel. So it's slower on a busy core.
- A thread's call that waits counts toward its millisecond, so on a busy core the thread queues once more after such a call.
- A thread that keeps stalling is favored until it has run, so that a stream of requests can't starve it. Each request in the stream may then wait for it afresh, usually for half the target, and at least 0.5 ms. After slow visits, actions or suspensions, the wait can grow to twice as long as those kept it, and it's also longer after a pause that woke thousands.

### Thousands at once
- Tens of thousands of hits at once are slow, since the time grows with the square of their number. With a debugger that resumes after each, 3,000 took about 0.05 s, and 30,000 took 3 s.
- So are as many visits that wait for one thread. 40,000 took about 4 s.
- Actions slow down when thousands wait at once. Among 200, each takes about 0.25 µs for each target, and among 8,000 it takes 8.5 µs.
- Unlike a full stop, a hold and a resume each go through all of the threads, and other requests wait for that. It takes about 10 ms for 300,000.
- Threads on a very crowded core advance slowly under a stream of requests or hits, since those don't wait for them all. Under back-to-back full stops, each of 2,000 threads on one core took a step every 100 ms or so, but of 300,000, some took none in 3 s. Under a breakpoint that was hit over and over, each of 25,000 took a step in every second, but it took 7 s for all of 100,000 to do so.

### Nested coordinators and isolated tasks
- Only the innermost coordinator can be used. Under the `with` of another, starting a thread or making a request panics. If that's for the same type of state, an outer thread also panics at its next call, breakpoint or check-in, before that coordinator gets its state or changes anything. A poll that only counts down doesn't notice, and nor does anything inside a stretch. For two languages that run at once, make one state with a case for each.
- Inside `tasks.isolated` or a worker, Stet copies a state each time that it changes hands, which is about once a millisecond even with no requests. Keep its large parts in a `Frozen` there. The same goes for the states that a requester there borrows, which count against its memory limit.

## Speed
bench/main.stet measured these on four cores, with a target of 1 ms:

| What | Time |
|-|-|
| A poll | About 2.5 ns in an empty loop, and it adds under 1 ns to a step of 2 ns |
| A stretch | As much as three or four polls, and a poll inside one costs the same as any other |
| Entering and leaving a quick blocking call | 10 to 20 ns. If three threads do nothing else, 65 ns, or 0.2 µs with a `Coordinator` |
| A breakpoint, with no debugger | 5 ns, or 0.1 µs if three threads do nothing else |
| Stopping 3 running threads | A median of 0.04 to 0.17 ms, and under 0.3 ms 99% of the time |
| Stopping 150 running threads on 3 cores | A median of 0.3 ms, and under 2 ms 99% of the time |
| A whole full stop, or an action, with 10,000 blocked threads | A median of 0.2 ms, or 1.5 ms |
| A hold and a resume, with 10,000 blocked threads | A median of 0.3 ms |

bench/busy.stet is a busy interpreter, with three runners of a billion steps, 2,000 sleepers, 100,000 short threads and 300 requests a second. The runners' steps alone take about 2.2 s. The whole of it takes 2.5 s, or 3.3 s with a `Coordinator`, and peaks at 7.2 MB, of which about 4.4 MB is what any program with that many tasks takes.

A thread whose blocking calls keep returning within 10 µs is given one of 64 *lanes*, where it parks its state without touching the rest of the bookkeeping. Requesters fetch it from there. Threads that find every lane taken go through the coordinator's main lock.

A debugger that's attached and idle slows nothing down. A poll takes about 30 ns during a step, since the coordinator counts each one. A breakpoint asks the coordinator whether there's a debugger, so declare one only where the user has set it.

Sharing its core costs a requester two readings of the clock for each request, or about 60 ns, and one for each sleeper that it answers for.

## What's proved and what's tested
The coordinator does its bookkeeping in short operations, each under one lock. Most of the proofs are about those, and hold in whatever order they come. That threads and requesters call the right ones, and that every wait ends, is mostly only tested.

A thread *counts as running* while the coordinator has it down as the holder of its own state. A *countdown* is the number of polls between two check-ins. A debugger's hold isn't counted as a request.

**Proved of full stops**
- A full stop is in force exactly when its pause has every thread's state. A requester is only lent the states then, when no thread counts as running. It keeps its turn until it ends, whichever threads are born, return from calls or end, and whatever else is requested.
- No thread or visit is lent a state during a full stop, and a thread that's born during a pause or a hold has its state taken.
- A pause takes the states of blocked threads at once, and takes none that's in use.
- A thread that has been given its state counts as running until it gives that back, ends, is evicted or is treated as stalled. Only one that has been told that it may go on is treated as stalled. That changes no action that it owes, and ends no suspension or full stop.
- A check-in only tells a thread to run on if no request is waiting for it.
- When a pause takes in waiting full stops, the oldest goes first, none is lost, every compatible one joins, and one that's `:alone` is alone. A shared one also joins a shared pause whose threads are still stopping.
- There's a pause just while some full stop is waiting or at work. It has its report as soon as the last thread stops.

**Proved of suspensions and turns**
- A suspension only begins when its thread doesn't count as running. That thread isn't given its state back until the suspension ends, whatever other suspensions do.
- A state that's given up goes to whoever has waited longest, unless that's a suspended thread. Nobody else is left waiting for a state that's free.

**Proved of the debugger**
- A thread that a hold has stopped isn't given its state. The debugger only gets a hold's report or a hit when every thread has been stopped, and none counts as running.
- Only the debugger ends a hold: by a resume, by giving up a `hold`, or by going away. Only a step lets a stopped thread move, and only the one that it names. None of those ends a request's suspension.
- A thread whose hit is unreported is held. A hit joins the end of a list, and stays there until a wait or a step reports it, or its thread or the debugger goes. A wait takes the first in that list.
- A resume changes nothing if a hit is unreported. Otherwise the hold keeps no thread after it, or after the debugger goes away. A second debugger is refused.
- A step is refused unless a hold is in force. It counts one for each poll that its thread reports, and tells the thread to stop at the nth and no sooner. Once the thread stops there, it's held.

**Proved of actions**
- A request makes each thread owe the action once, apart from those that are already ending, and a thread that's born later doesn't owe it.
- A thread that checks in or ends is handed exactly the actions that it owes, and then owes none. Doing an action on a thread's behalf uses up that thread's turn, and no other's.
- Nothing else changes what a thread owes, unless the request is given up or the thread is removed.
- An action is cleared to look for blocked and stopped threads as soon as the pauses and actions ahead of it are out of its way.

**Proved of lanes**
- A thread is only given a lane if no request is waiting for it. Requesters can find that lane until the thread checks in, is removed or has its state put back with the coordinator.
- Each request closes its targets' lanes after it's made, and before it waits. It hands any state that's parked there to the coordinator, and then that thread no longer counts as running.
- A lane is given to one thread at a time. Once it's closed, that thread can't park there unless it's given the lane afresh. A lane only takes a state from the thread that last occupied it. Parking never overwrites a state, and a parked state comes out only once.

**Proved of polling**
- Given a pace, the formula for a new countdown picks the longest that fits in a quarter of the target. That's at least 1, and at most twice the last one and `max_countdown`.
- A countdown is only doubled without a check-in if twice its time fits in that quarter, and never past `max_countdown`.

**Proved of stretches**
- `unbroken` calls its function with the thread in a stretch. Whether that returns or fails, an inner stretch leaves the thread in the outer one, and the outermost leaves it in none.
- In a stretch, a poll or a breakpoint can't fail, and leaves the thread its state, unchanged. Neither takes the usual way to stop or to do actions, and a call never gets as far as giving up the state.
- Each poll in a stretch counts toward the next check-in, as others do.

**Checked at run time**
- A thread makes no call or request in a stretch. One that's made through `Outside` isn't caught, and may wait for itself.
- A state is never lent twice, and a thread that has collected its state is never treated as stalled.
- Both ports come from one coordinator, and a debugger's calls go to its own.
- A thread's calls, breakpoints and check-ins go to its own coordinator. That every one of them makes this check first is only tested.
- An action is only done on a thread's behalf when it's that action's turn with the state.

**Only tested**
- That a `Thread` waits for its state before it goes on, and does the actions that it's handed.
- The waiting and waking, and so that requesters never deadlock and that no thread is starved.
- That callers and requesters give their cores' other tasks a turn, and that a caller is told of a cancel.
- That an action is given up on time, and names exactly the threads that never do it.
- Noticing stalled threads in time, and so that no request waits out a neighbor's call.
- That a full stop waits for a visit or an action whose thread has panicked or been evicted.
- That an action finds every blocked or stopped thread, and that `ask_all` returns when the last answer is in and no sooner.
- That each thread gets its own state back, and uses the right lane. That includes all that a `StripedCoordinator` adds to a `Coordinator`.
- That a hold comes into force: it stops threads at their check-ins, closes their lanes and gives out no more.
- That no request waits for a hold, that hits keep their order, and that repeated hits starve nobody.
- That a `Thread` reports each poll in a step and stops when it's told to, which reason a step gives for its end, and that the debugger's timeouts undo the right things.
- That a stretch never yields the core, that its end is a poll unless it fails, that a step counts no poll inside, and that a check-in which came due inside happens at its end.
- Measuring the pace of the polls and setting each countdown by it, and so meeting the pause target, and what the reports say.
- Cleaning up after cancels, panics and limits.

So "no thread runs during a full stop or a hold", "each hit is reported exactly once" and "each action happens exactly once" are proved of the coordinator's side, and tested as a whole. "No requester finds a stretch half done" is proved of the thread and of the coordinator separately, and tested as a whole. It doesn't cover a stretch that fails, whose edits stay for requesters to find.

test/races.stet checks these rules with an independent witness, with both coordinators, in thousands of simulated orders and on real threads. The simulated races also cancel threads, and have threads and requesters panic. test/shared_cores.stet blocks real cores that threads share, and crowds them under streams of full stops, test/debugging.stet holds and steps threads on real cores, test/stretching.stet runs stretches on them, and test/taking_turns.stet has callers and requesters share them with threads. schedule.tests compares the bookkeeping with a plain version, and reports.tests compares reports with a plain count of who was waited for.
