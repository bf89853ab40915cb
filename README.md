# safepoints

A coordinator that brings interpreter threads to safe stopping places, singly or all together, without waiting for those that are blocked in outside calls. Use it to inspect stacks or replace code in a language of your own.

A thread owns its interpreter state while it runs, and leaves it with the coordinator whenever it stops or blocks. Requesters borrow it from there, so they can't touch a state that's in use.

## Using it
Add it with `stet add PATH lang/safepoints`, and put `may use Clock, tasks` below its entry in package.stet.

```stet
import cores
import lang/safepoints { Departures, Outside, Safepoints, State, StripedCoordinator }
import tasks

data Machine { steps: Int = 0, is_halted: Bool = false }
type Question = count_steps

Machine is State {
  fn empty() -> Machine { Machine {} }
  fn perform(edit self, _question: Question) -> Int { @steps }
}

fn interpret(name: Str, naps: Bool) {
  safepoints.run_thread(name, Machine {}, (edit thread) => {
    while not thread.state.is_halted {
      thread.state.steps += 1
      if naps { _ = thread.blocking(() => tasks.sleep(1s)) }
      thread.poll()
    }
  })
}

fn supervise() {
  while tasks.sleep(10ms) is :woke and safepoints.threads<Machine>().size < 2 {}
  for reply in Outside<Machine>.ask_all(:count_steps) {
    Console.print("{reply.thread.name} has taken {reply.answer} steps")
  }

  report = Outside<Machine>.stop_all((edit stopped) => {
    for edit thread in stopped { thread.state.is_halted = true }
  })

  Console.print("{report}")  // Such as "pause 1 waited 0.04ms for runner"
}

fn main() {
  with Safepoints, Departures = StripedCoordinator<Machine>.new() {
    cores.each(3, core => match core {
      0 => supervise()
      1 => interpret("runner", false)
      else => interpret("napper", true)
    })
  }
}
```

Use a `StripedCoordinator` if your state and its answers can be copied, though it makes no extra copies. A `Coordinator` takes any state, such as one that holds a file. It's only slower when several cores make quick blocking calls at once, since those then share a lock.

demo/main.stet is a debugger for a tiny language: `stet build demo/main.stet -o tmp/demo && tmp/demo`.

| A thread calls | To |
|-|-|
| `run_thread(name, state, interpret)` | Be an interpreter thread for the length of `interpret`. It can have a core to itself, or be one task of many. |
| `thread.poll()` | Mark a safe place. `poll(cost: n)` counts as n polls, for a slow step. |
| `thread.blocking(call)` | Make a call that may block. Afterward it waits until it may run. |

| A requester calls | To |
|-|-|
| `stop_all(work)` | Stop everyone, and see or change all of their states. Requests that wait together take turns in one pause, unless they pass `:alone`. It returns a `Report`, which names the slowest thread. |
| `ask_all(action)` | Have each thread `perform` an action once, with no pause. The requester does it for those that are blocked or stopped. |
| `visit(id, work)` | Stop one thread, and see or change its state. |
| `suspend(id, meanwhile)` | Keep one thread stopped while `meanwhile` waits, or makes other requests. |

- **Interpreter code makes requests through its thread,** as in `thread.stop_all(…)`. Any other task uses `Outside<Machine>`. Interpreter code that used `Outside` would wait for itself.
- **`work` and `perform` can't wait,** and the compiler enforces that. So they can't deadlock by making another request.
- **To limit a request's wait,** pass it a `timeout`. A full stop that's given up names the threads that hadn't stopped.
- **Put other time limits inside `thread.blocking`.** One that's around any of a thread's calls counts as a cancel, and a canceled thread that's held for 5 s more loses its state.
- **Threads that share a core may make calls that block it,** as foreign calls and most calls on files do. A thread that's told that it may go on, and hasn't within half the pause target, is *stalled*. Requests treat it as blocked, and it loses nothing.
- **A requester whose own core is blocked can't go on,** and other requests may wait behind it.
- **Only the innermost coordinator can be used.** Under the `with` of another, starting a thread or making a request panics. For two languages that run at once, make one state with a case for each.
- **Have a thread load shared code inside `run_thread`.** What it copied earlier may have missed a replacement.
- **Inside `tasks.isolated` or a worker,** Stet copies a state each time that it changes hands, which is about once a millisecond even with no requests. Keep its large parts in a `Frozen` there. The same goes for the states that a requester there borrows, which count against its memory limit.

## Speed
`new(Options { pause_target: 1ms })` sets the target. A poll only counts down, and each thread tunes its count so that it checks in with the coordinator four times per target, or more often if its polls are very fast. A thread whose polls suddenly slow down can miss the target each time that they do, by up to `max_countdown` slow polls, so pass a `cost` or lower that option. So can one that isn't given a CPU. The report says when that happens.

A thread that keeps stalling is favored until it has run, so that a stream of requests can't starve it. Each request in the stream may then wait for it afresh, usually for half the target, and at least 0.5 ms. After slow visits, actions or suspensions, the wait can grow to twice as long as those held it, and it's also longer after a pause that woke thousands. A report gives its wait for stalled threads as `time_for_stalled`.

A thread whose blocking calls keep returning within 10 µs is given one of 64 *lanes*, where it parks its state without touching the rest of the bookkeeping. Requesters fetch it from there. Threads that find every lane taken go through the coordinator's main lock.

Actions slow down when thousands wait at once. Among 200, each takes about 0.25 µs for each target, and among 8,000 it takes 8.5 µs.

bench/main.stet measured these on four cores, with a target of 1 ms:

| What | Time |
|-|-|
| A poll | About 2.5 ns in an empty loop, and it adds under 1 ns to a step of 2 ns |
| Entering and leaving a quick blocking call | 10 to 20 ns. If three threads do nothing else, 65 ns, or 0.2 µs with a `Coordinator` |
| Stopping 3 running threads | A median of 0.04 to 0.17 ms, and under 0.3 ms 99% of the time |
| Stopping 150 running threads on 3 cores | A median of 0.3 ms, and under 2 ms 99% of the time |
| A whole full stop, or an action, with 10,000 blocked threads | A median of 0.2 ms, or 1.2 ms |

bench/busy.stet is a busy interpreter, with three runners of a billion steps, 2,000 sleepers, 100,000 short threads and 300 requests a second. The runners' steps alone take about 2.2 s. The whole of it takes 2.5 s, or 3.3 s with a `Coordinator`, and peaks at 7.2 MB, of which about 4.4 MB is what any program with that many tasks takes.

## What's proved and what's tested
The coordinator works in short steps, each under one lock, and its proofs hold for those steps in any order. They say that no step does the wrong thing. That threads and requesters take the right steps, and that every wait ends, is mostly only tested. A thread *counts as running* here while it's the holder of its own state.

**Proved of full stops**
- A full stop is in force exactly when the pause holds every thread's state. A request is lent the states only then, when no thread counts as running. It keeps its turn until it ends, whichever threads are born, return from calls or end, and whatever else is requested.
- No thread or visit is lent a state during a full stop, and a thread that's born during a pause has its state taken.
- A thread that has been given its state counts as running until that's put back, or the thread ends or is evicted, or it's passed over as stalled. Only one that's listed as woken is passed over, and that changes no action that it owes and ends no suspension or full stop. A check-in only lets it run on if no request is waiting for it.
- When requests are admitted to a pause, the first in the queue goes first, none is lost, every compatible one joins, and one that's `:alone` is alone. A shared request joins a shared pause that's still stopping.
- Whenever a request is queued there's a pause, and no pause outlasts its requests. A pause gets its report in the very step that stops the last thread.

**Proved of suspensions and turns**
- A suspension is only said to have begun when its thread doesn't count as running. That thread isn't given its state back until the suspension ends, whatever other suspensions do.
- A state that's given up goes to whoever has waited longest, apart from a suspended thread, and nobody else is left waiting for one that's free.

**Proved of actions**
- A request makes each thread owe the action once, apart from those that are already ending, and a thread that's born later doesn't owe it.
- A thread that checks in or ends is handed exactly the actions that it owes, and then owes none. A sleeper that the requester hands back has had its turn, and no other thread's is used up.
- Nothing else changes what a thread owes, unless the request is given up or the thread is removed.
- An action is marked to begin its search for sleepers in the very step that ends the last pause or search ahead of it.

**Proved of blocked threads and lanes**
- A pause takes the states of blocked threads at once, and takes none that's in use.
- A lane is only leased to a thread that no request is waiting for. The lease stays listed until that thread checks in, is removed or has its state put back.
- Each kind of requester closes its targets' listed lanes after it has made its request, and before it waits. It delivers any state that was parked there, and then that thread no longer counts as running.
- A lane has one lease at a time, and a closed lease stays closed. Parking never overwrites a state, and a parked state comes out once, for the lease that it was parked under.

**Proved of polling**
- At the pace that was last measured, a new countdown is the longest that fits in a quarter of the target, though it's at least 1, and at most twice the last one and `max_countdown`. One is only doubled without a check-in if twice its time fits in that quarter, and never past `max_countdown`.

**Checked at run time:** that a state is never lent twice, that a thread which has collected its state is never passed over, that both ports come from one coordinator, and that a requester only does an action for a sleeper whose turn with it has come.

**Only tested**
- That a `Thread` waits for its state before it goes on, and does the actions that it's handed.
- The waiting and waking, and so that requesters never deadlock and that no thread is starved.
- Noticing stalled threads in time, and so that no request waits out a neighbor's call.
- That a full stop waits for a visit or an action whose thread has panicked or been evicted.
- That a search finds every sleeper, and that `ask_all` returns when the last answer is in and no sooner.
- That each thread gets its own state back, and that each lease is sent to the right lane. That includes all that a `StripedCoordinator` adds to a `Coordinator`.
- Timing the polls, and so meeting the pause target, and what the reports say.
- Cleaning up after cancels, panics and limits.

So "no thread runs during a full stop" and "each action happens exactly once" are proved of the coordinator's side, and tested as a whole. test/races.stet checks them with an independent witness, with both coordinators, in thousands of simulated orders and on real threads. The simulated races also cancel threads, and have threads and requesters panic. test/shared_cores.stet blocks real cores that threads share, and crowds them under streams of full stops. schedule.tests compares the bookkeeping with a plain version.
