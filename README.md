# safepoints

A coordinator that brings interpreter threads to safe stopping places, singly or all together, without waiting for those that are blocked in outside calls. Use it to inspect stacks or replace code in a language of your own.

A thread owns its interpreter state while it runs, and leaves it with the coordinator whenever it stops or blocks. Requesters borrow it from there, so they can't touch a state that's in use.

## Using it
Add it with `stet add PATH lang/safepoints`, and put `may use Clock, tasks` below its entry in package.stet.

```stet
import cores
import lang/safepoints { Departures, Outside, Safepoints, State, StripedCoordinator }
import tasks

data Machine { steps: Int = 0, is_halted: Bool = false }
type Question = count_steps

Machine is State {
  fn empty() -> Machine { Machine {} }
  fn perform(edit self, _question: Question) -> Int { @steps }
}

fn interpret(name: Str, naps: Bool) {
  safepoints.run_thread(name, Machine {}, (edit thread) => {
    while not thread.state.is_halted {
      thread.state.steps += 1
      if naps { _ = thread.blocking(() => tasks.sleep(1s)) }
      thread.poll()
    }
  })
}

fn supervise() {
  while tasks.sleep(10ms) is :woke and safepoints.threads<Machine>().size < 2 {}
  for reply in Outside<Machine>.ask_all(:count_steps) {
    Console.print("{reply.thread.name} has taken {reply.answer} steps")
  }

  report = Outside<Machine>.stop_all((edit stopped) => {
    for edit thread in stopped { thread.state.is_halted = true }
  })

  Console.print("{report}")  // Such as "pause 1 waited 0.04ms for runner"
}

fn main() {
  with Safepoints, Departures = StripedCoordinator<Machine>.new() {
    cores.each(3, core => match core {
      0 => supervise()
      1 => interpret("runner", false)
      else => interpret("napper", true)
    })
  }
}
```

Use a `StripedCoordinator` if your state and its answers can be copied, though it makes no extra copies. A `Coordinator` takes any state, such as one that holds a file. It's only slower when several cores make quick blocking calls at once, since those then share a lock.

demo/main.stet is a debugger for a tiny language: `stet build demo/main.stet -o tmp/demo && tmp/demo`.

| A thread calls | To |
|-|-|
| `run_thread(name, state, interpret)` | Be an interpreter thread for the length of `interpret`. It can have a core to itself, or be one task of many. |
| `thread.poll()` | Mark a safe place. `poll(cost: n)` counts as n polls, for a slow step. |
| `thread.blocking(call)` | Make a call that may block. Afterward it waits until it may run. |

| A requester calls | To |
|-|-|
| `stop_all(work)` | Stop everyone, and see or change all of their states. Requests that wait together take turns in one pause, unless they pass `:alone`. It returns a `Report`, which names the slowest thread. |
| `ask_all(action)` | Have each thread `perform` an action once, with no pause. The requester does it for those that are blocked or stopped. |
| `visit(id, work)` | Stop one thread, and see or change its state. |
| `suspend(id, meanwhile)` | Keep one thread stopped while `meanwhile` waits, or makes other requests. |

- **Interpreter code makes requests through its thread,** as in `thread.stop_all(…)`. Any other task uses `Outside<Machine>`. Interpreter code that used `Outside` would wait for itself.
- **`work` and `perform` can't wait,** and the compiler enforces that. So they can't deadlock by making another request.
- **To limit a request's wait,** put it in `tasks.limit_waits`. A full stop that's given up names the threads that hadn't stopped.
- **Have a thread load shared code inside `run_thread`.** What it copied earlier may have missed a replacement.
- **Inside `tasks.isolated` or a worker,** Stet copies a state each time that it changes hands, which is about once a millisecond even with no requests. Keep its large parts in a `Frozen` there.

## Speed
`new(Options { pause_target: 1ms })` sets the target. A poll only counts down, and each thread tunes its count so that it checks in with the coordinator four times per target, or more often if its polls are very fast. A thread whose polls suddenly slow down can miss the target once, and so can one that isn't given a CPU. The report says when that happens.

A thread whose blocking calls keep returning within 10 µs is given one of 64 *lanes*, where it parks its state without touching the rest of the bookkeeping. Requesters fetch it from there. Threads that find every lane taken go through the coordinator's main lock.

bench/main.stet measured these on four cores, with a target of 1 ms:

| What | Time |
|-|-|
| A poll | About 2.5 ns in an empty loop, and it adds under 1 ns to a step of 2 ns |
| Entering and leaving a quick blocking call | 10 to 20 ns. If three threads do nothing else, 65 ns, or 0.2 µs with a `Coordinator` |
| Stopping 3 running threads | A median of 0.04 to 0.17 ms, and under 0.3 ms 99% of the time |
| Stopping 150 running threads on 3 cores | A median of 0.3 ms, and under 2 ms 99% of the time |
| A whole full stop, or an action, with 10,000 blocked threads | A median of 0.2 ms, or 1.2 ms |

bench/busy.stet is a busy interpreter, with three runners of a billion steps, 2,000 sleepers, 100,000 short threads and 300 requests a second. The runners' steps alone take about 2.2 s. The whole of it takes 2.5 s, or 3.3 s with a `Coordinator`, and peaks at 7.2 MB, of which about 4.4 MB is what any program with that many tasks takes.

## What's proved and what's tested
These are proved of the coordinator's bookkeeping:
- A full stop is in force exactly when the pause holds every thread's state. Once it is, it stays in force until the pause ends, whichever threads are born, return from calls or end, and whatever else is requested.
- A pause takes the states of blocked threads at once, and takes none that's in use. A thread whose state is in a lane counts as running here, until a requester has fetched that.
- Closing a lane gives up the state that's parked under that lease, and no other can be parked under it afterward.
- A suspended thread isn't given its state back.
- A state that's given up goes to whoever has waited longest, apart from a suspended thread, and nobody else is left waiting for one that's free.
- When requests are admitted to a pause, the first in the queue goes first, none is lost, every compatible one joins, and one that's `:alone` is alone.
- At the pace that was last measured, a new countdown is the longest that fits in a quarter of the target, though it's at least 1, and at most twice the last one and `max_countdown`. One is only doubled without a check-in if twice its time fits in that quarter, and never past `max_countdown`.

The code that acts on that bookkeeping is only tested: the waiting and waking, moving the states, leasing lanes and fetching states from them, finding the sleepers for an action, timing the polls, the reports, and cleaning up after cancels and panics. So "no thread runs during a full stop", "each action happens exactly once" and "requesters never deadlock" are tested as a whole, and not proved. test/races.stet checks them with an independent witness, in thousands of simulated orders and on real threads. schedule.tests compares the bookkeeping with a plain version. That a state is never lent twice is also checked at run time.
