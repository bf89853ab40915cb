// A busy interpreter: three runners, 2,000 sleepers and 100,000 short threads, under a profiler,
// two requesters of full stops and a debugger. Time the whole program.
//
// Each requester has a core of its own. With the argument `together`, they all share one. With
// `striped`, the coordinator is a StripedCoordinator.

import cores
import random
import safepoints {
  Coordinator, Departures, NotStopped, Outside, Safepoints, State, StripedCoordinator, Thread,
}
import tasks

const runners = 3
const runner_steps = 1_000_000_000
const polls_per_call = 200
const sleepers = 2000
const short_threads = 100_000
const short_at_once = 4
const burst_steps = 1000

data Machine { hash: u64 = 1, samples: Int = 0 }

Machine is State {
  fn empty() -> Machine { Machine {} }

  fn perform(edit self, _action: ()) -> u64 {
    @samples += 1
    @hash
  }
}

// The sleepers and requesters go on until the runners and the short threads have all finished.
locked port Progress = Jobs { finish_one, is_done }

type Jobs { left: Int }

fn Jobs.finish_one(edit self) { @left -= 1 }

fn Jobs.is_done(self) -> Bool { @left == 0 }

fn take_steps(edit thread: Thread<Machine>, steps: Int) {
  for _ in 0..steps {
    thread.state.hash = (thread.state.hash ^ (thread.state.hash >> 29)) *% 0x9e37_79b9_7f4a_7c15
    thread.poll()
  }
}

fn run_runner(name: Str) {
  start = Clock.monotonic()
  safepoints.run_thread(name, Machine {}, (edit thread) => {
    take_steps(edit thread, runner_steps / 2)
    halfway = Clock.monotonic()
    for _ in 0..runner_steps / 2 / polls_per_call {
      take_steps(edit thread, polls_per_call)
      thread.blocking(() => {})
    }

    times = "{halfway - start} without calls, {Clock.monotonic() - halfway} with them"
    Console.print("{name}: {times}, hash {thread.state.hash % 1000}")
  })

  Progress.finish_one()
}

fn run_sleepers() {
  tasks.each_index(
    sleepers,
    i => safepoints.run_thread("sleeper {i}", Machine {}, (edit thread) => {
      nap = 90ms + 10us * i
      while not Progress.is_done() {
        _ = thread.blocking(() => tasks.sleep(nap))
        take_steps(edit thread, burst_steps)
      }
    }),
  )
}

fn run_short_threads() {
  start = Clock.monotonic()
  tasks.each_index(
    short_at_once,
    _ => for _ in 0..short_threads / short_at_once {
      safepoints.run_thread(
        "short",
        Machine {},
        (edit thread) => take_steps(edit thread, burst_steps),
      )
    },
  )

  Console.print("short threads: {Clock.monotonic() - start}")
  Progress.finish_one()
}

// Makes a request once in each period, and reports how long those took.
fn repeat<E>(label: Str, period: Duration, request: fn() fails E) {
  var times = List<Duration>(), due = Clock.monotonic()
  while not Progress.is_done() {
    due = max(due + period, Clock.monotonic())
    _ = tasks.sleep(due - Clock.monotonic())
    start = Clock.monotonic()
    request()
    times.push(Clock.monotonic() - start)
  }

  times.sort()
  spread = "median {times[times.size / 2]}, 90% {times[times.size * 9 / 10]}"
  Console.print("{label}: {times.size} times, {spread}")
}

fn profile() {
  var digest: u64 = 0
  repeat("actions", 10ms, () => {
    for reply in Outside<Machine>.ask_all(()) { digest ^= reply.answer }
  })

  Console.print("  digest {digest % 1000}")
}

fn stop_and_look() {
  var digest: u64 = 0, missed = 0
  repeat("full stops", 20ms, () => {
    report = Outside<Machine>.stop_all(stopped => {
      for thread in stopped { digest ^= thread.state.hash }
    })

    missed += Int(report.missed_target)
  })

  Console.print("  {missed} missed the target, digest {digest % 1000}")
}

// Half of its requests are for a runner, and the rest are for any thread that it has listed.
fn debug() {
  _ = tasks.sleep(10ms)
  threads = safepoints.threads<Machine>()
  running = threads.filter(thread => thread.name.starts_with("runner"))
  var rng = random.new(1)
  repeat("visits and suspensions", 10ms, () => {
    target = rng.choice(if rng.below(2) == 0 { running } else { threads }) else return
    {
      if rng.below(2) == 0 {
        _ = Outside<Machine>.visit(target.id, machine => machine.hash)
      } else {
        Outside<Machine>.suspend(target.id, () => {})
      }
    } catch NotStopped.no_such_thread {}
  })
}

fn make_requests(role: Int) {
  match role {
    0 => profile()
    1 => debug()
    else => stop_and_look()
  }
}

fn run_everything(are_together: Bool) {
  with Progress = Jobs { left: runners + 1 } {
    cores.each(if are_together { 6 } else { 9 }, core => match core {
      0..=2 => run_runner("runner {core}")
      3 => run_sleepers()
      4 => run_short_threads()
      else => if are_together {
        tasks.each_index(4, make_requests)
      } else {
        make_requests(core - 5)
      }
    })
  }
}

fn main() {
  are_together = Env.args().any(arg => arg == "together")
  start = Clock.monotonic()
  if Env.args().any(arg => arg == "striped") {
    with Safepoints, Departures = StripedCoordinator<Machine>.new() { run_everything(are_together) }
  } else {
    with Safepoints, Departures = Coordinator<Machine>.new() { run_everything(are_together) }
  }

  Console.print("in all: {Clock.monotonic() - start}")
}
