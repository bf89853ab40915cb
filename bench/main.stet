// Times polls, stretches, blocking calls, breakpoints and requests on real threads.

import cores
import safepoints { Coordinator, Departures, Outside, Safepoints, State, Thread }
import tasks

// `rounds` is how much work it does between two polls.
data Machine { hash: u64 = 1, rounds: Int = 1, is_done: Bool = false }

Machine is State {
  fn empty() -> Machine { Machine {} }

  fn perform(edit self, _action: ()) -> u64 { @hash }
}

inline fn Machine.step(edit self) { @hash = (@hash ^ (@hash >> 29)) *% 0x9e37_79b9_7f4a_7c15 }

fn time_each(
  label: Str,
  count: Int,
  edit thread: Thread<Machine>,
  f: fn(edit Thread<Machine>) fails safepoints.Interrupted,
) {
  start = Clock.monotonic()
  for _ in 0..count { f(edit thread) }
  nanos = F64((Clock.monotonic() - start).micros()) * 1000.0 / F64(count)

  // The hash is printed so that the work can't be optimized away.
  if Int(thread.id) == 1 {
    Console.print("  {label}: {nanos.to_fixed(2)} ns ({thread.state.hash % 10})")
  }
}

fn time_threads(count: Int) {
  Console.print("{count.with_noun("thread", "threads")}, with no requests")
  with Safepoints, Departures = Coordinator<Machine>.new() {
    cores.each(count, _ => safepoints.run_thread("worker", Machine {}, (edit worker) => {
      time_each("a step", 300_000_000, edit worker, (edit thread) => thread.state.step())
      time_each("a step and a poll", 300_000_000, edit worker, (edit thread) => {
        thread.state.step()
        thread.poll()
      })

      time_each("a poll", 300_000_000, edit worker, (edit thread) => thread.poll())
      time_each("a step in a stretch", 300_000_000, edit worker, (edit thread) => {
        thread.unbroken((edit inner) => inner.state.step())
      })

      time_each("a stretch with a poll in it", 300_000_000, edit worker, (edit thread) => {
        thread.unbroken((edit inner) => inner.poll())
      })

      worker.unbroken((edit inner) => {
        time_each(
          "a poll in a long stretch",
          300_000_000,
          edit inner,
          (edit thread) => thread.poll(),
        )
      })

      time_each(
        "a blocking call",
        1_000_000,
        edit worker,
        (edit thread) => thread.blocking(() => {}),
      )

      time_each("a breakpoint", 1_000_000, edit worker, (edit thread) => thread.breakpoint())
    }))
  }
}

fn spin(rounds: Int) {
  safepoints.run_thread("worker", Machine { rounds }, (edit thread) => {
    while not thread.state.is_done {
      for _ in 0..thread.state.rounds { thread.state.step() }
      thread.poll()
    }
  })
}

// Each sleeper is a task, and they all share one core.
fn sleep_until_done(sleepers: Int, done: tasks.Notify) {
  tasks.each_index(sleepers, _ => safepoints.run_thread("sleeper", Machine {}, (edit thread) => {
    _ = thread.blocking(() => done.wait())
  }))
}

fn print_spread<E>(label: Str, measure: fn() -> Duration fails E) {
  var times = List<Duration>()
  for _ in 0..500 {
    _ = tasks.sleep(1ms)
    times.push(measure())
  }

  times.sort()
  Console.print("  {label}: median {times[250]}, 99% {times[495]}, worst {times[499]}")
}

fn time_of<E>(f: fn() fails E) -> Duration {
  start = Clock.monotonic()
  f()
  Clock.monotonic() - start
}

fn time_requests(workers: Int, per_core: Int, rounds: Int, sleepers: Int) {
  Console.print(
    "{workers} x {per_core} running, with {rounds} steps per poll, and {sleepers} blocked"
  )
  done = tasks.Notify.new()
  with Safepoints, Departures = Coordinator<Machine>.new() {
    cores.each(workers + 2, core => match core {
      0 => {
        total = workers * per_core + sleepers
        while tasks.sleep(10ms) is :woke and safepoints.threads<Machine>().size < total {}
        print_spread("time to stop", () => Outside<Machine>.stop_all(_ => {}).time_to_stop)
        print_spread("a whole stop", () => time_of(() => {
          _ = Outside<Machine>.stop_all(_ => {})
        }))

        print_spread("an action", () => time_of(() => { _ = Outside<Machine>.ask_all(()) }))
        Outside<Machine>.debug(
          (edit debugger) => print_spread("a hold and a resume", () => time_of(() => {
            _ = debugger.hold()
            _ = debugger.resume()
          }))
        )

        _ = Outside<Machine>.stop_all((edit stopped) => {
          for edit thread in stopped { thread.state.is_done = true }
        })

        done.wake_all()
      }
      1 => sleep_until_done(sleepers, done)
      else => tasks.each_index(per_core, _ => spin(rounds))
    })
  }
}

fn main() {
  workers = max(cores.count() - 1, 1)
  for count in [1, workers] { time_threads(count) }
  for rounds in [1, 100, 10_000] { time_requests(workers, 1, rounds, 4) }
  time_requests(workers, 1, 100, 10_000)
  time_requests(workers, 50, 100, 4)
}
