// Has threads run stretches on real cores, with both coordinators. The machine's delays make the
// times loose, and stretches.tests has the exact ones. What requesters find is exact here too.

import cores
import safepoints {
  Coordinator, DebugCanceled, Departures, Interrupted, Outside, Report, Safepoints, State,
  StripedCoordinator, Thread,
}
import tasks
import ./helpers { ensure, id_of, pass }

// A wait may be longer than it should by this much, which is well short of a long stretch.
const leeway = 300ms
const long_stretch = 1s

data Machine { left: Int = 0, right: Int = 0, actions: Int = 0, is_done: Bool = false }

Machine is State {
  fn empty() -> Machine { Machine { left: -1 } }

  fn perform(edit self, _action: ()) -> Machine {
    @actions += 1
    self
  }
}

fn ensure_whole(machine: Machine) {
  ensure(machine.left == machine.right, "{machine} isn't half done")
}

fn count_of(name: Str) -> Int {
  Outside<Machine>.visit(id_of<Machine>(name), machine => {
    ensure_whole(machine)
    machine.left
  })
}

fn stop_and_look() -> Report {
  Outside<Machine>.stop_all(stopped => for thread in stopped { ensure_whole(thread.state) })
}

fn ensure_advances(name: Str) {
  (start, before) = (Clock.monotonic(), count_of(name))
  while count_of(name) == before { ensure(Clock.monotonic() - start < 1s, "{name} advances") }
}

// Runs one stretch, which calls `between` while it's half done.
fn update<E>(edit outer: Thread<Machine>, between: fn(edit Thread<Machine>) fails Interrupted | E) {
  outer.unbroken((edit thread) => {
    thread.state.left += 1
    between(edit thread)
    thread.state.right += 1
  })
}

// Runs a thread that's a mover after `first`, and has a breakpoint in every stretch.
fn mover_after<E>(name: Str, first: fn(edit Thread<Machine>) fails Interrupted | E) {
  safepoints.run_thread(name, Machine {}, (edit outer) => {
    first(edit outer)
    while not outer.state.is_done {
      update(edit outer, (edit thread) => {
        for _ in 0..10 { thread.poll() }
        thread.breakpoint()
      })
    }
  })
}

fn mover(name: Str) {
  mover_after(name, _ => {})
}

fn poll_for(edit thread: Thread<Machine>, time: Duration) {
  end = Clock.monotonic() + time
  while Clock.monotonic() < end {
    for _ in 0..1000 { thread.poll() }
  }
}

// Runs `threads` on their cores, and `requests` on one of its own, and ends them after that.
fn play<E: Copy>(
  core_count: Int,
  threads: concurrent fn(Int) fails E,
  requests: concurrent fn() fails E,
) {
  cores.each(core_count + 1, core => if core < core_count {
    threads(core)
  } else {
    requests()
    _ = Outside<Machine>.stop_all((edit stopped) => {
      for edit thread in stopped { thread.state.is_done = true }
    })
  })
}

fn check_waits(label: Str, take waits: List<Duration>, due: Duration) {
  waits.sort()
  longest = waits[waits.size - 1]
  Console.print("  {label}: median {waits[waits.size / 2]}, longest {longest}")
  ensure(longest <= due + leeway, "each pause waits for about {due} at most")
}

fn look_at_movers() {
  _ = (id_of<Machine>("ann"), id_of<Machine>("bo"))
  Outside<Machine>.debug((edit debugger) => {
    var waits = List<Duration>()
    for round in 1..=1000 {
      report = stop_and_look()
      for reply in Outside<Machine>.ask_all(()) {
        ensure_whole(reply.answer)
        ensure(reply.answer.actions == round, "each action happens once")
      }

      for name in ["ann", "bo"] { ensure_advances(name) }
      waits.extend([report.time_to_stop, debugger.hold().time_to_stop])
      _ = (count_of("ann"), count_of("bo"))
      ensure(debugger.resume() == :resumed, "there's no hit")
    }

    check_waits("1,000 full stops and holds each", waits, 1ms)
  })
}

fn step_mover() {
  ann = id_of<Machine>("ann")
  Outside<Machine>.debug((edit debugger) => {
    ensure_advances("ann")
    _ = debugger.hold()
    for polls in [1, 1000, 1_000_000] {
      before = count_of("ann")
      step = debugger.step(ann, polls)
      ensure(step.polls == polls and count_of("ann") == before + polls, "a stretch is one poll")
    }

    _ = debugger.wait(50ms) catch DebugCanceled(_) { return }
    ensure(false, "there's no hit")
  })
}

// The first request is given up within ann's stretch, and the others wait for its end.
fn wait_for_long_stretch() {
  _ = (id_of<Machine>("ann"), id_of<Machine>("bo"))
  _ = Outside<Machine>.stop_all(timeout: leeway, _ => ensure(false, "it's given up")) catch e {
    ensure(e.stragglers.map(thread => thread.name) == ["ann"], "only ann is named")
  }

  ensure_advances("bo")
  (replies, count, report) =
    tasks.all(() => Outside<Machine>.ask_all(()), () => count_of("ann"), () => stop_and_look())

  Console.print("  {report}")
  ensure(report.slowest?.name == "ann" and report.missed_target, "ann is the slowest")
  ensure(report.time_to_stop <= long_stretch and count == 1, "she stops as the stretch ends")
  hers = replies.first_where(reply => reply.thread.name == "ann") else panic("ann replies")
  ensure(not hers.on_behalf, "she does the action herself")
  ensure(hers.answer == Machine { left: 1, right: 1, actions: 1 }, "she does it at the end")
}

data UpdateFailed {}

// Its polls are in an inner stretch, which fails.
fn run_long_stretch(edit ann: Thread<Machine>) {
  update(edit ann, (edit outer) => {
    outer.unbroken((edit thread) => {
      poll_for(edit thread, long_stretch / 2)
      fail UpdateFailed {}
    }) catch UpdateFailed(_) {}

    poll_for(edit outer, long_stretch / 2)
  })
}

fn cancel_in_stretch() {
  safepoints.run_thread("ann", Machine {}, (edit ann) => {
    tasks.limit_waits(
      10ms,
      () => update(edit ann, (edit thread) => poll_for(edit thread, 50ms)),
    ) catch Interrupted.canceled {
      return ensure(ann.state == Machine { left: 1, right: 1 }, "the stretch ran to its end")
    }

    ensure(false, "she's told of the cancel")
  })
}

fn turn_to_long_stretches() {
  play(
    1,
    _ => safepoints.run_thread("ann", Machine {}, (edit ann) => {
      poll_for(edit ann, 100ms)
      while not ann.state.is_done {
        update(edit ann, (edit thread) => poll_for(edit thread, 10ms))
      }
    }),
    () => {
      pass(80ms)
      waits = List.filled_by(10, _ => {
        pass(25ms)
        stop_and_look().time_to_stop
      })

      check_waits("stretches of 10 ms", waits, 11ms)
    },
  )
}

fn play_all() {
  play(2, core => mover(["ann", "bo"][core]), () => look_at_movers())
  play(1, _ => _ = tasks.all(() => mover("ann"), () => mover("bo")), () => look_at_movers())
  play(1, _ => mover("ann"), () => step_mover())
  play(
    2,
    core => if core == 0 { mover_after("ann", run_long_stretch) } else { mover("bo") },
    () => wait_for_long_stretch(),
  )

  cancel_in_stretch()
  turn_to_long_stretches()
}

fn main() {
  with Safepoints, Departures = Coordinator<Machine>.new() { play_all() }
  with Safepoints, Departures = StripedCoordinator<Machine>.new() { play_all() }
}
