// The debugger's holds, hits and steps. test/debugging.stet plays the same cases on real cores.

import sim

with Safepoints, Departures = Coordinator<Machine>.new()

// Returns the threads that take a step in the next 20 ms.
fn movers() -> List<Text> {
  before = thread_names().map(name => (name, steps_of(name)))
  pass(20ms)
  before.filter(((name, steps)) => steps_of(name) != steps).map(((name, _)) => name)
}

test "a hold keeps still the threads that run, return from calls and are born, for hours"
    with Safepoints, Departures = each_coordinator<Machine>() {
  has_lane = each(false, true)
  start = Clock.monotonic()
  beside(
    () => _ = tasks.all(
      () => endless_thread("ann"),
      () => endless_thread("bo"),
      () => thread_with_prelude("cy", (edit cy) => sleep_in_call(edit cy, 300ms, has_lane)),
      () => after(500ms, () => endless_thread("di")),
    ),
    () => Outside<Machine>.debug((edit debugger) => {
      report = after(100ms, () => debugger.hold())
      expect Clock.monotonic() - start <= 101ms and not report.missed_target
      expect report.slowest?.name == "ann" or report.slowest?.name == "bo"

      expect after(100ms, () => ask_to_add(0)) == [("ann", true), ("bo", true), ("cy", true)]
      before = all_steps()
      asked_at = after(3h, () => Clock.monotonic())
      expect ask_to_add(0) == [("ann", true), ("bo", true), ("cy", true), ("di", true)]
      expect all_steps() == before + [0] and steps_of("cy") == 0
      expect debugger.hold() == report and Clock.monotonic() == asked_at

      expect debugger.resume() == :resumed
      expect movers() == ["ann", "bo", "cy", "di"]
    }),
  )
}

test "no request waits for a hold, and a hold and a suspension outlast each other" {
  beside(
    () => _ = tasks.all(() => endless_thread("ann"), () => endless_thread("bo")),
    () => {
      pass(10ms)
      Outside<Machine>.debug((edit debugger) => {
        expect debugger.hold().pause == 1
        start = Clock.monotonic()
        Outside<Machine>.visit(id_of("ann"), (edit machine) => { machine.steps = 7 })
        expect "{add_to_all(100)}" == "pause 2 had no thread to wait for"
        Outside<Machine>.suspend(id_of("ann"), () => {})
        expect Clock.monotonic() == start and movers().is_empty() and steps_of("ann") == 107

        Outside<Machine>.suspend(id_of("ann"), () => {
          expect debugger.resume() == :resumed
          expect movers() == ["bo"]
        })

        expect movers() == ["ann", "bo"]
      })
    },
  )
}

test "a hold that's given up names the threads that hadn't stopped, and is undone" {
  start = Clock.monotonic()
  beside(
    () => _ = tasks.all(() => endless_thread("ann"), () => slow_thread("slow", 500ms)),
    () => {
      Outside<Machine>.debug((edit debugger) => {
        expect after(100ms, () => debugger.hold(100ms)) fails e
          and "{e}" == "a debugger's wait was given up. Not stopped: slow"

        expect Clock.monotonic() - start == 200ms
        before = steps_of("ann")
        expect after(10ms, () => steps_of("ann")) > before
        expect debugger.hold().slowest?.name == "slow" and Clock.monotonic() - start == 500ms
      })
    },
  )
}

test "a hold doesn't wait for a stalled thread, or name it" {
  start = Clock.monotonic()
  (_, neighbor) = tasks.all(
    () => Outside<Machine>.debug((edit debugger) => {
      _ = after(40ms, () => debugger.hold())
      expect after(160ms, () => debugger.resume()) == :resumed
      expect "{after(10ms, () => debugger.hold())}" == "pause 2 had no thread to wait for"
      expect Clock.monotonic() - start == 210ms
      pass(2s)
    }),
    () => share_core(),
  )

  expect neighbor == (0, 2210ms)
}

test "a second debugger is refused, and leaves the first one's hold alone" {
  beside(
    () => endless_thread("ann"),
    () => Outside<Machine>.debug((edit debugger) => {
      _ = after(10ms, () => debugger.hold())
      expect Outside<Machine>.debug(_ => {}) fails e and "{e}" == "another debugger is attached"
      expect movers().is_empty() and debugger.hold().pause == 1
    }),
  )
}

type Exit = returns | failure | cancel | panic

// Attaches a debugger that calls `session`, and then goes away.
fn debug_and_exit<E: Copy>(exit: Exit, session: concurrent fn(edit Debugger<Machine>) fails E) {
  sim.allow_panics(Int(exit == :panic))
  tasks.isolated(() => tasks.limit_waits(1s, () => Outside<Machine>.debug((edit debugger) => {
    session(edit debugger)
    match exit {
      :returns => {}
      :failure => fail CallFailed {}
      :cancel => pass(1h)
      :panic => panic("a bug")
    }
  }))) catch e {
    expect (e is tasks.StopReport(_)) == (exit == :panic)
  }
}

test "a hold ends however its debugger goes away" {
  exit = each(Exit.all)
  beside(
    () => _ = tasks.all(() => endless_thread("ann"), () => after(50ms, () => endless_thread("bo"))),
    () => {
      debug_and_exit(exit, (edit debugger) => {
        _ = after(10ms, () => debugger.hold())
        expect after(100ms, movers).is_empty()
      })

      expect movers() == ["ann", "bo"] and Outside<Machine>.debug(_ => 7) == 7
    },
  )
}

test "a canceled thread is evicted if it's held for 5 s" {
  time = each(1s, 6s)
  (_, outcome) = tasks.all(
    () => Outside<Machine>.debug((edit debugger) => {
      _ = after(1ms, () => debugger.hold())
      pass(time)
    }),
    () => tasks.limit_waits(10ms, () => "{finite_thread("bo", 100)}" catch e { "{e}" }),
  )

  expect outcome == "{if time == 1s { Interrupted.canceled } else { Interrupted.evicted }}"
}

// Runs a thread that counts up, and declares a breakpoint when its steps reach `count`.
fn break_at(name: Str, count: Int) {
  run_thread(name, Machine {}, (edit ann) => count_up(edit ann, (edit thread) => {
    if thread.state.steps == count { thread.breakpoint() }
  }))
}

test "a breakpoint does nothing without a debugger" {
  beside(
    () => break_at("ann", 5),
    () => {
      expect after(10ms, () => steps_of("ann")) > 5
      expect Outside<Machine>.debug((edit debugger) => debugger.wait(0s)) fails _
    },
  )
}

test "a hit holds the program while the debugger is busy" {
  has_lane = each(false, true)
  beside(
    () => _ = tasks.all(
      () => after(1ms, () => break_at("ann", 5)),
      () => endless_thread("bo"),
      () => thread_with_prelude("cy", (edit cy) => sleep_in_call(edit cy, 50ms, has_lane)),
    ),
    () => Outside<Machine>.debug((edit debugger) => {
      start = after(100ms, () => Clock.monotonic())
      expect steps_of("ann") == 5 and steps_of("bo") <= 7 and steps_of("cy") == 0

      hit = debugger.wait()
      expect hit.thread.name == "ann" and not hit.report.missed_target
      expect Clock.monotonic() == start and debugger.hold() == hit.report and movers().is_empty()
      expect debugger.resume() == :resumed and movers() == ["ann", "bo", "cy"]
    }),
  )
}

// Runs a thread that doesn't poll before its breakpoint, and then counts up.
fn break_after(name: Str, time: Duration) {
  thread_with_prelude(name, (edit thread) => after(time, () => thread.breakpoint()))
}

test "hits are reported once each, oldest first, and nothing moves before that" {
  start = Clock.monotonic()
  beside(
    () => _ = tasks.all(() => break_after("bo", 20ms), () => break_after("ann", 10ms)),
    () => Outside<Machine>.debug((edit debugger) => {
      first = debugger.wait()
      expect first.thread.name == "ann" and Clock.monotonic() - start == 20ms
      expect "{first.report}" == "pause 1 waited 10ms for bo, and missed its target"
      expect debugger.resume() == :hit_unreported and movers().is_empty()

      second = debugger.wait(0s)
      expect second.thread.name == "bo" and second.report == first.report
      expect debugger.resume() == :resumed and movers() == ["ann", "bo"]
      expect debugger.wait(50ms) fails DebugCanceled { stragglers: [] }
    }),
  )
}

test "a hit's hold stays when a wait or a hold is given up" {
  way = each("wait", "later hold", "earlier hold")
  start = Clock.monotonic()
  beside(
    () => _ = tasks.all(() => break_after("ann", 100ms), () => slow_thread("slow", 500ms)),
    () => Outside<Machine>.debug((edit debugger) => {
      expect after(0ms, () => match way {
        "wait" => after(100ms, () => debugger.wait(100ms).report)
        "later hold" => after(150ms, () => debugger.hold(50ms))
        else => after(50ms, () => debugger.hold(150ms))
      }) fails DebugCanceled { stragglers } and names_of(stragglers) == "slow"

      expect Clock.monotonic() - start == 200ms
      hit = debugger.wait()
      expect hit.thread.name == "ann" and hit.report.slowest?.name == "slow"
      expect Clock.monotonic() - start == 500ms and steps_of("ann") == 0
    }),
  )
}

test "a debugger that goes away drops its unreported hits" {
  exit = each(Exit.all)
  beside(
    () => _ = tasks.all(() => break_at("ann", 5), () => endless_thread("bo")),
    () => {
      debug_and_exit(exit, (edit debugger) => {
        expect after(10ms, () => debugger.resume()) == :hit_unreported
      })

      expect movers() == ["ann", "bo"]
      expect Outside<Machine>.debug((edit debugger) => debugger.wait(50ms)) fails DebugCanceled {
        stragglers: [],
      }
    },
  )
}

test "an evicted thread's hit is dropped, and the hold lasts until a resume" {
  way = each("cancel", "panic in a visit", "during a visit")
  sim.allow_panics(Int(way == "panic in a visit"))
  beside(
    () => _ = tasks.all(
      () => endless_thread("bo"),
      () => {
        limit = if way == "cancel" { 20ms } else { forever }
        tasks.limit_waits(limit, () => break_at("ann", 5)) catch _ {}
      },
    ),
    () => Outside<Machine>.debug((edit debugger) => {
      ann = after(10ms, () => id_of("ann"))
      match way {
        "cancel" => pass(6s)
        "panic in a visit" =>
          expect tasks.isolated(() => Outside<Machine>.visit(ann, _ => { panic("a bug") })) fails _
        else => Outside<Machine>.visit(ann, _ => {
          _ = Departures.detach(ann)
          expect not Safepoints<Machine>.has_hit()
        })
      }

      expect debugger.wait(50ms) fails DebugCanceled { stragglers: [] }
      expect movers().is_empty() and debugger.resume() == :resumed and movers() == ["bo"]
    }),
  )
}

test "an evicted thread can't go past a breakpoint" {
  run_thread("ann", Machine {}, (edit thread) => {
    id = thread.id
    expect thread.blocking(() => { _ = Departures.detach(id) }) fails :evicted
    expect thread.breakpoint() fails :evicted
  })
}

// Steps a thread, and returns the outcome with its count of steps afterward.
fn step_by(edit debugger: Debugger<Machine>, name: Str, polls: PollCount) -> (Size, StepEnd, Int) {
  step = debugger.step(id_of(name), polls)
  (step.polls, step.end, steps_of(name))
}

test "a step ends at exactly its last poll, whatever the polls cost, and moves nobody else" {
  cost: u32 = each(0, 1, 500, u32.max_value())
  beside(
    () => _ = tasks.all(
      () => endless_thread("bo"),
      () => after(5ms, () => {
        run_thread(
          "ann",
          Machine {},
          (edit thread) => while thread.state.steps < 5000 {
            thread.state.steps += 1
            if thread.state.steps == 1000 { thread.breakpoint() }
            thread.poll(cost)
          },
        )
      }),
    ),
    () => Outside<Machine>.debug((edit debugger) => {
      expect debugger.wait().thread.name == "ann" and steps_of("ann") == 1000
      bo = steps_of("bo")
      expect step_by(edit debugger, "ann", 1) == (1, :last_poll, 1000)
      expect step_by(edit debugger, "ann", 1) == (1, :last_poll, 1001)
      expect step_by(edit debugger, "ann", 1000) == (1000, :last_poll, 2001)
      expect movers().is_empty() and step_by(edit debugger, "bo", 1) == (1, :last_poll, bo + 1)
      expect debugger.resume() == :resumed and after(10ms, thread_names) == ["bo"]
    }),
  )
}

type Detour = breakpoint | end | call | request

// Runs ann, who makes her quick calls and declares a breakpoint at 5, and takes a detour at 15.
fn take_detour(detour: Detour, quick_calls: Int) {
  run_thread("ann", Machine {}, (edit ann) => count_up(edit ann, (edit thread) => {
    if thread.state.steps == 5 {
      make_quick_calls(edit thread, quick_calls)
      thread.breakpoint()
    }

    if thread.state.steps != 15 { return }
    match detour {
      :breakpoint => thread.breakpoint()
      :end => fail CallFailed {}
      :call => thread.blocking(() => pass(1s))
      :request => thread.suspend(id_of("bo"), () => pass(1s))
    }
  })) catch _ {}
}

test "a step ends early at a breakpoint, the thread's end, a call or a request"
    with Safepoints, Departures = each_coordinator<Machine>() {
  (detour, quick_calls) = (each(Detour.all), each(0, 300))
  beside(
    () => _ = tasks.all(() => endless_thread("bo"), () => take_detour(detour, quick_calls)),
    () => Outside<Machine>.debug((edit debugger) => {
      ann = debugger.wait().thread.id
      expect step_by(edit debugger, "ann", 6) == (6, :last_poll, 10)

      start = Clock.monotonic()
      step = debugger.step(ann, 100)
      expect step.polls == 4 and Clock.monotonic() - start == 5ms
      match detour {
        :breakpoint => {
          expect step.end == :breakpoint and steps_of("ann") == 15
          expect debugger.wait(50ms) fails DebugCanceled { stragglers: [] }
          expect debugger.resume() == :resumed
        }
        :end => {
          expect step.end == :thread_ended
          expect debugger.step(ann, 1) == Step { polls: 0, end: :thread_ended }
        }
        :call | :request => {
          expect step.end == :in_call and step_by(edit debugger, "ann", 1) == (0, :in_call, 15)
          expect after(2s, () => steps_of("ann")) == 15
          expect step_by(edit debugger, "ann", 2) == (2, :last_poll, 16)
        }
      }
    }),
  )
}

test "a step reports a hit that's still unreported, and leaves the others to a wait" {
  beside(
    () => _ = tasks.all(() => break_after("ann", 10ms), () => break_after("bo", 20ms)),
    () => Outside<Machine>.debug((edit debugger) => {
      expect after(50ms, () => step_by(edit debugger, "bo", 5)) == (0, :breakpoint, 0)
      expect step_by(edit debugger, "bo", 5) == (5, :last_poll, 5)
      expect debugger.resume() == :hit_unreported and debugger.wait().thread.name == "ann"
      expect steps_of("ann") == 0 and debugger.resume() == :resumed
    }),
  )
}

test "a suspension ends a step, at once or partway, and the thread is still held after it" {
  beside(
    () => endless_thread("ann"),
    () => Outside<Machine>.debug((edit debugger) => {
      _ = after(10ms, () => debugger.hold())
      ann = id_of("ann")
      Outside<Machine>.visit(ann, (edit machine) => { machine.steps = 7 })
      expect Outside<Machine>.suspend(ann, () => step_by(edit debugger, "ann", 3))
        == (0, :suspended, 7)

      expect movers().is_empty() and step_by(edit debugger, "ann", 3) == (3, :last_poll, 10)

      (step, _) =
        tasks.all(() => debugger.step(ann, 100), () => after(5ms, () => suspend_for("ann", 1s)))

      expect step.end == :suspended and 4 <= step.polls <= 6
      expect movers().is_empty() and steps_of("ann") == 10 + step.polls
    }),
  )
}

test "a step is exact while full stops and actions come back to back" {
  beside(
    () => endless_thread("ann"),
    () => Outside<Machine>.debug((edit debugger) => {
      _ = after(10ms, () => debugger.hold())
      before = steps_of("ann")
      outcome = tasks.cancel_when(
        () => step_by(edit debugger, "ann", 50),
        () => while not tasks.is_canceled() {
          _ = add_to_all(0) catch _ { return }
          expect (ask_to_add(0) catch _ { return }).size == 1
          pass(0s)
        },
      )

      expect outcome == (50, :last_poll, before + 50) and add_to_all(0).pause > 20
    }),
  )
}

test "a step is refused unless there's a hold and every thread has stopped" {
  beside(
    () => _ = tasks.all(() => break_after("ann", 100ms), () => slow_thread("slow", 500ms)),
    () => Outside<Machine>.debug((edit debugger) => {
      ann = after(1ms, () => id_of("ann"))
      expect debugger.hold(10ms) fails _
      expect debugger.step(ann, 1) fails e and "{e}" == "a step needs the program to be held"
      expect after(200ms, () => debugger.step(ann, 1)) fails :still_stopping
      expect debugger.wait().thread.id == ann and debugger.step(ann, 1).polls == 1
    }),
  )
}

// Her polls are quick until she has made 5,000, so her countdown is long when she slows down.
fn slow_down() {
  run_thread(
    "ann",
    Machine {},
    (edit thread) => while not tasks.is_canceled() {
      thread.state.steps += 1
      if thread.state.steps > 5000 { pass(100ms) }
      thread.poll()
    },
  )
}

test "a step that's given up names its thread, which stops at its next poll" {
  resumes = each(false, true)
  beside(
    () => after(1ms, slow_down),
    () => Outside<Machine>.debug((edit debugger) => {
      report = debugger.hold()
      ann = after(10ms, () => id_of("ann"))
      expect debugger.step(ann, 1_000_000, 250ms) fails DebugCanceled { stragglers }
        and names_of(stragglers) == "ann"

      expect debugger.step(ann, 1) fails :still_stopping
      if resumes {
        expect debugger.resume() == :resumed and after(1s, () => steps_of("ann")) > 5010
      } else {
        // It's an earlier hold, so it stays.
        expect debugger.hold(10ms) fails DebugCanceled(e) and names_of(e.stragglers) == "ann"
        expect debugger.hold() == report and after(1s, () => steps_of("ann")) == 5003
        expect step_by(edit debugger, "ann", 2) == (2, :last_poll, 5005)
      }
    }),
  )
}

test "a thread goes on if its debugger is canceled in the middle of a step" {
  beside(
    () => _ = tasks.all(() => endless_thread("ann"), () => endless_thread("bo")),
    () => {
      expect tasks.limit_waits(50ms, () => Outside<Machine>.debug((edit debugger) => {
        _ = after(10ms, () => debugger.hold())
        debugger.step(id_of("ann"), Int.max_value())
      })) fails DebugCanceled { .. }

      expect movers() == ["ann", "bo"]
    },
  )
}

test "a step waits for a stalled thread, and no other request does" {
  gives_up = each(false, true)
  start = Clock.monotonic()
  beside(
    () => with Safepoints, Core = FakeCore {} {
      _ = tasks.all(
        () => endless_thread("neighbor"),
        () => run_thread("caller", Machine {}, (edit thread) => {
          thread.blocking(() => after(100ms, () => block_core(1s)))
        }),
      )
    },
    () => Outside<Machine>.debug((edit debugger) => {
      _ = after(50ms, () => debugger.hold())
      pass(start + 200ms - Clock.monotonic())
      expect debugger.resume() == :resumed and after(10ms, () => debugger.hold()).slowest is none

      before = steps_of("neighbor")
      if gives_up {
        expect debugger.step(id_of("neighbor"), 5, 10ms) fails DebugCanceled { stragglers }
          and names_of(stragglers) == "neighbor"
      }

      (outcome, stopped_at) = tasks.all(
        () => step_by(edit debugger, "neighbor", 5),
        () => after(start + 500ms - Clock.monotonic(), () => {
          _ = add_to_all(0)
          Clock.monotonic() - start
        }),
      )

      expect outcome == (5, :last_poll, before + 5) and stopped_at == 500ms
      expect Clock.monotonic() - start == 1105ms
    }),
  )
}

// Runs ann, who declares a breakpoint before every poll.
fn break_always<E>(before_each: fn() fails E) {
  run_thread(
    "ann",
    Machine {},
    (edit thread) => while not tasks.is_canceled() {
      before_each()
      thread.state.steps += 1
      thread.breakpoint()
      thread.poll()
    },
  )
}

// Takes 60 hits, one for each of ann's steps. Every thread has to advance in each 20 of them.
fn resume_over_and_over(edit debugger: Debugger<Machine>, time_to_think: Duration) {
  for round in 0..3 {
    var before = List<Int>()
    for hit in 1..=20 {
      expect debugger.wait().thread.name == "ann" and steps_of("ann") == 20 * round + hit
      if hit == 1 { before = all_steps() }
      if hit == 20 {
        for i, steps in all_steps() { expect steps > before[i] }
      }

      pass(time_to_think)
      expect debugger.resume() == :resumed
    }
  }
}

// Each of her steps keeps the core for long enough that the others stall.
test "a breakpoint that's hit over and over doesn't starve the threads on its core" {
  (pace, time_to_think) = (each(0ms, 3ms), each(0ms, 10ms))
  beside(
    () => with Safepoints, Core = FakeCore {} {
      _ = tasks.all(
        () => after(1ms, () => break_always(() => if pace > 0s { block_core(pace) })),
        () => tasks.each_index(3, _ => endless_thread("bo")),
      )
    },
    () => Outside<Machine>.debug((edit debugger) => {
      resume_over_and_over(edit debugger, time_to_think)
    }),
  )
}

// Visits a thread for 23 ms at a time, with the next visit always in line.
fn visit_slowly(id: ThreadId) {
  while not tasks.is_canceled() and visit_for(id, 23ms, _ => {}) {}
}

test "a breakpoint that's hit over and over doesn't starve a thread that's visited at each resume" {
  beside(
    () => _ = tasks.all(
      () => after(5ms, () => break_always(() => {})),
      () => endless_thread("bo"),
      () => after(1ms, () => tasks.each_index(2, _ => visit_slowly(id_of("bo")))),
    ),
    () => Outside<Machine>.debug((edit debugger) => resume_over_and_over(edit debugger, 10ms)),
  )
}

test "a hold doesn't let a thread run that another request has already stopped" {
  beside(
    () => _ = tasks.all(() => endless_thread("ann"), () => slow_thread("slow", 500ms)),
    () => Outside<Machine>.debug((edit debugger) => {
      _ = tasks.all(
        () => after(50ms, () => debugger.hold()),
        () => after(10ms, () => {
          _ = Outside<Machine>.stop_all((edit stopped) => {
            for edit thread in stopped { thread.state.steps = 7 }
          })
        }),
      )

      expect movers().is_empty() and steps_of("ann") == 7
    }),
  )
}

// The neighbor is told that it may go on at 200 ms, and its core is free at 1,100 ms.
test "a thread that stalls after a hit stays still, and isn't waited for, if the debugger is busy" {
  busy_until = each(500ms, 2s)
  (_, _, neighbor) = tasks.all(
    () => Outside<Machine>.debug((edit debugger) => {
      _ = after(40ms, () => debugger.hold())
      expect after(160ms, () => debugger.resume()) == :resumed
      report = after(busy_until - 200ms, () => debugger.wait()).report
      expect "{report}" == "pause 2 waited 0.5ms for stalled threads"
      pass(3s - busy_until)
    }),
    () => after(50ms, () => run_thread("ann", Machine {}, (edit thread) => thread.breakpoint())),
    () => share_core(),
  )

  expect neighbor == (0, 3s)
}

// The thread is being visited when it's resumed, and the next hold follows at once.
test "a hold doesn't go on waiting for a resumed thread that's suspended, evicted or stalled" {
  way = each("suspended", "evicted", "stalled")
  (id, visit) = (attach_sleeper(), tasks.Notify.new())
  Outside<Machine>.debug((edit debugger) => {
    _ = debugger.hold()
    expect not try_return(id)
    expect try_visit(id, visit)
    expect debugger.resume() == :resumed

    (report, _) = tasks.all(
      () => debugger.hold(),
      () => after(100ms, () => match way {
        "suspended" => Outside<Machine>.suspend(id, () => {})
        "evicted" => _ = Departures.detach(id)
        else => release(id, :visit(visit))
      }),
    )

    expect report.slowest is none and report.time_for_requests == 100ms
    expect report.time_for_stalled == if way == "stalled" { 500us } else { 0s }
    expect not try_return(id)
  })
}

// She polls every 10 ns, so a whole countdown after the visit would add thousands to her count.
test "a thread that's resumed and held again during a visit takes exactly one step after it"
    with Safepoints, Departures = each_coordinator<Machine>() {
  start = Clock.monotonic()
  beside(
    () => run_thread(
      "ann",
      Machine {},
      (edit ann) => loop {
        pass(1ms)
        for _ in 0..100_000 {
          ann.state.steps += 1
          ann.poll()
        }
      },
    ),
    () => Outside<Machine>.debug((edit debugger) => {
      _ = after(20ms, () => debugger.hold())
      pass(start + 40ms - Clock.monotonic())
      (report, was_visited) = tasks.all(
        () => after(30ms, () => {
          expect debugger.resume() == :resumed
          debugger.hold()
        }),
        () => visit_for(id_of("ann"), 100ms, (edit machine) => { machine.steps = 0 }),
      )

      expect was_visited and Clock.monotonic() - start == 140ms and steps_of("ann") == 1
      expect report.time_to_stop == 70ms and report.time_for_requests == 70ms
    }),
  )
}

test "a wait closes the lanes itself, if the thread that hit has yet to"
    with Safepoints, Departures = each_coordinator<Machine>() {
  beside(
    () => _ = sleeping_thread("cy", 1h, has_lane: true),
    () => Outside<Machine>.debug((edit debugger) => {
      ann = after(1ms, attach_sleeper)
      expect try_return(ann)

      var state = Machine {}
      Safepoints<Machine>.stand_by(ann, true, edit state)
      expect lease_holders() == [id_of("cy")]
      expect debugger.wait(10ms).thread.id == ann
    }),
  )
}
