// Stretches. test/stretching.stet plays the same cases on real cores.

import sim

with Safepoints, Departures = Coordinator<Machine>.new()

// Runs one stretch over and over, and polls nowhere else.
fn mover(name: Str, has_breakpoint: Bool = false) {
  run_thread(
    name,
    Machine {},
    (edit outer) => while not tasks.is_canceled() {
      outer.unbroken((edit thread) => {
        thread.state.left += 1
        for _ in 0..5 { thread.poll() }
        pass(1ms)
        if has_breakpoint { thread.breakpoint() }
        for _ in 0..5 { thread.poll() }
        thread.state.right += 1
      })
    },
  )
}

fn numbers_of(name: Str) -> (Int, Int) {
  Outside<Machine>.visit(id_of(name), machine => (machine.left, machine.right))
}

test "no full stop, action, visit or hold finds a stretch half done"
    with Safepoints, Departures = each_coordinator<Machine>() {
  beside(
    () => _ = tasks.all(() => mover("ann"), () => mover("bo")),
    () => Outside<Machine>.debug(
      (edit debugger) => for round in 1..=1000 {
        report = after(1ms, () => Outside<Machine>.stop_all(stopped => {
          expect stopped.all(thread => thread.state.left == thread.state.right)
        }))

        replies = after(1ms, () => Outside<Machine>.ask_all(:compare))
        expect replies.map(reply => reply.answer) == [0, 0]
        (left, right) = after(1ms, () => numbers_of("ann"))
        expect left == right

        expect not report.missed_target and not after(1ms, () => debugger.hold()).missed_target
        expect ["ann", "bo"].map(numbers_of).all(held => held.0 == held.1 >= round)
        expect debugger.resume() == :resumed
      }
    ),
  )
}

test "requests and holds wait for a long stretch as for any running thread"
    with Safepoints, Departures = each_coordinator<Machine>() {
  has_lane = each(false, true)
  way = each("stop", "hold", "stop with timeout", "hold with timeout", "action")
  start = Clock.monotonic()
  beside(
    () => _ = tasks.all(
      () => thread_with_prelude("ann", (edit ann) => {
        if has_lane { get_lane(edit ann) }
        ann.unbroken((edit thread) => work(edit thread, 300))
      }),
      () => endless_thread("bo"),
    ),
    () => after(100ms, () => match way {
      "stop" | "hold" => {
        report = if way == "stop" {
          add_to_all(0)
        } else {
          Outside<Machine>.debug((edit debugger) => debugger.hold())
        }

        expect "{report}" == "pause 1 waited 200ms for ann, and missed its target"
        expect Clock.monotonic() - start == 300ms
      }
      "action" => {
        (replies, _) = tasks.all(
          () => Outside<Machine>.ask_all(:add(1000)),
          () => { expect after(50ms, () => steps_of("bo")) is 1149..=1151 },
        )

        expect Clock.monotonic() - start == 300ms and replies.all(reply => not reply.on_behalf)
        [bo, ann] = replies else panic("each thread replies once")
        expect bo.thread.name == "bo" and bo.answer <= 1101 and ann.answer == 1300
        expect after(10ms, () => steps_of("ann")) is 1309..=1311
      }
      else => {
        if way == "stop with timeout" {
          expect Outside<Machine>.stop_all(timeout: 100ms, _ => {}) fails e
            and names_of(e.stragglers) == "ann"
        } else {
          expect Outside<Machine>.debug(
            (edit debugger) => debugger.hold(100ms)
          ) fails DebugCanceled(e) and names_of(e.stragglers) == "ann"
        }

        expect Clock.monotonic() - start == 200ms and after(20ms, () => steps_of("bo")) >= 119
      }
    }),
  )
}

type Inner = returns | is_caught | leaves_outer

// The outer stretch lasts from 0 to 300 ms, and the inner one from 50 to 150 ms.
fn nest(edit ann: Thread<Machine>, inner: Inner) {
  ann.unbroken((edit outer) => {
    work(edit outer, 50)
    outer.state.left = outer.unbroken((edit thread) => {
      work(edit thread, 100)
      if inner != :returns { fail CallFailed {} }
      7
    }) catch CallFailed(e) {
      if inner == :leaves_outer { fail e }
      -1
    }

    work(edit outer, 150)
  })
}

// Returns when the visit began, and what the outer stretch had got from the inner one.
fn visit_in_nest(inner: Inner) -> (Duration, Int) {
  start = Clock.monotonic()
  var outcome = (0s, 0)
  beside(
    () => thread_with_prelude("ann", (edit ann) => nest(edit ann, inner) catch CallFailed(_) {}),
    () => after(100ms, () => Outside<Machine>.visit(id_of("ann"), machine => {
      outcome = (Clock.monotonic() - start, machine.left)
    })),
  )

  outcome
}

test "only the outermost stretch counts, and a failure that leaves it doesn't poll"
    with Safepoints, Departures = each_coordinator<Machine>() {
  (inner, due) = each(
    (Inner.returns, (300ms, 7)),
    (Inner.is_caught, (300ms, -1)),
    (Inner.leaves_outer, (151ms, 0)),
  )

  expect visit_in_nest(inner) == due
}

test "a poll between failing stretches checks in for the polls inside them" {
  beside(
    () => run_thread(
      "ann",
      Machine {},
      (edit ann) => while not tasks.is_canceled() {
        ann.unbroken((edit thread) => {
          for _ in 0..100_000 { thread.poll() }
          pass(10ms)
          fail CallFailed {}
        }) catch CallFailed(_) {}

        ann.poll(cost: 0)
      },
    ),
    () => { expect after(205ms, () => add_to_all(0)).time_to_stop == 5ms },
  )
}

test "a cancel is told at the end of a stretch, and leaves the thread its state"
    with Safepoints, Departures = each_coordinator<Machine>() {
  sim.set_max_delay(0ms)
  start = Clock.monotonic()
  run_thread("ann", Machine {}, (edit ann) => {
    expect tasks.limit_waits(100ms, () => ann.unbroken((edit thread) => {
      for _ in 0..300 {
        as_cleanup(() => pass(1ms))
        thread.poll()
        thread.state.steps += 1
      }
    })) fails :canceled

    expect Clock.monotonic() - start == 300ms and ann.state.steps == 300
  })
}

test "a canceled thread's 5 s run from the cancel, even during a stretch" {
  (time, is_held) = (each(1s, 6s), each(false, true))
  (_, outcome) = tasks.all(
    () => if is_held {
      after(1ms, () => Outside<Machine>.suspend(id_of("ann"), () => pass(1s)))
    },
    () => run_thread("ann", Machine {}, (edit ann) => {
      tasks.limit_waits(
        100ms,
        () => ann.unbroken(_ => tasks.uncanceled(1m, () => pass(time))),
      ) catch e {
        return "{e}"
      }

      "no failure"
    }),
  )

  due = if time == 6s and is_held { Interrupted.evicted } else { Interrupted.canceled }
  expect outcome == "{due}"
}

// Returns how deep it went. Each level is half done while those below it run.
fn descend(edit outer: Thread<Machine>, depth: Int) -> Int {
  if depth <= 0 { return after(10ms, () => 0) }

  outer.unbroken((edit thread) => {
    thread.state.left += 1
    below = descend(edit thread, depth - 1)
    thread.poll(cost: u32.max_value())
    thread.state.right += 1
    below + 1
  })
}

test "stretches nest as deeply as their function recurses" {
  expect tasks.all(
    () => run_thread("ann", Machine {}, (edit ann) => descend(edit ann, 300)),
    () => after(1ms, () => numbers_of("ann")),
  ) == (300, (300, 300))
}

// Polls every 10 ns. If `nests`, each poll is the end of a stretch.
fn poll_quickly(edit thread: Thread<Machine>, millis: Int, nests: Bool = false) {
  for _ in 0..millis {
    pass(1ms)
    for _ in 0..100_000 {
      if nests {
        thread.unbroken(_ => {})
      } else {
        thread.poll()
      }
    }
  }
}

test "a thread that turns from quick polls to long stretches stops at the end of the one it's in"
    with Safepoints, Departures = each_coordinator<Machine>() {
  nests = each(false, true)
  beside(
    () => run_thread("ann", Machine {}, (edit ann) => {
      poll_quickly(edit ann, 100)
      loop {
        ann.unbroken((edit thread) => poll_quickly(edit thread, 10, nests))
      }
    }),
    () => {
      expect after(105ms, () => add_to_all(0)).time_to_stop == 5ms
      expect after(25ms, () => add_to_all(0)).time_to_stop == 5ms
    },
  )
}

test "a cost of max_countdown covers a stretch of any length, whatever the pace was before" {
  max_countdown = each(1, 100, 16_384)
  quick_polls = each(0, 3, max_countdown / 3, 6 * max_countdown)
  with Safepoints, Departures = Coordinator<Machine>.new(Options { max_countdown }) {
    beside(
      () => run_thread("ann", Machine {}, (edit ann) => {
        for _ in 0..quick_polls { ann.poll() }
        loop {
          ann.unbroken((edit thread) => {
            thread.poll(cost: u32(max_countdown))
            pass(10ms)
          })
        }
      }),
      () => for _ in 0..3 { expect after(5ms, () => add_to_all(0)).time_to_stop == 5ms },
    )
  }
}

test "a stretch doesn't yield the core or read the clock, however costly its polls are" {
  with Clock, Ticks = FineClock {} {
    with Safepoints, Departures = Coordinator<Machine>.new() {
      run_thread("ann", Machine {}, (edit ann) => {
        reads = Ticks.count_reads()
        ann.unbroken((edit thread) => {
          for _ in 0..200_000 {
            Ticks.pass(1us)
            thread.poll(cost: u32.max_value())
          }

          expect Ticks.count_reads() == reads and Clock.monotonic() - thread.last_yield == 200ms
        })

        expect ann.last_yield == Clock.monotonic()
      })
    }
  }
}

test "an evicted thread can't begin a stretch" {
  run_thread("ann", Machine {}, (edit thread) => {
    id = thread.id
    expect thread.blocking(() => { _ = Departures.detach(id) }) fails :evicted
    expect thread.unbroken(_ => { panic("an evicted thread ran") }) fails :evicted
  })
}

test "a step counts a stretch as one poll, and a breakpoint inside one does nothing"
    with Safepoints, Departures = each_coordinator<Machine>() {
  has_breakpoint = each(false, true)
  beside(
    () => mover("ann", has_breakpoint),
    () => Outside<Machine>.debug((edit debugger) => {
      _ = after(9ms, () => debugger.hold())
      expect numbers_of("ann") == (10, 10)

      for (polls, number) in [(1, 11), (1000, 1011)] {
        expect debugger.step(id_of("ann"), polls) == Step { polls, end: :last_poll }
        expect numbers_of("ann") == (number, number)
      }

      expect debugger.wait(50ms) fails DebugCanceled { stragglers: [] }
      expect debugger.resume() == :resumed
      expect debugger.wait(50ms) fails DebugCanceled { stragglers: [] }
      expect numbers_of("ann").0 > 1060
    }),
  )
}

// Calls `session` with ann held at a breakpoint, from which she goes on to `next`.
fn debug_from_start<E>(
  next: concurrent fn(edit Thread<Machine>) fails Interrupted | CallFailed,
  session: fn(edit Debugger<Machine>, ThreadId) fails E,
) {
  beside(
    () => after(1ms, () => thread_with_prelude("ann", (edit ann) => {
      ann.breakpoint()
      next(edit ann) catch CallFailed(_) {}
    })),
    () => Outside<Machine>.debug((edit debugger) => {
      id = debugger.wait().thread.id
      session(edit debugger, id)
    }),
  )
}

test "a step counts neither an inner stretch nor one that fails" {
  (inner, steps) = each((Inner.returns, 300), (Inner.is_caught, 300), (Inner.leaves_outer, 151))
  debug_from_start(
    (edit ann) => nest(edit ann, inner),
    (edit debugger, ann) => {
      expect debugger.step(ann, 1) == Step { polls: 1, end: :last_poll }
        and steps_of("ann") == steps
      expect debugger.step(ann, 2).polls == 2 and steps_of("ann") == steps + 2
    },
  )
}

test "a step that's given up in a stretch stops its thread at the end of that" {
  debug_from_start(
    (edit ann) => nest(edit ann, :returns),
    (edit debugger, ann) => {
      expect debugger.step(ann, 100, 100ms) fails DebugCanceled(e)
        and names_of(e.stragglers) == "ann"

      _ = debugger.hold()
      expect after(1s, () => steps_of("ann")) == 300
    },
  )
}

test "a breakpoint is a hit again once a failure has ended the stretch" {
  debug_from_start(
    (edit ann) => nest(edit ann, :leaves_outer) catch CallFailed(_) { ann.breakpoint() },
    (edit debugger, ann) => {
      expect debugger.step(ann, 1) == Step { polls: 0, end: :breakpoint }
      expect steps_of("ann") == 150
    },
  )
}

// Makes a request, or else a call, in the middle of a stretch.
fn step_aside_in_stretch(request: Request?, has_lane: Bool) {
  run_thread("ann", Machine {}, (edit ann) => {
    if has_lane { get_lane(edit ann) }
    ann.unbroken((edit thread) => {
      thread.state.left += 1
      thread.unbroken(_ => pass(10ms))
      match request {
        some(made) => made.make_as(edit thread, id_of("bo"))
        none => thread.blocking(() => { panic("the call was made") })
      }

      thread.state.right += 1
    })
  })
}

test "a call or a request in a stretch is refused, and a waiting requester never sees its state"
    with Safepoints, Departures = each_coordinator<Machine>() {
  sim.allow_panics(1)
  request = if each(false, true) { each(Request.all) } else { none }
  has_lane = each(false, true)
  _ = tasks.all(
    () => expect_panic("in a stretch", () => step_aside_in_stretch(request, has_lane)),
    () => after(5ms, () => Outside<Machine>.stop_all(stopped => {
      expect stopped.map(thread => thread.name) == ["bo"]
    })),
    () => sleeping_thread("bo", 1s),
  )
}

test "a thread can block again after a stretch, even one that failed" {
  run_thread("ann", Machine {}, (edit thread) => {
    expect thread.unbroken(_ => 7) == 7 and thread.blocking(() => 8) == 8
    expect thread.unbroken(_ => { fail CallFailed {} }) fails CallFailed {}
    expect thread.blocking(() => 9) == 9
  })
}
