// Polls and check-ins. countdown.tests has the countdown by itself.

with Safepoints, Departures = Coordinator<Machine>.new()

test "a poll reports a cancel, and leaves the thread its state" {
  run_thread("ann", Machine {}, (edit thread) => {
    expect tasks.limit_waits(20ms, () => work(edit thread, 1000)) fails :canceled
    expect 0 < thread.state.steps < 1000
  })
}

test "most polls don't even read the clock" {
  run_thread("ann", Machine {}, (edit thread) => {
    for _ in 0..100_000 { thread.poll() }
  })

  expect Clock.monotonic.calls.size < 40
}

test "a check-in says to stop just if a pause, a visit or a suspension is waiting" {
  way = each("nothing", "stop", "visit", "suspend")
  (id, request) = (attach_sleeper(), tasks.Notify.new())
  expect try_return(id)
  match way {
    "stop" => request_stop(request)
    "visit" => expect not try_visit(id, request)
    "suspend" => Safepoints<Machine>.request_suspension(id, request)
    else => {}
  }

  duties = Safepoints<Machine>.check_in(id, true)
  expect duties.must_stop == (way != "nothing") and (duties.lease is none) == duties.must_stop
}

test "a thread that's slow to wake checks in at its first poll" {
  delay = each(0ms, 5ms)
  _ = tasks.all(
    () => after(1ms, () => {
      Outside<Machine>.suspend(id_of("ann"), () => after(1s, () => {}))
      Timer.block_core(delay)
    }),
    () => run_thread("ann", Machine {}, (edit thread) => {
      _ = thread.blocking(() => tasks.sleep(10ms))
      expect thread.countdown.cut == if delay > 0ms { :late } else { none }
    }),
  )
}

const short_target = Options { pause_target: 200us }

fn run_for<S: State>(edit thread: Thread<S>, polls: Int, pace: Duration = 1us) {
  for _ in 0..polls {
    Ticks.pass(pace)
    thread.poll()
  }
}

// Returns how many polls it takes to use up the countdown.
fn run_to_check_in<S: State>(edit thread: Thread<S>) -> Int {
  reads = Ticks.count_reads()
  var polls = 0
  while Ticks.count_reads() == reads {
    run_for(edit thread, 1)
    polls += 1
  }

  polls
}

// The thread makes the request itself, since no other task runs until it steps aside.
fn time_to_stop(pace: Duration, polls_before: Int, has_lane: Bool) -> Duration {
  request = tasks.Notify.new()
  (report, _) = tasks.all(
    () => {
      stopped =
        wait_for(request, () => Safepoints<Machine>.borrow_all(request)) else panic("canceled")
      report = Safepoints<Machine>.return_all(stopped)
      Departures.end_stop(request)
      report
    },
    () => run_thread("ann", Machine {}, (edit thread) => {
      if has_lane { get_lane(edit thread) }
      run_for(edit thread, polls_before, pace)
      request_stop(request)
      close_lanes<Machine>()
      run_for(edit thread, 2000, pace)
    }),
  )

  report.time_to_stop
}

test "a thread that polls steadily stops within half of a short target" {
  with Clock, Ticks = FineClock {} {
    with Safepoints, Departures = Coordinator<Machine>.new(short_target) {
      expect time_to_stop(each(1us, 7us, 60us), each(0, 1, 75, 1001, 2345), each(false, true))
        <= 100us
    }
  }
}

test "a thread that's left alone checks in four times per target, and yields once a millisecond" {
  with Clock, Ticks = FineClock {} {
    with Safepoints, Departures = Coordinator<Machine>.new(short_target) {
      run_thread("ann", Machine {}, (edit thread) => {
        run_for(edit thread, 5000)
        _ = run_to_check_in(edit thread)

        var yields = Set<MonotonicTime>()
        reads = Ticks.count_reads()
        for _ in 0..200 {
          expect run_to_check_in(edit thread) == 50
          yields.add(thread.last_yield)
        }

        expect yields.size == 11 and Ticks.count_reads() - reads <= 240
      })
    }
  }
}

test "time that a thread spends blocked or held doesn't shorten its countdown" {
  (is_held, quick_calls) = (each(false, true), each(0, 300))
  with Clock, Ticks = FineClock {} {
    with Safepoints, Departures = Coordinator<Machine>.new(short_target) {
      request = tasks.Notify.new()
      _ = tasks.all(
        () => run_thread("ann", Machine {}, (edit thread) => {
          make_quick_calls(edit thread, quick_calls)
          run_for(edit thread, 400)
          _ = run_to_check_in(edit thread)

          id = thread.id
          thread.blocking(() => if is_held {
            Safepoints<Machine>.request_suspension(id, request)
            close_lanes<Machine>()
          } else {
            Ticks.pass(300us)
          })

          expect List.filled_by(3, _ => run_to_check_in(edit thread)) == [50, 50, 50]
        }),
        () => if is_held {
          after(1ms, () => Ticks.pass(300us))
          Departures.end_suspension(ThreadId(1), request)
        },
      )
    }
  }
}

data Dawdler {}

Dawdler is State {
  fn empty() -> Dawdler { Dawdler {} }

  fn perform(edit self, time: Duration) -> () { Ticks.pass(time) }
}

test "a running thread does an action at its next check-in, which doesn't shorten its countdown" {
  with Clock, Ticks = FineClock {} {
    with Safepoints, Departures = Coordinator<Dawdler>.new(short_target) {
      run_thread("ann", Dawdler {}, (edit thread) => {
        run_for(edit thread, 400)
        request = tasks.Notify.new()
        expect Safepoints<Dawdler>.request_action(request, 300us) == 1
        expect wakes(request, () => _ = run_to_check_in(edit thread))
        expect List.filled_by(2, _ => run_to_check_in(edit thread)) == [50, 50]
      })
    }
  }
}
