// The turns that callers and requesters give their cores' other tasks. test/taking_turns.stet plays
// such cases on real cores.

import sim

with Safepoints, Departures = Coordinator<Machine>.new()

test "a thread whose calls block its core lets the others run after each" {
  _ = tasks.all(
    () => run_thread(
      "caller",
      Machine {},
      (edit thread) => for _ in 0..20 {
        thread.poll()
        thread.blocking(() => Timer.block_core(50ms))
      },
    ),
    () => run_thread(
      "neighbor",
      Machine {},
      (edit thread) => for _ in 0..15 {
        left_at = Clock.monotonic()
        _ = thread.blocking(() => tasks.sleep(0s))
        expect Clock.monotonic() - left_at <= 100ms
      },
    ),
  )
}

// Runs bo, who keeps the core for a millisecond at a time, until he's canceled. Returns his waits
// for it.
fn waits_of_neighbor() -> List<Duration> {
  var waits = List<Duration>()
  run_thread(
    "bo",
    Machine {},
    (edit thread) => while not tasks.is_canceled() {
      Timer.block_core(1ms)
      left_at = Clock.monotonic()
      thread.poll(cost: u32.max_value()) catch _ {}
      waits.push(Clock.monotonic() - left_at)
    },
  )

  waits
}

// Runs reader on bo's core, and returns his waits.
fn waits_beside<E>(
  read: concurrent fn(edit Thread<Machine>) fails Interrupted | E,
) -> List<Duration> {
  sim.set_max_delay(0ms)
  tasks.cancel_when(waits_of_neighbor, () => run_thread("reader", Machine { steps: 7 }, read))
}

test "slow calls after a million polls neither freeze the core nor hide a cancel"
    with Safepoints, Departures = each_coordinator<Machine>() {
  start = Clock.monotonic()
  waits = waits_beside((edit reader) => {
    for _ in 0..1_000_000 { reader.poll() }
    expect tasks.cancel_when(
      () => call_and_poll(edit reader, 10ms, 600),
      () => pass(start + 1s - Clock.monotonic()),
    ) fails :canceled

    expect Clock.monotonic() - start <= 1020ms and reader.state.steps == 7
  })

  expect waits.max() is some(longest) and longest <= 12ms
}

test "slow calls after 50,000 quick ones are noticed within 17, and then one at a time"
    with Safepoints, Departures = each_coordinator<Machine>() {
  waits = waits_beside((edit reader) => {
    call_and_poll(edit reader, 0s, 50_000)
    start = Clock.monotonic()
    expect tasks.limit_waits(1s, () => call_and_poll(edit reader, 50ms, 120)) fails :canceled
    expect Clock.monotonic() - start <= 1060ms
  })

  long_waits = waits.filter(wait => wait >= 50ms)
  expect long_waits[0] <= 17 * 50ms and long_waits[1..].all(wait => wait < 100ms)
}

test "a neighbor never waits through two slow calls that have 1,000 quick ones between them"
    with Safepoints, Departures = each_coordinator<Machine>() {
  waits = waits_beside(
    (edit reader) => for _ in 0..20 {
      call_and_poll(edit reader, 0s, 1000)
      call_and_poll(edit reader, 50ms)
    }
  )

  expect waits.max() is some(longest) and longest < 100ms
}

// When a core's other task last had a turn, by the fine clock.
shared port Neighbor = LastTurn { take_turn, last_turn }

type LastTurn { time: MonotonicTime = MonotonicTime.distant_past() }

fn LastTurn.take_turn(edit self, now: MonotonicTime) { @time = now }

fn LastTurn.last_turn(self) -> MonotonicTime { @time }

// The neighbor is woken afresh for each turn, since the simulator now and then stretches a sleep of
// 0s to a millisecond, and he couldn't take a turn meanwhile.
const has_work = tasks.Notify.new()

fn take_turns() {
  while has_work.wait() is :woke { Neighbor.take_turn(Clock.monotonic()) }
}

table Length | time: Duration {
  brief      | 40us
  half       | 500us
  long       | 10ms
}

type Repeats = Int where 1 <= it <= 40

// A call that fails counts as much as one that returns.
type Deed =
  | compute(tens: u8)
  | quick_calls(tens: Repeats)
  | slow_calls(Length, Repeats)
  | mixed_calls(Length, Repeats)
  | failing_calls(Length, Repeats)

type Deeds = List<Deed> where it.size <= 6

// `late` counts the calls that have ended with the millisecond used up, since the last turn.
type Caller { polls: Bool, quick_in_a_row: Int = 0, may_be_late: Bool = false, late: Int = 0 }

// Makes a call, and checks that the neighbor has any turn that's due.
fn Caller.call(edit self, edit thread: Thread<Machine>, time: Duration, must_fail: Bool = false) {
  has_work.wake_all()
  turn = Neighbor.last_turn()
  is_used_up = Clock.monotonic() + time - turn >= 1ms
  thread.blocking(() => {
    Ticks.pass(time)
    if must_fail { fail CallFailed {} }
  }) catch CallFailed(_) {}

  was_told = @polls and is_told(edit thread)
  @quick_in_a_row = if time == 0s { @quick_in_a_row + 1 } else { 0 }
  if @quick_in_a_row >= 100 { @may_be_late = true }
  if not is_used_up { return }

  if Neighbor.last_turn() == turn {
    @late += 1
    expect @may_be_late and @late <= 16
  } else {
    expect was_told == (@polls and tasks.is_canceled())
    self = Caller { polls: @polls }
  }
}

// Polls, and returns whether that failed for a cancel.
fn is_told(edit thread: Thread<Machine>) -> Bool {
  thread.poll() catch Interrupted.canceled { return true }
  false
}

fn Caller.act(edit self, edit thread: Thread<Machine>, deed: Deed) {
  match deed {
    :compute(tens) => for _ in 0..10 * Int(tens) {
      has_work.wake_all()
      Ticks.pass(1us)
      _ = is_told(edit thread)
    }
    :quick_calls(tens) => for _ in 0..10 * tens { @call(edit thread, 0s) }
    :slow_calls(length, count) => for _ in 0..count { @call(edit thread, length.time) }
    :failing_calls(length, count) => for _ in 0..count { @call(edit thread, length.time, true) }
    :mixed_calls(length, count) => for _ in 0..count {
      @call(edit thread, 0s)
      @call(edit thread, length.time)
    }
  }
}

fn act_beside_neighbor(deeds: [Deed], canceled_deeds: [Deed], polls: Bool) {
  sim.set_max_delay(0ms)
  with Neighbor = LastTurn {} {
    tasks.cancel_when(
      () => run_thread("ann", Machine {}, (edit thread) => {
        var caller = Caller { polls }
        for _ in 0..50_000 { thread.poll() }
        for deed in deeds { caller.act(edit thread, deed) }
        tasks.limit_waits(0s, () => for deed in canceled_deeds { caller.act(edit thread, deed) })
      }),
      () => take_turns(),
    )
  }
}

test "a call that uses up the millisecond brings a turn and tells of a cancel, whatever came before" (
  deeds: Deeds,
  canceled_deeds: Deeds,
  polls: Bool,
) {
  with Clock, Ticks = FineClock {} {
    with Safepoints, Departures = Coordinator<Machine>.new() {
      act_beside_neighbor(deeds, canceled_deeds, polls)
    }
  }
}

test "a canceled thread's call brings a turn after it has computed for a long time" {
  with Clock, Ticks = FineClock {} {
    with Safepoints, Departures = Coordinator<Machine>.new() {
      canceled_deeds: List<Deed> = [:compute(246), :compute(246), :failing_calls(:long, 2)]
      act_beside_neighbor([:compute(79), :compute(246)], canceled_deeds, false)
    }
  }
}

// The simulator's clock doesn't count a request's own time, so the requesters below block the core
// for a millisecond with each.

test "back-to-back requests don't starve a thread on the requester's core"
    with Safepoints, Departures = each_coordinator<Machine>() {
  is_thread = each(false, true)
  request = if is_thread { Request.stop_all } else { each(Request.all) }
  waits = waits_beside((edit reader) => {
    bo = reader.blocking(() => after(1ms, () => id_of("bo")))
    if not is_thread {
      return reader.blocking(
        () => for _ in 0..300 {
          request.make(bo)
          Timer.block_core(1ms)
        }
      )
    }

    for _ in 0..1_000_000 { reader.poll() }
    for _ in 0..300 {
      _ = reader.stop_all(_ => Timer.block_core(1ms))
      reader.poll()
    }
  })

  expect waits.max() is some(longest) and longest <= 5ms
}

test "a debugger that repeats a step lets a call on its core return"
    with Safepoints, Departures = each_coordinator<Machine>() {
  start = Clock.monotonic()
  beside(
    () => thread_with_prelude("ann", (edit ann) => sleep_in_call(edit ann, 20ms)),
    () => Outside<Machine>.debug((edit debugger) => {
      _ = after(5ms, () => debugger.hold())
      while debugger.step(id_of("ann"), 1).end == :in_call {
        Timer.block_core(1ms)
        expect Clock.monotonic() - start <= 25ms
      }

      expect steps_of("ann") == 1 and Clock.monotonic() - start <= 25ms
    }),
  )
}

// A request is for a sleeper, or for a thread that has gone.
type Try = request(Request, is_gone: Bool) | hold | hold_and_resume | wait | step

fn make_try(edit debugger: Debugger<Machine>, attempt: Try, sleeper: ThreadId) {
  match attempt {
    :request(request, is_gone) => request.make(if is_gone { ThreadId(0) } else { sleeper }, 0s)
    :hold | :hold_and_resume => _ = debugger.hold(0s)
    :wait => _ = debugger.wait(0s)
    :step => _ = debugger.step(sleeper, 1, 0s)
  }

  if attempt is :hold_and_resume { _ = debugger.resume() }
}

test "any stream of requests and steps lets the core's other tasks run, even if they fail" (
  tries: [(Try, Bool)],
) {
  sim.set_max_delay(0ms)
  sleeper = attach_sleeper()
  with Neighbor = LastTurn { time: Clock.monotonic() } {
    tasks.cancel_when(
      () => Outside<Machine>.debug((edit debugger) => {
        for (attempt, is_canceled) in tries {
          has_work.wake_all()
          tasks.limit_waits(
            if is_canceled { 0s } else { forever },
            () => make_try(edit debugger, attempt, sleeper),
          ) catch _ {}

          expect Clock.monotonic() - Neighbor.last_turn() <= 1ms
          Timer.block_core(1ms)
        }
      }),
      () => take_turns(),
    )
  }
}
