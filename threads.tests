// These run by a clock that's exact.

import sim

with Safepoints, Departures = Coordinator<Machine>.new()

// Runs bo, who keeps the core for a millisecond at a time, until he's canceled. Returns his waits
// for it.
fn waits_of_neighbor() -> List<Duration> {
  var waits = List<Duration>()
  run_thread(
    "bo",
    Machine {},
    (edit thread) => while not tasks.is_canceled() {
      Timer.block_core(1ms)
      left_at = Clock.monotonic()
      thread.poll(cost: u32.max_value()) catch _ {}
      waits.push(Clock.monotonic() - left_at)
    },
  )

  waits
}

fn call_and_poll(edit thread: Thread<Machine>, time: Duration, count: Int = 1) {
  for _ in 0..count {
    thread.blocking(() => if time > 0s { Timer.block_core(time) })
    thread.poll()
  }
}

// Runs reader on bo's core, and returns his waits.
fn waits_beside<E>(
  read: concurrent fn(edit Thread<Machine>) fails Interrupted | E,
) -> List<Duration> {
  sim.set_max_delay(0ms)
  tasks.cancel_when(waits_of_neighbor, () => run_thread("reader", Machine { steps: 7 }, read))
}

test "slow calls after a million polls neither freeze the core nor hide a cancel"
    with Safepoints, Departures = each_coordinator<Machine>() {
  start = Clock.monotonic()
  waits = waits_beside((edit reader) => {
    for _ in 0..1_000_000 { reader.poll() }
    expect tasks.cancel_when(
      () => call_and_poll(edit reader, 10ms, 600),
      () => pass(start + 1s - Clock.monotonic()),
    ) fails :canceled

    expect Clock.monotonic() - start <= 1020ms and reader.state.steps == 7
  })

  expect waits.max() is some(longest) and longest <= 12ms
}

test "slow calls after 50,000 quick ones are noticed within 17, and then one at a time"
    with Safepoints, Departures = each_coordinator<Machine>() {
  waits = waits_beside((edit reader) => {
    call_and_poll(edit reader, 0s, 50_000)
    start = Clock.monotonic()
    expect tasks.limit_waits(1s, () => call_and_poll(edit reader, 50ms, 120)) fails :canceled
    expect Clock.monotonic() - start <= 1060ms
  })

  long_waits = waits.filter(wait => wait >= 50ms)
  expect long_waits[0] <= 17 * 50ms and long_waits[1..].all(wait => wait < 100ms)
}

test "a neighbor never waits through two slow calls that have 1,000 quick ones between them"
    with Safepoints, Departures = each_coordinator<Machine>() {
  waits = waits_beside(
    (edit reader) => for _ in 0..20 {
      call_and_poll(edit reader, 0s, 1000)
      call_and_poll(edit reader, 50ms)
    }
  )

  expect waits.max() is some(longest) and longest < 100ms
}

// When a core's other task last had a turn, by the fine clock.
shared port Neighbor = LastTurn { take_turn, last_turn }

type LastTurn { time: MonotonicTime = MonotonicTime.distant_past() }

fn LastTurn.take_turn(edit self, now: MonotonicTime) { @time = now }

fn LastTurn.last_turn(self) -> MonotonicTime { @time }

// The neighbor is woken afresh for each turn, since the simulator now and then stretches a sleep of
// 0s to a millisecond, and he couldn't take a turn meanwhile.
const has_work = tasks.Notify.new()

fn take_turns() {
  while has_work.wait() is :woke { Neighbor.take_turn(Clock.monotonic()) }
}

table Length | time: Duration {
  brief      | 40us
  half       | 500us
  long       | 10ms
}

type Repeats = Int where 1 <= it <= 40

// A call that fails counts as much as one that returns.
type Deed =
  | compute(tens: u8)
  | quick_calls(tens: Repeats)
  | slow_calls(Length, Repeats)
  | mixed_calls(Length, Repeats)
  | failing_calls(Length, Repeats)

type Deeds = List<Deed> where it.size <= 6

// `late` counts the calls that have ended with the millisecond used up, since the last turn.
type Caller { polls: Bool, quick_in_a_row: Int = 0, may_be_late: Bool = false, late: Int = 0 }

// Makes a call, and checks that the neighbor has any turn that's due.
fn Caller.call(edit self, edit thread: Thread<Machine>, time: Duration, must_fail: Bool = false) {
  has_work.wake_all()
  turn = Neighbor.last_turn()
  is_used_up = Clock.monotonic() + time - turn >= 1ms
  thread.blocking(() => {
    Ticks.pass(time)
    if must_fail { fail CallFailed {} }
  }) catch CallFailed(_) {}

  was_told = @polls and is_told(edit thread)
  @quick_in_a_row = if time == 0s { @quick_in_a_row + 1 } else { 0 }
  if @quick_in_a_row >= 100 { @may_be_late = true }
  if not is_used_up { return }

  if Neighbor.last_turn() == turn {
    @late += 1
    expect @may_be_late and @late <= 16
  } else {
    expect was_told == (@polls and tasks.is_canceled())
    self = Caller { polls: @polls }
  }
}

// Polls, and returns whether that failed for a cancel.
fn is_told(edit thread: Thread<Machine>) -> Bool {
  thread.poll() catch Interrupted.canceled { return true }
  false
}

fn Caller.act(edit self, edit thread: Thread<Machine>, deed: Deed) {
  match deed {
    :compute(tens) => for _ in 0..10 * Int(tens) {
      has_work.wake_all()
      Ticks.pass(1us)
      _ = is_told(edit thread)
    }
    :quick_calls(tens) => for _ in 0..10 * tens { @call(edit thread, 0s) }
    :slow_calls(length, count) => for _ in 0..count { @call(edit thread, length.time) }
    :failing_calls(length, count) => for _ in 0..count { @call(edit thread, length.time, true) }
    :mixed_calls(length, count) => for _ in 0..count {
      @call(edit thread, 0s)
      @call(edit thread, length.time)
    }
  }
}

fn act_beside_neighbor(deeds: [Deed], canceled_deeds: [Deed], polls: Bool) {
  sim.set_max_delay(0ms)
  with Neighbor = LastTurn {} {
    tasks.cancel_when(
      () => run_thread("ann", Machine {}, (edit thread) => {
        var caller = Caller { polls }
        for _ in 0..50_000 { thread.poll() }
        for deed in deeds { caller.act(edit thread, deed) }
        tasks.limit_waits(0s, () => for deed in canceled_deeds { caller.act(edit thread, deed) })
      }),
      () => take_turns(),
    )
  }
}

test "a call that uses up the millisecond brings a turn and tells of a cancel, whatever came before" (
  deeds: Deeds,
  canceled_deeds: Deeds,
  polls: Bool,
) {
  with Clock, Ticks = FineClock {} {
    with Safepoints, Departures = Coordinator<Machine>.new() {
      act_beside_neighbor(deeds, canceled_deeds, polls)
    }
  }
}

test "a canceled thread's call brings a turn after it has computed for a long time" {
  with Clock, Ticks = FineClock {} {
    with Safepoints, Departures = Coordinator<Machine>.new() {
      canceled_deeds: List<Deed> = [:compute(246), :compute(246), :failing_calls(:long, 2)]
      act_beside_neighbor([:compute(79), :compute(246)], canceled_deeds, false)
    }
  }
}

test "a thread that yields after a call leaves its lane for the others" {
  _ = tasks.all(
    () => after(1ms, () => {
      expect lease_holders().is_empty() and thread_names() == ["ann"]
    }),
    () => run_thread("ann", Machine {}, (edit thread) => {
      get_lane(edit thread)
      thread.blocking(() => Timer.block_core(10ms))
      work(edit thread, 1)
    }),
  )
}

// The simulator's clock doesn't count a request's own time, so the requesters below block the core
// for a millisecond with each.

test "back-to-back requests don't starve a thread on the requester's core"
    with Safepoints, Departures = each_coordinator<Machine>() {
  is_thread = each(false, true)
  request = if is_thread { Request.stop_all } else { each(Request.all) }
  waits = waits_beside((edit reader) => {
    bo = reader.blocking(() => after(1ms, () => id_of("bo")))
    if not is_thread {
      return reader.blocking(
        () => for _ in 0..300 {
          request.make(bo)
          Timer.block_core(1ms)
        }
      )
    }

    for _ in 0..1_000_000 { reader.poll() }
    for _ in 0..300 {
      _ = reader.stop_all(_ => Timer.block_core(1ms))
      reader.poll()
    }
  })

  expect waits.max() is some(longest) and longest <= 5ms
}

test "a debugger that repeats a step lets a call on its core return"
    with Safepoints, Departures = each_coordinator<Machine>() {
  start = Clock.monotonic()
  beside(
    () => thread_with_prelude("ann", (edit ann) => sleep_in_call(edit ann, 20ms)),
    () => Outside<Machine>.debug((edit debugger) => {
      _ = after(5ms, () => debugger.hold())
      while debugger.step(id_of("ann"), 1).end == :in_call {
        Timer.block_core(1ms)
        expect Clock.monotonic() - start <= 25ms
      }

      expect steps_of("ann") == 1 and Clock.monotonic() - start <= 25ms
    }),
  )
}

// A request is for a sleeper, or for a thread that has gone.
type Try = request(Request, is_gone: Bool) | hold | hold_and_resume | wait | step

fn make_try(edit debugger: Debugger<Machine>, attempt: Try, sleeper: ThreadId) {
  match attempt {
    :request(request, is_gone) => request.make(if is_gone { ThreadId(0) } else { sleeper }, 0s)
    :hold | :hold_and_resume => _ = debugger.hold(0s)
    :wait => _ = debugger.wait(0s)
    :step => _ = debugger.step(sleeper, 1, 0s)
  }

  if attempt is :hold_and_resume { _ = debugger.resume() }
}

test "any stream of requests and steps lets the core's other tasks run, even if they fail" (
  tries: [(Try, Bool)],
) {
  sim.set_max_delay(0ms)
  sleeper = attach_sleeper()
  with Neighbor = LastTurn { time: Clock.monotonic() } {
    tasks.cancel_when(
      () => Outside<Machine>.debug((edit debugger) => {
        for (attempt, is_canceled) in tries {
          has_work.wake_all()
          tasks.limit_waits(
            if is_canceled { 0s } else { forever },
            () => make_try(edit debugger, attempt, sleeper),
          ) catch _ {}

          expect Clock.monotonic() - Neighbor.last_turn() <= 1ms
          Timer.block_core(1ms)
        }
      }),
      () => take_turns(),
    )
  }
}

// Runs guest, the first thread of the nearest coordinator, who calls `use_host`. Meanwhile another
// task asks for an action and a full stop, which may only find her state.
fn run_guest<E>(use_host: fn() fails E) {
  _ = tasks.all(
    () => run_thread("guest", Machine { steps: 2 }, (edit guest) => {
      use_host()
      for _ in 0..10 { after(1ms, () => guest.poll()) }
    }),
    () => after(1ms, () => {
      expect Outside<Machine>.ask_all(:add(0)).map(reply => reply.answer) == [2]
      _ = Outside<Machine>.stop_all(stopped => {
        expect stopped.map(thread => thread.state.steps) == [2]
      })
    }),
  )
}

fn poll_or_call(edit host: Thread<Machine>, polls: Bool) {
  if polls {
    for _ in 0..100 { after(1ms, () => host.poll()) }
  } else {
    host.blocking(() => { panic("the call was made") })
  }
}

test "a thread that polls or makes a call under a second coordinator panics" {
  sim.allow_panics(1)
  polls = each(true, false)
  sim.set_max_delay(0ms)
  expect_panic(
    "its own coordinator",
    () => with Safepoints, Departures = Coordinator<Machine>.new() {
      run_thread("host", Machine { steps: 1 }, (edit host) => {
        with Safepoints, Departures = Coordinator<Machine>.new() {
          run_guest(() => poll_or_call(edit host, polls))
        }
      })
    },
  )
}

test "a thread works as usual once a second coordinator has gone" {
  run_thread("host", Machine { steps: 1 }, (edit host) => {
    get_lane(edit host)
    with Safepoints, Departures = Coordinator<Machine>.new() {
      run_guest(() => {})
    }

    with Safepoints, Departures = StripedCoordinator<Machine>.new() {
      run_guest(() => {})
    }

    work(edit host, 3)
    expect host.ask_all(:add(0)).map(reply => reply.answer) == [4]
  })
}

type Use = poll | stretch | call | breakpoint | request(Request)

fn make_use(edit thread: Thread<Machine>, use: Use) {
  match use {
    :poll => thread.poll(cost: u32.max_value())
    :stretch => thread.unbroken((edit inner) => inner.poll(cost: u32.max_value()))
    :call => thread.blocking(() => { panic("the call was made") })
    :breakpoint => thread.breakpoint()
    :request(request) => request.make_as(edit thread, ThreadId(1))
  }
}

// No request is waiting, and so any lanes are open. With the same calls, both have the same lease.
fn use_beside_guest(edit host: Thread<Machine>, use: Use, guests_calls: Int?) {
  if guests_calls is some(calls) {
    run_thread("guest", Machine { steps: 2 }, (edit guest) => {
      call_and_poll(edit guest, 0s, calls)
      make_use(edit host, use)
    })
  } else {
    make_use(edit host, use)
  }
}

// Each provision of one StripedCoordinator is a coordinator of its own.
type Inner = plain | striped | same_striped

fn host_a_guest(inner: Inner, use: Use, hosts_calls: Int, guests_calls: Int?) {
  outer = StripedCoordinator<Machine>.new()
  with Safepoints, Departures = outer {
    run_thread("host", Machine { steps: 1 }, (edit host) => {
      call_and_poll(edit host, 0s, hosts_calls)
      if inner == :plain {
        with Safepoints, Departures = Coordinator<Machine>.new() {
          use_beside_guest(edit host, use, guests_calls)
        }
      } else {
        second = if inner == :striped { StripedCoordinator<Machine>.new() } else { outer }
        with Safepoints, Departures = second { use_beside_guest(edit host, use, guests_calls) }
      }
    })
  }
}

test "every use of a thread under another coordinator panics, whichever has been making quick calls" {
  sim.allow_panics(1)
  use = each(Use.poll, :stretch, :call, :breakpoint, :request(each(Request.all)))
  (inner, hosts_calls, guests_calls) = (each(Inner.all), each(0, 5, 300), each(none, 0, 5, 300))
  sim.set_max_delay(0ms)
  expect_panic("its own coordinator", () => host_a_guest(inner, use, hosts_calls, guests_calls))
}

// Runs a thread, which calls `in_step` at the start of a step of 1,000.
fn run_in_step<E>(name: Str, in_step: fn(edit Thread<Machine>) fails Interrupted | E) {
  _ = tasks.all(
    () => after(1ms, () => run_thread(name, Machine {}, (edit thread) => {
      thread.breakpoint()
      expect thread.countdown.is_stepped
      in_step(edit thread)
    })),
    () => Outside<Machine>.debug((edit debugger) => {
      id = debugger.wait().thread.id
      debugger.step(id, 1000)
    }),
  )
}

// Both threads have the same id, so the second coordinator could count the poll as the guest's.
test "a poll in a step panics under a second coordinator, even if its own thread is in a step" {
  sim.allow_panics(1)
  (outer, inner) = (each_coordinator<Machine>(), each_coordinator<Machine>())
  expect_panic("its own coordinator", () => with Safepoints, Departures = outer {
    run_in_step("host", (edit host) => with Safepoints, Departures = inner {
      run_in_step("guest", _ => {
        host.poll(cost: 0)
        panic("the poll went unnoticed")
      })
    })
  })
}

// Has the host run inside another language's thread until 100 ms, and then make any use that comes
// `afterward`. For a breakpoint, a debugger is attached first.
fn host_another_language(
  outer: EitherCoordinator<Machine>,
  inner: EitherCoordinator<Hoard>,
  afterward: Use?,
) {
  start = Clock.monotonic()
  with Safepoints, Departures = outer {
    _ = tasks.all(
      () => run_thread("host", Machine { steps: 1 }, (edit host) => {
        with Safepoints, Departures = inner {
          run_thread("guest", Hoard { steps: 2 }, guest => {
            while Clock.monotonic() - start < 50ms { after(1ms, () => host.poll()) }
            sleep_in_call(edit host, 50ms)
            host.breakpoint()
            expect host.state.steps == 21 and guest.state.steps == 2

            if afterward == :breakpoint {
              expect Safepoints<Machine>.attach_debugger(tasks.Notify.new())
            }

            if afterward is some(use) { make_use(edit host, use) }
          })
        }
      }),
      () => tasks.map([20ms, 70ms], time => after(time, () => add_to_all(10))),
    )
  }
}

test "under another language's coordinator, polls and calls work, and requests and hits panic" {
  (outer, inner) = (each_coordinator<Machine>(), each_coordinator<Hoard>())
  if each<Use?>(none, :request(:stop_all), :breakpoint) is some(use) {
    sim.allow_panics(1)
    expect_panic("the same coordinator", () => host_another_language(outer, inner, use))
  } else {
    host_another_language(outer, inner, none)
  }
}

test "a StripedCoordinator starts afresh each time that it's provided" {
  coordinator = StripedCoordinator<Machine>.new()
  for _ in 0..2 {
    with Safepoints, Departures = coordinator {
      for number in 1..=2 {
        run_thread("ann", Machine {}, (edit thread) => {
          expect thread.id == ThreadId(number) and thread.stop_all(_ => {}).pause == number
        })
      }
    }
  }
}
