// These run by a clock that's exact.

import sim

with Safepoints, Departures = Coordinator<Machine>.new()

// Runs bo, who keeps the core for a millisecond at a time, until he's canceled. Returns his waits
// for it.
fn waits_of_neighbor() -> List<Duration> {
  var waits = List<Duration>()
  run_thread(
    "bo",
    Machine {},
    (edit thread) => while not tasks.is_canceled() {
      Timer.block_core(1ms)
      left_at = Clock.monotonic()
      thread.poll(cost: u32.max_value()) catch _ {}
      waits.push(Clock.monotonic() - left_at)
    },
  )

  waits
}

fn call_and_poll(edit thread: Thread<Machine>, time: Duration, count: Int = 1) {
  for _ in 0..count {
    thread.blocking(() => if time > 0s { Timer.block_core(time) })
    thread.poll()
  }
}

// Runs reader on bo's core, and returns his waits.
fn waits_beside<E>(
  read: concurrent fn(edit Thread<Machine>) fails Interrupted | E,
) -> List<Duration> {
  sim.set_max_delay(0ms)
  tasks.cancel_when(waits_of_neighbor, () => run_thread("reader", Machine { steps: 7 }, read))
}

fn compute_and_then_call() {
  start = Clock.monotonic()
  waits = waits_beside((edit reader) => {
    for _ in 0..1_000_000 { reader.poll() }
    expect tasks.cancel_when(
      () => call_and_poll(edit reader, 10ms, 600),
      () => pass(start + 1s - Clock.monotonic()),
    ) fails :canceled

    expect Clock.monotonic() - start <= 1020ms and reader.state.steps == 7
  })

  expect waits.max() is some(longest) and longest <= 12ms
}

test "slow calls after a million polls neither freeze the core nor hide a cancel" {
  with Safepoints, Departures = Coordinator<Machine>.new() { compute_and_then_call() }
  with Safepoints, Departures = StripedCoordinator<Machine>.new() { compute_and_then_call() }
}

fn turn_to_slow_calls() {
  waits = waits_beside((edit reader) => {
    call_and_poll(edit reader, 0s, 50_000)
    start = Clock.monotonic()
    expect tasks.limit_waits(1s, () => call_and_poll(edit reader, 50ms, 120)) fails :canceled
    expect Clock.monotonic() - start <= 1060ms
  })

  long_waits = waits.filter(wait => wait >= 50ms)
  expect long_waits[0] <= 17 * 50ms and long_waits[1..].all(wait => wait < 100ms)
}

test "slow calls after 50,000 quick ones are noticed within 17, and then one at a time" {
  with Safepoints, Departures = Coordinator<Machine>.new() { turn_to_slow_calls() }
  with Safepoints, Departures = StripedCoordinator<Machine>.new() { turn_to_slow_calls() }
}

fn mix_quick_and_slow_calls() {
  waits = waits_beside(
    (edit reader) => for _ in 0..20 {
      call_and_poll(edit reader, 0s, 1000)
      call_and_poll(edit reader, 50ms)
    }
  )

  expect waits.max() is some(longest) and longest < 100ms
}

test "a neighbor never waits through two slow calls that have 1,000 quick ones between them" {
  with Safepoints, Departures = Coordinator<Machine>.new() { mix_quick_and_slow_calls() }
  with Safepoints, Departures = StripedCoordinator<Machine>.new() { mix_quick_and_slow_calls() }
}
