// Threads that can't get their cores. test/shared_cores.stet plays such cases on real ones.

import sim

with Safepoints, Departures = Coordinator<Machine>.new()

test "a full stop doesn't wait out the call of a thread's neighbor" {
  start = Clock.monotonic()
  (report, _, neighbor) = tasks.all(
    () => after(210ms, () => Outside<Machine>.stop_all(stopped => {
      expect Clock.monotonic() - start == 210ms and stopped.size == 2
    })),
    () => after(1ms, () => suspend_for("neighbor", 199ms)),
    () => share_core(),
  )

  expect "{report}" == "pause 1 had no thread to wait for" and not report.missed_target
  expect neighbor == (0, 1100ms)
}

// What keeps the neighbor waiting until 200 ms. Only a pause can hold one that's just been born.
type Keeper = suspension | visit | action | pause | pause_at_birth

fn Keeper.keep_neighbor(self) {
  request = tasks.Notify.new()
  var hand = empty_hand<Machine>()
  match self {
    :suspension => Outside<Machine>.suspend(id_of("neighbor"), () => after(199ms, () => {}))
    :visit => expect visit_for(id_of("neighbor"), 199ms, _ => {})
    :action => {
      _ = begin_ask<Machine>(request, :add(0))
      while hand.name != "neighbor" { _ = Safepoints<Machine>.advance_action(request, edit hand) }
      after(
        199ms,
        () => while Safepoints<Machine>.advance_action(request, edit hand)
          is some(:sleeper | :rest) {},
      )
    }
    :pause | :pause_at_birth =>
      _ = tasks.all(() => slow_thread("slow", 199ms), () => after(1ms, () => add_to_all(0, :alone)))
  }
}

// Adds 1 to the neighbor's steps, and returns when the request began its work.
fn add_to_neighbor(request: Request) -> MonotonicTime {
  id = id_of("neighbor")
  match request {
    :stop_all => {
      report = add_to_all(1, :alone)
      expect report.slowest?.name != "neighbor" and report.slowest?.name != "caller"
    }
    :ask_all => expect ask_to_add(1).filter(((name, _)) => name != "slow")
      == [("caller", true), ("neighbor", true)]
    :visit => Outside<Machine>.visit(id, (edit machine) => { machine.steps += 1 })
    :suspend => return Outside<Machine>.suspend(id, () => {
      began = Clock.monotonic()
      Outside<Machine>.visit(id, (edit machine) => { machine.steps += 1 })
      began
    })
  }

  Clock.monotonic()
}

// Requests are made before the neighbor is told that it may go on, just then, or later.
table Timing | asked_at: Duration {
  waiting    | 150ms
  at_once    | 200ms
  later      | 210ms
}

test "no request waits over a pause target for a blocked core, whose threads lose nothing" (
  others: [(Request, Timing)],
  has_lane: Bool,
) with Safepoints, Departures = each_coordinator<Machine>() {
  keeper = each(Keeper.all)
  requests = ([(each(Request.all), each(Timing.all))] + others).map(
    ((request, timing)) => (request, timing.asked_at)
  )

  start = Clock.monotonic()
  (_, _, neighbor) = tasks.all(
    () => tasks.map(requests, ((request, asked_at)) => after(asked_at, () => {
      expect add_to_neighbor(request) - start <= max(asked_at, 201ms)
    })),
    () => after(1ms, () => keeper.keep_neighbor()),
    () => share_core(if keeper == :pause_at_birth { 50ms } else { 0ms }, has_lane),
  )

  expect neighbor == (requests.size, 1100ms)
}

// What takes up a core: slow steps of its threads, calls that one or all of them make, or a task
// that only lets them run between its own calls.
type Load = slow_steps | one_caller | all_callers | other_task

// Runs four threads for 400 ms, none of which may go for 200 ms without a step.
fn crowd_core(load: Load) {
  start = Clock.monotonic()
  with Safepoints, Core = FakeCore {} {
    _ = tasks.all(
      () => tasks.each_index(4, i => run_thread("ann", Machine {}, (edit thread) => {
        var last_step = start
        while last_step - start < 400ms {
          expect Clock.monotonic() - last_step <= 200ms
          last_step = Clock.monotonic()
          block_core(if load == :slow_steps { 3ms } else { 1ms })
          thread.poll(cost: u32.max_value())
          if load == :all_callers or (load == :one_caller and i == 0) {
            thread.blocking(() => block_core(20ms))
          }
        }
      })),
      () => while load == :other_task and Clock.monotonic() - start < 600ms {
        _ = tasks.sleep(0s)
        if Core.is_blocked() { _ = tasks.sleep(1ms) } else { block_core(10ms) }
      },
    )
  }
}

// The pacer has a core of its own, and makes each request last for one of its steps.
test "a stream of requests neither waits out a crowded core's calls nor starves its threads" {
  (load, asks, pace) = (each(Load.all), each(false, true), each(1ms, 7ms))
  sim.set_max_delay(0ms)
  _ = tasks.all(
    () => crowd_core(load),
    () => run_thread(
      "pacer",
      Machine {},
      (edit thread) => while thread_names().has("ann") {
        after(pace, () => thread.poll(cost: u32.max_value()))
      },
    ),
    () => tasks.each_index(
      2,
      _ => while tasks.sleep(0s) is :woke and thread_names().has("ann") {
        if asks { _ = ask_to_add(0) } else { expect add_to_all(0, :alone).time_to_stop <= 7ms }
      },
    ),
  )
}

// With a target of 20 ms, a thread is stalled after 10. The neighbor's suspension ends at 200 ms,
// and `slow` is running from 150 ms until `slow_until`.
fn stop_beside_slow(asked_at: Duration, slow_until: Duration, timeout: Duration = forever) -> Text {
  with Safepoints, Departures = Coordinator<Machine>.new(Options { pause_target: 20ms }) {
    (outcome, _, _, _) = tasks.all(
      () => after(asked_at, () => "{Outside<Machine>.stop_all(timeout: timeout, _ => {})}" catch e {
        "{e}"
      }),
      () => after(1ms, () => Keeper.suspension.keep_neighbor()),
      () => after(150ms, () => slow_thread("slow", slow_until - 150ms)),
      () => share_core(),
    )

    outcome
  }
}

test "a stalled thread is neither the slowest nor a straggler, and no other is blamed for it" {
  expect stop_beside_slow(210ms, 650ms) == "pause 1 waited 440ms for slow, and missed its target"
  expect stop_beside_slow(201ms, 160ms) == "pause 1 waited 9ms for stalled threads"
  expect stop_beside_slow(201ms, 203ms)
    == "pause 1 waited 2ms for slow and then 7ms for stalled threads"

  (asked_at, timeout) = (each(201ms, 210ms), each(0ms, 5ms, 100ms))
  expect stop_beside_slow(asked_at, 650ms, timeout) == "a full stop was given up. Not stopped: slow"
}

test "a report tells the wait for a visit from the wait for the thread that stalls after it" {
  (report, _, _) = tasks.all(
    () => after(150ms, () => add_to_all(0)),
    () => after(1ms, () => Keeper.visit.keep_neighbor()),
    () => share_core(),
  )

  expect "{report}"
    == "pause 1 waited 50ms for other requests and then 1ms for stalled threads, and missed its target"
}

// Returns a thread that has just been told that it may go on, and does nothing about it.
fn attach_woken() -> ThreadId {
  id = attach_sleeper()
  Outside<Machine>.suspend(id, () => { expect not try_return(id) })
  id
}

// This requester's own core is blocked, so it passes nobody over.
test "a thread that ends its stall is only the slowest if it then misses the target" {
  way = each("polls", "runs on", "panics")
  (id, request) = (attach_woken(), tasks.Notify.new())
  request_stop(request)
  after(1s, () => if way == "panics" {
    _ = Departures.detach(id)
  } else {
    expect try_return(id)
    after(if way == "polls" { 1ms } else { 2ms }, () => release(id, :thread))
  })

  report = report_for(request)
  expect (report.slowest is not none) == (way == "runs on")
  expect report.time_for_stalled == if way == "runs on" { 1s } else { report.time_to_stop }
  expect Safepoints<Machine>.pass_over_stalled(none) is none
}

test "no request spends any time on a thread that's already stalled, or has been passed over" {
  (id, request) = (attach_woken(), each(Request.all))
  start = after(1ms, () => Clock.monotonic())
  for _ in 0..3 { request.make(id, 0s) }

  expect Clock.monotonic() == start and try_return(id)
}

test "a stalled thread stays suspended after its core is free" {
  (_, _, neighbor) = tasks.all(
    () => after(210ms, () => suspend_for("neighbor", 2s)),
    () => after(1ms, () => Keeper.suspension.keep_neighbor()),
    () => share_core(),
  )

  expect neighbor == (0, 2210ms)
}

test "a shared stop still passes over a stalled thread once the request ahead of it has given up" {
  with Safepoints, Departures = Coordinator<Machine>.new(Options { pause_target: 20ms }) {
    _ = tasks.all(
      () => after(150ms, () => {
        expect Outside<Machine>.stop_all(timeout: 51ms, _ => {}) fails _
      }),
      () => after(151ms, () => { expect add_to_all(0).time_to_stop == 60ms }),
      () => after(1ms, () => Keeper.visit.keep_neighbor()),
      () => share_core(),
    )
  }
}

// Each of the thread's wakes takes 5 ms, by which time the next request has had its state.
test "a thread that keeps stalling isn't starved by slow requests that fall into step with it" {
  id = attach_woken()
  wake_key = Safepoints<Machine>.wake_key_of(id) else panic("the thread has ended")
  start = Clock.monotonic()
  _ = tasks.race(
    () => {
      while not after(5ms, () => try_return(id)) { _ = wake_key.wait(1s) }
      expect Clock.monotonic() - start < 100ms
    },
    () => while not tasks.is_canceled() and Clock.monotonic() - start < 1s {
      Outside<Machine>.suspend(id, () => after(10ms, () => {})) catch _ {}
    },
  )
}

// Suspends a thread for `time`, and returns how long that took to begin.
fn wait_to_suspend(id: ThreadId, time: Duration, asks_meanwhile: Bool) -> Duration {
  start = Clock.monotonic()
  Outside<Machine>.suspend(id, () => {
    waited = Clock.monotonic() - start
    if asks_meanwhile { expect not try_return(id) }
    if time > 0s {
      after(time, () => {})
    }

    waited
  })
}

test "a thread that has stalled again has a turn between two pauses, without asking for it" {
  id = attach_woken()
  _ = wait_to_suspend(id, 0s, true)
  _ = Outside<Machine>.stop_all(:alone, _ => { request_stop(tasks.Notify.new(), :alone) })

  expect try_return(id)
}

test "requests wait no longer for a thread that keeps stalling if they're quick" {
  id = attach_woken()
  expect List.filled_by(20, _ => wait_to_suspend(id, 0s, true)).max() == 1ms
}

test "slow requests wait no longer for a thread whose core stays blocked" {
  id = attach_woken()
  _ = wait_to_suspend(id, 10ms, true)
  expect List.filled_by(20, _ => wait_to_suspend(id, 10ms, false)).max() == 2ms
}

test "only the first of the waiting full stops watches for a stall" {
  _ = attach_woken()
  requests = List.filled_by(2, _ => tasks.Notify.new())
  for request in requests { request_stop(request) }

  expect requests.map(request => Safepoints<Machine>.pass_over_stalled(request)) == [500us, none]
}
