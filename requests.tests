// What holds for every kind of request.

with Safepoints, Departures = Coordinator<Machine>.new()

test "a thread whose full stop times out keeps its state, though a debugger holds it for long" {
  _ = tasks.all(
    () => after(2ms, () => suspend_for("ann", 6s)),
    () => run_thread("ann", Machine { steps: 7 }, (edit thread) => after(1ms, () => {
      expect Request.stop_all.make_as(edit thread, id_of("bo"), 10ms) fails StopCanceled { .. }
      expect thread.state.steps == 7
    })),
    () => slow_thread("bo", 1s),
  )
}

test "a request's time limit only gives up the request, however long its thread is then held" {
  (request, hold, is_paused) = (each(Request.all), each(1s, 1h), each(false, true))
  start = Clock.monotonic()
  _ = tasks.all(
    () => after(2ms, () => if is_paused { _ = add_to_all(0) } else { suspend_for("ann", hold) }),
    () => run_thread("ann", Machine { steps: 7 }, (edit thread) => after(1ms, () => {
      expect request.make_as(edit thread, id_of("bo"), 10ms) fails e
        and "{e}".contains("was given up")
      expect thread.state.steps == 7 and Clock.monotonic() - start >= hold
    })),
    () => slow_thread("bo", hold),
  )
}

test "a request is given up when its time runs out, and no sooner" {
  request = each(Request.all)
  start = Clock.monotonic()
  _ = tasks.all(
    () => run_thread("ann", Machine {}, (edit thread) => after(1ms, () => {
      expect request.make_as(edit thread, id_of("bo"), 10ms) fails _
      expect Clock.monotonic() - start == 11ms
      expect request.make_as(edit thread, id_of("bo"), 2s) succeeds
    })),
    () => after(
      0ms,
      () => run_thread("bo", Machine {}, (edit thread) => after(1s, () => work(edit thread, 5))),
    ),
  )
}

test "a stream of requests doesn't keep a thread from running" {
  (requests, _, _) = tasks.all(
    () => tasks.map_index(3, i => {
      var count = 0
      while tasks.sleep(0s) is :woke and (count == 0 or thread_names().has("ann")) {
        if i == 0 { _ = ask_to_add(0) } else { _ = add_to_all(0, :alone) }
        count += 1
      }

      count
    }),
    () => { expect finite_thread("ann", 30) == 30 },
    () => { expect sleeping_thread("bo", 1s) == 0 },
  )

  expect requests.all(count => count > 10)
}

test "requests and threads leave nothing behind, even if they're given up" {
  var coordinator = Coordinator<Machine>.new()
  with Safepoints, Departures = edit coordinator {
    _ = tasks.all(
      () => after(1ms, () => {
        expect tasks.limit_waits(1ms, () => ask_to_add(1)) fails AskCanceled { .. }
        expect tasks.limit_waits(1ms, () => add_to_all(1)) fails StopCanceled { .. }
        expect ask_to_add(1).size == 2
      }),
      () => run_thread("ann", Machine {}, _ => after(10ms, () => {})),
      () => sleeping_thread("bo", 1s, has_lane: true),
    )
  }

  expect coordinator.asks.is_empty() and coordinator.leaving.is_empty() and coordinator.lent == 0
  expect coordinator.berths.held.is_empty() and coordinator.leases.current.is_empty()
  expect coordinator.schedule.first_broadcast() is none
}

test "failures say what happened" {
  ann = Identity { id: ThreadId(1), name: "ann" }
  expect "{StopCanceled { stragglers: [] }}" == "a full stop was given up. Not stopped: none"
  expect "{AskCanceled { skipped: [ann, ann] }}" == "an action was given up. Skipped: ann, ann"
  expect "{NotStopped.no_such_thread}" == "the thread to be stopped has ended"
}
