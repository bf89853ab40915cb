// Full stops. reports.tests has what their reports say.

with Safepoints, Departures = Coordinator<Machine>.new()

test "a full stop changes running and blocked threads, and doesn't wait for the blocked" {
  (report, ann, bo) = tasks.all(
    () => after(5ms, () => add_to_all(100)),
    () => finite_thread("ann", 10),
    () => sleeping_thread("bo", 1h),
  )

  expect ann == 110 and bo == 100
  expect report.slowest?.name == "ann" and report.time_to_stop <= 1ms and not report.missed_target
}

test "a thread can stop everyone, itself included" {
  run_thread("ann", Machine { steps: 1 }, (edit thread) => {
    report = thread.stop_all((edit stopped) => { stopped[0].state.steps += 1 })
    expect thread.state.steps == 2 and "{report}" == "pause 1 had no thread to wait for"
  })
}

test "requests that wait together share a pause, apart from one that's alone" {
  sharings: List<Sharing> = [:shared, :alone, :shared, :shared]
  (reports, _) = tasks.all(
    () => tasks.map_index(4, i => after(1ms * (i + 1), () => add_to_all(0, sharings[i]))),
    () => slow_thread("ann", 10ms),
  )

  expect reports.map(report => (report.pause, report.requests)) == [(1, 3), (2, 1), (1, 3), (1, 3)]
}

test "a thread that's born while the others are stopping is part of the pause" {
  (_, _, bo) = tasks.all(
    () => after(1ms, () => add_to_all(100)),
    () => slow_thread("ann", 10ms),
    () => after(2ms, () => finite_thread("bo", 0)),
  )

  expect bo == 100
}

test "work that fails lets the threads go on, each with its own state" {
  (_, ann, bo) = tasks.all(
    () => after(2ms, () => {
      expect Outside<Machine>.stop_all((edit stopped) => {
        stopped.reverse()
        fail CallFailed {}
      }) fails CallFailed {}
    }),
    () => finite_thread("ann", 5),
    () => sleeping_thread("bo", 1s),
  )

  expect ann == 5 and bo == 0
}

test "a stop that's given up names the stragglers, and lets the others go on" {
  _ = tasks.all(
    () => after(1ms, () => {
      expect tasks.limit_waits(10ms, () => add_to_all(100)) fails StopCanceled { stragglers }
        and names_of(stragglers) == "bo"
      expect after(10ms, thread_names) == ["bo"]
    }),
    () => { expect finite_thread("ann", 5) == 5 },
    () => slow_thread("bo", 1h),
  )
}

test "requests that come after the threads have stopped share the next pause" {
  _ = attach_sleeper()
  requests = List.filled_by(3, _ => tasks.Notify.new())
  for request in requests { request_stop(request) }

  reports = requests.map(request => {
    report = report_for(request)
    Departures.end_stop(request)
    (report.pause, report.requests)
  })

  expect reports == [(1, 1), (2, 2), (2, 2)]
}

test "states keep their threads if work reorders them while others are born and evicted" (
  order: [(u8, u8)],
  evicted: u8,
) {
  ids = List.filled_by(4, _ => attach_sleeper())
  request = tasks.Notify.new()
  request_stop(request)
  var stopped = Safepoints<Machine>.borrow_all(request) else panic("it's this request's turn")
  for edit thread in stopped { thread.state.steps = Int(thread.id) }
  for (a, b) in order { stopped.swap(Int(a) % 4, Int(b) % 4) }

  var newborn = Machine { steps: 5 }
  expect Safepoints<Machine>.attach("bo", edit newborn, Machine.empty()).must_wait
  if ids.get(Int(evicted) % 5) is some(id) { _ = Departures.detach(id) }
  _ = Safepoints<Machine>.return_all(stopped)
  Departures.end_stop(request)

  expect Safepoints<Machine>.collect(ThreadId(5), edit newborn, false) is some(:granted(_, _, _))
  Safepoints<Machine>.release(ThreadId(5), :thread, edit newborn)
  expect all_steps() == [1, 2, 3, 4, 5].filter(steps => steps == 5 or steps != Int(evicted) % 5 + 1)
}

test "states keep their threads if one is evicted just after work has reordered them" {
  ids = List.filled_by(3, _ => attach_sleeper())
  _ = Outside<Machine>.stop_all((edit stopped) => {
    for edit thread in stopped { thread.state.steps = Int(thread.id) }
    stopped.reverse()
  })

  evicted = each(0..3)
  _ = Departures.detach(ids[evicted])
  expect all_steps() == [1, 2, 3].filter(steps => steps != evicted + 1)
}
