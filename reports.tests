// Whom a report blames, and for how long.

import sim

with Safepoints, Departures = Coordinator<Machine>.new()

test "the report names the slowest thread" {
  (report, _, _, _) = tasks.all(
    () => after(1ms, () => add_to_all(0)),
    () => slow_thread("ann", 5ms),
    () => slow_thread("bo", 31ms),
    () => slow_thread("cy", 9ms),
  )

  expect "{report}" == "pause 1 waited 30ms for bo, and missed its target"
}

test "a thread that ends without polling can be the slowest" {
  (report, _) = tasks.all(
    () => after(1ms, () => add_to_all(0)),
    () => run_thread("ann", Machine {}, _ => after(2ms, () => {})),
  )

  expect "{report}" == "pause 1 waited 1ms for ann"
}

test "a report doesn't blame a sleeper whose action was done just before the pause" {
  (reports, _, _, _) = tasks.all(
    () => tasks.map_index(2, i => after(1ms + 2ms * i, () => add_to_all(0, :alone))),
    () => after(2ms, () => ask_to_add(1)),
    () => sleeping_thread("ann", 1h),
    () => slow_thread("bo", 31ms),
  )

  expect reports[0].slowest?.name == "bo" and reports[1].slowest?.name != "ann"
}

test "a report isn't changed by a thread that's evicted after the stop" {
  ids = List.filled_by(2, _ => attach_sleeper())
  report = Outside<Machine>.stop_all(_ => {
    sim.block_core(5ms)
    _ = Departures.detach(ids[0])
  })

  expect report.time_to_stop == 0s and report.slowest is none
}

test "a report says how long it waited for threads, and how long for other requests" {
  var report = Report {
    pause: 1,
    requests: 1,
    time_to_stop: 5ms,
    missed_target: true,
    slowest: none,
    time_for_requests: 5ms,
  }

  expect "{report}" == "pause 1 waited 5ms for other requests, and missed its target"

  report.slowest = Identity { id: ThreadId(1), name: "ann" }
  report.time_for_requests = 2ms
  expect "{report}"
    == "pause 1 waited 3ms for ann and then 2ms for other requests, and missed its target"
}

// What a thread is doing when a pause begins, and how that ends.
type Role =
  | runs_and_blocks
  | runs_and_ends
  | sleeps_and_panics
  | visited
  | visited_and_lost
  | visited_and_panics

fn Role.is_running(self) -> Bool { self is :runs_and_blocks | :runs_and_ends }

fn Role.begin(self, visit: tasks.Notify) -> ThreadId {
  id = attach_sleeper()
  if @is_running() {
    expect try_return(id)
  } else if self is not :sleeps_and_panics {
    expect try_visit(id, visit)
  }

  id
}

fn Role.end(self, id: ThreadId, visit: tasks.Notify) {
  match self {
    :runs_and_blocks => release(id, :thread)
    :runs_and_ends => _ = Safepoints<Machine>.begin_leaving(id)
    :sleeps_and_panics => _ = Departures.detach(id)
    :visited => release(id, :visit(visit))
    :visited_and_lost => Departures.end_visit(id, visit)
    :visited_and_panics => {
      _ = Departures.detach(id)
      release(id, :visit(visit))
    }
  }
}

// The roles end in order, a millisecond apart.
test "the stragglers are the threads that still run, and the slowest is the last of them" (
  roles: [Role],
) {
  (visit, request) = (tasks.Notify.new(), tasks.Notify.new())
  ids = roles.map(role => role.begin(visit))
  runners = List.filled_by(roles.size, i => i).filter(i => roles[i].is_running())
  request_stop(request)
  for ended, role in roles {
    running = runners.filter(i => i >= ended).map(i => ids[i])
    expect Set.of(Safepoints<Machine>.stragglers().map(thread => thread.id)) == Set.of(running)
    after(1ms, () => role.end(ids[ended], visit))
  }

  report = report_for(request)
  expect report.slowest?.id == runners.last().map(i => ids[i])

  waited_for = roles.find_last_where(role => role is not :sleeps_and_panics) else -1
  expect report.time_to_stop == 1ms * (waited_for + 1)
  expect report.time_for_requests == 1ms * (waited_for - (runners.last() else -1))
}

// After the visit, ann takes one step of a millisecond.
test "a report doesn't blame a thread for the time that a visit kept her"
    with Safepoints, Departures = each_coordinator<Machine>() {
  has_bo = each(false, true)
  beside(
    () => _ = tasks.all(
      () => endless_thread("ann"),
      () => if has_bo {
        run_thread("bo", Machine {}, (edit bo) => bo.unbroken(_ => pass(170ms)))
      },
    ),
    () => {
      (report, _) = tasks.all(
        () => after(70ms, () => add_to_all(0)),
        () => after(20ms, () => {
          expect visit_for(id_of("ann"), 300ms, _ => {})
        }),
      )

      expect report.time_for_requests == if has_bo { 150ms } else { 250ms }
      expect "{report}".contains(if has_bo { "waited 100ms for bo" } else { "waited 1ms for ann" })
    },
  )
}

type Millis = Int where 1 <= it <= 9

// What a thread does from the start of a pause until it stops. One that's kept is in a requester's
// hands, and one that acts is doing an action itself.
type Plot = runs | kept_asleep | kept_then_runs | acts_then_runs | runs_then_acts

data Part { plot: Plot, kept: Millis, ran: Millis }

type Cast = List<Part> where 1 <= it.size <= 5

fn Part.is_kept(self) -> Bool { @plot is :kept_asleep | :kept_then_runs }

fn Part.acts(self) -> Bool { @plot is :acts_then_runs | :runs_then_acts }

fn Part.is_running_at(self, time: Int) -> Bool {
  match @plot {
    :kept_asleep => false
    :runs | :runs_then_acts => time < @ran
    :kept_then_runs | :acts_then_runs => @kept <= time < @kept + @ran
  }
}

// A hold doesn't wait for a sleeper.
fn Part.waits_for_request_at(self, time: Int, is_hold: Bool) -> Bool {
  match @plot {
    :runs => false
    :kept_asleep => time < @kept and not is_hold
    :kept_then_runs | :acts_then_runs => time < @kept
    :runs_then_acts => @ran <= time < @ran + @kept
  }
}

// There's one action, which keeps the first thread if `stands_in`. Visits keep any others.
type Stage {
  cast: Cast,
  stands_in: Bool,
  ids: List<ThreadId>,
  request: tasks.Notify,
  hand: Stopped<Machine>,
}

fn Stage.new(cast: Cast, by_action: Bool) -> Stage {
  var stage = Stage {
    cast,
    stands_in: by_action and cast[0].is_kept(),
    ids: List.filled(cast.size, ThreadId(0)),
    request: tasks.Notify.new(),
    hand: empty_hand<Machine>(),
  }

  for i in 0..cast.size {
    if stage.is_target(i) { stage.enter(i) }
  }

  _ = Safepoints<Machine>.request_action(stage.request, :add(0))
  if stage.stands_in {
    _ = Safepoints<Machine>.advance_action(stage.request, edit stage.hand)
  }

  for i, part in cast {
    if not stage.is_target(i) { stage.enter(i) }
    if part.plot is :acts_then_runs { _ = Safepoints<Machine>.check_in(stage.ids[i], false) }
    if part.plot is :kept_then_runs { expect not try_return(stage.ids[i]) }
  }

  stage
}

fn Stage.is_target(self, i: Int) -> Bool { @cast[i].acts() or (i == 0 and @stands_in) }

fn Stage.enter(edit self, i: Int) {
  @ids[i] = attach_sleeper()
  if not @cast[i].is_kept() {
    expect try_return(@ids[i])
  } else if not @is_target(i) {
    expect try_visit(@ids[i], @request)
  }
}

// Does whatever a thread or its requester has to do at this time.
fn Stage.play(edit self, i: Int, time: Int) {
  (part, id) = (@cast[i], @ids[i])
  if part.is_kept() and time == part.kept {
    if @is_target(i) {
      _ = Safepoints<Machine>.advance_action(@request, edit @hand)
    } else {
      release(id, :visit(@request))
    }

    if part.plot is :kept_then_runs { expect try_return(id) }
  }

  end = if part.plot is :runs { part.ran } else { part.kept + part.ran }
  if part.plot is :runs_then_acts and time == part.ran {
    _ = Safepoints<Machine>.check_in(id, false)
  }

  if part.acts() and time == if part.plot is :acts_then_runs { part.kept } else { end } {
    Safepoints<Machine>.answer(@request, id, 0)
  }

  if part.plot is not :kept_asleep and time == end { release(id, :thread) }
}

fn Stage.report(edit self, is_hold: Bool) -> Report {
  stop = tasks.Notify.new()
  if is_hold {
    // A hold only waits for a thread that's kept if the last resume let it go.
    _ = (Safepoints<Machine>.request_hold(), Safepoints<Machine>.resume())
    _ = Safepoints<Machine>.request_hold()
  } else {
    request_stop(stop)
  }

  for time in 1..=18 {
    after(1ms, () => for i in 0..@cast.size { @play(i, time) })
  }

  if is_hold {
    return Safepoints<Machine>.standstill() else panic("every thread has stopped")
  }

  report_for(stop)
}

test "a report charges the thread that ran longest with just that, and requests with the gaps" (
  cast: Cast,
  by_action: Bool,
  is_hold: Bool,
) {
  var stage = Stage.new(cast, by_action)
  report = stage.report(is_hold)

  times = List.filled_by(18, time => time)
  running = times.filter(time => cast.any(part => part.is_running_at(time)))
  gaps = times.count(time => {
    not running.has(time) and cast.any(part => part.waits_for_request_at(time, is_hold))
  })

  expect report.time_for_requests == 1ms * gaps and report.time_for_stalled == 0s
  expect report.time_to_stop == 1ms * (running.size + gaps)

  runs = cast.map(part => times.count(time => part.is_running_at(time)))
  longest = runs.max() else 0
  expect (report.slowest is none) == (longest == 0)
  if report.slowest is some(slowest) {
    expect stage.ids.find(slowest.id) is some(i) and runs[i] == longest
    expect "{report}".contains("waited {1ms * longest} for ann")
  }
}

test "a report gives the time in which only other threads ran" {
  var stage = Stage.new(
    [Part { plot: :runs, kept: 1, ran: 2 }, Part { plot: :kept_then_runs, kept: 5, ran: 4 }],
    false,
  )

  expect "{stage.report(each(false, true))}".contains(
    "waited 4ms for ann and then 3ms for other requests and then 2ms for other threads"
  )
}

test "a thread that panics in an action isn't charged for that" {
  (id, ask, stop) = (attach_sleeper(), tasks.Notify.new(), tasks.Notify.new())
  expect try_return(id) and Safepoints<Machine>.request_action(ask, :crash) == 1
  request_stop(stop)
  _ = after(1ms, () => Safepoints<Machine>.check_in(id, false))
  _ = after(5ms, () => Departures.detach(id))

  expect "{report_for(stop)}".contains("1ms for ann and then 5ms for other")
}
