// Full stops: what a requester calls, and how the coordinator moves a pause along.
part of safepoints

// A thread as a full stop sees it.
pub unique type Stopped<S: State> {
  pub readonly id: ThreadId,
  pub readonly name: Text,
  pub state: S,
}

// The requester was canceled, or ran out of time, before its work began. `stragglers` are the
// threads that were still running.
pub data StopCanceled { stragglers: List<Identity> }

StopCanceled is Shown {
  fn text(self) -> Text {
    "a full stop was given up. Not stopped: {names_of(@stragglers)}"
  }
}

// Stops every thread, including this one, and calls `work` with them in no particular order.
//
// `work` can't wait. So it can't make another request, or wait for a thread that it has stopped,
// either of which could deadlock. Copy out what you need, and write it to a file afterward. If
// `work` fails, its edits stay and the threads go on.
//
// The request is given up if `work` can't begin within `timeout`. This thread then still waits
// until it may run.
pub fn Thread.stop_all<S: State, E>(
  edit self,
  sharing: Sharing = :shared,
  timeout: Duration = forever,
  work: nonblocking fn(edit [Stopped<S>]) fails E,
) -> Report fails Interrupted | StopCanceled | E uses Clock, Departures, Safepoints, tasks {
  @blocking(() => Outside<S>.stop_all(sharing, timeout, work))
}

// Like `Thread.stop_all`, for a task that isn't running interpreter code.
pub fn Outside.stop_all<S: State, E>(
  sharing: Sharing = :shared,
  timeout: Duration = forever,
  work: nonblocking fn(edit [Stopped<S>]) fails E,
) -> Report fails StopCanceled | E uses Departures, Safepoints, tasks {
  // The lanes are closed after the request has been made, and before it's waited for.
  claim before close_lanes(_) { Safepoints<S>.request_stop called }
  claim before Safepoints<S>.borrow_all(_) { close_lanes(none) returned _ } except [
    work,
    Safepoints,
  ]

  request = new_request<S>()
  _pending = PendingStop { request }

  // Threads that are already stalled then add nothing to the report.
  _ = Safepoints<S>.pass_over_stalled(request)
  Safepoints<S>.request_stop(Stop { request, sharing })
  close_lanes<S>()

  turn = tasks.limit_waits(
    timeout,
    () => Outside<S>.wait(request, is_stop: true, () => Safepoints<S>.borrow_all(request)),
  )
  var stopped = turn else fail StopCanceled { stragglers: Safepoints<S>.stragglers() }

  work(edit stopped) catch e {
    _ = Safepoints<S>.return_all(stopped)
    fail e
  }

  Safepoints<S>.return_all(stopped)
}

unique type PendingStop { request: tasks.Notify } cleanup Departures.end_stop(request)

spec fn Coordinator.is_pause_in_step(self) -> Bool {
  @schedule.is_pausing == not @stops.admitted.is_empty()
    and (@schedule.is_pausing or @stops.waiting.is_empty())
}

spec fn Coordinator.is_stop_noted(self) -> Bool {
  if @schedule.is_pausing { (@pause.report is not none) == @schedule.is_stopped() }
}

// Begins a pause if any request is waiting for one.
fn Coordinator.begin_next_pause(edit self) {
  claim if not (old @schedule).is_pausing and (old @stops).admitted.is_empty() {
    @is_pause_in_step()
  }

  if @stops.waiting.is_empty() { return }

  @stops.admit()
  @schedule.begin_pause()
  @pause = @new_tally()
  @tally_paused(none)
  @start_turns_if_stopped()
}

// Starts the requests' turns if the pause has just come to hold every state.
fn Coordinator.start_turns_if_stopped(edit self) {
  claim (@pause.report is not none) == (old @pause.report is not none or @schedule.is_stopped())

  if @pause.report is not none or not @schedule.is_stopped() { return }

  @pause.write_report(@stops.admitted.size)
  @announce_turn()
}

// Wakes the request that has the next turn. Until that comes, it watches for stalled threads.
fn Coordinator.announce_turn(edit self) {
  if @stops.next_turn() is some(request) { request.wake_all() }
}

fn Coordinator.has_turn(self, request: tasks.Notify) -> Bool {
  @schedule.is_stopped() and @stops.next_turn() == request
}

// A requester that panics never returns the states, and only those born since are left.
fn Coordinator.evict_lost(edit self) {
  survivors = Set.of(@berths.held.map(berth => berth.id))
  for position in reverse 0..@members.size {
    if not survivors.has(@schedule.id_at(position)) { @evict(position) }
  }

  @berths.return_all(@schedule, [])
}

// Takes a request out of the queue, and ends the pause if nobody else is using it.
fn Coordinator.withdraw_stop(edit self, request: tasks.Notify) {
  claim every other: tasks.Notify {
    if other != request and (old self).has_turn(other) { @has_turn(other) }
  }

  was_next = @stops.next_turn() == request
  @stops.remove(request)
  if @stops.admitted.is_empty() {
    @announce_all(@schedule.end_pause())
    @wake_next_sweep()
    @begin_next_pause()
  }

  if was_next { @announce_turn() }
}
