// How the coordinator holds the program for a debugger.
//
// A hold suspends each thread once it has stopped, under the coordinator's own key. So it borrows
// no state, and no other request waits for it.
part of safepoints

// `moving` has the threads that the hold hasn't suspended, and it's in force when there are none.
type Hold { pause: Pause, moving: Set<ThreadId>, last_stop: MonotonicTime }

fn Coordinator.begin_hold(edit self) {
  pause = @new_pause()
  var moving = Set<ThreadId>()
  for position in 0..@schedule.size() {
    if @schedule.custody(position).holder == :thread or @is_owed_turn(position) {
      moving.add(@schedule.id_at(position))
    } else {
      @schedule.suspend(position, @key)
    }
  }

  @hold = Hold { pause, moving, last_stop: pause.began }
  @note_standstill()
}

// Whether the last resume let a thread go, and it's still waiting behind a request. If each hold
// stopped it there, a breakpoint that's hit over and over could starve it.
fn Coordinator.is_owed_turn(self, position: Int) -> Bool {
  custody = @schedule.custody(position)
  @members[position].is_resumed and custody.line.has(:thread) and custody.suspensions.is_empty()
}

fn Coordinator.end_hold(edit self) {
  if @hold.take() is none { return }

  var handovers = List<Handover>()
  for position in 0..@schedule.size() {
    @members[position].is_resumed = @members[position].is_ready
    if @schedule.end_suspension(position, @key) is some(to) {
      handovers.push(Handover { position, to })
    }
  }

  @announce_all(handovers)
  @wake_next_sweep()
}

// Whether a hold has yet to suspend a thread.
fn Coordinator.is_moving(self, position: Int) -> Bool {
  @hold is some(hold) and hold.moving.has(@schedule.id_at(position))
}

inline fn Coordinator.is_wanted_by_hold(self, position: Int) -> Bool {
  @hold is not none and not @is_stepping(@schedule.id_at(position))
}

// The debugger may be too busy to pass over a thread that stalls, so that does it when it asks.
inline fn Coordinator.has_stalled_in_hold(self, position: Int) -> Bool {
  @is_wanted_by_hold(position)
    and @stall_times.get(@schedule.id_at(position)) is some(time)
    and time <= Clock.monotonic()
}

// Has to follow anything that ends a thread's turn, or may keep it from its next.
inline fn Coordinator.hold_if_stopped(edit self, position: Int) {
  if not @is_moving(position) or @schedule.custody(position).holder == :thread { return }

  id = @schedule.id_at(position)
  if @is_stepping(id) and not @try_to_end_step(position) { return }

  @schedule.suspend(position, @key)
  member = @members[position]
  @stop_awaiting(id, from_request: member.is_resumed and member.woken_at is none)
}

// `from_request` says that the thread was still waiting behind a request.
fn Coordinator.stop_awaiting(edit self, id: ThreadId, from_request: Bool) {
  edit hold = @hold else return
  if not hold.moving.swap_remove(id) { return }

  // A thread stops when it stalls, however much later it's passed over.
  now = Clock.monotonic()
  hold.last_stop = max(hold.last_stop, min(now, @stall_times.get(id) else now))
  @note_standstill(from_request)
}

fn Coordinator.drop_hit(edit self, id: ThreadId) { @hits.retain(other => other != id) }

// Drops the hit of a thread that has gone, even one that its step was about to report.
fn Coordinator.forget_thread(edit self, id: ThreadId) {
  @drop_hit(id)
  if edit @step is some(step) and step.thread == id and step.end is none | some(:breakpoint) {
    step.end = :thread_ended
  }
}

// Tells the debugger if every thread has stopped.
fn Coordinator.note_standstill(edit self, from_request: Bool = false) {
  edit hold = @hold else return
  if not hold.moving.is_empty() { return }

  if hold.pause.report is none {
    hold.pause.write_report(hold.last_stop, 1, @options.pause_target, from_request)
  }

  @wake_debugger()
}

fn Coordinator.wake_debugger(self) {
  if @debugger is some(key) { key.wake_all() }
}
