// How the coordinator holds the program for a debugger.
//
// A hold suspends each thread once it has stopped, under the coordinator's own key. So it borrows
// no state, and no other request waits for it.
part of safepoints

// `moving` has the threads that the hold hasn't suspended, and it's in force when there are none.
type Hold { pause: Pause, moving: Set<ThreadId>, last_stop: MonotonicTime }

fn Coordinator.begin_hold(edit self) {
  pause = @new_pause()
  var moving = Set<ThreadId>()
  for position in 0..@schedule.size() {
    if @schedule.custody(position).holder == :thread {
      moving.add(@schedule.id_at(position))
    } else {
      @schedule.suspend(position, @key)
    }
  }

  @hold = Hold { pause, moving, last_stop: pause.began }
  @note_standstill()
}

fn Coordinator.end_hold(edit self) {
  if @hold.take() is none { return }

  var handovers = List<Handover>()
  for position in 0..@schedule.size() {
    if @schedule.end_suspension(position, @key) is some(to) {
      handovers.push(Handover { position, to })
    }
  }

  @announce_all(handovers)
  @wake_next_sweep()
}

// Whether a hold has yet to suspend a thread.
fn Coordinator.is_moving(self, position: Int) -> Bool {
  @hold is some(hold) and hold.moving.has(@schedule.id_at(position))
}

inline fn Coordinator.is_wanted_by_hold(self, position: Int) -> Bool {
  @hold is not none and not @is_stepping(@schedule.id_at(position))
}

// Has to follow anything that ends a thread's turn, or may keep it from its next.
inline fn Coordinator.hold_if_stopped(edit self, position: Int) {
  if not @is_moving(position) or @schedule.custody(position).holder == :thread { return }

  id = @schedule.id_at(position)
  if @is_stepping(id) and not @try_to_end_step(position) { return }

  @schedule.suspend(position, @key)
  @stop_awaiting(id)
}

fn Coordinator.stop_awaiting(edit self, id: ThreadId) {
  edit hold = @hold else return
  if not hold.moving.swap_remove(id) { return }

  // A thread stops when it stalls, however much later it's passed over.
  now = Clock.monotonic()
  hold.last_stop = max(hold.last_stop, min(now, @stall_times.get(id) else now))
  @note_standstill()
}

fn Coordinator.drop_hit(edit self, id: ThreadId) { @hits.retain(other => other != id) }

// Drops the hit of a thread that has gone, even one that its step was about to report.
fn Coordinator.forget_thread(edit self, id: ThreadId) {
  @drop_hit(id)
  if edit @step is some(step) and step.thread == id and step.end is none | some(:breakpoint) {
    step.end = :thread_ended
  }
}

// Tells the debugger if every thread has stopped.
fn Coordinator.note_standstill(edit self) {
  edit hold = @hold else return
  if not hold.moving.is_empty() { return }

  if hold.pause.report is none {
    hold.pause.write_report(hold.last_stop, 1, @options.pause_target, false)
  }

  @wake_debugger()
}

fn Coordinator.wake_debugger(self) {
  if @debugger is some(key) { key.wake_all() }
}
