// How the coordinator holds the program for a debugger.
//
// A hold suspends each thread once it has stopped, under the coordinator's own key. So it borrows
// no state, and no other request waits for it.
part of safepoints

// The latest hold. `moving` has the threads that it hasn't suspended, and it's in force when there
// are none.
type Hold { is_on: Bool = false, moving: Set<ThreadId> = Set(), tally: Tally = Tally {} }

// Whether a member would run if a hold let it.
type Readiness {
  is_ready: Bool,            // It has stopped, and isn't in an outside call.
  is_resumed: Bool = false,  // It was ready when the last hold ended, and hasn't run since.
}

// Whether there's no hold, or it has yet to stop a thread, or has let that take a step.
spec fn Coordinator.may_move(self, id: ThreadId) -> Bool { not @hold.is_on or @hold.moving.has(id) }

spec fn Coordinator.is_hold_kept(self) -> Bool {
  every id: ThreadId { @may_move(id) or @schedule.is_halted(id, @key) }
}

spec fn Coordinator.are_hits_held(self) -> Bool {
  every id in @hits { not @may_move(id) }
}

// Whether the hits are the same, apart from those of threads that have gone, or of `dropped`.
spec fn Coordinator.keeps_hits(self, before: [ThreadId], dropped: ThreadId?) -> Bool {
  every id: ThreadId {
    if @hits.has(id) {
      before.has(id)
    } else {
      not before.has(id) or id == dropped or @schedule.position(id) is none
    }
  }
}

// Whether any hold has stopped a thread that's at a hit, or at a step's last poll.
spec fn Coordinator.is_held_if_done(self, id: ThreadId) -> Bool {
  is_done = @hits.has(id) or (@step is some(step) and step.reached == step.wanted)
  if is_done { not @hold.moving.has(id) }
}

// Whether there's no hold now, and any that there was has left no thread suspended.
spec fn Coordinator.has_ended_hold(self, before: Hold) -> Bool {
  not @hold.is_on and (not before.is_on or @schedule.has_no_suspension_by(@key))
}

fn Coordinator.begin_hold(edit self) {
  claim @hold.is_on and @is_hold_kept()

  // It takes no state from anyone, and only waits for a thread that has its own, or is in line.
  claim @schedule.has_runners_of(old @schedule)
  claim every id: ThreadId {
    if @hold.moving.has(id) { (old @schedule).is_due_to_run(id) }
  }

  tally = @new_tally()
  moving = @threads_to_await()
  @schedule.suspend_all_but(moving, @key)
  @hold = Hold { is_on: true, moving, tally }
  @announce_standstill()
}

fn Coordinator.threads_to_await(self) -> Set<ThreadId> {
  claim every id: ThreadId {
    if result.has(id) { @schedule.is_due_to_run(id) } else { not @schedule.is_running(id) }
  }

  var awaited = Set<ThreadId>()
  for position in 0..@schedule.size() {
    invariant every id: ThreadId {
      if awaited.has(id) { @schedule.is_due_to_run(id) }
    }

    if @schedule.custody(position).holder == :thread or @is_owed_turn(position) {
      awaited.add(@schedule.id_at(position))
    }
  }

  awaited
}

// Whether the last resume let a thread go, and it's still waiting behind a request. If each hold
// stopped it there, a breakpoint that's hit over and over could starve it.
fn Coordinator.is_owed_turn(self, position: Int) -> Bool {
  custody = @schedule.custody(position)
  @members[position].readiness.is_resumed
    and custody.line.has(:thread)
    and custody.suspensions.is_empty()
}

fn Coordinator.end_hold(edit self) {
  claim @has_ended_hold(old @hold) and @schedule.keeps_halts_except(@key, old @schedule)

  if not @hold.is_on { return }

  @hold = Hold {}
  for edit member in @members { member.readiness.is_resumed = member.readiness.is_ready }
  @announce_all(@schedule.end_suspensions(@key))
  @wake_next_sweep()
}

inline fn Coordinator.is_wanted_by_hold(self, position: Int) -> Bool {
  @hold.is_on and not @is_stepping(@schedule.id_at(position))
}

// The debugger may be too busy to pass over a thread that stalls, so that does it when it asks.
inline fn Coordinator.has_stalled_in_hold(self, position: Int) -> Bool {
  @is_wanted_by_hold(position)
    and @stall_times.get(@schedule.id_at(position)) is some(time)
    and time <= Clock.monotonic()
}

// Has to follow anything that ends a thread's turn, or may keep it from its next.
fn Coordinator.hold_if_stopped(edit self, position: Int) {
  claim @schedule.has_threads_of(old @schedule) and @schedule.has_actions_of(old @schedule)
  claim @schedule.has_runners_of(old @schedule)
  claim every id: ThreadId {
    @schedule.is_due_to_run(id) == (old @schedule).is_due_to_run(id)
  }

  claim if 0 <= position < @schedule.size()
      and not @schedule.is_running(@schedule.id_at(position)) {
    @is_held_if_done(@schedule.id_at(position))
  }

  id = @schedule.id_at(position)
  if not @hold.moving.has(id) or @schedule.custody(position).holder == :thread { return }
  if @is_stepping(id) and not @try_to_end_step(position) { return }

  @schedule.suspend(position, @key)
  @tally_held(position)
  @stop_awaiting(id)
}

fn Coordinator.stop_awaiting(edit self, id: ThreadId) {
  claim every other: ThreadId {
    @hold.moving.has(other) == (other != id and (old @hold).moving.has(other))
  }

  if @hold.moving.swap_remove(id) { @announce_standstill() }
}

fn Coordinator.drop_hit(edit self, id: ThreadId) { @hits.retain(other => other != id) }

// Drops the hit of a thread that has gone, even one that its step was about to report.
fn Coordinator.forget_thread(edit self, id: ThreadId) {
  claim every other: ThreadId { @hits.has(other) == (other != id and (old @hits).has(other)) }

  @drop_hit(id)
  if edit @step is some(step) and step.thread == id and step.end is none | some(:breakpoint) {
    step.end = :thread_ended
  }
}

// Tells the debugger if every thread has stopped.
fn Coordinator.announce_standstill(edit self) {
  if not @hold.moving.is_empty() { return }

  if @hold.tally.report is none { @hold.tally.write_report(requests: 1) }
  @wake_debugger()
}

fn Coordinator.wake_debugger(self) {
  if @debugger is some(key) { key.wake_all() }
}
