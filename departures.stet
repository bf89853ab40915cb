// How the coordinator lets go of a thread, a request or a debugger that has ended, even by a panic.
// A thread whose state was lost with a requester is evicted.
part of safepoints

pub Coordinator<S> is Departures {
  fn has_key(self, key: tasks.Notify) -> Bool { key == @key }

  // Returns the thread's lease, if it had one. A state that was parked under that is dropped.
  fn detach(edit self, id: ThreadId) -> Size? uses Clock, tasks {
    claim @schedule.stops_only(id, old @schedule) and @keeps_hits(old @hits, id)

    lease = @leases.of_thread(id)
    if lease is some(number) { _ = @lanes[number % lane_count].close(number) }
    @dismiss(id)
    lease
  }

  fn end_stop(edit self, request: tasks.Notify) uses Clock, tasks {
    claim every other: tasks.Notify {
      if other != request and (old self).has_turn(other) { @has_turn(other) }
    }

    if @berths.are_lent and @has_turn(request) { @evict_lost() }

    @withdraw_stop(request)
  }

  fn end_ask(edit self, request: tasks.Notify) uses Clock, tasks {
    claim @schedule.owes_as(old @schedule, :action(request))

    _ = @withdraw_action(request)
  }

  fn end_visit(edit self, id: ThreadId, request: tasks.Notify) uses Clock, tasks {
    if @schedule.position(id) is some(position) { @take_back(position, :visit(request)) }
  }

  fn end_suspension(edit self, id: ThreadId, request: tasks.Notify) uses Clock, tasks {
    claim every thread: ThreadId {
      every other: tasks.Notify {
        other == request or @schedule.keeps_halt(old @schedule, thread, other)
      }
    }

    claim if request != @key and (old self).is_hold_kept() { @is_hold_kept() }

    position = @schedule.position(id) else return
    if @schedule.end_suspension(position, request) is some(next) { @announce(position, next) }
    @wake_next_sweep()
  }

  fn detach_debugger(edit self, key: tasks.Notify) uses Clock, tasks {
    claim if old @debugger == key {
      @debugger is none and @hits.is_empty() and @step is none and @has_ended_hold(old @hold)
    } else {
      identical(self, old self)
    }

    claim @schedule.keeps_halts_except(@key, old @schedule)

    if @debugger != key { return }

    @debugger = none
    @hits.clear()
    @step = none
    @end_hold()
  }
}

// Ends a request's claim on a thread, whether or not its turn had come. A requester that panics
// never returns what it borrowed, and a thread can't go on without it.
fn Coordinator.take_back(edit self, position: Int, claimant: Holder) {
  claim @schedule.owes_as(old @schedule, claimant)
  claim claimant == :thread or @schedule.keeps_runners_of(old @schedule)

  if @schedule.holder(position) == claimant and @members[position].is_lent {
    @evict(position)
  } else {
    @end_turn(position, claimant)
  }
}

// Removes a thread, unless a requester is at work on its state. A full stop has to wait for that.
fn Coordinator.dismiss(edit self, id: ThreadId) {
  claim @schedule.stops_only(id, old @schedule) and @keeps_hits(old @hits, id)

  position = @schedule.position(id) else return
  if @members[position].is_lent and @schedule.custody(position).holder != :thread {
    @members[position].has_gone = true
    @forget_thread(id)
    @hold_if_stopped(position)
  } else {
    @evict(position)
  }
}

// Removes a thread that may be waiting for its state.
fn Coordinator.evict(edit self, position: Int) {
  claim @schedule.stops_only((old @schedule).id_at(position), old @schedule)

  @members[position].wake_key.wake_all()
  @remove(position)
}

inline fn Coordinator.remove_gone(edit self, position: Int) {
  if @schedule.custody(position).holder == :thread { panic("a thread that has gone doesn't run") }

  @remove(position)
}

// This moves the last thread into the same position.
fn Coordinator.remove(edit self, position: Int) {
  claim every id: ThreadId {
    (@schedule.position(id) is none)
      == ((old @schedule).position(id) is none or (old @schedule).position(id) == position)
  }

  claim @schedule.stops_only((old @schedule).id_at(position), old @schedule)

  id = @schedule.id_at(position)
  for waiting in @schedule.custody(position).line {
    if waiting is :visit(request) { request.wake_all() }
  }

  for request, edit ask in @asks {
    if ask.end_errand(id) or @schedule.has(position, :action(request)) { ask.count_answer(request) }
  }

  @wake_suspenders(position)
  @leaving.retain(other => other != id)
  @end_lease(position)
  last_holder = @schedule.holder(position)
  if last_holder == :thread { @tally_turn(position) }
  if @hold.moving.has(id) { @tally_held(position) }

  @berths.remove(@schedule, position)
  @schedule.remove(position)
  @lent -= Int(@members.swap_remove(position).is_lent)
  @tally_paused(last_holder)
  @start_turns_if_stopped()
  @forget_thread(id)
  @stop_awaiting(id)
  _ = @stall_times.swap_remove(id)
  @wake_next_sweep()
}
