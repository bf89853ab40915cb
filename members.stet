// What the coordinator knows of each thread, and how it passes a thread's state from one holder to
// the next. schedule.stet decides whose turn it is.
part of safepoints

// A thread, and the custody of its state. Its `readiness` is for holds, and its `delays` are for
// reports.
type Member {
  name: Text,
  wake_key: tasks.Notify,
  is_lent: Bool,  // The thread, a visit or an action has its state.
  has_lease: Bool = false,
  has_gone: Bool = false,  // It was detached, and is removed when a requester returns its state.
  stalls: Stalls = Stalls {},
  readiness: Readiness,
  delays: Delays = Delays {},
}

// Puts the claimant in a thread's line, unless it's there already.
inline fn Coordinator.line_up(edit self, position: Int, claimant: Holder) {
  claim @schedule.has_threads_of(old @schedule) and @schedule.owes_as(old @schedule, claimant)

  if not @schedule.custody(position).has(claimant)
      and @schedule.join_line(position, claimant) is some(holder)
      and holder != claimant {
    @announce(position, holder)
  }

  @wake_next_sweep()
}

inline fn Coordinator.mark_lent(edit self, position: Int, is_lent: Bool) {
  if replace(edit @members[position].is_lent, is_lent) == is_lent {
    panic("a state has one holder at a time")
  }

  @lent += if is_lent { 1 } else { -1 }
}

inline fn Coordinator.lend(edit self, position: Int, edit state: S) {
  @mark_lent(position, true)
  @berths.exchange(@schedule, position, edit state)
}

inline fn Coordinator.put_back(edit self, position: Int, holder: Holder, edit state: S) {
  claim @ends_only_lease(@schedule.id_at(position), old @leases)
  claim holder == :thread or @leases.current == (old @leases).current

  @mark_lent(position, false)
  @berths.exchange(@schedule, position, edit state)
  if holder == :thread {
    @end_lease(position)
    @wake_suspenders(position)
  }
}

// Whether anyone is waiting for a running thread, which has caught up with the broadcasts.
fn Coordinator.is_awaited(self, position: Int) -> Bool {
  claim if 0 <= position < @schedule.size() and @schedule.is_caught_up(position) {
    id = @schedule.id_at(position)
    result or not @schedule.is_running(id) or @schedule.is_unwanted(id)
  }

  custody = @schedule.custody(position)
  not custody.line.is_empty() or not custody.suspensions.is_empty() or @is_wanted_by_hold(position)
}

fn Coordinator.offer_lane(edit self, position: Int) -> Size? {
  claim @schedule.has_threads_of(old @schedule)
  claim if 0 <= position < @schedule.size()
      and (old @schedule).custody(position).holder is some(holder) {
    @schedule.custody(position).holder == holder
  }

  claim every lease in (old @leases).current { @leases.current.has(lease) }
  claim if 0 <= position < @schedule.size()
      and (old @schedule).is_running(@schedule.id_at(position)) {
    @leases_only(@schedule.id_at(position), result, old @leases)
  }

  claim if 0 <= position < @schedule.size()
      and (old @schedule).is_unwanted(@schedule.id_at(position)) {
    @schedule.is_unwanted(@schedule.id_at(position))
  }

  // A thread that's being stepped has no lane, since a call has to end its step.
  if @leases.current.size == lane_count or @hold.is_on { return none }

  @catch_up(position)
  if @is_awaited(position) { return none }

  lease = try @leases.grant(@schedule.id_at(position))
  if lease % lane_count == @lanes.size { @lanes.push(Lane.new()) }
  @members[position].has_lease = true
  lease
}

inline fn Coordinator.end_lease(edit self, position: Int) {
  if replace(edit @members[position].has_lease, false) { @leases.end(@schedule.id_at(position)) }
}

fn Coordinator.identity(self, position: Int) -> Identity {
  Identity { id: @schedule.id_at(position), name: @members[position].name }
}

fn Coordinator.position_of_lent(self, id: ThreadId) -> Int {
  @schedule.position(id) else panic("a thread isn't removed while anyone is using its state")
}

fn Coordinator.wake_suspenders(self, position: Int) {
  for request in @schedule.custody(position).suspensions { request.wake_all() }
}

fn Coordinator.end_turn(edit self, position: Int, claimant: Holder) {
  claim if 0 <= position < @schedule.size() and (old @schedule).is_caught_up(position) {
    @schedule.is_caught_up(position)
  }

  claim if 0 <= position < @schedule.size() and claimant is :action(request) {
    id = @schedule.id_at(position)
    @schedule.owed(id, request)
      == (old @schedule).owed(id, request) - (old @schedule).custody(position).turns(claimant)
  }

  claim @schedule.others_owe_as(old @schedule, position)
  claim @schedule.owes_as(old @schedule, claimant)
  claim @schedule.has_threads_of(old @schedule)
  claim @schedule.stops_only((old @schedule).id_at(position), old @schedule)
  claim if claimant == :thread {
    not @schedule.is_running(@schedule.id_at(position))
  } else {
    @schedule.keeps_runners_of(old @schedule)
  }

  claim if claimant == :thread {
    id = @schedule.id_at(position)
    @is_held_if_done(id) and not @schedule.is_due_to_run(id)
  }

  if claimant == :thread { @tally_turn(position) }
  match @schedule.leave(position, claimant) {
    some(:pause) => {
      @tally_paused(claimant)
      @start_turns_if_stopped()
    }
    some(next) => @announce(position, next)
    none => {}
  }

  if claimant == :thread { @hold_if_stopped(position) }
}

fn Coordinator.catch_up(edit self, position: Int, last: Holder? = none) {
  claim @schedule.has_threads_of(old @schedule)
  claim if 0 <= position < @schedule.size() and last is none { @schedule.is_caught_up(position) }

  if @schedule.catch_up(position, last) is some(holder) { @announce(position, holder) }
  @wake_next_sweep()
}

// Tells the new holder of a thread's state that its turn has come.
fn Coordinator.announce(edit self, position: Int, holder: Holder) {
  claim (@pause.report is not none)
    == (old @pause.report is not none or (holder == :pause and @schedule.is_stopped()))

  match holder {
    :thread => @wake_thread(position)
    :pause => {
      @tally_paused(none)
      @start_turns_if_stopped()
    }
    :visit(request) => request.wake_all()
    :action(request) => {
      // The requester doesn't wait while it has any sleepers.
      edit sleepers = @asks[request].sleepers
      if sleepers.is_empty() { request.wake_all() }
      sleepers.push(@schedule.id_at(position))
    }
  }
}
