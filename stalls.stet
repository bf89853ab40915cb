// Keeps requests from waiting for a thread that can't get its core.
//
// A thread that's told that it may go on is the holder from then, so that it takes a step between
// two requests. It's stalled if it's slow to collect its state, and then a waiting requester passes
// it over. Its wake is still on its way, so it asks again when its core is free, as if it had
// returned from a call.
//
// That alone would starve a thread whose core is never free at the right time. So one that stalls
// again before it has run keeps a place in line, and is favored in two ways. A pause stops its
// neighbors too, so it's enough to wake it before them. Other requests let them run on, and can
// fall into step with them, so after those it's given longer each time.
part of safepoints

// This is ample for waking an idle core, which a very short pause target isn't.
const time_to_wake = 500us

// The other half of the target is left for waking the requester.
fn time_to_stall(options: Options) -> Duration { options.pause_target / 2 }

// A member's stalls.
type Stalls {
  // When it got a turn that it had to wait for, until it collects its state or is passed over.
  woken_at: MonotonicTime? = none,
  // How often it has asked for its state and then been passed over, since it last ran.
  count: Size = 0,
  has_asked: Bool = false,
  passed_over_at: MonotonicTime = MonotonicTime.distant_past(),
  // When it last collected its state while stalled, and before it was passed over.
  went_on_at: MonotonicTime = MonotonicTime.distant_past(),
}

// This grows with each stall, but only to twice as long as requests have just kept the thread. So
// quick requests never wait longer for it.
fn Stalls.time_earned(self, now: MonotonicTime) -> Duration {
  max(time_to_wake, min(time_to_wake * @count * @count, (now - @passed_over_at) * 2))
}

// Tells a thread that it may go on, and those behind it to watch that it does.
fn Coordinator.wake_thread(edit self, position: Int) {
  now = Clock.monotonic()
  edit member = @members[position]
  member.stalls.woken_at = now
  member.wake_key.wake_all()
  @set_stall_time(position, now, member.stalls.time_earned(now))

  for waiting in @schedule.custody(position).line {
    if waiting is :visit(request) | :action(request) { request.wake_all() }
  }

  @tally_let_go(position, now)
  if @schedule.is_pausing { @announce_turn() }
  if @is_timing_hold() { @wake_debugger() }
}

// Announces the new holders of the states that a pause has given up, or a hold has freed.
fn Coordinator.announce_all(edit self, take handovers: List<Handover>) {
  if handovers.is_empty() { return }

  start = Clock.monotonic()
  handovers.sort_by_int(handover => -@members[handover.position].stalls.count)
  for Handover { position, to } in handovers { @announce(position, to) }

  // No thread can collect its state until the lock is free. That takes a while if there are many
  // thousands, and their core then needs about as long to take in the wakes.
  now = Clock.monotonic()
  for Handover { position, to } in handovers {
    if to == :thread { @set_stall_time(position, now, time_to_wake + (now - start)) }
  }
}

// A thread that has stalled since it last ran is given at least `least`.
fn Coordinator.set_stall_time(edit self, position: Int, from: MonotonicTime, least: Duration) {
  usual = time_to_stall(@options)
  time = if @members[position].stalls.count == 0 { usual } else { max(usual, least) }
  @stall_times[@schedule.id_at(position)] = from + time
}

// Notes that a thread is collecting its state, and returns whether it's late.
inline fn Coordinator.end_wake(edit self, position: Int) -> Bool {
  edit member = @members[position]
  member.readiness = Readiness { is_ready: false }
  has_stalled = replace(edit member.stalls.count, 0) > 0
  woken_at = member.stalls.woken_at.take() else return has_stalled
  now = Clock.monotonic()
  _ = @stall_times.swap_remove(@schedule.id_at(position))
  if now - woken_at >= time_to_stall(@options) { member.stalls.went_on_at = now }
  has_stalled or now - woken_at > countdown.check_in_interval(@options)
}

// Ends the turn of a thread that hasn't collected its state.
fn Coordinator.pass_over_thread(edit self, position: Int, now: MonotonicTime) {
  require 0 <= position < @schedule.size()
  claim @schedule.stops_only((old @schedule).id_at(position), old @schedule)
  claim @schedule.has_threads_of(old @schedule)

  if @members[position].is_lent { panic("a thread that has its state isn't stalled") }

  @catch_up(position)
  keeps_place = @members[position].stalls.count > 0 and @is_awaited(position)
  @end_turn(position, :thread)
  spec passed = @schedule
  if keeps_place { _ = @schedule.join_line(position, :thread) }
  prove @schedule.owes_as(passed, none)
  @wake_next_sweep()

  _ = @stall_times.swap_remove(@schedule.id_at(position))
  edit member = @members[position]
  member.stalls.woken_at = none
  member.stalls.count += Int(replace(edit member.stalls.has_asked, false))
  member.stalls.passed_over_at = now
}
