// Calls that may block. The thread leaves its state behind for their length, so no request waits.
part of safepoints

// Makes a call that may block. No request waits for the thread meanwhile, and requesters may see
// and change its state. When the call ends, even by a failure, this waits until the thread may run
// again. If it has used up the thread's millisecond, the core's other tasks get a turn first, and
// the next poll fails if the thread is canceled. After a run of quick calls, that may come up to 16
// calls late.
//
// Put a time limit for the call inside `call`. One that's around this counts as a cancel of the
// thread, which is then evicted if it's held for 5 s more.
//
// Careful: inside a stretch this panics before it makes the call, and so do the thread's requests.
pub fn Thread.blocking<S: State, R: Owned, E>(edit self, call: fn() -> R fails E) -> R
    fails Interrupted | E uses Clock, Safepoints, tasks {
  if @countdown.is_in_stretch { panic("a thread can't block or make a request in a stretch") }

  left_at = if @calls.must_time { Clock.monotonic() } else { MonotonicTime.distant_past() }
  @step_aside()
  outcome = call() catch e {
    @come_back(left_at)
    fail e
  }

  @come_back(left_at)
  outcome
}

// Leaves the state in the thread's lane, or else in its berth.
inline fn Thread.step_aside(edit self) {
  proved require not @countdown.is_in_stretch

  if @lease is some(lease) and @calls.is_quick() {
    @state = Safepoints<S>.park(lease, @wake_key, replace(edit @state, S.empty())) else return
  }

  // `accept_eviction` leaves the thread no lane, so quick calls needn't test this.
  if @is_evicted { fail Interrupted.evicted }

  @check_coordinator()
  @lease = none
  Safepoints<S>.release(@id, :thread, edit @state)
}

// Takes the state back after a call, which began at `left_at` if it's being timed.
inline fn Thread.come_back(edit self, left_at: MonotonicTime) {
  if @calls.count_return() {
    now = Clock.monotonic()
    if @calls.must_time { @record_call(now - left_at) }
    if @is_slice_over(now) { return @yield_after_call(now) }
  }

  if @lease is some(lease) and take Safepoints<S>.unpark(lease) is some(state) {
    @state = state
  } else {
    @wait_for_turn()
  }
}

// This can't be left to a check-in, since calls don't count down.
fn Thread.yield_after_call(edit self, now: MonotonicTime) {
  // The next thread to run on this core may need the lane.
  if @lease is some(lease) and take Safepoints<S>.unpark(lease) is some(state) {
    Safepoints<S>.deliver(@id, state)
  }

  @yield_and_go_on(now)
  @begin_slice()
  if tasks.is_canceled() { @countdown.cut_short(:canceled) }
}

fn Thread.record_call(edit self, time: Duration) {
  @calls.record(time)
  @countdown.leave_out(time)
}
