// What an interpreter thread calls.
part of safepoints

// An interpreter thread. It can be a core's only task, or share the core with others.
//
// Careful: it panics if it's used under another coordinator for the same type of state.
//
// It lies in its task's frame, whose memory comes in steps of 512 bytes, so keep it small.
pub unique type Thread<S: State> {
  pub readonly id: ThreadId,
  pub state: S,
  // This wakes the thread when its turn comes. It also tells it from other coordinators' threads,
  // which may have the same id and lease.
  wake_key: tasks.Notify,
  countdown: Countdown,
  last_yield: MonotonicTime,
  calls: CallPace = CallPace.new(),
  lease: Size? = none,
  is_evicted: Bool = false,
}

// Whether the thread is in a stretch. An evicted one never begins one.
spec fn Thread.is_unbroken(self) -> Bool { @countdown.is_in_stretch and not @is_evicted }

// Why a thread has to stop interpreting.
//
// - `canceled`: its task was canceled or is past its deadline. It still has its state, and counts
//   as running while it unwinds.
// - `evicted`: it couldn't get its state back, because it was still held 5 s after a cancel, or a
//   requester panicked while it had the state. It's no longer a thread of the coordinator's, so it
//   must run no more interpreter code at all.
pub type Interrupted = canceled | evicted

Interrupted is Shown {
  fn text(self) -> LogLine {
    match self {
      :canceled => "the interpreter thread was canceled"
      :evicted => "the interpreter thread couldn't get its state back"
    }
  }
}

unique type Attachment { id: ThreadId } cleanup Departures.detach(id)

// Makes the calling task an interpreter thread while it runs `interpret`. If a full stop is under
// way, `interpret` begins after it. The name is for reports, and needn't be unique.
pub fn run_thread<S: State, R: Owned, E>(
  name: Str,
  take state: S,
  interpret: fn(edit Thread<S>) -> R fails E,
) -> R fails Interrupted | E uses Departures, Clock, Safepoints, tasks {
  check_providers<S>()
  Admission { id, wake_key, options, must_wait } = Safepoints<S>.attach(name, edit state, S.empty())
  attachment = Attachment { id }

  now = Clock.monotonic()
  countdown = Countdown.new(options, now)
  var thread = Thread { id, state, wake_key, countdown, last_yield: now }
  if must_wait { thread.wait_for_turn() }
  outcome = interpret(edit thread) catch e {
    thread.leave(attachment)
    fail e
  }

  thread.leave(attachment)
  outcome
}

// Marks a safe place that isn't a poll. If a debugger is attached, this is a hit: the thread stops
// here, and the program is held until the debugger has been told and resumes it. Inside a stretch,
// it does nothing.
pub fn Thread.breakpoint(edit self) fails Interrupted uses Clock, Departures, Safepoints, tasks {
  claim if (old self).is_unbroken() { succeeds and identical(self, old self) }

  if @is_evicted { fail Interrupted.evicted }
  if @countdown.is_in_stretch or Safepoints<S>.ignores_hit(@id, @wake_key) { return }

  @check_coordinator()
  check_providers<S>()
  @stand_by(is_hit: true, () => close_lanes<S>())
}

inline fn Thread.set_lease(edit self, lease: Size?) {
  @lease = lease
  if lease is some(number) { Safepoints<S>.occupy(number, @wake_key) }
}

// Leaves the state in its berth, calls `meanwhile`, and lets the core's other tasks have a turn.
// It doesn't use a lane, where a step would take this for an outside call.
fn Thread.stand_by(edit self, is_hit: Bool, meanwhile: fn()) {
  proved require not @countdown.is_in_stretch

  left_at = Clock.monotonic()
  @lease = none
  Safepoints<S>.stand_by(@id, is_hit, edit @state)
  meanwhile()
  @yield_and_go_on(left_at)
}

// Lets the core's other tasks have a turn, and then takes the state from its berth.
fn Thread.yield_and_go_on(edit self, left_at: MonotonicTime) {
  yield_for_thread()
  @record_call(Clock.monotonic() - left_at)
  @calls.end_trust()
  @wait_for_turn()
}

inline fn Thread.try_turn(edit self) -> Turn? {
  Safepoints<S>.collect(@id, edit @state, @calls.is_quick())
}

// Waits for the thread's turn, and takes its state from its berth.
fn Thread.wait_for_turn(edit self) {
  var turn = @try_turn()
  if turn is none {
    // A cancel mustn't let the thread run while it's held, so this wait outlasts one.
    start = Clock.monotonic()
    wake_key = @wake_key
    turn = as_cleanup(() => wait_for(wake_key, () => @try_turn()))
    @countdown.leave_out(Clock.monotonic() - start)
  }

  match turn {
    some(:granted(is_late, is_stepped, lease)) => {
      @set_lease(lease)
      @countdown.set_stepped(is_stepped)
      if is_late { @countdown.cut_short(:late) }
    }
    some(:gone) | none => {
      @accept_eviction()
      fail Interrupted.evicted
    }
  }
}

// Waits until `pick` has something, or returns none if the task is canceled first.
fn wait_for<T: Owned>(wake_key: tasks.Notify, pick: nonblocking fn() -> T?) -> T? {
  if pick() is some(found) { return found }
  if take wake_key.wait_for_item(pick) is :ok(found) { found } else { none }
}

// From here on, each of the thread's polls and calls fails.
inline fn Thread.accept_eviction(edit self) {
  Safepoints<S>.evict_self(@id)
  @is_evicted = true

  // Quick polls and calls don't test `is_evicted`, so neither may be quick again. With a lease,
  // `step_aside` would try the lane first.
  @countdown.cut_short(:evicted)
  @lease = none
}

// Does the actions that were asked for since the last check-in.
fn Thread.leave(edit self, take attachment: Attachment) {
  if @is_evicted { return }

  errands = Safepoints<S>.begin_leaving(@id)
  if errands.is_empty() { attachment.cancel_cleanup() } else { @perform(errands) }
}

// Returns the threads that are in `run_thread` now, in no particular order.
pub fn threads<S: State>() -> List<Identity> uses Safepoints { Safepoints<S>.threads() }
