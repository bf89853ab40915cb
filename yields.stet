// Giving the core's other tasks a turn. Threads and requesters each do so about once a millisecond,
// and never with a state in hand.
//
// There are three ways, since their callers need different things. Each may take a second call to
// get that.
//
// - A thread keeps its own time, and has to give a turn even when it's canceled.
// - A requester keeps nothing between its requests, so it leaves the time to its task.
// - A requester that's answering for sleepers has to hear of a cancel, and then stops at once.
part of safepoints

// How long a thread runs or makes calls before it lets the other tasks of its core have a turn, and
// looks for a cancel.
const time_slice = 1ms

// How long a requester answers for sleepers before it looks for a cancel. That leaves the rest of a
// millisecond for giving up.
const sweep_slice = 500us

inline fn Thread.begin_slice(edit self) { @last_yield = Clock.monotonic() }

inline fn Thread.is_slice_over(self, now: MonotonicTime) -> Bool { now - @last_yield >= time_slice }

// `yield_now` wouldn't do here, since its millisecond only begins at its first call after a wait.
inline fn yield_for_thread() {
  // The first sleep after a cancel or a deadline ends with no turn for anyone.
  if tasks.sleep(0s) is not :woke { _ = tasks.sleep(0s) }
}

// This only yields if the requester has had the core for a millisecond. A debugger's holds, waits
// and steps begin with it too.
fn yield_before_request() {
  // `yield_now` counts from its first call after a wait. So if one yields, the next starts the
  // count.
  _ = tasks.yield_now()
  _ = tasks.yield_now()
}

inline fn yield_between_sleepers() {
  // A cancel from another task only arrives at a wait. If that task's timer has just run out, it
  // may be queued behind this one.
  if tasks.sleep(0s) is :woke { _ = tasks.sleep(0s) }
}
