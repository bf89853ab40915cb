// A shortcut for a thread that makes many quick blocking calls. It parks its state in a lane of its
// own, and as far as the schedule knows it's still running. So a call touches nothing that's
// shared.
//
// A lane is only leased to a thread that nobody is waiting for, and each requester closes the lanes
// of its targets. That sends a running thread back to the schedule, and hands over a parked state.

import ./schedule { ThreadId }

pub const lane_count = 64

const quick_call = 10us  // A call is quick if it takes no longer than this.

// How many quick calls in a row get a thread a lane, and how many stop its calls from being timed.
// A slow call that isn't timed makes the countdown start over, which costs as much as many timings.
const streak_for_lane = 4
const streak_for_trust = 200

// A number is never used twice, and modulo `lane_count` it's the lane.
pub data Lease { thread: ThreadId, number: Size }

// The padding keeps two lanes' fields out of the same pair of cache lines.
pub type Lane<T: Owned> {
  pub readonly closed_through: Size = 0,
  pub readonly parked_by: Size = 0,
  pub readonly state: T? = none,
  padding: [u8; 128] = [0; 128],
}
  // A lease that's been closed stays closed.
  claim every pub method { @closed_through >= old @closed_through }

pub fn Lane.new() -> Lane<T> { Lane {} }

pub fn Lane.is_open(self, lease: Size) -> Bool { lease > @closed_through }

// Gives the state back if the lease has been closed.
pub inline fn Lane.park(edit self, lease: Size, take state: T) -> T? {
  claim (result is none) == (lease > old @closed_through)

  if not @is_open(lease) { return state }

  @parked_by = lease
  @state = state
  none
}

pub inline fn Lane.unpark(edit self, lease: Size) -> T? {
  if @parked_by == lease { @state.take() } else { none }
}

// Returns the state, if it's parked. A close that comes late doesn't disturb the lane's next lease.
pub fn Lane.close(edit self, lease: Size) -> T? {
  claim lease <= @closed_through and (@parked_by != lease or @state is none)
  claim (result is not none) == (old @parked_by == lease and old @state is not none)

  @closed_through = max(@closed_through, lease)
  @unpark(lease)
}

// Which threads have lanes. `taken` has a bit for each lane.
pub type Leases { pub readonly current: List<Lease> = [], taken: u64 = 0, granted: Size = 0 }

pub fn Leases.new() -> Leases { Leases {} }

pub fn Leases.of_thread(self, thread: ThreadId) -> Size? {
  @current.first_where(lease => lease.thread == thread)?.number
}

// Returns none if every lane is taken.
pub fn Leases.grant(edit self, thread: ThreadId) -> Size? {
  lane = Int((~@taken).trailing_zeros())
  if lane >= lane_count { return none }

  @taken |= 1 << lane
  @granted += 1
  number = Size(@granted * lane_count + lane)
  @current.push(Lease { thread, number })
  number
}

pub fn Leases.end(edit self, thread: ThreadId) {
  index = @current.find_where(lease => lease.thread == thread) else return
  @taken &= ~(1 << (@current.swap_remove(index).number % lane_count))
}

// Whether a thread's blocking calls are quick. Reading the clock would take as long as such a call,
// so after a long streak only one is timed for each check-in. The others count as time spent
// interpreting, which can only make the countdown shorter.
pub type CallPace { streak: u8 = 0, pub readonly must_time: Bool = true }

pub fn CallPace.new() -> CallPace { CallPace {} }

pub fn CallPace.is_quick(self) -> Bool { @streak >= streak_for_lane }

pub fn CallPace.record(edit self, time: Duration) {
  @streak = if time <= quick_call { min(@streak + 1, streak_for_trust) } else { 0 }
  @must_time = @streak < streak_for_trust
}

pub fn CallPace.time_next(edit self) { @must_time = true }
