// A shortcut for a thread that makes many quick blocking calls. It parks its state in a lane of its
// own, and as far as the schedule knows it's still running. So a call touches nothing that's
// shared.
//
// A lane is only leased to a thread that nobody is waiting for, and each requester closes the lanes
// of its targets. That sends a running thread back to the schedule, and hands over a parked state.

import tasks
import ./schedule { ThreadId }

pub const lane_count = 64

const quick_call = 10us  // A call is quick if it takes no longer than this.

// How many quick calls in a row get a thread a lane, and how many stop its calls from being timed.
// A slow call that isn't timed makes the countdown start over, which costs as much as many timings.
const streak_for_lane = 4
const streak_for_trust = 200

// Of the calls that aren't timed, one in this many reads the clock as it returns.
const calls_per_look = 16

// A number is never used twice, and modulo `lane_count` it's the lane.
pub data Lease { thread: ThreadId, number: Size }

// Every coordinator numbers its leases in the same way, so a lane also has the `wake_key` of the
// thread that occupies it. The padding keeps two lanes' fields out of the same pair of cache lines.
pub type Lane<T: Owned> {
  pub readonly wake_key: tasks.Notify? = none,
  pub readonly closed_through: Size = 0,
  pub readonly parked_by: Size = 0,
  pub readonly state: T? = none,
  padding: [u8; 128] = [0; 128],
}
  // A lease that's been closed stays closed.
  claim every pub method { @closed_through >= old @closed_through }

pub fn Lane.new() -> Lane<T> { Lane {} }

// A thread calls this as soon as it's given a lease.
pub fn Lane.occupy(edit self, wake_key: tasks.Notify) { @wake_key = wake_key }

pub fn Lane.is_open(self, lease: Size, wake_key: tasks.Notify) -> Bool {
  lease > @closed_through and @wake_key == wake_key
}

// Gives the state back if the lane isn't open to it, or another state is still there. That happens
// if the lane is leased again while a StripedCoordinator is detaching its last thread.
pub inline fn Lane.park(edit self, lease: Size, wake_key: tasks.Notify, take state: T) -> T? {
  // No state is overwritten or lost, and only the occupant's is taken.
  claim if lease > old @closed_through and old @wake_key == wake_key and old @state is none {
    result is none and @parked_by == lease and identical(@state, state)
  } else {
    identical(result, state) and identical(self, old self)
  }

  claim @closed_through == old @closed_through

  if not @is_open(lease, wake_key) or @state is not none { return state }

  @parked_by = lease
  @state = state
  none
}

pub inline fn Lane.unpark(edit self, lease: Size) -> T? {
  // A state comes out once, and only for the lease that it was parked under.
  claim if old @parked_by == lease {
    identical(result, old @state) and @state is none
  } else {
    result is none and identical(@state, old @state)
  }

  claim @parked_by == old @parked_by and @closed_through == old @closed_through

  if @parked_by == lease { @state.take() } else { none }
}

// Returns the state, if it's parked. A close that comes late doesn't disturb the lane's next lease.
pub fn Lane.close(edit self, lease: Size) -> T? {
  claim @closed_through == max(old @closed_through, lease) and @parked_by == old @parked_by
  claim if old @parked_by == lease {
    identical(result, old @state) and @state is none
  } else {
    result is none and identical(@state, old @state)
  }

  @closed_through = max(@closed_through, lease)
  @unpark(lease)
}

// Which threads have lanes. `taken` has a bit for each lane.
pub type Leases { pub readonly current: List<Lease> = [], taken: u64 = 0, granted: Size = 0 }
  // A lane has one lease at a time.
  claim every i in 0..@current.size {
    every j in 0..i {
      @current[i].number % lane_count != @current[j].number % lane_count
    }
  }

  // Each lease has a higher quotient than the one before, so no number is used twice.
  claim every lease in @current { lease.number < (@granted + 1) * lane_count }
  claim every lane in 0..lane_count {
    has_bit(@taken, lane) == @current.any(lease => lease.number % lane_count == lane)
  }

spec fn has_bit(bits: u64, index: Int) -> Bool {
  require 0 <= index < 64

  (bits >> index) & 1 == 1
}

pub fn Leases.new() -> Leases { Leases {} }

pub fn Leases.of_thread(self, thread: ThreadId) -> Size? {
  @current.first_where(lease => lease.thread == thread)?.number
}

// Returns none if every lane is taken.
pub fn Leases.grant(edit self, thread: ThreadId) -> Size? {
  claim match result {
    some(number) => @current == old @current + [Lease { thread, number }]
      and number / lane_count == @granted
      and @granted > old @granted
    none => identical(self, old self)
      and every lane in 0..lane_count { @current.any(lease => lease.number % lane_count == lane) }
  }

  lane = Int((~@taken).trailing_zeros())
  if lane >= lane_count { return none }

  @taken |= 1 << lane
  @granted += 1
  number = Size(@granted * lane_count + lane)
  @current.push(Lease { thread, number })
  number
}

pub fn Leases.end(edit self, thread: ThreadId) {
  claim every lease in old @current { lease.thread == thread or @current.has(lease) }
  claim every lease in @current { (old @current).has(lease) }
  claim @granted == old @granted

  index = @current.find_where(lease => lease.thread == thread) else return
  @taken &= ~(1 << (@current.swap_remove(index).number % lane_count))
}

// Whether a thread's blocking calls are quick. Reading the clock would take as long as such a call,
// so after a long streak only one is timed for each check-in. The others count as time spent
// interpreting, which can only make the countdown shorter.
pub type CallPace { streak: u8 = 0, unseen_left: u8 = 0, pub readonly must_time: Bool = true }

pub fn CallPace.new() -> CallPace { CallPace {} }

pub fn CallPace.is_quick(self) -> Bool { @streak >= streak_for_lane }

// Counts a call that has returned, and returns whether the thread has to read the clock.
pub inline fn CallPace.count_return(edit self) -> Bool {
  if @unseen_left > 0 {
    @unseen_left -= 1
    return false
  }

  @unseen_left = calls_per_look - 1
  true
}

pub fn CallPace.record(edit self, time: Duration) {
  @streak = if time <= quick_call { min(@streak + 1, streak_for_trust) } else { 0 }
  @must_time = false
  if @streak < streak_for_trust { @time_next() }
}

pub fn CallPace.time_next(edit self) {
  @must_time = true
  @unseen_left = 0
}

// Has calls timed until there's another long streak, since some that weren't may have been slow.
pub fn CallPace.end_trust(edit self) {
  @streak = min(@streak, streak_for_lane)
  @time_next()
}
