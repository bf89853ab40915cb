// Counts a thread's polls down to its next check-in with the coordinator. The count is tuned so
// that check-ins come a quarter of the pause target apart, however fast the interpreter runs.

// The rest of the target is left for code that slows down, and for waking the requester.
const check_ins_per_target = 4

pub type Length = Int where 1 <= it <= 1 << 32

// How often threads check in.
pub data Options {
  // How long a thread should take to stop, at most.
  pause_target: Duration = 1ms,
  // The most polls between two check-ins. It limits how far a thread overshoots the target when its
  // polls suddenly become slower. At the default, check-ins add very little to the fastest polls.
  max_countdown: Length = 16_384,
} where pause_target > 0s

pub fn check_in_interval(options: Options) -> Duration {
  options.pause_target / check_ins_per_target
}

// While a thread `is_stepped`, `left` is kept lower by this much. So each poll finds that it's used
// up, and no poll needs a second test.
const step_offset = 1 << 32

// While a thread `is_in_stretch`, `left` is kept higher by this much. So polls there count as usual
// without using it up, and the first one after the stretch finds out if they would have.
const stretch_credit = 1 << 48

// Why a poll has to check in before the countdown has run out.
//
// - `late`: the thread was slow to wake, or a hold is waiting for it. Each woken thread counts as
//   running, so if many on one core each ran a whole countdown, a request would wait for the sum.
// - `step_is_over`: the thread has to stop at this very poll.
// - `canceled`: a call has noticed a cancel, which only a poll can fail for.
// - `evicted`: every poll has to fail.
pub type Cut = late | step_is_over | canceled | evicted

pub type Countdown {
  left: Int,
  length: Length,
  started: MonotonicTime,
  options: Options,
  pub readonly cut: Cut? = none,
  pub readonly is_stepped: Bool = false,
  pub readonly is_in_stretch: Bool = false,
}
  claim @left <= @length - offset(@is_stepped, @is_in_stretch)

// Nothing is known about the interpreter's speed yet, so the first poll looks at the clock.
pub fn Countdown.new(options: Options, now: MonotonicTime) -> Countdown {
  Countdown { left: 1, length: 1, started: now, options }
}

// Counts `cost` polls, and returns true if it's time to check in, or the thread is being stepped.
// In a stretch, it only does so when it's time to `renew_credit`.
pub inline fn Countdown.tick(edit self, cost: u32) -> Bool {
  claim if @is_stepped and not @is_in_stretch { result }
  claim if @polls_left() <= 0 and not @is_in_stretch { result }
  claim @polls_left() == (old self).polls_left() - cost

  @left -= Int(cost)
  @left <= 0
}

pub fn Countdown.has_run_out(self) -> Bool { @left + offset(@is_stepped, @is_in_stretch) <= 0 }

pub spec fn Countdown.polls_left(self) -> Int { @left + offset(@is_stepped, @is_in_stretch) }

fn offset(is_stepped: Bool, is_in_stretch: Bool) -> Int {
  step_offset * Int(is_stepped) - stretch_credit * Int(is_in_stretch)
}

pub inline fn Countdown.set_in_stretch(edit self, is_in_stretch: Bool) {
  // A check-in that's due, or comes due in the stretch, is still due after it.
  claim @polls_left() == (old self).polls_left()

  @left += stretch_credit * (Int(is_in_stretch) - Int(@is_in_stretch))
  @is_in_stretch = is_in_stretch
}

// Forgets half of a stretch's polls when they've used up its credit, so that no number of them can
// overflow. The countdown has still run out.
pub fn Countdown.renew_credit(edit self) {
  require @is_in_stretch
  claim @polls_left() <= 0

  @left = stretch_credit / 2
}

// Polls are much slower in a step, so the pace is found afresh.
pub inline fn Countdown.set_stepped(edit self, is_stepped: Bool) {
  if is_stepped == @is_stepped { return }

  @is_stepped = is_stepped
  @length = 1
  @left = 1 - offset(@is_stepped, @is_in_stretch)
}

// Doubles a countdown that has run out, if it was so quick that twice as many polls still fit
// between two check-ins. That lets a new thread find its pace without troubling the coordinator.
pub fn Countdown.extend(edit self, now: MonotonicTime) -> Bool {
  claim if result {
    @length == 2 * old @length
      and @length <= @options.max_countdown
      and not @has_run_out()
      and 8 * (now - @started).micros() < @options.pause_target.micros()
  } else {
    @length == old @length and @left == old @left
  }

  if @is_cut_short() or 2 * @length > @options.max_countdown { return false }
  if @left + offset(@is_stepped, @is_in_stretch) + @length <= 0 { return false }
  if 2 * check_ins_per_target * (now - @started).micros() >= @options.pause_target.micros() {
    return false
  }

  @left += @length
  @length *= 2
  true
}

// Begins the next countdown, with a length that suits the pace of the one that has just run out.
pub fn Countdown.restart(edit self, now: MonotonicTime) {
  if not @is_cut_short() {
    polls = Size(@length - @left - offset(@is_stepped, @is_in_stretch))
    @length = next_length(@length, polls, now - @started, @options)
  }

  @cut = none
  @left = @length - offset(@is_stepped, @is_in_stretch)
  @started = now
}

// Makes the next poll check in. That says nothing about the pace, so the length stays as it is.
pub fn Countdown.cut_short(edit self, why: Cut) {
  @left = -offset(@is_stepped, @is_in_stretch)
  @cut = why
}

pub fn Countdown.is_cut_short(self) -> Bool { @cut is not none }

// Leaves out time that the thread didn't spend interpreting. The count carries on where it was,
// since a thread that restarted it at every blocking call might never be tuned.
pub fn Countdown.leave_out(edit self, time: Duration) { @started += time }

// A countdown shrinks at once, since one that's too long misses the target. It only doubles, since
// a short one may have been too quick to time.
fn next_length(length: Length, polls: Size, elapsed: Duration, options: Options) -> Length {
  spec is_short_enough = result * 4 * elapsed.micros() <= polls * options.pause_target.micros()
  spec one_more_is_too_long =
    (result + 1) * 4 * elapsed.micros() > polls * options.pause_target.micros()

  // At the measured pace, it's the longest that fits in a quarter of the target.
  claim result == 1 or is_short_enough
  claim result == min(2 * length, options.max_countdown) or one_more_is_too_long
  claim result <= 2 * length and result <= options.max_countdown

  longest = min(2 * length, options.max_countdown)
  if elapsed <= 0s { return longest }

  fitting = i128(polls) * options.pause_target.micros() / (check_ins_per_target * elapsed.micros())
  Int(fitting.clamp(1, longest))
}
