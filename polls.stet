// Polls, which nearly always just count down, and the check-ins that they lead to.
part of safepoints

// Marks a safe place, where requesters may see and change `state`. Call it on every loop's back
// edge and in every call, or for every instruction. Nearly always, it's one subtraction and one
// branch. Inside an `unbroken` stretch, it's only counted.
//
// Before a step that takes as long as many polls, pass that number as `cost`.
pub inline fn Thread.poll(edit self, cost: u32 = 1) fails Interrupted
    uses Clock, Safepoints, tasks {
  // In a stretch, it can't fail, and changes nothing but the count.
  spec counted = (old @countdown).polls_left() - cost
  claim if (old self).is_unbroken() {
    succeeds
      and identical(self, Thread { ..old self, countdown: @countdown })
      and @is_unbroken()
      and (@countdown.polls_left() == counted or (counted <= 0 and @countdown.polls_left() <= 0))
  }

  if @countdown.tick(cost) { @finish_poll() }
}

// A poll has just one test, so the countdown also sends it here for each thing that's unusual.
fn Thread.finish_poll(edit self) {
  if @is_evicted { fail Interrupted.evicted }
  if @countdown.is_in_stretch { return @countdown.renew_credit() }

  // Outside a step, the countdown has run out. A second test of that there would cost the
  // interpreter's own loop a register, and bench/busy.stet a tenth of its speed.
  if @countdown.is_stepped {
    @count_toward_step()
    if not @countdown.has_run_out() { return }
  }

  @check_in()
}

// Does what requests are waiting for, and gives up the core if that's due.
inline fn Thread.check_in(edit self) {
  proved require not @countdown.is_in_stretch

  now = Clock.monotonic()
  must_yield = @countdown.is_cut_short() or @is_slice_over(now)
  if not must_yield and @countdown.extend(now) { return }

  @retune(now)
  must_stop = not @has_open_lane() and @do_duties(now)
  if must_stop or must_yield { @stop_at_poll() }
}

// Begins to measure the pace of polls and calls afresh.
inline fn Thread.retune(edit self, now: MonotonicTime) {
  @countdown.restart(now)
  @calls.time_next()
}

// Each request closes its targets' lanes, so a thread whose lane is open has no duties.
inline fn Thread.has_open_lane(self) -> Bool {
  @lease is some(lease) and Safepoints<S>.is_open(lease, @wake_key)
}

// Does the actions that the thread owes, and returns whether it has to stop.
fn Thread.do_duties(edit self, now: MonotonicTime) -> Bool {
  proved require not @countdown.is_in_stretch

  @check_coordinator()
  duties = Safepoints<S>.check_in(@id, @calls.is_quick())
  @set_lease(duties.lease)
  if not duties.errands.is_empty() {
    @perform(duties.errands)
    @countdown.leave_out(Clock.monotonic() - now)
  }

  duties.must_stop
}

// The thread gives up its state even just to yield, so that no request waits for its core's other
// tasks.
inline fn Thread.stop_at_poll(edit self) {
  proved require not @countdown.is_in_stretch

  @stand_by(is_hit: false, () => {})
  @begin_slice()
  if tasks.is_canceled() { fail Interrupted.canceled }
}
