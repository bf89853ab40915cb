// Polls, which nearly always just count down, and the check-ins that they lead to.
part of safepoints

// Marks a safe place, where requesters may see and change `state`. Call it on every loop's back
// edge and in every call, or for every instruction. Nearly always, it's one subtraction and one
// branch. Inside an `unbroken` stretch, it's only counted.
//
// Before a step that takes as long as many polls, pass that number as `cost`.
pub inline fn Thread.poll(edit self, cost: u32 = 1) fails Interrupted
    uses Clock, Safepoints, tasks {
  // In a stretch, it can't fail, and changes nothing but the count.
  spec counted = (old @countdown).polls_left() - cost
  claim if (old self).is_unbroken() {
    succeeds
      and identical(self, Thread { ..old self, countdown: @countdown })
      and @is_unbroken()
      and (@countdown.polls_left() == counted or (counted <= 0 and @countdown.polls_left() <= 0))
  }

  if @countdown.tick(cost) { @check_in() }
}

fn Thread.check_in(edit self) {
  if @is_evicted { fail Interrupted.evicted }
  if @countdown.is_in_stretch { return @countdown.renew_credit() }

  if @countdown.is_stepped {
    @check_coordinator()
    if not Safepoints<S>.count_poll(@id) { @countdown.cut_short() }
    if not @countdown.has_run_out() { return }
  }

  now = Clock.monotonic()
  must_yield = @countdown.is_cut_short or now - @last_yield >= time_slice
  if not must_yield and @countdown.extend(now) { return }

  @countdown.restart(now)
  @calls.time_next()
  is_in_lane = @lease is some(lease) and Safepoints<S>.is_open(lease, @wake_key)
  must_stop = not is_in_lane and @do_duties(now)
  if not must_stop and not must_yield { return }

  // The thread steps aside even just to yield, so that no request waits for its core's other tasks.
  @stand_by(is_hit: false, () => {})
  @last_yield = Clock.monotonic()
  if tasks.is_canceled() { fail Interrupted.canceled }
}

// Returns whether the thread has to stop.
fn Thread.do_duties(edit self, now: MonotonicTime) -> Bool {
  proved require not @countdown.is_in_stretch

  @check_coordinator()
  duties = Safepoints<S>.check_in(@id, @calls.is_quick())
  @set_lease(duties.lease)
  if not duties.errands.is_empty() {
    @perform(duties.errands)
    @countdown.leave_out(Clock.monotonic() - now)
  }

  duties.must_stop
}
