// How a Coordinator answers Safepoints. Each operation is short, and runs under its one lock. They
// have to be in one block, so each subject's helpers are in its own file.
part of safepoints

pub Coordinator<S> is Safepoints<S> {
  fn key(self) -> tasks.Notify { @key }

  fn threads(self) -> List<Identity> {
    var threads = List<Identity>()
    for position, member in @members {
      if not member.has_gone { threads.push(@identity(position)) }
    }

    threads
  }

  fn attach(edit self, name: Str, edit state: S, take stand_in: S) -> Admission uses tasks {
    // A thread that's born during a pause or a hold is left with the stand-in, and any other is the
    // holder.
    claim result.must_wait == (@schedule.is_pausing or @hold.is_on)
    claim @schedule.is_running(result.id) == not result.must_wait
    claim identical(state, if result.must_wait { stand_in } else { old state })
    claim every id: ThreadId {
      every request: tasks.Notify {
        @schedule.owed(id, request) == (old @schedule).owed(id, request)
      }
    }

    claim @leases.current == (old @leases).current
    claim every id: ThreadId {
      every request: tasks.Notify {
        id == result.id or @schedule.keeps_halt(old @schedule, id, request)
      }
    }

    @threads_born += 1
    id = ThreadId(@threads_born)
    wake_key = tasks.Notify.new()
    must_wait = @schedule.is_pausing or @hold.is_on
    kept = if must_wait { replace(edit state, stand_in) } else { stand_in }
    @berths.held.push(Stopped { id, name, state: kept })
    readiness = Readiness { is_ready: must_wait }
    @members.push(Member { name, wake_key, is_lent: not must_wait, readiness })
    @lent += Int(not must_wait)
    @schedule.add(id)
    if @hold.is_on {
      position = @schedule.size() - 1
      @schedule.suspend(position, @key)
      _ = @schedule.leave(position, :thread)
    }

    Admission { id, wake_key, options: @options, must_wait }
  }

  fn wake_key_of(self, id: ThreadId) -> tasks.Notify? {
    @members[try @schedule.position(id)].wake_key
  }

  fn check_in(edit self, id: ThreadId, wants_lane: Bool) -> Duties<S.Action> uses Clock, tasks {
    // The thread only runs on if nobody is waiting for it.
    claim if (old @schedule).is_running(id) and not result.must_stop { @schedule.is_unwanted(id) }

    // The thread is given each action that it owes, once, and then owes none.
    claim if (old @schedule).is_running(id) { @hands_out(result.errands, id, old @schedule) }
    claim if (old @schedule).is_running(id) { @leases_only(id, result.lease, old @leases) }
    claim @ends_only_lease(id, old @leases)

    position = @position_of_lent(id)
    @end_lease(position)
    errands = @take_errands(position)
    must_stop = @is_awaited(position)
    Duties { errands, must_stop, lease: if wants_lane { @offer_lane(position) } else { none } }
  }

  // Has a thread join the line for its own state, and returns none until its turn. Then the state
  // is swapped with its stand-in.
  fn collect(edit self, id: ThreadId, edit state: S, wants_lane: Bool) -> Turn? uses Clock, tasks {
    // A thread that gets its state counts as running.
    claim if result is some(:granted(_, _, _)) {
      @schedule.is_running(id)
    } else {
      identical(state, old state)
    }

    // It doesn't get that during a full stop, or while it's suspended.
    claim if (old @schedule).is_stopped() { result is not some(:granted(_, _, _)) }
    claim every request: tasks.Notify {
      if (old @schedule).is_halted(id, request) { result is not some(:granted(_, _, _)) }
    }

    spec offered = if result is some(:granted(_, _, lease)) { lease } else { none }
    claim @leases_only(id, offered, old @leases)

    // It only ever passes over the thread that's asking, if that was woken and there's a hold.
    claim @schedule.stops_only(id, old @schedule)
    claim ((old @hold).is_on and (old @stall_times).has(id))
      or @schedule.keeps_runners_of(old @schedule)

    position = @schedule.position(id) else return :gone
    if @has_stalled_in_hold(position) { @pass_over_thread(position, Clock.monotonic()) }

    @line_up(position, :thread)
    @members[position].readiness.is_ready = true
    if @schedule.custody(position).holder != :thread {
      @members[position].stalls.has_asked = true
      return none
    }

    // A requester may have taken the thread's state from its lane, and be about to deliver it.
    if @members[position].is_lent { return none }

    is_late = @end_wake(position) or @is_wanted_by_hold(position)
    @lend(position, edit state)
    :granted(is_late, @is_stepping(id), if wants_lane { @offer_lane(position) } else { none })
  }

  // Like `collect`, for a visit.
  fn borrow(edit self, id: ThreadId, request: tasks.Notify, edit state: S) -> Loan?
      uses Clock, tasks {
    // A thread that's being visited doesn't count as running, and none is visited in a full stop.
    claim if result == :lent { not @schedule.is_running(id) } else { identical(state, old state) }
    claim if (old @schedule).is_stopped() { result != :lent }

    position = @schedule.position(id) else return :gone
    @line_up(position, :visit(request))
    if @schedule.custody(position).holder != :visit(request) { return none }

    @lend(position, edit state)
    :lent
  }

  fn release(edit self, id: ThreadId, holder: Holder, edit state: S) uses Clock, tasks {
    claim @schedule.stops_only(id, old @schedule)
    claim @schedule.owes_as(old @schedule, holder)
    claim @ends_only_lease(id, old @leases) and (holder == :thread or @keeps_leases_of(old self))
    claim if holder == :thread {
      not @schedule.is_running(id)
    } else {
      @schedule.keeps_runners_of(old @schedule)
    }

    position = @position_of_lent(id)
    @put_back(position, holder, edit state)
    if @members[position].has_gone { @remove_gone(position) } else { @end_turn(position, holder) }
  }

  // Returns how long it is until another thread could be stalled. A request for a full stop passes
  // its key, and leaves this to any that's ahead of it, since thousands may be waiting.
  fn pass_over_stalled(edit self, stop: tasks.Notify?) -> Duration? uses Clock, tasks {
    // Only a thread that was woken, and is listed as not having collected its state, is stopped.
    claim every id: ThreadId {
      if (old @schedule).is_running(id) and not (old @stall_times).has(id) {
        @schedule.is_running(id)
      }
    }

    is_behind = stop is some(request) and @stops.next_turn() is some(next) and next != request
    if is_behind or @stall_times.is_empty() { return none }

    now = Clock.monotonic()
    for id in @stall_times.filter_map((id, time) => if time <= now { id } else { none }) {
      position = @schedule.position(id) else panic("a thread that has gone isn't woken")
      @pass_over_thread(position, now)
    }

    (try @stall_times.values().min()) - now
  }

  fn occupy(edit self, lease: Size, wake_key: tasks.Notify) {
    @lanes[lease % lane_count].occupy(wake_key)
  }

  // Here and in `is_open`, another coordinator's lease may be for a lane that hasn't been made.
  fn park(edit self, lease: Size, wake_key: tasks.Notify, take state: S) -> S? {
    edit lane = @lanes.get(lease % lane_count) else return state
    lane.park(lease, wake_key, state)
  }

  fn unpark(edit self, lease: Size) -> S? { @lanes[lease % lane_count].unpark(lease) }

  fn is_open(self, lease: Size, wake_key: tasks.Notify) -> Bool {
    @lanes.get(lease % lane_count) is some(lane) and lane.is_open(lease, wake_key)
  }

  fn close(edit self, lease: Size) -> S? { @lanes[lease % lane_count].close(lease) }

  fn leases(self) -> List<Lease> { @leases.current }

  // Releases a state that was parked. Its thread was blocked all along, so no pause waited for it.
  fn deliver(edit self, id: ThreadId, take state: S) uses Clock, tasks {
    claim @schedule.stops_only(id, old @schedule) and not @schedule.is_running(id)
    claim @ends_only_lease(id, old @leases)

    position = @schedule.position(id) else return
    @put_back(position, :thread, edit state)
    @members[position].wake_key.wake_all()
    if @schedule.leave(position, :thread) is some(next) { @announce(position, next) }
    @hold_if_stopped(position)
  }

  // Removes the thread, unless it has errands. Then no later action targets it, or a stream of them
  // could keep it from ending.
  fn begin_leaving(edit self, id: ThreadId) -> List<Errand<S.Action>> uses Clock, tasks {
    claim if (old @schedule).is_running(id) { @hands_out(result, id, old @schedule) }
    claim @schedule.stops_only(id, old @schedule)

    position = @position_of_lent(id)
    errands = @take_errands(position)
    if errands.is_empty() { @remove(position) } else { @leaving.push(id) }
    errands
  }

  // Evicts a thread that can wait no longer for its state. It has no lane by then.
  fn evict_self(edit self, id: ThreadId) uses Clock, tasks {
    claim @schedule.stops_only(id, old @schedule) and @keeps_hits(old @hits, id)

    @dismiss(id)
  }

  fn request_stop(edit self, stop: Stop) uses Clock, tasks {
    // It joins a pause that's still stopping, if both are shared.
    claim @stops.admitted.has(stop) or @stops.waiting.has(stop)
    claim if (old self).is_pause_in_step()
        and not (old @schedule).is_stopped()
        and stop.sharing == :shared
        and @stops.admitted.first()?.sharing == :shared {
      @stops.admitted.has(stop)
    }

    @stops.add(stop)
    if not @schedule.is_pausing {
      @begin_next_pause()
    } else if not @schedule.is_stopped() {
      // Once the threads have stopped, nobody joins. Otherwise a pause might never end.
      @stops.admit()
    }
  }

  // Returns none until it's the request's turn.
  fn borrow_all(edit self, request: tasks.Notify) -> List<Stopped<S>>? {
    claim (result is not none) == @has_turn(request)
    claim if result is not none {
      every id: ThreadId { not @schedule.is_running(id) }
    }

    if not @has_turn(request) { return none }
    if @lent > 0 { panic("a state has one holder at a time") }

    @berths.lend_all()
  }

  fn return_all(edit self, take stopped: List<Stopped<S>>) -> Report {
    @berths.return_all(@schedule, stopped)
    @pause.report else panic("a pause has its report before its first turn")
  }

  fn stragglers(self) -> List<Identity> {
    var stragglers = List<Identity>()
    for position, member in @members {
      if member.is_lent and @schedule.holder(position) == :thread {
        stragglers.push(@identity(position))
      }
    }

    stragglers
  }

  // Returns the number of targets.
  fn request_action(edit self, request: tasks.Notify, take action: S.Action) -> Size
      uses Clock, tasks {
    // Each thread that isn't leaving owes the action once more, and other actions as before.
    claim @schedule.owes_as(old @schedule, :action(request))
    claim every id: ThreadId {
      if @schedule.position(id) is not none and not @leaving.has(id) {
        @schedule.owed(id, request) == (old @schedule).owed(id, request) + 1
      }
    }

    targets = Size(@members.size - @leaving.size)
    _ = @asks.put(request, Ask { action, unanswered: targets, unswept: @members.size })
    @schedule.request_action(request)
    if @schedule.first_broadcast() == :action(request) { @sweeping = request }
    for id in copy @leaving { @excuse_from_action(@position_of_lent(id), request) }
    targets
  }

  fn answer(edit self, request: tasks.Notify, id: ThreadId, take answer: S.Answer)
      uses Clock, tasks {
    position = @position_of_lent(id)
    @members[position].delays.errands_left -= 1
    @tally_let_go(position, Clock.monotonic())

    // The request may have been given up while the action was being done.
    thread = @identity(position)
    edit ask = @asks.get(request) else return
    _ = ask.end_errand(id)
    ask.count_answer(request)
    ask.replies.push(Reply { thread, answer, on_behalf: false })
  }

  // Takes back the sleeper that's in `hand`, if there is one, and puts the next there, unless it's
  // time for a rest. Returns none while the only threads left are those that will do the action
  // themselves, or whose states someone else holds.
  fn advance_action(
    edit self,
    request: tasks.Notify,
    edit hand: Stopped<S>,
  ) -> AskProgress<S.Answer>? uses Clock, tasks {
    // The sleeper that's handed back owes the action no more, and the other threads owe it as
    // before.
    spec has_sleeper = (old @asks).get(request) is some(ask) and ask.in_hand is not none
    claim every id: ThreadId {
      is_handed_back = has_sleeper and id == old hand.id
      done = if is_handed_back { (old @schedule).joined_turns(id, request) } else { 0 }
      (is_handed_back and @schedule.position(id) is none)
        or @schedule.owed(id, request) == (old @schedule).owed(id, request) - done
    }

    claim @schedule.owes_as(old @schedule, :action(request))

    index = @asks.position(request) else panic("only its own requester ends an action")
    had_sleeper = @asks.value_at(index).in_hand is not none
    @take_back_sleeper(index, edit hand)
    if @asks.value_at(index).is_rest_due(had_sleeper) { return :rest }

    if @next_sleeper(index) is some(position) {
      if @schedule.custody(position).holder != :action(request) {
        panic("an action is only done for a sleeper whose state it holds")
      }

      @asks.value_at(index).in_hand = position
      @mark_lent(position, true)
      @berths.exchange_named(@schedule, position, edit hand)
      return :sleeper
    }

    if @asks.value_at(index).unanswered > 0 { return none }

    ask = @asks.swap_remove(request) else panic("the request is in the map")
    :done(take ask.replies)
  }

  fn cancel_action(edit self, request: tasks.Notify) -> List<Identity> uses Clock, tasks {
    claim @schedule.owes_as(old @schedule, :action(request))

    @withdraw_action(request)
  }

  fn request_suspension(edit self, id: ThreadId, request: tasks.Notify) uses Clock, tasks {
    claim @schedule.has_suspension(id, request)

    position = @schedule.position(id) else return
    @schedule.suspend(position, request)
    @hold_if_stopped(position)
  }

  // Returns none while the thread is running.
  fn halt(self, id: ThreadId) -> Halt? {
    claim (result is none) == @schedule.is_running(id)

    position = @schedule.position(id) else return :gone
    if @schedule.holder(position) == :thread { none } else { :stopped }
  }

  fn debugger(self) -> tasks.Notify? { @debugger }

  // Returns false if there's a debugger already.
  fn attach_debugger(edit self, key: tasks.Notify) -> Bool {
    claim result == (old @debugger is none) and @debugger == (old @debugger else key)

    if @debugger is not none { return false }

    @debugger = key
    true
  }

  // Returns false if there's a hold already.
  fn request_hold(edit self) -> Bool uses Clock, tasks {
    claim @hold.is_on and result != (old @hold).is_on

    if @hold.is_on { return false }

    @begin_hold()
    true
  }

  // Returns the hold's report, if there's a hold and every thread has stopped.
  fn standstill(self) -> Report? {
    claim if result is not none {
      every id: ThreadId {
        not @may_move(id) and not (@is_hold_kept() and @schedule.is_running(id))
      }
    }

    if @hold.is_on and @hold.moving.is_empty() { @hold.tally.report } else { none }
  }

  fn resume(edit self) -> Resumption uses Clock, tasks {
    claim if (old @hits).is_empty() {
      result == :resumed and @has_ended_hold(old @hold)
    } else {
      result == :hit_unreported and identical(self, old self)
    }

    claim @schedule.keeps_halts_except(@key, old @schedule)

    if not @hits.is_empty() { return :hit_unreported }

    @end_hold()
    :resumed
  }

  // Whether there's no debugger, and the thread is this coordinator's.
  fn ignores_hit(self, id: ThreadId, wake_key: tasks.Notify) -> Bool {
    @debugger is none and @wake_key_of(id) == wake_key
  }

  // Releases a thread's state at a poll or a breakpoint. The debugger may just have gone away.
  fn stand_by(edit self, id: ThreadId, is_hit: Bool, edit state: S) uses Clock, tasks {
    claim @schedule.stops_only(id, old @schedule) and not @schedule.is_running(id)
    claim @ends_only_lease(id, old @leases)

    // A hit joins the end of the list, and there's then a hold.
    spec is_heard = is_hit and (old @debugger) is not none
    claim @hits == if is_heard { old @hits + [id] } else { old @hits }
    claim if is_heard { @hold.is_on }

    // A thread that has reached its step's last poll is held there.
    claim if (old @hold).is_on and old @step is some(step) and step.reached == step.wanted {
      not @may_move(id)
    }

    position = @position_of_lent(id)
    is_debugged = is_hit and @debugger is not none
    if is_debugged { @hits.push(id) }
    @members[position].readiness.is_ready = true
    @put_back(position, :thread, edit state)
    @end_turn(position, :thread)
    if not is_debugged { return }

    if not @hold.is_on { @begin_hold() }
    @wake_debugger()
  }

  fn has_hit(self) -> Bool { not @hits.is_empty() }

  // Returns none until there's a hit and every thread has stopped.
  fn take_hit(edit self) -> Hit? {
    claim if result is some(hit) {
      old @hits == [hit.thread.id] + @hits and @standstill() == hit.report
    } else {
      @hits == old @hits and (@hits.is_empty() or @standstill() is none)
    }

    report = try @standstill()
    position = @schedule.position(try @hits.first()) else panic("an evicted thread has no hit")
    _ = @hits.remove(0)
    Hit { thread: @identity(position), report }
  }

  fn begin_step(edit self, id: ThreadId, polls: PollCount) fails StepRefused uses Clock, tasks {
    claim fails == ((old self).standstill() is none)
    claim if succeeds { @step?.reached == 0 and @step?.wanted == polls }
    claim every other: ThreadId {
      other == id or @may_move(other) == (old self).may_move(other)
    }

    claim @schedule.keeps_halts_except(@key, old @schedule)

    if not @hold.is_on { fail StepRefused.no_hold }
    if @standstill() is none { fail StepRefused.still_stopping }

    @step = Stepping { thread: id, wanted: polls }
    position = @schedule.position(id) else return @forget_thread(id)
    if @try_to_end_step(position) { return }

    @hold.moving.add(id)
    if @schedule.end_suspension(position, @key) is some(next) { @announce(position, next) }
    @wake_next_sweep()
  }

  // Returns whether the thread may go past this poll.
  fn count_poll(edit self, id: ThreadId) -> Bool {
    // Each poll counts once, and the thread may go past every one but the last.
    claim if old @step is some(step) and step.thread == id and step.reached < step.wanted {
      @step == Stepping { ..step, reached: step.reached + 1 }
        and result == (step.reached + 1 < step.wanted)
    } else {
      @step == old @step and not result
    }

    edit step = @step else return false
    if step.thread != id or step.reached >= step.wanted { return false }

    step.reached += 1
    step.reached < step.wanted
  }

  fn is_step_over(self) -> Bool { @step?.end is not none }

  // Gives the step up if it isn't over.
  fn end_step(edit self) -> Step fails DebugCanceled uses Clock, tasks {
    // It takes its thread's hit off the list just if it reports that.
    claim if succeeds and result.end == :breakpoint {
      @hits == (old @hits).filter(id => id != (old @step)?.thread)
    } else {
      @hits == old @hits
    }

    claim if succeeds { result.polls == (old @step)?.reached }
    claim @step is none

    step = @step.take() else panic("only its own debugger ends a step")
    if step.end is some(end) {
      if end == :breakpoint { @drop_hit(step.thread) }
      return Step { polls: step.reached, end }
    }

    position = @schedule.position(step.thread) else panic("a step ends when its thread does")
    @hold_if_stopped(position)
    fail DebugCanceled { stragglers: [@identity(position)] }
  }
}
