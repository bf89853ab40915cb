// The state that all cores share. Each operation is one short step under one lock, and all the
// waiting is done by its callers.
part of safepoints

pub port Safepoints<S: State> {
  internal threads() readonly -> List<Identity>

  internal attach(name: Str, take state: S) -> Admission
  internal duties(id: ThreadId) readonly -> Duties
  internal begin_leaving(id: ThreadId)

  internal borrow(id: ThreadId, claimant: Holder) -> Loan<S>?
  internal release(id: ThreadId, holder: Holder, take state: S)

  internal request_stop(stop: Stop)
  internal borrow_all(request: tasks.Notify) -> List<Stopped<S>>?
  internal return_all(take stopped: List<Stopped<S>>) -> Report
  internal stragglers() readonly -> List<Identity>

  internal request_action(request: tasks.Notify, take action: S.Action)
  internal take_errands(id: ThreadId) -> List<Errand<S.Action>>
  internal answer(request: tasks.Notify, id: ThreadId, take answer: S.Answer)
  internal next_step(request: tasks.Notify) -> AskStep<S>?

  internal answer_on_behalf(
    request: tasks.Notify,
    id: ThreadId,
    take answer: S.Answer,
    take state: S,
  )

  internal cancel_action(request: tasks.Notify) -> List<Identity>

  internal request_suspension(id: ThreadId, request: tasks.Notify)
  internal halt(id: ThreadId) readonly -> Halt?
}

// These also run after a panic, and are safe to repeat. They have a port of their own because a
// cleanup can't name a type parameter.
pub port Departures {
  internal detach(id: ThreadId)
  internal end_stop(request: tasks.Notify)
  internal end_ask(request: tasks.Notify)
  internal end_visit(id: ThreadId, request: tasks.Notify)
  internal end_suspension(id: ThreadId, request: tasks.Notify)
}

// Provide one around all of the threads and requesters:
//
//     with Safepoints, Departures = Coordinator<Machine>.new() { … }
pub locked type Coordinator<S: State> {
  options: Options,
  schedule: Schedule = Schedule.new(),
  members: Map<ThreadId, Member<S>> = Map(),
  threads_born: Size = 0,
  stops: StopQueue = StopQueue.new(),
  pause: Pause = Pause { number: 0, began: MonotonicTime.distant_past() },
  asks: Map<tasks.Notify, Ask<S>> = Map(),
}

// `state` is none while the thread or a requester has it. `woken_at` is when a thread that had to
// wait got its turn, until it collects its state.
type Member<S: State> {
  name: Text,
  wake: tasks.Notify,
  state: S?,
  woken_at: MonotonicTime? = none,
  is_leaving: Bool = false,
}

data Admission { id: ThreadId, wake: tasks.Notify, options: Options }
data Duties { has_errands: Bool, must_stop: Bool }
type Halt = stopped | gone

// A thread is late if it was woken over a check-in interval ago.
type Loan<S: State> = lent(state: S, is_late: Bool) | gone

pub fn Coordinator.new(options: Options = Options {}) -> Coordinator<S> { Coordinator { options } }

pub Coordinator<S> is Safepoints<S> {
  fn threads(self) -> List<Identity> { @members.map((id, _) => @identity(id)) }

  fn attach(edit self, name: Str, take state: S) -> Admission uses tasks {
    @threads_born += 1
    id = ThreadId(@threads_born)
    wake = tasks.Notify.new()
    _ = @members.put(id, Member { name, wake, state })
    @schedule.add(id)
    Admission { id, wake, options: @options }
  }

  fn duties(self, id: ThreadId) -> Duties {
    custody = @schedule.threads[id]
    Duties {
      has_errands: custody.line.any(next => next is :action(_)),
      must_stop: not custody.suspensions.is_empty()
        or custody.line.any(next => next is not :action(_)),
    }
  }

  // Joins the line for a thread's state, and returns none until it's the claimant's turn.
  fn borrow(edit self, id: ThreadId, claimant: Holder) -> Loan<S>? uses Clock {
    custody = @schedule.threads.get(id) else return :gone
    if not custody.has(claimant) { _ = @schedule.join_line(id, claimant) }
    if @schedule.holder(id) != claimant { return none }

    edit member = @members[id]
    is_late = member.woken_at.take() is some(woken_at)
      and Clock.monotonic() - woken_at > countdown.check_in_interval(@options)

    :lent(member.lend(), is_late)
  }

  // A thread may have been evicted while its state was lent. The state is dropped then.
  fn release(edit self, id: ThreadId, holder: Holder, take state: S) uses Clock, tasks {
    edit member = @members.get(id) else return
    member.state = state
    @end_turn(id, holder)
    if holder == :thread { @wake_suspenders(id) }
  }

  // No later action targets the thread, or a stream of them could keep it from ending.
  fn begin_leaving(edit self, id: ThreadId) { @members[id].is_leaving = true }

  fn request_stop(edit self, stop: Stop) uses Clock, tasks {
    @stops.add(stop)
    if not @schedule.is_pausing {
      @begin_next_pause()
    } else if not @schedule.is_stopped() {
      // Once the threads have stopped, nobody joins. Otherwise a pause might never end.
      @stops.admit()
    }
  }

  // Returns none until it's the request's turn.
  fn borrow_all(edit self, request: tasks.Notify) -> List<Stopped<S>>? {
    if not @has_turn(request) { return none }

    var stopped = List<Stopped<S>>()
    for id, edit member in @members {
      state = member.lend()
      stopped.push(Stopped { id, name: member.name, state })
    }

    stopped
  }

  fn return_all(edit self, take stopped: List<Stopped<S>>) -> Report {
    for thread in take stopped {
      if edit @members.get(thread.id) is some(member) { member.state = take thread.state }
    }

    @pause.report else panic("a pause has its report before its first turn")
  }

  fn stragglers(self) -> List<Identity> {
    @members.keys().filter(id => @schedule.holder(id) != :pause).map(id => @identity(id))
  }

  fn request_action(edit self, request: tasks.Notify, take action: S.Action) {
    var ask = Ask<S> { action }
    for id, member in @members {
      if member.is_leaving { continue }

      ask.unanswered.add(id)
      if @schedule.join_line(id, :action(request)) is not none { ask.sleepers.push(id) }
    }

    _ = @asks.put(request, ask)
  }

  // Taking an action out of the line is what keeps its requester from doing it too.
  fn take_errands(edit self, id: ThreadId) -> List<Errand<S.Action>> uses Clock, tasks {
    var errands = List<Errand<S.Action>>()
    for waiting in copy @schedule.threads[id].line {
      :action(request) = waiting else continue
      @end_turn(id, waiting)
      errands.push(Errand { request, action: @asks[request].action })
    }

    errands
  }

  fn answer(edit self, request: tasks.Notify, id: ThreadId, take answer: S.Answer) uses tasks {
    @record_reply(request, Reply { thread: @identity(id), answer, on_behalf: false })
  }

  // Returns none while the only threads left are those that will do the action themselves, or whose
  // states someone else holds.
  fn next_step(edit self, request: tasks.Notify) -> AskStep<S>? {
    edit ask = @asks[request]
    while ask.sleepers.pop() is some(id) {
      if edit @members.get(id) is some(member) { return :stand_in(id, member.lend()) }
    }

    if ask.unanswered.is_empty() { :done(replace(edit ask.replies, [])) } else { none }
  }

  fn answer_on_behalf(
    edit self,
    request: tasks.Notify,
    id: ThreadId,
    take answer: S.Answer,
    take state: S,
  ) uses Clock, tasks {
    if not @members.has(id) { return }

    @record_reply(request, Reply { thread: @identity(id), answer, on_behalf: true })
    @members[id].state = state
    @end_turn(id, :action(request))
  }

  fn cancel_action(edit self, request: tasks.Notify) -> List<Identity> uses Clock, tasks {
    @withdraw_action(request)
  }

  fn request_suspension(edit self, id: ThreadId, request: tasks.Notify) {
    if @members.has(id) { @schedule.suspend(id, request) }
  }

  // Returns none while the thread is running.
  fn halt(self, id: ThreadId) -> Halt? {
    if not @members.has(id) { return :gone }
    if @schedule.holder(id) == :thread { none } else { :stopped }
  }
}

pub Coordinator<S> is Departures {
  fn detach(edit self, id: ThreadId) uses Clock, tasks { @remove(id) }

  fn end_stop(edit self, request: tasks.Notify) uses Clock, tasks {
    if @has_turn(request) {
      for id in @members.keys() { @evict_if_lost(id) }
    }

    @withdraw_stop(request)
  }

  fn end_ask(edit self, request: tasks.Notify) uses Clock, tasks { _ = @withdraw_action(request) }

  fn end_visit(edit self, id: ThreadId, request: tasks.Notify) uses Clock, tasks {
    @take_back(id, :visit(request))
  }

  fn end_suspension(edit self, id: ThreadId, request: tasks.Notify) uses Clock, tasks {
    if not @members.has(id) { return }
    if @schedule.end_suspension(id, request) is some(next) { @announce(id, next) }
  }
}

fn Member.lend(edit self) -> S { @state.take() else panic("a state has one holder at a time") }

fn Coordinator.identity(self, id: ThreadId) -> Identity { Identity { id, name: @members[id].name } }

// A requester that panics never returns what it borrowed, and a thread can't go on without it.
fn Coordinator.evict_if_lost(edit self, id: ThreadId) {
  if @members[id].state is none { @remove(id) }
}

// Ends a request's claim on a thread, whether or not its turn had come.
fn Coordinator.take_back(edit self, id: ThreadId, claimant: Holder) {
  if @schedule.holder(id) == claimant { @evict_if_lost(id) }
  if @members.has(id) { @end_turn(id, claimant) }
}

fn Coordinator.remove(edit self, id: ThreadId) {
  custody = @schedule.threads.get(id) else return
  for waiting in custody.line {
    if waiting is :visit(request) { request.wake_all() }
  }

  @wake_suspenders(id)
  @schedule.remove(id)
  @note_stop(id)
  for request, edit ask in @asks { ask.stop_waiting_for(id, request) }
  @members[id].wake.wake_all()
  _ = @members.swap_remove(id)
}

fn Coordinator.wake_suspenders(self, id: ThreadId) {
  for request in @schedule.threads[id].suspensions { request.wake_all() }
}

fn Coordinator.end_turn(edit self, id: ThreadId, claimant: Holder) {
  if @schedule.leave(id, claimant) is some(next) { @announce(id, next) }
}

// Tells the new holder of a thread's state that its turn has come.
fn Coordinator.announce(edit self, id: ThreadId, holder: Holder) {
  match holder {
    :thread => {
      edit member = @members[id]
      member.woken_at = Clock.monotonic()
      member.wake.wake_all()
    }
    :pause => @note_stop(id)
    :visit(request) => request.wake_all()
    :action(request) => {
      @asks[request].sleepers.push(id)
      request.wake_all()
    }
  }
}

// Waits until `pick` has something, or returns none if the task is canceled first.
fn wait_for<T: Owned>(wake: tasks.Notify, pick: nonblocking fn() -> T?) -> T? {
  if pick() is some(found) { return found }
  if take wake.wait_for_item(pick) is :ok(found) { found } else { none }
}
