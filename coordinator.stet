// The state that all cores share. Each operation is one short step under one lock, and all the
// waiting is done by its callers.
part of safepoints

pub port Safepoints<S: State> {
  internal threads() readonly -> List<Identity>

  internal attach(name: Str, take state: S) -> Admission
  internal check_in(id: ThreadId) -> Duties<S.Action>
  internal begin_leaving(id: ThreadId) -> List<Errand<S.Action>>

  internal borrow(id: ThreadId, claimant: Holder) -> Loan<S>?
  internal release(id: ThreadId, holder: Holder, take state: S)

  internal request_stop(stop: Stop)
  internal borrow_all(request: tasks.Notify) -> List<Stopped<S>>?
  internal return_all(take stopped: List<Stopped<S>>) -> Report
  internal stragglers() readonly -> List<Identity>

  internal request_action(request: tasks.Notify, take action: S.Action)
  internal answer(request: tasks.Notify, id: ThreadId, take answer: S.Answer)
  internal next_step(request: tasks.Notify) -> AskStep<S>?

  internal answer_on_behalf(
    request: tasks.Notify,
    id: ThreadId,
    take answer: S.Answer,
    take state: S,
  )

  internal cancel_action(request: tasks.Notify) -> List<Identity>

  internal request_suspension(id: ThreadId, request: tasks.Notify)
  internal halt(id: ThreadId) readonly -> Halt?
}

// These also run after a panic, and are safe to repeat. They have a port of their own because a
// cleanup can't name a type parameter.
pub port Departures {
  internal detach(id: ThreadId)
  internal end_stop(request: tasks.Notify)
  internal end_ask(request: tasks.Notify)
  internal end_visit(id: ThreadId, request: tasks.Notify)
  internal end_suspension(id: ThreadId, request: tasks.Notify)
}

// Provide one around all of the threads and requesters:
//
//     with Safepoints, Departures = Coordinator<Machine>.new() { … }
pub locked type Coordinator<S: State> {
  options: Options,
  schedule: Schedule = Schedule.new(),
  members: List<Member<S>> = [],  // These are in the same positions as in the schedule.
  leaving: List<ThreadId> = [],
  threads_born: Size = 0,
  stops: StopQueue = StopQueue.new(),
  pause: Pause = Pause { number: 0, began: MonotonicTime.distant_past() },
  asks: Map<tasks.Notify, Ask<S>> = Map(),
  sweeping: tasks.Notify? = none,  // The action that was last told that its sweep may begin.
}

// `state` is none while the thread or a requester has it. `woken_at` is when a thread that had to
// wait got its turn, until it collects its state.
type Member<S: State> { name: Text, wake: tasks.Notify, state: S?, woken_at: MonotonicTime? = none }

data Admission { id: ThreadId, wake: tasks.Notify, options: Options }
data Duties<Action: Owned> { errands: List<Errand<Action>>, must_stop: Bool }
type Halt = stopped | gone

// A thread is late if it was woken over a check-in interval ago.
type Loan<S: State> = lent(state: S, is_late: Bool) | gone

pub fn Coordinator.new(options: Options = Options {}) -> Coordinator<S> { Coordinator { options } }

pub Coordinator<S> is Safepoints<S> {
  fn threads(self) -> List<Identity> {
    List.filled_by(@members.size, position => @identity(position))
  }

  fn attach(edit self, name: Str, take state: S) -> Admission uses tasks {
    @threads_born += 1
    id = ThreadId(@threads_born)
    wake = tasks.Notify.new()
    @members.push(Member { name, wake, state })
    @schedule.add(id)
    Admission { id, wake, options: @options }
  }

  fn check_in(edit self, id: ThreadId) -> Duties<S.Action> uses Clock, tasks {
    position = @position_of_running(id)
    errands = @take_errands(position)
    custody = @schedule.custody(position)
    Duties { errands, must_stop: not custody.suspensions.is_empty() or not custody.line.is_empty() }
  }

  // Joins the line for a thread's state, and returns none until it's the claimant's turn.
  fn borrow(edit self, id: ThreadId, claimant: Holder) -> Loan<S>? uses Clock, tasks {
    position = @schedule.position(id) else return :gone
    if not @schedule.custody(position).has(claimant)
        and @schedule.join_line(position, claimant) is some(holder)
        and holder != claimant {
      @announce(position, holder)
    }

    @wake_next_sweep()
    if @schedule.custody(position).holder != claimant { return none }

    edit member = @members[position]
    is_late = member.woken_at.take() is some(woken_at)
      and Clock.monotonic() - woken_at > countdown.check_in_interval(@options)

    :lent(member.lend(), is_late)
  }

  // A thread may have been evicted while its state was lent. The state is dropped then.
  fn release(edit self, id: ThreadId, holder: Holder, take state: S) uses Clock, tasks {
    position = @schedule.position(id) else return
    @members[position].state = state
    @end_turn(position, holder)
    if holder == :thread { @wake_suspenders(position) }
  }

  // No later action targets the thread, or a stream of them could keep it from ending.
  fn begin_leaving(edit self, id: ThreadId) -> List<Errand<S.Action>> uses Clock, tasks {
    @leaving.push(id)
    @take_errands(@position_of_running(id))
  }

  fn request_stop(edit self, stop: Stop) uses Clock, tasks {
    @stops.add(stop)
    if not @schedule.is_pausing {
      @begin_next_pause()
    } else if not @schedule.is_stopped() {
      // Once the threads have stopped, nobody joins. Otherwise a pause might never end.
      @stops.admit()
    }
  }

  // Returns none until it's the request's turn.
  fn borrow_all(edit self, request: tasks.Notify) -> List<Stopped<S>>? {
    if not @has_turn(request) { return none }

    var stopped = List<Stopped<S>>()
    for position, edit member in @members {
      state = member.lend()
      stopped.push(Stopped { id: @schedule.id_at(position), name: member.name, state })
    }

    stopped
  }

  fn return_all(edit self, take stopped: List<Stopped<S>>) -> Report {
    for thread in take stopped {
      if @schedule.position(thread.id) is some(position) {
        @members[position].state = take thread.state
      }
    }

    @pause.report else panic("a pause has its report before its first turn")
  }

  fn stragglers(self) -> List<Identity> {
    var stragglers = List<Identity>()
    for position in 0..@members.size {
      if @schedule.holder(position) != :pause { stragglers.push(@identity(position)) }
    }

    stragglers
  }

  fn request_action(edit self, request: tasks.Notify, take action: S.Action) uses Clock, tasks {
    size = @members.size
    _ = @asks.put(request, Ask { action, unanswered: size - @leaving.size, unswept: size })
    @schedule.request_action(request)
    if @schedule.first_broadcast() == :action(request) { @sweeping = request }
    for id in copy @leaving { @pass_over(@position_of_running(id), request) }
  }

  fn answer(edit self, request: tasks.Notify, id: ThreadId, take answer: S.Answer) uses tasks {
    thread = @identity(@position_of_running(id))
    @record_reply(request, Reply { thread, answer, on_behalf: false })
  }

  // Returns none while the only threads left are those that will do the action themselves, or whose
  // states someone else holds.
  fn next_step(edit self, request: tasks.Notify) -> AskStep<S>? uses Clock, tasks {
    if @next_sleeper(request) is some(position) {
      return :stand_in(@schedule.id_at(position), @members[position].lend())
    }

    edit ask = @asks[request]
    if ask.unanswered == 0 { :done(replace(edit ask.replies, [])) } else { none }
  }

  fn answer_on_behalf(
    edit self,
    request: tasks.Notify,
    id: ThreadId,
    take answer: S.Answer,
    take state: S,
  ) uses Clock, tasks {
    position = @schedule.position(id) else return
    @record_reply(request, Reply { thread: @identity(position), answer, on_behalf: true })
    @members[position].state = state
    @end_turn(position, :action(request))
  }

  fn cancel_action(edit self, request: tasks.Notify) -> List<Identity> uses Clock, tasks {
    @withdraw_action(request)
  }

  fn request_suspension(edit self, id: ThreadId, request: tasks.Notify) {
    if @schedule.position(id) is some(position) { @schedule.suspend(position, request) }
  }

  // Returns none while the thread is running.
  fn halt(self, id: ThreadId) -> Halt? {
    position = @schedule.position(id) else return :gone
    if @schedule.holder(position) == :thread { none } else { :stopped }
  }
}

pub Coordinator<S> is Departures {
  fn detach(edit self, id: ThreadId) uses Clock, tasks {
    if @schedule.position(id) is some(position) { @remove(position) }
  }

  fn end_stop(edit self, request: tasks.Notify) uses Clock, tasks {
    if @has_turn(request) {
      for position in reverse 0..@members.size {
        if @members[position].state is none { @remove(position) }
      }
    }

    @withdraw_stop(request)
  }

  fn end_ask(edit self, request: tasks.Notify) uses Clock, tasks { _ = @withdraw_action(request) }

  fn end_visit(edit self, id: ThreadId, request: tasks.Notify) uses Clock, tasks {
    if @schedule.position(id) is some(position) { @take_back(position, :visit(request)) }
  }

  fn end_suspension(edit self, id: ThreadId, request: tasks.Notify) uses Clock, tasks {
    position = @schedule.position(id) else return
    if @schedule.end_suspension(position, request) is some(next) { @announce(position, next) }
    @wake_next_sweep()
  }
}

fn Member.lend(edit self) -> S { @state.take() else panic("a state has one holder at a time") }

fn Coordinator.identity(self, position: Int) -> Identity {
  Identity { id: @schedule.id_at(position), name: @members[position].name }
}

fn Coordinator.position_of_running(self, id: ThreadId) -> Int {
  @schedule.position(id) else panic("a thread isn't evicted while it has its state")
}

// Ends a request's claim on a thread, whether or not its turn had come. A requester that panics
// never returns what it borrowed, and a thread can't go on without it.
fn Coordinator.take_back(edit self, position: Int, claimant: Holder) {
  if @schedule.holder(position) == claimant and @members[position].state is none {
    @remove(position)
  } else {
    @end_turn(position, claimant)
  }
}

// This moves the last thread into the same position.
fn Coordinator.remove(edit self, position: Int) {
  id = @schedule.id_at(position)
  for waiting in @schedule.custody(position).line {
    if waiting is :visit(request) { request.wake_all() }
  }

  for request, edit ask in @asks {
    if ask.end_errand(id) or @schedule.has(position, :action(request)) { ask.count_answer(request) }
  }

  @wake_suspenders(position)
  @leaving.retain(other => other != id)
  @schedule.remove(position)
  member = @members.swap_remove(position)
  member.wake.wake_all()
  if @schedule.is_pausing { @note_stop(Identity { id, name: member.name }) }
  @wake_next_sweep()
}

fn Coordinator.wake_suspenders(self, position: Int) {
  for request in @schedule.custody(position).suspensions { request.wake_all() }
}

fn Coordinator.end_turn(edit self, position: Int, claimant: Holder) {
  if @schedule.leave(position, claimant) is some(next) { @announce(position, next) }
}

fn Coordinator.catch_up(edit self, position: Int, last: Holder? = none) {
  if @schedule.catch_up(position, last) is some(holder) { @announce(position, holder) }
  @wake_next_sweep()
}

// Tells the new holder of a thread's state that its turn has come.
fn Coordinator.announce(edit self, position: Int, holder: Holder) {
  match holder {
    :thread => {
      edit member = @members[position]
      member.woken_at = Clock.monotonic()
      member.wake.wake_all()
    }
    :pause => if @is_newly_stopped() { @note_stop(@identity(position)) }
    :visit(request) => request.wake_all()
    :action(request) => {
      @asks[request].sleepers.push(@schedule.id_at(position))
      request.wake_all()
    }
  }
}

// Waits until `pick` has something, or returns none if the task is canceled first.
fn wait_for<T: Owned>(wake: tasks.Notify, pick: nonblocking fn() -> T?) -> T? {
  if pick() is some(found) { return found }
  if take wake.wait_for_item(pick) is :ok(found) { found } else { none }
}
