// Requests that stop one thread, while the others run on.
part of safepoints

// Why a request for one thread didn't begin.
//
// - `no_such_thread`: the thread has ended, perhaps while the request waited for it.
// - `canceled`: the requester was canceled, or ran out of time.
pub type NotStopped = no_such_thread | canceled

NotStopped is Shown {
  fn text(self) -> LogLine {
    match self {
      :no_such_thread => "the thread to be stopped has ended"
      :canceled => "the wait for a thread to stop was given up"
    }
  }
}

// Stops one thread, which may be this one, for just as long as `work` has its state. As in a full
// stop, `work` can't wait, and its edits stay even if it fails. `timeout` limits the wait for it
// to begin.
pub fn Thread.visit<S: State, R: Owned, E>(
  edit self,
  id: ThreadId,
  timeout: Duration = forever,
  work: nonblocking fn(edit S) -> R fails E,
) -> R fails Interrupted | NotStopped | E uses Clock, Departures, Safepoints, tasks {
  @blocking(() => Outside<S>.visit(id, timeout, work))
}

// Like `Thread.visit`, for a task that isn't running interpreter code.
pub fn Outside.visit<S: State, R: Owned, E>(
  id: ThreadId,
  timeout: Duration = forever,
  work: nonblocking fn(edit S) -> R fails E,
) -> R fails NotStopped | E uses Departures, Safepoints, tasks {
  request = new_request<S>()
  _pending = PendingVisit { id, request }
  var state = S.empty()
  loan = tasks.limit_waits(timeout, () => borrow_for_visit(id, request, edit state))
  if loan is none { fail NotStopped.canceled }
  if loan is some(:gone) { fail NotStopped.no_such_thread }

  outcome = work(edit state) catch e {
    Safepoints<S>.release(id, :visit(request), edit state)
    fail e
  }

  Safepoints<S>.release(id, :visit(request), edit state)
  outcome
}

// Returns none if the task is canceled first.
fn borrow_for_visit<S: State>(id: ThreadId, request: tasks.Notify, edit state: S) -> Loan? {
  claim before close_lanes(_) { Safepoints<S>.borrow called }
  claim before Outside.wait(_, _, _) { close_lanes(id) returned _ }

  if Safepoints<S>.borrow(id, request, edit state) is some(loan) { return loan }

  close_lanes<S>(id)
  Outside<S>.wait(request, () => Safepoints<S>.borrow(id, request, edit state))
}

// Stops one thread, and keeps it from running interpreter code until `meanwhile` ends. Suspensions
// may overlap, and the thread goes on when the last has ended. `timeout` limits the wait for the
// thread to stop, and not `meanwhile`.
//
// `meanwhile` may wait, as a debugger does for its user, and may make any request through
// `Outside`. A suspended thread counts as stopped, so no request waits for it. This thread runs no
// interpreter code meanwhile either, which is why two threads can suspend each other without a
// deadlock.
pub fn Thread.suspend<S: State, R: Owned, E>(
  edit self,
  id: ThreadId,
  timeout: Duration = forever,
  meanwhile: fn() -> R fails E,
) -> R fails Interrupted | NotStopped | E uses Clock, Departures, Safepoints, tasks {
  @blocking(() => Outside<S>.suspend(id, timeout, meanwhile))
}

// Like `Thread.suspend`, for a task that isn't running interpreter code.
pub fn Outside.suspend<S: State, R: Owned, E>(
  id: ThreadId,
  timeout: Duration = forever,
  meanwhile: fn() -> R fails E,
) -> R fails NotStopped | E uses Departures, Safepoints, tasks {
  claim before Safepoints<S>.halt(_) {
    Safepoints<S>.request_suspension(id) called
      and after Safepoints<S>.request_suspension(_, _) returned _ { close_lanes(id) returned _ }
  } except [meanwhile, Safepoints]

  request = new_request<S>()
  _suspension = Suspension { id, request }
  Safepoints<S>.request_suspension(id, request)
  close_lanes<S>(id)

  halt = tasks.limit_waits(timeout, () => Outside<S>.wait(request, () => Safepoints<S>.halt(id)))
    else fail NotStopped.canceled

  match halt {
    :stopped => meanwhile()
    :gone => fail NotStopped.no_such_thread
  }
}

unique type Suspension { id: ThreadId, request: tasks.Notify }
  cleanup Departures.end_suspension(id, request)

unique type PendingVisit { id: ThreadId, request: tasks.Notify }
  cleanup Departures.end_visit(id, request)
