// What threads and requesters can ask of a coordinator. No operation waits, so one that can't be
// done yet returns none, and its caller waits to be woken and asks again.
part of safepoints

pub port Safepoints<S: State> {
  internal key() readonly -> tasks.Notify
  internal threads() readonly -> List<Identity>

  internal attach(name: Str, edit state: S, take stand_in: S) -> Admission
  internal wake_key_of(id: ThreadId) readonly -> tasks.Notify?
  internal check_in(id: ThreadId, wants_lane: Bool) -> Duties<S.Action>
  internal begin_leaving(id: ThreadId) -> List<Errand<S.Action>>
  internal evict_self(id: ThreadId)

  internal collect(id: ThreadId, edit state: S, wants_lane: Bool) -> Turn?
  internal borrow(id: ThreadId, request: tasks.Notify, edit state: S) -> Loan?
  internal release(id: ThreadId, holder: Holder, edit state: S)
  internal pass_over_stalled(stop: tasks.Notify?) -> Duration?

  internal occupy(lease: Size, wake_key: tasks.Notify)
  internal park(lease: Size, wake_key: tasks.Notify, take state: S) -> S?
  internal unpark(lease: Size) -> S?
  internal is_open(lease: Size, wake_key: tasks.Notify) readonly -> Bool
  internal close(lease: Size) -> S?
  internal leases() readonly -> List<Lease>
  internal deliver(id: ThreadId, take state: S)

  internal request_stop(stop: Stop)
  internal borrow_all(request: tasks.Notify) -> List<Stopped<S>>?
  internal return_all(take stopped: List<Stopped<S>>) -> Report
  internal stragglers() readonly -> List<Identity>

  internal request_action(request: tasks.Notify, take action: S.Action) -> Size
  internal answer(request: tasks.Notify, id: ThreadId, take answer: S.Answer)
  internal advance_action(request: tasks.Notify, edit hand: Stopped<S>) -> AskProgress<S.Answer>?
  internal cancel_action(request: tasks.Notify) -> List<Identity>

  internal request_suspension(id: ThreadId, request: tasks.Notify)
  internal halt(id: ThreadId) readonly -> Halt?

  internal debugger() readonly -> tasks.Notify?
  internal attach_debugger(key: tasks.Notify) -> Bool
  internal request_hold() -> Bool
  internal standstill() readonly -> Report?
  internal resume() -> Resumption
  internal ignores_hit(id: ThreadId, wake_key: tasks.Notify) readonly -> Bool
  internal stand_by(id: ThreadId, is_hit: Bool, edit state: S)
  internal has_hit() readonly -> Bool
  internal take_hit() -> Hit?

  internal begin_step(id: ThreadId, polls: PollCount) fails StepRefused
  internal count_poll(id: ThreadId) -> Bool
  internal is_step_over() readonly -> Bool
  internal end_step() -> Step fails DebugCanceled
}

// These also run after a panic, and are safe to repeat. They have a port of their own because a
// cleanup can't name a type parameter. So the nearest coordinator answers them, whatever its state.
pub port Departures {
  internal has_key(key: tasks.Notify) readonly -> Bool

  internal detach(id: ThreadId) -> Size?
  internal end_stop(request: tasks.Notify)
  internal end_ask(request: tasks.Notify)
  internal end_visit(id: ThreadId, request: tasks.Notify)
  internal end_suspension(id: ThreadId, request: tasks.Notify)
  internal detach_debugger(key: tasks.Notify)
}

// A thread that must wait has left its state with the coordinator.
data Admission { id: ThreadId, wake_key: tasks.Notify, options: Options, must_wait: Bool }
data Duties<Action: Owned> { errands: List<Errand<Action>>, must_stop: Bool, lease: Size? }
type Loan = lent | gone
type Halt = stopped | gone

// A thread is late if it was woken over a check-in interval ago, or a hold is waiting for it.
type Turn = granted(is_late: Bool, is_stepped: Bool, lease: Size?) | gone
