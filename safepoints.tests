import runtime
import sim

// An interpreter whose only instruction adds one to `steps`. Its stretches add to `left` and then
// to `right`. The action `add_slowly` takes `left` milliseconds.
data Machine { steps: Int = 0, left: Int = 0, right: Int = 0 }

type Action = add(Int) | add_slowly | compare | crash | evict(ThreadId)

Machine is State {
  fn empty() -> Machine { Machine { steps: -1 } }

  fn perform(edit self, action: Action) -> Int {
    if action is :evict(id) {
      _ = Departures.detach(id)
      return 0
    }

    if action is :compare { return @left - @right }

    if action is :add_slowly {
      Timer.block_core(1ms * @left)
      @steps += 1
      return @steps
    }

    :add(amount) = action else panic("a bug")
    @steps += amount
    @steps
  }
}

data CallFailed {}

with Safepoints, Departures = Coordinator<Machine>.new()

// A test that provides this is run once with a Coordinator, and once with a StripedCoordinator.
fn each_coordinator<S: Copy + State of Copy>() -> EitherCoordinator<S> {
  EitherCoordinator { striped: StripedCoordinator.new(), is_striped: each(false, true) }
}

// No helper can provide a port to a closure, and a `with` takes one type. So this has the same
// parts as a StripedCoordinator, and either calls that one's methods or goes straight to its
// Coordinator.
//
// Careful: it may only forward what a StripedCoordinator does.
type EitherCoordinator<S: Copy + State of Copy> { striped: StripedCoordinator<S>, is_striped: Bool }

EitherCoordinator<S> is Safepoints<S> {
  with Safepoints, Departures = Coordinator<S>.with_key(@striped.options, @striped.key)
  with Stripes = List.filled_by(lane_count, _ => Stripe<S> { lane: Lane.new() })

  forward key, threads, attach, wake_of, check_in, begin_leaving, give_up
  forward borrow, release, pass_over_stalled, leases, deliver
  forward request_stop, borrow_all, return_all, stragglers
  forward request_action, answer, next_step, cancel_action, request_suspension, halt
  forward debugger, attach_debugger, request_hold, standstill, resume, stand_by, has_hit, take_hit
  forward ignores_hit, begin_step, count_poll, is_step_over, end_step

  fn occupy(self, lease: Size, tenant: tasks.Notify) {
    if @is_striped { @striped.occupy(lease, tenant) } else { Safepoints<S>.occupy(lease, tenant) }
  }

  fn park(self, lease: Size, tenant: tasks.Notify, take state: S) -> S? {
    if @is_striped {
      @striped.park(lease, tenant, state)
    } else {
      Safepoints<S>.park(lease, tenant, state)
    }
  }

  fn unpark(self, lease: Size) -> S? {
    if @is_striped { @striped.unpark(lease) } else { Safepoints<S>.unpark(lease) }
  }

  fn is_open(self, lease: Size, tenant: tasks.Notify) -> Bool {
    if @is_striped { @striped.is_open(lease, tenant) } else { Safepoints<S>.is_open(lease, tenant) }
  }

  fn close(self, lease: Size) -> S? {
    if @is_striped { @striped.close(lease) } else { Safepoints<S>.close(lease) }
  }
}

EitherCoordinator<S> is Departures {
  forward has_key, end_stop, end_ask, end_visit, end_suspension, detach_debugger

  fn detach(self, id: ThreadId) -> Size? {
    if @is_striped { @striped.detach(id) } else { Departures.detach(id) }
  }
}

fn thread_names() -> List<Text> { threads<Machine>().map(thread => thread.name).sorted() }

// Takes steps of a millisecond each, in which the thread counts as running.
fn work(edit thread: Thread<Machine>, steps: Int) {
  for _ in 0..steps {
    _ = tasks.sleep(1ms)
    thread.state.steps += 1
    thread.poll(cost: u32.max_value())
  }
}

// The tests below run their threads as tasks, by a clock that's exact.

fn after<R: Owned, E>(delay: Duration, f: fn() -> R fails E) -> R fails E {
  sim.set_max_delay(0ms)
  _ = tasks.sleep(delay)
  f()
}

// Runs a thread that takes `steps` steps of a millisecond each, and returns its count at the end.
fn finite_thread(name: Str, steps: Int) -> Int {
  run_thread(name, Machine {}, (edit thread) => {
    work(edit thread, steps)
    thread.state.steps
  })
}

// Runs a thread that polls only once, after `time`.
fn slow_thread(name: Str, time: Duration) {
  run_thread(name, Machine {}, (edit thread) => after(time, () => thread.poll()))
}

// If `has_lane`, the thread's state is in a lane meanwhile.
fn sleep_in_call<S: State>(edit thread: Thread<S>, time: Duration, has_lane: Bool = false) {
  if has_lane { get_lane(edit thread) }
  thread.blocking(() => pass(time))
}

// Runs a thread that's blocked for `time`, and returns its count of steps.
fn sleeping_thread(name: Str, time: Duration, has_lane: Bool = false) -> Int {
  run_thread(name, Machine {}, (edit thread) => {
    sleep_in_call(edit thread, time, has_lane)
    thread.state.steps
  })
}

// Once a millisecond until it's canceled, adds 1 to the thread's steps, calls `between` and polls.
fn count_up<E>(edit thread: Thread<Machine>, between: fn(edit Thread<Machine>) fails E) {
  while tasks.sleep(1ms) is :woke {
    thread.state.steps += 1
    between(edit thread)
    thread.poll(cost: u32.max_value())
  }
}

// Runs a thread that counts up until it's canceled.
fn endless_thread(name: Str) {
  thread_with_prelude(name, _ => {})
}

// Like `endless_thread`, but it calls `prelude` first.
fn thread_with_prelude<E>(name: Str, prelude: fn(edit Thread<Machine>) fails Interrupted | E) {
  run_thread(name, Machine {}, (edit thread) => {
    prelude(edit thread)
    count_up(edit thread, _ => {})
  })
}

// Runs `program` until `requests` ends.
fn beside<E>(program: concurrent fn() fails Interrupted, requests: fn() fails E) {
  sim.set_max_delay(0ms)
  tasks.cancel_when(requests, () => program() catch _ {})
}

fn pass(time: Duration) { _ = tasks.sleep(time) }

// The panic's message has to contain `words`.
fn expect_panic<E: Copy>(words: Str, play: concurrent fn() fails E) {
  expect tasks.isolated(play) fails tasks.StopReport(_)
  expect (runtime.last_stop()?.message else "").contains(words)
}

fn add_to_all(amount: Int, sharing: Sharing = :shared, timeout: Duration = forever) -> Report {
  Outside<Machine>.stop_all(sharing, timeout, (edit stopped) => {
    for edit thread in stopped { thread.state.steps += amount }
  })
}

test "a canceled thread stays stopped, and is evicted if that goes on for 5 s" {
  delay = each(1s, 6s)
  (_, _, outcome) = tasks.all(
    () => after(1ms, () => add_to_all(0)),
    () => slow_thread("ann", delay),
    () => tasks.limit_waits(10ms, () => "{finite_thread("bo", 100)}" catch e { "{e}" }),
  )

  expect outcome == "{if delay == 1s { Interrupted.canceled } else { Interrupted.evicted }}"
}

test "a thread that's evicted after a cancel is no longer listed, even while it unwinds" {
  _ = tasks.all(
    () => after(1ms, () => Outside<Machine>.suspend(id_of("ann"), () => after(1h, () => {}))),
    () => run_thread("ann", Machine {}, (edit thread) => {
      expect tasks.limit_waits(10ms, () => work(edit thread, 100)) fails :evicted
      expect thread_names().is_empty()
    }),
  )
}

test "a panic in a pause evicts the threads whose states it lost, and ends the pause" {
  sim.allow_panics(1)
  _ = tasks.all(
    () => after(2ms, () => {
      expect tasks.isolated(() => Outside<Machine>.stop_all(_ => { panic("a bug") })) fails _
      expect thread_names().is_empty() and finite_thread("bo", 3) == 3
    }),
    () => run_thread("ann", Machine {}, (edit thread) => {
      expect work(edit thread, 10) fails :evicted
      expect thread.poll() fails :evicted
      expect thread.blocking(() => { panic("an evicted thread made its call") }) fails :evicted
    }),
  )
}

// Returns each target's name, and whether the requester stood in for it.
fn ask_to_add(amount: Int) -> List<(Text, Bool)> {
  Outside<Machine>.ask_all(:add(amount)).map(reply => (reply.thread.name, reply.on_behalf)).sorted()
}

test "an action stops waiting for a thread that panics" {
  sim.allow_panics(1)
  _ = tasks.all(
    () => after(1ms, () => { expect Outside<Machine>.ask_all(:crash).is_empty() }),
    () => { expect tasks.isolated(() => slow_thread("ann", 5ms)) fails _ },
  )
}

test "an action that panics on a sleeper's behalf evicts only that sleeper" {
  sim.allow_panics(1)
  _ = tasks.all(
    () => after(1ms, () => {
      expect tasks.isolated(() => Outside<Machine>.ask_all(:crash)) fails _
      expect thread_names() == ["bo"]
    }),
    () => { expect sleeping_thread("ann", 1s) fails :evicted },
    () => slow_thread("bo", 1s),
  )
}

fn id_of(name: Str) -> ThreadId {
  threads<Machine>().first_where(thread => thread.name == name)?.id else panic("{name} has ended")
}

test "a visit that panics evicts its thread" {
  sim.allow_panics(1)
  _ = tasks.all(
    () => after(1ms, () => {
      expect tasks.isolated(() => Outside<Machine>.visit(id_of("ann"), _ => {
        panic("a bug")
      })) fails _
    }),
    () => { expect finite_thread("ann", 10) fails :evicted },
  )
}

test "a thread that's evicted from its lane makes no more calls"
    with Safepoints, Departures = each_coordinator<Machine>() {
  sim.allow_panics(1)
  _ = tasks.all(
    () => after(50ms, () => {
      expect_panic("a bug", () => Outside<Machine>.visit(id_of("ann"), _ => { panic("a bug") }))
    }),
    () => run_thread("ann", Machine {}, (edit ann) => {
      make_quick_calls(edit ann, 1000)
      expect sleep_in_call(edit ann, 100ms) fails :evicted
      expect ann.blocking(() => { panic("an evicted thread made its call") }) fails :evicted
    }),
  )
}

fn steps_of(name: Str) -> Int {
  Outside<Machine>.visit(id_of(name), machine => machine.steps)
}

fn suspend_for(name: Str, time: Duration) {
  Outside<Machine>.suspend(id_of(name), () => {
    before = steps_of(name)
    expect after(time, () => steps_of(name)) == before
  })
}

type Request = stop_all | ask_all | visit | suspend

// Makes the request from outside, and adds `amount` to the steps of each state that it's given. A
// visit or a suspension is for `id`.
fn Request.make(self, id: ThreadId, timeout: Duration = forever, amount: Int = 0) {
  match self {
    :stop_all => _ = add_to_all(amount, timeout: timeout)
    :ask_all => _ = Outside<Machine>.ask_all(:add(amount), timeout)
    :visit => Outside<Machine>.visit(id, timeout, (edit machine) => { machine.steps += amount })
    :suspend => Outside<Machine>.suspend(id, timeout, () => {})
  }
}

// Makes the request by the thread's own method.
fn Request.make_as(self, edit thread: Thread<Machine>, id: ThreadId, timeout: Duration = forever) {
  match self {
    :stop_all => _ = thread.stop_all(timeout: timeout, _ => {})
    :ask_all => _ = thread.ask_all(:add(0), timeout)
    :visit => thread.visit(id, timeout, _ => {})
    :suspend => thread.suspend(id, timeout, () => {})
  }
}

fn make_quick_calls<S: State>(edit thread: Thread<S>, count: Int) {
  for _ in 0..count {
    thread.blocking(() => {})
  }
}

// Makes enough quick calls for the thread to be given a lane.
fn get_lane<S: State>(edit thread: Thread<S>) {
  make_quick_calls(edit thread, 5)
  expect thread.lease is not none
}

fn lease_holders() -> List<ThreadId> { Safepoints<Machine>.leases().map(lease => lease.thread) }

fn call_and_poll(edit thread: Thread<Machine>, time: Duration, count: Int = 1) {
  for _ in 0..count {
    thread.blocking(() => if time > 0s { Timer.block_core(time) })
    thread.poll()
  }
}

// The simulator's clock counts whole milliseconds, and a thread yields after each of those anyway.
// This one counts microseconds, and only moves when it's told to.
shared type FineClock { micros: Int = 0, reads: Int = 0 }

FineClock is Clock {
  fn now(self) -> Moment { Moment.epoch() }

  fn monotonic(edit self) -> MonotonicTime {
    @reads += 1
    MonotonicTime.distant_past() + @micros * 1us
  }

  fn monotonic_micros(self) -> Int { @micros }
}

FineClock is Ticks {
  fn pass(edit self, time: Duration) { @micros += time.micros() }

  fn count_reads(self) -> Int { @reads }
}

port Ticks {
  pass(time: Duration)
  count_reads() -> Int
}

// Another language's state.
data Hoard { steps: Int = 0, bytes: List<u8> = [] }

Hoard is State {
  fn empty() -> Hoard { Hoard {} }

  fn perform(edit self, _action: ()) -> () {}
}

// Work that has borrowed a state can't wait, so these call the coordinator a step at a time.

fn attach_sleeper() -> ThreadId {
  var state = Machine {}
  id = Safepoints<Machine>.attach("ann", edit state, Machine.empty()).id
  Safepoints<Machine>.release(id, :thread, edit state)
  id
}

// Returns whether `step` wakes the request.
fn wakes<E>(request: tasks.Notify, step: fn() fails E) -> Bool fails E {
  request.watch(watch => {
    step()
    watch.was_woken()
  })
}

// Has the thread return from its call, and returns whether it may run.
fn try_return(id: ThreadId) -> Bool {
  var state = Machine.empty()
  Safepoints<Machine>.borrow(id, :thread, edit state, false) is some(:lent(_, _, _))
}

// Has a visit ask for the thread's state, and returns whether it has got that.
fn try_visit(id: ThreadId, request: tasks.Notify) -> Bool {
  var state = Machine.empty()
  Safepoints<Machine>.borrow(id, :visit(request), edit state, false) is some(:lent(_, _, _))
}

// Ends the turn of a thread or a visit, which leaves a fresh state.
fn release(id: ThreadId, holder: Holder) {
  var state = Machine {}
  Safepoints<Machine>.release(id, holder, edit state)
}

fn request_stop(request: tasks.Notify, sharing: Sharing = :shared) {
  Safepoints<Machine>.request_stop(Stop { request, sharing })
}

// Has a full stop take its turn, which has to have come.
fn report_for(request: tasks.Notify) -> Report {
  stopped = Safepoints<Machine>.borrow_all(request) else panic("it's this request's turn")
  Safepoints<Machine>.return_all(stopped)
}

// A visit's work can't wait, so this does what a visit does, and sleeps after `change`. Returns
// whether it got the state.
fn visit_for(id: ThreadId, time: Duration, change: fn(edit Machine)) -> Bool {
  request = tasks.Notify.new()
  _pending = PendingVisit { id, request }
  var state = Machine.empty()
  if borrow_for_visit(id, request, edit state) is not some(:lent(_, _, _)) { return false }

  change(edit state)
  pass(time)
  Safepoints<Machine>.release(id, :visit(request), edit state)
  true
}

test "a state that comes back for an evicted thread is dropped" {
  id = attach_sleeper()
  request = tasks.Notify.new()
  var hand = empty_hand<Machine>()
  if each(true, false) {
    expect try_visit(id, request)
    _ = Departures.detach(id)
    release(id, :visit(request))
  } else {
    expect Safepoints<Machine>.request_action(request, :add(1)) == 1
    expect Safepoints<Machine>.next_step(request, edit hand) is some(:stand_in)
    _ = Departures.detach(id)
    expect Safepoints<Machine>.next_step(request, edit hand) == :done([])
  }

  expect add_to_all(0).slowest is none and thread_names().is_empty()
  expect Safepoints<Machine>.halt(id) == :gone
}

test "a full stop waits for an action whose sleeper has panicked meanwhile" {
  id = attach_sleeper()
  (ask, stop) = (tasks.Notify.new(), tasks.Notify.new())
  var hand = empty_hand<Machine>()
  _ = Safepoints<Machine>.request_action(ask, :add(1))
  expect Safepoints<Machine>.next_step(ask, edit hand) is some(:stand_in)

  request_stop(stop)
  _ = Departures.detach(id)
  expect Safepoints<Machine>.borrow_all(stop) is none and thread_names().is_empty()

  expect wakes(stop, () => _ = Safepoints<Machine>.next_step(ask, edit hand))
  expect Safepoints<Machine>.borrow_all(stop) is some([])
}

test "a sleeper that's evicted while its action is being done still has its reply" {
  ids = List.filled_by(2, _ => attach_sleeper())
  expect Outside<Machine>.ask_all(:evict(ids[1])).map(reply => reply.thread.id) == ids.reversed()
  expect threads<Machine>().map(thread => thread.id) == [ids[0]]
}

test "a state that's delivered for an evicted thread is dropped" {
  id = attach_sleeper()
  _ = Departures.detach(id)
  Safepoints<Machine>.deliver(id, Machine {})
  expect add_to_all(0).slowest is none and thread_names().is_empty()
}

// Returns each thread's steps, in order of birth.
fn all_steps() -> List<Int> {
  replies = Outside<Machine>.ask_all(:add(0))
  replies.sorted_by(reply => Int(reply.thread.id)).map(reply => reply.answer)
}

test "an action whose requester panics is taken out of every other line" {
  ids = List.filled_by(3, _ => attach_sleeper())
  request = tasks.Notify.new()
  var hand = empty_hand<Machine>()
  expect try_return(ids[2]) and Safepoints<Machine>.request_action(request, :add(1)) == 3
  expect Safepoints<Machine>.next_step(request, edit hand) is some(:stand_in) and hand.id == ids[1]

  Departures.end_ask(request)
  expect threads<Machine>().size == 2 and try_return(ids[0])
  expect Safepoints<Machine>.check_in(ids[2], false).errands.is_empty()
}

test "a thread that's born during work that panics keeps its state" {
  _ = attach_sleeper()
  request = tasks.Notify.new()
  request_stop(request)
  expect Safepoints<Machine>.borrow_all(request) is not none

  var state = Machine { steps: 7 }
  id = Safepoints<Machine>.attach("bo", edit state, Machine.empty()).id
  Departures.end_stop(request)
  expect Safepoints<Machine>.borrow(id, :thread, edit state, false) is some(:lent(_, _, _))
  expect state.steps == 7 and thread_names() == ["bo"]
}

// A call that blocks a core holds up the whole simulator. So this stands in for one core: while
// it's blocked, its threads don't get as far as asking for their states, and afterward they do so
// in the order in which they were ready.
shared type FakeCore { is_blocked: Bool = false, ready: List<tasks.Notify> = [] }

FakeCore is Safepoints<Machine> {
  forward key, threads, attach, wake_of, check_in, begin_leaving, give_up, release
  forward pass_over_stalled, occupy, park, unpark, is_open, close, leases, deliver
  forward request_stop, borrow_all, return_all, stragglers
  forward request_action, answer, next_step, cancel_action, request_suspension, halt
  forward debugger, attach_debugger, request_hold, standstill, resume, stand_by, has_hit, take_hit
  forward ignores_hit, begin_step, count_poll, is_step_over, end_step

  fn borrow(
    edit self,
    id: ThreadId,
    claimant: Holder,
    edit state: Machine,
    wants_lane: Bool,
  ) -> Loan? uses Safepoints {
    if not @is_blocked {
      return Safepoints<Machine>.borrow(id, claimant, edit state, wants_lane)
    }

    @ready.push_unique(Safepoints<Machine>.wake_of(id) else return :gone)
    none
  }
}

FakeCore is Core {
  fn is_blocked(self) -> Bool { @is_blocked }

  fn block(edit self) { @is_blocked = true }

  fn unblock(edit self) uses tasks {
    @is_blocked = false
    for wake in replace(edit @ready, []) { wake.wake_all() }
  }
}

port Core {
  is_blocked() -> Bool
  block()
  unblock()
}

fn block_core(time: Duration) {
  Core.block()
  after(time, () => Core.unblock())
}

// Runs `caller`, whose call blocks the core from 100 to 1,100 ms, and `neighbor`, which is born at
// `birth` and wants to run again at 50 ms. Returns the neighbor's count of steps, and when it ran.
fn share_core(birth: Duration = 0ms, has_lane: Bool = false) -> (Int, Duration) {
  start = Clock.monotonic()
  with Safepoints, Core = FakeCore {} {
    (_, outcome) = tasks.all(
      () => run_thread("caller", Machine {}, (edit thread) => {
        if has_lane { get_lane(edit thread) }
        thread.blocking(() => after(100ms, () => block_core(1s)))
      }),
      () => after(birth, () => run_thread("neighbor", Machine {}, (edit thread) => {
        if birth < 50ms { _ = thread.blocking(() => tasks.sleep(50ms - birth)) }
        (thread.state.steps, Clock.monotonic() - start)
      })),
    )

    outcome
  }
}
