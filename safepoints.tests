// The helpers that several of the parts' .tests files share. Each subject's tests are beside its
// code, with any helpers that only they need.
//
// The tests run their threads as tasks, by a clock that's exact. A thread that sleeps outside a
// call counts as running, so that stands for work on a core of its own.

import runtime
import sim

// An interpreter whose only instruction adds one to `steps`. Its stretches add to `left` and then
// to `right`. The action `add_slowly` takes `left` milliseconds.
data Machine { steps: Int = 0, left: Int = 0, right: Int = 0 }

type Action = add(Int) | add_slowly | compare | crash | evict(ThreadId)

Machine is State {
  fn empty() -> Machine { Machine { steps: -1 } }

  fn perform(edit self, action: Action) -> Int {
    if action is :evict(id) {
      _ = Departures.detach(id)
      return 0
    }

    if action is :compare { return @left - @right }

    if action is :add_slowly {
      Timer.block_core(1ms * @left)
      @steps += 1
      return @steps
    }

    :add(amount) = action else panic("a bug")
    @steps += amount
    @steps
  }
}

data CallFailed {}

// Another language's state.
data Hoard { steps: Int = 0, bytes: List<u8> = [] }

Hoard is State {
  fn empty() -> Hoard { Hoard {} }

  fn perform(edit self, _action: ()) -> () {}
}

// Time and panics.

fn pass(time: Duration) { _ = tasks.sleep(time) }

fn after<R: Owned, E>(delay: Duration, f: fn() -> R fails E) -> R fails E {
  sim.set_max_delay(0ms)
  _ = tasks.sleep(delay)
  f()
}

// Runs `program` until `requests` ends.
fn beside<E>(program: concurrent fn() fails Interrupted, requests: fn() fails E) {
  sim.set_max_delay(0ms)
  tasks.cancel_when(requests, () => program() catch _ {})
}

// Returns whether `step` wakes the request.
fn wakes<E>(request: tasks.Notify, step: fn() fails E) -> Bool fails E {
  request.watch(watch => {
    step()
    watch.was_woken()
  })
}

// The panic's message has to contain `words`.
fn expect_panic<E: Copy>(words: Str, play: concurrent fn() fails E) {
  expect tasks.isolated(play) fails tasks.StopReport(_)
  expect (runtime.last_stop()?.message else "").contains(words)
}

// What a thread can do.

// Takes steps of a millisecond each, in which the thread counts as running.
fn work(edit thread: Thread<Machine>, steps: Int) {
  for _ in 0..steps {
    _ = tasks.sleep(1ms)
    thread.state.steps += 1
    thread.poll(cost: u32.max_value())
  }
}

// Once a millisecond until it's canceled, adds 1 to the thread's steps, calls `between` and polls.
fn count_up<E>(edit thread: Thread<Machine>, between: fn(edit Thread<Machine>) fails E) {
  while tasks.sleep(1ms) is :woke {
    thread.state.steps += 1
    between(edit thread)
    thread.poll(cost: u32.max_value())
  }
}

fn make_quick_calls<S: State>(edit thread: Thread<S>, count: Int) {
  for _ in 0..count {
    thread.blocking(() => {})
  }
}

// Makes enough quick calls for the thread to be given a lane.
fn get_lane<S: State>(edit thread: Thread<S>) {
  make_quick_calls(edit thread, 5)
  expect thread.lease is not none
}

// If `has_lane`, the thread's state is in a lane meanwhile.
fn sleep_in_call<S: State>(edit thread: Thread<S>, time: Duration, has_lane: Bool = false) {
  if has_lane { get_lane(edit thread) }
  thread.blocking(() => pass(time))
}

fn call_and_poll(edit thread: Thread<Machine>, time: Duration, count: Int = 1) {
  for _ in 0..count {
    thread.blocking(() => if time > 0s { Timer.block_core(time) })
    thread.poll()
  }
}

// Whole threads.

// Runs a thread that takes `steps` steps of a millisecond each, and returns its count at the end.
fn finite_thread(name: Str, steps: Int) -> Int {
  run_thread(name, Machine {}, (edit thread) => {
    work(edit thread, steps)
    thread.state.steps
  })
}

// Runs a thread that counts up until it's canceled.
fn endless_thread(name: Str) {
  thread_with_prelude(name, _ => {})
}

// Like `endless_thread`, but it calls `prelude` first.
fn thread_with_prelude<E>(name: Str, prelude: fn(edit Thread<Machine>) fails Interrupted | E) {
  run_thread(name, Machine {}, (edit thread) => {
    prelude(edit thread)
    count_up(edit thread, _ => {})
  })
}

// Runs a thread that polls only once, after `time`.
fn slow_thread(name: Str, time: Duration) {
  run_thread(name, Machine {}, (edit thread) => after(time, () => thread.poll()))
}

// Runs a thread that's blocked for `time`, and returns its count of steps.
fn sleeping_thread(name: Str, time: Duration, has_lane: Bool = false) -> Int {
  run_thread(name, Machine {}, (edit thread) => {
    sleep_in_call(edit thread, time, has_lane)
    thread.state.steps
  })
}

// Looking at the threads.

fn thread_names() -> List<Text> { threads<Machine>().map(thread => thread.name).sorted() }

fn id_of(name: Str) -> ThreadId {
  threads<Machine>().first_where(thread => thread.name == name)?.id else panic("{name} has ended")
}

fn steps_of(name: Str) -> Int {
  Outside<Machine>.visit(id_of(name), machine => machine.steps)
}

// Returns each thread's steps, in order of birth.
fn all_steps() -> List<Int> {
  replies = Outside<Machine>.ask_all(:add(0))
  replies.sorted_by(reply => Int(reply.thread.id)).map(reply => reply.answer)
}

fn lease_holders() -> List<ThreadId> { Safepoints<Machine>.leases().map(lease => lease.thread) }

// Requests.

fn add_to_all(amount: Int, sharing: Sharing = :shared, timeout: Duration = forever) -> Report {
  Outside<Machine>.stop_all(sharing, timeout, (edit stopped) => {
    for edit thread in stopped { thread.state.steps += amount }
  })
}

// Returns each target's name, and whether the requester stood in for it.
fn ask_to_add(amount: Int) -> List<(Text, Bool)> {
  Outside<Machine>.ask_all(:add(amount)).map(reply => (reply.thread.name, reply.on_behalf)).sorted()
}

fn suspend_for(name: Str, time: Duration) {
  Outside<Machine>.suspend(id_of(name), () => {
    before = steps_of(name)
    expect after(time, () => steps_of(name)) == before
  })
}

// A visit's work can't wait, so this does what a visit does, and sleeps after `change`. Returns
// whether it got the state.
fn visit_for(id: ThreadId, time: Duration, change: fn(edit Machine)) -> Bool {
  request = tasks.Notify.new()
  _pending = PendingVisit { id, request }
  var state = Machine.empty()
  if borrow_for_visit(id, request, edit state) != :lent { return false }

  change(edit state)
  pass(time)
  Safepoints<Machine>.release(id, :visit(request), edit state)
  true
}

type Request = stop_all | ask_all | visit | suspend

// Makes the request from outside, and adds `amount` to the steps of each state that it's given. A
// visit or a suspension is for `id`.
fn Request.make(self, id: ThreadId, timeout: Duration = forever, amount: Int = 0) {
  match self {
    :stop_all => _ = add_to_all(amount, timeout: timeout)
    :ask_all => _ = Outside<Machine>.ask_all(:add(amount), timeout)
    :visit => Outside<Machine>.visit(id, timeout, (edit machine) => { machine.steps += amount })
    :suspend => Outside<Machine>.suspend(id, timeout, () => {})
  }
}

// Makes the request by the thread's own method.
fn Request.make_as(self, edit thread: Thread<Machine>, id: ThreadId, timeout: Duration = forever) {
  match self {
    :stop_all => _ = thread.stop_all(timeout: timeout, _ => {})
    :ask_all => _ = thread.ask_all(:add(0), timeout)
    :visit => thread.visit(id, timeout, _ => {})
    :suspend => thread.suspend(id, timeout, () => {})
  }
}

// Work that has borrowed a state can't wait, so these call the coordinator an operation at a time.

fn attach_sleeper() -> ThreadId {
  var state = Machine {}
  id = Safepoints<Machine>.attach("ann", edit state, Machine.empty()).id
  Safepoints<Machine>.release(id, :thread, edit state)
  id
}

// Has the thread return from its call, and returns whether it may run.
fn try_return(id: ThreadId) -> Bool {
  var state = Machine.empty()
  Safepoints<Machine>.collect(id, edit state, false) is some(:granted(_, _, _))
}

// Has a visit ask for the thread's state, and returns whether it has got that.
fn try_visit(id: ThreadId, request: tasks.Notify) -> Bool {
  var state = Machine.empty()
  Safepoints<Machine>.borrow(id, request, edit state) == :lent
}

// Ends the turn of a thread or a visit, which leaves a fresh state.
fn release(id: ThreadId, holder: Holder) {
  var state = Machine {}
  Safepoints<Machine>.release(id, holder, edit state)
}

fn request_stop(request: tasks.Notify, sharing: Sharing = :shared) {
  Safepoints<Machine>.request_stop(Stop { request, sharing })
}

// Has a full stop take its turn, which has to have come.
fn report_for(request: tasks.Notify) -> Report {
  stopped = Safepoints<Machine>.borrow_all(request) else panic("it's this request's turn")
  Safepoints<Machine>.return_all(stopped)
}

// Both kinds of coordinator.

// A test that provides this is run once with a Coordinator, and once with a StripedCoordinator.
fn each_coordinator<S: Copy + State of Copy>() -> EitherCoordinator<S> {
  EitherCoordinator { striped: StripedCoordinator.new(), is_striped: each(false, true) }
}

// No helper can provide a port to a closure, and a `with` takes one type. So this has the same
// parts as a StripedCoordinator, and either calls that one's methods or goes straight to its
// Coordinator.
//
// Careful: it may only forward what a StripedCoordinator does.
type EitherCoordinator<S: Copy + State of Copy> { striped: StripedCoordinator<S>, is_striped: Bool }

EitherCoordinator<S> is Safepoints<S> {
  with Safepoints, Departures = Coordinator<S>.with_key(@striped.options, @striped.key)
  with Stripes = List.filled_by(lane_count, _ => Stripe<S> { lane: Lane.new() })

  forward key, threads, attach, wake_key_of, check_in, begin_leaving, evict_self
  forward collect, borrow, release, pass_over_stalled, leases, deliver
  forward request_stop, borrow_all, return_all, stragglers
  forward request_action, answer, advance_action, cancel_action, request_suspension, halt
  forward debugger, attach_debugger, request_hold, standstill, resume, stand_by, has_hit, take_hit
  forward ignores_hit, begin_step, count_poll, is_step_over, end_step

  fn occupy(self, lease: Size, wake_key: tasks.Notify) {
    if @is_striped {
      @striped.occupy(lease, wake_key)
    } else {
      Safepoints<S>.occupy(lease, wake_key)
    }
  }

  fn park(self, lease: Size, wake_key: tasks.Notify, take state: S) -> S? {
    if @is_striped {
      @striped.park(lease, wake_key, state)
    } else {
      Safepoints<S>.park(lease, wake_key, state)
    }
  }

  fn unpark(self, lease: Size) -> S? {
    if @is_striped { @striped.unpark(lease) } else { Safepoints<S>.unpark(lease) }
  }

  fn is_open(self, lease: Size, wake_key: tasks.Notify) -> Bool {
    if @is_striped {
      @striped.is_open(lease, wake_key)
    } else {
      Safepoints<S>.is_open(lease, wake_key)
    }
  }

  fn close(self, lease: Size) -> S? {
    if @is_striped { @striped.close(lease) } else { Safepoints<S>.close(lease) }
  }
}

EitherCoordinator<S> is Departures {
  forward has_key, end_stop, end_ask, end_visit, end_suspension, detach_debugger

  fn detach(self, id: ThreadId) -> Size? {
    if @is_striped { @striped.detach(id) } else { Departures.detach(id) }
  }
}

// A fake clock, and a fake core.

// The simulator's clock counts whole milliseconds, and a thread yields after each of those anyway.
// This one counts microseconds, and only moves when it's told to.
shared type FineClock { micros: Int = 0, reads: Int = 0 }

FineClock is Clock {
  fn now(self) -> Moment { Moment.epoch() }

  fn monotonic(edit self) -> MonotonicTime {
    @reads += 1
    MonotonicTime.distant_past() + @micros * 1us
  }

  fn monotonic_micros(self) -> Int { @micros }
}

FineClock is Ticks {
  fn pass(edit self, time: Duration) { @micros += time.micros() }

  fn count_reads(self) -> Int { @reads }
}

port Ticks {
  pass(time: Duration)
  count_reads() -> Int
}

// A call that blocks a core holds up the whole simulator. So this stands in for one core: while
// it's blocked, its threads don't get as far as asking for their states, and afterward they do so
// in the order in which they were ready.
shared type FakeCore { is_blocked: Bool = false, ready: List<tasks.Notify> = [] }

FakeCore is Safepoints<Machine> {
  forward key, threads, attach, wake_key_of, check_in, begin_leaving, evict_self, borrow, release
  forward pass_over_stalled, occupy, park, unpark, is_open, close, leases, deliver
  forward request_stop, borrow_all, return_all, stragglers
  forward request_action, answer, advance_action, cancel_action, request_suspension, halt
  forward debugger, attach_debugger, request_hold, standstill, resume, stand_by, has_hit, take_hit
  forward ignores_hit, begin_step, count_poll, is_step_over, end_step

  fn collect(edit self, id: ThreadId, edit state: Machine, wants_lane: Bool) -> Turn?
      uses Safepoints {
    if not @is_blocked {
      return Safepoints<Machine>.collect(id, edit state, wants_lane)
    }

    @ready.push_unique(Safepoints<Machine>.wake_key_of(id) else return :gone)
    none
  }
}

FakeCore is Core {
  fn is_blocked(self) -> Bool { @is_blocked }

  fn block(edit self) { @is_blocked = true }

  fn unblock(edit self) uses tasks {
    @is_blocked = false
    for wake_key in replace(edit @ready, []) { wake_key.wake_all() }
  }
}

port Core {
  is_blocked() -> Bool
  block()
  unblock()
}

fn block_core(time: Duration) {
  Core.block()
  after(time, () => Core.unblock())
}

// Runs `caller`, whose call blocks the core from 100 to 1,100 ms, and `neighbor`, which is born at
// `birth` and wants to run again at 50 ms. Returns the neighbor's count of steps, and when it ran.
fn share_core(birth: Duration = 0ms, has_lane: Bool = false) -> (Int, Duration) {
  start = Clock.monotonic()
  with Safepoints, Core = FakeCore {} {
    (_, outcome) = tasks.all(
      () => run_thread("caller", Machine {}, (edit thread) => {
        if has_lane { get_lane(edit thread) }
        thread.blocking(() => after(100ms, () => block_core(1s)))
      }),
      () => after(birth, () => run_thread("neighbor", Machine {}, (edit thread) => {
        if birth < 50ms { _ = thread.blocking(() => tasks.sleep(50ms - birth)) }
        (thread.state.steps, Clock.monotonic() - start)
      })),
    )

    outcome
  }
}
