// Has threads and requesters do everything at once, each on a core of its own, while a witness that
// shares nothing with the package checks the rules. This script uses real threads, and races.tests
// plays shorter games in the simulator.

import cores
import random
import runtime
import safepoints {
  Coordinator, Departures, Interrupted, NotStopped, Options, Outside, Safepoints, State,
  StripedCoordinator, Thread, ThreadId,
}
import tasks

// A visit's or a suspension's number picks one of the threads that there are at the time.
// `suspend_and_linger` makes its requests just as a canceled thread would be evicted.
type Request =
  | stop
  | stop_alone
  | ask
  | visit(u8)
  | suspend(u8)
  | suspend_and_stop(u8)
  | suspend_and_linger(u8)

// A few quick calls get a thread a lane, and `call_quickly` makes enough.
type Step = poll | block | call_quickly | end_and_start_again | request(Request)

// A doomed thread panics in a call after its steps. A clumsy requester panics in a full stop, or in
// a visit if it's given a number. A canceled thread takes its steps regardless, until it's told.
type Script =
  | thread(List<Step>)
  | outsider(List<Request>)
  | impatient(List<Request>)
  | doomed(List<Step>)
  | clumsy(u8?)
  | canceled(List<Step>)

// `id` is none until the thread has begun.
data Machine { id: ThreadId? = none, steps: Int = 0 }

Machine is State {
  fn empty() -> Machine { Machine { steps: -1 } }

  fn perform(edit self, serial: Int) -> ThreadId? {
    Witness.begin_action(serial, @id)
    Witness.end_work()
    @id
  }
}

locked port Witness = Record {
  enter,
  exit,
  begin_stop,
  end_stop,
  begin_hold,
  end_hold,
  new_action,
  begin_action,
  begin_work,
  end_work,
  take_done,
  give_up,
  check_given_up,
  finish,
  finished,
  set_alive,
  alive,
  lose,
  is_lost,
}

type Record {
  interpreting: Set<ThreadId> = Set(),
  living: Set<ThreadId> = Set(),
  lost: Set<ThreadId?> = Set(),  // A thread that hadn't begun is also here as none.
  held: List<ThreadId> = [],
  is_stopped: Bool = false,
  working: Int = 0,  // How many actions and visits are under way.
  serials: Int = 0,
  done: Map<Int, List<ThreadId?>> = Map(),
  skipped: Set<(Int, ThreadId)> = Set(),
  promised: List<(Int, ThreadId)> = [],
  finished_scripts: Int = 0,
}

fn Record.set_alive(edit self, id: ThreadId, is_alive: Bool) {
  if is_alive { @living.add(id) } else { @living.swap_remove(id) }
}

fn Record.alive(self) -> List<ThreadId> { @living.keys() }

// Notes that a thread's state is about to be lost in a panic.
fn Record.lose(edit self, id: ThreadId) {
  if @living.has(id) { @living.swap_remove(id) } else { @lost.add(none) }
  @lost.add(id)
}

fn Record.is_lost(self, id: ThreadId?) -> Bool { @lost.has(id) }

fn Record.enter(edit self, id: ThreadId) {
  if @lost.has(id) { panic("a thread ran after its state was lost") }
  if @is_stopped { panic("a thread ran during a full stop") }
  if @held.has(id) { panic("a thread ran while it was suspended or visited") }
  @interpreting.add(id)
}

fn Record.exit(edit self, id: ThreadId) { @interpreting.swap_remove(id) }

fn Record.begin_stop(edit self) {
  if @is_stopped { panic("two full stops had their turns at once") }
  if not @interpreting.is_empty() or @working > 0 { panic("a full stop began too soon") }
  @is_stopped = true
}

fn Record.end_stop(edit self) { @is_stopped = false }

fn Record.begin_hold(edit self, id: ThreadId) {
  if @interpreting.has(id) { panic("a suspension or a visit began too soon") }
  @held.push(id)
}

fn Record.end_hold(edit self, id: ThreadId) {
  _ = @held.remove(@held.find(id) else panic("not held"))
}

fn Record.new_action(edit self) -> Int {
  @serials += 1
  @done[@serials] = []
  @serials
}

fn Record.begin_action(edit self, serial: Int, id: ThreadId?) {
  @begin_work()
  edit done = @done.get(serial) else panic("an action ran after its request had returned")
  if id is some(known) and @skipped.has((serial, known)) { panic("a skipped action was done") }
  if id is not none and done.has(id) { panic("an action was done twice") }
  done.push(id)
}

fn Record.begin_work(edit self) {
  if @is_stopped { panic("an action or a visit ran during a full stop") }
  @working += 1
}

fn Record.end_work(edit self) { @working -= 1 }

fn Record.take_done(edit self, serial: Int) -> List<ThreadId?> {
  @done.swap_remove(serial) else panic("no such action")
}

// Each target that isn't skipped has done the action, or is about to.
fn Record.give_up(edit self, serial: Int, before: [ThreadId], skipped: [ThreadId]) {
  for id in skipped {
    if @done[serial].has(id) { panic("an action that was done was reported as skipped") }
    @skipped.add((serial, id))
  }

  for id in before {
    if @living.has(id) and not skipped.has(id) { @promised.push((serial, id)) }
  }
}

fn Record.check_given_up(self) {
  if @promised.any(((serial, id)) => not @done[serial].has(id) and not @lost.has(id)) {
    panic("an action that was given up was neither done nor reported as skipped")
  }
}

fn Record.finish(edit self, wake: tasks.Notify) {
  @finished_scripts += 1
  wake.wake_all()
}

fn Record.finished(self) -> Int { @finished_scripts }

// A request has to reach each thread that was alive both before and after it, and none twice.
fn check_reached(before: [ThreadId], reached: [ThreadId]) {
  if Set.of(reached).size != reached.size { panic("a request reached a thread twice") }
  if Witness.alive().any(id => before.has(id) and not reached.has(id)) {
    panic("a request missed a thread")
  }
}

fn stop(sharing: safepoints.Sharing) {
  before = Witness.alive()
  report = Outside<Machine>.stop_all(sharing, stopped => {
    Witness.begin_stop()
    check_reached(before, stopped.map(thread => thread.id))
    if stopped.any(thread => thread.state.steps < 0) { panic("a full stop got a stand-in state") }
    Witness.end_stop()
  })

  if sharing == :alone and report.requests != 1 { panic("a request wasn't left alone") }
}

fn ask() {
  serial = Witness.new_action()
  before = Witness.alive()
  replies = Outside<Machine>.ask_all(serial) catch e {
    Witness.give_up(serial, before, e.skipped.map(thread => thread.id))
    fail e
  }

  check_reached(before, replies.map(reply => reply.thread.id))

  done = Witness.take_done(serial)
  if done.size != replies.size or replies.any(reply => not done.has(reply.answer)) {
    panic("an action wasn't done exactly once for each reply")
  }

  if replies.any(reply => reply.answer is some(id) and id != reply.thread.id) {
    panic("an action was done on another thread's state")
  }
}

fn hold<E>(id: ThreadId, meanwhile: fn() fails E) {
  Witness.begin_hold(id)
  meanwhile() catch e {
    Witness.end_hold(id)
    fail e
  }

  Witness.end_hold(id)
}

fn pick(number: u8) -> ThreadId {
  threads = safepoints.threads<Machine>()
  if threads.is_empty() { ThreadId(0) } else { threads[Int(number) % threads.size].id }
}

fn make(request: Request) {
  match request {
    :stop => stop(:shared)
    :stop_alone => stop(:alone)
    :ask => ask()
    :visit(number) => {
      id = pick(number)
      Outside<Machine>.visit(id, _ => hold(id, () => {
        Witness.begin_work()
        Witness.end_work()
      })) catch NotStopped.no_such_thread {}
    }
    :suspend(number) | :suspend_and_stop(number) | :suspend_and_linger(number) => {
      id = pick(number)
      Outside<Machine>.suspend(id, () => hold(id, () => {
        if request is :suspend_and_linger(_) { _ = tasks.sleep(5s) }
        if request is not :suspend_and_stop(_) { ask() }
        if request is not :suspend(_) { stop(:shared) }
      })) catch NotStopped.no_such_thread {}
    }
  }
}

// Gives a request so little time that it's often withdrawn partway.
fn make_impatiently(request: Request, patience: Duration) {
  tasks.limit_waits(patience, () => make(request)) catch _ {}
}

// Interpreter code is whatever a thread does between its calls of the package.
fn interpret(edit thread: Thread<Machine>, steps_so_far: Int) {
  Witness.enter(thread.id)
  if thread.state.steps != steps_so_far { panic("a thread got the wrong state back") }
  thread.state = Machine { id: thread.id, steps: steps_so_far + 1 }
  Witness.exit(thread.id)
}

// Runs a thread, which may only be evicted if its own state was lost.
fn run_witnessed<E>(name: Str, run: fn(edit Thread<Machine>) fails Interrupted | E) {
  var id: ThreadId? = none
  live(name, edit id, run) catch Interrupted.evicted {
    if not Witness.is_lost(id) { panic("a thread was evicted, though its state wasn't lost") }
  }
}

fn live<E>(name: Str, edit id: ThreadId?, run: fn(edit Thread<Machine>) fails Interrupted | E) {
  safepoints.run_thread(name, Machine {}, (edit thread) => {
    id = thread.id
    Witness.set_alive(thread.id, true)
    interpret(edit thread, 0)
    run(edit thread)
    Witness.set_alive(thread.id, false)
  })
}

fn take_steps(edit thread: Thread<Machine>, steps: [Step]) {
  for index, step in steps {
    match step {
      :poll | :end_and_start_again => thread.poll()
      :block => _ = thread.blocking(() => tasks.sleep(0s))
      :call_quickly => for _ in 0..5 {
        thread.blocking(() => {})
      }
      :request(request) => thread.blocking(() => make(request))
    }

    interpret(edit thread, index + 1)
  }
}

fn crash(lost: [ThreadId]) {
  for id in lost { Witness.lose(id) }
  panic("a planted bug")
}

fn live_and_crash(steps: [Step]) {
  run_witnessed("doomed", (edit thread) => {
    take_steps(edit thread, steps)
    id = thread.id
    thread.blocking(() => crash([id]))
  })
}

// It's never counted as alive, since it may be evicted at any time.
fn live_canceled(steps: [Step]) {
  tasks.limit_waits(0s, () => safepoints.run_thread("canceled", Machine {}, (edit thread) => {
    interpret(edit thread, 0)
    take_steps(edit thread, steps)
  })) catch _ {}
}

fn request_and_crash(visited: u8?) {
  if visited is some(number) {
    id = pick(number)
    Outside<Machine>.visit(id, _ => crash([id])) catch NotStopped.no_such_thread {}
  } else {
    _ = Outside<Machine>.stop_all(stopped => crash(stopped.map(thread => thread.id)))
  }
}

// Lets only the planted panic pass, and not one of the witness's or the package's.
fn survive<E: Copy>(work: concurrent fn() fails E) {
  tasks.isolated(work) catch tasks.StopReport(_) {
    why = runtime.last_stop()?.message else "an unknown stop"
    if not why.contains("a planted bug") { panic("{why}") }
  }
}

// Stays blocked until everyone else has finished, so a request that waited for it would never end.
fn sleep_through(scripts: Int, finished: tasks.Notify, quick_calls: Int) {
  run_witnessed("sleeper", (edit thread) => {
    for _ in 0..quick_calls {
      thread.blocking(() => {})
    }

    _ = thread.blocking(() => finished.wait_until(() => Witness.finished() == scripts))
    interpret(edit thread, 1)
  })
}

// The sleeper makes `sleepers_calls` quick calls first.
fn play(scripts: [Script], sleepers_calls: Int = 0, is_striped: Bool = false) {
  options = Options { max_countdown: 2 }
  if is_striped {
    with Safepoints, Departures = StripedCoordinator<Machine>.new(options) {
      play_scripts(scripts, sleepers_calls)
    }
  } else {
    with Safepoints, Departures = Coordinator<Machine>.new(options) {
      play_scripts(scripts, sleepers_calls)
    }
  }
}

fn play_scripts(scripts: [Script], sleepers_calls: Int) {
  finished = tasks.Notify.new()
  with Witness = Record {} {
    cores.each(scripts.size + 1, core => {
      if core == scripts.size { return sleep_through(scripts.size, finished, sleepers_calls) }

      match scripts[core] {
        :thread(steps) => for life in steps.split_where(step => step is :end_and_start_again) {
          run_witnessed("player", (edit thread) => take_steps(edit thread, life))
        }
        :outsider(requests) => for request in requests { make(request) }
        :impatient(requests) => for index, request in requests {
          make_impatiently(request, 20us * (index % 4))
        }
        :doomed(steps) => survive(() => live_and_crash(steps))
        :clumsy(visited) => survive(() => request_and_crash(visited))
        :canceled(steps) => live_canceled(steps)
      }

      Witness.finish(finished)
    })

    Witness.check_given_up()
    if not safepoints.threads<Machine>().is_empty() { panic("a thread outlived its task") }
  }
}

fn random_request(edit rng: random.Rng) -> Request {
  match rng.below(6) {
    0 => :stop
    1 => :stop_alone
    2 => :ask
    3 => :visit(u8(rng.below(256)))
    4 => :suspend(u8(rng.below(256)))
    else => :suspend_and_stop(u8(rng.below(256)))
  }
}

fn random_step(edit rng: random.Rng) -> Step {
  match rng.below(50) {
    0 => :end_and_start_again
    1 => :request(random_request(edit rng))
    2..=6 => :block
    7..=9 => :call_quickly
    else => :poll
  }
}

fn main() {
  var rng = random.new(1)
  for (threads, steps) in [(2, 200_000), (8, 40_000), (60, 1000)] {
    var scripts = List<Script>()
    for _ in 0..threads {
      scripts.push(:thread(List.filled_by(steps, _ => random_step(edit rng))))
    }

    requests = List.filled_by(steps / 20, _ => random_request(edit rng))
    scripts.extend([:outsider(requests), :outsider(requests.reversed()), :impatient(requests)])

    for is_striped in [false, true] {
      start = Clock.monotonic()
      play(scripts, sleepers_calls: 5, is_striped: is_striped)
      Console.print("{threads} threads took {steps} steps each in {Clock.monotonic() - start}")
    }
  }
}
