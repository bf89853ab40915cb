// Has threads and requesters do everything at once, each on a core of its own, while a witness that
// shares nothing with the package checks the rules. This script uses real threads, and races.tests
// plays shorter games in the simulator.

import cores
import random
import runtime
import safepoints {
  Coordinator, DebugCanceled, Debugger, Departures, Interrupted, NotStopped, Options, Outside,
  Safepoints, State, StepRefused, StripedCoordinator, Thread, ThreadId,
}
import tasks

// A visit's or a suspension's number picks one of the threads that there are at the time.
// `suspend_and_linger` makes its requests just as a canceled thread would be evicted.
type Request =
  | stop
  | stop_alone
  | ask
  | visit(u8)
  | suspend(u8)
  | suspend_and_stop(u8)
  | suspend_and_linger(u8)

// A few quick calls get a thread a lane, and `call_quickly` makes enough.
type Step =
  | poll
  | block
  | call_quickly
  | breakpoint
  | stretch
  | failing_stretch
  | end_and_start_again
  | request(Request)

// A step's numbers pick its thread, and from 1 to 4 polls. A hasty command has very little time.
type Command =
  | hold(is_hasty: Bool)
  | wait(is_hasty: Bool)
  | step(thread: u8, polls: u8, is_hasty: Bool)
  | resume
  | leave_and_attach_again
  | request(Request)

// A doomed thread panics in a call after its steps. A clumsy requester panics in a full stop, or in
// a visit if it's given a number. A canceled thread takes its steps regardless, until it's told.
type Script =
  | thread(List<Step>)
  | outsider(List<Request>)
  | impatient(List<Request>)
  | doomed(List<Step>)
  | clumsy(u8?)
  | canceled(List<Step>)
  | debugger(List<Command>)

// `id` is none until the thread has begun.
data Machine { id: ThreadId? = none, steps: Int = 0 }

Machine is State {
  fn empty() -> Machine { Machine { steps: -1 } }

  fn perform(edit self, serial: Int) -> ThreadId? {
    Witness.begin_action(serial, @id)
    Witness.end_work()
    @id
  }
}

locked port Witness = Record {
  enter,
  exit,
  begin_stop,
  end_stop,
  single_out,
  let_go,
  new_action,
  begin_action,
  begin_work,
  end_work,
  take_done,
  give_up,
  check_given_up,
  finish,
  finished,
  set_alive,
  alive,
  lose,
  is_lost,
  set_debugged,
  begin_standstill,
  set_still,
  begin_step,
  refuse_step,
  end_step,
  reach_poll,
  reach_breakpoint,
  pass_breakpoint,
  report_hit,
}

// A thread that may run during a hold, until it has reached `limit` polls.
type Allowance { id: ThreadId, limit: Int, polls: Int = 0 }

// `session` is the debugger that was attached when the thread got here, if there was one.
type Breakpoint { session: Int?, is_reported: Bool = false }

type Record {
  interpreting: Set<ThreadId> = Set(),
  living: Set<ThreadId> = Set(),
  lost: Set<ThreadId?> = Set(),      // A thread that hadn't begun is also here as none.
  singled_out: List<ThreadId> = [],  // A thread is here once for each visit or suspension of it.
  is_stopped: Bool = false,
  working: Int = 0,  // How many actions and visits are under way.
  serials: Int = 0,
  done: Map<Int, List<ThreadId?>> = Map(),
  skipped: Set<(Int, ThreadId)> = Set(),
  promised: List<(Int, ThreadId)> = [],
  finished_scripts: Int = 0,
  sessions: Int = 0,
  session: Int? = none,
  is_still: Bool = false,  // The debugger has been told that its hold is in force.
  allowance: Allowance? = none,
  breakpoints: Map<ThreadId, Breakpoint> = Map(),
}

fn Record.set_alive(edit self, id: ThreadId, is_alive: Bool) {
  if is_alive { @living.add(id) } else { @living.swap_remove(id) }
}

fn Record.alive(self) -> List<ThreadId> { @living.keys() }

// Notes that a thread's state is about to be lost in a panic.
fn Record.lose(edit self, id: ThreadId) {
  if @living.has(id) { @living.swap_remove(id) } else { @lost.add(none) }
  @lost.add(id)
}

fn Record.is_lost(self, id: ThreadId?) -> Bool { @lost.has(id) }

fn Record.enter(edit self, id: ThreadId) {
  if @lost.has(id) { panic("a thread ran after its state was lost") }
  if @is_stopped { panic("a thread ran during a full stop") }
  if @singled_out.has(id) { panic("a thread ran while it was suspended or visited") }
  if @is_still and not (@allowance is some(left) and left.id == id and left.polls < left.limit) {
    panic("a thread ran during a hold, or past its step's last poll")
  }

  @interpreting.add(id)
}

fn Record.exit(edit self, id: ThreadId) { @interpreting.swap_remove(id) }

fn Record.begin_stop(edit self) {
  if @is_stopped { panic("two full stops had their turns at once") }
  if not @interpreting.is_empty() or @working > 0 { panic("a full stop began too soon") }
  @is_stopped = true
}

fn Record.end_stop(edit self) { @is_stopped = false }

fn Record.single_out(edit self, id: ThreadId) {
  if @interpreting.has(id) { panic("a suspension or a visit began too soon") }
  @singled_out.push(id)
}

fn Record.let_go(edit self, id: ThreadId) {
  _ = @singled_out.remove(@singled_out.find(id) else panic("not singled out"))
}

fn Record.set_debugged(edit self, is_debugged: Bool) {
  @sessions += 1
  @session = if is_debugged { @sessions } else { none }
  @is_still = false
}

fn Record.begin_standstill(edit self) {
  if not @interpreting.is_empty() { panic("a hold was in force too soon") }
  @allowance = none
  @is_still = true
}

// Returns whether it was.
fn Record.set_still(edit self, is_still: Bool) -> Bool { replace(edit @is_still, is_still) }

// Returns false if the thread of a step that was given up may still be running.
fn Record.begin_step(edit self, id: ThreadId, limit: Int) -> Bool {
  if @is_still and @allowance is not none { return false }

  @allowance = Allowance { id, limit }
  true
}

fn Record.refuse_step(edit self) {
  if @is_still { panic("a step was refused, though every thread had stopped") }
}

// `polls` is none if the step was given up.
fn Record.end_step(edit self, polls: Int?) {
  edit allowance = @allowance else panic("no step had begun")
  if polls is none { allowance.limit = min(allowance.limit, allowance.polls + 1) }

  // If the debugger hadn't waited for the hold, some of the polls may have come before the step.
  if polls is some(count) and (count > allowance.polls or (@is_still and count < allowance.polls)) {
    panic("a step miscounted its polls")
  }
}

fn Record.reach_poll(edit self, id: ThreadId) {
  if edit @allowance is some(allowance) and allowance.id == id { allowance.polls += 1 }
}

fn Record.reach_breakpoint(edit self, id: ThreadId) {
  @breakpoints[id] = Breakpoint { session: @session }
}

fn Record.pass_breakpoint(edit self, id: ThreadId) {
  Breakpoint { session, is_reported } = @breakpoints.swap_remove(id) else panic("not at one")
  if session is not none and session == @session and not is_reported {
    panic("a thread moved before its hit was reported")
  }
}

fn Record.report_hit(edit self, id: ThreadId) {
  edit breakpoint = @breakpoints.get(id) else panic("a hit's thread wasn't at a breakpoint")
  if replace(edit breakpoint.is_reported, true) { panic("a hit was reported twice") }
}

fn Record.new_action(edit self) -> Int {
  @serials += 1
  @done[@serials] = []
  @serials
}

fn Record.begin_action(edit self, serial: Int, id: ThreadId?) {
  @begin_work()
  edit done = @done.get(serial) else panic("an action ran after its request had returned")
  if id is some(known) and @skipped.has((serial, known)) { panic("a skipped action was done") }
  if id is some(known) and @interpreting.has(known) { panic("an action was done in a stretch") }
  if id is not none and done.has(id) { panic("an action was done twice") }
  done.push(id)
}

fn Record.begin_work(edit self) {
  if @is_stopped { panic("an action or a visit ran during a full stop") }
  @working += 1
}

fn Record.end_work(edit self) { @working -= 1 }

fn Record.take_done(edit self, serial: Int) -> List<ThreadId?> {
  @done.swap_remove(serial) else panic("no such action")
}

// Each target that isn't skipped has done the action, or is about to.
fn Record.give_up(edit self, serial: Int, before: [ThreadId], skipped: [ThreadId]) {
  for id in skipped {
    if @done[serial].has(id) { panic("an action that was done was reported as skipped") }
    @skipped.add((serial, id))
  }

  for id in before {
    if @living.has(id) and not skipped.has(id) { @promised.push((serial, id)) }
  }
}

fn Record.check_given_up(self) {
  if @promised.any(((serial, id)) => not @done[serial].has(id) and not @lost.has(id)) {
    panic("an action that was given up was neither done nor reported as skipped")
  }
}

fn Record.finish(edit self, wake: tasks.Notify) {
  @finished_scripts += 1
  wake.wake_all()
}

fn Record.finished(self) -> Int { @finished_scripts }

// A request has to reach each thread that was alive both before and after it, and none twice.
fn check_reached(before: [ThreadId], reached: [ThreadId]) {
  if Set.of(reached).size != reached.size { panic("a request reached a thread twice") }
  if Witness.alive().any(id => before.has(id) and not reached.has(id)) {
    panic("a request missed a thread")
  }
}

fn stop(sharing: safepoints.Sharing) {
  before = Witness.alive()
  report = Outside<Machine>.stop_all(sharing, stopped => {
    Witness.begin_stop()
    check_reached(before, stopped.map(thread => thread.id))
    if stopped.any(thread => thread.state.steps < 0) { panic("a full stop got a stand-in state") }
    Witness.end_stop()
  })

  if sharing == :alone and report.requests != 1 { panic("a request wasn't left alone") }
}

fn ask() {
  serial = Witness.new_action()
  before = Witness.alive()
  replies = Outside<Machine>.ask_all(serial) catch e {
    Witness.give_up(serial, before, e.skipped.map(thread => thread.id))
    fail e
  }

  check_reached(before, replies.map(reply => reply.thread.id))

  done = Witness.take_done(serial)
  if done.size != replies.size or replies.any(reply => not done.has(reply.answer)) {
    panic("an action wasn't done exactly once for each reply")
  }

  if replies.any(reply => reply.answer is some(id) and id != reply.thread.id) {
    panic("an action was done on another thread's state")
  }
}

// Has the witness check that a visited or suspended thread stays still during `meanwhile`.
fn watch_one<E>(id: ThreadId, meanwhile: fn() fails E) {
  Witness.single_out(id)
  meanwhile() catch e {
    Witness.let_go(id)
    fail e
  }

  Witness.let_go(id)
}

fn pick(number: u8) -> ThreadId {
  threads = safepoints.threads<Machine>()
  if threads.is_empty() { ThreadId(0) } else { threads[Int(number) % threads.size].id }
}

fn make(request: Request) {
  match request {
    :stop => stop(:shared)
    :stop_alone => stop(:alone)
    :ask => ask()
    :visit(number) => {
      id = pick(number)
      Outside<Machine>.visit(id, _ => watch_one(id, () => {
        Witness.begin_work()
        Witness.end_work()
      })) catch NotStopped.no_such_thread {}
    }
    :suspend(number) | :suspend_and_stop(number) | :suspend_and_linger(number) => {
      id = pick(number)
      Outside<Machine>.suspend(id, () => watch_one(id, () => {
        if request is :suspend_and_linger(_) { _ = tasks.sleep(5s) }
        if request is not :suspend_and_stop(_) { ask() }
        if request is not :suspend(_) { stop(:shared) }
      })) catch NotStopped.no_such_thread {}
    }
  }
}

// Gives a request so little time that it's often withdrawn partway.
fn make_impatiently(request: Request, patience: Duration) {
  tasks.limit_waits(patience, () => make(request)) catch _ {}
}

fn patience(is_hasty: Bool) -> Duration {
  if is_hasty { 0s } else { forever }
}

fn step_thread(edit debugger: Debugger<Machine>, id: ThreadId, polls: Int, timeout: Duration) {
  if not Witness.begin_step(id, polls) { return }

  step = debugger.step(id, polls, timeout) catch e {
    if e is StepRefused(_) { Witness.refuse_step() } else { Witness.end_step(none) }
    return
  }

  Witness.end_step(step.polls)
  Witness.begin_standstill()
  if step.end == :breakpoint { Witness.report_hit(id) }
  if (step.end == :last_poll) != (step.polls == polls) and step.end != :thread_ended {
    panic("a step gave the wrong reason")
  }
}

fn obey(edit debugger: Debugger<Machine>, command: Command) {
  match command {
    :hold(is_hasty) => {
      _ = debugger.hold(patience(is_hasty))
      Witness.begin_standstill()
    }
    :wait(is_hasty) => {
      hit = debugger.wait(min(patience(is_hasty), 2ms))
      Witness.begin_standstill()
      Witness.report_hit(hit.thread.id)
    }
    :step(number, polls, is_hasty) =>
      step_thread(edit debugger, pick(number), Int(polls) % 4 + 1, patience(is_hasty))
    :resume => {
      was_still = Witness.set_still(false)
      if debugger.resume() == :hit_unreported { _ = Witness.set_still(was_still) }
    }
    :leave_and_attach_again => {}
    :request(request) => make(request)
  }
}

fn debug(commands: [Command]) {
  for session in commands.split_where(command => command is :leave_and_attach_again) {
    Outside<Machine>.debug((edit debugger) => {
      Witness.set_debugged(true)
      for command in session {
        obey(edit debugger, command) catch DebugCanceled(_) {}
      }

      Witness.set_debugged(false)
    })
  }
}

// Interpreter code is whatever a thread does between its calls of the package.
fn interpret(edit thread: Thread<Machine>, steps_so_far: Int) {
  Witness.enter(thread.id)
  if thread.state.steps != steps_so_far { panic("a thread got the wrong state back") }
  thread.state = Machine { id: thread.id, steps: steps_so_far + 1 }
  Witness.exit(thread.id)
}

data UpdateFailed {}

// The whole of a stretch is interpreter code, whatever it calls, and only its end is a poll.
fn update(edit thread: Thread<Machine>, must_fail: Bool) {
  Witness.enter(thread.id)
  steps = replace(edit thread.state.steps, -1)
  thread.poll()
  thread.unbroken((edit inner) => inner.breakpoint())
  _ = tasks.sleep(0s)
  thread.poll(cost: 2)
  thread.state.steps = steps
  Witness.exit(thread.id)
  if must_fail { fail UpdateFailed {} }

  Witness.reach_poll(thread.id)
}

// Runs a thread, which may only be evicted if its own state was lost.
fn run_witnessed<E>(name: Str, run: fn(edit Thread<Machine>) fails Interrupted | E) {
  var id: ThreadId? = none
  live(name, edit id, run) catch Interrupted.evicted {
    if not Witness.is_lost(id) { panic("a thread was evicted, though its state wasn't lost") }
  }
}

fn live<E>(name: Str, edit id: ThreadId?, run: fn(edit Thread<Machine>) fails Interrupted | E) {
  safepoints.run_thread(name, Machine {}, (edit thread) => {
    id = thread.id
    Witness.set_alive(thread.id, true)
    interpret(edit thread, 0)
    run(edit thread)
    Witness.set_alive(thread.id, false)
  })
}

fn take_steps(edit thread: Thread<Machine>, steps: [Step]) {
  for index, step in steps {
    match step {
      :poll | :end_and_start_again => {
        Witness.reach_poll(thread.id)
        thread.poll()
      }
      :breakpoint => {
        Witness.reach_breakpoint(thread.id)
        thread.breakpoint()
        Witness.pass_breakpoint(thread.id)
      }
      :stretch | :failing_stretch => thread.unbroken(
        (edit inner) => update(edit inner, step is :failing_stretch)
      ) catch UpdateFailed(_) {}
      :block => _ = thread.blocking(() => tasks.sleep(0s))
      :call_quickly => for _ in 0..5 {
        thread.blocking(() => {})
      }
      :request(request) => thread.blocking(() => make(request))
    }

    interpret(edit thread, index + 1)
  }
}

fn crash(lost: [ThreadId]) {
  for id in lost { Witness.lose(id) }
  panic("a planted bug")
}

fn live_and_crash(steps: [Step]) {
  run_witnessed("doomed", (edit thread) => {
    take_steps(edit thread, steps)
    id = thread.id
    thread.blocking(() => crash([id]))
  })
}

// It's never counted as alive, since it may be evicted at any time.
fn live_canceled(steps: [Step]) {
  tasks.limit_waits(0s, () => safepoints.run_thread("canceled", Machine {}, (edit thread) => {
    interpret(edit thread, 0)
    take_steps(edit thread, steps)
  })) catch _ {}
}

fn request_and_crash(visited: u8?) {
  if visited is some(number) {
    id = pick(number)
    Outside<Machine>.visit(id, _ => crash([id])) catch NotStopped.no_such_thread {}
  } else {
    _ = Outside<Machine>.stop_all(stopped => crash(stopped.map(thread => thread.id)))
  }
}

// Lets only the planted panic pass, and not one of the witness's or the package's.
fn survive<E: Copy>(work: concurrent fn() fails E) {
  tasks.isolated(work) catch tasks.StopReport(_) {
    why = runtime.last_stop()?.message else "an unknown stop"
    if not why.contains("a planted bug") { panic("{why}") }
  }
}

// Stays blocked until everyone else has finished, so a request that waited for it would never end.
fn sleep_through(scripts: Int, finished: tasks.Notify, quick_calls: Int) {
  run_witnessed("sleeper", (edit thread) => {
    for _ in 0..quick_calls {
      thread.blocking(() => {})
    }

    _ = thread.blocking(() => finished.wait_until(() => Witness.finished() == scripts))
    interpret(edit thread, 1)
  })
}

// The sleeper makes `sleepers_calls` quick calls first.
fn play(scripts: [Script], sleepers_calls: Int = 0, is_striped: Bool = false) {
  options = Options { max_countdown: 2 }
  if is_striped {
    with Safepoints, Departures = StripedCoordinator<Machine>.new(options) {
      play_scripts(scripts, sleepers_calls)
    }
  } else {
    with Safepoints, Departures = Coordinator<Machine>.new(options) {
      play_scripts(scripts, sleepers_calls)
    }
  }
}

fn play_scripts(scripts: [Script], sleepers_calls: Int) {
  finished = tasks.Notify.new()
  with Witness = Record {} {
    cores.each(scripts.size + 1, core => {
      if core == scripts.size { return sleep_through(scripts.size, finished, sleepers_calls) }

      match scripts[core] {
        :thread(steps) => for life in steps.split_where(step => step is :end_and_start_again) {
          run_witnessed("player", (edit thread) => take_steps(edit thread, life))
        }
        :outsider(requests) => for request in requests { make(request) }
        :impatient(requests) => for index, request in requests {
          make_impatiently(request, 20us * (index % 4))
        }
        :doomed(steps) => survive(() => live_and_crash(steps))
        :clumsy(visited) => survive(() => request_and_crash(visited))
        :canceled(steps) => live_canceled(steps)
        :debugger(commands) => debug(commands)
      }

      Witness.finish(finished)
    })

    Witness.check_given_up()
    if not safepoints.threads<Machine>().is_empty() { panic("a thread outlived its task") }
  }
}

fn random_request(edit rng: random.Rng) -> Request {
  match rng.below(6) {
    0 => :stop
    1 => :stop_alone
    2 => :ask
    3 => :visit(u8(rng.below(256)))
    4 => :suspend(u8(rng.below(256)))
    else => :suspend_and_stop(u8(rng.below(256)))
  }
}

fn random_step(edit rng: random.Rng) -> Step {
  match rng.below(50) {
    0 => :end_and_start_again
    1 => :request(random_request(edit rng))
    2..=6 => :block
    7..=9 => :call_quickly
    10 => :breakpoint
    11..=14 => :stretch
    15 => :failing_stretch
    else => :poll
  }
}

fn random_command(edit rng: random.Rng) -> Command {
  is_hasty = rng.below(4) == 0
  match rng.below(20) {
    0 => :leave_and_attach_again
    1 => :request(random_request(edit rng))
    2..=4 => :hold(is_hasty)
    5..=8 => :wait(is_hasty)
    9..=12 => :resume
    else => :step(u8(rng.below(256)), u8(rng.below(4)), is_hasty)
  }
}

fn main() {
  var rng = random.new(1)
  for (threads, steps) in [(2, 200_000), (8, 40_000), (60, 1000)] {
    var scripts = List<Script>()
    for _ in 0..threads {
      scripts.push(:thread(List.filled_by(steps, _ => random_step(edit rng))))
    }

    requests = List.filled_by(steps / 20, _ => random_request(edit rng))
    scripts.extend([:outsider(requests), :outsider(requests.reversed()), :impatient(requests)])

    debugged = scripts + [Script.debugger(List.filled_by(2000, _ => random_command(edit rng)))]
    for game in [scripts, debugged] {
      for is_striped in [false, true] {
        start = Clock.monotonic()
        play(game, sleepers_calls: 5, is_striped: is_striped)
        Console.print("{threads} threads took {steps} steps each in {Clock.monotonic() - start}")
      }
    }
  }
}
