// Has a debugger hold and step threads on real cores, with both coordinators. The machine's delays
// make the times loose, and debugger.tests has the exact ones. The counts are exact here too.

import cores
import safepoints {
  Coordinator, DebugCanceled, Debugger, Departures, Outside, Safepoints, State, StepEnd,
  StepRefused, StripedCoordinator, Thread,
}
import tasks
import ./helpers { CueBoard, Cues, ensure, id_of, is_given, pass, wait_for, wait_for_threads }

// "At once" allows for this much delay, which is well short of a call.
const leeway = 300ms
const long_call = 1s

// What a busy thread does between adding to its counter and polling.
type Habit = nothing | break_at(Int) | break_always | end_at(Int) | call_at(Int)

data Machine { counter: Int = 0, actions: Int = 0, habit: Habit = :nothing, is_done: Bool = false }

Machine is State {
  fn empty() -> Machine { Machine { counter: -1 } }

  fn perform(edit self, _action: ()) -> Int {
    @actions += 1
    @counter
  }
}

fn at_once<R: Owned, E>(f: fn() -> R fails E) -> R fails E {
  start = Clock.monotonic()
  outcome = f()
  ensure(Clock.monotonic() - start <= leeway, "it's done at once")
  outcome
}

fn count_up(edit thread: Thread<Machine>, cost: u32 = 1) {
  while not thread.state.is_done {
    thread.state.counter += 1
    match thread.state.habit {
      :nothing => {}
      :break_at(count) => if thread.state.counter == count { thread.breakpoint() }
      :break_always => thread.breakpoint()
      :end_at(count) => if thread.state.counter == count { return }
      :call_at(count) => if thread.state.counter == count { thread.blocking(() => pass(long_call)) }
    }

    thread.poll(cost)
  }
}

fn busy(name: Str, habit: Habit = :nothing, cost: u32 = 1) {
  safepoints.run_thread(name, Machine { habit }, (edit thread) => count_up(edit thread, cost))
}

fn busy_after<E>(name: Str, first: fn(edit Thread<Machine>) fails safepoints.Interrupted | E) {
  safepoints.run_thread(name, Machine {}, (edit thread) => {
    first(edit thread)
    count_up(edit thread)
  })
}

fn counter_of(name: Str) -> Int {
  Outside<Machine>.visit(id_of<Machine>(name), machine => machine.counter)
}

fn set_habit(name: Str, habit: Habit) {
  Outside<Machine>.visit(id_of<Machine>(name), (edit machine) => { machine.habit = habit })
}

fn ensure_runs(names: [Str]) {
  for name in names {
    (start, before) = (Clock.monotonic(), counter_of(name))
    while counter_of(name) == before {
      ensure(Clock.monotonic() - start < 1s, "{name} runs")
      pass(1ms)
    }
  }
}

fn ensure_step(edit debugger: Debugger<Machine>, name: Str, polls: Int, due: (Int, StepEnd, Int)) {
  step = debugger.step(id_of<Machine>(name), polls)
  outcome = (Int(step.polls), step.end, counter_of(name))
  ensure(outcome == due, "a step of {polls} for {name} gives {due}, and not {outcome}")
}

fn names_given_up<R: Owned>(f: fn() -> R fails DebugCanceled) -> List<Text> {
  _ = f() catch e { return e.stragglers.map(thread => thread.name) }
  panic("it should have been given up")
}

fn ensure_refused(edit debugger: Debugger<Machine>, name: Str) {
  _ = debugger.step(id_of<Machine>(name), 1) catch StepRefused(_) { return }
  panic("the step should have been refused")
}

type Cue = first | second

// Runs `threads` on their cores, and a debugger on one of its own, and ends them after it.
fn play<E: Copy>(
  core_count: Int,
  threads: concurrent fn(Int) fails E,
  session: concurrent fn(edit Debugger<Machine>) fails E,
) {
  cores.each(core_count + 1, core => if core < core_count {
    threads(core)
  } else {
    Outside<Machine>.debug(session)
    end_all()
  })
}

fn end_all() {
  _ = Outside<Machine>.stop_all((edit stopped) => {
    for edit thread in stopped { thread.state.is_done = true }
  })
}

fn hold_returns_and_births() {
  play(
    3,
    core => match core {
      0 => busy("ann")
      1 => busy("bo")
      else => _ = tasks.all(
        () => busy_after("cy", (edit thread) => thread.blocking(() => wait_for(Cue.first))),
        () => {
          wait_for(Cue.first)
          busy("di")
        },
      )
    },
    (edit debugger) => {
      _ = id_of<Machine>("cy")
      ensure_runs(["ann", "bo"])
      Console.print("  {at_once(() => debugger.hold())}")

      before = at_once(() => Outside<Machine>.ask_all(()))
      Cues.give(Cue.first)
      _ = id_of<Machine>("di")
      pass(200ms)
      later = at_once(() => Outside<Machine>.ask_all(()))
      ensure(before.size == 3 and later.size == 4, "each thread replies")
      ensure(later.all(reply => reply.on_behalf), "each reply is on behalf")
      ensure(before.all(reply => later.has(reply)), "no counter has changed")
      ensure(counter_of("cy") == 0 and counter_of("di") == 0, "cy and di haven't run")
      ensure(debugger.resume() == :resumed, "it resumes")
      ensure_runs(["ann", "bo", "cy", "di"])
    },
  )
}

fn step_from_breakpoint(shares_core: Bool, cost: u32) {
  play(
    if shares_core { 1 } else { 2 },
    core => _ = tasks.all(
      () => if core == 0 { busy("bo", cost: cost) },
      () => if core == 1 or shares_core {
        wait_for(Cue.first)
        busy("ann", :break_at(1000), cost)
      },
    ),
    (edit debugger) => {
      ensure_runs(["bo"])
      Cues.give(Cue.first)
      pass(100ms)
      ensure(debugger.wait().thread.name == "ann" and counter_of("ann") == 1000, "ann is at 1,000")

      bo = counter_of("bo")
      ensure_step(edit debugger, "ann", 1, (1, :last_poll, 1000))
      ensure_step(edit debugger, "ann", 1, (1, :last_poll, 1001))
      start = Clock.monotonic()
      ensure_step(edit debugger, "ann", 10_000_000, (10_000_000, :last_poll, 10_001_001))
      Console.print("  a step of 10,000,000 took {Clock.monotonic() - start}")
      ensure_step(edit debugger, "bo", 1, (1, :last_poll, bo + 1))
    },
  )
}

// Runs a thread that doesn't poll before the cue, and then declares a breakpoint.
fn break_on(name: Str, cue: Cue) {
  busy_after(name, (edit thread) => {
    wait_for(cue)
    thread.breakpoint()
  })
}

fn hit_twice() {
  play(
    2,
    core => if core == 0 { break_on("ann", :first) } else { break_on("bo", :second) },
    (edit debugger) => {
      _ = (id_of<Machine>("ann"), id_of<Machine>("bo"))
      Cues.give(Cue.first)
      _ = counter_of("ann")  // This waits for her to stop.
      pass(10ms)
      Cues.give(Cue.second)

      hit = debugger.wait()
      ensure(hit.thread.name == "ann" and hit.report.slowest?.name == "bo", "bo is the slowest")
      ensure(debugger.resume() == :hit_unreported, "bo's hit is unreported")
      pass(20ms)
      ensure(counter_of("ann") == 0 and counter_of("bo") == 0, "neither moves")
      ensure(debugger.wait(0s).thread.name == "bo" and debugger.resume() == :resumed, "bo is next")
      ensure_runs(["ann", "bo"])
      ensure(names_given_up(() => debugger.wait(50ms)).is_empty(), "a third wait names nobody")
    },
  )
}

fn end_step_early(habit: Habit) {
  play(
    1,
    _ => busy_after("ann", (edit thread) => {
      wait_for(Cue.first)
      for _ in 0..1000 {
        thread.blocking(() => {})
      }

      thread.state.habit = habit
      thread.breakpoint()
    }),
    (edit debugger) => {
      Cues.give(Cue.first)
      ann = debugger.wait().thread.id
      ensure_step(edit debugger, "ann", 10, (10, :last_poll, 10))
      match habit {
        :break_at(_) => {
          ensure_step(edit debugger, "ann", 100, (4, :breakpoint, 15))
          ensure(names_given_up(() => debugger.wait(50ms)).is_empty(), "no wait reports it again")
        }
        :end_at(_) => for polls in [4, 0] {
          step = debugger.step(ann, 100)
          ensure(step.polls == polls and step.end == :thread_ended, "the step says that she ended")
        }
        else => {
          at_once(() => ensure_step(edit debugger, "ann", 100, (4, :in_call, 15)))
          ensure_step(edit debugger, "ann", 100, (0, :in_call, 15))
          pass(long_call + leeway)
          ensure_step(edit debugger, "ann", 2, (2, :last_poll, 16))
        }
      }
    },
  )
}

// Makes full stops and actions back to back until the second cue.
fn pester() {
  wait_for(Cue.first)
  var (actions, longest) = (0, 0s)
  while not is_given(Cue.second) {
    report = Outside<Machine>.stop_all(stopped => {
      ensure(stopped.all(thread => thread.state.counter >= 0), "no thread runs in a full stop")
      ensure(stopped.all(thread => thread.state.actions == actions), "each action happens once")
    })

    ensure(Outside<Machine>.ask_all(()).size == 2, "both threads reply")
    actions += 1
    longest = max(longest, report.time_to_stop)
  }

  Console.print("  the longest wait of {actions} stops during a step was {longest}")
}

fn step_among_requests() {
  play(
    3,
    core => if core == 2 { pester() } else { busy(["ann", "bo"][core]) },
    (edit debugger) => {
      ensure_runs(["ann", "bo"])
      _ = debugger.hold()
      ann = id_of<Machine>("ann")
      Outside<Machine>.visit(ann, (edit machine) => { machine.counter = 7 })
      Outside<Machine>.suspend(ann, () => ensure_step(edit debugger, "ann", 3, (0, :suspended, 7)))
      pass(20ms)
      ensure_step(edit debugger, "ann", 3, (3, :last_poll, 10))

      Cues.give(Cue.first)
      ensure_step(edit debugger, "ann", 10_000_000, (10_000_000, :last_poll, 10_000_010))
      Cues.give(Cue.second)

      Outside<Machine>.suspend(ann, () => {
        ensure(debugger.resume() == :resumed, "it resumes")
        ensure_runs(["bo"])
        ensure(counter_of("ann") == 10_000_010, "ann stays suspended")
      })

      ensure_runs(["ann"])
    },
  )
}

fn give_up_on_slow() {
  play(
    2,
    core => if core == 0 { busy("ann") } else { busy_after("slow", _ => wait_for(Cue.first)) },
    (edit debugger) => {
      _ = (id_of<Machine>("ann"), id_of<Machine>("slow"))
      ensure(names_given_up(() => debugger.hold(leeway)) == ["slow"], "the hold names slow")
      ensure_runs(["ann"])
      ensure_refused(edit debugger, "ann")

      set_habit("ann", :break_always)
      ensure(names_given_up(() => debugger.wait(leeway)) == ["slow"], "the wait names slow")
      ensure_refused(edit debugger, "ann")
      before = counter_of("ann")
      pass(10ms)
      Cues.give(Cue.first)

      hit = debugger.wait()
      ensure(hit.thread.name == "ann" and hit.report.slowest?.name == "slow", "slow is the slowest")
      ensure(counter_of("ann") == before, "ann stays where she is")
    },
  )
}

fn step_stalled_neighbor() {
  play(
    1,
    _ => _ = tasks.all(
      () => busy("neighbor"),
      () => busy_after("caller", (edit thread) => thread.blocking(() => {
        wait_for(Cue.first)
        Cues.give(Cue.second)
        Timer.block_core(long_call)
      })),
    ),
    (edit debugger) => {
      _ = id_of<Machine>("caller")
      ensure_runs(["neighbor"])
      _ = debugger.hold()
      Cues.give(Cue.first)
      wait_for(Cue.second)
      ensure(debugger.resume() == :resumed, "it resumes")
      pass(10ms)
      ensure(at_once(() => debugger.hold()).slowest is none, "there's no slowest thread")

      before = counter_of("neighbor")
      _ = tasks.all(
        () => ensure_step(edit debugger, "neighbor", 5, (5, :last_poll, before + 5)),
        () => {
          pass(100ms)
          _ = at_once(() => Outside<Machine>.stop_all(_ => {}))
        },
      )
    },
  )
}

type Exit = returns | failure | cancel | panic

data Gone {}

// Every thread has to advance in each of the rounds, which last for a second.
fn resume_over_and_over(edit debugger: Debugger<Machine>, rounds: Int) {
  set_habit("ann", :break_always)
  _ = debugger.wait()
  first = counter_of("ann")
  var hits = 0
  for _ in 0..rounds {
    before = Map.of(Outside<Machine>.ask_all(()), reply => (reply.thread.id, reply.answer))
    end = Clock.monotonic() + 1s
    while Clock.monotonic() < end {
      ensure(debugger.resume() == :resumed and debugger.wait().thread.name == "ann", "ann hits")
      hits += 1
      ensure(counter_of("ann") == first + hits, "there's one hit for each of her counts")
    }

    replies = Outside<Machine>.ask_all(())
    ensure(replies.all(reply => reply.answer > before[reply.thread.id]), "no thread is starved")
    ensure(Outside<Machine>.debug(_ => false) catch _ { true }, "a second debugger is refused")
  }

  Console.print("  {hits} hits in {rounds} s")
}

fn go_away(edit debugger: Debugger<Machine>, exit: Exit) {
  set_habit("ann", :break_always)
  while debugger.resume() == :resumed { pass(1ms) }
  set_habit("ann", :nothing)
  match exit {
    :returns => {}
    :failure => fail Gone {}
    :cancel => _ = tasks.sleep(1h)
    :panic => panic("a planted bug")
  }
}

fn debug_hot_breakpoint(crowd: Int, rounds: Int) {
  Outside<Machine>.debug((edit debugger) => {
    resume_over_and_over(edit debugger, rounds)
    set_habit("ann", :nothing)
  })

  if crowd > 1 { return }

  for exit in Exit.all {
    tasks.isolated(() => tasks.limit_waits(leeway * 2, () => {
      Outside<Machine>.debug((edit debugger) => go_away(edit debugger, exit))
    })) catch e {
      ensure((e is tasks.StopReport(_)) == (exit == :panic), "only the planted bug panics")
    }

    ensure_runs(["ann", "bo", "cy", "neighbor"])
    Outside<Machine>.debug((edit debugger) => {
      ensure(names_given_up(() => debugger.wait(10ms)).is_empty(), "there's no old hit")
    })
  }
}

// `crowd` is how many threads share cy's core.
fn hit_over_and_over(crowd: Int, rounds: Int) {
  all_born = tasks.Notify.new()
  cores.each(4, core => match core {
    0 => _ = tasks.all(() => busy("ann"), () => busy("neighbor"))
    1 => busy("bo")
    2 => tasks.each_index(crowd, _ => busy_after("cy", (edit thread) => {
      _ = thread.blocking(() => all_born.wait_until(() => is_given(Cue.first)))
    }))
    else => {
      wait_for_threads<Machine>(crowd + 3)
      Cues.give(Cue.first)
      all_born.wake_all()
      debug_hot_breakpoint(crowd, rounds)
      end_all()
    }
  })
}

type Scene =
  | returns_and_births
  | breakpoint(shares_core: Bool, cost: u32)
  | two_hits
  | early_end(Habit)
  | other_requests
  | timeouts
  | stalled_neighbor
  | hot_breakpoint(crowd: Int, rounds: Int)

fn Scene.play(self) {
  with Cues = CueBoard<Cue>.new() {
    match self {
      :returns_and_births => hold_returns_and_births()
      :breakpoint(shares_core, cost) => step_from_breakpoint(shares_core, cost)
      :two_hits => hit_twice()
      :early_end(habit) => end_step_early(habit)
      :other_requests => step_among_requests()
      :timeouts => give_up_on_slow()
      :stalled_neighbor => step_stalled_neighbor()
      :hot_breakpoint(crowd, rounds) => hit_over_and_over(crowd, rounds)
    }
  }
}

fn main() {
  scenes: List<Scene> = [
    :returns_and_births,
    :breakpoint(false, 1),
    :breakpoint(true, 1),
    :breakpoint(false, 500),
    :two_hits,
    :early_end(:break_at(15)),
    :early_end(:end_at(15)),
    :early_end(:call_at(15)),
    :other_requests,
    :timeouts,
    :stalled_neighbor,
    :hot_breakpoint(1, 3),
    :hot_breakpoint(500, 1),
  ]

  for scene in scenes {
    Console.print("{scene}")
    with Safepoints, Departures = Coordinator<Machine>.new() { scene.play() }
    with Safepoints, Departures = StripedCoordinator<Machine>.new() { scene.play() }
  }
}
