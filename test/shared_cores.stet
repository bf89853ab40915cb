// Has threads share a real core with calls that block it, while requesters have cores of their own.
// The machine's delays make these checks loose, and stalls.tests has the exact times.

import cores
import safepoints {
  Coordinator, Departures, Options, Outside, Safepoints, State, StopCanceled, StripedCoordinator,
  Thread,
}
import tasks
import ./helpers {
  Counter, CueBoard, Cues, ensure, id_of, is_given, pass, wait_for, wait_for_threads, when_given,
}

// "At once" allows for this much delay, which is well short of a call.
const leeway = 300ms
const long_call = 1s

data Machine { counter: Int = 0 }

Machine is State {
  fn empty() -> Machine { Machine { counter: -1 } }

  fn perform(edit self, amount: Int) -> () { @counter += amount }
}

type Cue = case_began | call_began | all_born | all_over

locked port Stops = Counter { add, total }

// Waits until the clock says `time`, where the call began at 100 ms.
fn wait_until(time: Duration) {
  _ = tasks.sleep(when_given(Cue.call_began) + time - 100ms - Clock.monotonic())
}

fn now() -> Duration { Clock.monotonic() - when_given(Cue.call_began) + 100ms }

// Each of these is played beside one long call, with the counters that the threads find afterward.
table Case          | callers_counter: Int | neighbors_counter: Int {
  stop              | 0                    | 0
  stop_straight_off | 0                    | 0
  action            | 1                    | 1
  visit             | 0                    | 7
  suspension        | 0                    | 0
  slow_and_timeout  | 0                    | 0
  slow              | 0                    | 0
  birth_in_pause    | 0                    | 0
  return_in_pause   | 0                    | 0
}

fn Case.begins_with_pause(self) -> Bool { self is :birth_in_pause | :return_in_pause }

fn run_caller(case: Case) {
  safepoints.run_thread("caller", Machine {}, (edit thread) => {
    thread.blocking(() => {
      _ = tasks.sleep(when_given(Cue.case_began) + 100ms - Clock.monotonic())
      Cues.give(Cue.call_began)
      Timer.block_core(long_call)
    })

    thread.poll()
    ensure(thread.state.counter == case.callers_counter, "the caller finds each edit")
  })
}

fn run_neighbor(case: Case) {
  if case == :birth_in_pause {
    _ = tasks.sleep(when_given(Cue.case_began) + 50ms - Clock.monotonic())
  }

  safepoints.run_thread("neighbor", Machine {}, (edit thread) => {
    if case == :return_in_pause {
      _ = thread.blocking(() => tasks.sleep(when_given(Cue.case_began) + 50ms - Clock.monotonic()))
    }

    while not is_given(Cue.call_began) { thread.poll() }
    ensure(case != :suspension or now() >= 2210ms, "the neighbor stays suspended")
    thread.poll()
    ensure(thread.state.counter == case.neighbors_counter, "the neighbor finds each edit")
  })
}

// Runs a thread that doesn't poll for a while, on a core of its own.
fn run_slow(case: Case) {
  if case is :slow | :slow_and_timeout {
    wait_until(150ms)
    safepoints.run_thread("slow", Machine {}, (edit thread) => {
      if case == :slow { wait_until(650ms) } else { wait_for(Cue.all_over) }
      thread.poll()
    })
  } else if case.begins_with_pause() {
    safepoints.run_thread("slow", Machine {}, (edit thread) => {
      wait_until(200ms)
      while not is_given(Cue.all_over) { thread.poll() }
    })
  }
}

// Keeps the neighbor stopped until 200 ms.
fn keep_neighbor(case: Case) {
  _ = id_of<Machine>("caller")
  if not case.begins_with_pause() {
    return Outside<Machine>.suspend(id_of<Machine>("neighbor"), () => {
      Cues.give(Cue.case_began)
      wait_until(200ms)
    })
  }

  _ = id_of<Machine>("slow")
  if case == :return_in_pause { _ = id_of<Machine>("neighbor") }
  Cues.give(Cue.case_began)
  _ = Outside<Machine>.stop_all(_ => {})
}

// Returns the name of the slowest thread.
fn stop(threads: Int, timeout: Duration = forever) -> Text? {
  report = Outside<Machine>.stop_all(timeout: timeout, stopped => {
    ensure(stopped.size == threads, "a full stop sees every thread")
  })

  Console.print("  {report}")
  report.slowest?.name
}

fn make_request(case: Case) {
  keep_neighbor(case)
  if case != :stop_straight_off { wait_until(210ms) }
  if case is :slow | :slow_and_timeout { _ = id_of<Machine>("slow") }

  var due = now()
  match case {
    :stop | :stop_straight_off => ensure(stop(2) is none, "there's no slowest thread")
    :action => {
      replies = Outside<Machine>.ask_all(1)
      ensure(replies.map(reply => reply.on_behalf) == [true, true], "both replies are on behalf")
    }
    :visit =>
      Outside<Machine>.visit(id_of<Machine>("neighbor"), (edit machine) => { machine.counter = 7 })
    :suspension => {
      _ = Outside<Machine>.suspend(id_of<Machine>("neighbor"), () => tasks.sleep(2s))
      due += 2s
    }
    :slow_and_timeout => {
      outcome = stop(3, 100ms) catch StopCanceled(e) { "{e}" }
      ensure(outcome == "a full stop was given up. Not stopped: slow", "slow is the only straggler")
      due += 100ms
    }
    :slow => {
      ensure(stop(3) == "slow", "slow is the slowest")
      due = 650ms
    }
    :birth_in_pause | :return_in_pause => {
      ensure((stop(3) else "slow") == "slow", "only slow is waited for")
    }
  }

  ensure(due <= now() <= due + leeway, "the request ends at {due}, and not at {now()}")
  Cues.give(Cue.all_over)
}

// One thread's call lasts for 50 ms, and then until two more stops have ended, so that a stop which
// waited it out would be noticed on the slowest machine.
fn block_through_stops() {
  (start, stops) = (Clock.monotonic(), Stops.total())
  Timer.block_core(50ms)
  while Stops.total() < stops + 2 and not is_given(Cue.all_over) {
    ensure(Clock.monotonic() - start < long_call, "no stop waits out a call")
    Timer.block_core(1ms)
  }
}

// `callers` of the threads make a call after each poll. Each stop's work takes `work`, and a
// requester that `rests` leaves 1 ms between two. No thread may go for `longest_gap` without a
// step.
data Crowd {
  threads: Int,
  callers: Int = 0,
  longest_gap: Duration = 1s,
  work: Duration = 0s,
  rests: Bool = false,
}

fn run_in_crowd(crowd: Crowd, makes_calls: Bool, all_born: tasks.Notify) {
  safepoints.run_thread("busy", Machine {}, (edit thread) => {
    _ = thread.blocking(() => all_born.wait_until(() => is_given(Cue.all_born)))
    var last_step = when_given(Cue.all_born)
    loop {
      ensure(Clock.monotonic() - last_step <= crowd.longest_gap, "no thread is starved")
      if is_given(Cue.all_over) { return }

      last_step = Clock.monotonic()
      thread.poll()
      if makes_calls { thread.blocking(block_through_stops) }
    }
  })
}

fn stream_stops(crowd: Crowd, all_born: tasks.Notify) {
  wait_for_threads<Machine>(crowd.threads)
  Cues.give(Cue.all_born)
  all_born.wake_all()

  var longest = 0s
  end = Clock.monotonic() + 3s
  while Clock.monotonic() < end {
    report = Outside<Machine>.stop_all(:alone, _ => Timer.block_core(crowd.work))
    longest = max(longest, report.time_to_stop)
    Stops.add()
    if crowd.rests { pass(1ms) }
  }

  Cues.give(Cue.all_over)
  Console.print("  the longest wait of {Stops.total()} stops was {longest}")
}

type Scene = beside_call(Case) | crowded(Crowd)

fn play(scene: Scene) {
  all_born = tasks.Notify.new()
  with Cues = CueBoard<Cue>.new(), Stops = Counter {} {
    match scene {
      :beside_call(case) => cores.each(3, core => match core {
        0 => make_request(case)
        1 => run_slow(case)
        else => _ = tasks.all(() => run_caller(case), () => run_neighbor(case))
      })
      :crowded(crowd) => cores.each(3, core => if core > 0 {
        stream_stops(crowd, all_born)
      } else {
        tasks.each_index(crowd.threads, i => run_in_crowd(crowd, i < crowd.callers, all_born))
      })
    }
  }
}

fn main() {
  var scenes = Case.all.map(case => Scene.beside_call(case))
  scenes.push(:crowded(Crowd { threads: 4, callers: 1 }))
  scenes.push(:crowded(Crowd { threads: 2000, longest_gap: 2500ms }))
  for scene in scenes {
    Console.print("{scene}")
    with Safepoints, Departures = Coordinator<Machine>.new() { play(scene) }
    with Safepoints, Departures = StripedCoordinator<Machine>.new() { play(scene) }
  }

  // The kinds of coordinator only differ in their lanes, so one will do for these.
  for (crowd, pause_target) in [
    (Crowd { threads: 4, callers: 1, rests: true }, 1ms),
    (Crowd { threads: 4, callers: 4, work: 5ms }, 1ms),
    (Crowd { threads: 4, work: 5ms }, 1us),
    (Crowd { threads: 25_000, longest_gap: 2500ms }, 1ms),
  ] {
    Console.print("{crowd}, with a target of {pause_target}")
    with Safepoints, Departures = Coordinator<Machine>.new(Options { pause_target }) {
      play(:crowded(crowd))
    }
  }
}
