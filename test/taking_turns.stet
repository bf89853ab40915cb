// Has callers and requesters share real cores with threads, with both coordinators. The machine's
// delays make the times loose, and the .tests files have the exact ones. Counts are exact here too.

import cores
import safepoints {
  AskCanceled, Coordinator, Departures, Interrupted, Outside, Safepoints, State, StripedCoordinator,
  Thread, ThreadId,
}
import tasks
import ./helpers { Counter, CueBoard, Cues, ensure, id_of, pass, wait_for, wait_for_threads }

// A wait may be longer than it should by this much. A frozen core, a missed cancel or an action
// that ignored its limit would take at least twice as long.
const leeway = 300ms

data Machine { count: Int = 0 }

Machine is State {
  fn empty() -> Machine { Machine { count: -1 } }

  fn perform(edit self, time: Duration) -> () {
    spin(time)
    @count += 1
  }
}

// Counts the slow jobs that have kept one core.
shared port Jobs = Counter { add, total }

fn spin(time: Duration) {
  end = Clock.monotonic() + time
  while Clock.monotonic() < end {}
}

fn slow_job(time: Duration) {
  spin(time)
  Jobs.add()
}

// `jobs` has the number of slow jobs in each wait that had any.
data Waits { longest: Duration = 0s, jobs: List<Int> = [] }

// Runs bo until he's canceled.
fn be_busy() -> Waits {
  var waits = Waits {}
  safepoints.run_thread(
    "bo",
    Machine {},
    (edit thread) => while not tasks.is_canceled() {
      (start, jobs) = (Clock.monotonic(), Jobs.total())
      thread.poll() catch Interrupted.canceled {}
      waits.longest = max(waits.longest, Clock.monotonic() - start)
      if Jobs.total() > jobs { waits.jobs.push(Jobs.total() - jobs) }
    },
  )

  waits
}

// Runs `work` on bo's core. His first wait may be for `first` slow jobs, and others for `later`.
fn beside_bo<E>(label: Str, first: Int, later: Int, work: concurrent fn() fails E) {
  waits = tasks.cancel_when(be_busy, () => work() catch _ { ensure(false, "the work succeeds") })
  Console.print("  {label}: bo waited {waits.longest}, or {waits.jobs.max() else 0} slow jobs")
  ensure(waits.longest <= leeway, "bo isn't frozen")
  for i, jobs in waits.jobs {
    ensure(jobs <= if i == 0 { first } else { later }, "bo's wait {i} isn't for {jobs} jobs")
  }
}

fn as_reader<E>(read: fn(edit Thread<Machine>) fails Interrupted | E) {
  safepoints.run_thread("reader", Machine {}, (edit reader) => {
    for _ in 0..1_000_000 { reader.poll() }
    read(edit reader)
  })
}

fn call(edit thread: Thread<Machine>, time: Duration, count: Int = 1) {
  for _ in 0..count {
    thread.blocking(() => if time > 0s { slow_job(time) })
    thread.poll()
  }
}

fn within_limit<E>(time: Duration, is_deadline: Bool, work: fn() fails E) fails E {
  if is_deadline {
    tasks.limit_waits(time, work)
  } else {
    tasks.cancel_when(work, () => _ = tasks.sleep(time))
  }
}

// Makes calls until a cancel or a deadline at 200 ms.
fn call_until_told(edit thread: Thread<Machine>, time: Duration, is_deadline: Bool) {
  start = Clock.monotonic()
  within_limit(200ms, is_deadline, () => call(edit thread, time, 2000)) catch Interrupted.canceled {
    told_at = Clock.monotonic() - start
    Console.print("  she was told at {told_at}")
    return ensure(told_at <= 200ms + leeway and thread.state.count == 0, "she's told in time")
  }

  ensure(false, "she's told of the cancel")
}

fn play_calls() {
  for (time, jobs) in [(10ms, 1), (500us, 2)] {
    beside_bo("calls of {time}", jobs, jobs, () => as_reader((edit reader) => {
      call_until_told(edit reader, time, false)
    }))
  }

  beside_bo("quick calls and then slow ones", 17, 1, () => as_reader((edit reader) => {
    call(edit reader, 0s, 50_000)
    call_until_told(edit reader, 5ms, true)
  }))

  beside_bo("quick calls between slow ones", 1, 1, () => as_reader((edit reader) => {
    for _ in 0..20 {
      call(edit reader, 0s, 1000)
      call(edit reader, 5ms)
    }
  }))
}

type Request = stop_all | ask_all | visit | suspend

fn make(request: Request, id: ThreadId) {
  match request {
    :stop_all => _ = Outside<Machine>.stop_all(_ => {})
    :ask_all => _ = Outside<Machine>.ask_all(0s)
    :visit => Outside<Machine>.visit(id, _ => {})
    :suspend => Outside<Machine>.suspend(id, () => {})
  }
}

fn play_streams() {
  for request in Request.all {
    beside_bo("a stream of {request}", 0, 0, () => {
      (bo, end) = (id_of<Machine>("bo"), Clock.monotonic() + 2 * leeway)
      while Clock.monotonic() < end { make(request, bo) }
    })
  }

  beside_bo("a stream of slow visits", 1, 1, () => {
    bo = id_of<Machine>("bo")
    for _ in 0..20 { Outside<Machine>.visit(bo, _ => slow_job(5ms)) }
  })

  beside_bo("a thread's full stops", 2, 2, () => as_reader((edit reader) => {
    for _ in 0..200 {
      _ = reader.stop_all(_ => slow_job(500us))
      reader.poll()
    }
  }))
}

fn step_until_awake() {
  start = Clock.monotonic()
  tasks.cancel_when(
    () => Outside<Machine>.debug((edit debugger) => {
      ann = id_of<Machine>("ann")
      _ = debugger.hold()
      while debugger.step(ann, 1).end == :in_call {
        ensure(Clock.monotonic() - start <= 20ms + leeway, "her call returns")
      }

      Console.print("  a step reached its poll at {Clock.monotonic() - start}")
    }),
    () => safepoints.run_thread("ann", Machine {}, (edit ann) => {
      _ = ann.blocking(() => tasks.sleep(20ms))
      loop { ann.poll() }
    }) catch _ {},
  )
}

type Cue = | visit_began

fn stop_once_visited() {
  wait_for(Cue.visit_began)
  report = Outside<Machine>.stop_all((edit stopped) => { stopped[0].state.count = 1 })
  Console.print("  {report}")
  ensure(report.time_to_stop - report.time_for_requests <= leeway, "the visit has the blame")
}

fn stop_during_visit() {
  with Cues = CueBoard<Cue>.new() {
    cores.each(3, core => match core {
      0 => safepoints.run_thread("ann", Machine {}, (edit ann) => {
        while ann.state.count == 0 { ann.poll() }
      })
      1 => Outside<Machine>.visit(id_of<Machine>("ann"), _ => {
        Cues.give(Cue.visit_began)
        Timer.block_core(2 * leeway)
      })
      else => stop_once_visited()
    })
  }
}

fn ask_sleepers(is_deadline: Bool, time: Duration) -> Set<ThreadId> {
  wait_for_threads<Machine>(10_000)
  start = Clock.monotonic()
  within_limit(10ms, is_deadline, () => _ = Outside<Machine>.ask_all(time)) catch AskCanceled(e) {
    took = Clock.monotonic() - start
    Console.print("  an action of {time} was given up at {took}, skipping {e.skipped.size}")
    ensure(took <= 10ms + leeway and e.skipped.size >= 9900, "it's given up in time")
    return Set.of(e.skipped.map(thread => thread.id))
  }

  panic("the action wasn't given up")
}

fn give_up_action(is_deadline: Bool, time: Duration) {
  done = tasks.Notify.new()
  cores.each(2, core => if core == 0 {
    tasks.each_index(10_000, _ => safepoints.run_thread("sleeper", Machine {}, (edit thread) => {
      _ = thread.blocking(() => done.wait())
    }))
  } else {
    skipped = ask_sleepers(is_deadline, time)
    _ = Outside<Machine>.stop_all(
      stopped => for thread in stopped {
        ensure(
          thread.state.count == Int(not skipped.has(thread.id)),
          "just the others did it, once",
        )
      }
    )

    done.wake_all()
  })
}

fn play_all() {
  with Jobs = Counter {} {
    play_calls()
    play_streams()
  }

  step_until_awake()
  stop_during_visit()
  for is_deadline in [true, false] {
    for time in [200us, 4ms] { give_up_action(is_deadline, time) }
  }
}

fn main() {
  with Safepoints, Departures = Coordinator<Machine>.new() { play_all() }
  with Safepoints, Departures = StripedCoordinator<Machine>.new() { play_all() }
}
