// What a debugger calls.
part of safepoints

// The attached debugger. It does one thing at a time, so to interrupt a wait, cancel it.
pub unique type Debugger<S: State> { key: tasks.Notify }

// A thread that has stopped at a breakpoint, and the report of the hold that it's in.
pub data Hit { thread: Identity, report: Report }

// Nothing moves while a hit is unreported, so after `hit_unreported`, wait for that.
pub type Resumption = resumed | hit_unreported

pub data AlreadyDebugged {}

AlreadyDebugged is Shown {
  fn text(self) -> LogLine { "another debugger is attached" }
}

// The debugger was canceled, or ran out of time. `stragglers` are the threads that it was waiting
// to stop.
pub data DebugCanceled { stragglers: List<Identity> }

DebugCanceled is Shown {
  fn text(self) -> Text {
    "a debugger's wait was given up. Not stopped: {names_of(@stragglers)}"
  }
}

unique type Debugging { key: tasks.Notify } cleanup Departures.detach_debugger(key)

// Makes the calling task the debugger while it runs `session`, which may wait, and may make any
// request through `Outside`. However that ends, any hold ends and unreported hits are dropped.
pub fn Outside.debug<S: State, R: Owned, E>(session: fn(edit Debugger<S>) -> R fails E) -> R
    fails AlreadyDebugged | E uses Departures, Safepoints, tasks {
  // It doesn't yield its core first, or the threads there could pass their breakpoints.
  check_providers<S>()
  key = tasks.Notify.new()
  _debugging = Debugging { key }
  if not Safepoints<S>.attach_debugger(key) { fail AlreadyDebugged {} }

  var debugger = Debugger<S> { key }
  session(edit debugger)
}

// Stops every thread until `resume`, and returns when all have stopped. Other requests work as
// usual meanwhile. If there's a hold already, this only waits for it, and returns its report.
//
// If it's given up, a hold that it began is undone, unless there has been a hit.
pub fn Debugger.hold(edit self, timeout: Duration = forever) -> Report fails DebugCanceled
    uses Departures, Safepoints, tasks {
  @check_coordinator()
  yield_before_request()
  is_new = Safepoints<S>.request_hold()
  close_lanes<S>()

  report = tasks.limit_waits(timeout, () => Outside<S>.wait(@key, () => Safepoints<S>.standstill()))
  report else {
    stragglers = Safepoints<S>.stragglers()
    if is_new { _ = Safepoints<S>.resume() }
    fail DebugCanceled { stragglers }
  }
}

// Waits until there's an unreported hit and every thread has stopped, and reports the oldest.
pub fn Debugger.wait(edit self, timeout: Duration = forever) -> Hit fails DebugCanceled
    uses Departures, Safepoints, tasks {
  @check_coordinator()
  yield_before_request()
  tasks.limit_waits(timeout, () => {
    // Until there's a hit, it has no need to watch for stalled threads.
    if not @key.wait_until(() => Safepoints<S>.has_hit()) { fail DebugCanceled { stragglers: [] } }

    // The thread that hit may not have got as far as this, and those in lanes aren't stragglers.
    close_lanes<S>()
    Outside<S>.wait(@key, () => Safepoints<S>.take_hit())
      else fail DebugCanceled { stragglers: Safepoints<S>.stragglers() }
  })
}

// Ends any hold, unless a hit is unreported. A thread that's also suspended goes on when that ends.
pub fn Debugger.resume(edit self) -> Resumption uses Departures, Safepoints {
  @check_coordinator()
  Safepoints<S>.resume()
}
