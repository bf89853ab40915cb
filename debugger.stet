// What a debugger calls.
part of safepoints

// The attached debugger. It does one thing at a time, so to interrupt a wait, cancel it.
pub unique type Debugger<S: State> { key: tasks.Notify }

pub data AlreadyDebugged {}

AlreadyDebugged is Shown {
  fn text(self) -> LogLine { "another debugger is attached" }
}

// The debugger was canceled, or ran out of time. `stragglers` are the threads that it was waiting
// to stop.
pub data DebugCanceled { stragglers: List<Identity> }

DebugCanceled is Shown {
  fn text(self) -> Text {
    "a debugger's wait was given up. Not stopped: {names_of(@stragglers)}"
  }
}

unique type Debugging { key: tasks.Notify } cleanup Departures.detach_debugger(key)

// Makes the calling task the debugger while it runs `session`, which may wait, and may make any
// request through `Outside`. However that ends, so does any hold.
pub fn Outside.debug<S: State, R: Owned, E>(session: fn(edit Debugger<S>) -> R fails E) -> R
    fails AlreadyDebugged | E uses Departures, Safepoints, tasks {
  key = new_request<S>()
  _debugging = Debugging { key }
  if not Safepoints<S>.attach_debugger(key) { fail AlreadyDebugged {} }

  var debugger = Debugger<S> { key }
  session(edit debugger)
}

// Stops every thread until `resume`, and returns when all have stopped. Other requests work as
// usual meanwhile. If there's a hold already, this only waits for it, and returns its report.
//
// If it's given up, a hold that it began is undone.
pub fn Debugger.hold(edit self, timeout: Duration = forever) -> Report fails DebugCanceled
    uses Departures, Safepoints, tasks {
  @check_coordinator()
  is_new = Safepoints<S>.request_hold()
  close_lanes<S>()

  report = tasks.limit_waits(timeout, () => Outside<S>.wait(@key, () => Safepoints<S>.standstill()))
  report else {
    stragglers = Safepoints<S>.stragglers()
    if is_new { Safepoints<S>.resume() }
    fail DebugCanceled { stragglers }
  }
}

// Ends any hold. A thread that's also suspended goes on when that ends.
pub fn Debugger.resume(edit self) uses Departures, Safepoints {
  @check_coordinator()
  Safepoints<S>.resume()
}

fn Debugger.check_coordinator(self) {
  check_providers<S>()
  if Safepoints<S>.debugger() != @key {
    panic("a debugger's calls have to go to the same coordinator that it's attached to")
  }
}
