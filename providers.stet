// Checks that each call goes to the right coordinator. Where one is provided inside another, the
// nearest would otherwise take an outer thread for its own thread of the same id.
part of safepoints

// Call this before making anything that has a cleanup. If that went to another coordinator, threads
// would stay stopped for good.
fn check_providers<S: State>() {
  if not Departures.has_key(Safepoints<S>.key()) {
    panic("Safepoints and the nearest Departures have to come from the same coordinator")
  }
}

// This has to come before the thread gives a coordinator its state or changes anything there,
// unless that's through a lane, which makes the check itself.
fn Thread.check_coordinator(self) {
  if Safepoints<S>.wake_key_of(@id) != @wake_key {
    panic("a thread can only be used under its own coordinator")
  }
}

fn Debugger.check_coordinator(self) {
  check_providers<S>()
  if Safepoints<S>.debugger() != @key {
    panic("a debugger's calls have to go to the same coordinator that it's attached to")
  }
}
