// What every kind of requester does on its own side: it begins a request, closes its targets' lanes
// and waits.
part of safepoints

fn new_request<S: State>() -> tasks.Notify {
  check_providers<S>()
  yield_before_request()
  tasks.Notify.new()
}

// Closes every lane, or just one thread's. A requester does this after it has made its request,
// since none of its targets is given a lane from then on.
fn close_lanes<S: State>(only: ThreadId? = none) {
  claim Safepoints<S>.leases called
  claim after Safepoints<S>.leases() returned leases {
    every lease in leases {
      (only is some(id) and id != lease.thread) or Safepoints<S>.close(lease.number) called
    }
  } except [Safepoints]

  // Each state that was parked is delivered, as its own thread's.
  claim after Safepoints<S>.close(_) returned some(_) {
    Safepoints<S>.deliver called  // Until then, every request for the thread waits.
  } except [Safepoints]

  claim before Safepoints<S>.deliver(thread, _) {
    last Safepoints<S>.close(number) returned _
      and any Safepoints<S>.leases() returned leases { leases.has(Lease { thread, number }) }
  } except [Safepoints]

  for Lease { thread, number } in Safepoints<S>.leases() {
    if only is some(id) and id != thread { continue }

    // If the requester passes a limit and is stopped with the state in hand, the thread is evicted.
    state = Safepoints<S>.close(number) else continue
    in_hand = Attachment { id: thread }
    Safepoints<S>.deliver(thread, state)
    in_hand.cancel_cleanup()
  }
}

// Waits until `pick` has something, or returns none if the task is canceled first. It passes over
// each thread that stalls meanwhile.
fn Outside.wait<S: State, T: Owned>(
  request: tasks.Notify,
  is_stop: Bool = false,
  pick: nonblocking fn() -> T?,
) -> T? {
  if pick() is some(found) { return found }

  loop {
    time_left = Safepoints<S>.pass_over_stalled(if is_stop { request } else { none })
    if pick() is some(found) { return found }

    // A wait's own time limit is rounded up to a whole millisecond, and a sleep's isn't.
    _ = match time_left {
      some(time) => tasks.cancel_on_wake(request, () => tasks.sleep(time))
      none => request.wait()
    }

    if tasks.is_canceled() { return none }
  }
}
