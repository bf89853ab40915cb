// A coordinator whose lanes each have a lock of their own, so that the quick blocking calls of
// different cores never meet.
part of safepoints

// Provide it just as you would a Coordinator:
//
//     with Safepoints, Departures = StripedCoordinator<Machine>.new() { … }
//
// It never copies a state where a Coordinator wouldn't. But Stet only lets a generic provider have
// parts if the state and its answers can be copied, which is why this isn't the only kind.
pub type StripedCoordinator<S: Copy + State of Copy> { options: Options, key: tasks.Notify }

pub fn StripedCoordinator.new(options: Options = Options {}) -> StripedCoordinator<S> uses tasks {
  StripedCoordinator { options, key: tasks.Notify.new() }
}

pub StripedCoordinator<S> is Safepoints<S> {
  with Safepoints, Departures = Coordinator<S>.with_key(@options, @key)
  with Stripes = List.filled_by(lane_count, _ => Stripe<S> { lane: Lane.new() })

  forward key, threads, attach, wake_key_of, check_in, begin_leaving, evict_self
  forward collect, borrow, release, pass_over_stalled, leases, deliver
  forward request_stop, borrow_all, return_all, stragglers
  forward request_action, answer, advance_action, cancel_action, request_suspension, halt
  forward debugger, attach_debugger, request_hold, standstill, resume, stand_by, has_hit, take_hit
  forward ignores_hit, begin_step, count_poll, is_step_over, end_step

  fn occupy(self, lease: Size, wake_key: tasks.Notify) uses Stripes {
    Stripes<S>.occupy(lease, wake_key)
  }

  fn park(self, lease: Size, wake_key: tasks.Notify, take state: S) -> S? uses Stripes {
    Stripes<S>.park(lease, wake_key, state)
  }

  fn unpark(self, lease: Size) -> S? uses Stripes { Stripes<S>.unpark(lease) }

  fn is_open(self, lease: Size, wake_key: tasks.Notify) -> Bool uses Stripes {
    Stripes<S>.is_open(lease, wake_key)
  }

  fn close(self, lease: Size) -> S? uses Stripes { Stripes<S>.close(lease) }
}

pub StripedCoordinator<S> is Departures {
  forward has_key, end_stop, end_ask, end_visit, end_suspension, detach_debugger

  fn detach(self, id: ThreadId) -> Size? uses Departures, Stripes {
    lease = try Departures.detach(id)
    _ = Stripes<S>.close(lease)
    lease
  }
}

// A lease's number picks its stripe.
port Stripes<S: State> {
  occupy(lease: Int, wake_key: tasks.Notify)
  park(lease: Int, wake_key: tasks.Notify, take state: S) -> S?
  unpark(lease: Int) -> S?
  is_open(lease: Int, wake_key: tasks.Notify) readonly -> Bool
  close(lease: Int) -> S?
}

locked type Stripe<S: State> { lane: Lane<S> }

Stripe<S> is Stripes<S> {
  fn occupy(edit self, _lease: Int, wake_key: tasks.Notify) { @lane.occupy(wake_key) }

  fn park(edit self, lease: Int, wake_key: tasks.Notify, take state: S) -> S? {
    @lane.park(lease, wake_key, state)
  }

  fn unpark(edit self, lease: Int) -> S? { @lane.unpark(lease) }

  fn is_open(self, lease: Int, wake_key: tasks.Notify) -> Bool { @lane.is_open(lease, wake_key) }

  fn close(edit self, lease: Int) -> S? { @lane.close(lease) }
}
