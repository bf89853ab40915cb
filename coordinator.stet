// The state that all cores share, and the rules that every change to it keeps. The operations that
// change it are in operations.stet and departures.stet.
part of safepoints

// Provide one around all of the threads and requesters:
//
//     with Safepoints, Departures = Coordinator<Machine>.new() { … }
//
// A StripedCoordinator has faster blocking calls, but only takes states that can be copied.
pub locked type Coordinator<S: State> {
  options: Options,
  key: tasks.Notify,  // This tells it from other coordinators, and marks its holds' suspensions.
  schedule: Schedule = Schedule.new(),
  members: List<Member> = [],  // These are in the same positions as in the schedule.
  berths: Berths<S> = Berths {},
  lent: Size = 0,  // How many members are lent.
  lanes: List<Lane<S>> = [],
  leases: Leases = Leases.new(),
  stall_times: Map<ThreadId, MonotonicTime> = Map(),  // When each woken thread will be stalled.
  leaving: List<ThreadId> = [],
  threads_born: Size = 0,
  stops: StopQueue = StopQueue.new(),
  pauses_begun: Size = 0,
  pause: Tally = Tally {},  // This is the latest pause's.
  asks: Map<tasks.Notify, Ask<S>> = Map(),
  sweeping: tasks.Notify? = none,  // The action that was last told that its sweep may begin.
  debugger: tasks.Notify? = none,
  hold: Hold = Hold {},
  hits: List<ThreadId> = [],  // The threads whose hits are unreported, oldest first.
  step: Stepping? = none,
}
  // An action is told to begin its sweep as soon as the broadcasts ahead of it have ended.
  claim every method {
    if (old self).is_sweep_told() { @is_sweep_told() }
  }

  // No request for a full stop is left without a pause, and no pause without a request.
  claim every method except [begin_next_pause] {
    if (old self).is_pause_in_step() { @is_pause_in_step() }
  }

  // Whichever method stops the last thread also starts the requests' turns.
  claim every method {
    if (old self).is_stop_noted() { @is_stop_noted() }
  }

  // A full stop stays in force, and keeps its order of turns, until one of its requests ends.
  claim every method except [end_stop, withdraw_stop, begin_next_pause] {
    if (old @schedule).is_stopped() {
      @schedule.is_stopped() and @stops.admitted == (old @stops).admitted
    }
  }

  // A running thread is the holder until its own state is put back, or it ends, or it's passed over
  // before it has collected that.
  claim every method except [
    // These operations claim that they stop no other thread.
    pass_over_stalled,
    collect,
    release,
    stand_by,
    deliver,
    begin_leaving,
    evict_self,
    detach,
    // These are their helpers.
    end_turn,
    take_back,
    dismiss,
    evict,
    remove,
    evict_lost,
    pass_over_thread,
  ] { @schedule.keeps_runners_of(old @schedule) }

  // Only these lease lanes, and never to a thread that anyone is waiting for.
  claim every method except [check_in, collect, offer_lane] {
    every lease in @leases.current { (old @leases).current.has(lease) }
  }

  // A lease stays listed for requesters to find, until its own thread has done with it.
  claim every method except [attach, check_in, release, stand_by, deliver, put_back, end_lease] {
    @keeps_leases_of(old self)
  }

  // Only the methods that request, do or give up an action change which actions a thread owes. Each
  // operation among the exceptions has a claim of its own about that.
  claim every method except [
    attach,
    release,
    request_action,
    excuse_from_action,
    check_in,
    begin_leaving,
    take_errands,
    advance_action,
    take_back_sleeper,
    cancel_action,
    end_ask,
    withdraw_action,
    take_back,
    end_turn,
    line_up,
  ] { @schedule.owes_as(old @schedule, none) }

  // A suspended thread stays stopped.
  claim every method except [
    // This claims it of every thread but the newborn.
    attach,
    // This lifts only its own request's suspension.
    end_suspension,
    // These lift only a hold's suspensions.
    resume,
    detach_debugger,
    end_hold,
    begin_step,
  ] { @schedule.keeps_halts_of(old @schedule) }

  // During a hold, each thread that it isn't waiting for is suspended and has stopped.
  claim every method except [end_suspension, stop_awaiting] {
    if (old self).is_hold_kept() { @is_hold_kept() }
  }

  // Only the debugger ends a hold, or lets a thread that it has stopped move again.
  claim every method except [resume, detach_debugger, end_hold, begin_step, begin_hold] {
    if (old @hold).is_on {
      @hold.is_on and every id: ThreadId { (old @hold).moving.has(id) or not @hold.moving.has(id) }
    }
  }

  // A thread whose hit is unreported is held.
  claim every method except [begin_hold, end_hold] {
    if (old self).are_hits_held() { @are_hits_held() }
  }

  // A hit stays listed until it's reported, or its thread or the debugger goes, and only a
  // breakpoint lists one. Each operation among the exceptions has a claim of its own about that.
  claim every method except [
    stand_by,
    take_hit,
    end_step,
    detach_debugger,
    evict_self,
    detach,
    dismiss,
    forget_thread,
    drop_hit,
  ] { @keeps_hits(old @hits, none) }

  // Only a poll adds to a step's count.
  claim every method except [begin_step, count_poll, end_step, detach_debugger] {
    @step?.reached == (old @step)?.reached and @step?.wanted == (old @step)?.wanted
  }

// Whether each thread that's left still has its lease.
spec fn Coordinator.keeps_leases_of(self, before: Coordinator<S>) -> Bool {
  @schedule.has_no_threads_beyond(before.schedule) and every lease in before.leases.current {
    @leases.current.has(lease) or @schedule.position(lease.thread) is none
  }
}

spec fn Coordinator.ends_only_lease(self, id: ThreadId, before: Leases) -> Bool {
  every lease in before.current { lease.thread == id or @leases.current.has(lease) }
}

// Whether the only new lease is the one that was offered, if any, and nobody wants its thread.
spec fn Coordinator.leases_only(self, id: ThreadId, offered: Size?, before: Leases) -> Bool {
  number = offered else return every lease in @leases.current { before.current.has(lease) }
  new = Lease { thread: id, number }
  @schedule.is_unwanted(id)
    and @leases.current.has(new)
    and every lease in @leases.current { lease == new or before.current.has(lease) }
}

pub fn Coordinator.new(options: Options = Options {}) -> Coordinator<S> uses tasks {
  Coordinator.with_key(options, tasks.Notify.new())
}

fn Coordinator.with_key(options: Options, key: tasks.Notify) -> Coordinator<S> {
  claim result.is_sweep_told() and result.is_pause_in_step() and result.is_stop_noted()
  claim result.is_hold_kept() and result.are_hits_held()

  Coordinator { options, key }
}
