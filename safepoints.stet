// Brings interpreter threads to safe stopping places, singly or all together, without waiting for
// those that are blocked in outside calls.
//
// Each thread owns its interpreter state while it runs, and leaves it with the coordinator when it
// stops or blocks. Requesters borrow it from there, so they can't touch a state that's in use.

pub module

import tasks
import ./countdown { Countdown }
import ./custody { Holder }
import ./lanes { CallPace, Lane, Lease, Leases, lane_count }
import ./schedule { Handover, Schedule }
import ./stop_queue { Stop, StopQueue }

part ports, coordinator, operations, members, berths, departures, striped, providers
part threads, polls, calls, stretches, yields
part requests, stops, reports, actions, singles, stalls
part debugger, holds, steps

// What one thread of your interpreter keeps, such as its stack.
pub trait State: Owned {
  type Action: Copy + Owned
  type Answer: Owned

  // Stands in for the state while that's with the coordinator, so it should be cheap to make.
  empty() -> Self

  // Does what `ask_all` asked for. It may run on the requester's core, and never runs during a full
  // stop. Keep it short, since a full stop has to wait for it.
  nonblocking perform(edit self, action: Self.Action) -> Self.Answer
}

pub type Options = countdown.Options
pub type CountdownLength = countdown.Length
pub type Sharing = stop_queue.Sharing

// A coordinator never gives two threads the same id.
pub type ThreadId = schedule.ThreadId

pub data Identity { id: ThreadId, name: Text }

// Makes requests for a task that isn't running interpreter code, such as a profiler or a debugger,
// as in `Outside<Machine>.stop_all(…)`.
//
// Careful: interpreter code has to use its Thread's methods instead, or it would wait for itself.
pub type Outside<S: State> {}

fn names_of(threads: [Identity]) -> Text {
  if threads.is_empty() { "none" } else { threads.map(thread => thread.name).join(", ") }
}
