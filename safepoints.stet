// Brings interpreter threads to safe stopping places, singly or all together, without waiting for
// those that are blocked in outside calls.
//
// Each thread owns its interpreter state while it runs, and leaves it with the coordinator when it
// stops or blocks. Requesters borrow it from there, so they can't touch a state that's in use.

pub module

import hint
import tasks
import ./countdown { Countdown }
import ./custody { Holder }
import ./schedule { Schedule }

part coordinator, threads

// What one thread of your interpreter keeps, such as its stack.
pub trait State: Owned {
  // Stands in for the state while that's with the coordinator, so it should be cheap to make.
  empty() -> Self
}

pub type Options = countdown.Options
pub type CountdownLength = countdown.Length

// A coordinator never gives two threads the same id.
pub type ThreadId = schedule.ThreadId

pub data Identity { id: ThreadId, name: Text }
