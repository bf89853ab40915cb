// What the scripts in this folder share. races.stet doesn't use it, and has its own witness.

import safepoints { State, ThreadId }
import tasks

pub fn ensure(is_so: Bool, rule: Str) {
  if is_so { return }

  Console.print("Expected that {rule}.")  // A build's panic doesn't show its values.
  panic("a rule was broken")
}

pub fn pass(time: Duration) {
  ensure(tasks.sleep(time) is :woke, "no other core has failed")
}

// Waits for the thread to be born.
pub fn id_of<S: State>(name: Str) -> ThreadId {
  loop {
    threads = safepoints.threads<S>()
    if threads.first_where(thread => thread.name == name) is some(thread) { return thread.id }
    pass(1ms)
  }
}

pub fn wait_for_threads<S: State>(count: Int) {
  while safepoints.threads<S>().size < count { pass(1ms) }
}
