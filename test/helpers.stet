// What the scripts in this folder share. races.stet doesn't use it, and has its own witness.

import safepoints { State, ThreadId }
import tasks

pub fn ensure(is_so: Bool, rule: Str) {
  if is_so { return }

  Console.print("Expected that {rule}.")  // A build's panic doesn't show its values.
  panic("a rule was broken")
}

pub fn pass(time: Duration) {
  ensure(tasks.sleep(time) is :woke, "no other core has failed")
}

// Waits for the thread to be born.
pub fn id_of<S: State>(name: Str) -> ThreadId {
  loop {
    threads = safepoints.threads<S>()
    if threads.first_where(thread => thread.name == name) is some(thread) { return thread.id }
    pass(1ms)
  }
}

pub fn wait_for_threads<S: State>(count: Int) {
  while safepoints.threads<S>().size < count { pass(1ms) }
}

// A cue is given by one core, for others that wait for it. Each script has its own type of them.
pub port Cues<Cue: Key + Copy> {
  give(cue: Cue)
  time_of(cue: Cue) readonly -> MonotonicTime?
}

pub locked type CueBoard<Cue: Key + Copy + Owned> { times: Map<Cue, MonotonicTime> = Map() }

pub fn CueBoard.new() -> CueBoard<Cue> { CueBoard {} }

pub CueBoard<Cue> is Cues<Cue> {
  fn give(edit self, cue: Cue) { @times[cue] = Clock.monotonic() }

  fn time_of(self, cue: Cue) -> MonotonicTime? { @times.get(cue) }
}

pub fn is_given<Cue: Key + Copy + Owned>(cue: Cue) -> Bool { Cues.time_of(cue) is not none }

pub fn wait_for<Cue: Key + Copy + Owned>(cue: Cue) { _ = when_given(cue) }

// Waits for the cue, and returns its time.
pub fn when_given<Cue: Key + Copy + Owned>(cue: Cue) -> MonotonicTime {
  loop {
    if Cues.time_of(cue) is some(time) { return time }
    pass(1ms)
  }
}

// A script makes a port from this, for what its tasks count.
pub data Counter { count: Int = 0 }

pub fn Counter.add(edit self) { @count += 1 }

pub fn Counter.total(self) -> Int { @count }
