// Steps: during a hold, one thread runs on for an exact number of polls.
//
// The coordinator counts each of those polls itself, so that a step can be ended at any of them.
part of safepoints

pub type PollCount = Int where it >= 1

// `polls` is how many the thread reached.
pub data Step { polls: Size, end: StepEnd }

// Why a step ended. The thread is held whichever it is.
//
// - `last_poll`: it has reached all of the polls that were asked for.
// - `breakpoint`: it's at a hit, which this reports, and no wait will.
// - `suspended`: another request keeps it stopped.
// - `in_call`: it's in an outside call, or a request of its own.
// - `thread_ended`: it has ended or been evicted.
pub type StepEnd = last_poll | breakpoint | suspended | in_call | thread_ended

pub type StepRefused = no_hold | still_stopping

StepRefused is Shown {
  fn text(self) -> LogLine {
    match self {
      :no_hold => "a step needs the program to be held"
      :still_stopping => "a step needs every thread to have stopped"
    }
  }
}

// Lets one thread of a held program run until it has reached `polls` more polls, whatever their
// costs. One that it's stopped in doesn't count, and a whole stretch counts as one, at its end.
//
// If it's given up, the thread stops by its next poll, and `hold` waits for that.
pub fn Debugger.step(edit self, id: ThreadId, polls: PollCount, timeout: Duration = forever) -> Step
    fails StepRefused | DebugCanceled uses Departures, Safepoints, tasks {
  @check_coordinator()
  yield_before_request()
  _ = Safepoints<S>.pass_over_stalled(none)
  Safepoints<S>.begin_step(id, polls)
  _ = @key.wait_until(timeout, () => Safepoints<S>.is_step_over())
  Safepoints<S>.end_step()
}

// Tells the coordinator of a poll, and has the thread stop there if its step is over.
inline fn Thread.count_toward_step(edit self) {
  @check_coordinator()
  if not Safepoints<S>.count_poll(@id) { @countdown.cut_short(:step_is_over) }
}

// A step whose outcome the debugger has yet to collect.
type Stepping { thread: ThreadId, wanted: PollCount, reached: Size = 0, end: StepEnd? = none }

inline fn Coordinator.is_stepping(self, id: ThreadId) -> Bool {
  @step is some(step) and step.thread == id and step.end is none
}

// Ends the step if its thread, which isn't running, can go no further. Returns whether it has.
fn Coordinator.try_to_end_step(edit self, position: Int) -> Bool {
  claim if old @step is some(before)
      and (@hits.has(before.thread) or before.reached == before.wanted) {
    result
  }

  edit step = @step else panic("a thread is being stepped")
  member = @members[position]
  step.end = if member.has_gone {
    :thread_ended
  } else if @hits.has(step.thread) {
    :breakpoint
  } else if step.reached == step.wanted {
    :last_poll
  } else if @schedule.custody(position).suspensions.any(request => request != @key) {
    :suspended
  } else if not member.readiness.is_ready {
    :in_call
  } else {
    none
  }

  step.end is not none
}
