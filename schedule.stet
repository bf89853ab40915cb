// Keeps the custody of every thread's state, and knows when a pause has come to hold them all.
//
// Only a pause holds one state while it waits for another, and there's one pause at a time. So the
// holders can't wait for each other in a circle.

import tasks
import ./custody { Custody, Holder }

pub type ThreadId = distinct Int

pub type Schedule {
  pub readonly threads: Map<ThreadId, Custody> = Map(),
  pub readonly is_pausing: Bool = false,
  pub readonly held_by_pause: Size = 0,
}
  claim @held_by_pause == @threads.values().count(custody => custody.holder == :pause)
  // A pause leaves no thread out, and keeps none once it's over.
  claim every _, custody in @threads { custody.has(:pause) == @is_pausing }

pub data Handover { thread: ThreadId, to: Holder }

pub fn Schedule.new() -> Schedule { Schedule {} }

pub fn Schedule.holder(self, id: ThreadId) -> Holder? { try @threads.get(id)?.holder }

// Whether a full stop is in force.
pub fn Schedule.is_stopped(self) -> Bool {
  claim result == (@is_pausing and every _, custody in @threads { custody.holder == :pause })

  @is_pausing and @held_by_pause == @threads.size
}

pub fn Schedule.add(edit self, id: ThreadId) {
  require not @threads.has(id)
  claim @is_stopped() == (old self).is_stopped()

  @threads[id] = Custody.new(@is_pausing)
  if @is_pausing { @held_by_pause += 1 }
}

pub fn Schedule.remove(edit self, id: ThreadId) {
  claim if (old self).is_stopped() { @is_stopped() }

  custody = @threads.swap_remove(id) else return
  if custody.holder == :pause { @held_by_pause -= 1 }
}

pub fn Schedule.suspend(edit self, id: ThreadId, request: tasks.Notify) {
  require @threads.has(id)
  claim @is_stopped() == (old self).is_stopped()

  @threads[id].suspend(request)
}

// This, `join_line` and `leave` return the state's new holder, if they've handed it to anyone.
pub fn Schedule.end_suspension(edit self, id: ThreadId, request: tasks.Notify) -> Holder? {
  require @threads.has(id)
  claim if (old self).is_stopped() { @is_stopped() and result is none }

  @threads[id].end_suspension(request)
}

pub fn Schedule.join_line(edit self, id: ThreadId, claimant: Holder) -> Holder? {
  require @threads.has(id), claimant != :pause
  claim if (old self).is_stopped() { @is_stopped() and result is none }

  @threads[id].join_line(claimant)
}

pub fn Schedule.leave(edit self, id: ThreadId, claimant: Holder) -> Holder? {
  require @threads.has(id), claimant != :pause
  claim if (old self).is_stopped() { @is_stopped() and result is none }

  next = @threads[id].leave(claimant)
  if next == :pause { @held_by_pause += 1 }
  next
}

// Takes every state that's free at once, and joins the line for the others.
pub fn Schedule.begin_pause(edit self) {
  require not @is_pausing
  claim @is_pausing

  // A thread that's blocked in an outside call isn't waited for, and no state that's in use is
  // taken.
  claim every id, before in old @threads { @holder(id) == (before.holder else :pause) }

  @is_pausing = true
  for _, edit custody in @threads {
    invariant every id, before in old @threads {
      @threads.has(id)
        and if _rest.has(id) {
          @threads[id] == before
        } else {
          @threads[id].holder == (before.holder else :pause)
        }
    }

    if custody.join_line(:pause) == :pause { @held_by_pause += 1 }
  }
}

// Hands each state on at once, so that the threads which were waiting run before another pause.
pub fn Schedule.end_pause(edit self) -> List<Handover> {
  claim not @is_pausing

  var handovers = List<Handover>()
  for thread, edit custody in @threads {
    if custody.leave(:pause) is some(to) { handovers.push(Handover { thread, to }) }
  }

  @is_pausing = false
  @held_by_pause = 0
  handovers
}
