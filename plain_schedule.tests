// The plain version of the schedule, which puts every pause and action in every thread's line at
// once. schedule.tests compares the two.

import tasks
import ./custody { Custody, Holder }
import ./schedule { ThreadId }

pub type PlainSchedule {
  pub readonly threads: Map<ThreadId, Custody> = Map(),
  pub readonly is_pausing: Bool = false,
  pub readonly held_by_pause: Size = 0,
}

pub fn PlainSchedule.new() -> PlainSchedule { PlainSchedule {} }

pub fn PlainSchedule.holder(self, id: ThreadId) -> Holder? { try @threads.get(id)?.holder }

// Whether a full stop is in force.
pub fn PlainSchedule.is_stopped(self) -> Bool { @is_pausing and @held_by_pause == @threads.size }

pub fn PlainSchedule.add(edit self, id: ThreadId) {
  require not @threads.has(id)

  @threads[id] = Custody.new(@is_pausing)
  if @is_pausing { @held_by_pause += 1 }
}

pub fn PlainSchedule.remove(edit self, id: ThreadId) {
  custody = @threads.swap_remove(id) else return
  if custody.holder == :pause { @held_by_pause -= 1 }
}

pub fn PlainSchedule.suspend(edit self, id: ThreadId, request: tasks.Notify) {
  require @threads.has(id)

  @threads[id].suspend(request)
}

// This, `join_line` and `leave` return the state's new holder, if they've handed it to anyone.
pub fn PlainSchedule.end_suspension(edit self, id: ThreadId, request: tasks.Notify) -> Holder? {
  require @threads.has(id)

  @threads[id].end_suspension(request)
}

pub fn PlainSchedule.join_line(edit self, id: ThreadId, claimant: Holder) -> Holder? {
  require @threads.has(id), claimant != :pause

  @threads[id].join_line(claimant)
}

pub fn PlainSchedule.leave(edit self, id: ThreadId, claimant: Holder) -> Holder? {
  require @threads.has(id), claimant != :pause

  next = @threads[id].leave(claimant)
  if next == :pause { @held_by_pause += 1 }
  next
}

// Takes every state that's free at once, and joins the line for the others.
pub fn PlainSchedule.begin_pause(edit self) {
  require not @is_pausing

  @is_pausing = true
  for _, edit custody in @threads {
    if custody.join_line(:pause) == :pause { @held_by_pause += 1 }
  }
}

// Hands each state on at once, so that the threads which were waiting run before another pause.
pub fn PlainSchedule.end_pause(edit self) -> List<(ThreadId, Holder)> {
  var handovers = List<(ThreadId, Holder)>()
  for thread, edit custody in @threads {
    if custody.leave(:pause) is some(to) { handovers.push((thread, to)) }
  }

  @is_pausing = false
  @held_by_pause = 0
  handovers
}
