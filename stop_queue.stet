// Decides which requests for a full stop share a pause, and in what order they take their turns.

import tasks

// Whether a full stop may share its pause with others. Those that share one take turns in it, with
// no interpreter code in between. `alone` suits long work, which would add to the others' pause.
pub type Sharing = shared | alone

// A request is known by the key that its requester waits on.
pub data Stop { request: tasks.Notify, sharing: Sharing }

// The first of `admitted` has the next turn in the current pause.
pub type StopQueue { pub readonly admitted: List<Stop> = [], pub readonly waiting: List<Stop> = [] }
  // A request that asked to be alone is alone.
  claim @admitted.size <= 1 or every stop in @admitted { stop.sharing == :shared }

pub fn StopQueue.new() -> StopQueue { StopQueue {} }

pub fn StopQueue.add(edit self, stop: Stop) { @waiting.push(stop) }

pub fn StopQueue.remove(edit self, request: tasks.Notify) {
  claim @admitted == (old @admitted).filter(stop => stop.request != request)
  claim @waiting == (old @waiting).filter(stop => stop.request != request)

  @admitted.retain(stop => stop.request != request)
  @waiting.retain(stop => stop.request != request)
}

pub fn StopQueue.next_turn(self) -> tasks.Notify? { @admitted.first()?.request }

// Admits every waiting request that's compatible with the pause. A new pause is for the request
// that has waited longest, so one that has to be alone is never passed over for long.
pub fn StopQueue.admit(edit self) {
  spec queued = old @admitted + old @waiting

  claim @admitted.first() == queued.first()
  claim @admitted.size + @waiting.size == queued.size
  claim every stop in queued { @admitted.has(stop) or @waiting.has(stop) }
  claim if @admitted.first()?.sharing == :shared {
    every stop in @waiting { stop.sharing == :alone }
  }

  if @admitted.is_empty() {
    if @waiting.is_empty() { return }
    @admitted.push(@waiting.remove(0))
  }

  if @admitted[0].sharing == :alone { return }
  @admitted.append(@waiting.filter(stop => stop.sharing == :shared))
  @waiting.retain(stop => stop.sharing == :alone)
}
