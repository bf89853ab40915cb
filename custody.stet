// Says who may use one thread's interpreter state. It has one holder at a time, and the others wait
// in line, so that nobody is starved. A thread runs interpreter code only while it's the holder.

import tasks

// A request is known by the key that its requester waits on.
pub type Holder = thread | pause | action(tasks.Notify) | visit(tasks.Notify)

pub type Custody { pub readonly holder: Holder?, pub readonly line: List<Holder> }
  // Nobody is left waiting for a state that's free.
  claim if @holder is none { @line.is_empty() }

// A thread that's born during a pause has to wait for its end.
pub fn Custody.new(is_pausing: Bool) -> Custody {
  if is_pausing {
    Custody { holder: :pause, line: [:thread] }
  } else {
    Custody { holder: :thread, line: [] }
  }
}

pub fn Custody.has(self, claimant: Holder) -> Bool { @holder == claimant or @line.has(claimant) }

// The methods below return the new holder, if they've handed the state to anyone.

pub fn Custody.join_line(edit self, claimant: Holder) -> Holder? {
  claim if old @holder is none {
    @holder == claimant and result == claimant
  } else {
    @holder == old @holder and @line == old @line + [claimant] and result is none
  }

  if @holder is none {
    @holder = claimant
    return claimant
  }

  @line.push(claimant)
  none
}

// Ends the claimant's turn, or takes it out of the line if that hasn't come.
pub fn Custody.leave(edit self, claimant: Holder) -> Holder? {
  claim if old @holder == claimant {
    result == @holder
  } else {
    @holder == old @holder and result is none
  }

  claim not @has(claimant)
  claim every other: Holder { other == claimant or @has(other) == (old self).has(other) }

  @line.retain(waiting => waiting != claimant)
  if @holder != claimant { return none }
  @holder = if @line.is_empty() { none } else { @line.remove(0) }
  @holder
}
