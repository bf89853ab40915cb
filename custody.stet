// Says who may use one thread's interpreter state. It has one holder at a time, and the others wait
// in line, so that nobody is starved. A thread runs interpreter code only while it's the holder.

import tasks

// A request is known by the key that its requester waits on.
pub type Holder = thread | pause | action(tasks.Notify) | visit(tasks.Notify)

// A suspension doesn't hold the state. It only keeps the thread from its turn, so other requests
// never wait for one.
pub type Custody {
  pub readonly holder: Holder?,
  pub readonly line: List<Holder>,
  pub readonly suspensions: List<tasks.Notify> = [],
}
  // Nobody but a suspended thread is left waiting for a state that's free.
  claim if @holder is none {
    every waiting in @line { waiting == :thread and not @suspensions.is_empty() }
  }

  // A thread never gets its state back while it's suspended.
  claim every pub method {
    if old @holder != :thread and @holder == :thread { @suspensions.is_empty() }
  }

// A thread that's born during a pause has to wait for its end.
pub fn Custody.new(is_pausing: Bool) -> Custody {
  if is_pausing {
    Custody { holder: :pause, line: [:thread] }
  } else {
    Custody { holder: :thread, line: [] }
  }
}

pub fn Custody.has(self, claimant: Holder) -> Bool { @holder == claimant or @line.has(claimant) }

// How many turns the claimant has coming, counting one that it's having now.
pub spec fn Custody.turns(self, claimant: Holder) -> Int {
  claim result >= 0 and (result > 0) == @has(claimant)

  Int(@holder == claimant) + @line.count(waiting => waiting == claimant)
}

pub fn Custody.suspend(edit self, request: tasks.Notify) {
  claim @suspensions == old @suspensions + [request]
  claim @holder == old @holder and @line == old @line

  @suspensions.push(request)
}

// The methods below return the new holder, if they've handed the state to anyone.

pub fn Custody.end_suspension(edit self, request: tasks.Notify) -> Holder? {
  claim @suspensions == (old @suspensions).filter(other => other != request)
  claim if old @holder is not none {
    @holder == old @holder and @line == old @line and result is none
  }

  claim if old @holder is none { result == @holder }
  claim every other: Holder { @turns(other) == (old self).turns(other) }

  @suspensions.retain(other => other != request)
  if @holder is not none { return none }
  @holder = take_next(edit @line, @suspensions)
  @holder
}

pub fn Custody.join_line(edit self, claimant: Holder) -> Holder? {
  claim @suspensions == old @suspensions
  claim if old @holder is none and (claimant != :thread or @suspensions.is_empty()) {
    @holder == claimant and result == claimant
  } else {
    @holder == old @holder and @line == old @line + [claimant] and result is none
  }

  claim every other: Holder {
    @turns(other) == (old self).turns(other) + Int(other == claimant)
  }

  if @holder is none and may_have_turn(claimant, @suspensions) {
    @holder = claimant
    return claimant
  }

  @line.push(claimant)
  none
}

// Ends the claimant's turn, or takes it out of the line if that hasn't come.
pub fn Custody.leave(edit self, claimant: Holder) -> Holder? {
  claim @suspensions == old @suspensions
  claim if old @holder == claimant {
    result == @holder
  } else {
    @holder == old @holder and result is none
  }

  // The state goes to whoever has waited longest, unless that's a suspended thread.
  spec others = (old @line).filter(waiting => waiting != claimant)
  claim if old @holder == claimant {
    @holder == others.first_where(waiting => waiting != :thread or @suspensions.is_empty())
  }

  // The rest keep their order.
  claim @line
    == if result is some(next) and others.find(next) is some(index) {
      others.without(index)
    } else {
      others
    }

  claim not @has(claimant)
  claim every other: Holder { other == claimant or @has(other) == (old self).has(other) }
  claim every other: Holder {
    other == claimant or @turns(other) == (old self).turns(other)
  }

  @line.retain(waiting => waiting != claimant)
  if @holder != claimant { return none }
  @holder = take_next(edit @line, @suspensions)
  @holder
}

fn may_have_turn(claimant: Holder, suspensions: [tasks.Notify]) -> Bool {
  claimant != :thread or suspensions.is_empty()
}

fn take_next(edit line: List<Holder>, suspensions: [tasks.Notify]) -> Holder? {
  line.remove(try line.find_where(waiting => may_have_turn(waiting, suspensions)))
}
