// Keeps the custody of every thread's state, and knows when a pause has come to hold them all.
//
// Only a pause holds one state while it waits for another, and there's one pause at a time. So the
// holders can't wait for each other in a circle.
//
// A pause or an action is for every thread, but it's only written down once, as a broadcast. It
// counts as being at the end of each thread's line, and really joins one when somebody else is
// about to. So a pause costs nothing for a thread that sleeps through it.
//
// Threads are found by position. Removing one moves the last into its place.

import tasks
import ./custody { Custody, Holder }

part proofs/schedule

pub type ThreadId = distinct Int

// The broadcasts whose serials are over `seen` have yet to join the line.
type Seat { custody: Custody, seen: Size }

// An action's broadcast ends when no line is left to join, and a pause's ends with the pause.
type Broadcast { serial: Size, claimant: Holder, lines_to_join: Size }

// `in_use` counts the states that have been handed to anyone but the pause, and `paused` lists the
// threads whose lines the pause has really joined.
pub type Schedule {
  seats: Map<ThreadId, Seat> = Map(),
  broadcasts: List<Broadcast> = [],
  last_serial: Size = 0,
  in_use: Size = 0,
  paused: List<ThreadId> = [],
  pub readonly is_pausing: Bool = false,
}
  claim @in_use == @seats.values().count(seat => is_in_use(seat.custody.holder))
  claim every i in 0..@broadcasts.size {
    every j in 0..i { @broadcasts[j].serial < @broadcasts[i].serial }
  }

  claim every next in @broadcasts {
    next.serial <= @last_serial
      and next.lines_to_join == @seats.values().count(seat => seat.seen < next.serial)
      and (next.claimant == :pause or (next.claimant is :action(_) and next.lines_to_join > 0))
  }

  claim @broadcasts.count(next => next.claimant == :pause) == Int(@is_pausing)

  // A pause leaves no thread out, and keeps none once it's over.
  claim every id, seat in @seats {
    seat.seen <= @last_serial
      and seat.custody.has(:pause)
        == @broadcasts.any(next => next.claimant == :pause and next.serial <= seat.seen)
      and (@paused.has(id) or not seat.custody.has(:pause))
  }

  // Catching up, pausing and suspending neither lose an action nor repeat one.
  claim every pub method except [add, remove, request_action, join_line, leave] {
    @has_threads_of(old self) and @has_actions_of(old self)
  }

  // A thread that's running stays the holder until it leaves or is removed.
  claim every pub method except [remove, leave] { @keeps_runners_of(old self) }

  // A suspended thread stays stopped.
  claim every pub method except [add, end_suspension, end_suspensions] { @keeps_halts_of(old self) }

pub data Handover { position: Int, to: Holder }

pub fn Schedule.new() -> Schedule { Schedule {} }

pub fn Schedule.size(self) -> Size { @seats.size }

pub fn Schedule.position(self, id: ThreadId) -> Int? { @seats.position(id) }

pub fn Schedule.id_at(self, position: Int) -> ThreadId { @seats.key_at(position) }

// This leaves out the broadcasts that the thread hasn't caught up with.
pub fn Schedule.custody(self, position: Int) -> read Custody { @seats.value_at(position).custody }

pub fn Schedule.holder(self, position: Int) -> Holder? {
  // A pause has every state that nobody else holds.
  claim if @is_pausing { result is not none }

  seat = @seats.value_at(position)
  seat.custody.holder else @broadcasts.first_where(next => next.serial > seat.seen)?.claimant
}

// Whether the claimant holds a thread's state, or is waiting for it.
pub fn Schedule.has(self, position: Int, claimant: Holder) -> Bool {
  seat = @seats.value_at(position)
  seat.custody.has(claimant)
    or @broadcasts.any(next => next.serial > seat.seen and next.claimant == claimant)
}

// The pause or action that holds the states which nobody else has asked for.
pub fn Schedule.first_broadcast(self) -> Holder? { @broadcasts.first()?.claimant }

// Whether a full stop is in force.
pub fn Schedule.is_stopped(self) -> Bool {
  claim result == (@is_pausing and every position in 0..@seats.size { @holder(position) == :pause })

  @in_use == 0 and @first_broadcast() == :pause
}

// No action that has already been requested is for the new thread.
pub fn Schedule.add(edit self, id: ThreadId) {
  require @position(id) is none
  claim @is_running(id) == not @is_pausing
  claim every other: ThreadId {
    every request: tasks.Notify { other == id or @keeps_halt(old self, other, request) }
  }

  claim @size() == (old self).size() + 1 and @id_at(@size() - 1) == id
  claim every request: tasks.Notify { @turns(@size() - 1, request) == 0 }
  claim every at in 0..@size() - 1 {
    @id_at(at) == (old self).id_at(at)
      and every other: tasks.Notify { @turns(at, other) == (old self).turns(at, other) }
  }

  claim @is_stopped() == (old self).is_stopped()

  @seats[id] = Seat { custody: Custody.new(@is_pausing), seen: @last_serial }
  if @is_pausing { @paused.push(id) } else { @in_use += 1 }
}

pub fn Schedule.remove(edit self, position: Int) {
  claim every id: ThreadId {
    @is_running(id) == ((old self).is_running(id) and id != (old self).id_at(position))
  }

  claim @size() == (old self).size() - 1
  claim every at in 0..@size() {
    was_at = if at == position { @size() } else { at }
    @id_at(at) == (old self).id_at(was_at)
      and every other: tasks.Notify { @turns(at, other) == (old self).turns(was_at, other) }
  }

  claim if (old self).is_stopped() { @is_stopped() }

  seat = @seats.swap_remove(@id_at(position)) else panic("the id is in the map")
  if is_in_use(seat.custody.holder) { @in_use -= 1 }
  for edit broadcast in @broadcasts {
    if broadcast.serial > seat.seen { broadcast.lines_to_join -= 1 }
  }

  spec counted = @broadcasts
  prove every next in counted {
    next.lines_to_join == @seats.values().count(other => other.seen < next.serial)
  }

  prove every _, other in @seats {
    every next in counted { next.lines_to_join > 0 or next.serial <= other.seen }
  }

  @broadcasts.retain(broadcast => broadcast.lines_to_join > 0 or broadcast.claimant == :pause)
  prove every _, other in @seats {
    every request: tasks.Notify {
      unseen_turns(@broadcasts, other.seen, request)
        == unseen_turns(old @broadcasts, other.seen, request)
    }
  } by {
    same_turns(old @broadcasts, counted, other.seen, request)
    ended_have_no_turns(counted, other.seen, request)
  }
}

pub fn Schedule.suspend(edit self, position: Int, request: tasks.Notify) {
  claim @is_stopped() == (old self).is_stopped() and @has_runners_of(old self)
  claim if 0 <= position < @size() { @has_suspension(@id_at(position), request) }

  @seats.value_at(position).custody.suspend(request)
}

pub fn Schedule.suspend_all_but(edit self, left_out: Set<ThreadId>, request: tasks.Notify) {
  claim @is_stopped() == (old self).is_stopped() and @has_runners_of(old self)
  claim every id: ThreadId { left_out.has(id) or @has_suspension(id, request) }

  for position in 0..@size() {
    invariant @has_threads_of(old self) and @has_actions_of(old self)
    invariant @has_runners_of(old self) and @keeps_halts_of(old self)
    invariant @is_stopped() == (old self).is_stopped()
    invariant every at in 0..position {
      left_out.has(@id_at(at)) or @has_suspension(@id_at(at), request)
    }

    if not left_out.has(@id_at(position)) { @suspend(position, request) }
  }
}

// Ends a request's suspension of every thread.
pub fn Schedule.end_suspensions(edit self, request: tasks.Notify) -> List<Handover> {
  claim @has_no_suspension_by(request) and @keeps_halts_except(request, old self)
  claim @is_stopped() == (old self).is_stopped()

  var handovers = List<Handover>()
  for position in 0..@size() {
    if @end_suspension(position, request) is some(to) { handovers.push(Handover { position, to }) }
  }

  handovers
}

// Has an action wait for the state of every thread that there is now.
pub fn Schedule.request_action(edit self, request: tasks.Notify) {
  claim @has_threads_of(old self)

  // It reaches each thread's line once.
  claim every at in 0..@size() {
    every other: tasks.Notify {
      @turns(at, other) == (old self).turns(at, other) + Int(other == request)
    }
  }

  claim @is_stopped() == (old self).is_stopped()

  if not @seats.is_empty() { @broadcast(:action(request)) }
}

// The methods from here to `leave` return the state's new holder, if they've handed it to anyone.

// Has the broadcasts really join a thread's line, up to and including `last` if that's given. A
// state that goes to the pause isn't returned, since that's been counted already.
pub fn Schedule.catch_up(edit self, position: Int, last: Holder? = none) -> Holder? {
  claim if 0 <= position < @size() and last is none { @is_caught_up(position) }
  claim if 0 <= position < @size() and (old self).custody(position).holder is some(holder) {
    @custody(position).holder == holder
  }

  claim @is_stopped() == (old self).is_stopped()
  claim if (old self).is_stopped() { result is none }

  if @broadcasts.is_empty() { return none }

  through = @broadcasts.first_where(next => next.claimant == last)?.serial else @last_serial
  var handed_to: Holder? = none
  while @first_unseen(position) is some(index) and @broadcasts[index].serial <= through {
    handed_to = @join_broadcast(position, index) else handed_to
  }

  handed_to
}

pub fn Schedule.end_suspension(edit self, position: Int, request: tasks.Notify) -> Holder? {
  claim @keeps_halts_except(request, old self)
  claim every id: ThreadId {
    @position(id) == position or @keeps_halt(old self, id, request)
  }

  claim every at in 0..@size() {
    @custody(at).suspensions.has(request)
      == (at != position and (old self).custody(at).suspensions.has(request))
  }

  claim if (old self).is_stopped() { @is_stopped() and result is none } else { not @is_stopped() }

  earlier = @catch_up(position)
  next = @seats.value_at(position).custody.end_suspension(request)
  if is_in_use(next) { @in_use += 1 }
  earlier else next
}

pub fn Schedule.join_line(edit self, position: Int, claimant: Holder) -> Holder? {
  require claimant != :pause
  claim @has_threads_of(old self)
  claim every at in 0..@size() {
    every other: tasks.Notify {
      @turns(at, other)
        == (old self).turns(at, other) + Int(at == position and claimant == :action(other))
    }
  }

  claim if (old self).is_stopped() { @is_stopped() and result is none } else { not @is_stopped() }

  earlier = @catch_up(position)
  next = @seats.value_at(position).custody.join_line(claimant)
  if is_in_use(next) { @in_use += 1 }
  earlier else next
}

// An action that hasn't joined the line yet isn't returned, since its requester will come for it.
pub fn Schedule.leave(edit self, position: Int, claimant: Holder) -> Holder? {
  require claimant != :pause
  claim every id: ThreadId {
    if claimant == :thread and id == @id_at(position) {
      not @is_running(id) and not @is_due_to_run(id)
    } else if (old self).is_running(id) {
      @is_running(id)
    }
  }

  claim @has_threads_of(old self)
  claim every at in 0..@size() {
    every other: tasks.Notify {
      (at == position and claimant == :action(other))
        or @turns(at, other) == (old self).turns(at, other)
    }
  }

  // An action that has joined the line has that turn no more.
  claim if claimant is :action(request) {
    @turns(position, request)
      == (old self).turns(position, request) - (old self).custody(position).turns(claimant)
  }

  claim if (old self).is_stopped() {
    @is_stopped() and result is none
  } else if @is_stopped() {
    result == :pause
  }

  edit custody = @seats.value_at(position).custody
  had_turn = custody.holder == claimant
  next = custody.leave(claimant)
  if not had_turn or is_in_use(next) { return next }

  @in_use -= 1
  if @is_pausing and @holder(position) == :pause { :pause } else { none }
}

// Takes every state that's free at once, and waits for the others.
pub fn Schedule.begin_pause(edit self) {
  require not @is_pausing
  claim @is_pausing

  // A thread that's blocked in an outside call isn't waited for, and no state that's in use is
  // taken.
  claim every position in 0..@seats.size {
    @holder(position) == ((old self).holder(position) else :pause)
  }

  @broadcast(:pause)
}

// Hands each state on at once, so that the threads which were waiting run before another pause.
pub fn Schedule.end_pause(edit self) -> List<Handover> {
  claim not @is_pausing

  var handovers = List<Handover>()
  for done, id in @paused {
    invariant @in_use == @seats.values().count(seat => is_in_use(seat.custody.holder))
    invariant every other, seat in @seats {
      seat.seen <= @last_serial and (@paused[done..].has(other) or not seat.custody.has(:pause))
    }

    invariant every next in @broadcasts {
      next.lines_to_join == @seats.values().count(seat => seat.seen < next.serial)
    }

    position = @seats.position(id) else continue
    if @seats.value_at(position).custody.leave(:pause) is some(to) {
      @in_use += 1
      handovers.push(Handover { position, to })
    }
  }

  @paused.clear()
  @broadcasts.retain(broadcast => broadcast.claimant != :pause)
  @is_pausing = false
  handovers
}

fn Schedule.first_unseen(self, position: Int) -> Int? {
  seen = @seats.value_at(position).seen
  @broadcasts.find_where(next => next.serial > seen)
}

fn Schedule.join_broadcast(edit self, position: Int, index: Int) -> Holder? {
  proved require @first_unseen(position) == index
  claim @keeps_runners_of(old self) and @keeps_halts_of(old self)
  claim @has_threads_of(old self) and @has_actions_of(old self)
  claim @is_stopped() == (old self).is_stopped()
  claim if (old self).is_stopped() { result is none }

  Broadcast { serial, claimant, .. } = @broadcasts[index]
  if claimant == :pause { @paused.push(@seats.key_at(position)) }
  prove every request: tasks.Notify {
    unseen_turns(@broadcasts, @seats.value_at(position).seen, request)
      == unseen_turns(@broadcasts, serial, request) + Int(claimant == :action(request))
  } by {
    seeing_one(@broadcasts, @seats.value_at(position).seen, index, request)
  }

  edit seat = @seats.value_at(position)
  seat.seen = serial
  next = seat.custody.join_line(claimant)
  @broadcasts[index].lines_to_join -= 1
  if claimant != :pause and @broadcasts[index].lines_to_join == 0 { _ = @broadcasts.remove(index) }
  prove every _, other in @seats {
    every request: tasks.Notify {
      unseen_turns(@broadcasts, other.seen, request)
        == unseen_turns(old @broadcasts, other.seen, request)
    }
  }

  if not is_in_use(next) { return none }

  @in_use += 1
  next
}

fn Schedule.broadcast(edit self, claimant: Holder) {
  require (claimant is :action(_) and not @seats.is_empty())
    or (claimant == :pause and not @is_pausing)

  if claimant == :pause { @is_pausing = true }
  @last_serial += 1
  @broadcasts.push(Broadcast { serial: @last_serial, claimant, lines_to_join: @seats.size })
}

fn is_in_use(holder: Holder?) -> Bool { holder is some(user) and user != :pause }

// The rest are terms for claims, here and on the coordinator.

// How many turns with a thread's state an action has coming, counting one that it's having now.
pub spec fn Schedule.turns(self, position: Int, request: tasks.Notify) -> Int {
  require 0 <= position < @size()
  claim result >= 0 and (result > 0) == @has(position, :action(request))

  seat = @seats.value_at(position)
  seat.custody.turns(:action(request)) + unseen_turns(@broadcasts, seat.seen, request)
}

spec fn unseen_turns(broadcasts: [Broadcast], seen: Int, request: tasks.Notify) -> Int {
  broadcasts.count(next => next.serial > seen and next.claimant == :action(request))
}

// Like `turns`, and 0 for a thread that has gone.
pub spec fn Schedule.owed(self, id: ThreadId, request: tasks.Notify) -> Int {
  seat = @seats.get(id) else return 0
  seat.custody.turns(:action(request)) + unseen_turns(@broadcasts, seat.seen, request)
}

// The turns that have really joined a thread's line.
pub spec fn Schedule.joined_turns(self, id: ThreadId, request: tasks.Notify) -> Int {
  seat = @seats.get(id) else return 0
  seat.custody.turns(:action(request))
}

// Whether each thread that's left owes the same actions, apart from any action of `let_off`'s.
pub spec fn Schedule.owes_as(self, before: Schedule, let_off: Holder?) -> Bool {
  @has_no_threads_beyond(before) and every id: ThreadId {
    every request: tasks.Notify {
      @position(id) is none
        or let_off == :action(request)
        or @owed(id, request) == before.owed(id, request)
    }
  }
}

pub spec fn Schedule.others_owe_as(self, before: Schedule, position: Int) -> Bool {
  every id: ThreadId {
    every request: tasks.Notify {
      before.position(id) == position or @owed(id, request) == before.owed(id, request)
    }
  }
}

// Whether both have the same threads, in the same positions.
pub spec fn Schedule.has_threads_of(self, other: Schedule) -> Bool {
  @size() == other.size() and every at in 0..@size() { @id_at(at) == other.id_at(at) }
}

pub spec fn Schedule.has_no_threads_beyond(self, before: Schedule) -> Bool {
  every id: ThreadId { @position(id) is none or before.position(id) is not none }
}

// Whether each action has the same turns coming in both.
pub spec fn Schedule.has_actions_of(self, other: Schedule) -> Bool {
  @size() == other.size() and every at in 0..@size() {
    every request: tasks.Notify { @turns(at, request) == other.turns(at, request) }
  }
}

// Whether a thread is the holder of its own state. It counts as running then, though the state may
// be parked in a lane, or waiting to be collected.
pub spec fn Schedule.is_running(self, id: ThreadId) -> Bool {
  @seats.get(id) is some(seat) and seat.custody.holder == :thread
}

// Whether it's running, or is in line to.
pub spec fn Schedule.is_due_to_run(self, id: ThreadId) -> Bool {
  @seats.get(id) is some(seat) and seat.custody.has(:thread)
}

// Whether a thread is running, and no request is waiting for it.
pub spec fn Schedule.is_unwanted(self, id: ThreadId) -> Bool {
  @is_running(id)
    and not @is_pausing
    and @seats.get(id) is some(seat)
    and seat.custody.line.is_empty()
    and seat.custody.suspensions.is_empty()
    and every next in @broadcasts { next.serial <= seat.seen }
}

pub spec fn Schedule.is_caught_up(self, position: Int) -> Bool {
  require 0 <= position < @size()

  every next in @broadcasts { next.serial <= @seats.value_at(position).seen }
}

pub spec fn Schedule.keeps_runners_of(self, before: Schedule) -> Bool {
  every id: ThreadId {
    if before.is_running(id) { @is_running(id) }
  }
}

pub spec fn Schedule.has_runners_of(self, other: Schedule) -> Bool {
  every id: ThreadId { @is_running(id) == other.is_running(id) }
}

// Whether every thread that was running still is, apart from one.
pub spec fn Schedule.stops_only(self, stopped: ThreadId, before: Schedule) -> Bool {
  every id: ThreadId {
    if id != stopped and before.is_running(id) { @is_running(id) }
  }
}

// Whether a suspension is on record, or its thread has gone.
pub spec fn Schedule.has_suspension(self, id: ThreadId, request: tasks.Notify) -> Bool {
  if @seats.get(id) is some(seat) { seat.custody.suspensions.has(request) }
}

// Whether it has also taken effect.
pub spec fn Schedule.is_halted(self, id: ThreadId, request: tasks.Notify) -> Bool {
  @has_suspension(id, request) and not @is_running(id)
}

// Whether a suspension that was on record still is, and a thread that it had halted is still
// halted.
pub spec fn Schedule.keeps_halt(
  self,
  before: Schedule,
  id: ThreadId,
  request: tasks.Notify,
) -> Bool {
  if before.has_suspension(id, request) {
    @has_suspension(id, request) and (before.is_running(id) or not @is_running(id))
  }
}

pub spec fn Schedule.keeps_halts_of(self, before: Schedule) -> Bool {
  every id: ThreadId {
    every request: tasks.Notify { @keeps_halt(before, id, request) }
  }
}

pub spec fn Schedule.keeps_halts_except(self, ended: tasks.Notify, before: Schedule) -> Bool {
  every id: ThreadId {
    every request: tasks.Notify { request == ended or @keeps_halt(before, id, request) }
  }
}

pub spec fn Schedule.has_no_suspension_by(self, request: tasks.Notify) -> Bool {
  every at in 0..@size() { not @custody(at).suspensions.has(request) }
}
