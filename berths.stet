// Where the coordinator keeps the threads' states. They lie in the very list that a full stop's
// work is given, so lending them all is one move, however many there are.
part of safepoints

// A state changes hands by a swap, so a thread's berth holds a stand-in while the state is out.
//
// Work may reorder the list. So a berth is usually in its thread's position, and is checked first.
// While the list is lent, `held` has just the threads that have been born since.
type Berths<S: State> { held: List<Stopped<S>> = [], are_lent: Bool = false }

// Swaps `state` with what's in a thread's berth.
inline fn Berths.exchange(edit self, schedule: Schedule, position: Int, edit state: S) {
  @align(schedule, position)
  swap(edit @held[position].state, edit state)
}

// Like `exchange`, but swaps the thread's name as well.
inline fn Berths.exchange_named(
  edit self,
  schedule: Schedule,
  position: Int,
  edit hand: Stopped<S>,
) {
  @align(schedule, position)
  edit berth = @held[position]
  hand.id = berth.id
  swap(edit berth.name, edit hand.name)
  swap(edit berth.state, edit hand.state)
}

// Call this just before the schedule removes the thread.
fn Berths.remove(edit self, schedule: Schedule, position: Int) {
  if @are_lent {
    @held.retain(berth => berth.id != schedule.id_at(position))
  } else {
    @align(schedule, position)
    _ = @held.swap_remove(position)
  }
}

fn Berths.lend_all(edit self) -> List<Stopped<S>> {
  if @are_lent { panic("a state has one holder at a time") }

  @are_lent = true
  replace(edit @held, [])
}

// The state of a thread that was evicted meanwhile is dropped.
fn Berths.return_all(edit self, schedule: Schedule, take stopped: List<Stopped<S>>) {
  newborn = replace(edit @held, stopped)
  @held.append(newborn)
  if @held.size != schedule.size() {
    @held.retain(berth => schedule.position(berth.id) is not none)
  }

  @are_lent = false
}

inline fn Berths.align(edit self, schedule: Schedule, position: Int) {
  if @are_lent { panic("a state has one holder at a time") }
  if @held[position].id != schedule.id_at(position) { @put_in_order(schedule) }
}

fn Berths.put_in_order(edit self, schedule: Schedule) {
  for position in 0..@held.size {
    while @held[position].id != schedule.id_at(position) {
      proper = schedule.position(@held[position].id) else panic("every berth has a thread")
      @held.swap(position, proper)
    }
  }
}
