// Lemmas about the turns that actions have coming by way of broadcasts.
part of schedule

// How many lines a broadcast has left to join makes no difference.
proof fn same_turns(a: [Broadcast], b: [Broadcast], seen: Int, request: tasks.Notify) {
  require a.size == b.size
  require every i in 0..a.size {
    a[i].serial == b[i].serial and a[i].claimant == b[i].claimant
  }

  claim unseen_turns(a, seen, request) == unseen_turns(b, seen, request)
}

// A broadcast is only dropped once every thread has seen it.
proof fn ended_have_no_turns(broadcasts: [Broadcast], seen: Int, request: tasks.Notify) {
  require every next in broadcasts { next.lines_to_join > 0 or next.serial <= seen }
  claim unseen_turns(
    broadcasts.filter(next => next.lines_to_join > 0 or next.claimant == :pause),
    seen,
    request,
  ) == unseen_turns(broadcasts, seen, request)
}

// A thread that sees its next broadcast has just that one fewer to come.
proof fn seeing_one(broadcasts: [Broadcast], seen: Int, index: Int, request: tasks.Notify) {
  require 0 <= index < broadcasts.size and broadcasts[index].serial > seen
  require every i in 0..index { broadcasts[i].serial <= seen }
  require every i in index + 1..broadcasts.size { broadcasts[i].serial > broadcasts[index].serial }
  claim unseen_turns(broadcasts, seen, request)
    == unseen_turns(broadcasts, broadcasts[index].serial, request)
      + Int(broadcasts[index].claimant == :action(request))
}
