const ann = tasks.Notify.new()
const bo = tasks.Notify.new()

fn lane_of(wake_key: tasks.Notify) -> Lane<Text> {
  var lane = Lane<Text>.new()
  lane.occupy(wake_key)
  lane
}

test "a lane is only open to its occupant, whatever lease another thread has" {
  var lane = if each(false, true) { lane_of(ann) } else { Lane<Text>.new() }
  expect not lane.is_open(64, bo) and lane.park(64, bo, "b") == "b" and lane.close(64) is none
}

test "a lane gives a state back once, to its thread or to whoever closes it" {
  var lane = lane_of(ann)
  expect lane.park(64, ann, "a") is none and lane.unpark(64) == "a" and lane.unpark(64) is none
  expect lane.park(64, ann, "b") is none and lane.close(64) == "b" and lane.unpark(64) is none
  expect not lane.is_open(64, ann) and lane.park(64, ann, "c") == "c"
}

test "a close that comes late leaves the next lease alone" {
  var lane = lane_of(ann)
  expect lane.park(128, ann, "a") is none and lane.close(64) is none
  expect lane.is_open(128, ann) and lane.unpark(128) == "a"
}

test "a lane's next lease can't park until the last one's state has gone" {
  var lane = lane_of(ann)
  expect lane.park(64, ann, "a") is none and lane.park(128, ann, "b") == "b"
  expect lane.close(64) == "a" and lane.park(128, ann, "b") is none
}

test "no lane is leased twice, and each lease's number is higher than all before" (ends: [u8]) {
  var leases = Leases.new(), last = 0
  for id in 0..lane_count + ends.size {
    if ends.get(id - lane_count) is some(ended) { leases.end(ThreadId(Int(ended))) }

    has_room = leases.current.size < lane_count
    number = leases.grant(ThreadId(id))
    expect (number is not none) == has_room and leases.of_thread(ThreadId(id)) == number
    expect Set.of(leases.current.map(lease => lease.number % lane_count)).size
      == leases.current.size
    if number is some(new) { expect new > replace(edit last, new) }
  }
}

test "calls count as quick after a few in a row, until one that's timed is slow" {
  var pace = CallPace.new()
  for calls in 0..streak_for_trust {
    expect pace.must_time and pace.is_quick() == (calls >= streak_for_lane)
    pace.record(1us)
  }

  expect pace.is_quick() and not pace.must_time
  pace.time_next()
  expect pace.is_quick() and pace.must_time
  pace.record(1ms)
  expect pace.must_time and not pace.is_quick()
}
