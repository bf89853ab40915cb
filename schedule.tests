const ann = ThreadId(1)
const bo = ThreadId(2)

fn running(ids: [ThreadId]) -> Schedule {
  var schedule = Schedule.new()
  for id in ids { schedule.add(id) }
  schedule
}

test "a pause waits for a running thread, but not for a blocked one" {
  var schedule = running([ann, bo])
  expect schedule.leave(bo, :thread) is none
  schedule.begin_pause()
  expect schedule.holder(bo) == :pause and not schedule.is_stopped()
  expect schedule.leave(ann, :thread) == :pause and schedule.is_stopped()
}

test "a thread that's born or returns during a pause waits for its end" {
  var schedule = running([ann])
  _ = schedule.leave(ann, :thread)
  schedule.begin_pause()
  schedule.add(bo)
  expect schedule.join_line(ann, :thread) is none and schedule.is_stopped()
  expect schedule.end_pause() == [ann, bo].map(thread => Handover { thread, to: :thread })
}

test "a thread that was waiting runs between two pauses" {
  var schedule = running([])
  schedule.begin_pause()
  schedule.add(ann)
  _ = schedule.end_pause()
  schedule.begin_pause()
  expect schedule.holder(ann) == :thread and not schedule.is_stopped()
}

test "a pause stops waiting for a thread that has ended" {
  var schedule = running([ann])
  schedule.begin_pause()
  schedule.remove(ann)
  expect schedule.is_stopped()
}

test "a pause that's given up leaves a running thread alone" {
  var schedule = running([ann])
  schedule.begin_pause()
  expect schedule.end_pause().is_empty()
  expect schedule.holder(ann) == :thread and schedule.leave(ann, :thread) is none
}
