import ./plain_schedule { PlainSchedule }

// These are positions, which stay as they are until a thread is removed.
const ann = 0
const bo = 1

fn running(threads: Int) -> Schedule {
  var schedule = Schedule.new()
  for position in 0..threads { schedule.add(ThreadId(position)) }
  schedule
}

test "a pause waits for a running thread, but not for a blocked one" {
  var schedule = running(2)
  expect schedule.leave(bo, :thread) is none
  schedule.begin_pause()
  expect schedule.holder(bo) == :pause and not schedule.is_stopped()
  expect schedule.leave(ann, :thread) == :pause and schedule.is_stopped()
}

test "a thread that's born or returns during a pause waits for its end" {
  var schedule = running(1)
  _ = schedule.leave(ann, :thread)
  schedule.begin_pause()
  schedule.add(ThreadId(bo))
  expect schedule.join_line(ann, :thread) is none and schedule.is_stopped()
  expect schedule.end_pause() == [bo, ann].map(position => Handover { position, to: :thread })
}

test "a thread that was waiting runs between two pauses" {
  var schedule = running(0)
  schedule.begin_pause()
  schedule.add(ThreadId(ann))
  _ = schedule.end_pause()
  schedule.begin_pause()
  expect schedule.holder(ann) == :thread and not schedule.is_stopped()
}

test "a pause stops waiting for a thread that has ended" {
  var schedule = running(1)
  schedule.begin_pause()
  schedule.remove(ann)
  expect schedule.is_stopped()
}

test "a pause that's given up leaves a running thread alone" {
  var schedule = running(1)
  schedule.begin_pause()
  expect schedule.end_pause().is_empty()
  expect schedule.holder(ann) == :thread and schedule.leave(ann, :thread) is none
}

// A move picks one of the threads that there are at the time, and perhaps one of its claimants.
type Move =
  | add
  | remove
  | ask
  | catch_up(u8)
  | return_from_call
  | visit
  | leave(u8)
  | suspend
  | end_suspension
  | begin_or_end_pause

// The schedule beside its plain version.
type Pair { fast: Schedule = Schedule.new(), plain: PlainSchedule = PlainSchedule.new() }

fn Pair.join_line(edit self, position: Int, claimant: Holder) {
  _ = @fast.join_line(position, claimant)
  _ = @plain.join_line(@fast.id_at(position), claimant)
}

fn Pair.play(edit self, move: Move, new_id: ThreadId, pick: u8) {
  request = tasks.Notify.new()
  match move {
    :add => {
      @fast.add(new_id)
      @plain.add(new_id)
    }
    :ask => {
      @fast.request_action(request)
      for id in @plain.threads.keys() { _ = @plain.join_line(id, :action(request)) }
    }
    :begin_or_end_pause => if @plain.is_pausing {
      handovers = @fast.end_pause()
      expected = @plain.end_pause()
      actual = handovers.map(handover => (@fast.id_at(handover.position), handover.to))
      expect actual.all(handover => expected.has(handover))
      expect expected.all(handover => actual.has(handover) or handover.1 is :action(_))
    } else {
      @fast.begin_pause()
      @plain.begin_pause()
    }
    else => if @fast.size() > 0 { @play_on(Int(pick) % @fast.size(), move, request) }
  }
}

fn Pair.play_on(edit self, position: Int, move: Move, request: tasks.Notify) {
  id = @fast.id_at(position)
  custody = copy @plain.threads[id]
  claimants = [custody.holder].filter_map(holder => holder) + custody.line
  match move {
    :remove => {
      @fast.remove(position)
      @plain.remove(id)
    }
    :catch_up(n) => _ = @fast.catch_up(position, claimants.get(Int(n) % 4))
    :return_from_call => if not custody.has(:thread) { @join_line(position, :thread) }
    :visit => @join_line(position, :visit(request))
    :leave(n) => if claimants.get(Int(n) % 2) is some(claimant) and claimant != :pause {
      if claimant is :action(_) { _ = @fast.catch_up(position, claimant) }
      next = @fast.leave(position, claimant)
      expected = @plain.leave(id, claimant)
      expect next == expected or (next is none and expected is some(:action(_)))
    }
    :suspend => {
      @fast.suspend(position, request)
      @plain.suspend(id, request)
    }
    :end_suspension => if custody.suspensions.first() is some(first) {
      _ = @fast.end_suspension(position, first)
      _ = @plain.end_suspension(id, first)
    }
    :add | :ask | :begin_or_end_pause => {}
  }
}

test "the schedule agrees with its plain version" (moves: List<(Move, u8)>) {
  var pair = Pair {}
  for id in 1..=2 { pair.play(:add, ThreadId(-id), 0) }
  for index, (move, pick) in moves {
    pair.play(move, ThreadId(index), pick)
    expect pair.fast.is_stopped() == pair.plain.is_stopped()
    expect pair.fast.size() == pair.plain.threads.size

    var caught_up = copy pair.fast
    for position in 0..pair.fast.size() {
      custody = pair.plain.threads[pair.fast.id_at(position)]
      expect pair.fast.holder(position) == custody.holder
      _ = caught_up.catch_up(position)
      expect caught_up.custody(position).line == custody.line
    }
  }
}
