// Actions: who does them, and what happens when they're given up.

import sim

with Safepoints, Departures = Coordinator<Machine>.new()

test "a running thread does an action itself, and the requester does a sleeper's" {
  (replies, ann, bo) = tasks.all(
    () => after(1ms, () => {
      replies = ask_to_add(100)
      expect thread_names().has("bo")
      replies
    }),
    () => run_thread("ann", Machine {}, (edit thread) => {
      after(5ms, () => work(edit thread, 10))
      thread.state.steps
    }),
    () => sleeping_thread("bo", 1h),
  )

  expect replies == [("ann", false), ("bo", true)] and ann == 110 and bo == 100
}

test "an action with no targets returns at once" { expect ask_to_add(1).is_empty() }

test "a thread can ask everyone, itself included" {
  run_thread("ann", Machine { steps: 1 }, (edit thread) => {
    expect thread.ask_all(:add(2)).map(reply => reply.answer) == [3] and thread.state.steps == 3
  })
}

test "an action is done once if its target ends, fails or blocks before it polls" {
  way = each("ends", "fails", "blocks")
  (replies, _) = tasks.all(
    () => after(1ms, () => Outside<Machine>.ask_all(:add(100))),
    () => run_thread("ann", Machine {}, (edit thread) => after(2ms, () => {
      if way == "fails" { fail CallFailed {} }
      if way == "blocks" {
        _ = thread.blocking(() => tasks.sleep(1h))
        work(edit thread, 1)
        expect thread.state.steps == 101
      }
    })) catch CallFailed(_) {},
  )

  expect replies.map(reply => (reply.answer, reply.on_behalf)) == [(100, way == "blocks")]
}

test "an action doesn't hold up the quick for the slow, or reach a thread that's born later" {
  (replies, _, _, cy) = tasks.all(
    () => after(1ms, () => ask_to_add(100)),
    () => slow_thread("ann", 1s),
    () => {
      start = Clock.monotonic()
      expect finite_thread("bo", 10) == 110 and Clock.monotonic() - start < 100ms
    },
    () => after(2ms, () => finite_thread("cy", 10)),
  )

  expect replies.map(((name, _)) => name) == ["ann", "bo"] and cy == 10
}

// The first action's requester may be slow or canceled, so the second can't count on it for a wake.
test "an action that waits behind another is woken by whatever ends that one's broadcast" {
  way = each("return", "check-in", "eviction", "end of suspension", "sweep", "withdrawal")
  id = attach_sleeper()
  (first, second, suspension) = (tasks.Notify.new(), tasks.Notify.new(), tasks.Notify.new())
  var hand = empty_hand<Machine>()
  if way == "check-in" { expect try_return(id) }
  Safepoints<Machine>.request_suspension(id, suspension)
  _ = Safepoints<Machine>.request_action(first, :add(1))

  // Only the second action's sweep can find this one.
  newer = attach_sleeper()
  _ = Safepoints<Machine>.request_action(second, :add(1))
  expect Safepoints<Machine>.advance_action(second, edit hand) is none

  expect wakes(second, () => match way {
    "return" => _ = try_return(id)
    "check-in" => _ = Safepoints<Machine>.check_in(id, false)
    "eviction" => _ = Departures.detach(id)
    "end of suspension" => Departures.end_suspension(id, suspension)
    "sweep" => _ = Safepoints<Machine>.advance_action(first, edit hand)
    else => _ = Safepoints<Machine>.cancel_action(first)
  })

  expect Safepoints<Machine>.advance_action(second, edit hand) is some(:sleeper)
    and hand.id == newer
}

test "an action that waits behind a pause is woken by its end" {
  _ = attach_sleeper()
  (stop, ask) = (tasks.Notify.new(), tasks.Notify.new())
  var hand = empty_hand<Machine>()
  request_stop(stop)
  _ = Safepoints<Machine>.request_action(ask, :add(1))
  expect Safepoints<Machine>.advance_action(ask, edit hand) is none

  expect wakes(ask, () => Departures.end_stop(stop))
  expect Safepoints<Machine>.advance_action(ask, edit hand) is some(:sleeper)
}

test "an action that's given up names the threads that will never do it" {
  (_, ann, bo) = tasks.all(
    () => after(1ms, () => {
      expect tasks.limit_waits(10ms, () => ask_to_add(100)) fails AskCanceled { skipped }
        and names_of(skipped) == "ann"
    }),
    () => run_thread("ann", Machine {}, (edit thread) => {
      after(1s, () => work(edit thread, 1))
      thread.state.steps
    }),
    () => sleeping_thread("bo", 1h),
  )

  expect ann == 1 and bo == 100
}

type Limit = timeout | deadline | cancel

// Has each thread add 1 slowly, and returns the skipped if that's given up.
fn ask_within(limit: Limit, time: Duration) -> List<Identity>? {
  _ = match limit {
    :timeout => Outside<Machine>.ask_all(:add_slowly, time)
    :deadline => tasks.limit_waits(time, () => Outside<Machine>.ask_all(:add_slowly))
    :cancel => tasks.cancel_when(() => Outside<Machine>.ask_all(:add_slowly), () => pass(time))
  } catch e {
    return e.skipped
  }

  none
}

// Each thread has done the action once, unless it was skipped, and none has been lost.
fn expect_done_unless(skipped: [Identity], count: Int) {
  ids = Set.of(skipped.map(thread => thread.id))
  replies = Outside<Machine>.ask_all(:add(0))
  expect ids.size == skipped.size and replies.size == count
  expect replies.all(reply => reply.answer == Int(not ids.has(reply.thread.id)))
}

test "an action for 10,000 sleepers is given up when its time runs out"
    with Safepoints, Departures = each_coordinator<Machine>() {
  limit = each(Limit.all)
  sim.set_max_delay(0ms)
  for _ in 0..10_000 { _ = attach_sleeper() }
  _ = Outside<Machine>.stop_all((edit stopped) => {
    for edit thread in stopped { thread.state.left = 1 }
  })

  start = Clock.monotonic()
  skipped = ask_within(limit, 10ms) else []
  expect Clock.monotonic() - start <= 12ms and skipped.size >= 9900
  expect_done_unless(skipped, 10_000)
}

type Millis = Int where 0 <= it <= 4

// A sleeper's action takes some milliseconds. A running thread polls after some.
type Target = asleep(Millis) | in_lane(Millis) | running(Millis)

type Targets = List<Target> where it.size <= 12

fn Target.cost(self) -> Int {
  match self {
    :asleep(millis) | :in_lane(millis) => millis
    :running(_) => 0
  }
}

fn Target.live(self) {
  run_thread("ann", Machine { left: @cost() }, (edit thread) => {
    if self is :in_lane(_) { get_lane(edit thread) }
    if self is :running(millis) {
      after(3ms * millis, () => thread.poll(cost: u32.max_value()))
    }

    thread.blocking(() => pass(1h))
  })
}

test "an action ends within a millisecond and one action of its limit, and names just the skipped" (
  targets: Targets,
  limit: Limit,
  millis: Millis,
) {
  beside(
    () => tasks.each_index(targets.size, i => targets[i].live()),
    () => {
      start = after(1ms, () => Clock.monotonic())
      skipped = ask_within(limit, 2ms * millis) else []
      longest = targets.map(target => target.cost()).max() else 0
      expect Clock.monotonic() - start <= 1ms * (2 * millis + 1 + longest)
      expect skipped.is_empty() or Clock.monotonic() - start >= 2ms * millis
      expect_done_unless(skipped, targets.size)
    },
  )
}

// The action `add_slowly` takes `millis` for each of them.
fn attach_slow_sleepers(count: Int, millis: Int) {
  for _ in 0..count {
    Outside<Machine>.visit(attach_sleeper(), (edit machine) => { machine.left = millis })
  }
}

test "a requester has no state in hand while its core's other tasks have a turn" {
  attach_slow_sleepers(5, 1)
  var lent = List<Size>()
  tasks.cancel_when(
    () => while tasks.sleep(0s) is :woke { lent.push(Safepoints<Machine>.lent) },
    () => { expect ask_within(:timeout, 1s) is none },
  )

  expect lent.size >= 5 and lent.all(count => count == 0)
}

test "a cancel that comes due during one slow action is heard before the next" {
  attach_slow_sleepers(2, 4)
  skipped = after(1ms, () => ask_within(:cancel, 2ms)) else []
  expect skipped.size == 1
  expect_done_unless(skipped, 2)
}

test "an action that outlasts its timeout succeeds if it's the last, and else skips the rest"
    with Safepoints, Departures = each_coordinator<Machine>() {
  sim.set_max_delay(0ms)
  sleepers = each(1, 2)
  attach_slow_sleepers(sleepers, 20)

  start = Clock.monotonic()
  if sleepers == 1 {
    expect Outside<Machine>.ask_all(:add_slowly, 5ms).size == 1
  } else {
    expect Outside<Machine>.ask_all(:add_slowly, 5ms) fails e and e.skipped.size == 1
  }

  expect Clock.monotonic() - start == 20ms
}
