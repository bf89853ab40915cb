// The witness panics if a rule is broken, and the simulator fails a run in which a task waits
// forever.

import sim

type Steps = List<Step> where it.size <= 5
type Requests = List<Request> where it.size <= 3
type Commands = List<Command> where it.size <= 6

// Plays the scripts with each kind of coordinator.
fn race(scripts: [Script], sleepers_calls: Int = 0) {
  is_striped = each(false, true)
  simulate(only: [], () => play(scripts, sleepers_calls, is_striped))
}

fn race_sleeper_in_lane(scripts: [Script]) { race(scripts, 5) }

test "births and returns from calls race with full stops" {
  expect race([
    :thread([:block, :end_and_start_again, :poll, :block]),
    :thread([:poll, :request(:stop), :poll]),
    :outsider([:stop, :stop_alone]),
  ]) succeeds
}

test "actions race with threads that block, stop and end" {
  expect race([
    :thread([:poll, :block, :end_and_start_again, :poll]),
    :thread([:request(:ask), :poll, :request(:stop)]),
    :outsider([:ask, :ask]),
  ]) succeeds
}

test "threads suspend and visit each other at once" {
  expect race([
    :thread([:request(:suspend(1)), :poll, :request(:visit(2))]),
    :thread([:request(:suspend_and_stop(0)), :poll, :request(:suspend(2))]),
    :thread([:poll, :request(:suspend(0)), :block]),
  ]) succeeds
}

test "requests are given up while others go on" {
  expect race([
    :thread([:poll, :block, :poll, :request(:ask), :poll]),
    :impatient([:ask, :stop, :ask, :visit(0), :suspend(1)]),
    :outsider([:stop, :visit(1)]),
  ]) succeeds
}

test "requests race with threads that have lanes" {
  request = each(Request.stop, :ask, :visit(1), :suspend(1))
  expect race_sleeper_in_lane([
    :thread([:call_quickly, :poll, :poll, :block, :call_quickly]),
    :thread([:call_quickly, :request(request), :call_quickly]),
    :outsider([request, request, request]),
  ]) succeeds
}

test "requests are given up while threads that have lanes end and are born again" {
  request = each(Request.stop, :ask, :visit(1), :suspend(1))
  expect race_sleeper_in_lane([
    :thread([:call_quickly, :end_and_start_again, :call_quickly, :poll, :block]),
    :thread([:call_quickly, :block, :end_and_start_again, :call_quickly]),
    :impatient([request, request, request]),
    :outsider([:ask, :stop]),
  ]) succeeds
}

test "a thread that panics in its lane loses only its own state" {
  sim.allow_panics(1)
  request = each(Request.stop, :ask, :visit(0), :suspend(0))
  expect race([
    :doomed([:call_quickly]),
    :thread([:call_quickly, :block, :call_quickly, :poll]),
    :outsider([request, request]),
  ]) succeeds
}

test "a full stop waits for the requests that have the state of a thread which panics" {
  sim.allow_panics(1)
  expect race([
    :doomed(each([], [Step.call_quickly])),
    :outsider([each(Request.ask, :visit(1))]),
    :outsider([:stop, :stop]),
  ]) succeeds
}

test "the rules hold while a canceled thread is evicted" (
  ann: Steps,
  bo: Steps,
  cy: Requests,
  suspended: u8,
) {
  expect race_sleeper_in_lane([
    :canceled(ann),
    :thread(bo),
    :outsider([:suspend_and_linger(suspended)]),
    :outsider(cy),
  ]) succeeds
}

test "a requester that panics loses only the states that it borrowed" {
  sim.allow_panics(1)
  expect race_sleeper_in_lane([
    :clumsy(each(none, 0, 1)),
    :thread([:call_quickly, :request(:ask), :end_and_start_again, :poll, :request(:stop)]),
    :outsider([:stop, :ask, :suspend(0)]),
  ]) succeeds
}

test "the rules hold whatever everyone does" (
  ann: Steps,
  bo: Steps,
  cy: Requests,
  di: Requests,
  sleeps_in_lane: Bool,
) {
  scripts: List<Script> = [:thread(ann), :thread(bo), :outsider(cy), :impatient(di)]
  expect race(scripts, if sleeps_in_lane { 5 } else { 0 }) succeeds
}

test "holds and steps race with births, calls and other requests" {
  request = each(Request.stop, :ask, :visit(1), :suspend(1))
  expect race_sleeper_in_lane([
    :thread([:poll, :poll, :call_quickly, :poll, :end_and_start_again, :poll, :poll]),
    :outsider([request, request]),
    :debugger([:hold(false), :step(1, 1, false), :resume, :hold(false), :step(1, 2, false)]),
  ]) succeeds
}

test "hits race with each other, and with a debugger that gives up and goes away" {
  expect race_sleeper_in_lane([
    :thread([:breakpoint, :poll, :breakpoint, :poll, :breakpoint]),
    :thread([:call_quickly, :breakpoint, :poll, :poll, :breakpoint]),
    :debugger([
      :hold(true),
      :wait(false),
      :resume,
      :wait(true),
      :step(1, 2, each(false, true)),
      :resume,
      :leave_and_attach_again,
      :wait(false),
      :resume,
    ]),
  ]) succeeds
}

test "a debugger carries on while threads are evicted" {
  sim.allow_panics(1)
  expect race([
    :thread([:poll, :breakpoint, :poll, :poll]),
    each(Script.clumsy(none), :clumsy(1), :doomed([:breakpoint, :poll])),
    :debugger([:wait(false), :step(1, 1, false), :step(2, 3, false), :resume, :hold(false)]),
  ]) succeeds
}

test "the rules hold whatever a debugger does" (
  ann: Steps,
  bo: Steps,
  cy: Requests,
  commands: Commands,
  is_canceled: Bool,
) {
  expect race_sleeper_in_lane([
    :thread(ann),
    if is_canceled { :canceled(bo) } else { :thread(bo) },
    :outsider(cy),
    :debugger([Command.hold(false)] + commands),
  ]) succeeds
}

test "stretches race with requests, even those that are given up" {
  request = each(Request.stop, :ask, :visit(1), :suspend(1))
  expect race([
    :thread([:stretch, :call_quickly, :stretch, :failing_stretch, :poll]),
    :thread([:failing_stretch, :request(request), :stretch]),
    :outsider([request, request]),
    :impatient([request, request]),
  ]) succeeds
}

test "stretches race with holds, hits and steps" {
  expect race([
    :thread([:stretch, :breakpoint, :stretch, :failing_stretch, :stretch, :stretch]),
    :canceled([:stretch, :stretch]),
    :debugger([
      :hold(false),
      :step(1, 1, each(false, true)),
      :resume,
      :wait(false),
      :step(1, 2, false),
    ]),
  ]) succeeds
}
