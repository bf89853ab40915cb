// Evictions, and cleaning up after threads and requesters that panic.

import sim

with Safepoints, Departures = Coordinator<Machine>.new()

test "a canceled thread stays stopped, and is evicted if that goes on for 5 s" {
  delay = each(1s, 6s)
  (_, _, outcome) = tasks.all(
    () => after(1ms, () => add_to_all(0)),
    () => slow_thread("ann", delay),
    () => tasks.limit_waits(10ms, () => "{finite_thread("bo", 100)}" catch e { "{e}" }),
  )

  expect outcome == "{if delay == 1s { Interrupted.canceled } else { Interrupted.evicted }}"
}

test "a thread that's evicted after a cancel is no longer listed, even while it unwinds" {
  _ = tasks.all(
    () => after(1ms, () => Outside<Machine>.suspend(id_of("ann"), () => after(1h, () => {}))),
    () => run_thread("ann", Machine {}, (edit thread) => {
      expect tasks.limit_waits(10ms, () => work(edit thread, 100)) fails :evicted
      expect thread_names().is_empty()
    }),
  )
}

test "a panic in a pause evicts the threads whose states it lost, and ends the pause" {
  sim.allow_panics(1)
  _ = tasks.all(
    () => after(2ms, () => {
      expect tasks.isolated(() => Outside<Machine>.stop_all(_ => { panic("a bug") })) fails _
      expect thread_names().is_empty() and finite_thread("bo", 3) == 3
    }),
    () => run_thread("ann", Machine {}, (edit thread) => {
      expect work(edit thread, 10) fails :evicted
      expect thread.poll() fails :evicted
      expect thread.blocking(() => { panic("an evicted thread made its call") }) fails :evicted
    }),
  )
}

test "an action stops waiting for a thread that panics" {
  sim.allow_panics(1)
  _ = tasks.all(
    () => after(1ms, () => { expect Outside<Machine>.ask_all(:crash).is_empty() }),
    () => { expect tasks.isolated(() => slow_thread("ann", 5ms)) fails _ },
  )
}

test "an action that panics on a sleeper's behalf evicts only that sleeper" {
  sim.allow_panics(1)
  _ = tasks.all(
    () => after(1ms, () => {
      expect tasks.isolated(() => Outside<Machine>.ask_all(:crash)) fails _
      expect thread_names() == ["bo"]
    }),
    () => { expect sleeping_thread("ann", 1s) fails :evicted },
    () => slow_thread("bo", 1s),
  )
}

test "a visit that panics evicts its thread" {
  sim.allow_panics(1)
  _ = tasks.all(
    () => after(1ms, () => {
      expect tasks.isolated(() => Outside<Machine>.visit(id_of("ann"), _ => {
        panic("a bug")
      })) fails _
    }),
    () => { expect finite_thread("ann", 10) fails :evicted },
  )
}

test "a thread that's evicted from its lane makes no more calls"
    with Safepoints, Departures = each_coordinator<Machine>() {
  sim.allow_panics(1)
  _ = tasks.all(
    () => after(50ms, () => {
      expect_panic("a bug", () => Outside<Machine>.visit(id_of("ann"), _ => { panic("a bug") }))
    }),
    () => run_thread("ann", Machine {}, (edit ann) => {
      make_quick_calls(edit ann, 1000)
      expect sleep_in_call(edit ann, 100ms) fails :evicted
      expect ann.blocking(() => { panic("an evicted thread made its call") }) fails :evicted
    }),
  )
}

test "a state that comes back for an evicted thread is dropped" {
  id = attach_sleeper()
  request = tasks.Notify.new()
  var hand = empty_hand<Machine>()
  if each(true, false) {
    expect try_visit(id, request)
    _ = Departures.detach(id)
    release(id, :visit(request))
  } else {
    expect Safepoints<Machine>.request_action(request, :add(1)) == 1
    expect Safepoints<Machine>.advance_action(request, edit hand) is some(:sleeper)
    _ = Departures.detach(id)
    expect Safepoints<Machine>.advance_action(request, edit hand) == :done([])
  }

  expect add_to_all(0).slowest is none and thread_names().is_empty()
  expect Safepoints<Machine>.halt(id) == :gone
}

test "a full stop waits for an action whose sleeper has panicked meanwhile" {
  id = attach_sleeper()
  (ask, stop) = (tasks.Notify.new(), tasks.Notify.new())
  var hand = empty_hand<Machine>()
  _ = Safepoints<Machine>.request_action(ask, :add(1))
  expect Safepoints<Machine>.advance_action(ask, edit hand) is some(:sleeper)

  request_stop(stop)
  _ = Departures.detach(id)
  expect Safepoints<Machine>.borrow_all(stop) is none and thread_names().is_empty()

  expect wakes(stop, () => _ = Safepoints<Machine>.advance_action(ask, edit hand))
  expect Safepoints<Machine>.borrow_all(stop) is some([])
}

test "a sleeper that's evicted while its action is being done still has its reply" {
  ids = List.filled_by(2, _ => attach_sleeper())
  expect Outside<Machine>.ask_all(:evict(ids[1])).map(reply => reply.thread.id) == ids.reversed()
  expect threads<Machine>().map(thread => thread.id) == [ids[0]]
}

test "a state that's delivered for an evicted thread is dropped" {
  id = attach_sleeper()
  _ = Departures.detach(id)
  Safepoints<Machine>.deliver(id, Machine {})
  expect add_to_all(0).slowest is none and thread_names().is_empty()
}

test "an action whose requester panics is taken out of every other line" {
  ids = List.filled_by(3, _ => attach_sleeper())
  request = tasks.Notify.new()
  var hand = empty_hand<Machine>()
  expect try_return(ids[2]) and Safepoints<Machine>.request_action(request, :add(1)) == 3
  expect Safepoints<Machine>.advance_action(request, edit hand) is some(:sleeper)
    and hand.id == ids[1]

  Departures.end_ask(request)
  expect threads<Machine>().size == 2 and try_return(ids[0])
  expect Safepoints<Machine>.check_in(ids[2], false).errands.is_empty()
}

test "a thread that's born during work that panics keeps its state" {
  _ = attach_sleeper()
  request = tasks.Notify.new()
  request_stop(request)
  expect Safepoints<Machine>.borrow_all(request) is not none

  var state = Machine { steps: 7 }
  id = Safepoints<Machine>.attach("bo", edit state, Machine.empty()).id
  Departures.end_stop(request)
  expect Safepoints<Machine>.collect(id, edit state, false) is some(:granted(_, _, _))
  expect state.steps == 7 and thread_names() == ["bo"]
}
