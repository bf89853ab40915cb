// A thread's life, from its birth to its end.

import sim

with Safepoints, Departures = Coordinator<Machine>.new()

test "a thread keeps its state through polls and blocking calls" {
  steps = run_thread("ann", Machine { steps: 10 }, (edit thread) => {
    work(edit thread, 3)
    expect thread.blocking(() => "a line") == "a line"
    expect thread.blocking(() => { fail CallFailed {} }) fails CallFailed {}
    thread.state.steps
  })

  expect steps == 13
}

test "a thread is listed until it ends or fails, and its id isn't used again" {
  first = run_thread("ann", Machine {}, (edit thread) => {
    expect threads<Machine>() == [Identity { id: thread.id, name: "ann" }]
    thread.id
  })

  expect run_thread("bo", Machine {}, (edit thread) => {
    expect thread.id != first and thread_names() == ["bo"]
    fail CallFailed {}
  }) fails CallFailed {}

  expect thread_names().is_empty()
}

test "a thread that panics is no longer listed" {
  sim.allow_panics(1)
  expect tasks.isolated(() => run_thread("ann", Machine {}, _ => { panic("a bug") })) fails _
  expect thread_names().is_empty()
}
