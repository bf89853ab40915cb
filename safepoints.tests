import sim

// An interpreter whose only instruction adds one to `steps`.
data Machine { steps: Int = 0 }

Machine is State {
  fn empty() -> Machine { Machine { steps: -1 } }
}

data CallFailed {}

with Safepoints, Departures = Coordinator<Machine>.new()

fn thread_names() -> List<Text> { threads<Machine>().map(thread => thread.name).sorted() }

// Takes steps of a millisecond each, in which the thread counts as running.
fn work(edit thread: Thread<Machine>, steps: Int) {
  for _ in 0..steps {
    _ = tasks.sleep(1ms)
    thread.state.steps += 1
    thread.poll(cost: u32.max_value())
  }
}

test "a thread keeps its state through polls and blocking calls" {
  steps = run_thread("ann", Machine { steps: 10 }, (edit thread) => {
    work(edit thread, 3)
    expect thread.blocking(() => "a line") == "a line"
    expect thread.blocking(() => { fail CallFailed {} }) fails CallFailed {}
    thread.state.steps
  })

  expect steps == 13
}

test "a thread is listed until it ends or fails, and its id isn't used again" {
  first = run_thread("ann", Machine {}, (edit thread) => {
    expect threads<Machine>() == [Identity { id: thread.id, name: "ann" }]
    thread.id
  })

  expect run_thread("bo", Machine {}, (edit thread) => {
    expect thread.id != first and thread_names() == ["bo"]
    fail CallFailed {}
  }) fails CallFailed {}

  expect thread_names().is_empty()
}

test "a thread that panics is no longer listed" {
  sim.allow_panics(1)
  expect tasks.isolated(() => run_thread("ann", Machine {}, _ => { panic("a bug") })) fails _
  expect thread_names().is_empty()
}

test "a poll reports a cancel, and leaves the thread its state" {
  run_thread("ann", Machine {}, (edit thread) => {
    expect tasks.limit_waits(20ms, () => work(edit thread, 1000)) fails :canceled
    expect 0 < thread.state.steps < 1000
  })
}

test "most polls don't even read the clock" {
  run_thread("ann", Machine {}, (edit thread) => {
    for _ in 0..100_000 { thread.poll() }
  })

  expect Clock.monotonic.calls.size < 40
}
