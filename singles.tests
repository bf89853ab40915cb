// Visits and suspensions.

import sim

with Safepoints, Departures = Coordinator<Machine>.new()

test "a visit changes one thread, and doesn't wait for the others" {
  (_, ann, bo, _) = tasks.all(
    () => after(1ms, () => {
      for name in ["ann", "bo"] {
        Outside<Machine>.visit(id_of(name), (edit machine) => { machine.steps += 100 })
      }

      expect thread_names() == ["ann", "bo", "cy"]
    }),
    () => finite_thread("ann", 10),
    () => sleeping_thread("bo", 1s),
    () => slow_thread("cy", 1s),
  )

  expect ann == 110 and bo == 100
}

test "a visit fails if its thread ends first, or it's given up" {
  _ = tasks.all(
    () => after(1ms, () => {
      ann = id_of("ann")
      expect tasks.limit_waits(1ms, () => Outside<Machine>.visit(ann, _ => {})) fails :canceled
      expect Outside<Machine>.visit(ann, _ => {}) fails :no_such_thread
      expect Outside<Machine>.visit(ann, _ => {}) fails :no_such_thread
    }),
    () => run_thread("ann", Machine {}, _ => after(1s, () => {})),
  )
}

test "a visit that fails gives the state back" {
  run_thread("ann", Machine { steps: 1 }, (edit thread) => {
    id = thread.id
    expect thread.visit(id, (edit machine) => {
      machine.steps += 1
      fail CallFailed {}
    }) fails CallFailed {}

    expect thread.visit(id, machine => machine.steps) == 2
  })
}

test "a suspended thread stays put while the others run, and other requests still reach it" {
  (_, ann, bo) = tasks.all(
    () => after(2ms, () => Outside<Machine>.suspend(id_of("ann"), () => {
      expect after(1h, thread_names) == ["ann"] and steps_of("ann") < 10
      expect ask_to_add(100) == [("ann", true)]
      expect add_to_all(1000).slowest is none
    })),
    () => finite_thread("ann", 10),
    () => finite_thread("bo", 10),
  )

  expect ann == 1110 and bo == 10
}

test "a thread that returns from a call stays put until the last suspension ends" {
  start = Clock.monotonic()
  _ = tasks.all(
    () => after(1ms, () => suspend_for("ann", 2s)),
    () => after(1500ms, () => suspend_for("ann", 2s)),
    () => {
      _ = sleeping_thread("ann", 1s)
      expect Clock.monotonic() - start == 3500ms
    },
  )
}

test "two threads can suspend each other at once" {
  names = ["ann", "bo"]
  steps = tasks.map_index(2, i => run_thread(names[i], Machine {}, (edit thread) => {
    other = after(1ms, () => id_of(names[1 - i]))
    thread.suspend(other, () => after(1s, () => {}))
    work(edit thread, 3)
    thread.state.steps
  }))

  expect steps == [3, 3]
}

test "a suspension fails if its thread ends first, or it's given up" {
  _ = tasks.all(
    () => after(1ms, () => {
      ann = id_of("ann")
      expect tasks.limit_waits(1ms, () => Outside<Machine>.suspend(ann, () => {})) fails :canceled
      expect Outside<Machine>.suspend(ann, () => {}) fails :no_such_thread
      expect Outside<Machine>.suspend(ann, () => {}) fails :no_such_thread
    }),
    () => run_thread("ann", Machine {}, _ => after(1s, () => {})),
  )
}

test "a suspension ends if its requester fails or panics" {
  sim.allow_panics(1)
  _ = tasks.all(
    () => after(1ms, () => {
      ann = id_of("ann")
      expect Outside<Machine>.suspend(ann, () => { fail CallFailed {} }) fails CallFailed {}
      expect tasks.isolated(() => Outside<Machine>.suspend(ann, () => { panic("a bug") })) fails _
    }),
    () => { expect finite_thread("ann", 10) == 10 },
  )
}

test "a suspension's time limit doesn't apply once the thread has stopped" {
  expect Outside<Machine>.suspend(attach_sleeper(), 1ms, () => tasks.sleep(1h)) == :woke
}
