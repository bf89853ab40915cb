// Blocking calls, and the lanes that quick ones use. lanes.tests has a lane by itself.

import sim

with Safepoints, Departures = Coordinator<Machine>.new()

test "after 200 quick calls only one in 16 reads the clock, and all keep the state" {
  with Clock, Ticks = FineClock {} {
    with Safepoints, Departures = Coordinator<Machine>.new() {
      run_thread("ann", Machine {}, (edit thread) => {
        for _ in 0..10_000 {
          thread.state.steps += 1
          thread.blocking(() => {})
        }

        expect thread.state.steps == 10_000
      })
    }

    expect Ticks.count_reads() < 410 + 9800 / 16
  }
}

test "a thread whose calls have turned slow gives up its lane" {
  run_thread("ann", Machine {}, (edit thread) => {
    make_quick_calls(edit thread, 300)

    // The first goes untimed, and the second is seen to be slow.
    for _ in 0..2 {
      expect lease_holders() == [thread.id]
      _ = thread.blocking(() => tasks.sleep(10ms))
      thread.poll(cost: u32.max_value())
    }

    expect lease_holders().is_empty()
  })
}

test "no request waits for a thread that's blocked in a lane" {
  way = each("stop", "ask", "visit", "suspend")
  (_, ann) = tasks.all(
    () => after(1ms, () => {
      start = Clock.monotonic()
      match way {
        "stop" => expect add_to_all(100).slowest is none
        "ask" => expect ask_to_add(100) == [("ann", true)]
        "visit" => Outside<Machine>.visit(id_of("ann"), (edit machine) => { machine.steps += 100 })
        else => Outside<Machine>.suspend(id_of("ann"), () => {})
      }

      expect Clock.monotonic() == start
    }),
    () => sleeping_thread("ann", 1h, has_lane: true),
  )

  expect ann == if way == "suspend" { 0 } else { 100 }
}

test "a running thread that has a lane stops at its next poll or call" {
  polls = each(true, false)
  (report, ann) = tasks.all(
    () => after(1ms, () => add_to_all(100)),
    () => run_thread("ann", Machine {}, (edit thread) => {
      get_lane(edit thread)
      after(5ms, () => if polls {
        thread.poll()
      } else {
        thread.blocking(() => {})
      })

      thread.state.steps
    }),
  )

  expect ann == 100 and "{report}" == "pause 1 waited 4ms for ann, and missed its target"
}

test "there may be more quick threads than lanes" {
  (replies, steps) = tasks.all(
    () => after(1ms, () => ask_to_add(100)),
    () => tasks.map_index(lane_count + 2, _ => run_thread("ann", Machine {}, (edit thread) => {
      make_quick_calls(edit thread, 5)
      _ = thread.blocking(() => tasks.sleep(1s))
      thread.state.steps
    })),
  )

  expect replies.size == lane_count + 2 and steps.all(count => count == 100)
  expect Safepoints<Machine>.leases().is_empty()
}

test "a thread whose lane has been closed keeps no lease but its next" {
  polls = each(true, false)
  _ = tasks.all(
    () => after(1ms, () => ask_to_add(0)),
    () => run_thread("ann", Machine {}, (edit thread) => {
      get_lane(edit thread)
      after(2ms, () => if polls {
        thread.poll()
      } else {
        thread.blocking(() => {})
      })

      // This poll also yields, which ends the lease that its check-in was given.
      number = (if polls { 3 } else { 2 }) * lane_count
      expect thread.lease == number
      expect Safepoints<Machine>.leases() == [Lease { thread: thread.id, number }]
    }),
  )
}

test "a request for one thread leaves the other lanes open" {
  suspends = each(true, false)
  _ = tasks.all(
    () => after(1ms, () => {
      if suspends { suspend_for("ann", 1ms) } else { _ = steps_of("ann") }
      expect lease_holders() == [id_of("bo")]
    }),
    () => sleeping_thread("ann", 1h, has_lane: true),
    () => sleeping_thread("bo", 1h, has_lane: true),
  )
}

test "a thread that panics in a call gives up its lane, and the state in it" {
  sim.allow_panics(1)
  expect tasks.isolated(() => run_thread("ann", Machine {}, (edit thread) => {
    get_lane(edit thread)
    thread.blocking(() => { panic("a bug") })
  })) fails _

  expect Safepoints<Machine>.leases().is_empty() and Safepoints<Machine>.unpark(lane_count) is none
}

test "a striped coordinator reaches a state in a lane, and drops one whose thread panics" {
  sim.allow_panics(1)
  with Safepoints, Departures = StripedCoordinator<Machine>.new() {
    (report, ann) = tasks.all(
      () => after(1ms, () => add_to_all(100)),
      () => sleeping_thread("ann", 1h, has_lane: true),
    )
    expect ann == 100 and report.slowest is none

    expect tasks.isolated(() => run_thread("bo", Machine {}, (edit thread) => {
      get_lane(edit thread)
      expect thread.lease == 2 * lane_count
      thread.blocking(() => { panic("a bug") })
    })) fails _

    expect thread_names().is_empty() and Safepoints<Machine>.unpark(2 * lane_count) is none
  }
}

test "a thread whose state is on its way from a lane waits for it, or is evicted if it's lost" {
  is_lost = each(false, true)
  (_, outcome) = tasks.all(
    () => after(1ms, () => {
      Lease { thread, number } = Safepoints<Machine>.leases()[0]
      _ = Safepoints<Machine>.close(number) else panic("ann's state is parked")
      after(1s, () => {
        if is_lost {
          _ = Departures.detach(thread)
        } else {
          Safepoints<Machine>.deliver(thread, Machine { steps: 7 })
        }
      })
    }),
    () => "{sleeping_thread("ann", 10ms, has_lane: true)}" catch e { "{e}" },
  )

  expect outcome == if is_lost { "{Interrupted.evicted}" } else { "7" }
}

// The state is copied into the requester's heap, which stops it before it can deliver that.
test "a requester that passes its limit as it empties a lane evicts the thread"
    with Safepoints, Departures = each_coordinator<Hoard>() {
  sim.allow_panics(1)
  _ = tasks.all(
    () => after(1ms, () => {
      limits = tasks.Limits { memory: 100_000 }
      expect tasks.isolated(limits, () => Outside<Hoard>.stop_all(_ => {})) fails _
      expect threads<Hoard>().is_empty() and Outside<Hoard>.stop_all(_ => {}).slowest is none
    }),
    () => run_thread("ann", Hoard { bytes: List.filled(1_000_000, u8(0)) }, (edit thread) => {
      get_lane(edit thread)
      expect thread.blocking(() => tasks.sleep(1s)) fails :evicted
    }),
  )
}

test "a thread that yields after a call leaves its lane for the others" {
  _ = tasks.all(
    () => after(1ms, () => {
      expect lease_holders().is_empty() and thread_names() == ["ann"]
    }),
    () => run_thread("ann", Machine {}, (edit thread) => {
      get_lane(edit thread)
      thread.blocking(() => Timer.block_core(10ms))
      work(edit thread, 1)
    }),
  )
}
