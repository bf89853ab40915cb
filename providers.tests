// Providing a coordinator: for which states, more than once, and inside another.

import sim

with Safepoints, Departures = Coordinator<Machine>.new()

unique type Handle { number: Int = 0 }

Handle is State {
  fn empty() -> Handle { Handle {} }

  fn perform(edit self, number: Int) -> Handle { replace(edit self, Handle { number }) }
}

fn handles_coordinator() -> Coordinator<Handle> { Coordinator.new() }

test "a Coordinator takes states and answers that can't be copied" {
  with Safepoints, Departures = handles_coordinator() {
    run_thread("ann", Handle { number: 1 }, (edit thread) => {
      get_lane(edit thread)
      expect thread.ask_all(2)[0].answer.number == 1 and thread.state.number == 2
    })
  }
}

test "a StripedCoordinator starts afresh each time that it's provided" {
  coordinator = StripedCoordinator<Machine>.new()
  for _ in 0..2 {
    with Safepoints, Departures = coordinator {
      for number in 1..=2 {
        run_thread("ann", Machine {}, (edit thread) => {
          expect thread.id == ThreadId(number) and thread.stop_all(_ => {}).pause == number
        })
      }
    }
  }
}

// Departures has no type parameter, so here it's answered by the coordinator for Hoards.
test "a full stop is refused where another language's coordinator hides its own" {
  sim.allow_panics(1)
  with Safepoints, Departures = Coordinator<Hoard>.new() {
    expect tasks.isolated(() => add_to_all(100)) fails _
  }

  expect finite_thread("ann", 3) == 3
}

// Tries to make a request, or else to start a thread.
fn expect_refusal(request: Request?, sleeper: ThreadId) {
  expect_panic("the same coordinator", () => match request {
    some(made) => made.make(sleeper, amount: 1)
    none => _ = finite_thread("bo", 1)
  })
}

test "no call changes anything unless one coordinator provides both ports" {
  sim.allow_panics(1)
  request = if each(false, true) { each(Request.all) } else { none }
  sleeper = attach_sleeper()
  match each("hidden", "hidden by a striped one", "apart") {
    "hidden" => with Safepoints, Departures = Coordinator<Hoard>.new() {
      expect_refusal(request, sleeper)
      expect run_thread("cy", Hoard {}, (edit thread) => thread.ask_all(()).size) == 1
    }
    "hidden by a striped one" => with Safepoints, Departures = StripedCoordinator<Hoard>.new() {
      expect_refusal(request, sleeper)
    }
    else => with Departures = Coordinator<Machine>.new() { expect_refusal(request, sleeper) }
  }

  expect all_steps() == [0] and try_return(sleeper)
}

test "a thread's eviction doesn't reach another language's thread that has the same id" {
  run_thread("ann", Machine {}, (edit thread) => {
    id = thread.id
    Safepoints<Machine>.request_suspension(id, tasks.Notify.new())
    with Safepoints, Departures = Coordinator<Hoard>.new() {
      run_thread("cy", Hoard {}, _ => {
        expect tasks.limit_waits(0s, () => thread.blocking(() => {})) fails :evicted
        expect threads<Hoard>() == [Identity { id, name: "cy" }] and thread_names().is_empty()
      })
    }
  })
}

test "a debugger's calls are refused under another coordinator" {
  sim.allow_panics(1)
  expect_panic("the same coordinator", () => Outside<Machine>.debug((edit debugger) => {
    with Safepoints, Departures = Coordinator<Machine>.new() { _ = debugger.hold() }
  }))
}

// Runs guest, the first thread of the nearest coordinator, who calls `use_host`. Meanwhile another
// task asks for an action and a full stop, which may only find her state.
fn run_guest<E>(use_host: fn() fails E) {
  _ = tasks.all(
    () => run_thread("guest", Machine { steps: 2 }, (edit guest) => {
      use_host()
      for _ in 0..10 { after(1ms, () => guest.poll()) }
    }),
    () => after(1ms, () => {
      expect Outside<Machine>.ask_all(:add(0)).map(reply => reply.answer) == [2]
      _ = Outside<Machine>.stop_all(stopped => {
        expect stopped.map(thread => thread.state.steps) == [2]
      })
    }),
  )
}

fn poll_or_call(edit host: Thread<Machine>, polls: Bool) {
  if polls {
    for _ in 0..100 { after(1ms, () => host.poll()) }
  } else {
    host.blocking(() => { panic("the call was made") })
  }
}

test "a thread that polls or makes a call under a second coordinator panics" {
  sim.allow_panics(1)
  polls = each(true, false)
  sim.set_max_delay(0ms)
  expect_panic(
    "its own coordinator",
    () => with Safepoints, Departures = Coordinator<Machine>.new() {
      run_thread("host", Machine { steps: 1 }, (edit host) => {
        with Safepoints, Departures = Coordinator<Machine>.new() {
          run_guest(() => poll_or_call(edit host, polls))
        }
      })
    },
  )
}

test "a thread works as usual once a second coordinator has gone" {
  run_thread("host", Machine { steps: 1 }, (edit host) => {
    get_lane(edit host)
    with Safepoints, Departures = Coordinator<Machine>.new() {
      run_guest(() => {})
    }

    with Safepoints, Departures = StripedCoordinator<Machine>.new() {
      run_guest(() => {})
    }

    work(edit host, 3)
    expect host.ask_all(:add(0)).map(reply => reply.answer) == [4]
  })
}

type Use = poll | stretch | call | breakpoint | request(Request)

fn make_use(edit thread: Thread<Machine>, use: Use) {
  match use {
    :poll => thread.poll(cost: u32.max_value())
    :stretch => thread.unbroken((edit inner) => inner.poll(cost: u32.max_value()))
    :call => thread.blocking(() => { panic("the call was made") })
    :breakpoint => thread.breakpoint()
    :request(request) => request.make_as(edit thread, ThreadId(1))
  }
}

// No request is waiting, and so any lanes are open. With the same calls, both have the same lease.
fn use_beside_guest(edit host: Thread<Machine>, use: Use, guests_calls: Int?) {
  if guests_calls is some(calls) {
    run_thread("guest", Machine { steps: 2 }, (edit guest) => {
      call_and_poll(edit guest, 0s, calls)
      make_use(edit host, use)
    })
  } else {
    make_use(edit host, use)
  }
}

// Each provision of one StripedCoordinator is a coordinator of its own.
type Inner = plain | striped | same_striped

fn host_a_guest(inner: Inner, use: Use, hosts_calls: Int, guests_calls: Int?) {
  outer = StripedCoordinator<Machine>.new()
  with Safepoints, Departures = outer {
    run_thread("host", Machine { steps: 1 }, (edit host) => {
      call_and_poll(edit host, 0s, hosts_calls)
      if inner == :plain {
        with Safepoints, Departures = Coordinator<Machine>.new() {
          use_beside_guest(edit host, use, guests_calls)
        }
      } else {
        second = if inner == :striped { StripedCoordinator<Machine>.new() } else { outer }
        with Safepoints, Departures = second { use_beside_guest(edit host, use, guests_calls) }
      }
    })
  }
}

test "every use of a thread under another coordinator panics, whichever has been making quick calls" {
  sim.allow_panics(1)
  use = each(Use.poll, :stretch, :call, :breakpoint, :request(each(Request.all)))
  (inner, hosts_calls, guests_calls) = (each(Inner.all), each(0, 5, 300), each(none, 0, 5, 300))
  sim.set_max_delay(0ms)
  expect_panic("its own coordinator", () => host_a_guest(inner, use, hosts_calls, guests_calls))
}

// Runs a thread, which calls `in_step` at the start of a step of 1,000.
fn run_in_step<E>(name: Str, in_step: fn(edit Thread<Machine>) fails Interrupted | E) {
  _ = tasks.all(
    () => after(1ms, () => run_thread(name, Machine {}, (edit thread) => {
      thread.breakpoint()
      expect thread.countdown.is_stepped
      in_step(edit thread)
    })),
    () => Outside<Machine>.debug((edit debugger) => {
      id = debugger.wait().thread.id
      debugger.step(id, 1000)
    }),
  )
}

// Both threads have the same id, so the second coordinator could count the poll as the guest's.
test "a poll in a step panics under a second coordinator, even if its own thread is in a step" {
  sim.allow_panics(1)
  (outer, inner) = (each_coordinator<Machine>(), each_coordinator<Machine>())
  expect_panic("its own coordinator", () => with Safepoints, Departures = outer {
    run_in_step("host", (edit host) => with Safepoints, Departures = inner {
      run_in_step("guest", _ => {
        host.poll(cost: 0)
        panic("the poll went unnoticed")
      })
    })
  })
}

// Has the host run inside another language's thread until 100 ms, and then make any use that comes
// `afterward`. For a breakpoint, a debugger is attached first.
fn host_another_language(
  outer: EitherCoordinator<Machine>,
  inner: EitherCoordinator<Hoard>,
  afterward: Use?,
) {
  start = Clock.monotonic()
  with Safepoints, Departures = outer {
    _ = tasks.all(
      () => run_thread("host", Machine { steps: 1 }, (edit host) => {
        with Safepoints, Departures = inner {
          run_thread("guest", Hoard { steps: 2 }, guest => {
            while Clock.monotonic() - start < 50ms { after(1ms, () => host.poll()) }
            sleep_in_call(edit host, 50ms)
            host.breakpoint()
            expect host.state.steps == 21 and guest.state.steps == 2

            if afterward == :breakpoint {
              expect Safepoints<Machine>.attach_debugger(tasks.Notify.new())
            }

            if afterward is some(use) { make_use(edit host, use) }
          })
        }
      }),
      () => tasks.map([20ms, 70ms], time => after(time, () => add_to_all(10))),
    )
  }
}

test "under another language's coordinator, polls and calls work, and requests and hits panic" {
  (outer, inner) = (each_coordinator<Machine>(), each_coordinator<Hoard>())
  if each<Use?>(none, :request(:stop_all), :breakpoint) is some(use) {
    sim.allow_panics(1)
    expect_panic("the same coordinator", () => host_another_language(outer, inner, use))
  } else {
    host_another_language(outer, inner, none)
  }
}
