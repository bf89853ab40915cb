// Whom a report blames, by a clock that's exact.

with Safepoints, Departures = Coordinator<Machine>.new()

// A visit's work can't wait, so this does what a visit does, and sleeps in place of its work.
fn visit_for(name: Str, time: Duration) {
  (id, request) = (id_of(name), tasks.Notify.new())
  var state = Machine.empty()
  expect borrow_for_visit(id, request, edit state) is some(:lent(_, _, _))
  pass(time)
  Safepoints<Machine>.release(id, :visit(request), edit state)
}

// After the visit, ann takes one step of a millisecond.
fn stop_during_visit(has_bo: Bool) {
  beside(
    () => _ = tasks.all(
      () => busy("ann"),
      () => if has_bo {
        run_thread("bo", Machine {}, (edit bo) => bo.unbroken(_ => pass(170ms)))
      },
    ),
    () => {
      (report, _) = tasks.all(
        () => after(70ms, () => add_to_all(0)),
        () => after(19ms, () => visit_for("ann", 300ms)),
      )

      expect report.time_for_requests == if has_bo { 150ms } else { 250ms }
      expect "{report}".contains(if has_bo { "waited 100ms for bo" } else { "waited 1ms for ann" })
    },
  )
}

test "a report doesn't blame a thread for the time that a visit kept her" {
  has_bo = each(false, true)
  with Safepoints, Departures = Coordinator<Machine>.new() { stop_during_visit(has_bo) }
  with Safepoints, Departures = StripedCoordinator<Machine>.new() { stop_during_visit(has_bo) }
}
