// Reports: how long a pause or a hold waited, and for whom. All of their sums are here.
//
// The rest of the coordinator calls the `tally_` methods as each wait ends. Those only keep time,
// and never wake anyone or change whose turn it is.
part of safepoints

// How a pause went, or the stop for a debugger's hold. Each `time_for_` is part of `time_to_stop`,
// and the rest of that is the slowest thread's.
pub data Report {
  pause: Size,     // Pauses and holds are numbered together, from 1.
  requests: Size,  // How many requests shared it.
  time_to_stop: Duration,
  missed_target: Bool,
  slowest: Identity?,  // The thread that ran longest in the pause, or none if no thread ran.
  // While no thread ran, and visits or actions kept some, even actions that they did themselves.
  time_for_requests: Duration = 0s,
  // After that, while threads that had been told to go on couldn't get their cores.
  time_for_stalled: Duration = 0s,
  // While other threads ran and the slowest didn't, which a visit or an action can bring about.
  time_for_other_threads: Duration = 0s,
}

Report is Shown {
  fn text(self) -> Text {
    var waits = List<Text>()
    for_others = @time_for_requests + @time_for_stalled + @time_for_other_threads
    if @slowest is some(slowest) {
      waits.push("{@time_to_stop - for_others} for {slowest.name}")
    }

    if @time_for_requests > 0s { waits.push("{@time_for_requests} for other requests") }
    if @time_for_other_threads > 0s { waits.push("{@time_for_other_threads} for other threads") }
    if @time_for_stalled > 0s { waits.push("{@time_for_stalled} for stalled threads") }
    if waits.is_empty() { return "pause {@pause} had no thread to wait for" }

    verdict = if @missed_target { ", and missed its target" } else { "" }
    "pause {@pause} waited {waits.join(" and then ")}{verdict}"
  }
}

// Divides the time of a pause or a hold among those that it waited for. A moment belongs to the
// running threads if there was one. Otherwise it belongs to other requests until the last of those
// lets go, and after that to any stalled threads.
//
// Its spans and ends are measured from `began`. It has a report from when the last thread stops.
type Tally {
  number: Size = 0,
  began: MonotonicTime = MonotonicTime.distant_past(),
  target: Duration = 0s,
  runs: List<Span> = [],  // When some thread was running, in order and apart.
  slowest: Identity? = none,
  longest_run: Duration = 0s,
  requests_end: Duration = 0s,
  stalls_end: Duration = 0s,
  end: Duration = 0s,
  report: Report? = none,
}

data Span { from: Duration, to: Duration }

// Why a thread had to be waited for.
type Wait = kept_by_request | stalled | running

// Adds a wait for one thread, which has lasted until `now`.
fn Tally.add_wait(edit self, wait: Wait, id: ThreadId, member: Member, now: MonotonicTime) {
  match wait {
    :kept_by_request => @add_request(now)
    :stalled => @add_stall(now)
    :running => @add_run(id, member, now)
  }
}

fn Tally.add_request(edit self, now: MonotonicTime) { @requests_end = now - @began }

fn Tally.add_stall(edit self, until: MonotonicTime) {
  @stalls_end = max(@stalls_end, until - @began)
}

fn Tally.add_run(edit self, id: ThreadId, member: Member, now: MonotonicTime) {
  went_on_at = member.stalls.went_on_at
  start = max(@began, max(member.delays.let_go_at, went_on_at))
  if went_on_at > @began {
    // A stalled thread that has gone on isn't to blame, unless it then missed the target by itself.
    if now - start <= @target { return @add_stall(now) }

    @add_stall(went_on_at)
  }

  @merge_run(start - @began, now - @began)
  if now - start < @longest_run { return }

  @slowest = Identity { id, name: member.name }
  @longest_run = now - start
}

// Runs are added as they end, so `to` never goes down.
fn Tally.merge_run(edit self, from: Duration, to: Duration) {
  var start = from
  while @runs.last() is some(last) and last.to >= start {
    start = min(start, last.from)
    _ = @runs.pop()
  }

  @runs.push(Span { from: start, to })
}

fn Tally.extend_to(edit self, time: MonotonicTime) { @end = max(@end, time - @began) }

fn Tally.write_report(edit self, requests: Size) {
  @report = Report {
    pause: @number,
    requests,
    time_to_stop: @end,
    missed_target: @end > @target,
    slowest: @slowest.take(),
    time_for_requests: @gaps(0s, @requests_end),
    // A hold ends when its last thread stalls, which may be noticed later.
    time_for_stalled: @gaps(@requests_end, min(@stalls_end, @end)),
    time_for_other_threads: @end - @gaps(0s, @end) - @longest_run,
  }
}

// Returns how long no thread was running between two times.
fn Tally.gaps(self, from: Duration, to: Duration) -> Duration {
  var time = max(to - from, 0s)
  for run in @runs { time -= max(min(run.to, to) - max(run.from, from), 0s) }
  time
}

// How other requests have kept a member from running, which a report doesn't charge to it.
type Delays {
  errands_left: Size = 0,  // The actions that it has been handed, and hasn't answered.
  let_go_at: MonotonicTime = MonotonicTime.distant_past(),  // Its last answer or wake.
}

fn Coordinator.new_tally(edit self) -> Tally {
  @pauses_begun += 1
  Tally { number: @pauses_begun, began: Clock.monotonic(), target: @options.pause_target }
}

inline fn Coordinator.is_timing_pause(self) -> Bool {
  @schedule.is_pausing and @pause.report is none
}

inline fn Coordinator.is_timing_hold(self) -> Bool { @hold.is_on and @hold.tally.report is none }

// A pause and a hold may both be waiting for the thread.
fn Coordinator.tally_wait(edit self, position: Int, wait: Wait, now: MonotonicTime) {
  id = @schedule.id_at(position)
  if @is_timing_pause() { @pause.add_wait(wait, id, @members[position], now) }
  if @is_timing_hold() { @hold.tally.add_wait(wait, id, @members[position], now) }
}

// Call this just before a running thread gives up its state, begins its errands, is passed over or
// is removed.
fn Coordinator.tally_turn(edit self, position: Int) {
  if not @is_timing_pause() and not @is_timing_hold() { return }

  @tally_wait(position, @members[position].wait_in_turn(), Clock.monotonic())
}

// A thread that counts as running may not be.
fn Member.wait_in_turn(self) -> Wait {
  if @delays.errands_left > 0 { return :kept_by_request }
  if @stalls.woken_at is not none { :stalled } else { :running }
}

// Call this when another request has kept a thread until now, and the thread may go on.
fn Coordinator.tally_let_go(edit self, position: Int, now: MonotonicTime) {
  @members[position].delays.let_go_at = now
  @tally_wait(position, :kept_by_request, now)
}

// Call this when the pause begins, and whenever it has one state fewer to wait for. Since it waits
// for states, it was waiting for a request if one was that state's `last_holder`.
fn Coordinator.tally_paused(edit self, last_holder: Holder?) {
  was_kept = last_holder is some(:visit(_) | :action(_))
  if not @is_timing_pause() or not (was_kept or @schedule.is_stopped()) { return }

  now = Clock.monotonic()
  if was_kept { @pause.add_request(now) }
  @pause.extend_to(now)
}

// Call this just before the hold stops waiting for a thread. Since it borrows no state, it was only
// waiting for a request if the thread was resumed, and has been behind one ever since.
fn Coordinator.tally_held(edit self, position: Int) {
  now = Clock.monotonic()
  member = @members[position]
  if member.readiness.is_resumed and member.stalls.woken_at is none { @hold.tally.add_request(now) }

  // A thread stops when it stalls, however much later it's passed over.
  @hold.tally.extend_to(min(now, @stall_times.get(@schedule.id_at(position)) else now))
}
