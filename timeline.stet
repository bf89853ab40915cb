// Divides the time of a pause among those that it waited for. Every time here is from its start.
//
// A moment belongs to the running threads if there was one. Otherwise it belongs to other requests
// until the last of those lets go, and after that to any stalled threads.

data Span { from: Duration, to: Duration }

// `runs` are the times when some thread was running, in order and apart.
pub type Timeline { runs: List<Span> = [], requests_end: Duration = 0s, stalls_end: Duration = 0s }

pub fn Timeline.new() -> Timeline { Timeline {} }

// Call this and `add_request` as each wait ends, so that `to` never goes down.
pub fn Timeline.add_run(edit self, from: Duration, to: Duration) {
  var start = from
  while @runs.last() is some(last) and last.to >= start {
    start = min(start, last.from)
    _ = @runs.pop()
  }

  @runs.push(Span { from: start, to })
}

pub fn Timeline.add_request(edit self, to: Duration) { @requests_end = to }

pub fn Timeline.add_stall(edit self, to: Duration) { @stalls_end = max(@stalls_end, to) }

pub fn Timeline.time_for_threads(self, end: Duration) -> Duration { end - @gaps(0s, end) }

pub fn Timeline.time_for_requests(self) -> Duration { @gaps(0s, @requests_end) }

// A hold ends when its last thread stalls, which may be noticed later.
pub fn Timeline.time_for_stalled(self, end: Duration) -> Duration {
  @gaps(@requests_end, min(@stalls_end, end))
}

// Returns how long no thread was running between two times.
fn Timeline.gaps(self, from: Duration, to: Duration) -> Duration {
  var time = max(to - from, 0s)
  for run in @runs { time -= max(min(run.to, to) - max(run.from, from), 0s) }
  time
}
