// Reports: how long a pause or a hold waited, and for whom.
part of safepoints

// How a pause went, or the stop for a debugger's hold. The last three are parts of `time_to_stop`,
// and the rest of that is the slowest thread's.
pub data Report {
  pause: Size,     // Pauses and holds are numbered together, from 1.
  requests: Size,  // How many requests shared it.
  time_to_stop: Duration,
  missed_target: Bool,
  slowest: Identity?,  // The thread that ran longest in the pause, or none if no thread ran.
  // While no thread ran, and visits or actions kept some, even actions that they did themselves.
  time_for_requests: Duration = 0s,
  // After that, while threads that had been told to go on couldn't get their cores.
  time_for_stalled: Duration = 0s,
  // While other threads ran and the slowest didn't, which a visit or an action can bring about.
  time_for_other_threads: Duration = 0s,
}

Report is Shown {
  fn text(self) -> Text {
    var waits = List<Text>()
    for_others = @time_for_requests + @time_for_stalled + @time_for_other_threads
    if @slowest is some(slowest) {
      waits.push("{@time_to_stop - for_others} for {slowest.name}")
    }

    if @time_for_requests > 0s { waits.push("{@time_for_requests} for other requests") }
    if @time_for_other_threads > 0s { waits.push("{@time_for_other_threads} for other threads") }
    if @time_for_stalled > 0s { waits.push("{@time_for_stalled} for stalled threads") }
    if waits.is_empty() { return "pause {@pause} had no thread to wait for" }

    verdict = if @missed_target { ", and missed its target" } else { "" }
    "pause {@pause} waited {waits.join(" and then ")}{verdict}"
  }
}

// How other requests have kept a member from running, which a report doesn't charge to it.
type Delays {
  errands_left: Size = 0,  // The actions that it has been handed, and hasn't answered.
  let_go_at: MonotonicTime = MonotonicTime.distant_past(),  // Its last answer or wake.
}
