// A thread that polls at a chosen pace, by a clock that only shows whole microseconds.
type Pacer { countdown: Countdown, nanos: Int = 0 }

const origin = MonotonicTime.distant_past()

fn Pacer.new(options: Options = Options {}) -> Pacer {
  Pacer { countdown: Countdown.new(options, origin) }
}

fn Pacer.now(self) -> MonotonicTime { origin + (@nanos / 1000) * 1us }

// Polls until the next check-in, and returns how many nanoseconds that took.
fn Pacer.run(edit self, nanos_per_poll: Int, cost: u32 = 1) -> Int {
  start = @nanos
  @nanos += nanos_per_poll
  while not @countdown.tick(cost) { @nanos += nanos_per_poll }
  @countdown.restart(@now())
  @nanos - start
}

test "a steady thread never misses the target, and settles near a quarter of it" {
  pace = each(20, 333, 7000, 120_000)
  var pacer = Pacer.new()
  gaps = List.filled_by(30, _ => pacer.run(pace))
  expect gaps.all(gap => gap <= 252_000)
  expect gaps[20..].all(gap => gap >= 240_000)
}

test "very fast polls stop at the longest countdown" {
  var pacer = Pacer.new(Options { max_countdown: 100 })
  expect List.filled_by(9, _ => pacer.run(1)) == [1, 2, 4, 8, 16, 32, 64, 100, 100]
}

test "polls that are slower than the target all check in" {
  var pacer = Pacer.new()
  for _ in 0..5 { expect pacer.run(3_000_000) == 3_000_000 }
}

test "a thread that slows down overshoots only once" {
  var pacer = Pacer.new()
  for _ in 0..20 { _ = pacer.run(100) }
  expect pacer.run(10_000) > 1_000_000
  expect pacer.run(10_000) == 250_000
}

test "a slow step that gives its cost doesn't overshoot" {
  var pacer = Pacer.new()
  for _ in 0..20 { _ = pacer.run(100) }
  for _ in 0..5 { expect 250_000 <= pacer.run(10_000, cost: 100) <= 260_000 }
}

test "time in a blocking call doesn't shorten the countdown" {
  var pacer = Pacer.new()
  for _ in 0..20 { _ = pacer.run(1000) }
  pacer.nanos += 5_000_000_000
  pacer.countdown.leave_out(5s)
  expect List.filled_by(2, _ => pacer.run(1000)) == [250_000, 250_000]
}

test "a countdown that's cut short ends at the next poll, and keeps its length" {
  var pacer = Pacer.new()
  for _ in 0..20 { _ = pacer.run(1000) }
  pacer.countdown.cut_short(:late)
  expect List.filled_by(2, _ => pacer.run(1000)) == [1000, 250_000]
}

// Like `run`, but extends the countdown whenever it can, as a thread does.
fn Pacer.run_extended(edit self, nanos_per_poll: Int) -> Int {
  start = @nanos
  @nanos += nanos_per_poll
  while not @countdown.tick(1) or @countdown.extend(@now()) { @nanos += nanos_per_poll }
  @countdown.restart(@now())
  @nanos - start
}

test "an extended countdown skips the early check-ins, and still never misses the target" {
  pace = each(20, 333, 7000, 120_000)
  var pacer = Pacer.new()
  gaps = List.filled_by(10, _ => pacer.run_extended(pace))
  expect gaps.all(gap => 120_000 <= gap <= 252_000)
}

test "a countdown isn't extended past the longest, or once it has been cut short" {
  var pacer = Pacer.new(Options { max_countdown: 100 })
  expect List.filled_by(3, _ => pacer.run_extended(1)) == [64, 100, 100]

  pacer = Pacer.new()
  pacer.countdown.cut_short(:late)
  expect pacer.run_extended(1) == 1
}

test "the largest options and cost don't overflow" {
  var pacer = Pacer.new(Options { pause_target: forever, max_countdown: 1 << 32 })
  for _ in 0..40 { _ = pacer.run(1000, cost: u32.max_value()) }
  expect pacer.countdown.length == 1 << 32
}

test "a stepped countdown stops at every poll, and still runs out at the usual pace" {
  var pacer = Pacer.new(Options { max_countdown: 100 })
  for _ in 0..9 { _ = pacer.run(1) }

  pacer.countdown.set_stepped(true)
  lengths = List.filled_by(9, _ => {
    var polls = 0
    while not pacer.countdown.has_run_out() {
      expect pacer.countdown.tick(0) and pacer.countdown.tick(1)
      polls += 1
    }

    pacer.countdown.restart(origin)
    polls
  })

  expect lengths == [1, 2, 4, 8, 16, 32, 64, 100, 100]
  pacer.countdown.set_stepped(false)
  expect List.filled_by(3, _ => pacer.run(1)) == [1, 2, 4]
}

// Makes `polls` polls in a stretch, none of which may check in.
fn Pacer.stretch(edit self, polls: Int, nanos_per_poll: Int) {
  @countdown.set_in_stretch(true)
  for _ in 0..polls {
    @nanos += nanos_per_poll
    expect not @countdown.tick(1)
  }

  @countdown.set_in_stretch(false)
}

test "a stretch's polls count toward the next check-in, which waits for its end" {
  polls = each(0, 100, 249, 250, 10_000)
  var pacer = Pacer.new()
  for _ in 0..20 { _ = pacer.run(1000) }
  pacer.stretch(polls, 1000)
  expect List.filled_by(2, _ => pacer.run(1000)) == [max(250 - polls, 1) * 1000, 250_000]
}

test "a countdown that's stepped or cut short waits for the end of a stretch too" {
  var pacer = Pacer.new()
  for _ in 0..20 { _ = pacer.run(1000) }
  if each(false, true) {
    pacer.countdown.set_stepped(true)
  } else {
    pacer.countdown.cut_short(:late)
  }

  pacer.stretch(each(0, 10), 1000)
  expect pacer.countdown.tick(1)
}

test "a stretch's costs don't overflow, however many there are" {
  var pacer = Pacer.new()
  pacer.countdown.set_in_stretch(true)
  for _ in 0..(1 << 24) + (1 << 17) {
    if pacer.countdown.tick(u32.max_value()) { pacer.countdown.renew_credit() }
  }

  pacer.countdown.set_in_stretch(false)
  expect pacer.run(1000) == 1000
}
