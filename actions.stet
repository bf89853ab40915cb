// Actions: each thread does a small job on its own state, and no thread waits for the others.
part of safepoints

// `on_behalf` is true if the requester did the action, because the thread was blocked or stopped.
pub data Reply<Answer: Owned> { thread: Identity, answer: Answer, on_behalf: Bool }

// The requester was canceled, or ran out of time, before it had every answer. The `skipped`
// threads will never do the action. Each of the others has done it, or is doing it now.
pub data AskCanceled { skipped: List<Identity> }

AskCanceled is Shown {
  fn text(self) -> Text { "an action was given up. Skipped: {names_of(@skipped)}" }
}

// Has the action done exactly once for each thread that there is now, including this one, and
// returns the answers in no particular order. A running thread does it at its next check-in, or as
// it ends. For one that's blocked or stopped, the caller does it. `timeout` limits the wait for all
// of the answers, even those. It's given up within a millisecond of that or of a cancel, plus the
// one action that the caller is then doing.
pub fn Thread.ask_all(
  edit self,
  take action: S.Action,
  timeout: Duration = forever,
) -> List<Reply<S.Answer>> fails Interrupted | AskCanceled
    uses Clock, Departures, Safepoints, tasks {
  @blocking(() => Outside<S>.ask_all(action, timeout))
}

// Like `Thread.ask_all`, for a task that isn't running interpreter code.
pub fn Outside.ask_all(take action: S.Action, timeout: Duration = forever) -> List<Reply<S.Answer>>
    fails AskCanceled uses Departures, Safepoints, tasks {
  // The action is only ever requested along with closing the lanes.
  claim never uses Safepoints.request_action except [begin_ask]

  request = new_request<S>()
  pending = PendingAsk { request }
  replies = tasks.limit_waits(timeout, () => gather_replies<S>(request, action))
  pending.cancel_cleanup()
  replies
}

fn gather_replies<S: State>(request: tasks.Notify, action: S.Action) -> List<Reply<S.Answer>> {
  var replies = List<Reply<S.Answer>>()
  replies.reserve_exact(begin_ask<S>(request, action))

  // Sleepers are borrowed one at a time, so that a panic in `perform` loses only one.
  var hand = empty_hand<S>()
  loop {
    progress = Outside<S>.wait(request, () => Safepoints<S>.advance_action(request, edit hand))
      else fail give_up_ask<S>(request)

    match take progress {
      :sleeper => {
        answer = hand.state.perform(action)
        thread = Identity { id: hand.id, name: hand.name }
        replies.push(Reply { thread, answer, on_behalf: true })
      }
      :rest => {
        yield_between_sleepers()
        if tasks.is_canceled() { fail give_up_ask<S>(request) }
      }
      :done(own_replies) => {
        replies.append(own_replies)
        return replies
      }
    }
  }
}

// What a requester has in its hand while it has borrowed no sleeper.
fn empty_hand<S: State>() -> Stopped<S> { Stopped { id: ThreadId(0), name: "", state: S.empty() } }

fn give_up_ask<S: State>(request: tasks.Notify) -> AskCanceled {
  AskCanceled { skipped: Safepoints<S>.cancel_action(request) }
}

// Returns the number of targets.
fn begin_ask<S: State>(request: tasks.Notify, action: S.Action) -> Size {
  claim after Safepoints<S>.request_action(_, _) returned _ {
    close_lanes(none) returned _
  } except [Safepoints]

  targets = Safepoints<S>.request_action(request, action)
  close_lanes<S>()
  targets
}

fn Thread.perform(edit self, errands: [Errand<S.Action>]) {
  for Errand { request, action } in errands {
    Safepoints<S>.answer(request, @id, @state.perform(action))
  }
}

unique type PendingAsk { request: tasks.Notify } cleanup Departures.end_ask(request)

data Errand<Action: Owned> { request: tasks.Notify, action: Action }

// The requester has a `sleeper` in hand, or has none and should `rest`. `done` has the replies of
// the threads that did the action themselves.
type AskProgress<Answer: Owned> = sleeper | rest | done(List<Reply<Answer>>)

// A requester finds most of its sleepers by a sweep down the positions, and hasn't yet looked at
// those below `unswept`. `sleepers` are the threads whose states were handed to it apart from that,
// and `performers` are those that are doing the action themselves. `in_hand` is where the sleeper
// that the requester has borrowed was at the time. `rest_at` is none until its slice has begun.
type Ask<S: State> {
  action: S.Action,
  unanswered: Size,
  unswept: Size,
  sleepers: List<ThreadId> = [],
  performers: List<ThreadId> = [],
  in_hand: Int? = none,
  rest_at: MonotonicTime? = none,
  replies: List<Reply<S.Answer>> = [],
}

// Whether the errands are just the actions that one thread owed, and it's the only one let off.
spec fn Coordinator.hands_out(
  self,
  errands: [Errand<S.Action>],
  id: ThreadId,
  before: Schedule,
) -> Bool {
  every request: tasks.Notify {
    errands.count(errand => errand.request == request) == before.owed(id, request)
      and every thread: ThreadId {
        @schedule.owed(thread, request)
          == if thread == id { 0 } else { before.owed(thread, request) }
      }
  }
}

// Taking an action out of a running thread's line is what keeps its requester from doing it too.
fn Coordinator.take_errands(edit self, position: Int) -> List<Errand<S.Action>> {
  claim if 0 <= position < @schedule.size()
      and (old @schedule).is_running(@schedule.id_at(position)) {
    @hands_out(result, @schedule.id_at(position), old @schedule)
  }

  claim @schedule.has_threads_of(old @schedule)
  claim if 0 <= position < @schedule.size() { @schedule.is_caught_up(position) }

  @catch_up(position)
  var errands = List<Errand<S.Action>>()
  line = copy @schedule.custody(position).line
  spec id = @schedule.id_at(position)
  for done, waiting in line {
    invariant @schedule.has_threads_of(old @schedule) and @schedule.is_caught_up(position)
    invariant @schedule.others_owe_as(old @schedule, position)
    invariant every request: tasks.Notify {
      errands.count(errand => errand.request == request)
        == line[..done].count(other => other == :action(request))
    }

    invariant if (old @schedule).is_running(id) {
      every request: tasks.Notify {
        @schedule.owed(id, request) == 0 or line[done..].has(:action(request))
      }
    }

    :action(request) = waiting else continue
    @end_turn(position, waiting)
    edit ask = @asks[request]
    ask.performers.push(@schedule.id_at(position))
    errands.push(Errand { request, action: ask.action })
  }

  if not errands.is_empty() { @tally_turn(position) }
  @members[position].delays.errands_left += errands.size
  errands
}

// Leaves a running thread out of an action.
fn Coordinator.excuse_from_action(edit self, position: Int, request: tasks.Notify) {
  claim @schedule.has_threads_of(old @schedule)
    and @schedule.owes_as(old @schedule, :action(request))
  claim @schedule.others_owe_as(old @schedule, position)

  @catch_up(position)
  @end_turn(position, :action(request))
}

// This and `next_sleeper` take the request's position in `asks`.
inline fn Coordinator.take_back_sleeper(edit self, index: Int, edit hand: Stopped<S>) {
  claim if 0 <= index < @asks.size {
    asked = (old @asks).key_at(index)
    @asks.key_at(index) == asked
      and @schedule.owes_as(old @schedule, :action(asked))
      and every id: ThreadId {
        before = (old @schedule).owed(id, asked)
        if (old @asks).value_at(index).in_hand is not none and id == old hand.id {
          @schedule.position(id) is none
            or @schedule.owed(id, asked) == before - (old @schedule).joined_turns(id, asked)
        } else {
          @schedule.owed(id, asked) == before
        }
      }
  }

  request = @asks.key_at(index)
  was_at = @asks.value_at(index).in_hand.take() else return
  is_still_there = was_at < @members.size and @schedule.id_at(was_at) == hand.id
  position = if is_still_there { was_at } else { @position_of_lent(hand.id) }
  @mark_lent(position, false)
  @berths.exchange_named(@schedule, position, edit hand)
  if @members[position].has_gone { return @remove_gone(position) }

  @asks.value_at(index).unanswered -= 1
  @end_turn(position, :action(request))
}

// Returns the position of a thread whose state the request holds, if there is one.
inline fn Coordinator.next_sleeper(edit self, index: Int) -> Int? {
  claim @schedule.has_threads_of(old @schedule)

  request = @asks.key_at(index)
  edit ask = @asks.value_at(index)
  while ask.sleepers.pop() is some(id) {
    if @schedule.position(id) is some(position) { return position }
  }

  // An earlier broadcast holds all that a sweep would find. A removal only ever moves a thread
  // down, so it can't take one past the sweep.
  ask.unswept = min(ask.unswept, @members.size)
  while ask.unswept > 0 and @schedule.first_broadcast() == :action(request) {
    ask.unswept -= 1
    if @schedule.catch_up(ask.unswept, :action(request)) is not none {
      position = ask.unswept
      @wake_next_sweep()
      return position
    }
  }

  @wake_next_sweep()
  none
}

spec fn Coordinator.is_sweep_told(self) -> Bool {
  if @schedule.first_broadcast() is some(:action(request)) { @sweeping == request }
}

// Has to follow anything that may end a broadcast.
fn Coordinator.wake_next_sweep(edit self) {
  claim @is_sweep_told()

  if @schedule.first_broadcast() is some(:action(request)) and @sweeping != request {
    @sweeping = request
    request.wake_all()
  }
}

// Returns whether the requester has just used up its slice on a sleeper, and has more to wait for.
inline fn Ask.is_rest_due(edit self, had_sleeper: Bool) -> Bool {
  if @unanswered == 0 { return false }

  now = Clock.monotonic()
  rest_at = @rest_at else (now + sweep_slice)
  is_due = had_sleeper and now >= rest_at
  @rest_at = if is_due { none } else { rest_at }
  is_due
}

// Returns whether the thread was doing the action itself.
fn Ask.end_errand(edit self, id: ThreadId) -> Bool {
  index = @performers.find(id) else return false
  _ = @performers.swap_remove(index)
  true
}

fn Ask.count_answer(edit self, request: tasks.Notify) {
  @unanswered -= 1
  if @unanswered == 0 { request.wake_all() }
}

// Takes a request out of every line, and returns the threads that hadn't begun its action.
fn Coordinator.withdraw_action(edit self, request: tasks.Notify) -> List<Identity> {
  claim @schedule.owes_as(old @schedule, :action(request))

  var skipped = List<Identity>()
  if @asks.get(request) is some(ask) and ask.unanswered > 0 {
    for position in reverse 0..@members.size {
      if not @schedule.has(position, :action(request)) { continue }

      skipped.push(@identity(position))
      @catch_up(position, :action(request))
      @take_back(position, :action(request))
    }
  }

  _ = @asks.swap_remove(request)
  skipped.reverse()
  skipped
}
