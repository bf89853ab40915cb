// Actions: each thread does a small job on its own state, and no thread waits for the others.
part of safepoints

// `on_behalf` is true if the requester did the action, because the thread was blocked or stopped.
pub data Reply<Answer: Owned> { thread: Identity, answer: Answer, on_behalf: Bool }

// The requester was canceled, or passed its deadline, before it had every answer. The `skipped`
// threads will never do the action. Each of the others has done it, or is doing it now.
pub data AskCanceled { skipped: List<Identity> }

AskCanceled is Shown {
  fn text(self) -> Text { "an action was given up. Skipped: {names_of(@skipped)}" }
}

// Has the action done exactly once for each thread that there is now, including this one, and
// returns the answers in no particular order. A running thread does it at its next check-in, or as
// it ends. For one that's blocked or stopped, the caller does it.
pub fn Thread.ask_all(edit self, take action: S.Action) -> List<Reply<S.Answer>>
    fails Interrupted | AskCanceled uses Clock, Departures, Safepoints, tasks {
  @blocking(() => Outside<S>.ask_all(action))
}

// Like `Thread.ask_all`, for a task that isn't running interpreter code.
pub fn Outside.ask_all(take action: S.Action) -> List<Reply<S.Answer>> fails AskCanceled
    uses Departures, Safepoints, tasks {
  request = tasks.Notify.new()
  _pending = PendingAsk { request }
  Safepoints<S>.request_action(request, action)

  loop {
    step = wait_for(request, () => Safepoints<S>.next_step(request))
      else fail AskCanceled { skipped: Safepoints<S>.cancel_action(request) }

    match take step {
      :done(replies) => return replies
      :stand_in(id, borrowed) => {
        var state = take borrowed
        answer = state.perform(action)
        Safepoints<S>.answer_on_behalf(request, id, answer, state)
      }
    }
  }
}

fn Thread.perform_actions(edit self) {
  for Errand { request, action } in Safepoints<S>.take_errands(@id) {
    Safepoints<S>.answer(request, @id, @state.perform(action))
  }
}

unique type PendingAsk { request: tasks.Notify } cleanup Departures.end_ask(request)

data Errand<Action: Owned> { request: tasks.Notify, action: Action }
type AskStep<S: State> = stand_in(ThreadId, S) | done(List<Reply<S.Answer>>)

// `sleepers` are the threads whose states have been handed to the request, and not yet borrowed.
type Ask<S: State> {
  action: S.Action,
  unanswered: Set<ThreadId> = Set(),
  sleepers: List<ThreadId> = [],
  replies: List<Reply<S.Answer>> = [],
}

// The request may have been given up while the action was being done.
fn Coordinator.record_reply(edit self, request: tasks.Notify, take reply: Reply<S.Answer>) {
  edit ask = @asks.get(request) else return
  ask.stop_waiting_for(reply.thread.id, request)
  ask.replies.push(reply)
}

fn Ask.stop_waiting_for(edit self, id: ThreadId, request: tasks.Notify) {
  if @unanswered.swap_remove(id) and @unanswered.is_empty() { request.wake_all() }
}

// Takes a request out of every line, and returns the threads that hadn't begun its action.
fn Coordinator.withdraw_action(edit self, request: tasks.Notify) -> List<Identity> {
  ask = @asks.swap_remove(request) else return []
  var skipped = List<Identity>()
  for id in ask.unanswered {
    if not @schedule.threads[id].has(:action(request)) { continue }

    skipped.push(@identity(id))
    @take_back(id, :action(request))
  }

  skipped
}
