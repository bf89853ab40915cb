// Stretches: updates of several steps, in the middle of which a thread is never stopped.
//
// The coordinator knows nothing of them. A thread in one just keeps its state and doesn't check in,
// so requests wait for it as for any running thread.
part of safepoints

// Runs `update` as an unbroken stretch. Until that ends, the thread isn't stopped, and nobody else
// sees or changes its state. Stretches may nest, and only the outermost counts.
//
// Its end is a poll, which does whatever a poll inside would have. If that fails, `update` has
// finished, and its result is dropped. If `update` fails, its edits stay and there's no poll.
//
// Polls inside still tell the thread how much time has passed, so keep up their pace in a long
// stretch, or give one a cost. A cost of `max_countdown` is always enough.
//
// Careful: `blocking` and the thread's requests panic inside it. If they gave up the state, it
// would be seen half done. If they kept it, requests would wait out the call, or for themselves.
pub inline fn Thread.unbroken<S: State, R: Owned, E>(
  edit self,
  update: fn(edit Thread<S>) -> R fails E,
) -> R fails Interrupted | E uses Clock, Safepoints, tasks {
  // However it ends, the thread is in a stretch afterward just if it was before.
  claim @countdown.is_in_stretch == (old @countdown).is_in_stretch

  if @is_evicted { fail Interrupted.evicted }

  is_nested = @countdown.is_in_stretch
  @countdown.set_in_stretch(true)
  holds(proof_only(@is_unbroken()))
  outcome = update(edit self) catch e {
    @countdown.set_in_stretch(is_nested)
    fail e
  }

  @countdown.set_in_stretch(is_nested)
  @poll()
  outcome
}

// Has the prover show a fact at the place where this is called.
fn holds(fact: ProofOnly<Bool>) {
  proved require fact
}
