// The reader is the task that passes each outcome to `on_outcome`, on `run`'s own thread.

part of shardpool

// While workers wait in line, the reader of outcomes is woken for this many, or at the next look.
const outcome_batch = 1024

fn deliver<Job: Owned, Output: Owned>(
  pool: port Pool<Job, Output>,
  on_outcome: concurrent fn(take Outcome<Ending<Output>>),
) {
  var outcomes = Outcomes<Ending<Output>>.new()
  while wait_for_outcomes(pool, edit outcomes) {
    while outcomes.pop() is some(outcome) { on_outcome(outcome) }
  }
}

// Returns false once the pool has drained, or a cancel has left no more time to wait.
fn wait_for_outcomes<Job: Owned, Output: Owned>(
  pool: port Pool<Job, Output>,
  edit outcomes: Outcomes<Ending<Output>>,
) -> Bool {
  signal = pool.reader_signal()
  if signal.wait_for_item(() => pool.take_outcomes(edit outcomes)) is :ok(next) {
    return next is :ok(_)
  }

  // After a cancel, no job's outcome should wait for a worker that can't be stopped.
  wake(pool.cancel())
  as_cleanup(() => signal.wait_for_item(() => pool.take_outcomes(edit outcomes))) is :ok(:ok(_))
}

// Does nothing unless a job outlasted the reader, after a cancel.
fn deliver_the_rest<Job: Owned, Output: Owned>(
  pool: port Pool<Job, Output>,
  on_outcome: concurrent fn(take Outcome<Ending<Output>>),
) {
  var outcomes = pool.take_last_outcomes()
  while outcomes.pop() is some(outcome) { on_outcome(outcome) }
}

internal fn Pool.reader_signal(self) -> tasks.Notify { @signals.reader }

// Trades the reader's empty buffer for a full one, or returns none if it should wait.
internal fn Pool.take_outcomes(
  edit self,
  edit outcomes: Outcomes<Ending<Output>>,
) -> tasks.Next<()>? {
  if not outcomes.is_empty() { return :ok(()) }
  if not replace(edit @is_reader_due, false) and not @state.is_drained() { return none }
  @state.trade_outcomes(edit outcomes)
  if not outcomes.is_empty() { :ok(()) } else if @state.is_drained() { :done } else { none }
}

internal fn Pool.take_last_outcomes(edit self) -> Outcomes<Ending<Output>> {
  var outcomes = Outcomes<Ending<Output>>.new()
  @state.trade_outcomes(edit outcomes)
  outcomes
}

// Returns the reader's signal if it has enough to read. A batch stays far below both limits on
// unread outcomes, so that waiting for one isn't what makes the pool reject jobs.
inline fn Pool.call_reader(edit self) -> tasks.Notify? {
  limit = min(@state.config.outcome_capacity, @state.config.outcomes_per_customer)
  batch = if @relay.has_line() { min(outcome_batch, limit / 8) } else { 0 }
  if @is_reader_due or @state.unread_outcomes() <= batch { return none }
  @is_reader_due = true
  @signals.reader
}
