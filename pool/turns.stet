// How a worker runs its jobs, so that a panic or a hang ends only the job that it's in.

part of shardpool

// How long a job has to return by itself, once its waits have been interrupted.
const time_to_unwind = 100ms

// Containing a job costs more than a very short one does. So a worker's *turn* goes on while its
// jobs are quick, and those after the first are contained together. It starts none after this long.
const quick_job = 20us
const longest_turn = 500us

internal data Started<Job: Owned> { ticket: Ticket<Job>, time: MonotonicTime }

// Why a worker should stop waiting for a job. Only one that's also the cleaner has cleanups due.
internal type NoJob = pool_ended | cleanup_due

fn run_jobs<Job: Owned, Output: Copy + Owned>(
  pool: port Pool<Job, Output>,
  worker: Worker,
  config: Config,
  work: concurrent fn(Worker, Ticket<Job>) -> Output,
) {
  signal = pool.worker_signal(worker)
  deadline = longest_turn + config.time_limit + config.stop_after
  cutoff = Clock.monotonic() + tasks.deadline_left() + time_to_unwind
  while not tasks.is_canceled() {
    // This unit's end tells the watchdog that the turn is over, with no need of the lock. It must
    // own no job, since a unit that panics has ended before its cleanups run.
    var ending = tasks.isolated(() => run_turn(pool, worker, signal, deadline, work)) catch e {
      match e {
        NoJob(:pool_ended) => return
        NoJob(:cleanup_due) => {
          _ = clean_up_one(pool)
          continue
        }
        tasks.StopReport(stop) => some(Ending<Output>.stopped(stop.reason))
      }
    }

    // A deadline on `run` can't stop a job that's in a cleanup, so it's stopped at that one's end.
    ended = Clock.monotonic()
    if ended > cutoff and ending is some(:returned(_)) { ending = :stopped(:canceled) }
    wake(pool.end_turn(worker, ending, ended))
  }
}

// Returns how the turn's last job ended, or none if the pool already knows. A job isn't over until
// it's been dropped, so each is dropped before it's timed, and before the next one starts.
fn run_turn<Job: Owned, Output: Copy + Owned>(
  pool: port Pool<Job, Output>,
  worker: Worker,
  signal: tasks.Notify,
  deadline: Duration,
  work: concurrent fn(Worker, Ticket<Job>) -> Output,
) -> Ending<Output>? fails NoJob {
  unit = tasks.current_unit()

  // The first job is taken outside `contain`, since the wait for it mustn't use up the deadline.
  // So it needs a unit of its own to be dropped in.
  (ending, began) = tasks.isolated(() => {
    :ok(first) = signal.wait_for_item(() => pool.start(worker, unit)) else fail NoJob.pool_ended
    (contain(deadline, () => some(work(worker, first.ticket))), first.time)
  }) catch tasks.StopReport(stop) {
    return :stopped(stop.reason)
  }

  ended = Clock.monotonic()
  if ending is some(:returned(output)) and may_carry_on(ended - began) {
    return contain(deadline, () => run_quick_jobs(pool, worker, output, ended, began, work))
  }

  ending
}

// Goes on from a turn's first job. It returns the output of the last, or none if the pool already
// has it.
fn run_quick_jobs<Job: Owned, Output: Owned>(
  pool: port Pool<Job, Output>,
  worker: Worker,
  take first_output: Output,
  first_ended: MonotonicTime,
  turn_began: MonotonicTime,
  work: concurrent fn(Worker, Ticket<Job>) -> Output,
) -> Output? {
  var output = first_output, ended = first_ended
  loop {
    (following, reader) = pool.carry_on(worker, output, ended, turn_began)
    if reader is some(signal) { signal.wake_all() }
    Started { ticket, time } = try take following
    output = work(worker, ticket)
    _ = take ticket
    ended = Clock.monotonic()
    if not may_carry_on(ended - time) { return some(output) }
  }
}

// A job that may have been cut short ends its turn, since only `contain` can tell whether it was.
fn may_carry_on(job_time: Duration) -> Bool { job_time <= quick_job and not tasks.is_canceled() }

// Runs jobs so that they end by the deadline, and so that a panic ends only the job that it's in.
fn contain<Output: Copy + Owned>(
  deadline: Duration,
  run_some: concurrent fn() -> Output?,
) -> Ending<Output>? {
  limits = tasks.Limits { stop_after_cancel: time_to_unwind }
  attempt = tasks.within(deadline, () => tasks.isolated(limits: limits, run_some)) catch stop {
    return :stopped(stop.reason)
  }

  match take attempt {
    :whole(some(output)) => :returned(output)
    :whole(none) => none
    :cut_short(_) => :stopped(:canceled)
  }
}

internal fn Pool.worker_signal(self, worker: Worker) -> tasks.Notify { @signals.workers[worker] }

// Returns none if the worker should wait.
internal fn Pool.start(edit self, worker: Worker, unit: tasks.UnitId) -> Started<Job>? fails NoJob
    uses Clock.monotonic {
  if @state.is_drained() { fail :pool_ended }
  if @relay.is_in_line(worker) or not @state.has_queue(worker) {
    if worker == @worker_that_cleans() and @has_cleanup_due() { fail :cleanup_due }
    return none
  }

  @lock_waits.set_unit(worker, unit)
  @start_job(worker, Clock.monotonic())
}

// Finishes a quick job and starts the worker's next, unless its turn is over. It may call the
// reader.
internal fn Pool.carry_on(
  edit self,
  worker: Worker,
  take output: Output,
  ended: MonotonicTime,
  turn_began: MonotonicTime,
) -> (Started<Job>?, tasks.Notify?) uses Clock.monotonic {
  // The worker may have waited for the lock since `ended`, and the next job mustn't pay for that.
  time = Clock.monotonic()
  @finish_job(worker, :returned(output), ended)

  // The turn's deadline leaves a job its full time only if it starts within `longest_turn`.
  next = if time - turn_began <= longest_turn { @start_job(worker, time) } else { none }
  (next, @call_reader())
}

// A turn can be stopped after its last job has been finished, and then `ending` isn't any job's.
internal fn Pool.end_turn(
  edit self,
  worker: Worker,
  take ending: Ending<Output>?,
  now: MonotonicTime,
) -> List<tasks.Notify> {
  if @state.is_busy(worker) {
    @finish_job(worker, take ending else panic("a turn returns its last job's ending"), now)
  }

  @relay.end_turn(worker)
  if @state.has_queue(worker) { @relay.join(worker) }
  @sleepers()
}

inline fn Pool.start_job(edit self, worker: Worker, time: MonotonicTime) -> Started<Job>? {
  ticket = try @state.start(worker, time)
  @relay.hear_from(worker)
  @lock_waits.begin_job(worker)
  Started { ticket, time }
}

inline fn Pool.finish_job(
  edit self,
  worker: Worker,
  take ending: Ending<Output>,
  now: MonotonicTime,
) {
  if @state.running_since(worker) is some(time) { @relay.record_job(now - time) }
  @state.finish(worker, ending, now)
}
