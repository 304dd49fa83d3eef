// A worker pool that gives each customer a different small set of workers, so that one customer's
// hanging jobs leave everyone else a way through.
//
// A Scheduler makes the decisions. A Pool runs one on real threads, with one for each worker and
// one for a watchdog.

pub module

import tasks
import ./core/config
import ./core/incidents
import ./core/jobs
import ./core/scheduler
import ./core/shards
import ./core/worker_set

pub type Scheduler<Job: Owned, Output: Owned> = scheduler.Scheduler<Job, Output>

pub type Config = config.Config
pub type BadConfig = config.BadConfig

pub type Customer = shards.Customer
pub type Worker = worker_set.Worker
pub type Refusal = shards.Refusal

pub type JobId = jobs.JobId
pub type Ticket<Job: Owned> = jobs.Ticket<Job>
pub type Outcome<Output: Owned> = jobs.Outcome<Output>
pub type Fate<Output: Owned> = jobs.Fate<Output>
pub type Rejection = jobs.Rejection

pub type Report = incidents.Report
pub type Affected = incidents.Affected

// Thread 0 is the caller's own, and is left to the caller's tasks.
const watchdog_thread = 1
const first_worker_thread = 2

// How long a job has to return by itself, once its waits have been interrupted.
const time_to_unwind = 100ms

// How a job ended, when that was within its time limit. It's stopped if it panics, runs out of
// memory or is canceled.
pub type Ending<Output: Owned> = returned(Output) | stopped(tasks.StopReason)

// Make a `locked port` from this, and pass it to `run`.
pub port type Pool<Job: Owned, Output: Owned> {
  state: Scheduler<Job, Ending<Output>>,
  has_work: List<tasks.Notify>,
  has_outcomes: tasks.Notify,
  has_drained: tasks.Notify,
}

pub fn Pool.new(config: Config = Config {}) -> Pool<Job, Output> fails BadConfig uses tasks {
  Pool {
    state: Scheduler<Job, Ending<Output>>.new(config),
    has_work: List.filled_by(config.total_workers(), _ => tasks.Notify.new()),
    has_outcomes: tasks.Notify.new(),
    has_drained: tasks.Notify.new(),
  }
}

// Chooses a shard for a new customer.
pub fn Pool.add_customer(edit self, customer: Customer) fails Refusal {
  @state.add_customer(customer)
}

// Gives a new customer the workers that you name.
pub fn Pool.assign(edit self, customer: Customer, shard: [Worker]) fails Refusal {
  @state.assign(customer, shard)
}

pub fn Pool.shard(self, customer: Customer) -> List<Worker>? { @state.shard(customer) }

pub fn Pool.is_quarantined(self, customer: Customer) -> Bool { @state.is_quarantined(customer) }

// Accepts a job, without waiting. If this fails, the job has no id, and won't have an Outcome.
pub fn submit<Job: Owned, Output: Owned>(
  pool: port Pool<Job, Output>,
  customer: Customer,
  take job: Job,
) -> JobId fails Rejection uses Clock.monotonic, tasks {
  (id, sleeper) = pool.accept(customer, job)

  // A worker that was woken under the lock would spin on it, which halves the pool's throughput. If
  // the caller is stopped before this line, the next tick wakes the worker instead.
  if sleeper is some(signal) { signal.wake_all() }
  id
}

// Returns how many accepted jobs have no outcome yet.
pub fn Pool.unsettled(self) -> Size { @state.unsettled }

// Returns every customer that has had an overrun.
pub fn Pool.culprits(self) -> List<Customer> { @state.culprits() }

// Says who was affected by a customer's latest spell of overruns, if it has had any.
pub fn Pool.report(self, culprit: Customer) -> Report? { @state.report(culprit) }

// Runs the pool while `body` submits jobs. `body` and `on_outcome` are two tasks on this thread.
//
// When `body` returns, the pool closes, and this returns its result once the queued jobs have run.
// If `body` fails or the caller is canceled, the queued jobs are rejected and the running ones are
// stopped. Either way, `on_outcome` has then been called once for every accepted job.
//
// A package can't start threads unless it's trusted with all of a program's rights. So call this
// from main's own task, and start them for it:
//
//     threads: count => cores.each(count, thread => shardpool.serve(Previews, thread, render))
pub fn run<Job: Owned, Output: Copy + Owned, R: Owned, E: Copy>(
  pool: port Pool<Job, Output>,
  threads: fn(Int),
  on_outcome: concurrent fn(take Outcome<Ending<Output>>),
  body: concurrent fn() -> R fails E,
) -> R fails E uses Clock.monotonic, tasks {
  (_, answer, _) = tasks.all(
    () => threads(first_worker_thread + pool.config().total_workers()),
    () => {
      answer = body()
      pool.close()
      answer
    },
    () => deliver(pool, on_outcome),
  ) catch failure {
    settle_the_rest(pool, on_outcome)
    fail failure
  }

  settle_the_rest(pool, on_outcome)
  answer
}

// Does the job of one of `run`'s threads, until the pool has drained or is canceled. A worker's
// thread calls `work` for each of its jobs.
pub fn serve<Job: Owned, Output: Copy + Owned>(
  pool: port Pool<Job, Output>,
  thread: Int,
  work: concurrent fn(Worker, Ticket<Job>) -> Output,
) uses Clock.monotonic, tasks {
  config = pool.config()
  if thread == watchdog_thread {
    keep_watch(pool, config.check_interval)
  } else if thread >= first_worker_thread {
    run_jobs(pool, thread - first_worker_thread, config.time_limit + config.stop_after, work)
  }
}

fn keep_watch<Job: Owned, Output: Owned>(pool: port Pool<Job, Output>, interval: Duration) {
  has_drained = pool.drain_signal()
  while not has_drained.wait_until(interval, () => pool.is_drained()) and not tasks.is_canceled() {
    pool.tick()
  }
}

fn run_jobs<Job: Owned, Output: Copy + Owned>(
  pool: port Pool<Job, Output>,
  worker: Worker,
  deadline: Duration,
  work: concurrent fn(Worker, Ticket<Job>) -> Output,
) {
  has_work = pool.work_signal(worker)
  while has_work.wait_for_item(() => pool.start(worker)) is :ok(:ok(ticket)) {
    ending = contain(deadline, () => work(worker, ticket))

    // The clock is read out here, so that waiting for the lock doesn't count against the job.
    pool.finish(worker, ending, Clock.monotonic())
  }
}

// Runs a job so that it ends by the deadline, and so that a panic ends nothing else.
fn contain<Output: Copy + Owned>(
  deadline: Duration,
  job: concurrent fn() -> Output,
) -> Ending<Output> {
  limits = tasks.Limits { stop_after_cancel: time_to_unwind }
  attempt = tasks.within(deadline, () => tasks.isolated(limits: limits, job)) catch stop {
    return :stopped(stop.reason)
  }

  match take attempt {
    :whole(output) => :returned(output)
    :cut_short(_) => :stopped(:canceled)
  }
}

fn deliver<Job: Owned, Output: Owned>(
  pool: port Pool<Job, Output>,
  on_outcome: concurrent fn(take Outcome<Ending<Output>>),
) {
  has_outcomes = pool.outcome_signal()
  loop {
    :ok(:ok(outcomes)) = has_outcomes.wait_for_item(() => pool.take_outcomes()) else break
    for outcome in take outcomes { on_outcome(outcome) }
  }

  // After a cancel, the queued jobs' outcomes shouldn't wait for a worker that can't be stopped.
  settle_the_rest(pool, on_outcome)
}

// Does nothing unless the pool was interrupted.
fn settle_the_rest<Job: Owned, Output: Owned>(
  pool: port Pool<Job, Output>,
  on_outcome: concurrent fn(take Outcome<Ending<Output>>),
) {
  pool.cancel()
  :ok(outcomes) = pool.take_outcomes() else return
  for outcome in take outcomes { on_outcome(outcome) }
}

internal fn Pool.config(self) -> Config { @state.config }

internal fn Pool.is_drained(self) -> Bool { @state.is_drained() }

internal fn Pool.work_signal(self, worker: Worker) -> tasks.Notify { @has_work[worker] }

internal fn Pool.outcome_signal(self) -> tasks.Notify { @has_outcomes }

internal fn Pool.drain_signal(self) -> tasks.Notify { @has_drained }

// Returns the job's id, and its worker's signal if that worker has to be woken.
internal fn Pool.accept(edit self, customer: Customer, take job: Job) -> (JobId, tasks.Notify?)
    fails Rejection uses Clock.monotonic {
  id = @state.submit(customer, job, Clock.monotonic())
  (id, @state.next_to_wake().map(worker => @has_work[worker]))
}

// Returns none if the worker should wait.
internal fn Pool.start(edit self, worker: Worker) -> tasks.Next<Ticket<Job>>? uses Clock.monotonic {
  if @state.is_drained() { return :done }
  :ok(try @state.start(worker, Clock.monotonic()))
}

// Returns none if there are none yet.
internal fn Pool.take_outcomes(edit self) -> tasks.Next<List<Outcome<Ending<Output>>>>? {
  var outcomes = List<Outcome<Ending<Output>>>()
  while @state.next_outcome() is some(outcome) { outcomes.push(outcome) }
  if not outcomes.is_empty() { :ok(outcomes) } else if @state.is_drained() { :done } else { none }
}

internal fn Pool.finish(edit self, worker: Worker, take ending: Ending<Output>, now: MonotonicTime)
    uses tasks {
  @state.finish(worker, ending, now)
  @announce()
}

internal fn Pool.tick(edit self) uses Clock.monotonic, tasks {
  @state.tick(Clock.monotonic())
  @announce()
}

internal fn Pool.close(edit self) uses tasks {
  @state.close()
  @announce()
}

internal fn Pool.cancel(edit self) { @state.cancel() }

// Wakes whoever has something to do after a change.
fn Pool.announce(edit self) {
  while @state.next_to_wake() is some(worker) { @has_work[worker].wake_all() }
  if @state.has_outcomes() or @state.is_drained() { @has_outcomes.wake_all() }
  if @state.is_drained() {
    @has_drained.wake_all()
    for signal in @has_work { signal.wake_all() }
  }
}
