// A worker pool that gives each customer a different small set of workers, so that one customer's
// hanging jobs leave everyone else a way through.
//
// A Scheduler makes the decisions. A Pool runs one on real threads, with one for each worker, one
// for a watchdog, and one for a *cleaner*, which drops the jobs that won't be run.

pub module

import tasks
import ./core/config { max_workers }
import ./core/fifo
import ./core/incidents
import ./core/jobs
import ./core/lock_waits { LockWaits }
import ./core/relay { Relay, patience }
import ./core/scheduler
import ./core/shards
import ./core/worker_set

pub type Scheduler<Job: Owned, Output: Owned> = scheduler.Scheduler<Job, Output>

pub type Config = config.Config
pub type BadConfig = config.BadConfig

pub type Customer = shards.Customer
pub type Worker = worker_set.Worker
pub type Refusal = shards.Refusal

pub type JobId = jobs.JobId
pub type Ticket<Job: Owned> = jobs.Ticket<Job>
pub type Outcome<Output: Owned> = jobs.Outcome<Output>
pub type Outcomes<Output: Owned> = fifo.Fifo<Outcome<Output>>
pub type Fate<Output: Owned> = jobs.Fate<Output>
pub type Rejection = jobs.Rejection

pub type Report = incidents.Report
pub type Affected = incidents.Affected

// Thread 0 is the caller's own, and is left to the caller's tasks.
const watchdog_thread = 1
const first_worker_thread = 2

// How long a job has to return by itself, once its waits have been interrupted.
const time_to_unwind = 100ms

// Containing a job costs more than a very short one does. So a worker's *turn* goes on while its
// jobs are quick, and those after the first are contained together. It starts none after this long.
const quick_job = 20us
const longest_turn = 500us

// While workers wait in line, the reader of outcomes is woken for this many, or at the next look.
const outcome_batch = 1024

// How a job ended, when that was within its time limit. It's stopped if it panics, runs out of
// memory or is canceled.
pub type Ending<Output: Owned> = returned(Output) | stopped(tasks.StopReason)

internal data Started<Job: Owned> { ticket: Ticket<Job>, time: MonotonicTime }

data NoMoreWork {}

// It names the caller if that has to clean up the job itself.
internal data Refused { reason: Rejection, left_for: tasks.UnitId? }

internal data Look { sleepers: List<tasks.Notify>, has_line: Bool, is_drained: Bool }

// Make a `locked port` from this, and pass it to `run`.
pub port type Pool<Job: Owned, Output: Owned> {
  state: Scheduler<Job, Ending<Output>>,
  relay: Relay = Relay(),
  lock_waits: LockWaits = LockWaits(),
  has_work: List<tasks.Notify>,
  has_outcomes: tasks.Notify,
  needs_watching: tasks.Notify,

  // Whether the watchdog is looking every `patience`, as it has to while there's a line.
  is_watched: Bool = false,

  // Whether the reader has been woken, and has yet to take the outcomes.
  is_reader_due: Bool = false,

  // Refused jobs that their callers are about to take back. A value that has a cleanup can only get
  // into a new unit of work by way of a port.
  refused: List<(tasks.UnitId, Job)> = [],
} where has_work.size == 256

pub fn Pool.new(config: Config = Config {}) -> Pool<Job, Output> fails BadConfig uses tasks {
  Pool {
    state: Scheduler<Job, Ending<Output>>.new(config, keeps_discards: true),
    has_work: List.filled_by(256, _ => tasks.Notify.new()),
    has_outcomes: tasks.Notify.new(),
    needs_watching: tasks.Notify.new(),
  }
}

// Chooses a shard for a new customer.
pub fn Pool.add_customer(edit self, customer: Customer) fails Refusal uses Clock.monotonic {
  @slow_call((edit state) => state.add_customer(customer))
}

// Gives a new customer the workers that you name.
pub fn Pool.assign(edit self, customer: Customer, shard: [Worker]) fails Refusal
    uses Clock.monotonic {
  @slow_call((edit state) => state.assign(customer, shard))
}

// Has a customer leave once its queued and running jobs are done. Its new jobs are refused, and any
// that are held in quarantine are rejected. This doesn't wait.
pub fn Pool.retire(edit self, customer: Customer) fails Rejection uses Clock.monotonic, tasks {
  @slow_call((edit state) => state.retire(customer))
  wake(@sleepers())
}

// The same as `retire`, but it rejects all of the customer's jobs that haven't started.
pub fn Pool.evict(edit self, customer: Customer) fails Rejection uses Clock.monotonic, tasks {
  @slow_call((edit state) => state.evict(customer))
  wake(@sleepers())
}

// Whether a customer has been retired or evicted, and a worker still has a job of its.
pub fn Pool.is_leaving(self, customer: Customer) -> Bool { @state.is_leaving(customer) }

// Lets a suspect out of quarantine, with no more trials to pass. This doesn't wait. If a lane
// worker has started its trial, it's out when that worker comes back.
pub fn Pool.release(edit self, customer: Customer) fails Rejection uses Clock.monotonic, tasks {
  @slow_call((edit state) => state.release(customer))
  wake(@sleepers())
}

pub fn Pool.shard(self, customer: Customer) -> List<Worker>? { @state.shard(customer) }

pub fn Pool.is_quarantined(self, customer: Customer) -> Bool { @state.is_quarantined(customer) }

// Accepts a job, without waiting for room. If this fails, the job has no id, and won't have an
// Outcome. Its cleanup may then run in this call, or later.
pub fn submit<Job: Owned, Output: Owned>(
  pool: port Pool<Job, Output>,
  customer: Customer,
  take job: Job,
) -> JobId fails Rejection uses Clock.monotonic, tasks {
  (id, sleeper) = pool.accept(customer, job) catch refusal {
    // The caller may be main's own task, where a cleanup's panic would end the program.
    if refusal.left_for is some(caller) {
      tasks.isolated(() => { _ = pool.take_refused(caller) }) catch _ {}
    }

    fail refusal.reason
  }

  // If the caller is stopped before this line, the next tick makes up for it.
  if sleeper is some(signal) { signal.wake_all() }
  id
}

// Returns how many accepted jobs have no outcome yet.
pub fn Pool.unsettled(self) -> Size { @state.unsettled }

// Returns every customer that has had an overrun, and hasn't gone.
pub fn Pool.culprits(edit self) -> List<Customer> uses Clock.monotonic {
  @slow_call((edit state) => state.culprits())
}

// Says who was affected by a customer's latest spell of overruns, if it has had any.
pub fn Pool.report(edit self, culprit: Customer) -> Report? uses Clock.monotonic {
  @slow_call((edit state) => state.report(culprit))
}

// Runs the pool while `body` submits jobs. `body` and `on_outcome` are two tasks on this thread.
//
// When `body` returns, the pool closes, and this returns its result once the queued jobs have run.
// If `body` fails, or the caller or the threads are canceled, the queued jobs are rejected and the
// running ones are canceled. Either way, `on_outcome` has then been called once for every accepted
// job, and each of those has been cleaned up.
//
// A package can't start threads unless it's trusted with all of a program's rights. So call this
// from main's own task, and start them for it:
//
//     threads: count => cores.each(count, thread => shardpool.serve(Previews, thread, render))
pub fn run<Job: Owned, Output: Copy + Owned, R: Owned, E: Copy>(
  pool: port Pool<Job, Output>,
  threads: fn(Int),
  on_outcome: concurrent fn(take Outcome<Ending<Output>>),
  body: concurrent fn() -> R fails E,
) -> R fails E uses Clock.monotonic, tasks {
  (_, answer, _) = tasks.all(
    () => threads(first_worker_thread + pool.cleaner() + 1),
    () => {
      answer = body()
      wake(pool.close())
      answer
    },
    () => deliver(pool, on_outcome),
  ) catch failure {
    deliver_the_rest(pool, on_outcome)
    fail failure
  }

  deliver_the_rest(pool, on_outcome)
  answer
}

// Does the job of one of `run`'s threads, until the pool has drained or is canceled. A worker's
// thread calls `work` for each of its jobs. A thread that `run` didn't ask for has nothing to do.
pub fn serve<Job: Owned, Output: Copy + Owned>(
  pool: port Pool<Job, Output>,
  thread: Int,
  work: concurrent fn(Worker, Ticket<Job>) -> Output,
) uses Clock.monotonic, tasks {
  config = pool.config()
  cleaner = pool.cleaner()
  if thread == watchdog_thread {
    keep_watch(pool, config)
    if tasks.is_canceled() {
      // The cancel may be for these threads alone, and a job that ignores it has to be reported.
      wake(pool.cancel())
      as_cleanup(() => keep_watch(pool, config))
    }
  } else if first_worker_thread <= thread < first_worker_thread + cleaner {
    run_jobs(pool, thread - first_worker_thread, config, work)
  } else if thread == first_worker_thread + cleaner {
    run_cleaner(pool, cleaner, config, work)
  }
}

// A thread that was woken under the lock would spin on it, which halves the pool's throughput. So
// the pool's methods return whom to wake, apart from the rare `retire`, `evict` and `release`.
fn wake(sleepers: [tasks.Notify]) {
  for signal in sleepers { signal.wake_all() }
}

fn keep_watch<Job: Owned, Output: Owned>(pool: port Pool<Job, Output>, config: Config) {
  needs_watching = pool.watch_signal()
  interval = config.check_interval

  // It can't know who has the lock while it sleeps, so a sleep mustn't use up a job's time.
  longest_sleep = max(patience, config.time_limit / 4)
  var next_tick = Clock.monotonic() + interval
  while not tasks.is_canceled() {
    now = Clock.monotonic()
    if now >= next_tick {
      pool.tick(now)
      next_tick = now + interval
    }

    look = pool.look(Clock.monotonic())
    wake(look.sleepers)
    if look.is_drained { return }
    next_look = if look.has_line { patience } else { longest_sleep }
    _ = needs_watching.wait(min(next_look, next_tick - now))
  }
}

// The cleaner may be a lane worker too. It does one thing at a time, so that no cleanup counts
// against a trial.
fn run_cleaner<Job: Owned, Output: Copy + Owned>(
  pool: port Pool<Job, Output>,
  worker: Worker,
  config: Config,
  work: concurrent fn(Worker, Ticket<Job>) -> Output,
) {
  loop {
    run_jobs(pool, worker, config, work)
    if tasks.is_canceled() or not clean_up_one(pool) { break }
  }

  // A cancel may not have reached the pool yet, and it rejects every job that hasn't started.
  if tasks.is_canceled() { wake(pool.cancel()) }
  while clean_up_one(pool) {}
}

// Returns false if there was no job to drop. A cleanup's panic is only logged.
fn clean_up_one<Job: Owned, Output: Owned>(pool: port Pool<Job, Output>) -> Bool {
  tasks.isolated(() => pool.take_discard() is not none) catch _ { true }
}

fn run_jobs<Job: Owned, Output: Copy + Owned>(
  pool: port Pool<Job, Output>,
  worker: Worker,
  config: Config,
  work: concurrent fn(Worker, Ticket<Job>) -> Output,
) {
  has_work = pool.work_signal(worker)
  deadline = longest_turn + config.time_limit + config.stop_after
  cutoff = Clock.monotonic() + tasks.deadline_left() + time_to_unwind
  while not tasks.is_canceled() {
    // This unit's end tells the watchdog that the turn is over, with no need of the lock. It must
    // own no job, since a unit that panics has ended before its cleanups run.
    var ending = tasks.isolated(() => run_turn(pool, worker, has_work, deadline, work)) catch e {
      match e {
        NoMoreWork(_) => return
        tasks.StopReport(stop) => some(Ending<Output>.stopped(stop.reason))
      }
    }

    // A deadline on `run` can't stop a job that's in a cleanup, so it's stopped at that one's end.
    ended = Clock.monotonic()
    if ended > cutoff and ending is some(:returned(_)) { ending = :stopped(:canceled) }
    wake(pool.end_turn(worker, ending, ended))
  }
}

// Returns how the turn's last job ended, or none if the pool already knows. A job isn't over until
// it's been dropped, so each is dropped before it's timed, and before the next one starts.
fn run_turn<Job: Owned, Output: Copy + Owned>(
  pool: port Pool<Job, Output>,
  worker: Worker,
  has_work: tasks.Notify,
  deadline: Duration,
  work: concurrent fn(Worker, Ticket<Job>) -> Output,
) -> Ending<Output>? fails NoMoreWork {
  unit = tasks.current_unit()

  // The first job is taken outside `contain`, since the wait for it mustn't use up the deadline.
  // So it needs a unit of its own to be dropped in.
  (ending, began) = tasks.isolated(() => {
    :ok(:ok(first)) = has_work.wait_for_item(() => pool.start(worker, unit)) else fail NoMoreWork {}
    (contain(deadline, () => some(work(worker, first.ticket))), first.time)
  }) catch tasks.StopReport(stop) {
    return :stopped(stop.reason)
  }

  ended = Clock.monotonic()
  if ending is some(:returned(output)) and may_carry_on(ended - began) {
    return contain(deadline, () => run_quick_jobs(pool, worker, output, ended, began, work))
  }

  ending
}

// Goes on from a turn's first job. It returns the output of the last, or none if the pool already
// has it.
fn run_quick_jobs<Job: Owned, Output: Owned>(
  pool: port Pool<Job, Output>,
  worker: Worker,
  take first_output: Output,
  first_ended: MonotonicTime,
  turn_began: MonotonicTime,
  work: concurrent fn(Worker, Ticket<Job>) -> Output,
) -> Output? {
  var output = first_output, ended = first_ended
  loop {
    (following, reader) = pool.carry_on(worker, output, ended, turn_began)
    if reader is some(signal) { signal.wake_all() }
    Started { ticket, time } = try take following
    output = work(worker, ticket)
    _ = take ticket
    ended = Clock.monotonic()
    if not may_carry_on(ended - time) { return some(output) }
  }
}

// A job that may have been cut short ends its turn, since only `contain` can tell whether it was.
fn may_carry_on(job_time: Duration) -> Bool { job_time <= quick_job and not tasks.is_canceled() }

// Runs jobs so that they end by the deadline, and so that a panic ends only the job that it's in.
fn contain<Output: Copy + Owned>(
  deadline: Duration,
  run_some: concurrent fn() -> Output?,
) -> Ending<Output>? {
  limits = tasks.Limits { stop_after_cancel: time_to_unwind }
  attempt = tasks.within(deadline, () => tasks.isolated(limits: limits, run_some)) catch stop {
    return :stopped(stop.reason)
  }

  match take attempt {
    :whole(some(output)) => :returned(output)
    :whole(none) => none
    :cut_short(_) => :stopped(:canceled)
  }
}

fn deliver<Job: Owned, Output: Owned>(
  pool: port Pool<Job, Output>,
  on_outcome: concurrent fn(take Outcome<Ending<Output>>),
) {
  var outcomes = Outcomes<Ending<Output>>.new()
  while wait_for_outcomes(pool, edit outcomes) {
    while outcomes.pop() is some(outcome) { on_outcome(outcome) }
  }
}

// Returns false once the pool has drained, or a cancel has left no more time to wait.
fn wait_for_outcomes<Job: Owned, Output: Owned>(
  pool: port Pool<Job, Output>,
  edit outcomes: Outcomes<Ending<Output>>,
) -> Bool {
  has_outcomes = pool.outcome_signal()
  if has_outcomes.wait_for_item(() => pool.take_outcomes(edit outcomes)) is :ok(next) {
    return next is :ok(_)
  }

  // After a cancel, no job's outcome should wait for a worker that can't be stopped.
  wake(pool.cancel())
  as_cleanup(() => has_outcomes.wait_for_item(() => pool.take_outcomes(edit outcomes)))
    is :ok(:ok(_))
}

// Does nothing unless a job outlasted the reader, after a cancel.
fn deliver_the_rest<Job: Owned, Output: Owned>(
  pool: port Pool<Job, Output>,
  on_outcome: concurrent fn(take Outcome<Ending<Output>>),
) {
  var outcomes = pool.take_last_outcomes()
  while outcomes.pop() is some(outcome) { on_outcome(outcome) }
}

internal fn Pool.config(self) -> Config { @state.config }

// The cleaner is one more worker, which is given no jobs. A pool that has no thread to spare uses
// the lane's last, since that holds up the least.
internal fn Pool.cleaner(self) -> Worker { min(@state.config.total_workers(), max_workers - 1) }

internal fn Pool.take_discard(edit self) -> Job? uses tasks {
  // A caller that has been stopped won't come back for its job.
  if @refused.first_where(left => left.0.has_ended())?.0 is some(caller) {
    return @take_refused(caller)
  }

  @state.take_discard()
}

internal fn Pool.take_refused(edit self, caller: tasks.UnitId) -> Job? {
  (_, job) = @refused.swap_remove(try @refused.find_where(left => left.0 == caller))
  job
}

internal fn Pool.work_signal(self, worker: Worker) -> tasks.Notify { @has_work[worker] }

internal fn Pool.outcome_signal(self) -> tasks.Notify { @has_outcomes }

internal fn Pool.watch_signal(self) -> tasks.Notify { @needs_watching }

// Returns the job's id, and whom to wake for it: its worker, the watchdog or nobody.
internal fn Pool.accept(edit self, customer: Customer, take job: Job) -> (JobId, tasks.Notify?)
    fails Refused uses Clock.monotonic, tasks {
  id = @state.submit_by(customer, job, () => Clock.monotonic()) catch reason {
    fail @refuse(reason)
  }

  @relay.join(@state.next_to_wake() else return (id, none))
  (id, if @relay.next() is some(worker) { @has_work[worker] } else { @call_watchdog() })
}

// Leaves a refused job to the cleaner, which the watchdog's next look wakes. Its caller has to
// clean it up if the cleaner may have gone, or is so far behind that a flood could fill memory.
fn Pool.refuse(edit self, reason: Rejection) -> Refused {
  if reason is not :closed and @state.discard_count() <= @state.config.queue_capacity {
    return Refused { reason, left_for: none }
  }

  caller = tasks.current_unit()
  @refused.push((caller, @state.take_discard() else panic("a refused job is discarded")))
  Refused { reason, left_for: caller }
}

// Returns none if the worker should wait. The cleaner is also `done` when it has a job to drop.
internal fn Pool.start(edit self, worker: Worker, unit: tasks.UnitId) -> tasks.Next<Started<Job>>?
    uses Clock.monotonic {
  if @state.is_drained() { return :done }
  if @relay.is_in_line(worker) or not @state.has_queue(worker) {
    return if worker == @cleaner() and @state.discard_count() > 0 { :done } else { none }
  }

  @lock_waits.set_unit(worker, unit)
  :ok(try @start_job(worker, Clock.monotonic()))
}

// Finishes a quick job and starts the worker's next, unless its turn is over. It may call the
// reader.
internal fn Pool.carry_on(
  edit self,
  worker: Worker,
  take output: Output,
  ended: MonotonicTime,
  turn_began: MonotonicTime,
) -> (Started<Job>?, tasks.Notify?) uses Clock.monotonic {
  // The worker may have waited for the lock since `ended`, and the next job mustn't pay for that.
  time = Clock.monotonic()
  @finish_job(worker, :returned(output), ended)

  // The turn's deadline leaves a job its full time only if it starts within `longest_turn`.
  next = if time - turn_began <= longest_turn { @start_job(worker, time) } else { none }
  (next, @call_reader())
}

// A turn can be stopped after its last job has been finished, and then `ending` isn't any job's.
internal fn Pool.end_turn(
  edit self,
  worker: Worker,
  take ending: Ending<Output>?,
  now: MonotonicTime,
) -> List<tasks.Notify> {
  if @state.is_busy(worker) {
    @finish_job(worker, take ending else panic("a turn returns its last job's ending"), now)
  }

  @relay.end_turn(worker)
  if @state.has_queue(worker) { @relay.join(worker) }
  @sleepers()
}

// Trades the reader's empty buffer for a full one, or returns none if it should wait.
internal fn Pool.take_outcomes(
  edit self,
  edit outcomes: Outcomes<Ending<Output>>,
) -> tasks.Next<()>? {
  if not outcomes.is_empty() { return :ok(()) }
  if not replace(edit @is_reader_due, false) and not @state.is_drained() { return none }
  @state.trade_outcomes(edit outcomes)
  if not outcomes.is_empty() { :ok(()) } else if @state.is_drained() { :done } else { none }
}

// The `look` that follows this wakes whoever it has given something to do. Both are told when the
// watchdog asked for the lock.
internal fn Pool.tick(edit self, asked: MonotonicTime) uses Clock.monotonic, tasks {
  now = Clock.monotonic()
  @lock_waits.add_watchdog_wait(now - asked)
  var spared = List<Worker>()
  for worker in 0..@state.config.total_workers() {
    excess = now - (@state.running_since(worker) else continue) - @state.config.time_limit
    if excess > 0s and @lock_waits.may_explain(worker, excess) { spared.push(worker) }
  }

  @slow_call((edit state) => state.tick(now, spared))
}

internal fn Pool.look(edit self, asked: MonotonicTime) -> Look uses Clock.monotonic {
  @lock_waits.add_watchdog_wait(Clock.monotonic() - asked)
  @relay.look()
  @is_watched = true
  var sleepers = @sleepers()

  // The reader's wake may have been put off, or lost.
  if @state.has_outcomes() {
    @is_reader_due = true
    sleepers.push_unique(@has_outcomes)
  }

  @is_watched = @relay.has_line()
  Look { sleepers, has_line: @is_watched, is_drained: @state.is_drained() }
}

internal fn Pool.close(edit self) -> List<tasks.Notify> uses Clock.monotonic {
  @slow_call((edit state) => state.close())
  @sleepers()
}

internal fn Pool.cancel(edit self) -> List<tasks.Notify> uses Clock.monotonic {
  @slow_call((edit state) => state.cancel())
  @sleepers()
}

internal fn Pool.take_last_outcomes(edit self) -> Outcomes<Ending<Output>> {
  var outcomes = Outcomes<Ending<Output>>.new()
  @state.trade_outcomes(edit outcomes)
  outcomes
}

// Makes a call whose time grows with the number of customers or jobs, and keeps count of that time.
inline fn Pool.slow_call<Job: Owned, Output: Owned, R: Owned, E>(
  edit self,
  call: fn(edit Scheduler<Job, Ending<Output>>) -> R fails E,
) -> R fails E {
  began = Clock.monotonic()
  answer = call(edit @state) catch failure {
    @lock_waits.add_slow_call(Clock.monotonic() - began)
    fail failure
  }

  @lock_waits.add_slow_call(Clock.monotonic() - began)
  answer
}

inline fn Pool.start_job(edit self, worker: Worker, time: MonotonicTime) -> Started<Job>? {
  ticket = try @state.start(worker, time)
  @relay.hear_from(worker)
  @lock_waits.begin_job(worker)
  Started { ticket, time }
}

inline fn Pool.finish_job(
  edit self,
  worker: Worker,
  take ending: Ending<Output>,
  now: MonotonicTime,
) {
  if @state.running_since(worker) is some(time) { @relay.record_job(now - time) }
  @state.finish(worker, ending, now)
}

// Returns whoever should be woken after a change.
fn Pool.sleepers(edit self) -> List<tasks.Notify> {
  if @state.is_drained() { return @has_work + [@has_outcomes, @needs_watching] }
  var sleepers = List<tasks.Notify>()
  while @state.next_to_wake() is some(worker) { @relay.join(worker) }
  while @relay.next() is some(worker) { sleepers.push(@has_work[worker]) }
  if @state.discard_count() > 0 { sleepers.push(@has_work[@cleaner()]) }
  if @call_reader() is some(signal) { sleepers.push(signal) }
  if @call_watchdog() is some(signal) { sleepers.push(signal) }
  sleepers
}

// Returns the watchdog's signal if there's a line that it doesn't know of.
fn Pool.call_watchdog(edit self) -> tasks.Notify? {
  if @is_watched or not @relay.has_line() { return none }
  @is_watched = true
  @needs_watching
}

// Returns the reader's signal if it has enough to read. A batch stays far below both limits on
// unread outcomes, so that waiting for one isn't what makes the pool reject jobs.
inline fn Pool.call_reader(edit self) -> tasks.Notify? {
  limit = min(@state.config.outcome_capacity, @state.config.outcomes_per_customer)
  batch = if @relay.has_line() { min(outcome_batch, limit / 8) } else { 0 }
  if @is_reader_due or @state.unread_outcomes() <= batch { return none }
  @is_reader_due = true
  @has_outcomes
}
