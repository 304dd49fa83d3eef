// A worker pool that gives each customer a different small set of workers, so that one customer's
// hanging jobs leave everyone else a way through.
//
// A Scheduler makes the decisions. A Pool runs one on real threads, with one for each worker, one
// for a watchdog, and one for a *cleaner*, which drops the jobs that won't be run. This file has
// the public calls, and pool/ has a part for each of the jobs behind them.

pub module

part pool/cleaner, pool/intake, pool/reader, pool/threads, pool/turns, pool/watchdog

import tasks
import ./core/config { max_threads, max_workers }
import ./core/fifo
import ./core/incidents
import ./core/jobs
import ./core/lock_waits { LockWaits }
import ./core/relay { Relay, patience }
import ./core/scheduler
import ./core/shards
import ./core/worker_set { worker_range }

pub type Scheduler<Job: Owned, Output: Owned> = scheduler.Scheduler<Job, Output>

pub type Config = config.Config
pub type BadConfig = config.BadConfig

pub type Customer = shards.Customer
pub type Worker = worker_set.Worker
pub type Refusal = shards.Refusal

pub type JobId = jobs.JobId
pub type Ticket<Job: Owned> = jobs.Ticket<Job>
pub type Outcome<Output: Owned> = jobs.Outcome<Output>
pub type Outcomes<Output: Owned> = fifo.Fifo<Outcome<Output>>
pub type Fate<Output: Owned> = jobs.Fate<Output>
pub type Rejection = jobs.Rejection

pub type Report = incidents.Report
pub type Affected = incidents.Affected

// How a job ended, when that was within its time limit. It's stopped if it panics, runs out of
// memory or is canceled.
pub type Ending<Output: Owned> = returned(Output) | stopped(tasks.StopReason)

// Make a `locked port` from this, and pass it to `run`.
pub port type Pool<Job: Owned, Output: Owned> {
  state: Scheduler<Job, Ending<Output>>,
  relay: Relay = Relay(),
  lock_waits: LockWaits = LockWaits(),
  signals: Signals,

  // Whether the watchdog is looking every `patience`, as it has to while there's a line.
  is_watched: Bool = false,

  // Whether the reader has been woken, and has yet to take the outcomes.
  is_reader_due: Bool = false,

  // Refused jobs that their callers are about to take back. A value that has a cleanup can only get
  // into a new unit of work by way of a port.
  refused: List<(tasks.UnitId, Job)> = [],
}

pub fn Pool.new(config: Config = Config {}) -> Pool<Job, Output> fails BadConfig uses tasks {
  Pool {
    state: Scheduler<Job, Ending<Output>>.new(config, keeps_discards: true),
    signals: Signals(),
  }
}

// Chooses a shard for a new customer.
pub fn Pool.add_customer(edit self, customer: Customer) fails Refusal uses Clock.monotonic {
  @slow_call((edit state) => state.add_customer(customer))
}

// Gives a new customer the workers that you name.
pub fn Pool.assign(edit self, customer: Customer, shard: [Worker]) fails Refusal
    uses Clock.monotonic {
  @slow_call((edit state) => state.assign(customer, shard))
}

// Has a customer leave once its queued and running jobs are done. Its new jobs are refused, and any
// that are held in quarantine are rejected. This doesn't wait.
pub fn Pool.retire(edit self, customer: Customer) fails Rejection uses Clock.monotonic, tasks {
  @slow_call((edit state) => state.retire(customer))
  wake(@sleepers())
}

// The same as `retire`, but it rejects all of the customer's jobs that haven't started.
pub fn Pool.evict(edit self, customer: Customer) fails Rejection uses Clock.monotonic, tasks {
  @slow_call((edit state) => state.evict(customer))
  wake(@sleepers())
}

// Whether a customer has been retired or evicted, and a worker still has a job of its.
pub fn Pool.is_leaving(self, customer: Customer) -> Bool { @state.is_leaving(customer) }

// Lets a suspect out of quarantine, with no more trials to pass. This doesn't wait. If a lane
// worker has started its trial, it's out when that worker comes back.
pub fn Pool.release(edit self, customer: Customer) fails Rejection uses Clock.monotonic, tasks {
  @slow_call((edit state) => state.release(customer))
  wake(@sleepers())
}

pub fn Pool.shard(self, customer: Customer) -> List<Worker>? { @state.shard(customer) }

pub fn Pool.is_quarantined(self, customer: Customer) -> Bool { @state.is_quarantined(customer) }

// Accepts a job, without waiting for room. If this fails, the job has no id, and won't have an
// Outcome. Its cleanup may then run in this call, or later.
pub fn submit<Job: Owned, Output: Owned>(
  pool: port Pool<Job, Output>,
  customer: Customer,
  take job: Job,
) -> JobId fails Rejection uses Clock.monotonic, tasks {
  (id, sleeper) = pool.accept(customer, job) catch refusal {
    // The caller may be main's own task, where a cleanup's panic would end the program.
    if refusal.left_for is some(caller) {
      tasks.isolated(() => { _ = pool.take_refused(caller) }) catch _ {}
    }

    fail refusal.reason
  }

  // If the caller is stopped before this line, the next tick makes up for it.
  if sleeper is some(signal) { signal.wake_all() }
  id
}

// Returns how many accepted jobs have no outcome yet.
pub fn Pool.unsettled(self) -> Size { @state.unsettled }

// Returns every customer that has had an overrun, and hasn't gone.
pub fn Pool.culprits(edit self) -> List<Customer> uses Clock.monotonic {
  @slow_call((edit state) => state.culprits())
}

// Says who was affected by a customer's latest spell of overruns, if it has had any.
pub fn Pool.report(edit self, culprit: Customer) -> Report? uses Clock.monotonic {
  @slow_call((edit state) => state.report(culprit))
}

// Runs the pool while `body` submits jobs. `body` and `on_outcome` are two tasks on this thread.
//
// When `body` returns, the pool closes, and this returns its result once the queued jobs have run.
// If `body` fails, or the caller or the threads are canceled, the queued jobs are rejected and the
// running ones are canceled. Either way, `on_outcome` has then been called once for every accepted
// job, and each of those has been cleaned up.
//
// A package can't start threads unless it's trusted with all of a program's rights. So call this
// from main's own task, and start them for it:
//
//     threads: count => cores.each(count, thread => shardpool.serve(Previews, thread, render))
pub fn run<Job: Owned, Output: Copy + Owned, R: Owned, E: Copy>(
  pool: port Pool<Job, Output>,
  threads: fn(Int),
  on_outcome: concurrent fn(take Outcome<Ending<Output>>),
  body: concurrent fn() -> R fails E,
) -> R fails E uses Clock.monotonic, tasks {
  (_, answer, _) = tasks.all(
    () => threads(pool.thread_count()),
    () => {
      answer = body()
      wake(pool.close())
      answer
    },
    () => deliver(pool, on_outcome),
  ) catch failure {
    deliver_the_rest(pool, on_outcome)
    fail failure
  }

  deliver_the_rest(pool, on_outcome)
  answer
}

// Does the job of one of `run`'s threads, until the pool has drained or is canceled. A worker's
// thread calls `work` for each of its jobs. A thread that `run` didn't ask for has nothing to do.
pub fn serve<Job: Owned, Output: Copy + Owned>(
  pool: port Pool<Job, Output>,
  thread: Int,
  work: concurrent fn(Worker, Ticket<Job>) -> Output,
) uses Clock.monotonic, tasks {
  config = pool.config()
  match pool.role(thread) else return {
    :watchdog => run_watchdog(pool, config)
    :worker(worker) => run_jobs(pool, worker, config, work)
    :cleaner => run_cleaner(pool)
    :worker_and_cleaner(worker) => {
      run_jobs(pool, worker, config, work)
      clean_up_the_rest(pool)
    }
  }
}
