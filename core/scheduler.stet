// Makes all of the pool's decisions. It has no threads, locks or clock of its own, so the calls
// that depend on the time are given it.

import ./config { BadConfig, Config }
import ./jobs { Fate, JobId, Outcome, Rejection, Ticket }
import ./lane { Lane }
import ./search { find_shard }
import ./shards { Customer, Refusal, Shards }
import ./strikes { Strikes }
import ./worker_set { Worker, WorkerSet }
import ./workers { Run, Workers }

// It's unique because a copy would settle each of its jobs a second time.
pub unique type Scheduler<Job: Owned, Output: Owned> {
  pub readonly config: Config,
  shards: Shards,
  workers: Workers<Job>,
  lane: Lane<Job>,
  strikes: Strikes = Strikes(),
  outcomes: Deque<Outcome<Output>> = Deque(),
  next_id: JobId = 0,

  // How many accepted jobs have no outcome yet.
  pub readonly unsettled: Size = 0,
}

pub fn Scheduler.new(config: Config = Config {}) -> Scheduler<Job, Output> fails BadConfig {
  config.check()
  Scheduler {
    config,
    shards: Shards(config),
    workers: Workers<Job>.new(config.total_workers()),
    lane: Lane<Job>.new(config),
  }
}

// Chooses a shard for a new customer.
pub fn Scheduler.add_customer(edit self, customer: Customer) fails Refusal {
  if @shards.by_customer.has(customer) { fail :already_assigned }
  @shards.assign(customer, find_shard(@shards, customer))
}

// Gives a new customer the workers that you name, such as those that it had before a restart.
pub fn Scheduler.assign(edit self, customer: Customer, shard: [Worker]) fails Refusal {
  @shards.assign(customer, WorkerSet.from_list(shard))
}

// Returns a customer's workers, in rising order.
pub fn Scheduler.shard(self, customer: Customer) -> List<Worker>? {
  (try @shards.by_customer.get(customer)).list()
}

pub fn Scheduler.is_quarantined(self, customer: Customer) -> Bool { @lane.has(customer) }

// Queues a job on the least busy of its customer's workers, or holds it if the customer is in
// quarantine. If this fails, the job has no id, and won't have an Outcome.
pub fn Scheduler.submit(edit self, customer: Customer, take job: Job, now: MonotonicTime) -> JobId
    fails Rejection {
  id = @next_id
  @place(Ticket { id, customer, job }, now)
  @next_id += 1
  @unsettled += 1
  id
}

// Hands a worker its next job, or returns none if it has none or hasn't finished its last.
pub fn Scheduler.start(edit self, worker: Worker, now: MonotonicTime) -> Ticket<Job>? {
  @workers.start(worker, now)
}

// Records that a worker has come back from the job that `start` gave it. If that job overran, it's
// stuck, whether or not `tick` had noticed, and `output` is dropped.
pub fn Scheduler.finish(edit self, worker: Worker, take output: Output, now: MonotonicTime) {
  (customer, has_passed) = match @workers.finish(worker) {
    :idle => panic("finish was called for a worker that has no job")
    :running(run) => if @has_overrun(run, now) {
      @record_overrun(worker, run, now)
      (run.customer, false)
    } else {
      @settle(run.id, run.customer, :completed(output))
      (run.customer, true)
    }
    :stalled(culprit) => (culprit, false)
  }

  is_trial = worker >= @config.workers
  if is_trial and @lane.end_trial(customer, has_passed, now) { @release(customer, now) }
}

// Reports the jobs that have overrun, moves the ones that were queued behind them, and looks after
// the quarantine lane. Call it several times in each `time_limit`.
pub fn Scheduler.tick(edit self, now: MonotonicTime) {
  @stall_overdue_workers(now)
  @reject(@lane.take_expired(now), :held_too_long)
  @begin_trials(now)
}

// Removes and returns the oldest outcome. They're kept until you take them.
pub fn Scheduler.next_outcome(edit self) -> Outcome<Output>? { @outcomes.pop_front() }

fn Scheduler.stall_overdue_workers(edit self, now: MonotonicTime) {
  // They're all stalled before any job is moved, so that none is moved onto another of them.
  var overdue = List<Worker>()
  for number in 0..@config.total_workers() {
    worker = u8(number)
    if @workers.activity(worker) is :running(run) and @has_overrun(run, now) {
      @workers.stall(worker, run.customer)
      @record_overrun(worker, run, now)
      overdue.push(worker)
    }
  }

  for worker in overdue { @move_jobs(@workers.take_queue(worker), now) }
}

fn Scheduler.begin_trials(edit self, now: MonotonicTime) {
  for number in @config.workers..@config.total_workers() {
    worker = u8(number)
    if @workers.load(worker) > 0 { continue }
    trial = @lane.begin_trial(now) else return
    @workers.enqueue(worker, trial)
  }
}

// Every job that's queued or moved goes through here, apart from trials.
fn Scheduler.place(edit self, take ticket: Ticket<Job>, now: MonotonicTime) fails Rejection {
  if @lane.has(ticket.customer) { return @lane.hold(ticket, now) }
  shard = @shards.by_customer.get(ticket.customer) else fail :unknown_customer
  worker = @workers.least_busy(shard) else panic("a shard has at least one worker")
  if @workers.is_stalled(worker) { fail :shard_stalled }
  if @workers.load(worker) >= @config.queue_capacity { fail :queues_full }
  @workers.enqueue(worker, ticket)
}

fn Scheduler.move_jobs(edit self, take tickets: List<Ticket<Job>>, now: MonotonicTime) {
  for ticket in take tickets {
    (id, customer) = (ticket.id, ticket.customer)
    @place(ticket, now) catch reason { @settle(id, customer, :rejected(reason)) }
  }
}

fn Scheduler.has_overrun(self, run: Run, now: MonotonicTime) -> Bool {
  now - run.started > @config.time_limit
}

fn Scheduler.record_overrun(edit self, worker: Worker, run: Run, now: MonotonicTime) {
  @settle(run.id, run.customer, :stuck(worker))
  if not @lane.has(run.customer) and @strikes.add(run.customer, now, @config) {
    @quarantine(run.customer, now)
  }
}

fn Scheduler.quarantine(edit self, suspect: Customer, now: MonotonicTime) {
  @lane.admit(suspect, now)
  @move_jobs(@workers.withdraw(suspect, @shards.by_customer[suspect]), now)
}

fn Scheduler.release(edit self, customer: Customer, now: MonotonicTime) {
  @strikes.forgive(customer)
  @move_jobs(@lane.release(customer), now)
}

fn Scheduler.reject(edit self, tickets: [Ticket<Job>], reason: Rejection) {
  for ticket in tickets { @settle(ticket.id, ticket.customer, :rejected(reason)) }
}

fn Scheduler.settle(edit self, id: JobId, customer: Customer, take fate: Fate<Output>) {
  @outcomes.push_back(Outcome { id, customer, fate })
  @unsettled -= 1
}
