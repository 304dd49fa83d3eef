// Makes all of the pool's decisions. It has no threads, locks or clock of its own, so the calls
// that depend on the time are given it.

part scheduler_rules

import ./config { BadConfig, Config }
import ./discards { Discards }
import ./fifo { Fifo }
import ./incidents { Incident, Report }
import ./jobs { Fate, JobId, Outcome, Rejection, Selection, Ticket }
import ./lane { Lane }
import ./routes { Routes, is_route_of }
import ./search { find_shard }
import ./shards { Customer, Refusal, Shards, keeps_overlap_limit, overlap }
import ./strikes { Strikes }
import ./unread { Unread, share }
import ./worker_set { Worker, WorkerSet, worker_range }
import ./workers { Activity, Run, Workers }

// Where a new job goes: on a worker's queue, or into quarantine from this time on.
type Place = queued_on(Worker) | held_from(MonotonicTime)

// It's unique because a copy would settle each of its jobs a second time.
pub unique type Scheduler<Job: Owned, Output: Owned> {
  pub readonly config: Config,
  shards: Shards,
  routes: Routes = Routes(),
  workers: Workers<Job>,
  lane: Lane<Job>,
  strikes: Strikes = Strikes(),
  incidents: Map<Customer, Incident> = Map(),
  leavers: Set<Customer> = Set(),
  outcomes: Unread<Output> = Unread(),
  next_id: JobId = 0,
  discards: Discards<Job>,
  is_closed: Bool = false,

  // How many accepted jobs have no outcome yet.
  pub readonly unsettled: Size = 0,

  // Only proofs use these: the customer of each job that was accepted, and every outcome taken.
  owners: ProofOnly<List<Customer>> = proof_only([]),
  taken: ProofOnly<List<Outcome<Output>>> = proof_only([]),
} where 0 < config.workers < config.workers + config.lane_workers < worker_range
  claim @shards.config == @config
  claim @owners.size == @next_id and @unsettled == @next_id - @history().size

  // Each accepted job is queued, running or held, or else has an outcome. It's a claim on calls,
  // and not on the type, since a helper can have jobs in hand.
  claim every pub method {
    if (old self).is_balanced() { @is_balanced() }
  }
  claim every method except [
    submit,
    submit_by,
    dispatch_all,
    finish_late,
    record_overrun,
    reject_all,
    reject,
    settle,
  ] { @has_gained(old self, []) }

  claim every pub method except [submit, submit_by] { @owners == old @owners }
  claim every pub method except [next_outcome, trade_outcomes] { identical(@taken, old @taken) }

  // The cache has only a customer's true shard, and never a suspect's or a leaver's.
  claim every customer: Customer {
    if @routes.get(customer) is some(route) {
      is_route_of(route, @shards.of(customer))
        and not @lane.has(customer)
        and not @leavers.has(customer)
    }
  }

  // Outside the lane, a job is only ever on one of its customer's workers, and no suspect's is
  // queued.
  claim every worker: Worker {
    every customer: Customer {
      if worker < @config.workers and @workers.serves(worker, customer) {
        @shards.of(customer).has(worker)
          and not (@lane.has(customer) and @workers.has_queued(worker, customer))
      }
    }
  }

  // The lane has only the trials of suspects, one to a worker and one for each suspect.
  claim every worker: Worker { worker < @config.workers or @workers.job_count(worker) <= 1 }
  claim every worker: Worker {
    every customer: Customer {
      if worker >= @config.workers and @workers.serves(worker, customer) {
        worker < @config.total_workers()
          and @lane.standing(customer) is :on_trial
          and every other: Worker {
            other < @config.workers or other == worker or not @workers.serves(other, customer)
          }
      }
    }
  }

  // Whoever is stalling a worker has an incident that a rejection can be put down to.
  claim every worker: Worker {
    if @workers.doing(worker) is :stalled(culprit) { @incidents.has(culprit) }
  }

  // Nothing is held against a number that has no shard, so whoever gets it next starts afresh.
  claim every customer: Customer {
    if @shards.of(customer).is_empty() { @has_clean_record(customer) }
  }

  // A customer that's leaving is gone as soon as no worker has a job of its.
  claim every pub method {
    if (old self).has_no_idle_leaver() { @has_no_idle_leaver() }
  }

  // The settings never change. Nor does a shard until its customer has gone, and nobody joins or
  // leaves unless it's named in one of the four calls for that. Each has its own claim.
  claim every pub method { @config == old @config }
  claim every method except [add_customer, assign, retire, evict, mark_as_leaving] {
    every other: Customer { @keeps_or_frees(old self, other) }
  }

  // Only the two calls that can see an overrun, and `release`, change strikes or who's in
  // quarantine, until a customer has gone. Each has its own claim.
  claim every method except [
    finish,
    tick,
    finish_late,
    end_any_trial,
    stall_workers,
    strike,
    release,
    end_quarantine,
  ] {
    every other: Customer {
      @judges_alike(old self, other) or @has_removed(old self, other)
    }
  }

  // Only `start`, `finish` and `tick` change the record of whose job is running, and since when.
  claim every method except [start, finish, tick, stall_workers] {
    every worker: Worker { @workers.doing(worker) == (old @workers).doing(worker) }
  }

// A job that's refused or rejected is dropped in that call, which runs its cleanup. If you hold a
// lock around your calls, pass `keeps_discards`, and get such jobs from `take_discard` instead.
pub fn Scheduler.new(
  config: Config = Config {},
  keeps_discards: Bool = false,
) -> Scheduler<Job, Output> fails BadConfig {
  claim if succeeds {
    result.config == config
      and result.is_balanced()
      and result.has_no_idle_leaver()
      and (every customer: Customer {
        not result.is_quarantined(customer) and result.strikes.of(customer).is_empty()
      })
      and every worker: Worker { result.workers.doing(worker) is :idle }
  }

  checked = config.checked()
  Scheduler {
    config: checked,
    shards: Shards(checked),
    workers: Workers<Job>.new(),
    lane: Lane<Job>.new(config),
    discards: Discards<Job>.new(keeps_discards),
  }
}

// Chooses a shard for a new customer.
pub fn Scheduler.add_customer(edit self, customer: Customer) fails Refusal {
  claim if succeeds {
    (old self).shard(customer) is none and @shard(customer) is not none
  }

  claim if fails { identical(self, old self) }
  claim if succeeds { @has_clean_record(customer) }
  claim every other: Customer { other == customer or @keeps(old self, other) }

  if @shards.seat(customer) is not none { fail :already_assigned }
  @shards.assign(customer, find_shard(@shards, customer))
}

// Gives a new customer the workers that you name, such as those that it had before a restart.
pub fn Scheduler.assign(edit self, customer: Customer, shard: [Worker]) fails Refusal {
  claim if succeeds {
    (old self).shard(customer) is none
      and every worker: Worker { @shards.of(customer).has(worker) == shard.has(worker) }
  }

  claim if fails { identical(self, old self) }
  claim if succeeds { @has_clean_record(customer) }
  claim every other: Customer { other == customer or @keeps(old self, other) }

  // Each refusal gives a true reason.
  claim if fails :already_assigned { not @shards.of(customer).is_empty() }
  claim if fails :wrong_size { WorkerSet.from_list(shard).list().size != @config.shard_size }
  claim if fails :no_such_worker(worker) { shard.has(worker) and worker >= @config.workers }
  claim never fails :no_shard_left | :search_limit_reached
  claim if fails :overlaps(other) {
    overlap(WorkerSet.from_list(shard).list(), @shards.of(other)) > @config.max_overlap
  }

  @shards.assign(customer, WorkerSet.from_list(shard))
}

// Has a customer leave once its queued and running jobs are done. Its new jobs are refused, and any
// that are held in quarantine are rejected.
pub fn Scheduler.retire(edit self, customer: Customer) fails Rejection {
  claim fails == (old @shards).of(customer).is_empty()
  claim if fails { fails :unknown_customer and identical(self, old self) }
  claim if succeeds { @has_begun_to_leave(old self, customer) }

  @mark_as_leaving(customer)
  @reject_all(@lane.take_held(customer), :leaving)
  @remove_if_done(customer)
}

// Has a customer leave once its running jobs are done. Its new jobs are refused, and all that
// haven't started are rejected, oldest first.
pub fn Scheduler.evict(edit self, customer: Customer) fails Rejection {
  claim fails == (old @shards).of(customer).is_empty()
  claim if fails { fails :unknown_customer and identical(self, old self) }
  claim if succeeds { @has_begun_to_leave(old self, customer) }
  claim every worker: Worker { not @workers.has_queued(worker, customer) }

  @mark_as_leaving(customer)
  queues = @workers_for(customer).filter(worker => @workers.has_queued_job_of(worker, customer))

  // A suspect's only queued job is its trial, which is older than those that are held.
  @reject_all(@workers.withdraw(customer, queues), :leaving)
  @reject_all(@lane.take_held(customer), :leaving)
  @remove_if_done(customer)
}

// Whether a customer has been told to leave, and hasn't gone yet. It goes as soon as no worker has
// a job of its, and then has no shard.
pub fn Scheduler.is_leaving(self, customer: Customer) -> Bool { @leavers.has(customer) }

// Lets a suspect out of quarantine, with no more trials to pass. If a lane worker has started its
// trial, it's out when that worker comes back, since only a suspect's job may be running there.
pub fn Scheduler.release(edit self, customer: Customer) fails Rejection {
  spec was_suspect = (old self).is_quarantined(customer)

  claim fails == (old @shards).of(customer).is_empty()
  claim if fails { fails :unknown_customer }
  claim was_suspect or identical(self, old self)
  claim @is_quarantined(customer) == (old self).is_running_trial(customer)
  claim if was_suspect and not @is_quarantined(customer) { @strikes.of(customer).is_empty() }
  claim not @has_blamed(old self, customer) and @judges_only(old self, customer)
  claim every other: Customer { other == customer or @keeps(old self, other) }

  if @shards.seat(customer) is none { fail :unknown_customer }
  if not @lane.has(customer) { return }
  if @trial_worker(customer) is some(worker) and @is_busy(worker) { return @lane.pardon(customer) }
  @end_quarantine(customer)

  // A trial that finds no room may have been the last job of a customer that's leaving.
  @remove_if_done(customer)

  // Nobody else's job has left a worker, so no other leaver is left without one.
  prove every other: Customer {
    if other != customer and (old @workers).serves_anywhere(other) {
      @workers.serves_anywhere(other)
    }
  }
}

// Returns a customer's workers, in rising order.
pub fn Scheduler.shard(self, customer: Customer) -> List<Worker>? {
  claim if result is some(workers) {
    workers == @shards.of(customer) and workers.size == @config.shard_size
  } else {
    @shards.of(customer).is_empty()
  }

  @shards.get(customer)
}

pub fn Scheduler.is_quarantined(self, customer: Customer) -> Bool { @lane.has(customer) }

// Queues a job on the least busy of its customer's workers, or holds it if the customer is in
// quarantine. If this fails, the job has no id, and won't have an Outcome.
pub fn Scheduler.submit(edit self, customer: Customer, take job: Job, now: MonotonicTime) -> JobId
    fails Rejection {
  claim if succeeds {
    result == old @owners.size and @owners == old @owners + [customer]
  } else {
    @owners == old @owners
  }

  @submit_by(customer, job, () => now)
}

// The same as `submit`, for a clock that's slow to read. Most jobs don't need the time.
pub inline fn Scheduler.submit_by(
  edit self,
  customer: Customer,
  take job: Job,
  clock: fn() -> MonotonicTime,
) -> JobId fails Rejection {
  spec was_behind = (old self).unread_outcomes() >= old @config.outcome_capacity
    or share((old @outcomes).contents(), customer) >= old @config.outcomes_per_customer
  spec was_open = not old @is_closed and not was_behind and not (old self).is_leaving(customer)

  // In quarantine or out of it, these refusals come first, and nobody is blamed for them.
  claim fails :closed == old @is_closed
  claim fails :outcomes_unread == (not old @is_closed and was_behind)
  claim fails :leaving
    == (not old @is_closed and not was_behind and (old self).is_leaving(customer))
  claim was_open or identical(@incidents, old @incidents)

  // Outside quarantine, a job is accepted just when there's room, and goes to the least busy
  // worker.
  claim if not @is_quarantined(customer) {
    succeeds == (was_open and (old self).has_room_for(customer))
      and if succeeds { @has_queued_well(old self, result, customer) }
  }

  claim if succeeds {
    result == old @owners.size and @owners == old @owners + [customer]
  } else {
    @owners == old @owners
  }

  place = @find_place(customer, clock) catch reason {
    @discards.add(job)
    fail reason
  }

  id = @next_id
  match place {
    :queued_on(worker) => @workers.enqueue(worker, Ticket { id, customer, job })
    :held_from(now) => @lane.hold(Ticket { id, customer, job }, now)
  }

  // A new job takes nobody else's off a worker, so it leaves no leaver without one.
  prove every other: Customer { @workers.still_serves(old @workers, other) }
  prove every other: Customer {
    if (old @workers).serves_anywhere(other) { @workers.serves_anywhere(other) }
  }

  @next_id += 1
  @unsettled += 1
  @owners = proof_only(@owners + [customer])
  id
}

// Returns a worker that had nothing to do, and has since been given a job. A worker that has just
// finished one may not be named, so it should call `start` again before it sleeps. One that
// ignores its job is named again after each `tick`.
pub fn Scheduler.next_to_wake(edit self) -> Worker? { @workers.next_to_wake() }

// Hands a worker its next job, or returns none if it has none or hasn't finished its last. A worker
// that the pool hasn't got never has one.
pub fn Scheduler.start(edit self, worker: Worker, now: MonotonicTime) -> Ticket<Job>? {
  // Outside quarantine a job runs only on its customer's workers, and inside it only in the lane.
  claim if result is some(ticket) {
    if @is_quarantined(ticket.customer) {
      @config.workers <= worker < @config.total_workers()
    } else {
      @shards.of(ticket.customer).has(worker)
    }
  }

  // An idle worker is never refused a job that's queued for it.
  claim (result is not none) == (not (old self).is_busy(worker) and (old self).has_queue(worker))

  // The job is recorded as its own customer's, from now.
  claim @workers.changes_only(old @workers, worker)
  claim @workers.doing(worker)
    == if result is some(ticket) {
      :running(Run { id: ticket.id, customer: ticket.customer, started: now })
    } else {
      (old @workers).doing(worker)
    }

  @workers.start(worker, now)
}

// Whether a worker has started a job, and hasn't finished it.
pub fn Scheduler.is_busy(self, worker: Worker) -> Bool { @workers.activity(worker) is not :idle }

// Returns when a worker started its job, unless it has none or that's been reported as stuck.
pub fn Scheduler.running_since(self, worker: Worker) -> MonotonicTime? {
  if @workers.activity(worker) is :running(run) { run.started } else { none }
}

// Whether a worker has jobs that it hasn't started.
pub fn Scheduler.has_queue(self, worker: Worker) -> Bool { @workers.has_queue(worker) }

// Records that a worker has come back from the job that `start` gave it. If that job overran, it's
// stuck, whether or not `tick` had noticed, and `output` is dropped. It panics if the worker has
// no job.
pub inline fn Scheduler.finish(edit self, worker: Worker, take output: Output, now: MonotonicTime) {
  claim every other: Customer {
    if @has_blamed(old self, other) { (old self).is_overrunning(other, worker, now) }
  }

  claim every other: Worker {
    @workers.doing(other) == if other == worker { :idle } else { (old @workers).doing(other) }
  }

  activity = @workers.finish(worker)

  // Only this job's customer can have been left with no job.
  prove every other: Customer {
    activity.customer() == other or @workers.still_serves(old @workers, other)
  }

  if activity is :running(run) and not @has_overrun(run, now) {
    @settle(run.id, run.customer, :completed(output))
    @end_any_trial(worker, run.customer, true, now)
    if not @leavers.is_empty() { @remove_after_job(worker, run.customer) }
  } else {
    @finish_late(worker, activity, now)
  }

  prove every other: Customer {
    if activity.customer() == other {
      not @is_idle_leaver(other)
    } else {
      @workers.still_serves(old @workers, other)
    }
  }
}

// Reports the jobs that have overrun, moves the ones that were queued behind them, and looks after
// the quarantine lane. Call it several times in each `time_limit`.
//
// `spared` names any workers whose jobs may be over, though you haven't been able to call `finish`
// yet. Those jobs are left for `finish` or a later tick to judge.
pub fn Scheduler.tick(edit self, now: MonotonicTime, spared: [Worker] = []) {
  claim every other: Customer {
    if @has_blamed(old self, other) {
      any worker: Worker {
        (old self).is_overrunning(other, worker, now) and not spared.has(worker)
      }
    }
  }

  // Just the jobs that have overrun, and aren't spared, stall their workers.
  claim every worker: Worker {
    @workers.doing(worker)
      == if (old self).overdue_run(worker, now, spared) is some(run) {
        :stalled(run.customer)
      } else {
        (old @workers).doing(worker)
      }
  }

  @stall_workers(@overdue_runs(now, spared), now)
  @expire_held_jobs(now)
  @begin_trials(now)
  @workers.remind_idle()
}

// Removes and returns the oldest outcome. They're kept until you take them.
pub fn Scheduler.next_outcome(edit self) -> Outcome<Output>? {
  claim identical(@history(), (old self).history())
  claim if result is some(outcome) {
    identical(@taken, old @taken + [outcome])
  } else {
    identical(@taken, old @taken) and identical(@taken, @history())
  }

  @taken = proof_only(@taken + @outcomes.contents().first_items(1))
  @outcomes.pop()
}

// Takes all of the outcomes at once, in exchange for an empty queue whose memory is used again.
pub fn Scheduler.trade_outcomes(edit self, edit empty: Fifo<Outcome<Output>>) {
  require empty.is_empty()
  claim identical(@history(), (old self).history()) and identical(@taken, @history())
  claim identical(@taken, old @taken + empty.contents())

  @taken = proof_only(@history())
  @outcomes.trade(edit empty)
}

// Removes and returns the newest job that was refused or rejected, if `keeps_discards` was passed.
pub fn Scheduler.take_discard(edit self) -> Job? { @discards.take_newest() }

pub fn Scheduler.discard_count(self) -> Int { @discards.size() }

pub fn Scheduler.has_outcomes(self) -> Bool { @outcomes.size() > 0 }

pub fn Scheduler.unread_outcomes(self) -> Int { @outcomes.size() }

// Returns every customer that has had an overrun and hasn't gone, in the order of their first.
pub fn Scheduler.culprits(self) -> List<Customer> { @incidents.keys() }

// Says who was affected by a customer's latest spell of overruns, if it has had any.
pub fn Scheduler.report(self, culprit: Customer) -> Report? {
  (try @incidents.get(culprit)).report(@shards, @workers, @lane.has(culprit))
}

// Takes no more jobs. The queued ones still run, but those held in quarantine are rejected, since
// they could keep the pool open for as long as `hold_limit`.
pub fn Scheduler.close(edit self) {
  @is_closed = true
  @reject_all(@lane.take_all(), :closed)
}

// Closes the pool, and rejects every job that hasn't started.
pub fn Scheduler.cancel(edit self) {
  @close()
  for worker in 0..@config.total_workers() { @reject_all(@workers.take_queue(worker), :closed) }
  @remove_any_done(@leavers.keys())
}

// Whether the pool is closed, and every job has its outcome.
pub fn Scheduler.is_drained(self) -> Bool { @is_closed and @unsettled == 0 }

fn Scheduler.finish_late(edit self, worker: Worker, activity: Activity, now: MonotonicTime) {
  proved require if activity.customer() is some(customer) { @has_come_back(worker, customer) }
  proved require if activity is :stalled(culprit) { @incidents.has(culprit) }
  claim every jobs: Selection {
    @found(jobs) == (old self).found(jobs) + activity.pending(jobs)
  }

  claim every other: Customer {
    if @has_blamed(old self, other) { activity is :running(run) and run.customer == other }
  }

  claim every other: Customer {
    if activity.customer() == other {
      not @is_idle_leaver(other)
    } else {
      @workers.still_serves(old @workers, other)
    }
  }

  culprit = match activity {
    :idle => panic("finish was called for a worker that has no job")
    :running(run) => {
      @record_overrun(worker, run, now)
      @strike(run.customer, now)
      run.customer
    }
    :stalled(customer) => customer
  }

  @incidents[culprit].add_return(worker, @shards.next_arrival)
  @end_any_trial(worker, culprit, false, now)
  @remove_after_job(worker, culprit)
}

inline fn Scheduler.end_any_trial(
  edit self,
  worker: Worker,
  customer: Customer,
  has_passed: Bool,
  now: MonotonicTime,
) {
  proved require @has_come_back(worker, customer)
  claim every other: Customer { not @has_blamed(old self, other) }

  claim every other: Customer { @workers.still_serves(old @workers, other) }

  is_trial = worker >= @config.workers
  if is_trial and @lane.end_trial(customer, has_passed, now) { @end_quarantine(customer) }
}

fn Scheduler.overdue_runs(self, now: MonotonicTime, spared: [Worker]) -> List<(Worker, Run)> {
  claim every found in result {
    @is_overrunning(found.1.customer, found.0, now) and not spared.has(found.0)
  }

  claim @are_running(result)
  claim every worker: Worker {
    result.any(found => found.0 == worker) == (@overdue_run(worker, now, spared) is not none)
  }

  prove every worker: Worker {
    if @workers.doing(worker) is :running(run) {
      @workers.serves(worker, run.customer) and worker < @config.total_workers()
    }
  }

  var overdue = List<(Worker, Run)>()
  for worker in 0..@config.total_workers() {
    // The list is in order of worker, so none is in it twice.
    invariant @are_running(overdue) and every found in overdue { found.0 < worker }

    // The list has just the overdue workers that have been looked at.
    invariant every other: Worker {
      overdue.any(found => found.0 == other)
        == (other < worker and @overdue_run(other, now, spared) is not none)
    }

    if @workers.activity(worker) is :running(run)
        and @has_overrun(run, now)
        and not spared.has(worker) {
      overdue.push((worker, run))
    }
  }

  overdue
}

fn Scheduler.stall_workers(edit self, overdue: [(Worker, Run)], now: MonotonicTime) {
  proved require @are_running(overdue)
  claim @has_stalled(old self, overdue)
  claim every other: Customer {
    if @has_blamed(old self, other) {
      any found in overdue { found.1.customer == other }
    }
  }

  claim if (old self).has_no_idle_leaver() { @has_no_idle_leaver() }

  // They're all stalled before any job is moved, so that none is moved onto another of them.
  for done, (worker, run) in overdue {
    invariant @has_stalled(old self, overdue[..done]) and @are_running(overdue[done..])
    invariant @has_gained(old self, [])
    invariant every other: Customer { @workers.still_serves(old @workers, other) }

    @record_overrun(worker, run, now)
    @workers.stall(worker, run.customer)
  }

  for (worker, run) in overdue {
    invariant @has_stalled(old self, overdue)
    invariant if (old self).has_no_idle_leaver() { @has_no_idle_leaver() }

    spec before = @workers
    @strike(run.customer, now)
    prove @workers.serves(worker, run.customer)
    prove every other: Customer {
      if before.serves_anywhere(other) { @workers.serves_anywhere(other) }
    }
  }

  for (worker, _) in overdue {
    invariant @has_stalled(old self, overdue)
    invariant if (old self).has_no_idle_leaver() { @has_no_idle_leaver() }

    @move_queue(worker)
  }
}

// A job that can't be moved is rejected, and may have been the last of a customer that's leaving.
fn Scheduler.move_queue(edit self, worker: Worker) {
  proved require @workers.doing(worker) is :stalled(_)
  claim if (old self).has_no_idle_leaver() { @has_no_idle_leaver() }

  leaving =
    Set.of(@workers.queued_customers(worker).filter(customer => @is_leaving(customer))).keys()
  @dispatch_all(@workers.take_queue(worker))
  @remove_any_done(leaving)
  prove every other: Customer {
    if @leavers.has(other) and not leaving.has(other) { @workers.still_serves(old @workers, other) }
  }
}

fn Scheduler.expire_held_jobs(edit self, now: MonotonicTime) {
  expired = @lane.take_expired(now)

  // Held jobs often expire anyway, so it's someone else's doing only if no trial can run.
  lane_workers = List.filled_by(@config.lane_workers, i => u8(@config.workers + i))
  if lane_workers.all(worker => @workers.is_stalled(worker)) {
    for ticket in expired {
      blame_rejection(edit @incidents, @workers, ticket.customer, lane_workers)
    }
  }

  @reject_all(expired, :held_too_long)
}

fn Scheduler.begin_trials(edit self, now: MonotonicTime) {
  claim every other: Customer { @workers.still_serves(old @workers, other) }

  for worker in @config.workers..@config.total_workers() {
    if @workers.load(worker) > 0 { continue }
    trial = @lane.begin_trial(now) else return
    @workers.enqueue(worker, trial)
  }
}

// Decides where a new job goes, or why it's refused.
inline fn Scheduler.find_place(edit self, customer: Customer, clock: fn() -> MonotonicTime) -> Place
    fails Rejection {
  if @is_closed { fail :closed }
  if @outcomes.size() >= @config.outcome_capacity
      or @outcomes.has_at_least(@config.outcomes_per_customer, customer) {
    fail :outcomes_unread
  }

  if @quick_choice(customer) is some(worker) { return :queued_on(worker) }
  if @is_leaving(customer) { fail :leaving }
  now = clock()
  if not @lane.has(customer) { return :queued_on(@choose_worker(customer)) }
  if @lane.is_full(customer) { fail :quarantine_full }
  :held_from(now)
}

// Returns the worker that `choose_worker` would choose, if the customer's route is at hand and has
// room.
inline fn Scheduler.quick_choice(self, customer: Customer) -> Worker? {
  claim if result is some(worker) {
    @is_best_for(worker, customer) and not @lane.has(customer) and not @leavers.has(customer)
  }

  (worker, load) = @workers.least_busy(try @routes.get(customer))
  if load < @config.queue_capacity and not @workers.is_stalled(worker) { worker } else { none }
}

// Returns the least busy of a customer's workers, if that has room.
fn Scheduler.choose_worker(edit self, customer: Customer) -> Worker fails Rejection {
  proved require not @lane.has(customer)
  claim succeeds == @has_room_for(customer) and if succeeds { @is_best_for(result, customer) }
  claim never fails :closed | :outcomes_unread | :leaving

  shard = @shards.workers_at(@shards.seat(customer) else fail :unknown_customer)
  if not @is_leaving(customer) { @routes.remember(customer, shard, @shards.size()) }
  (worker, load) = @workers.least_busy(shard)
  is_stalled = @workers.is_stalled(worker)
  if is_stalled or load >= @config.queue_capacity {
    blame_rejection(edit @incidents, @workers, customer, shard)
    fail if is_stalled { :shard_stalled } else { :queues_full }
  }

  worker
}

// Gives accepted jobs to their customers' own workers, and rejects any that finds no room.
fn Scheduler.dispatch_all(edit self, take tickets: List<Ticket<Job>>) {
  proved require every ticket in tickets { not @lane.has(ticket.customer) }
  claim @has_gained(old self, tickets) and identical(@lane, old @lane)
  claim every other: Customer { @workers.still_serves(old @workers, other) }

  for done, ticket in take tickets {
    invariant @has_gained(old self, (old tickets)[..done])

    worker = @choose_worker(ticket.customer) catch reason {
      @reject(ticket, reason)
      continue
    }

    @workers.enqueue(worker, ticket)
  }
}

fn Scheduler.has_overrun(self, run: Run, now: MonotonicTime) -> Bool {
  now - run.started > @config.time_limit
}

fn Scheduler.record_overrun(edit self, worker: Worker, run: Run, now: MonotonicTime) {
  proved require not @shards.of(run.customer).is_empty()
  claim @has_found(old self, run.id, run.customer) and @incidents.has(run.customer)

  @settle(run.id, run.customer, :stuck(worker))
  if not @has_open_incident(run.customer, now) {
    @incidents[run.customer] = Incident(run.customer, now)
  }

  @incidents[run.customer].add_overrun(worker, @workers.queued_customers(worker), now)
}

fn Scheduler.has_open_incident(self, culprit: Customer, now: MonotonicTime) -> Bool {
  incident = @incidents.get(culprit) else return false
  @lane.has(culprit)
    or now - incident.last_overrun <= @config.overrun_window
    or not incident.still_stalled(@workers).is_empty()
}

// Puts a rejection down to whoever is stalling the workers that the job could have used.
fn blame_rejection<Job: Owned>(
  edit incidents: Map<Customer, Incident>,
  crew: Workers<Job>,
  customer: Customer,
  usable: [u8],
) {
  proved require every worker: Worker {
    if crew.doing(worker) is :stalled(culprit) { incidents.has(culprit) }
  }

  claim every other: Customer { incidents.has(other) == (old incidents).has(other) }

  for culprit in crew.culprits(usable) { incidents[culprit].add_rejection(customer) }
}

// Counts an overrun against its customer. This is the only way into quarantine.
fn Scheduler.strike(edit self, culprit: Customer, now: MonotonicTime) {
  proved require @lane.has(culprit) or not @shards.of(culprit).is_empty()
  claim every other: Customer { other == culprit or @judges_alike(old self, other) }
  claim every other: Customer {
    other == culprit or @workers.still_serves(old @workers, other)
  }

  claim if (old @lane).has(culprit) { identical(self, old self) }
  claim if not (old @lane).has(culprit) {
    @lane.has(culprit)
      == ((old @strikes).recent(culprit, now, @config).size + 1 >= @config.overruns_to_quarantine)
  }

  if @lane.has(culprit) or not @strikes.add(culprit, now, @config) { return }
  @lane.admit(culprit, now)
  @routes.forget(culprit)
  queued = @workers.withdraw(culprit, @shards.get(culprit) else never)
  if @is_closed { return @reject_all(queued, :closed) }
  if @is_leaving(culprit) { return @reject_all(queued, :leaving) }
  @reject_all(@lane.hold_all(queued, now), :quarantine_full)
}

// Returns the lane worker that has been given a customer's trial, and hasn't come back from it.
fn Scheduler.trial_worker(self, customer: Customer) -> Worker? {
  claim every worker: Worker {
    (result == worker) == (worker >= @config.workers and @workers.serves(worker, customer))
  }

  for worker in @config.workers..@config.total_workers() {
    if @workers.has_job_of(worker, customer) { return worker }
  }

  none
}

// Ends a quarantine. The customer's own workers get any trial that's queued in the lane, and then
// the held jobs.
fn Scheduler.end_quarantine(edit self, customer: Customer) {
  proved require @lane.has(customer) and not @is_running_trial(customer)
  claim not @lane.has(customer) and @strikes.of(customer).is_empty()
  claim @judges_only(old self, customer) and every other: Customer { @keeps(old self, other) }
  claim every other: Customer {
    other == customer and (old @lane).standing(customer) is :on_trial
      or @workers.still_serves(old @workers, other)
  }

  var tickets = List<Ticket<Job>>()
  if @trial_worker(customer) is some(worker) { tickets = @workers.take_queue(worker) }
  tickets.append(@lane.remove(customer))
  @strikes.forgive(customer)
  @dispatch_all(tickets)
}

fn Scheduler.mark_as_leaving(edit self, customer: Customer) fails Rejection {
  claim fails == (old @shards).of(customer).is_empty()
  claim if fails { fails :unknown_customer and identical(self, old self) }
  claim if succeeds {
    @is_leaving(customer) and @has_begun_to_leave(old self, customer)
  }

  if @shards.seat(customer) is none { fail :unknown_customer }
  @routes.forget(customer)
  @leavers.add(customer)
}

// Removes a leaving customer if the job that this worker came back from was its last. The worker's
// own queue is looked at first, since its next job of this customer's is usually near.
fn Scheduler.remove_after_job(edit self, worker: Worker, customer: Customer) {
  claim not @is_idle_leaver(customer)

  if @is_leaving(customer) and not @workers.has_job_of(worker, customer) {
    @remove_if_done(customer)
  }
}

fn Scheduler.remove_any_done(edit self, customers: [Customer]) {
  claim every customer in customers { not @is_idle_leaver(customer) }

  for customer in customers { @remove_if_done(customer) }
}

// Removes a customer that's leaving, unless a worker has a job of its. This is the only way to lose
// a shard.
fn Scheduler.remove_if_done(edit self, customer: Customer) {
  claim @has_removed(old self, customer)
    == ((old self).is_leaving(customer) and not @workers.serves_anywhere(customer))
  claim every other: Customer { other == customer or @keeps(old self, other) }
  claim @judges_only(old self, customer)

  if not @is_leaving(customer) { return }
  if @workers_for(customer).any(worker => @workers.has_job_of(worker, customer)) { return }
  if @lane.has(customer) { @reject_all(@lane.remove(customer), :leaving) }
  @leavers.swap_remove(customer)
  @strikes.forgive(customer)
  forget_in_reports(edit @incidents, customer)
  @shards.remove(customer)
}

// Returns the workers that could have a customer's jobs: its own, and the lane's.
fn Scheduler.workers_for(self, customer: Customer) -> List<Worker> {
  proved require not @shards.of(customer).is_empty()
  claim every worker: Worker {
    if @workers.serves(worker, customer) { result.has(worker) }
  }

  var found = @shards.get(customer) else never
  for worker in @config.workers..@config.total_workers() { found.push(worker) }
  found
}

fn forget_in_reports(edit incidents: Map<Customer, Incident>, customer: Customer) {
  claim every other: Customer {
    incidents.has(other) == (other != customer and (old incidents).has(other))
  }

  incidents.retain((culprit, _) => culprit != customer)
  for _, edit incident in incidents { incident.forget(customer) }
}

fn Scheduler.reject_all(edit self, take tickets: List<Ticket<Job>>, reason: Rejection) {
  claim @has_gained(old self, tickets)

  for done, ticket in take tickets {
    invariant @has_gained(old self, (old tickets)[..done])

    @reject(ticket, reason)
  }
}

inline fn Scheduler.reject(edit self, take ticket: Ticket<Job>, reason: Rejection) {
  claim @has_gained(old self, [ticket])

  @settle(ticket.id, ticket.customer, :rejected(reason))
  @discards.add(ticket.job)
}

inline fn Scheduler.settle(edit self, id: JobId, customer: Customer, take fate: Fate<Output>) {
  claim @has_found(old self, id, customer)

  @outcomes.push(Outcome { id, customer, fate })
  @unsettled = Size.of(@unsettled - 1) else panic("only an unsettled job is settled")
}
