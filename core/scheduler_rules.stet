// The terms that the Scheduler's claims use, and the rules that follow from those claims.

part of scheduler

// Whether the worker is running a job of this customer's, and has been for longer than the limit.
spec fn Scheduler.is_overrunning(
  self,
  customer: Customer,
  worker: Worker,
  now: MonotonicTime,
) -> Bool {
  @workers.doing(worker) is :running(run)
    and run.customer == customer
    and now - run.started > @config.time_limit
}

// Whether a customer has been put in quarantine, or given a strike that counts toward that.
spec fn Scheduler.has_blamed(self, before: Scheduler<Job, Output>, customer: Customer) -> Bool {
  @lane.has(customer) and not before.lane.has(customer)
    or not @strikes.of(customer).is_empty() and @strikes.of(customer) != before.strikes.of(customer)
}

spec fn Scheduler.judges_alike(self, before: Scheduler<Job, Output>, customer: Customer) -> Bool {
  @lane.has(customer) == before.lane.has(customer)
    and @strikes.of(customer) == before.strikes.of(customer)
}

// Whether every other customer's quarantine, strikes and passes are as they were.
spec fn Scheduler.judges_only(self, before: Scheduler<Job, Output>, customer: Customer) -> Bool {
  @lane.changes_only(before.lane, customer)
    and every other: Customer { other == customer or @judges_alike(before, other) }
}

// Whether a lane worker has started a job of this customer's, and hasn't come back.
spec fn Scheduler.is_running_trial(self, customer: Customer) -> Bool {
  any worker: Worker {
    worker >= @config.workers and @workers.doing(worker).customer() == customer
  }
}

spec fn Scheduler.has_clean_record(self, customer: Customer) -> Bool {
  not @leavers.has(customer)
    and not @lane.has(customer)
    and @strikes.of(customer).is_empty()
    and not @incidents.has(customer)
}

spec fn Scheduler.is_idle_leaver(self, customer: Customer) -> Bool {
  @leavers.has(customer) and not @workers.serves_anywhere(customer)
}

spec fn Scheduler.has_no_idle_leaver(self) -> Bool {
  every customer: Customer { not @is_idle_leaver(customer) }
}

spec fn Scheduler.has_removed(self, before: Scheduler<Job, Output>, customer: Customer) -> Bool {
  not before.shards.of(customer).is_empty() and @shards.of(customer).is_empty()
}

// Whether a customer has the shard that it had, if any, and is leaving just if it was.
spec fn Scheduler.keeps(self, before: Scheduler<Job, Output>, customer: Customer) -> Bool {
  @shards.of(customer) == before.shards.of(customer)
    and @leavers.has(customer) == before.leavers.has(customer)
}

spec fn Scheduler.keeps_or_frees(self, before: Scheduler<Job, Output>, customer: Customer) -> Bool {
  @keeps(before, customer) or before.leavers.has(customer) and @has_removed(before, customer)
}

// Whether this customer has gone or is leaving with the shard that it had, and no other is touched.
spec fn Scheduler.has_begun_to_leave(
  self,
  before: Scheduler<Job, Output>,
  customer: Customer,
) -> Bool {
  (@has_removed(before, customer)
      or @leavers.has(customer) and @shards.of(customer) == before.shards.of(customer))
    and every other: Customer { other == customer or @keeps(before, other) }
}

spec fn Scheduler.has_room(self, worker: Worker) -> Bool {
  @workers.doing(worker) is not :stalled(_) and @workers.job_count(worker) < @config.queue_capacity
}

spec fn Scheduler.has_room_for(self, customer: Customer) -> Bool {
  any worker: Worker { @shards.of(customer).has(worker) and @has_room(worker) }
}

// Whether this is a worker of the customer's that has room, and no other that has is less busy.
spec fn Scheduler.is_best_for(self, worker: Worker, customer: Customer) -> Bool {
  @shards.of(customer).has(worker) and @has_room(worker) and every other: Worker {
    if @shards.of(customer).has(other) and @has_room(other) {
      @workers.job_count(worker) <= @workers.job_count(other)
    }
  }
}

// Whether this job is now last in the queue of a worker that was best for it.
spec fn Scheduler.has_queued_well(
  self,
  before: Scheduler<Job, Output>,
  id: JobId,
  customer: Customer,
) -> Bool {
  any worker: Worker {
    before.is_best_for(worker, customer)
      and @workers.queue(worker).last() is some(ticket)
      and ticket.id == id
      and ticket.customer == customer
  }
}

// Whether these are different workers, each of which is running that job.
spec fn Scheduler.are_running(self, runs: [(Worker, Run)]) -> Bool {
  every at, (worker, run) in runs {
    @workers.doing(worker) == :running(run) and every earlier in 0..at { runs[earlier].0 != worker }
  }
}

spec fn Scheduler.overdue_run(self, worker: Worker, now: MonotonicTime, spared: [Worker]) -> Run? {
  :running(run) = @workers.doing(worker) else return none
  if @is_overrunning(run.customer, worker, now) and not spared.has(worker) { run } else { none }
}

// Whether the only change in what workers are doing is that these are stalled by the jobs they had.
spec fn Scheduler.has_stalled(self, before: Scheduler<Job, Output>, runs: [(Worker, Run)]) -> Bool {
  (every (worker, run) in runs { @workers.doing(worker) == :stalled(run.customer) })
    and every worker: Worker {
      runs.any(found => found.0 == worker) or @workers.doing(worker) == before.workers.doing(worker)
    }
}

// Whether this is as it should be when a worker has just come back from this customer's job.
spec fn Scheduler.has_come_back(self, worker: Worker, customer: Customer) -> Bool {
  if worker >= @config.workers {
    @lane.standing(customer) is :on_trial and every other: Worker {
      other < @config.workers or not @workers.serves(other, customer)
    }
  } else {
    @shards.of(customer).has(worker)
  }
}

// No other customer shares more of my workers than the overlap limit. So whatever its jobs do, I
// have a worker that none of them is running on or queued for.
pub proof fn Scheduler.leaves_a_way_through(self, me: Customer, other: Customer) {
  require me != other, not @shards.of(me).is_empty()
  claim overlap(@shards.of(me), @shards.of(other)) <= @config.max_overlap
  claim any worker: Worker {
    @shards.of(me).has(worker) and not @workers.serves(worker, other)
  }

  keeps_overlap_limit(@shards, me, other)
}

// Until a customer has its shard, and once it has gone, no worker has a job under its number and
// nothing is held against it.
pub proof fn Scheduler.knows_no_stranger(self, customer: Customer) {
  require @shards.of(customer).is_empty()
  claim not @workers.serves_anywhere(customer) and @has_clean_record(customer)
}

// Every outcome so far, whether or not it's been taken.
spec fn Scheduler.history(self) -> [Outcome<Output>] { @taken + @outcomes.contents() }

// How many times these jobs are found, anywhere that a job can be.
spec fn Scheduler.found(self, jobs: Selection) -> Int {
  @workers.pending(jobs)
    + @lane.pending(jobs)
    + @history().count(outcome => jobs.has(outcome.id, outcome.customer))
}

// Whether each accepted job is found once, under its own customer's name, and no other is found.
spec fn Scheduler.is_balanced(self) -> Bool {
  every jobs: Selection {
    @found(jobs) == match jobs {
      :all_jobs => @owners.size
      :one_job(id, customer) => Int(@owners.get(id) == customer)
    }
  }
}

spec fn Scheduler.has_gained(self, before: Scheduler<Job, Output>, tickets: [Ticket<Job>]) -> Bool {
  every jobs: Selection { @found(jobs) == before.found(jobs) + jobs.among(tickets) }
}

spec fn Scheduler.has_found(
  self,
  before: Scheduler<Job, Output>,
  id: JobId,
  customer: Customer,
) -> Bool {
  every jobs: Selection {
    @found(jobs) == before.found(jobs) + Int(jobs.has(id, customer))
  }
}

// An accepted job never has two outcomes, and has one once nothing is unsettled. No other id has
// any.
pub proof fn Scheduler.settles_once(self, id: JobId) {
  require @is_balanced()

  spec outcomes = @history().count(outcome => outcome.id == id)
  spec was_accepted = 0 <= id < @owners.size
  claim outcomes <= Int(was_accepted)
  claim if @unsettled == 0 { outcomes == Int(was_accepted) }

  @names_the_submitter()
  if @owners.get(id) is some(owner) {
    job = Selection.one_job(id, owner)
    @workers.pending_is_bounded(job)
    @lane.pending_is_bounded(job)
    prove outcomes == @history().count(outcome => job.has(outcome.id, outcome.customer))
  }
}

// An outcome, and the record of a running job, name the customer that submitted that job.
pub proof fn Scheduler.names_the_submitter(self) {
  require @is_balanced()
  claim every outcome in @history() { @owners.get(outcome.id) == outcome.customer } by {
    @is_accepted_if_found(outcome.id, outcome.customer)
  }

  claim every worker: Worker {
    if @workers.doing(worker) is :running(run) { @owners.get(run.id) == run.customer }
  } by {
    if @workers.doing(worker) is :running(run) { @is_accepted_if_found(run.id, run.customer) }
  }
}

proof fn Scheduler.is_accepted_if_found(self, id: JobId, customer: Customer) {
  require @is_balanced()

  spec job = Selection.one_job(id, customer)
  claim @owners.get(id) == customer
    or not @history().any(outcome => job.has(outcome.id, outcome.customer))
      and every worker: Worker { @workers.doing(worker).pending(job) == 0 }

  @workers.pending_is_bounded(job)
  @lane.pending_is_bounded(job)
}
