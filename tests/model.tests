// A plain version of the scheduler. It keeps everything in flat lists and searches them each time.

import shardpool { Affected, Config, Fate, Rejection, Report, Worker }

type Place = queued(Int) | held_since(Duration)
data Waiting { id: Int, customer: Int, place: Place }
data Running { id: Int, customer: Int, worker: Int, started: Duration, is_stuck: Bool = false }
data Suspect { customer: Int, passes: Int = 0, resting_since: Duration, is_on_trial: Bool = false }

// A culprit's latest spell. It lists a worker for each overrun, and a customer for each job harmed.
data Spell {
  last: Duration,
  hits: List<Int> = [],

  // Each customer and worker of its own that it has been kept from.
  blocked: Set<(Int, Int)> = Set(),
  delayed: List<Int> = [],
  rejected: List<Int> = [],
}

pub type Model {
  config: Config,
  pub shards: Map<Int, List<Int>> = Map(),
  pub leaving: Set<Int> = Set(),
  is_closed: Bool = false,
  owners: List<Int> = [],  // The customer of each job that was accepted.
  waiting: List<Waiting> = [],
  running: List<Running> = [],
  overruns: List<(Int, Duration)> = [],
  suspects: List<Suspect> = [],
  // The suspects that have been released by hand, and aren't out yet.
  to_release: Set<Int> = Set(),
  spells: Map<Int, Spell> = Map(),
  pub now: Duration = 0s,

  // The outcomes that haven't been read.
  pub fates: Map<Int, Fate<Int>> = Map(),
}

pub fn Model.new(config: Config) -> Model { Model { config } }

pub fn Model.add_customer(edit self, customer: Int, shard: [Worker]) {
  for worker in shard {
    if @staller(worker) is some(culprit) { @spells[culprit].blocked.add((customer, worker)) }
  }

  @shards[customer] = shard.map(worker => Int(worker))
}

// Returns the jobs that it rejects, in the order that their outcomes have to come in.
pub fn Model.leave(edit self, customer: Int, is_eviction: Bool) -> List<Int> fails Rejection {
  if not @shards.has(customer) { fail :unknown_customer }
  @leaving.add(customer)
  jobs = @waiting.filter(
    job => job.customer == customer and (is_eviction or job.place is :held_since(_))
  )
  @turn_away(jobs, :leaving)
  jobs.map(job => job.id).sorted()
}

pub fn Model.release(edit self, customer: Int) fails Rejection {
  if not @shards.has(customer) { fail :unknown_customer }
  if not @is_quarantined(customer) { return }
  if @running.any(run => run.customer == customer and run.worker >= @config.workers) {
    @to_release.add(customer)
  } else {
    @end_quarantine(customer)
  }
}

// Call this after every step.
pub fn Model.forget_the_gone(edit self) {
  for customer in @leaving.keys() {
    if @waiting.any(job => job.customer == customer) { continue }
    if @running.any(run => run.customer == customer) { continue }
    @leaving.swap_remove(customer)
    @shards.swap_remove(customer)
    @suspects.retain(suspect => suspect.customer != customer)
    @overruns.retain(((who, _)) => who != customer)
    @spells.retain((who, _) => who != customer)
    for _, edit spell in @spells {
      spell.blocked.retain(((who, _)) => who != customer)
      spell.delayed.retain(who => who != customer)
      spell.rejected.retain(who => who != customer)
    }
  }
}

pub fn Model.culprits(self) -> List<Int> { @spells.keys() }

pub fn Model.has_queue(self, worker: Int) -> Bool {
  @waiting.any(job => job.place == :queued(worker))
}

pub fn Model.is_drained(self) -> Bool {
  @is_closed and @waiting.is_empty() and @running.all(run => run.is_stuck)
}

pub fn Model.close(edit self) {
  @is_closed = true
  @turn_away(@waiting.filter(job => job.place is :held_since(_)), :closed)
}

pub fn Model.cancel(edit self) {
  @is_closed = true
  @turn_away(copy @waiting, :closed)
}

pub fn Model.is_quarantined(self, customer: Int) -> Bool {
  @suspects.any(suspect => suspect.customer == customer)
}

pub fn Model.submit(edit self, customer: Int) -> Rejection? {
  if @is_closed { return :closed }
  if @fates.size >= @config.outcome_capacity { return :outcomes_unread }
  if @unread(customer) >= @config.outcomes_per_customer { return :outcomes_unread }
  if @leaving.has(customer) { return :leaving }
  rejection = @place(@owners.size, customer)
  if rejection is none { @owners.push(customer) }
  rejection
}

fn Model.unread(self, customer: Int) -> Int { @fates.count((id, _) => @owners[id] == customer) }

pub fn Model.start(edit self, worker: Int) -> Int? {
  if @running.any(run => run.worker == worker) { return none }
  job = @waiting.remove(try @waiting.find_where(each => each.place == :queued(worker)))
  @running.push(Running { id: job.id, customer: job.customer, worker, started: @now })
  job.id
}

// A job's output is its id.
pub fn Model.finish(edit self, worker: Int) {
  run = @running.remove(@running.find_where(each => each.worker == worker) else panic("it's idle"))
  is_in_time = not run.is_stuck and @now <= run.started + @config.time_limit
  if is_in_time {
    @fates[run.id] = :completed(run.id)
  } else if not run.is_stuck {
    @record(run)
    @strike(run)
  }

  if worker < @config.workers { return }
  at = @suspects.find_where(suspect => suspect.customer == run.customer) else panic("no suspect")
  passes = if is_in_time { @suspects[at].passes + 1 } else { 0 }
  @suspects[at] = Suspect { customer: run.customer, passes, resting_since: @now }
  if passes == @config.trials_to_release or @to_release.has(run.customer) {
    @end_quarantine(run.customer)
  }
}

fn Model.end_quarantine(edit self, customer: Int) {
  @to_release.swap_remove(customer)
  @suspects.retain(suspect => suspect.customer != customer)
  @overruns.retain(((who, _)) => who != customer)
  @move(@waiting.filter(job => job.customer == customer).sorted_by(job => job.id))
}

pub fn Model.tick(edit self, spared: [Worker]) {
  overdue = @running
    .filter(run => not run.is_stuck and @now > run.started + @config.time_limit)
    .filter(run => not spared.has(run.worker))
    .sorted_by(run => run.worker)

  for run in overdue {
    @record(run)
    for edit other in @running {
      if other == run { other.is_stuck = true }
    }
  }

  for run in overdue { @strike(run) }
  for run in overdue {
    @move(@waiting.filter(job => job.place == :queued(run.worker)))
  }

  lane = List.filled_by(@config.lane_workers, i => @config.workers + i)
  for job in copy @waiting {
    if job.place is :held_since(time) and @now > time + @config.hold_limit {
      @waiting.retain(other => other.id != job.id)
      @fates[job.id] = :rejected(:held_too_long)
      if lane.all(worker => @staller(worker) is not none) { @blame(job.customer, lane) }
    }
  }

  @suspects.sort_by(suspect => (suspect.resting_since, suspect.customer))
  for at, suspect in copy @suspects {
    if suspect.is_on_trial or @now < suspect.resting_since + @config.trial_interval { continue }
    oldest = @waiting.find_where(job => job.customer == suspect.customer) else continue
    free = lane.first_where(worker => @load(worker) == 0) else break
    @waiting[oldest].place = :queued(free)
    @suspects[at].is_on_trial = true
  }
}

pub fn Model.report(self, culprit: Int) -> Report? {
  spell = try @spells.get(culprit)
  var affected = List<Affected>()
  for customer, shard in @shards {
    row = Affected {
      customer,
      workers_hit: shard.count(worker => spell.blocked.has((customer, worker))),
      workers_left: shard.count(worker => @staller(worker) is none),
      jobs_delayed: spell.delayed.count(other => other == customer),
      jobs_rejected: spell.rejected.count(other => other == customer),
    }

    is_affected = row.workers_hit + row.jobs_delayed + row.jobs_rejected > 0
    if is_affected and customer != culprit { affected.push(row) }
  }

  affected.sort_by(row => (-row.jobs_rejected, -row.jobs_delayed, -row.workers_hit, row.customer))
  workers_hit = Set.of(spell.hits).keys().sorted().map(worker => Worker(worker))
  Report {
    culprit,
    overruns: spell.hits.size,
    is_quarantined: @is_quarantined(culprit),
    still_stalled: workers_hit.filter(worker => @staller(worker) == culprit),
    workers_hit,
    unaffected: @shards.size - 1 - affected.size,
    affected,
  }
}

fn Model.staller(self, worker: Int) -> Int? {
  @running.first_where(run => run.worker == worker and run.is_stuck)?.customer
}

fn Model.blame(edit self, customer: Int, workers: [Int]) {
  for culprit in Set.of(workers.filter_map(worker => @staller(worker))) {
    @spells[culprit].rejected.push(customer)
  }
}

fn Model.record(edit self, run: Running) {
  @fates[run.id] = :stuck(run.worker)
  goes_on = @spells.get(run.customer) is some(earlier)
    and (@now <= earlier.last + @config.overrun_window
      or @is_quarantined(run.customer)
      or @running.any(other => other.customer == run.customer and other.is_stuck))
  if not goes_on { @spells[run.customer] = Spell { last: @now } }

  behind = @waiting.filter(job => job.place == :queued(run.worker)).map(job => job.customer)
  edit spell = @spells[run.customer]
  spell.last = @now
  spell.hits.push(run.worker)
  spell.delayed.append(behind)
  for customer, shard in @shards {
    if shard.has(run.worker) { spell.blocked.add((customer, run.worker)) }
  }
}

fn Model.strike(edit self, run: Running) {
  @overruns.push((run.customer, @now))
  recent =
    @overruns.count(((who, time)) => who == run.customer and @now <= time + @config.overrun_window)
  if recent >= @config.overruns_to_quarantine and not @is_quarantined(run.customer) {
    @suspects.push(Suspect { customer: run.customer, resting_since: @now })
    @move(@waiting.filter(job => job.customer == run.customer).sorted_by(job => job.id))
  }
}

fn Model.move(edit self, jobs: [Waiting]) {
  @waiting.retain(job => not jobs.has(job))
  for job in jobs {
    if @place(job.id, job.customer) is some(reason) { @fates[job.id] = :rejected(reason) }
  }
}

fn Model.turn_away(edit self, jobs: [Waiting], reason: Rejection) {
  @waiting.retain(job => not jobs.has(job))
  for job in jobs { @fates[job.id] = :rejected(reason) }
}

fn Model.place(edit self, id: Int, customer: Int) -> Rejection? {
  shard = @shards.get(customer) else return :unknown_customer
  if @is_quarantined(customer) {
    if @is_closed { return :closed }
    if @leaving.has(customer) { return :leaving }
    held = @waiting.count(job => job.customer == customer and job.place is :held_since(_))
    if held == @config.hold_capacity { return :quarantine_full }
    @waiting.push(Waiting { id, customer, place: :held_since(@now) })
    return none
  }

  healthy = shard.filter(worker => @staller(worker) is none)
  if healthy.min_by(worker => (@load(worker), worker)) is some(best)
      and @load(best) < @config.queue_capacity {
    @waiting.push(Waiting { id, customer, place: :queued(best) })
    return none
  }

  @blame(customer, shard)
  if healthy.is_empty() { :shard_stalled } else { :queues_full }
}

fn Model.load(self, worker: Int) -> Int {
  @waiting.count(job => job.place == :queued(worker)) + @running.count(run => run.worker == worker)
}
