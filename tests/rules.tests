// Runs long random histories through the scheduler. Each answer is compared with the model's, and
// is also checked against the rules in NOTES.md, in case the model shares a mistake.

import random
import shardpool { Config, Outcome, Outcomes, Rejection, Scheduler, Worker }
import ./model { Model }

const most_customers = 6

type Step =
  | submit
  | start
  | finish
  | wait
  | tick
  | tick_sparing_a_worker
  | assign
  | add_customer
  | retire
  | evict
  | release
  | stop_reading
  | resume_reading
  | read_one_outcome

// A history's steps, and how many times it has each on average. Mixes can be added together.
type Mix = List<(Step, Size)>

const everyday: Mix = [
  (:submit, 150),
  (:start, 174),
  (:finish, 144),
  (:wait, 60),
  (:tick, 48),
  (:tick_sparing_a_worker, 12),
  (:assign, 6),
  (:add_customer, 6),
  (:stop_reading, 10),
  (:resume_reading, 40),
  (:read_one_outcome, 30),
]

// Customers leave, and more join to take their places.
const turnover: Mix = [(:retire, 6), (:evict, 6), (:assign, 12)]

const releases: Mix = [(:release, 40)]

data Started { id: Int, customer: Int, time: Duration }

// A customer's time in the pool. Any earlier job under its number was another customer's.
data Stay { shard: List<Worker>, first_job: Int, is_told_to_leave: Bool = false }

// The scheduler and the model, and what someone outside has seen of the scheduler.
type World {
  real: Scheduler<Int, Int>,
  plain: Model,

  // Customers are numbered from 0, and a number is used again once it's free.
  customers: Int = 0,
  stays: Map<Int, Stay> = Map(),

  // Named shards come from a few workers, so that they overlap even in a large pool.
  favorites: List<Worker>,

  // Whether all of the outcomes are read after each step.
  is_reading: Bool = true,

  // The workers that anyone can have a job on, which in a large pool are only a few.
  in_use: List<Worker>,
  owners: List<Int> = [],
  busy: Map<Worker, Started> = Map(),
  started: Set<Int> = Set(),
  overran: Set<Int> = Set(),
  settled: Set<Int> = Set(),
  keeps_discards: Bool,
  discarded: Set<Int> = Set(),

  // Pairs of jobs whose outcomes have to come in this order.
  in_order: List<(Int, Int)> = [],
  overruns_since_release: [Int; most_customers] = [0; most_customers],
  was_quarantined: [Bool; most_customers] = [false; most_customers],
  seen: Set<Text> = Set(),
}

fn World.new(edit rng: random.Rng, config: Config) -> World {
  everyone = List.filled_by(config.workers, number => Worker(number))
  favorites = rng.sample(everyone, min(config.shard_size + 3, config.workers))
  in_use = List.filled_by(config.lane_workers, i => Worker(config.workers + i))

  // A Pool's Scheduler keeps its discards and a default one doesn't. The answers must be the same.
  keeps_discards = rng.below(2) == 0
  real = Scheduler<Int, Int>.new(config, keeps_discards)
  World { real, plain: Model(config), favorites, in_use, keeps_discards }
}

fn World.take_step(edit self, step: Step, edit rng: random.Rng) {
  worker = @in_use[rng.below(@in_use.size)]
  customer = rng.below(@customers + 1)  // The last is a stranger.
  match step {
    :submit => @submit(customer)
    :start => @start(worker)
    :finish => @finish(worker)
    :wait => @wait(500ms)
    :tick => @tick()
    :tick_sparing_a_worker => @tick(spared: [worker])
    :assign => @add_customer(rng.sample(@favorites, @real.config.shard_size))
    :add_customer => @add_customer(none)
    :retire => @leave(customer, is_eviction: false)
    :evict => @leave(customer, is_eviction: true)
    :release => @release(customer)
    :stop_reading => @is_reading = false
    :resume_reading => @is_reading = true
    :read_one_outcome => @read_one_outcome()
  }
}

// With no shard, the scheduler chooses one. plain_shards.tests checks that, and the refusals.
fn World.add_customer(edit self, named: List<Worker>?) {
  customer = List.filled_by(most_customers, n => n).first_where(n => not @stays.has(n)) else return
  (if named is some(workers) {
    @real.assign(customer, workers)
  } else {
    @real.add_customer(customer)
  }) catch _ {
    return
  }

  shard = @real.shard(customer) else panic("it was added")
  for _, other in @stays {
    expect shard.count(worker => other.shard.has(worker)) <= @real.config.max_overlap
  }

  @plain.add_customer(customer, shard)
  @stays[customer] = Stay { shard, first_job: @owners.size }
  for worker in shard { @in_use.push_unique(worker) }
  if customer < @customers { @seen.add("a number used again") } else { @customers += 1 }
  if not @busy.is_empty() { @seen.add("a customer added midway") }
}

fn World.tell_to_leave(edit self, customer: Int, is_eviction: Bool) fails Rejection {
  if is_eviction { @real.evict(customer) } else { @real.retire(customer) }
}

fn World.leave(edit self, customer: Int, is_eviction: Bool) {
  rejected = @plain.leave(customer, is_eviction) catch _ {
    expect @tell_to_leave(customer, is_eviction) fails :unknown_customer
    return
  }

  @tell_to_leave(customer, is_eviction)
  @stays[customer].is_told_to_leave = true
  for next in 1..rejected.size { @in_order.push((rejected[next - 1], rejected[next])) }
  if rejected.size > 1 {
    @seen.add(if is_eviction { "an eviction that rejects" } else { "a retirement that rejects" })
  }
}

fn World.release(edit self, customer: Int) {
  @plain.release(customer) catch _ {
    expect @real.release(customer) fails :unknown_customer
    return
  }

  (was_quarantined, trials, others) = (@real.is_quarantined(customer), @trials(), @others(customer))
  @real.release(customer)
  expect @others(customer) == others
  expect @real.is_quarantined(customer) == (@running_trials(customer) > 0)
  if @real.is_quarantined(customer) { @seen.add("a release during a trial") }
  if @trials() < trials { @seen.add("a trial taken back") }
  if was_quarantined and @real.is_leaving(customer) { @seen.add("a leaver released") }
}

// How many trials have been given to the lane, and haven't started.
fn World.trials(self) -> Int {
  @in_use.count(worker => worker >= @real.config.workers and @real.has_queue(worker))
}

fn World.running_trials(self, customer: Int) -> Int {
  @busy.count((worker, job) => worker >= @real.config.workers and job.customer == customer)
}

// Whether each other customer is in quarantine, and how many overruns its report has.
fn World.others(self, customer: Int) -> List<(Bool, Int?)> {
  others = @stays.keys().filter(other => other != customer)
  others.map(other => (@real.is_quarantined(other), @real.report(other)?.overruns))
}

fn World.now(self) -> MonotonicTime { MonotonicTime.distant_past() + @plain.now }

fn World.submit(edit self, customer: Int) {
  expected = @plain.submit(customer)
  id = @real.submit(customer, @owners.size, @now()) catch reason {
    expect reason == expected
    expect @real.take_discard() == if @keeps_discards { some(@owners.size) } else { none }
    @seen.add(reason.name)
    if reason is :outcomes_unread and @real.unread_outcomes() < @real.config.outcome_capacity {
      @seen.add(if @real.is_quarantined(customer) { "a suspect's limit" } else { "an own limit" })
    }

    return
  }

  expect expected is none and id == @owners.size
  @owners.push(customer)
}

fn World.start(edit self, worker: Worker) {
  next = @real.start(worker, @now())
  expect next?.id == @plain.start(worker)
  ticket = next else return
  expect ticket.job == ticket.id and ticket.customer == @owners[ticket.id]
  expect @started.add(ticket.id) and not @settled.has(ticket.id)

  lane_start = @real.config.workers
  if @real.is_quarantined(ticket.customer) {
    expect worker >= lane_start
    expect not @busy.any((other, job) => other >= lane_start and job.customer == ticket.customer)
  } else {
    expect @real.shard(ticket.customer) is some(shard) and shard.has(worker)
    @seen.add("a shard of {@real.config.shard_size}")
    @seen.add("a worker in word {worker / 64}")
  }

  @busy[worker] = Started { id: ticket.id, customer: ticket.customer, time: @plain.now }
}

fn World.finish(edit self, worker: Worker) {
  job = @busy.swap_remove(worker) else return
  @real.finish(worker, job.id, @now())
  @plain.finish(worker)
}

fn World.wait(edit self, time: Duration) {
  @plain.now += time
  for _, job in @busy {
    if @plain.now - job.time > @real.config.time_limit { @overran.add(job.id) }
  }
}

fn World.tick(edit self, spared: [Worker] = []) {
  @real.tick(@now(), spared)
  @plain.tick(spared)

  // No job is left with a worker that doesn't know of it.
  var woken = Set<Worker>()
  while @real.next_to_wake() is some(worker) { woken.add(worker) }
  for worker in @in_use {
    expect woken.has(worker) or @busy.has(worker) or not @plain.has_queue(worker)
  }
}

fn World.close(edit self, is_cancel: Bool) {
  unsettled = @real.unsettled
  if is_cancel {
    @real.cancel()
    @plain.cancel()
  } else {
    @real.close()
    @plain.close()
  }

  if @real.unsettled < unsettled {
    @seen.add(if is_cancel { "a cancel that rejects" } else { "a close that rejects" })
  }
}

fn World.take_outcomes(edit self, by_trading: Bool) -> List<Outcome<Int>> {
  var traded = Outcomes<Int>.new(), taken = List<Outcome<Int>>()
  if by_trading { @real.trade_outcomes(edit traded) }
  while (if by_trading { traded.pop() } else { @real.next_outcome() }) is some(outcome) {
    taken.push(outcome)
  }

  taken
}

fn World.read_outcomes(edit self, by_trading: Bool = false) {
  for outcome in @take_outcomes(by_trading) { @check_outcome(outcome) }
  expect @plain.fates.is_empty()
}

fn World.read_one_outcome(edit self) {
  if @real.next_outcome() is some(outcome) { @check_outcome(outcome) }
}

fn World.check_outcome(edit self, outcome: Outcome<Int>) {
  expect @settled.add(outcome.id) and outcome.customer == @owners[outcome.id]
  expect (outcome.fate is :stuck(_)) == @overran.has(outcome.id)
  expect (outcome.fate is :rejected(_)) != @started.has(outcome.id)
  while @real.take_discard() is some(job) { expect @discarded.add(job) }
  expect @discarded.swap_remove(outcome.id) == (@keeps_discards and outcome.fate is :rejected(_))
  expect @in_order.all(((earlier, later)) => later != outcome.id or @settled.has(earlier))
  is_own = @stays.get(outcome.customer) is some(stay) and outcome.id >= stay.first_job
  if is_own and outcome.fate is :stuck(_) { @overruns_since_release[outcome.customer] += 1 }
  if outcome.fate is :rejected(reason) { @seen.add(reason.name) }
  expect @plain.fates.swap_remove(outcome.id) == outcome.fate
}

fn World.audit(edit self) {
  @plain.forget_the_gone()
  unread = @real.unread_outcomes()
  expect unread == @plain.fates.size and @real.has_outcomes() == (unread > 0)
  expect @real.unsettled == @owners.size - @settled.size - unread
  expect @real.is_drained() == @plain.is_drained()
  expect @real.culprits() == @plain.culprits()
  for customer in 0..@customers {
    @audit_stay(customer)
    is_quarantined = @real.is_quarantined(customer)
    expect is_quarantined == @plain.is_quarantined(customer)
    expect @real.report(customer) == @plain.report(customer)
    expect @running_trials(customer) <= Int(is_quarantined)
    if is_quarantined {
      // Any unread outcome could be one of its overruns.
      expect @overruns_since_release[customer] + unread >= @real.config.overruns_to_quarantine
    } else if @was_quarantined[customer] {
      @overruns_since_release[customer] = 0
      @seen.add("release")
    }

    @was_quarantined[customer] = is_quarantined
    expect @has_a_way_past_anyone(customer)
  }
}

fn World.audit_stay(edit self, customer: Int) {
  expect (@real.shard(customer) is not none) == @plain.shards.has(customer)
  expect @real.is_leaving(customer) == @plain.leaving.has(customer)
  stay = @stays.get(customer) else return
  if @real.shard(customer) is some(shard) {
    expect shard == stay.shard and @real.is_leaving(customer) == stay.is_told_to_leave
    return
  }

  expect stay.is_told_to_leave and not @busy.any((_, job) => job.customer == customer)
  for id, owner in @owners {
    expect owner != customer or @settled.has(id) or @plain.fates.has(id)
  }

  if @was_quarantined[customer] { @seen.add("a suspect gone") }
  @stays.swap_remove(customer)
  @overruns_since_release[customer] = 0
  @was_quarantined[customer] = false
}

// Whether no one other customer has jobs on all of this one's workers.
fn World.has_a_way_past_anyone(self, customer: Int) -> Bool {
  shard = @stays.get(customer)?.shard else return true
  first = @busy.get(shard[0])?.customer else return true
  first == customer or shard.any(worker => @busy.get(worker)?.customer != first)
}

// Lets every worker come back, and every held job expire.
fn World.wind_down(edit self) {
  for _ in 0..100 {
    for worker in copy @in_use {
      @start(worker)
      @finish(worker)
      @read_outcomes()
      @audit()
    }

    if @real.unsettled == 0 { break }
    @wait(1s)
    @tick()
  }

  expect @settled.size == @owners.size and @discarded.is_empty() and @real.discard_count() == 0
  expect @stays.all((_, stay) => not stay.is_told_to_leave)
}

fn random_config(edit rng: random.Rng, seed: Int) -> Config {
  shard_size = rng.between(1, 6)
  Config {
    workers: if rng.below(2) == 0 { shard_size + rng.between(2, 5) } else { 252 },
    lane_workers: rng.between(1, 2),
    shard_size,
    max_overlap: shard_size - 1,
    seed,
    queue_capacity: rng.between(1, 5),
    outcome_capacity: rng.between(1, 8),
    outcomes_per_customer: rng.between(1, 4),
    overruns_to_quarantine: rng.between(1, 3),
    overrun_window: 1s * rng.between(1, 8),
    hold_capacity: rng.between(1, 6),
    hold_limit: 1s * rng.between(1, 8),
    trial_interval: 500ms,
    trials_to_release: rng.between(1, 3),
  }
}

// Returns the kinds of event that the history had.
fn run_history(seed: Int, mix: Mix) -> Set<Text> {
  var rng = random.new(seed)
  config = random_config(edit rng, seed)
  var world = World(edit rng, config)
  for _ in 0..3 { world.take_step(:assign, edit rng) }

  // About two histories in three are closed, canceled or both before their end.
  steps = mix.flat_map(((step, times)) => List.filled(times, step))
  closes_at = rng.between(steps.size / 2, steps.size * 3 / 2)
  cancels_at = rng.between(steps.size / 2, steps.size * 2)
  for number in 0..steps.size {
    world.take_step(steps[rng.below(steps.size)], edit rng)
    if number == closes_at or number == cancels_at { world.close(is_cancel: number == cancels_at) }
    if world.is_reading { world.read_outcomes(by_trading: number % 2 == 0) }
    world.audit()
  }

  world.wind_down()
  world.seen
}

test "any history keeps the rules, and agrees with the model" (seed: Int) {
  _ = run_history(seed, everyday)
}

test "any history in which customers come and go keeps the rules, and agrees with the model" (
  seed: Int,
) {
  _ = run_history(seed, everyday + turnover)
}

test "any history with releases by hand keeps the rules, and agrees with the model" (
  seed: Int,
  has_leavers: Bool,
) {
  _ = run_history(seed, everyday + releases + if has_leavers { turnover } else { [] })
}

test "the histories reach each kind of pool and event, and each way for a job to find no place" {
  var seen = Set<Text>()
  for seed in 0..40 { seen.add_all(run_history(seed, everyday)) }
  for reason in Rejection.all { expect seen.has(reason.name) == (reason is not :leaving) }
  for size in 1..=6 { expect seen.has("a shard of {size}") }
  for word in 0..4 { expect seen.has("a worker in word {word}") }
  expect seen.has("an own limit") and seen.has("a suspect's limit")
  expect seen.has("release") and seen.has("a customer added midway")
  expect seen.has("a close that rejects") and seen.has("a cancel that rejects")
}

test "histories in which customers come and go reach each reason, and each way of leaving" {
  var seen = Set<Text>()
  for seed in 0..40 { seen.add_all(run_history(seed, everyday + turnover)) }
  for reason in Rejection.all { expect seen.has(reason.name) }
  expect seen.has("a number used again") and seen.has("a suspect gone")
  expect seen.has("a retirement that rejects") and seen.has("an eviction that rejects")
}

test "histories with releases reach each stage of a trial, and a customer that's leaving" {
  var seen = Set<Text>()
  for seed in 0..40 {
    seen.add_all(run_history(seed, everyday + turnover + releases))
  }

  expect seen.has("a trial taken back") and seen.has("a release during a trial")
  expect seen.has("a leaver released")
}
