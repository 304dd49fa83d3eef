// Runs long random histories through the scheduler. Each answer is compared with the model's, and
// is also checked against the rules in NOTES.md, in case the model shares a mistake.

import random
import shardpool { Config, Fate, Rejection, Scheduler, Worker }
import ./model { Model }

const customers = 5

data Started { id: Int, customer: Int, time: Duration }

// The scheduler and the model, and what someone outside has seen of the scheduler.
type World {
  real: Scheduler<Int, Int>,
  plain: Model,
  owners: List<Int> = [],
  busy: Map<Worker, Started> = Map(),
  started: Set<Int> = Set(),
  overran: Set<Int> = Set(),
  settled: Set<Int> = Set(),
  overruns_since_release: [Int; customers] = [0; customers],
  was_quarantined: [Bool; customers] = [false; customers],
  seen: Set<Text> = Set(),
}

fn World.new(config: Config) -> World {
  var real = Scheduler<Int, Int>.new(config), shards = List<List<Int>>()
  for customer in 0..customers {
    real.add_customer(customer)
    shards.push((real.shard(customer) else panic("it was added")).map(worker => Int(worker)))
  }

  World { real, plain: Model(config, shards) }
}

fn World.now(self) -> MonotonicTime { MonotonicTime.distant_past() + @plain.now }

fn World.submit(edit self, customer: Int) {
  expected = @plain.submit(customer)
  id = @real.submit(customer, @owners.size, @now()) catch reason {
    expect reason == expected
    @seen.add(reason.name)
    return
  }

  expect expected is none and id == @owners.size
  @owners.push(customer)
}

fn World.start(edit self, worker: Worker) {
  next = @real.start(worker, @now())
  expect next?.id == @plain.start(worker)
  ticket = next else return
  expect ticket.job == ticket.id and ticket.customer == @owners[ticket.id]
  expect @started.add(ticket.id) and not @settled.has(ticket.id)

  lane_start = @real.config.workers
  if @real.is_quarantined(ticket.customer) {
    expect worker >= lane_start
    expect not @busy.any((other, job) => other >= lane_start and job.customer == ticket.customer)
  } else {
    expect @real.shard(ticket.customer) is some(shard) and shard.has(worker)
  }

  @busy[worker] = Started { id: ticket.id, customer: ticket.customer, time: @plain.now }
}

fn World.finish(edit self, worker: Worker) {
  job = @busy.swap_remove(worker) else return
  @real.finish(worker, job.id, @now())
  @plain.finish(worker)
}

fn World.wait(edit self, time: Duration) {
  @plain.now += time
  for _, job in @busy {
    if @plain.now - job.time > @real.config.time_limit { @overran.add(job.id) }
  }
}

fn World.tick(edit self) {
  @real.tick(@now())
  @plain.tick()
}

fn World.audit(edit self) {
  var fates = Map<Int, Fate<Int>>()
  while @real.next_outcome() is some(outcome) {
    expect @settled.add(outcome.id) and outcome.customer == @owners[outcome.id]
    expect (outcome.fate is :stuck(_)) == @overran.has(outcome.id)
    expect (outcome.fate is :rejected(_)) != @started.has(outcome.id)
    if outcome.fate is :stuck(_) { @overruns_since_release[outcome.customer] += 1 }
    if outcome.fate is :rejected(reason) { @seen.add(reason.name) }
    fates[outcome.id] = outcome.fate
  }

  expect fates == replace(edit @plain.fates, Map())
  expect @real.unsettled == @owners.size - @settled.size
  for customer in 0..customers {
    is_quarantined = @real.is_quarantined(customer)
    expect is_quarantined == @plain.is_quarantined(customer)
    expect @real.report(customer) == @plain.report(customer)
    if is_quarantined {
      expect @overruns_since_release[customer] >= @real.config.overruns_to_quarantine
    } else if @was_quarantined[customer] {
      @overruns_since_release[customer] = 0
      @seen.add("release")
    }

    @was_quarantined[customer] = is_quarantined
  }
}

// Lets every worker come back, and every held job expire.
fn World.wind_down(edit self) {
  for _ in 0..100 {
    for worker in 0..@real.config.total_workers() {
      @start(worker)
      @finish(worker)
      @audit()
    }

    if @real.unsettled == 0 { break }
    @wait(1s)
    @tick()
  }

  expect @settled.size == @owners.size
}

// Returns the kinds of event that the history had.
fn run_history(seed: Int) -> Set<Text> {
  var rng = random.new(seed)
  shard_size = rng.between(1, 3)
  config = Config {
    workers: rng.between(5, 7),
    lane_workers: rng.between(1, 2),
    shard_size,
    max_overlap: shard_size - 1,
    seed,
    queue_capacity: rng.between(1, 5),
    overruns_to_quarantine: rng.between(1, 3),
    overrun_window: 1s * rng.between(1, 8),
    hold_capacity: rng.between(1, 6),
    hold_limit: 1s * rng.between(1, 8),
    trial_interval: 500ms,
    trials_to_release: rng.between(1, 3),
  }

  var world = World(config)
  for _ in 0..600 {
    match rng.below(20) {
      0..=4 => world.submit(rng.below(customers + 1))
      5..=10 => world.start(rng.below(config.total_workers()))
      11..=15 => world.finish(rng.below(config.total_workers()))
      16..=17 => world.wait(500ms)
      else => world.tick()
    }

    world.audit()
  }

  world.wind_down()
  world.seen
}

test "any history keeps the rules, and agrees with the model" (seed: Int) { _ = run_history(seed) }

test "the histories reach a release, and each way for a job to find no place" {
  var seen = Set<Text>()
  for seed in 0..20 { seen.add_all(run_history(seed)) }
  expect seen.has("release")
  for reason in Rejection.all {
    expect seen.has(reason.name) or reason is :outcomes_unread | :closed
  }
}
