// Compares the scheduler's shards with those of a plain search and a plain check, which look at one
// customer's shard at a time.

import random
import shardpool { Config, Customer, Refusal, Scheduler, Worker }

type Plain { config: Config, shards: Map<Customer, List<Worker>> = Map() }

// The workers that have been chosen so far, and those that could still join them, best last.
type Partial { chosen: List<Worker>, candidates: List<Worker> }

fn overlap(one: [Worker], other: [Worker]) -> Int { one.count(worker => other.has(worker)) }

fn Plain.assign(edit self, customer: Customer, workers: [Worker]) fails Refusal {
  shard = Set.of(workers).keys().sorted()
  if @shards.has(customer) { fail :already_assigned }
  if shard.size != @config.shard_size { fail :wrong_size }
  if shard.first_where(worker => worker >= @config.workers) is some(worker) {
    fail :no_such_worker(worker)
  }

  for other, theirs in @shards {
    if overlap(shard, theirs) > @config.max_overlap { fail :overlaps(other) }
  }

  @shards[customer] = shard
}

fn Plain.add_customer(edit self, customer: Customer) fails Refusal {
  if @shards.has(customer) { fail :already_assigned }
  var stack: List<Partial> = [Partial { chosen: [], candidates: @ranked(customer) }], tries = 0
  while edit stack.last() is some(partial) {
    missing = @config.shard_size - partial.chosen.size
    if missing == 0 { return @assign(customer, partial.chosen) }
    if partial.candidates.size < missing {
      _ = stack.pop()
      continue
    }

    if tries == @config.search_limit { fail :search_limit_reached }
    tries += 1
    worker = partial.candidates.remove(partial.candidates.size - 1)
    var larger = copy partial
    larger.chosen.push(worker)
    for _, shard in @shards {
      if shard.has(worker) and overlap(shard, larger.chosen) >= @config.max_overlap {
        larger.candidates.retain(candidate => not shard.has(candidate))
      }
    }

    stack.push(larger)
  }

  fail :no_shard_left
}

fn Plain.ranked(self, customer: Customer) -> List<Worker> {
  var crowding = List.filled(@config.workers, 0)
  for _, shard in @shards {
    for worker in shard { crowding[worker] += 1 }
  }

  var workers = List.filled_by(@config.workers, number => Worker(number))
  var rng = random.stream(@config.seed, customer)
  rng.shuffle(edit workers)
  workers.sort_by(worker => -crowding[worker])
  if @config.max_overlap == 0 { workers.retain(worker => crowding[worker] == 0) }
  workers
}

fn refusal(attempt: fn() fails Refusal) -> Refusal? {
  attempt() catch reason { return reason }
  none
}

// Most customers are given a shard, and some name their own. Returns how many have one in the end.
fn compare(config: Config, attempts: Int, has_leavers: Bool = false) -> Int {
  var real = Scheduler<Int, Int>.new(config), plain = Plain { config }
  var rng = random.new(config.seed)
  everyone = List.filled_by(config.workers + 1, number => Worker(number))
  for _ in 0..attempts {
    customer = rng.between(-5 * attempts, 5 * attempts) * 1_000_000_007
    if rng.below(4) == 0 {
      shard = rng.sample(everyone, config.shard_size)
      expect refusal(() => real.assign(customer, shard))
        == refusal(() => plain.assign(customer, shard))
    } else {
      expect refusal(() => real.add_customer(customer))
        == refusal(() => plain.add_customer(customer))
    }

    expect real.shard(customer) == plain.shards.get(customer)
    if has_leavers and rng.below(3) == 0 and rng.choice(plain.shards.keys()) is some(leaver) {
      real.retire(leaver)
      plain.shards.retain((other, _) => other != leaver)
    }
  }

  for customer, shard in plain.shards { expect real.shard(customer) == shard }
  plain.shards.size
}

test "any small pool gives the plain shards and refusals" (seed: Int) {
  var rng = random.new(seed)
  workers = rng.between(1, 24)
  shard_size = rng.between(1, workers)
  max_overlap = rng.below(shard_size)
  search_limit = shard_size + rng.below(40)
  _ = compare(
    Config { workers, shard_size, max_overlap, search_limit, seed },
    40,
    has_leavers: each(false, true),
  )
}

test "a pool with more than one block of customers gives the plain shards and refusals" {
  expect compare(Config { workers: each(32, 252) }, 700) > 512
}

test "a large pool that customers leave gives the plain shards and refusals" {
  expect compare(Config { workers: each(32, 252) }, 1100, has_leavers: true) > 512
  expect compare(Config { workers: 252, max_overlap: 1 }, 1100, has_leavers: true) > 512
}

test "a pool with very large shards gives the plain shards and refusals" {
  config = Config { workers: 253, lane_workers: 1, shard_size: 200, search_limit: 300 }
  expect compare(Config { ..config, max_overlap: each(150, 199) }, 5) > 1
}
