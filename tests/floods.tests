// Checks core/config.stet's advice on the two limits on unread outcomes: whatever one customer
// does, it can't get another refused.

import random
import shardpool { Config, Scheduler, Worker }

const flooder = 0
const neighbor = 1

// The most outcomes that one customer can have unread, by that advice.
fn largest_share(config: Config) -> Int {
  config.outcomes_per_customer + config.shard_size * config.queue_capacity + config.hold_capacity
}

expect largest_share(Config {}) == 14_352 and largest_share(Config {}) < Config {}.outcome_capacity

fn random_config(edit rng: random.Rng) -> Config {
  shard_size = rng.between(1, 3)
  config = Config {
    workers: 2 * shard_size,
    lane_workers: 1,
    shard_size,
    max_overlap: shard_size - 1,
    queue_capacity: rng.between(1, 3),
    outcomes_per_customer: rng.between(1, 6),
    overruns_to_quarantine: rng.between(1, 3),
    hold_capacity: rng.between(1, 4),
    hold_limit: 1s * rng.between(1, 8),
    trial_interval: 500ms,
    trials_to_release: 1,
  }

  Config { ..config, outcome_capacity: largest_share(config) + 1 }
}

// The flooder's jobs complete, overrun, are held and expire, and the reader falls ever further
// behind. Then the neighbor sends its first job.
test "however one customer floods, another's job is accepted" (seed: Int) {
  var rng = random.new(seed), now = MonotonicTime.distant_past()
  config = random_config(edit rng)
  var pool = Scheduler<Int, Int>.new(config)
  for customer in [flooder, neighbor] { pool.add_customer(customer) }
  for _ in 0..500 {
    worker = Worker(rng.below(config.total_workers()))
    match rng.below(20) {
      0..=5 => for _ in 0..10 {
        _ = pool.submit(flooder, 0, now) catch _ { break }
      }
      6..=11 => _ = pool.start(worker, now)
      12..=16 => if pool.is_busy(worker) { pool.finish(worker, 0, now) }
      17..=18 => {
        now += 500ms
        pool.tick(now)
      }
      else => _ = pool.next_outcome()
    }

    expect pool.unread_outcomes() <= largest_share(config)
  }

  expect pool.submit(neighbor, 0, now) succeeds
}

fn run_queued_jobs(edit pool: Scheduler<Int, Int>, now: MonotonicTime) {
  while pool.next_to_wake() is some(worker) {
    while pool.start(worker, now) is not none { pool.finish(worker, 0, now) }
  }
}

test "by default, a flooder that fills its queues just under its limit shuts out nobody else" {
  var pool = Scheduler<Int, Int>.new()
  now = MonotonicTime.distant_past()
  for customer in [flooder, neighbor] { pool.add_customer(customer) }
  for burst in [4096, 4096, 1807, 4096] {
    for _ in 0..burst { _ = pool.submit(flooder, 0, now) }
    run_queued_jobs(edit pool, now)
  }

  expect pool.unread_outcomes() == 9999 + 4096
  expect pool.submit(flooder, 0, now) fails :outcomes_unread
  expect pool.submit(neighbor, 0, now) succeeds
}
