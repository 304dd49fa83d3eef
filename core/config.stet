// A pool's settings.

// The most threads that a program can have.
pub const max_threads = 256

// One thread is the caller's and one is the watchdog's. The cleaner has one too, unless a pool has
// this many workers, and then it shares the last worker's.
pub const max_workers = max_threads - 2

pub data Config {
  // The workers that customers are assigned to. They're numbered from 0.
  workers: Int = 64,

  // More workers, numbered after those, that run only the quarantine lane's trial jobs.
  lane_workers: Int = 2,

  // How many workers each customer gets, and how many of those two customers may share.
  shard_size: Int = 4,
  max_overlap: Int = 2,

  // The same seed gives the same shards, if customers are added in the same order.
  seed: Int = 0,

  // How many times the search for one shard may try a worker. Only a crowded pool needs many.
  search_limit: Int = 10_000,

  // The most jobs that a worker may have, counting the one that it's running.
  queue_capacity: Int = 1024,

  // New jobs are rejected while this many outcomes are unread, so a slow reader can't fill memory.
  outcome_capacity: Int = 100_000,

  // A customer's new jobs are rejected while this many of its own are, so that it can't use up
  // `outcome_capacity`. Its accepted jobs still get outcomes, so that has to be more than
  //
  //     outcomes_per_customer + shard_size * queue_capacity + hold_capacity
  //
  // with room for what everyone else sends while that many are read.
  outcomes_per_customer: Int = 10_000,

  // A job that runs for longer than this has overrun. Its time in a queue doesn't count.
  time_limit: Duration = 1s,

  // A customer is quarantined when it has this many overruns within this window.
  overruns_to_quarantine: Int = 2,
  overrun_window: Duration = 60s,

  // How many jobs are held for each customer in quarantine, and for how long.
  hold_capacity: Int = 256,
  hold_limit: Duration = 60s,

  // How long a suspect waits before each trial, and how many it has to pass in a row.
  trial_interval: Duration = 5s,
  trials_to_release: Int = 3,

  // These are only for a Pool. They say how often its watchdog looks, and how long it lets a job go
  // on past `time_limit` before it stops the job and takes the worker back.
  check_interval: Duration = 10ms,
  stop_after: Duration = 10s,
}

// What the rest of the package relies on, of all that `check` tests.
internal type Checked = Config
  where 0 <= it.max_overlap < it.shard_size <= it.workers,
    0 < it.lane_workers,
    it.workers + it.lane_workers <= max_workers

// Names a setting that's out of range, and says what it has to be.
pub data BadConfig { setting: Text, must_be: Text }

pub BadConfig is Shown {
  fn text(self) -> Text { "{@setting} must be {@must_be}" }
}

pub fn Config.total_workers(self) -> Int {
  require Int.min_value() <= @workers + @lane_workers <= Int.max_value()

  @workers + @lane_workers
}

internal fn Config.checked(self) -> Checked fails BadConfig {
  claim if succeeds { result == self }

  @check()
  self
}

pub fn Config.check(self) fails BadConfig {
  claim if succeeds {
    0 <= @max_overlap < @shard_size <= @workers < @workers + @lane_workers <= max_workers
  }

  check_range("workers", @workers, 1, max_workers - 1)
  check_range("lane_workers", @lane_workers, 1, max_workers - @workers)
  check_range("shard_size", @shard_size, 1, @workers)

  // If two customers could share a whole shard, one could take all of the other's workers.
  check_range("max_overlap", @max_overlap, 0, @shard_size - 1)
  check_at_least("search_limit", @search_limit, @shard_size)
  check_at_least("queue_capacity", @queue_capacity, 1)
  check_at_least("outcome_capacity", @outcome_capacity, 1)
  check_at_least("outcomes_per_customer", @outcomes_per_customer, 1)
  check_positive("time_limit", @time_limit)
  check_at_least("overruns_to_quarantine", @overruns_to_quarantine, 1)
  check_positive("overrun_window", @overrun_window)
  check_at_least("hold_capacity", @hold_capacity, 1)
  check_positive("hold_limit", @hold_limit)
  check_positive("trial_interval", @trial_interval)
  check_at_least("trials_to_release", @trials_to_release, 1)
  check_positive("check_interval", @check_interval)
  check_positive("stop_after", @stop_after)
}

fn check_range(setting: Str, value: Int, low: Int, high: Int) {
  if not low <= value <= high { fail BadConfig { setting, must_be: "from {low} to {high}" } }
}

fn check_at_least(setting: Str, value: Int, low: Int) {
  if value < low { fail BadConfig { setting, must_be: "at least {low}" } }
}

fn check_positive(setting: Str, value: Duration) {
  if value <= 0s { fail BadConfig { setting, must_be: "more than 0s" } }
}
