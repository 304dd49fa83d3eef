// The small Scheduler that the examples start from, and the helpers that drive it.

import shardpool { Config, Fate, JobId, Scheduler, Worker }

pub const ann = 1
pub const bob = 2
pub const cat = 3

pub const small = Config { workers: 4, lane_workers: 1, shard_size: 2, max_overlap: 1 }
pub const lane_worker = 4

pub type Example = Scheduler<Text, Text>

// Ann and Bob share worker 1, and Cat has no shard yet.
pub fn example(config: Config = small, keeps_discards: Bool = false) -> Example {
  var pool = Example.new(config, keeps_discards)
  pool.assign(ann, [0, 1])
  pool.assign(bob, [1, 2])
  pool
}

pub fn at(time: Duration) -> MonotonicTime { MonotonicTime.distant_past() + time }

// Submits a job for each of these customers in turn.
pub fn submit(edit pool: Example, customers: [Int], time: Duration = 0s) {
  for customer in customers { _ = pool.submit(customer, "job", at(time)) }
}

// Takes the unread outcomes.
pub fn fates(edit pool: Example) -> List<(JobId, Fate<Text>)> {
  var found = List<(JobId, Fate<Text>)>()
  while pool.next_outcome() is some(outcome) { found.push((outcome.id, outcome.fate)) }
  found
}

// Has two new jobs of Ann's start on her workers, and be reported as stuck 2s later.
pub fn hang_twice(edit pool: Example, time: Duration) {
  ids = [0, 1].map(_ => pool.submit(ann, "job", at(time)))
  for worker in 0..2 { expect pool.start(worker, at(time))?.id == ids[worker] }
  pool.tick(at(time + 2s))
  expect fates(edit pool) == [(ids[0], :stuck(0)), (ids[1], :stuck(1))]
  expect pool.is_quarantined(ann)
}

// At 2s, Ann's jobs 0 and 1 have put her in quarantine, and these workers are back from them.
pub fn with_a_suspect(come_back: [Worker], config: Config = small) -> Example {
  var pool = example(config)
  hang_twice(edit pool, 0s)
  for worker in come_back { pool.finish(worker, "late", at(2s)) }
  pool
}

// At 7s, Ann's job 2 has been given to the lane and hasn't started, and this many more are held.
pub fn with_a_trial_given(held: Size, come_back: [Worker] = [0, 1]) -> Example {
  var pool = with_a_suspect(come_back)
  submit(edit pool, List.filled(1 + held, ann), 2s)
  pool.tick(at(7s))
  expect pool.is_quarantined(ann) and pool.has_queue(lane_worker) and fates(edit pool) == []
  pool
}
