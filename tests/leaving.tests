// Examples of customers that leave a Scheduler.

import shardpool { Affected, Config, JobId, Worker }
import ./example_scheduler {
  Example, ann, at, bob, cat, example, fates, lane_worker, small, submit, with_a_trial_given,
}

fn run_next(edit pool: Example, worker: Worker, time: Duration = 0s) -> JobId? {
  ticket = try pool.start(worker, at(time))
  pool.finish(worker, "done", at(time))
  ticket.id
}

fn is_gone(pool: Example, customer: Int) -> Bool {
  pool.shard(customer) is none
    and not pool.is_leaving(customer)
    and not pool.is_quarantined(customer)
    and not pool.culprits().has(customer)
    and pool.report(customer) is none
}

test "a customer with no jobs is gone at once" {
  var pool = example()
  pool.retire(ann)
  expect is_gone(pool, ann)
  expect pool.submit(ann, "job", at(0s)) fails :unknown_customer
  expect pool.retire(ann) fails :unknown_customer
  expect pool.evict(ann) fails :unknown_customer
  expect pool.assign(cat, [0, 1]) succeeds
}

test "a retired customer keeps its shard until its queued jobs have run" {
  var pool = example()
  submit(edit pool, [ann, ann, ann])
  pool.retire(ann)
  for (worker, id) in [(0, 0), (1, 1), (0, 2)] {
    expect pool.submit(ann, "job", at(0s)) fails :leaving
    expect pool.assign(cat, [0, 1]) fails :overlaps(ann)
    expect pool.add_customer(ann) fails :already_assigned
    expect pool.start(worker, at(0s))?.id == id and pool.is_leaving(ann)
    pool.finish(worker, "done", at(0s))
    expect fates(edit pool) == [(id, :completed("done"))]
  }

  expect is_gone(pool, ann) and pool.assign(cat, [0, 1]) succeeds
}

test "evicting rejects the jobs that haven't started, and leaves the rest" {
  var pool = example()
  submit(edit pool, [ann, ann, ann, ann, bob, bob, bob])
  expect pool.start(0, at(0s))?.id == 0
  pool.retire(ann)
  expect fates(edit pool) == []
  pool.evict(ann)
  expect fates(edit pool)
    == [(1, :rejected(:leaving)), (2, :rejected(:leaving)), (3, :rejected(:leaving))]
  expect pool.start(1, at(0s))?.id == 6 and pool.is_leaving(ann)
  pool.finish(0, "done", at(0s))
  expect fates(edit pool) == [(0, :completed("done"))] and is_gone(pool, ann)
}

test "evicted and refused jobs can be taken back, newest first, just if discards are kept" {
  keeps_discards = each(true, false)
  var pool = example(keeps_discards: keeps_discards)
  for job in ["a", "b", "c"] { _ = pool.submit(ann, job, at(0s)) }
  pool.evict(ann)
  expect pool.submit(ann, "d", at(0s)) fails :unknown_customer
  expect pool.discard_count() == if keeps_discards { 4 } else { 0 }
  if keeps_discards {
    for job in ["d", "c", "b", "a"] { expect pool.take_discard() == job }
  }

  expect pool.take_discard() is none
  expect fates(edit pool)
    == [(0, :rejected(:leaving)), (1, :rejected(:leaving)), (2, :rejected(:leaving))]
}

test "repeating retire or evict changes nothing, and wakes nobody" {
  var pool = example()
  submit(edit pool, [ann, bob, ann])
  _ = pool.start(0, at(0s))
  pool.evict(ann)
  _ = fates(edit pool)
  while pool.next_to_wake() is not none {}
  if each(true, false) { pool.evict(ann) } else { pool.retire(ann) }
  expect pool.is_leaving(ann) and fates(edit pool) == [] and pool.next_to_wake() is none
  expect run_next(edit pool, 1) == 1
}

test "retire and evict work on a closed pool, whose refusal comes first" {
  var pool = example()
  submit(edit pool, [ann, bob])
  pool.close()
  pool.retire(bob)
  pool.evict(ann)
  expect fates(edit pool) == [(0, :rejected(:leaving))] and is_gone(pool, ann)
  expect pool.submit(bob, "job", at(0s)) fails :closed
  expect run_next(edit pool, 1) == 1 and is_gone(pool, bob) and pool.is_drained()
}

test "a leaving customer's overruns count, but not against the next one with its number" {
  var pool = example()
  submit(edit pool, [ann, ann, ann])
  for worker in 0..2 { expect pool.start(worker, at(0s))?.id == worker }
  pool.retire(ann)
  pool.tick(at(2s))
  expect fates(edit pool) == [(0, :stuck(0)), (1, :stuck(1)), (2, :rejected(:leaving))]
  expect pool.is_quarantined(ann)
  expect pool.report(ann) is some(report)
    and report.overruns == 2
    and report.affected == [
      Affected {
        customer: bob,
        workers_hit: 1,
        workers_left: 1,
        jobs_delayed: 0,
        jobs_rejected: 0,
      },
    ]

  for worker in 0..2 {
    expect pool.assign(cat, [0, 1]) fails :overlaps(ann)
    pool.finish(worker, "late", at(2s))
  }

  expect is_gone(pool, ann) and pool.culprits() == []
  pool.assign(ann, [0, 1])
  submit(edit pool, [ann], 2s)
  expect pool.start(0, at(2s))?.id == 3
  pool.tick(at(4s))
  expect fates(edit pool) == [(3, :stuck(0))]
  expect not pool.is_quarantined(ann) and pool.report(ann)?.overruns == 1
}

test "evicting a suspect rejects its trial and then its held jobs" {
  var pool = with_a_trial_given(held: 1)
  pool.evict(ann)
  expect fates(edit pool) == [(2, :rejected(:leaving)), (3, :rejected(:leaving))]
  expect is_gone(pool, ann) and pool.start(lane_worker, at(7s)) is none
}

test "retiring a suspect rejects its held jobs, and leaves its trial to run" {
  var pool = with_a_trial_given(held: 1)
  pool.retire(ann)
  expect fates(edit pool) == [(3, :rejected(:leaving))]
  expect pool.start(lane_worker, at(7s))?.id == 2 and pool.is_leaving(ann)
  pool.finish(lane_worker, "done", at(7s))
  expect fates(edit pool) == [(2, :completed("done"))] and is_gone(pool, ann)
}

test "a number that's used again is new to reports, but keeps its unread outcomes" {
  var pool = example(Config { ..small, outcomes_per_customer: 3 })
  submit(edit pool, [bob])
  expect pool.start(1, at(0s))?.id == 0
  submit(edit pool, [ann, ann, ann])
  pool.tick(at(2s))
  expect pool.report(bob) is some(report)
    and report.affected.map(row => (row.customer, row.jobs_delayed)) == [(ann, 1)]
  pool.evict(ann)
  expect pool.report(bob) is some(report) and report.affected == [] and report.unaffected == 0

  has_come_back = each(false, true)
  if has_come_back { pool.finish(1, "late", at(2s)) }
  pool.assign(ann, [0, 1])
  report = pool.report(bob) else panic("he has overrun")
  if has_come_back {
    expect report.affected == [] and report.unaffected == 1
  } else {
    expect report.affected.map(row => (row.customer, row.workers_hit, row.jobs_delayed))
      == [(ann, 1, 0)]
  }

  expect pool.submit(ann, "job", at(2s)) fails :outcomes_unread
}

test "a customer goes when its last job can't be moved, or is canceled" {
  var pool = example()
  pool.assign(cat, [0, 3])
  submit(edit pool, [cat, bob, ann])
  for worker in 0..2 { _ = pool.start(worker, at(0s)) }
  pool.retire(ann)
  if each(true, false) {
    pool.tick(at(2s))
    expect fates(edit pool).last() == (2, :rejected(:shard_stalled))
    expect pool.report(cat)?.unaffected == 1
  } else {
    pool.cancel()
    expect fates(edit pool) == [(2, :rejected(:closed))]
  }

  expect is_gone(pool, ann)
}

test "when a culprit goes, the others keep their order" {
  var pool = example()
  pool.assign(cat, [2, 3])
  submit(edit pool, [ann, bob, cat])
  for worker in 0..3 { _ = pool.start(worker, at(0s)) }
  for worker in 0..3 { pool.finish(worker, "late", at(2s)) }
  pool.retire(ann)
  expect pool.culprits() == [bob, cat]
}
