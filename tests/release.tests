// Examples of suspects that are released from a Scheduler by hand.

import shardpool { Config, JobId, Worker }
import ./example_scheduler {
  Example, ann, at, bob, cat, fates, hang_twice, lane_worker, small, submit, with_a_suspect,
  with_a_trial_given,
}

// Returns the ids of the jobs that the worker ran, in order.
fn run_queue(edit pool: Example, worker: Worker, time: Duration = 2s) -> List<JobId> {
  var ids = List<JobId>()
  while pool.start(worker, at(time)) is some(ticket) {
    pool.finish(worker, "done", at(time))
    expect fates(edit pool) == [(ticket.id, :completed("done"))]
    ids.push(ticket.id)
  }

  ids
}

fn pass_trial(edit pool: Example, id: JobId, time: Duration) {
  pool.tick(at(time))
  expect pool.start(lane_worker, at(time))?.id == id and pool.is_quarantined(ann)
  pool.finish(lane_worker, "done", at(time))
  expect fates(edit pool) == [(id, :completed("done"))]
}

test "a released suspect's held jobs go to its own workers, and it's still a culprit" {
  var pool = with_a_suspect(come_back: [0, 1])
  submit(edit pool, [ann; 3], 2s)
  pool.release(ann)
  expect fates(edit pool) == [] and not pool.is_quarantined(ann)
  expect run_queue(edit pool, 0) == [2, 4] and run_queue(edit pool, 1) == [3]
  pool.tick(at(7s))
  expect pool.start(lane_worker, at(7s)) is none and pool.culprits() == [ann]
  expect pool.report(ann) is some(report) and report.overruns == 2 and not report.is_quarantined
}

test "a released suspect's held jobs keep off a stalled worker" {
  var pool = with_a_suspect(come_back: [1])
  submit(edit pool, [ann; 2], 2s)
  pool.release(ann)
  expect not pool.is_quarantined(ann) and run_queue(edit pool, 1) == [2, 3]
}

test "a released suspect's held jobs are rejected if all of its workers are stalled" {
  var pool = with_a_suspect(come_back: [])
  submit(edit pool, [ann; 2], 2s)
  pool.release(ann)
  expect not pool.is_quarantined(ann)
  expect fates(edit pool) == [(2, :rejected(:shard_stalled)), (3, :rejected(:shard_stalled))]
}

test "a released suspect's held jobs go behind others', and the newest is rejected if it can't fit" {
  var pool = with_a_suspect(come_back: [0, 1], config: Config { ..small, queue_capacity: 2 })
  submit(edit pool, [bob], 2s)
  submit(edit pool, [ann; 4], 2s)
  pool.release(ann)
  expect fates(edit pool) == [(6, :rejected(:queues_full))]
  expect run_queue(edit pool, 0) == [3, 4] and run_queue(edit pool, 1) == [2, 5]
}

test "a release forgets a suspect's overruns, but not those of a customer that's already out" {
  var pool = with_a_suspect(come_back: [0, 1])
  pool.release(ann)
  submit(edit pool, [ann], 2s)
  expect pool.start(0, at(2s))?.id == 2
  pool.tick(at(4s))
  expect fates(edit pool) == [(2, :stuck(0))] and not pool.is_quarantined(ann)

  pool.release(ann)
  submit(edit pool, [ann], 4s)
  expect pool.start(1, at(4s))?.id == 3
  pool.tick(at(6s))
  expect pool.is_quarantined(ann) and pool.report(ann)?.overruns == 4
}

test "a release forgets a suspect's passes" {
  var pool = with_a_suspect(come_back: [0, 1])
  submit(edit pool, [ann; 2], 2s)
  for (id, time) in [(2, 7s), (3, 12s)] { pass_trial(edit pool, id, time) }
  pool.release(ann)

  hang_twice(edit pool, 12s)
  for worker in 0..2 { pool.finish(worker, "late", at(14s)) }
  submit(edit pool, [ann; 3], 14s)
  for (id, time) in [(6, 19s), (7, 24s), (8, 29s)] { pass_trial(edit pool, id, time) }
  expect not pool.is_quarantined(ann)
}

test "releasing a stranger fails, and releasing a neighbor leaves a suspect in quarantine" {
  var pool = with_a_suspect(come_back: [])
  expect pool.release(99) fails :unknown_customer
  pool.release(bob)
  expect pool.is_quarantined(ann)
}

test "a leaving suspect can be released, and is still leaving" {
  var pool = with_a_suspect(come_back: [])
  pool.retire(ann)
  pool.release(ann)
  expect not pool.is_quarantined(ann) and pool.submit(ann, "job", at(2s)) fails :leaving
  for worker in 0..2 {
    expect pool.is_leaving(ann)
    pool.finish(worker, "late", at(2s))
  }

  expect pool.shard(ann) is none and pool.release(ann) fails :unknown_customer
}

test "a suspect can be released from a closed pool" {
  var pool = with_a_suspect(come_back: [])
  pool.close()
  pool.release(ann)
  expect not pool.is_quarantined(ann)
}

test "a release takes back a trial that hasn't started, and queues it ahead of the held jobs" {
  var pool = with_a_trial_given(held: 2)
  pool.release(ann)
  expect not pool.is_quarantined(ann) and pool.start(lane_worker, at(7s)) is none
  expect run_queue(edit pool, 0, 7s) == [2, 4] and run_queue(edit pool, 1, 7s) == [3]
}

test "a released suspect whose trial was rejected is out at once" {
  var pool = with_a_trial_given(held: 2, come_back: [1])
  if each(true, false) { pool.evict(ann) } else { pool.cancel() }
  pool.release(ann)
  expect pool.shard(ann) is not none and not pool.is_quarantined(ann)
}

test "a retired suspect is gone on release if its trial was its last job, and finds no room" {
  var pool = with_a_suspect(come_back: [0, 1], config: Config { ..small, queue_capacity: 1 })
  pool.assign(cat, [0, 3])
  submit(edit pool, [ann, bob, cat], 2s)
  pool.tick(at(7s))
  pool.retire(ann)
  pool.release(ann)
  expect fates(edit pool) == [(2, :rejected(:queues_full))] and pool.shard(ann) is none
}

test "a suspect that's released during its trial is out when that worker is back, however it went" {
  var pool = with_a_trial_given(held: 2)
  _ = pool.start(lane_worker, at(7s))
  end = at(each(8s, 9s))
  if each(true, false) { pool.tick(end) }
  for _ in 0..each(1, 2) { pool.release(ann) }
  expect pool.is_quarantined(ann) and not pool.has_queue(0) and not pool.has_queue(1)

  pool.finish(lane_worker, "done", end)
  expect fates(edit pool) == [(2, if end == at(8s) { :completed("done") } else { :stuck(4) })]
  expect not pool.is_quarantined(ann)
  expect run_queue(edit pool, 0, 9s) == [3] and run_queue(edit pool, 1, 9s) == [4]

  // That release is spent, so the next quarantine takes more than one trial.
  hang_twice(edit pool, 9s)
  submit(edit pool, [ann], 11s)
  pass_trial(edit pool, 7, 16s)
  expect pool.is_quarantined(ann)
}
