import ../tests/example_scheduler {
  Example, ann, at, bob, cat, example, fates, lane_worker, small, submit,
}

const first_in_lane = 6
const six_workers = Config { workers: 6, shard_size: 2, max_overlap: 1, queue_capacity: 3 }

// Ann and Bob share worker 1, and Cat shares nothing.
fn three_customers(config: Config = six_workers) -> Example {
  var pool = example(config)
  pool.assign(cat, [3, 4])
  pool
}

test "a customer is added once" {
  var pool = three_customers()
  expect pool.shard(4) is none
  pool.add_customer(4)
  expect pool.shard(4) is some([_, 5])
  expect pool.add_customer(4) fails :already_assigned
}

test "a worker runs its jobs in order, one at a time" {
  var pool = three_customers()
  for job in ["a", "b", "c"] { _ = pool.submit(ann, job, at(0s)) }
  expect pool.start(0, at(0s)) == Ticket<Text> { id: 0, customer: ann, job: "a" }
  expect pool.start(0, at(0s)) is none
  pool.finish(0, "A", at(0s))
  expect pool.start(0, at(0s))?.job == "c"
  expect fates(edit pool) == [(0, :completed("A"))] and pool.unsettled == 2
}

test "a worker that the pool hasn't got is idle, and is given nothing" {
  var pool = three_customers()
  _ = pool.submit(ann, "a", at(0s))
  worker = Worker(each(8, 255))
  expect pool.start(worker, at(0s)) is none and pool.running_since(worker) is none
  expect not pool.is_busy(worker) and not pool.has_queue(worker)
}

test "a job goes to the least busy member, counting running jobs and other customers'" {
  var pool = three_customers()
  for job in ["a", "b"] { _ = pool.submit(ann, job, at(0s)) }
  _ = pool.start(1, at(0s))
  _ = pool.submit(bob, "c", at(0s))
  expect pool.start(2, at(0s))?.job == "c"
}

test "a flood fills only its own shard" {
  var pool = three_customers()
  for _ in 0..6 { _ = pool.submit(ann, "a", at(0s)) }
  expect pool.submit(ann, "a", at(0s)) fails :queues_full
  expect pool.submit(99, "a", at(0s)) fails :unknown_customer
  for worker in 2..6 { expect pool.start(worker, at(0s)) is none }
  expect pool.submit(bob, "b", at(0s)) == 6
}

test "a job may take its whole time limit, however long it was queued" {
  var pool = three_customers()
  _ = pool.submit(ann, "a", at(0s))
  _ = pool.start(0, at(9s))
  pool.tick(at(10s))
  pool.finish(0, "A", at(10s))
  expect fates(edit pool) == [(0, :completed("A"))]
}

test "an overrun is reported once, whoever notices it" {
  var pool = three_customers()
  _ = pool.submit(ann, "hang", at(0s))
  _ = pool.start(0, at(0s))
  for _ in 0..each(0..3) { pool.tick(at(1s + 1us)) }
  pool.finish(0, "late", at(1s + 1us))
  expect fates(edit pool) == [(0, :stuck(0))] and pool.unsettled == 0

  _ = pool.submit(ann, "next", at(0s))
  expect pool.start(0, at(2s))?.job == "next"
}

test "a tick leaves a spared worker's job for finish to judge" {
  var pool = three_customers()
  for _ in 0..2 { _ = pool.submit(ann, "job", at(0s)) }
  for worker in 0..2 { _ = pool.start(worker, at(0s)) }
  pool.tick(at(5s), spared: [0])
  pool.finish(0, "A", at(1s))
  expect fates(edit pool) == [(1, :stuck(1)), (0, :completed("A"))]
}

test "a job that's queued behind an overrun moves to another of its own workers" {
  var pool = three_customers()
  for customer in [ann, ann, bob, bob] { _ = pool.submit(customer, "job", at(0s)) }
  for worker in 0..3 { _ = pool.start(worker, at(0s)) }
  pool.finish(2, "B", at(1s))
  expect pool.start(2, at(1s)) is none
  pool.tick(at(2s))
  expect pool.start(2, at(2s))?.id == 3
}

test "a job with no worker left is rejected" {
  var pool = Example.new(Config { ..six_workers, shard_size: 1, max_overlap: 0 })
  pool.assign(ann, [0])
  for _ in 0..2 { _ = pool.submit(ann, "job", at(0s)) }
  _ = pool.start(0, at(0s))
  pool.tick(at(2s))
  expect fates(edit pool) == [(0, :stuck(0)), (1, :rejected(:shard_stalled))]
  expect pool.submit(ann, "job", at(0s)) fails :shard_stalled
}

// Has a job of Ann's overrun on worker 0, and come back at `end`.
fn overrun(edit pool: Example, end: Duration) {
  _ = pool.submit(ann, "hang", at(end - 2s))
  _ = pool.start(0, at(end - 2s))
  pool.finish(0, "late", at(end))
}

// Ann was quarantined at 4s, for jobs 0 and 1.
fn with_ann_quarantined(config: Config = six_workers) -> Example {
  var pool = three_customers(config)
  for end in [2s, 4s] { overrun(edit pool, end) }
  _ = fates(edit pool)
  pool
}

test "two overruns quarantine a customer, if they're within the window" {
  var pool = three_customers()
  overrun(edit pool, 2s)
  expect not pool.is_quarantined(ann)
  gap = each(60s, 60s + 1us)
  overrun(edit pool, 2s + gap)
  expect pool.is_quarantined(ann) == (gap == 60s)
}

test "different customers' overruns don't add up" {
  var pool = three_customers()
  for customer in [ann, bob] { _ = pool.submit(customer, "hang", at(0s)) }
  for worker in 0..2 { _ = pool.start(worker, at(0s)) }
  pool.tick(at(2s))
  expect fates(edit pool) == [(0, :stuck(0)), (1, :stuck(1))]
  expect not pool.is_quarantined(ann) and not pool.is_quarantined(bob)
}

test "quarantine takes the suspect's jobs off its workers, and leaves the others" {
  var pool = three_customers(Config { ..six_workers, overruns_to_quarantine: 1 })
  for customer in [ann, bob, ann, ann] { _ = pool.submit(customer, "job", at(0s)) }
  _ = pool.start(0, at(0s))
  pool.finish(0, "late", at(2s))
  expect pool.start(0, at(2s)) is none and pool.start(1, at(2s))?.customer == bob
  pool.finish(1, "B", at(2s))
  expect pool.start(1, at(2s)) is none and pool.unsettled == 2
}

test "a suspect's jobs are held up to a number and a time" {
  var pool = with_ann_quarantined(Config { ..six_workers, hold_capacity: 2, hold_limit: 2s })
  for time in [4s, 5s] { _ = pool.submit(ann, "held", at(time)) }
  expect pool.submit(ann, "held", at(5s)) fails :quarantine_full
  pool.tick(at(7s))
  expect fates(edit pool) == [(2, :rejected(:held_too_long))] and pool.unsettled == 1
}

test "quarantine rejects the newest of the queued jobs if it can't hold them all" {
  var pool = example(Config { ..small, hold_capacity: 2 })
  submit(edit pool, [ann; 6])
  for worker in 0..2 { expect pool.start(worker, at(0s))?.id == worker }
  pool.tick(at(2s))
  expect fates(edit pool) == [
    (0, :stuck(0)),
    (1, :stuck(1)),
    (4, :rejected(:quarantine_full)),
    (5, :rejected(:quarantine_full)),
  ]
  expect pool.unsettled == 2
  pool.tick(at(7s))
  expect pool.start(lane_worker, at(7s))?.id == 2
}

test "a job that was running when its customer was quarantined isn't a trial" {
  var pool = example(Config { ..small, overruns_to_quarantine: 1, trials_to_release: 1 })
  submit(edit pool, [ann, ann])
  expect pool.start(0, at(0s))?.id == 0 and pool.start(1, at(1500ms))?.id == 1
  pool.tick(at(2s))
  expect fates(edit pool) == [(0, :stuck(0))] and pool.is_quarantined(ann)
  pool.finish(1, "done", at(2s))
  expect fates(edit pool) == [(1, :completed("done"))] and pool.is_quarantined(ann)
}

// Runs the trial that's due at `time`, and returns its job's id.
fn trial(edit pool: Example, time: Duration, length: Duration = 0s) -> JobId? {
  pool.tick(at(time))
  ticket = try pool.start(first_in_lane, at(time))
  pool.finish(first_in_lane, "tried", at(time + length))
  ticket.id
}

test "three spaced trials release a suspect, with its held jobs and a clean record" {
  var pool = with_ann_quarantined()
  for _ in 0..4 { _ = pool.submit(ann, "good", at(4s)) }
  for (time, id) in [(9s, 2), (14s, 3), (19s, 4)] {
    expect pool.is_quarantined(ann)
    expect trial(edit pool, time - 1us) is none
    expect trial(edit pool, time) == id
  }

  expect pool.start(0, at(19s))?.id == 5
  pool.finish(0, "late", at(21s))
  expect not pool.is_quarantined(ann)
}

test "a failed trial starts the count of passes again" {
  var pool = with_ann_quarantined()
  for round, length in [0s, 0s, 2s, 0s, 0s, 0s] {
    expect pool.is_quarantined(ann)
    time = 10s * (round + 1)
    id = pool.submit(ann, "job", at(time))
    expect trial(edit pool, time, length) == id
  }

  expect not pool.is_quarantined(ann)
}

test "a suspect whose trial hangs gets no other until that worker is back" {
  var pool = with_ann_quarantined()
  for _ in 0..2 { _ = pool.submit(ann, "hang", at(4s)) }
  pool.tick(at(9s))
  _ = pool.start(first_in_lane, at(9s))
  for time in [20s, 30s] { pool.tick(at(time)) }
  expect pool.start(first_in_lane + 1, at(30s)) is none

  pool.finish(first_in_lane, "late", at(30s))
  expect trial(edit pool, 34s) is none
  expect trial(edit pool, 35s) == 3
}

test "the suspect that has been due for longest is tried first, and the next at another tick" {
  var pool = example(Config { ..small, overruns_to_quarantine: 1 })
  for id, (customer, worker, time) in [(bob, 1, 0s), (ann, 0, 2s)] {
    submit(edit pool, [customer], time)
    expect pool.start(worker, at(time))?.id == id
    pool.finish(worker, "late", at(time + 2s))
  }

  expect fates(edit pool) == [(0, :stuck(1)), (1, :stuck(0))]
  submit(edit pool, [ann, bob], 4s)
  pool.tick(at(10s))
  expect pool.start(lane_worker, at(10s))?.id == 3
  pool.finish(lane_worker, "done", at(10s))
  expect pool.start(lane_worker, at(10s)) is none
  pool.tick(at(10s))
  expect pool.start(lane_worker, at(10s))?.id == 2
}

// Ann has stalled both of her workers by 2s, and Bob had a job queued on the one that they share.
fn with_ann_stalling() -> Example {
  var pool = three_customers()
  for customer in [ann, ann, bob, bob] { _ = pool.submit(customer, "job", at(0s)) }
  for worker in 0..2 { _ = pool.start(worker, at(0s)) }
  pool.tick(at(2s))
  pool
}

test "a report shows who else was affected" {
  var pool = with_ann_stalling()
  _ = pool.submit(bob, "job", at(2s))
  expect pool.submit(bob, "job", at(2s)) fails :queues_full
  for _ in 0..6 { _ = pool.submit(cat, "job", at(2s)) }
  expect pool.submit(cat, "not Ann's doing", at(2s)) fails :queues_full

  expect pool.culprits() == [ann] and pool.report(bob) is none
  expect pool.report(ann)?.text() == """
    customer 1: 2 overruns, in quarantine
    workers hit: [0, 1], still stalled: [0, 1]
    other customers: 1 unaffected, 1 affected, 0 with no worker left
      customer 2: workers hit 1, left 1; jobs delayed 1, rejected 1
    """

  pool.finish(1, "late", at(3s))
  expect pool.report(ann) is some(later)
    and later.still_stalled == [0]
    and later.affected[0].workers_left == 2
}

test "a customer that joins is affected only by the stalls that haven't ended" {
  var pool = with_ann_stalling()
  pool.finish(0, "late", at(3s))
  pool.assign(4, [0, 5])
  pool.assign(5, [1, 5])
  pool.finish(1, "late", at(4s))
  pool.assign(6, [1, 3])
  found = pool.report(ann) else panic("she has overrun")
  expect found.affected.map(row => row.customer) == [bob, 5] and found.unaffected == 3
}

test "a report starts afresh after a quiet spell" {
  var pool = three_customers()
  for end in [2s, 100s] { overrun(edit pool, end) }
  expect pool.report(ann)?.overruns == 1
  overrun(edit pool, 110s)
  expect pool.report(ann)?.overruns == 2
}

test "a report goes on through a quiet spell while its culprit is stalling a worker" {
  var pool = example()
  for (worker, time) in [(0, 0s), (1, 100s)] {
    submit(edit pool, [ann], time)
    expect pool.start(worker, at(time))?.id == worker
    pool.tick(at(time + 2s))
    expect fates(edit pool) == [(worker, :stuck(worker))]
  }

  expect not pool.is_quarantined(ann)
  expect pool.report(ann)?.text() == """
    customer 1: 2 overruns, not in quarantine
    workers hit: [0, 1], still stalled: [0, 1]
    other customers: 0 unaffected, 1 affected, 0 with no worker left
      customer 2: workers hit 1, left 1; jobs delayed 0, rejected 0
    """
}

test "a suspect that blocks the whole lane is blamed for another's expired jobs" {
  var pool = with_ann_quarantined(Config { ..six_workers, lane_workers: 1 })
  for customer in [ann, cat, cat, cat] { _ = pool.submit(customer, "hang", at(4s)) }
  for worker in 3..5 { _ = pool.start(worker, at(4s)) }
  pool.tick(at(9s))
  expect pool.start(first_in_lane, at(9s))?.customer == ann
  pool.tick(at(100s))
  expect pool.report(ann) is some(found)
    and found.affected.map(row => (row.customer, row.jobs_rejected)) == [(cat, 1)]
}

test "jobs are refused while too many outcomes are unread" {
  var pool = three_customers(Config { ..six_workers, outcome_capacity: 1 })
  overrun(edit pool, 2s)
  expect pool.submit(bob, "job", at(2s)) fails :outcomes_unread
  _ = pool.next_outcome()
  expect pool.submit(bob, "job", at(2s)) == 1
}

const two_each = Config { workers: 4, shard_size: 2, max_overlap: 1, outcomes_per_customer: 2 }

fn strangers(config: Config = two_each) -> Example {
  var pool = Example.new(config)
  pool.assign(ann, [0, 1])
  pool.assign(bob, [2, 3])
  pool
}

fn run_queued_jobs(edit pool: Example) {
  for worker in 0..4 {
    while pool.start(worker, at(0s)) is not none { pool.finish(worker, "done", at(0s)) }
  }
}

fn run_job(edit pool: Example, customer: Customer) -> JobId {
  id = pool.submit(customer, "job", at(0s))
  run_queued_jobs(edit pool)
  id
}

test "a customer is refused while too many of its own outcomes are unread" {
  var pool = strangers()
  for id in 0..2 { expect run_job(edit pool, ann) == id }
  expect pool.submit(ann, "job", at(0s)) fails :outcomes_unread
  expect pool.submit(bob, "job", at(0s)) == 2
  expect pool.culprits() == []
  _ = pool.next_outcome()
  expect pool.submit(ann, "job", at(0s)) == 3
}

// Ann was refused after five jobs, all of which she submitted before any started.
fn with_five_unread() -> Example {
  var pool = strangers()
  for id in 0..5 { expect pool.submit(ann, "job", at(0s)) == id }
  run_queued_jobs(edit pool)
  expect pool.submit(ann, "job", at(0s)) fails :outcomes_unread
  pool
}

test "accepted jobs can take a customer past its limit, and then have to be read" {
  var pool = with_five_unread()
  for _ in 0..4 {
    expect pool.submit(ann, "job", at(0s)) fails :outcomes_unread
    expect pool.next_outcome()?.fate == :completed("done")
  }

  expect pool.submit(ann, "job", at(0s)) == 5
}

test "outcomes that are traded for have all been read" {
  var pool = with_five_unread(), traded = Fifo<Outcome<Text>>.new()
  pool.trade_outcomes(edit traded)
  expect traded.map(outcome => outcome.fate is :completed(_)) == List.filled(5, true)
  expect pool.submit(ann, "job", at(0s)) == 5
}

test "a suspect's stuck jobs count toward its limit, and its refusal is in no report" {
  var pool = strangers()
  for _ in 0..2 { _ = pool.submit(ann, "hang", at(0s)) }
  for worker in 0..2 { _ = pool.start(worker, at(0s)) }
  pool.tick(at(2s))
  before = pool.report(ann)
  expect pool.is_quarantined(ann)
  expect pool.submit(ann, "job", at(2s)) fails :outcomes_unread
  expect pool.submit(bob, "job", at(2s)) == 2 and pool.report(ann) == before

  expect pool.next_outcome()?.fate == :stuck(0)
  expect pool.submit(ann, "job", at(2s)) == 3
  pool.close()
  expect fates(edit pool) == [(1, :stuck(1)), (3, :rejected(:closed))]
}

test "the pool's limit holds for a customer that's under its own, and closing comes before both" {
  var pool = strangers(Config { ..two_each, outcome_capacity: 3 })
  for customer in [ann, ann, bob] { _ = run_job(edit pool, customer) }
  expect pool.submit(bob, "job", at(0s)) fails :outcomes_unread
  pool.close()
  expect pool.submit(each(ann, bob), "job", at(0s)) fails :closed
}

test "with the default settings, a flood of quick jobs gets only its own customer refused" {
  var pool = three_customers(Config { shard_size: 2, max_overlap: 1 })
  for _ in 0..pool.config.outcome_capacity {
    _ = pool.submit(ann, "quick", at(0s)) catch _ { break }
    _ = pool.start(0, at(0s))
    pool.finish(0, "A", at(0s))
  }

  expect pool.submit(ann, "quick", at(0s)) fails :outcomes_unread
  expect pool.submit(bob, "job", at(0s)) succeeds
}

test "closing rejects new and held jobs, and canceling rejects queued ones too" {
  var pool = with_ann_quarantined()
  for customer in [ann, bob, bob] { _ = pool.submit(customer, "job", at(4s)) }
  pool.close()
  expect pool.submit(cat, "job", at(4s)) fails :closed
  expect fates(edit pool) == [(2, :rejected(:closed))] and pool.start(1, at(4s))?.id == 3

  pool.cancel()
  expect not pool.is_drained()
  pool.finish(1, "B", at(4s))
  expect fates(edit pool) == [(4, :rejected(:closed)), (3, :completed("B"))] and pool.is_drained()
}

test "nothing is held for a customer that's quarantined after the close" {
  var pool = three_customers(Config { ..six_workers, overruns_to_quarantine: 1 })
  for _ in 0..2 { _ = pool.submit(ann, "hang", at(0s)) }
  _ = pool.start(0, at(0s))
  pool.close()
  pool.tick(at(2s))
  expect fates(edit pool) == [(0, :stuck(0)), (1, :rejected(:closed))] and pool.is_drained()
}

test "a long report names the worst hit first" {
  var pool = Example.new(Config { ..six_workers, workers: 9 })
  for customer in 1..=8 { pool.assign(customer, [0, customer]) }
  for customer in [ann, 8, 8] { _ = pool.submit(customer, "job", at(0s)) }
  _ = pool.start(0, at(0s))
  pool.tick(at(2s))
  expect pool.report(ann)?.text() == """
    customer 1: 1 overrun, not in quarantine
    workers hit: [0], still stalled: [0]
    other customers: 0 unaffected, 7 affected, 0 with no worker left
      customer 8: workers hit 1, left 1; jobs delayed 1, rejected 0
      customer 2: workers hit 1, left 1; jobs delayed 0, rejected 0
      customer 3: workers hit 1, left 1; jobs delayed 0, rejected 0
      customer 4: workers hit 1, left 1; jobs delayed 0, rejected 0
      customer 5: workers hit 1, left 1; jobs delayed 0, rejected 0
      and 2 more
    """
}

test "the largest settings and the furthest times overflow nothing" {
  most = Int.max_value()
  var pool = three_customers(Config {
    ..six_workers,
    search_limit: most,
    queue_capacity: most,
    outcome_capacity: most,
    outcomes_per_customer: most,
    hold_capacity: most,
    overruns_to_quarantine: 1,
    overrun_window: forever,
    hold_limit: forever,
    trial_interval: forever,
  })

  last = MonotonicTime.distant_future()
  pool.add_customer(each(Int.min_value(), most))
  for _ in 0..2 { _ = pool.submit(ann, "hang", at(0s)) }
  _ = pool.start(0, at(0s))
  for _ in 0..2 { pool.tick(last) }
  pool.finish(0, "late", last)
  expect fates(edit pool) == [(0, :stuck(0))] and pool.is_quarantined(ann) and pool.unsettled == 1
}
