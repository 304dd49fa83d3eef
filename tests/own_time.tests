// Checks that a Pool charges a job for its own time, and for nothing that another job left behind.

import shardpool { Config, Ending, Outcome, Pool, Ticket, Worker }
import sim
import tasks

// Its cleanup stands in for freeing a value that has many millions of parts.
unique type Upload { time_to_render: Duration, time_to_free: Duration, crashes: Bool = false }
  cleanup compute_for(time_to_free)

fn compute_for(time: Duration) { sim.block_core(time) }

// A simulation can't pass time under a lock, so the threads are tasks and the port is only shared.
shared port Jobs = Pool<Upload, ()>

fn render(_worker: Worker, ticket: Ticket<Upload>) {
  if ticket.job.time_to_render > 0s { _ = tasks.sleep(ticket.job.time_to_render) }
  if ticket.job.crashes { panic("bad material") }
}

fn submit(customer: Int, time_to_render: Duration, time_to_free: Duration = 0s) {
  _ = shardpool.submit(Jobs, customer, Upload { time_to_render, time_to_free })
}

fn run_queued_jobs(on_outcome: concurrent fn(take Outcome<Ending<()>>)) {
  shardpool.run(
    Jobs,
    threads: count => tasks.each_index(count, thread => shardpool.serve(Jobs, thread, render)),
    on_outcome: on_outcome,
    body: () => {},
  )
}

// Customers 0 and 1 share worker 0.
fn neighbors() -> Pool<Upload, ()> {
  var pool = Pool<Upload, ()>.new(Config { workers: 3, shard_size: 2, max_overlap: 1 })
  for customer in 0..2 { pool.assign(customer, [0, customer + 1]) }
  pool
}

with Jobs = neighbors()

test "a job isn't charged for freeing the upload of the quick job before it" {
  sim.set_max_delay(0ms)
  submit(0, 0s, time_to_free: 5s)
  submit(1, 0s)
  submit(1, 1ms)
  run_queued_jobs(_ => {})
  expect Jobs.culprits() == []
}

// The time limit is 1 s.
table Length | time: Duration {
  instant    | 0s
  short      | 1ms
  most       | 600ms
  too_long   | 2s
}

data Plan { render: Length, free: Length, crashes: Bool }

fn one_worker() -> Pool<Upload, ()> {
  var pool = Pool<Upload, ()>.new(Config {
    workers: 1,
    shard_size: 1,
    max_overlap: 0,
    overruns_to_quarantine: 100,
  })

  pool.assign(0, [0])
  pool
}

test "whatever else its worker runs, a job is stuck only by its own time" (plans: [Plan; 6])
    with Jobs = one_worker() {
  sim.set_max_delay(0ms)
  sim.allow_panics(plans.count(plan => plan.crashes))
  for plan in plans {
    _ = shardpool.submit(Jobs, 0, Upload {
      time_to_render: plan.render.time,
      time_to_free: plan.free.time,
      crashes: plan.crashes,
    })
  }

  // The worker runs alone, since here the reader's frees would hold it up too.
  first_worker_thread = 2
  tasks.cancel_when(
    () => while Jobs.unsettled() > 0 and tasks.sleep(100ms) is :woke {},
    () => shardpool.serve(Jobs, first_worker_thread, render),
  )

  run_queued_jobs(outcome => {
    plan = plans[outcome.id]
    if outcome.fate is :stuck(_) {
      expect plan.render.time + plan.free.time > 1s
    } else {
      expect outcome.fate is :completed(_) and plan.render.time <= 1s
    }
  })
}
