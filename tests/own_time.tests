// Checks that a Pool charges a job for its own time, and for nothing that another job left behind.

import shardpool { Config, Ending, Outcome, Pool, Ticket, Worker }
import sim
import tasks

// Its cleanup stands in for freeing a value that has many millions of parts.
unique type Upload { time_to_render: Duration, time_to_free: Duration }
  cleanup compute_for(time_to_free)

fn compute_for(time: Duration) { sim.block_core(time) }

// A simulation can't pass time under a lock, so the threads are tasks and the port is only shared.
shared port Jobs = Pool<Upload, ()>

fn render(_worker: Worker, ticket: Ticket<Upload>) {
  if ticket.job.time_to_render > 0s { _ = tasks.sleep(ticket.job.time_to_render) }
}

fn submit(customer: Int, time_to_render: Duration, time_to_free: Duration = 0s) {
  _ = shardpool.submit(Jobs, customer, Upload { time_to_render, time_to_free })
}

fn run_queued_jobs() {
  shardpool.run(
    Jobs,
    threads: count => tasks.each_index(count, thread => shardpool.serve(Jobs, thread, render)),
    on_outcome: _ => {},
    body: () => {},
  )
}

// Customers 0 and 1 share worker 0.
fn neighbors() -> Pool<Upload, ()> {
  var pool = Pool<Upload, ()>.new(Config { workers: 3, shard_size: 2, max_overlap: 1 })
  for customer in 0..2 { pool.assign(customer, [0, customer + 1]) }
  pool
}

with Jobs = neighbors()

test "a job isn't charged for freeing the upload of the quick job before it" {
  sim.set_max_delay(0ms)
  submit(0, 0s, time_to_free: 5s)
  submit(1, 0s)
  submit(1, 1ms)
  run_queued_jobs()
  expect Jobs.culprits() == []
}
