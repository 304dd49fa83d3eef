// The small Pools that the simulations start from, and the helpers that run them.

import cores
import shardpool { Config, Ending, Fate, JobId, Outcome, Pool, Ticket, Worker, serve, submit }
import tasks
import ../test/ledger { Ledger }

pub type Work = quick | slow | hang | long_cleanup | crash

pub locked port Jobs = Pool<Work, Worker>
pub shared port Seen = Ledger<Worker>

// Customers 0, 1 and 2 each have two of three workers.
pub fn triangle() -> Pool<Work, Worker> {
  var pool = Pool<Work, Worker>.new(Config {
    workers: 3,
    lane_workers: 1,
    shard_size: 2,
    max_overlap: 1,
    trials_to_release: 1,
    check_interval: 500ms,
  })

  for customer in 0..3 { pool.assign(customer, [customer, (customer + 1) % 3]) }
  pool
}

// Customers 0 and 1 share worker 0.
pub fn neighbors<Job: Owned>() -> Pool<Job, ()> {
  var pool = Pool<Job, ()>.new(Config { workers: 3, shard_size: 2, max_overlap: 1 })
  for customer in 0..2 { pool.assign(customer, [0, customer + 1]) }
  pool
}

// Returns the worker that it ran on.
pub fn perform(worker: Worker, ticket: Ticket<Work>) -> Worker {
  match ticket.job {
    :quick => {}
    :slow => _ = tasks.sleep(300ms)
    :hang => _ = tasks.sleep(1h)
    :long_cleanup => as_cleanup(() => { _ = tasks.sleep(1h) })
    :crash => panic("bad material")
  }

  worker
}

pub fn start_threads(count: Int) { cores.each(count, thread => serve(Jobs, thread, perform)) }

pub fn record(take outcome: Outcome<Ending<Worker>>) { Seen.add(outcome) }

// Returns the fates by job id, having checked that there's exactly one for each of `count` jobs.
pub fn fates(count: Size) -> List<Fate<Ending<Worker>>> {
  expect Seen.all().map(outcome => outcome.id) == List.filled_by(count, id => id)
  Seen.all().map(outcome => outcome.fate)
}

// Returns the ids and fates that have come, apart from the first `count`.
pub fn fates_after(count: Size) -> List<(JobId, Fate<Ending<Worker>>)> {
  Seen.all()[count..].map(outcome => (outcome.id, outcome.fate))
}

// Gives worker 0 these jobs of customer 0's, which get the even ids. Worker 1's are all quick.
pub fn queue_on_first_worker(jobs: [Work]) {
  for work in jobs {
    _ = submit(Jobs, 0, work)
    _ = submit(Jobs, 0, :quick)
  }
}

// Returns the fates of the jobs that `queue_on_first_worker` was given.
pub fn even_fates(count: Size) -> List<Fate<Ending<Worker>>> {
  fates(2 * count).chunks(2).map(pair => pair[0])
}
