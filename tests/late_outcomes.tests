// After a cancel, `run` can wait for outcomes for only 5 s. These jobs go on for longer than that.
// test/computing_jobs.stet has the same with jobs that really compute, and so keep their outputs.

import cores
import shardpool { Config, Ending, Outcome, Pool, Ticket, Worker }
import sim
import tasks
import ../test/ledger { Ledger }

data Work { time: Duration, is_cleanup: Bool = false }
data GaveUp {}

locked port Jobs = Pool<Work, Int>
shared port Seen = Ledger<Int>

fn one_customer() -> Pool<Work, Int> {
  var pool = Pool<Work, Int>.new(Config { workers: 3, shard_size: 3, time_limit: 30s })
  pool.add_customer(0)
  pool
}

// A wait that no cancel interrupts stands in for computing. `sim.block_core` won't do, since it
// holds up `body` and the reader too, and so no job would outlast them.
fn compute_for(time: Duration) {
  tasks.uncanceled(1h, () => { _ = tasks.sleep(time) })
}

fn perform(_worker: Worker, ticket: Ticket<Work>) -> Int {
  work = ticket.job
  if work.is_cleanup { as_cleanup(() => compute_for(work.time)) } else { compute_for(work.time) }
  7
}

fn start_threads(count: Int) {
  cores.each(count, thread => shardpool.serve(Jobs, thread, perform))
}

fn record(take outcome: Outcome<Ending<Int>>) { Seen.add(outcome) }

fn run_until_the_body_fails() {
  shardpool.run(Jobs, start_threads, record, () => {
    if tasks.sleep(100ms) is :woke { fail GaveUp {} }
  })
}

fn run_until_a_deadline() {
  tasks.limit_waits(100ms, () => shardpool.run(Jobs, start_threads, record, () => {
    _ = tasks.sleep(1h)
  }))
}

with Jobs = one_customer(), Seen = Ledger<Int>.new()

test "a job that ends long after the caller's deadline has its outcome before run returns" {
  sim.set_max_delay(0ms)
  began = Clock.monotonic()
  _ = shardpool.submit(Jobs, 0, Work { time: 8s, is_cleanup: true })
  run_until_a_deadline()
  expect Seen.size() == 1 and Seen.fate(0) == :completed(:stopped(:canceled))
  expect Seen.delivered_at(0) is some(time) and (time - began).seconds() == 8
}

type Tenths = Int where 0 <= it <= 400

// There are three workers, so some of the jobs may still be queued, and some overrun.
test "each job has one outcome, however long after a cancel it ends" (
  jobs: [(Tenths, Bool); 4],
  does_body_fail: Bool,
) {
  for (tenths, is_cleanup) in jobs {
    _ = shardpool.submit(Jobs, 0, Work { time: 100ms * tenths, is_cleanup })
  }

  if does_body_fail {
    expect run_until_the_body_fails() fails GaveUp {}
  } else {
    run_until_a_deadline()
  }

  expect Seen.all().map(outcome => outcome.id) == [0, 1, 2, 3]
}
