// What each thread does, and when it's woken, even while workers wait in line.

import sim
import ../test/ledger { Ledger }
import ../tests/example_pool {
  Jobs, Seen, Work, fates, fates_after, perform, record, start_threads, triangle,
}

// Runs enough quick jobs for the pool to start keeping workers in line.
fn prove_jobs_short() -> Size {
  for _ in 0..8 {
    for job in 0..600 { _ = submit(Jobs, job % 3, :quick) }
    _ = tasks.sleep(10ms)
  }

  expect Jobs.unsettled() == 0
  8 * 600
}

// Has the pool keep workers in line from the start.
fn after_short_jobs() -> Pool<Work, Worker> {
  var pool = triangle()
  for _ in 0..10_000 { pool.relay.record_job(0s) }
  pool
}

with Jobs = triangle(), Seen = Ledger<Worker>.new()

test "a thread that the pool didn't ask for has nothing to do" {
  _ = submit(Jobs, 0, :quick)
  serve(Jobs, each(-1, 7, 258), perform)
  expect Jobs.unsettled() == 1
}

test "the cleaner has the last thread, and shares it only in the largest pool" {
  for (workers, count, last) in [
    (4, 8, Role.cleaner),
    (252, 256, :cleaner),
    (253, 256, :worker_and_cleaner(253)),
  ] {
    pool = Pool<Work, Worker>.new(Config { workers, lane_workers: 1 })
    expect pool.thread_count() == count and pool.role(count) is none
    expect pool.role(count - 1) == last and pool.role(count - 2) == :worker(Worker(count - 4))
  }
}

test "a job starts at once, or at the next tick if its submitter never woke the worker" {
  sim.set_max_delay(0ms)
  run(Jobs, start_threads, record, () => {
    _ = tasks.sleep(10ms)
    _ = Jobs.accept(0, :quick)
    _ = submit(Jobs, 1, :quick)
    _ = tasks.sleep(10ms)
    expect Seen.all().map(outcome => outcome.id) == [1]
    _ = tasks.sleep(500ms)
    expect Jobs.unsettled() == 0
  })
}

test "a worker that's in line behind hanging ones starts within a few milliseconds" {
  sim.set_max_delay(0ms)
  run(Jobs, start_threads, record, () => {
    earlier = prove_jobs_short()
    for (customer, work) in [(0, Work.hang), (0, :hang), (1, :quick)] {
      _ = submit(Jobs, customer, work)
    }

    _ = tasks.sleep(0s)
    expect Jobs.unsettled() == 3
    _ = tasks.sleep(5ms)
    expect fates_after(earlier) == [(earlier + 2, :completed(:returned(2)))]
  })
}

// The watchdog, which would make up for a lost wake, sleeps for 250 ms unless it's called.
test "customers that submit at once lose no wake while workers wait in line"
    with Jobs = after_short_jobs() {
  simulate(only: [], () => run(Jobs, start_threads, record, () => {
    sim.set_max_delay(1ms)
    tasks.each_index(3, customer => {
      for _ in 0..6 {
        _ = submit(Jobs, customer, :quick)
        _ = tasks.sleep(1ms * Sim.below(2))
      }
    })

    _ = tasks.sleep(100ms)
    expect fates(18).all(fate => fate is :completed(:returned(_)))
  }))
}

test "each job has one outcome, whenever a pool with a line is canceled"
    with Jobs = after_short_jobs() {
  for work in [Work.quick, :quick, :slow, :quick, :hang, :quick] {
    for customer in 0..3 { _ = submit(Jobs, customer, work) }
  }

  simulate(() => tasks.limit_waits(1ms * Sim.below(40).pow(2), () => {
    run(Jobs, start_threads, record, () => { _ = tasks.sleep(2s) })
  }))

  _ = fates(18)
}

test "the reader is called well before either limit on unread outcomes, while there's a line" {
  base = Config { workers: 3, shard_size: 3 }
  config =
    each(Config { ..base, outcome_capacity: 16 }, Config { ..base, outcomes_per_customer: 16 })
  var pool = Pool<Work, Worker>.new(config)
  pool.add_customer(0)
  for _ in 0..10_000 { pool.relay.record_job(0s) }
  for _ in 0..12 { _ = pool.accept(0, :quick) }
  first = pool.start(0, tasks.current_unit()) else panic("it has a job")
  for _ in 0..4 { _ = pool.carry_on(0, 0, first.time, first.time) }
  expect pool.relay.has_line() and pool.is_reader_due
}
