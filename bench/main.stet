// Times the scheduler by itself, and then the whole pool on real threads with jobs that do nothing.

import cores
import random
import shardpool { Config, Pool, Scheduler }
import tasks

const customers = 8000
const batch_size = 4096
const batches = 1000
const threaded_jobs = 1_000_000

locked port Jobs = Pool<Int, Int>

fn print_time(what: Str, time: Duration, count: Int = 1) {
  Console.print(
    "  {what.pad_end(44)}{(time.micros() * 1000 / count).with_commas().pad_start(12)} ns"
  )
}

fn time_dispatch(edit pool: Scheduler<Int, Int>) {
  var rng = random.new(1), submitting = 0s, running = 0s
  for _ in 0..batches {
    owners = List.filled_by(batch_size, _ => rng.below(customers))
    start = Clock.monotonic()
    for customer in owners { _ = pool.submit(customer, 0, start) }
    submitted = Clock.monotonic()
    while pool.next_to_wake() is some(worker) {
      while pool.start(worker, start) is some(ticket) { pool.finish(worker, ticket.job, start) }
    }

    while pool.next_outcome() is not none {}
    submitting += submitted - start
    running += Clock.monotonic() - submitted
  }

  print_time("submit", submitting, batches * batch_size)
  print_time("start, finish and take the outcome", running, batches * batch_size)
}

// Customer 0 stalls all of its workers, with 50,000 other jobs queued in the pool.
fn time_incident(edit pool: Scheduler<Int, Int>) {
  now = Clock.monotonic()
  for _ in 0..pool.config.shard_size { _ = pool.submit(0, 0, now) }
  while pool.next_to_wake() is some(worker) { _ = pool.start(worker, now) }
  for job in 0..50_000 { _ = pool.submit(job % customers, job, now) }

  start = Clock.monotonic()
  pool.tick(now + pool.config.time_limit * 2)
  contained = Clock.monotonic()
  report = pool.report(0) else panic("customer 0 has overrun")
  print_time("report on {report.affected.size} affected customers", Clock.monotonic() - contained)
  print_time("quarantine, and move the jobs behind it", contained - start)
}

fn time_threads(config: Config) {
  with Jobs = Pool<Int, Int>.new(config) {
    for customer in 0..customers { Jobs.add_customer(customer) }
    start = Clock.monotonic()
    shardpool.run(
      Jobs,
      threads: count => cores.each(
        count,
        thread => shardpool.serve(Jobs, thread, (_, ticket) => ticket.job),
      ),
      on_outcome: _ => {},
      body: () => {
        for job in 0..threaded_jobs {
          _ = shardpool.submit(Jobs, job % customers, job)
          if job % 1000 == 0 {
            while tasks.sleep(0s) is :woke and Jobs.unsettled() > 10_000 {}
          }
        }
      },
    )

    print_time("a whole job, on real threads", Clock.monotonic() - start, threaded_jobs)
  }
}

fn main() {
  for workers in [64, 252] {
    Console.print("{workers} workers, {customers} customers")
    var pool = Scheduler<Int, Int>.new(Config { workers })
    start = Clock.monotonic()
    for customer in 0..customers { pool.add_customer(customer) }
    print_time("add a customer", Clock.monotonic() - start, customers)
    time_dispatch(edit pool)
    time_incident(edit pool)
    time_threads(Config { workers })
  }
}
