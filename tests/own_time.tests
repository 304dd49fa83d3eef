// Checks that a job answers for its own time and panics, its cleanups' included, and for nothing
// that another job left behind.

import shardpool { Config, Ending, Fate, Outcome, Pool, Ticket, Worker }
import sim
import tasks
import ./example_pool { neighbors }

// A slow cleanup stands in for freeing a value that has many millions of parts.
type Cleanup = computes(Duration) | panics

unique type Upload { time_to_render: Duration, free: Cleanup, crashes: Bool = false }
  cleanup clean_up(free)

fn clean_up(how: Cleanup) {
  match how {
    :computes(time) => sim.block_core(time)
    :panics => panic("a bad cleanup")
  }
}

// A simulation can't pass time under a lock, so the threads are tasks and the port is only shared.
shared port Jobs = Pool<Upload, ()>

fn render(_worker: Worker, ticket: Ticket<Upload>) {
  if ticket.job.time_to_render > 0s { _ = tasks.sleep(ticket.job.time_to_render) }
  if ticket.job.crashes { panic("bad material") }
}

fn submit(customer: Int, time_to_render: Duration, time_to_free: Duration = 0s) {
  _ = shardpool.submit(Jobs, customer, Upload { time_to_render, free: :computes(time_to_free) })
}

fn run_queued_jobs(on_outcome: concurrent fn(take Outcome<Ending<()>>)) {
  shardpool.run(
    Jobs,
    threads: count => tasks.each_index(count, thread => shardpool.serve(Jobs, thread, render)),
    on_outcome: on_outcome,
    body: () => {},
  )
}

with Jobs = neighbors<Upload>()

test "a quick job is charged for freeing its upload, and the job after it isn't" {
  sim.set_max_delay(0ms)
  submit(0, 0s, time_to_free: 5s)
  submit(1, 0s)
  submit(1, 1ms)
  run_queued_jobs(_ => {})
  expect Jobs.culprits() == [0]
}

// The time limit is 1 s.
table Length | time: Duration {
  instant    | 0s
  short      | 1ms
  most       | 600ms
  too_long   | 2s
}

// With no length, its cleanup panics.
data Plan { render: Length, free: Length?, crashes: Bool }

fn Plan.fate(self) -> Fate<Ending<()>> {
  if @render.time + (@free?.time else 0s) > 1s { return :stuck(0) }
  :completed(if @crashes or @free is none { :stopped(:panic) } else { :returned(()) })
}

fn one_worker() -> Pool<Upload, ()> {
  var pool = Pool<Upload, ()>.new(Config {
    workers: 1,
    shard_size: 1,
    max_overlap: 0,
    overruns_to_quarantine: 100,
    check_interval: 1h,  // A tick would reject the jobs that are behind a stuck one.
  })

  pool.assign(0, [0])
  pool
}

test "whatever else its worker runs, a job's fate comes from its own work and cleanup" (
  plans: [Plan; 6],
) with Jobs = one_worker() {
  sim.set_max_delay(0ms)

  // A cleanup that panics is run a second time.
  sim.allow_panics(plans.count(plan => plan.crashes) + 2 * plans.count(plan => plan.free is none))
  for plan in plans {
    _ = shardpool.submit(Jobs, 0, Upload {
      time_to_render: plan.render.time,
      free: if plan.free is some(length) { :computes(length.time) } else { :panics },
      crashes: plan.crashes,
    })
  }

  run_queued_jobs(outcome => { expect outcome.fate == plans[outcome.id].fate() })
}
