// Runs the largest pool on real threads, with what a simulation can't have: jobs that spin, or that
// ignore a cancel. Each customer's first job submits the rest, so many threads submit at once.

import cores
import shardpool { Config, Ending, Outcome, Pool, Ticket, Worker }
import tasks
import ./ledger { Ledger }

const customers = 10_000
const follow_ups = 9

// These customers have one bad job for each of their workers, and the rest have only good ones.
const spinner = 0
const sleeper = 1
const crasher = 2
const first_good_customer = 3
const shard_size = 4
const all_jobs = 3 * shard_size + (customers - first_good_customer) * (1 + follow_ups)

type Work = fan_out | quick | spin | ignore_cancel | crash

locked port Jobs = Pool<Work, Worker>
shared port Seen = Ledger<Worker>

fn submit(customer: Int, work: Work) {
  _ = shardpool.submit(Jobs, customer, work) catch _ { panic("a job wasn't accepted") }
}

fn perform(worker: Worker, ticket: Ticket<Work>) -> Worker {
  match ticket.job {
    :fan_out => for _ in 0..follow_ups { submit(ticket.customer, :quick) }
    :quick => {}
    :spin => loop {}
    :ignore_cancel => {
      _ = tasks.sleep(1h)
      loop {}
    }
    :crash => panic("this job is meant to panic")
  }

  worker
}

fn check(outcome: Outcome<Ending<Worker>>) {
  Seen.add(outcome)
  shard = Jobs.shard(outcome.customer) else panic("an outcome has an unknown customer")
  is_right = match outcome.fate {
    :stuck(worker) => [spinner, sleeper].has(outcome.customer) and shard.has(worker)
    :completed(:stopped(reason)) => outcome.customer == crasher and reason == :panic
    :completed(:returned(worker)) => outcome.customer >= first_good_customer and shard.has(worker)
    :rejected(_) => false
  }

  if not is_right { panic("a job had the wrong outcome") }
}

fn submit_everything() {
  for (customer, work) in [(spinner, Work.spin), (sleeper, :ignore_cancel), (crasher, :crash)] {
    for _ in 0..shard_size { submit(customer, work) }
  }

  for customer in first_good_customer..customers { submit(customer, :fan_out) }
  while Jobs.unsettled() > 0 and tasks.sleep(10ms) is :woke {}
}

fn main() {
  config = Config {
    workers: 252,
    shard_size,
    queue_capacity: all_jobs,
    outcome_capacity: all_jobs,
    time_limit: 5s,
    stop_after: 100ms,
  }

  with Jobs = Pool<Work, Worker>.new(config), Seen = Ledger<Worker>.new() {
    for customer in 0..customers { Jobs.add_customer(customer) }
    shardpool.run(
      Jobs,
      threads: count => cores.each(count, thread => shardpool.serve(Jobs, thread, perform)),
      on_outcome: outcome => check(outcome),
      body: submit_everything,
    )

    if Seen.size() != all_jobs { panic("a job had no outcome") }
    for customer in 0..customers {
      if Jobs.is_quarantined(customer) != [spinner, sleeper].has(customer) {
        panic("the wrong customers are in quarantine")
      }
    }
  }
}
