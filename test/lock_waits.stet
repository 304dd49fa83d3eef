// Holds a pool's lock while short jobs run, with hopeless searches for a shard and in a way that no
// method can time. A worker then waits far longer than the time limit to say that its job is over,
// and none of that may count against the job.

import cores
import shardpool { Config, Ending, Outcome, Pool, Ticket, Worker }
import tasks

// The limit leaves room for a busy machine, which can hold up a job itself.
const time_limit = 2s
const lock_held_for = 4s

// These two have half of the workers each, so any third shard shares too many with one of them.
const innocent = 0
const culprit = 1
const newcomer = 2

// A quick job is finished within its worker's turn, and a short one after it.
type Work = quick | short | hang

locked port Jobs = Pool<Work, Worker>
locked port Sent = Count { add, total }
shared port Seen = Count { add, total }

type Count { jobs: Int = 0 }

fn Count.add(edit self) { @jobs += 1 }

fn Count.total(self) -> Int { @jobs }

fn submit(customer: Int, work: Work) {
  _ = shardpool.submit(Jobs, customer, work) catch _ { panic("a job wasn't accepted") }
  Sent.add()
}

fn spin_for(time: Duration) {
  began = Clock.monotonic()
  while Clock.monotonic() - began < time {}
}

fn perform(worker: Worker, ticket: Ticket<Work>) -> Worker {
  match ticket.job {
    :quick => spin_for(10us)
    :short => _ = tasks.sleep(20ms)
    :hang => _ = tasks.sleep(forever)
  }

  worker
}

fn check(outcome: Outcome<Ending<Worker>>) {
  Seen.add()
  if outcome.customer == culprit {
    if outcome.fate is not :stuck(_) { panic("a hanging job wasn't reported") }
  } else if outcome.fate is not :completed(:returned(_)) {
    panic("a job was charged for its worker's wait")
  }
}

fn wait_for_outcomes() {
  while Jobs.unsettled() > 0 and tasks.sleep(10ms) is :woke {}
}

fn hold_the_lock() {
  began = Clock.monotonic()
  while Clock.monotonic() - began < lock_held_for {
    Jobs.add_customer(newcomer) catch _ {}
  }
}

// Stands in for copying a value that has many millions of parts.
fn hold_it_untimed() {
  atomic Jobs { spin_for(lock_held_for) }
}

fn play() {
  for _ in 0..64 { submit(innocent, :short) }
  hold_the_lock()
  wait_for_outcomes()

  for round in 0..5 {
    for _ in 0..20_000 { submit(innocent, :quick) }
    if round < 2 { hold_the_lock() } else { hold_it_untimed() }
    wait_for_outcomes()
  }

  submit(culprit, :hang)
  hold_the_lock()
  wait_for_outcomes()
}

fn main() {
  config = Config {
    shard_size: 32,
    max_overlap: 15,
    search_limit: 200_000,  // Scripts aren't optimized, so this takes over two seconds.
    queue_capacity: 20_000,
    outcomes_per_customer: 100_000,  // Nothing is read while `play` submits or holds the lock.
    time_limit,
    check_interval: 1ms,
    stop_after: 10ms,
  }

  with Jobs = Pool<Work, Worker>.new(config), Sent = Count {}, Seen = Count {} {
    for customer in [innocent, culprit] {
      Jobs.assign(customer, List.filled_by(32, i => Worker(32 * customer + i)))
    }

    shardpool.run(
      Jobs,
      threads: count => cores.each(count, thread => shardpool.serve(Jobs, thread, perform)),
      on_outcome: outcome => check(outcome),
      body: play,
    )

    if Seen.total() != Sent.total() { panic("a job had no outcome") }
    if Jobs.culprits() != [culprit] { panic("the wrong customers were blamed") }
  }
}
