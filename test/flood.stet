// One customer sends ten times as many jobs as `on_outcome` can keep up with, through a default
// pool. Only that customer may be refused.

import cores
import shardpool { Ending, Outcome, Pool, Ticket, Worker }
import tasks

const customers = 5000
const flooder = 0
const milliseconds = 15_000

// How many jobs are sent in each millisecond.
const flooding_jobs = 100
const ordinary_jobs = 2

locked port Jobs = Pool<Duration, ()>
shared port Seen = Tally { add, ordinary_completed }

type Tally { outcomes: Int = 0, completed: Int = 0 }

// Returns how many outcomes there have been.
fn Tally.add(edit self, outcome: Outcome<Ending<()>>) -> Int {
  if outcome.customer != flooder and outcome.fate is :completed(:returned(_)) { @completed += 1 }
  @outcomes += 1
  @outcomes
}

fn Tally.ordinary_completed(self) -> Int { @completed }

fn perform(_worker: Worker, ticket: Ticket<Duration>) {
  if ticket.job > 0s { _ = tasks.sleep(ticket.job) }
}

fn save(outcome: Outcome<Ending<()>>) {
  if Seen.add(outcome) % 100 == 0 { _ = tasks.sleep(10ms) }
}

fn submit_everything() {
  began = Clock.monotonic()
  for round in 0..milliseconds {
    for _ in 0..flooding_jobs {
      _ = shardpool.submit(Jobs, flooder, 0s) catch _ { continue }
    }

    for number in round * ordinary_jobs..(round + 1) * ordinary_jobs {
      _ = shardpool.submit(Jobs, 1 + number % (customers - 1), 5ms) catch reason {
        panic("an ordinary customer was refused: {reason}")
      }
    }

    _ = tasks.sleep(max(0s, began + 1ms * (round + 1) - Clock.monotonic()))
  }
}

fn main() {
  with Jobs = Pool<Duration, ()>.new(), Seen = Tally {} {
    for customer in 0..customers { Jobs.add_customer(customer) }
    shardpool.run(
      Jobs,
      threads: count => cores.each(count, thread => shardpool.serve(Jobs, thread, perform)),
      on_outcome: outcome => save(outcome),
      body: submit_everything,
    )

    if Seen.ordinary_completed() != milliseconds * ordinary_jobs {
      panic("an ordinary customer's job wasn't completed")
    }

    if not Jobs.culprits().is_empty() { panic("a customer was blamed") }
  }
}
