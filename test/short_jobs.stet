// Four threads stream very short jobs through a pool, so that its workers take turns and wait in
// line. In the middle of those turns, some jobs panic and some spin until they're stopped.

import cores
import shardpool { Config, Ending, Outcome, Pool, Ticket, Worker }
import tasks
import ./ledger { Ledger }

const customers = 1000
const submitters = 4
const jobs_each = 100_000
const all_jobs = submitters * jobs_each

// Each submitter sends one bad job, for the customer that has its number. Two of them spin.
const bad_job_at = 50_000
const spinners = 2

type Work = echo(Text) | spin | crash

locked port Jobs = Pool<Work, Text>
locked port Finished = Count { add, total }
shared port Seen = Ledger<Text>

type Count { threads: Int = 0 }

fn Count.add(edit self) { @threads += 1 }

fn Count.total(self) -> Int { @threads }

fn perform(worker: Worker, ticket: Ticket<Work>) -> Text {
  match ticket.job {
    :echo(text) => "{ticket.id} {text} {worker}"
    :spin => loop {}
    :crash => panic("this job is meant to panic")
  }
}

fn check(outcome: Outcome<Ending<Text>>) {
  Seen.add(outcome)
  shard = Jobs.shard(outcome.customer) else panic("an outcome has an unknown customer")
  is_right = match outcome.fate {
    :stuck(worker) => outcome.customer < spinners and shard.has(worker)
    :completed(:stopped(reason)) => spinners <= outcome.customer < submitters and reason == :panic
    :completed(:returned(text)) => {
      shard.any(worker => text == "{outcome.id} {outcome.customer} {worker}")
    }
    :rejected(_) => false
  }

  if not is_right { panic("a job had the wrong outcome") }
}

fn submit_jobs(submitter: Int) {
  for number in 0..jobs_each {
    good = submitters + number % (customers - submitters)
    (customer, work) = if number == bad_job_at {
      (submitter, if submitter < spinners { Work.spin } else { Work.crash })
    } else {
      (good, Work.echo("{good}"))
    }

    _ = shardpool.submit(Jobs, customer, work) catch _ { panic("a job wasn't accepted") }
  }

  Finished.add()
}

fn start_threads(count: Int) {
  cores.each(count + submitters, thread => {
    if thread < count {
      shardpool.serve(Jobs, thread, perform)
    } else {
      submit_jobs(thread - count)
    }
  })
}

fn main() {
  config = Config {
    queue_capacity: all_jobs,
    outcome_capacity: all_jobs,
    time_limit: 5s,
    stop_after: 100ms,
  }

  with Jobs = Pool<Work, Text>.new(config), Finished = Count {}, Seen = Ledger<Text>.new() {
    for customer in 0..customers { Jobs.add_customer(customer) }
    shardpool.run(Jobs, threads: start_threads, on_outcome: outcome => check(outcome), body: () => {
      while Finished.total() < submitters and tasks.sleep(10ms) is :woke {}
    })

    if Seen.size() != all_jobs { panic("a job had no outcome") }
    if Jobs.culprits().sorted() != [0, 1] { panic("the wrong customers were blamed") }
  }
}
