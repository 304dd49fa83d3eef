// A fifth of a default pool's customers leave, and as many join, while several threads submit jobs.

import cores
import random
import shardpool { Pool, Ticket, Worker }
import tasks
import ./ledger { Ledger }

const customers = 5000
const leavers = 1000
const milliseconds = 3000

// Each sends a job every 2 ms.
const submitters = 4

locked port Jobs = Pool<(), ()>
locked port Sent = Submissions { accept, finish_thread, is_over, all }
shared port Seen = Ledger<()>

type Submissions { owners: Map<Int, Int> = Map(), finished_threads: Int = 0 }

fn Submissions.accept(edit self, id: Int, customer: Int) { @owners[id] = customer }

fn Submissions.finish_thread(edit self) { @finished_threads += 1 }

fn Submissions.is_over(self) -> Bool { @finished_threads == submitters }

fn Submissions.all(self) -> Map<Int, Int> { @owners }

fn check_outcomes() {
  owners = Sent.all()
  if Seen.size() != owners.size { panic("the outcomes aren't those of the accepted jobs") }
  for id, customer in owners {
    is_right = match Seen.fate(id) else panic("a job had no outcome") {
      :completed(:returned(_)) => true
      :rejected(:leaving) => is_evicted(customer)
      else => false
    }

    if not is_right { panic("a job had the wrong outcome") }
  }
}

fn is_evicted(customer: Int) -> Bool { customer < leavers and customer % 2 == 1 }

fn perform(_worker: Worker, _ticket: Ticket<()>) { _ = tasks.sleep(1ms) }

fn sleep_until(time: MonotonicTime) { _ = tasks.sleep(max(0s, time - Clock.monotonic())) }

fn submit(customer: Int) {
  id = shardpool.submit(Jobs, customer, ()) catch reason {
    if customer < leavers and reason is :leaving | :unknown_customer { return }
    panic("a job was refused: {reason}")
  }

  Sent.accept(id, customer)
}

fn submit_jobs(submitter: Int) {
  var rng = random.new(submitter)
  began = Clock.monotonic()
  for time in 0..milliseconds by 2 {
    sleep_until(began + 1ms * time)
    submit(rng.below(customers))
  }

  Sent.finish_thread()
}

fn replace_customers() {
  began = Clock.monotonic()
  for customer in 0..leavers {
    sleep_until(began + 1ms * (customer * milliseconds / leavers))

    // Few would have a job just as they leave, so some are given several.
    if customer % 10 < 2 {
      for _ in 0..8 { submit(customer) }
    }

    if is_evicted(customer) { Jobs.evict(customer) } else { Jobs.retire(customer) }
    Jobs.add_customer(customers + customer)
  }

  while not Sent.is_over() and tasks.sleep(10ms) is :woke {}
}

fn start_threads(count: Int) {
  cores.each(count + submitters, thread => {
    if thread < count { shardpool.serve(Jobs, thread, perform) } else { submit_jobs(thread) }
  })
}

fn main() {
  with Jobs = Pool<(), ()>.new(), Sent = Submissions {}, Seen = Ledger<()>.new() {
    for customer in 0..customers { Jobs.add_customer(customer) }
    shardpool.run(
      Jobs,
      threads: start_threads,
      on_outcome: outcome => Seen.add(outcome),
      body: replace_customers,
    )

    check_outcomes()
    if not Jobs.culprits().is_empty() { panic("a customer was blamed") }
    for customer in 0..customers + leavers {
      if Jobs.is_leaving(customer) or (Jobs.shard(customer) is none) != (customer < leavers) {
        panic("the wrong customers have gone")
      }
    }
  }
}
