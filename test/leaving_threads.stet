// A fifth of a default pool's customers leave, and as many join, while several threads submit jobs.

import cores
import random
import shardpool { Ending, Fate, Outcome, Pool, Ticket, Worker }
import tasks

const customers = 5000
const leavers = 1000
const milliseconds = 3000

// Each sends a job every 2 ms.
const submitters = 4

locked port Jobs = Pool<(), ()>
locked port Seen = Ledger { accept, settle, finish_thread, is_over, check }

type Ledger {
  owners: Map<Int, Int> = Map(),
  fates: Map<Int, Fate<Ending<()>>> = Map(),
  finished_threads: Int = 0,
}

fn Ledger.accept(edit self, id: Int, customer: Int) { @owners[id] = customer }

fn Ledger.settle(edit self, outcome: Outcome<Ending<()>>) {
  if @fates.put(outcome.id, outcome.fate) is not none { panic("a job had two outcomes") }
}

fn Ledger.finish_thread(edit self) { @finished_threads += 1 }

fn Ledger.is_over(self) -> Bool { @finished_threads == submitters }

fn Ledger.check(self) {
  if @fates.size != @owners.size { panic("the outcomes aren't those of the accepted jobs") }
  for id, customer in @owners {
    is_right = match @fates.get(id) else panic("a job had no outcome") {
      :completed(:returned(_)) => true
      :rejected(:leaving) => is_evicted(customer)
      else => false
    }

    if not is_right { panic("a job had the wrong outcome") }
  }
}

fn is_evicted(customer: Int) -> Bool { customer < leavers and customer % 2 == 1 }

fn perform(_worker: Worker, _ticket: Ticket<()>) { _ = tasks.sleep(1ms) }

fn sleep_until(time: MonotonicTime) { _ = tasks.sleep(max(0s, time - Clock.monotonic())) }

fn submit(customer: Int) {
  id = shardpool.submit(Jobs, customer, ()) catch reason {
    if customer < leavers and reason is :leaving | :unknown_customer { return }
    panic("a job was refused: {reason}")
  }

  Seen.accept(id, customer)
}

fn submit_jobs(submitter: Int) {
  var rng = random.new(submitter)
  began = Clock.monotonic()
  for time in 0..milliseconds by 2 {
    sleep_until(began + 1ms * time)
    submit(rng.below(customers))
  }

  Seen.finish_thread()
}

fn replace_customers() {
  began = Clock.monotonic()
  for customer in 0..leavers {
    sleep_until(began + 1ms * (customer * milliseconds / leavers))

    // Few would have a job just as they leave, so some are given several.
    if customer % 10 < 2 {
      for _ in 0..8 { submit(customer) }
    }

    if is_evicted(customer) { Jobs.evict(customer) } else { Jobs.retire(customer) }
    Jobs.add_customer(customers + customer)
  }

  while not Seen.is_over() and tasks.sleep(10ms) is :woke {}
}

fn start_threads(count: Int) {
  cores.each(count + submitters, thread => {
    if thread < count { shardpool.serve(Jobs, thread, perform) } else { submit_jobs(thread) }
  })
}

fn main() {
  with Jobs = Pool<(), ()>.new(), Seen = Ledger {} {
    for customer in 0..customers { Jobs.add_customer(customer) }
    shardpool.run(
      Jobs,
      threads: start_threads,
      on_outcome: outcome => Seen.settle(outcome),
      body: replace_customers,
    )

    Seen.check()
    if not Jobs.culprits().is_empty() { panic("a customer was blamed") }
    for customer in 0..customers + leavers {
      if Jobs.is_leaving(customer) or (Jobs.shard(customer) is none) != (customer < leavers) {
        panic("the wrong customers have gone")
      }
    }
  }
}
