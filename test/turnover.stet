// Has customers leave the largest default Schedulers, and others take their places.
//
// It tries one in 50 of a full pool's places, or every one if it's given the argument `all`.

import random
import shardpool { Config, Customer, Scheduler }
import unix

const customers = 8000
const replacements = 1_000_000
const staller = 0

type Example = Scheduler<Int, Int>

// Customers take turns to give up a place in a full pool, and then take it back.
fn replace_in_a_full_pool(one_in: Int) {
  var pool = Example.new(), count = 0
  loop {
    pool.add_customer(count) catch _ { break }
    count += 1
  }

  shards = List.filled_by(count, customer => pool.shard(customer) else panic("it was added"))
  for customer, shard in shards {
    if customer % one_in != 0 { continue }
    pool.retire(customer)
    pool.add_customer(count + customer) catch _ { panic("a place that was freed wasn't found") }
    for other, theirs in shards {
      if other != customer and pool.shard(other) != theirs { panic("another's shard changed") }
    }

    pool.evict(count + customer)
    pool.assign(customer, shard)
  }
}

fn run_job(edit pool: Example, customer: Customer, now: MonotonicTime) {
  _ = pool.submit(customer, 0, now)
  worker = pool.next_to_wake() else panic("a job has a worker")
  if pool.start(worker, now) is none { panic("that worker has a job") }
  pool.finish(worker, 0, now)
}

fn peak_memory() -> Int {
  :ok(_, _, bytes) = Process.resource_usage() else panic("the memory can't be measured")
  bytes
}

// With a backlog, the reader is always that far behind, so outcomes are counted by customer.
fn replace_a_million(backlog: Int) {
  var pool = Example.new(Config {}), rng = random.new(1)
  for customer in 0..customers { pool.add_customer(customer) }
  began = MonotonicTime.distant_past()
  now = began + 2s
  _ = pool.submit(staller, 0, began)
  _ = pool.start(pool.next_to_wake() else panic("a job has a worker"), began)
  pool.tick(now)
  _ = pool.next_outcome()

  var others = List.filled_by(customers - 1, i => i + 1), early_memory = 0, retiring = 0s
  for round in 0..replacements {
    if round == 100_000 { early_memory = peak_memory() }
    edit customer = others[rng.below(others.size)]
    run_job(edit pool, customer, now)
    asked = Clock.monotonic()
    pool.retire(customer)
    retiring += Clock.monotonic() - asked
    if round >= backlog and pool.next_outcome() is none { panic("a job had no outcome") }
    customer = customers + round
    pool.add_customer(customer) catch _ { panic("an add failed") }
  }

  Console.print(
    "{retiring / 1000} for 1,000 to retire, {early_memory} and then {peak_memory()} bytes"
  )
  if peak_memory() > early_memory + 1_000_000 { panic("memory grew with the customers that left") }
  if retiring / replacements > 100us { panic("retiring is slow") }
  if pool.culprits() != [staller] { panic("the wrong customers are culprits") }
}

fn main() {
  for backlog in [0, Config {}.outcomes_per_customer] { replace_a_million(backlog) }
  replace_in_a_full_pool(one_in: if Env.args() is ["all"] { 1 } else { 50 })
}
