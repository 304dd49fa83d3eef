// Customers that leave a Pool while it's running.

import shardpool { Worker, run, submit }
import sim
import tasks
import ../test/ledger { Ledger }
import ./example_pool { Jobs, Seen, Work, fates, fates_after, record, start_threads, triangle }

with Jobs = triangle(), Seen = Ledger<Worker>.new()

// This eviction and the next test's retirement come between two of the watchdog's looks, which
// would make up for a lost wake.
test "the jobs that an eviction rejects are delivered at once" {
  sim.set_max_delay(0ms)
  run(Jobs, start_threads, record, () => {
    for _ in 0..4 { _ = submit(Jobs, 0, :slow) }
    _ = tasks.sleep(10ms)
    Jobs.evict(0)
    _ = tasks.sleep(1ms)
    expect fates_after(0) == [(2, :rejected(:leaving)), (3, :rejected(:leaving))]
    expect Jobs.is_leaving(0) and submit(Jobs, 0, :quick) fails :leaving
  })

  expect fates(4).first_items(2) == [:completed(:returned(0)), :completed(:returned(1))]
  expect not Jobs.is_leaving(0) and Jobs.evict(0) fails :unknown_customer
}

test "a retired suspect's held jobs are rejected at once, and it goes when its hangs are stopped" {
  sim.set_max_delay(0ms)
  run(Jobs, start_threads, record, () => {
    for work in [Work.hang, :hang, :quick] { _ = submit(Jobs, 0, work) }
    _ = tasks.sleep(2010ms)
    Jobs.retire(0)
    _ = tasks.sleep(1ms)
    expect fates(3) == [:stuck(0), :stuck(1), :rejected(:leaving)]
    expect Jobs.is_leaving(0) and Jobs.assign(3, [0, 1]) fails :overlaps(0)

    _ = tasks.sleep(10s)
    expect Jobs.culprits() == [] and Jobs.assign(3, [0, 1]) succeeds
  })
}

// Each customer's task submits, leaves and comes back, while the others do the same.
test "however customers come and go at once, each job has one outcome" {
  simulate(only: [], () => run(Jobs, start_threads, record, () => {
    tasks.each_index(3, customer => {
      for round in 0..2 {
        for work in [Work.slow, :quick, if customer == 0 { :hang } else { :slow }] {
          _ = submit(Jobs, customer, work)
        }

        _ = tasks.sleep(100ms * Sim.below(4))
        if customer == 1 or round == 0 { Jobs.retire(customer) } else { Jobs.evict(customer) }
        while Jobs.is_leaving(customer) { _ = tasks.sleep(200ms) }
        Jobs.assign(customer, [customer, (customer + 1) % 3])
      }
    })
  }))

  _ = fates(18)
  for outcome in Seen.all() {
    match outcome.fate {
      :completed(ending) => expect ending is :returned(_)
      :rejected(reason) => expect reason is :leaving and outcome.customer != 1
      :stuck(_) => expect outcome.customer == 0
    }
  }

  expect Jobs.culprits() == []
}
