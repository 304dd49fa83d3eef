// Suspects that are released from a Pool by hand.

import shardpool { Worker, run, submit }
import sim
import tasks
import ../test/ledger { Ledger }
import ./example_pool { Jobs, Seen, Work, fates, fates_after, record, start_threads, triangle }

// Has a customer's jobs hang on both of its workers, until they've been stopped.
fn get_quarantined(customer: Int) {
  for _ in 0..2 { _ = submit(Jobs, customer, :hang) }
  _ = tasks.sleep(12010ms)
  expect Jobs.is_quarantined(customer)
}

with Jobs = triangle(), Seen = Ledger<Worker>.new()

test "a released suspect's held jobs run at once" {
  sim.set_max_delay(0ms)
  run(Jobs, start_threads, record, () => {
    get_quarantined(0)
    for _ in 0..2 { _ = submit(Jobs, 0, :quick) }
    Jobs.release(0)
    _ = tasks.sleep(1ms)
    expect not Jobs.is_quarantined(0)
    expect fates_after(2) == [(2, :completed(:returned(0))), (3, :completed(:returned(1)))]
  })

  expect Jobs.release(0) succeeds and Jobs.release(3) fails :unknown_customer
}

test "a suspect that's released while its trial hangs has its held jobs run when that's stopped" {
  sim.set_max_delay(0ms)
  run(Jobs, start_threads, record, () => {
    get_quarantined(0)
    for work in [Work.hang, :quick] { _ = submit(Jobs, 0, work) }
    _ = tasks.sleep(1s)
    Jobs.release(0)
    expect Jobs.is_quarantined(0)
    while Jobs.is_quarantined(0) { _ = tasks.sleep(10ms) }
    _ = tasks.sleep(1ms)
    expect fates_after(2) == [(2, :stuck(3)), (3, :completed(:returned(0)))]
  })
}

// The lane has one worker, so a release may come before, during or after its customer's trial.
test "however suspects submit and are released at once, each job runs once" {
  simulate(only: [], () => run(Jobs, start_threads, record, () => {
    sim.set_max_delay(1ms)
    for customer in 0..3 { get_quarantined(customer) }
    tasks.each_index(2, customer => {
      for _ in 0..3 { _ = submit(Jobs, customer, :slow) }
      _ = tasks.sleep(200ms * Sim.below(6))
      Jobs.release(customer)
      _ = submit(Jobs, customer, :quick)
    })

    _ = tasks.sleep(3s)
    expect fates(14)[6..].all(fate => fate is :completed(:returned(_)))
  }))

  expect [0, 1, 2].map(customer => Jobs.is_quarantined(customer)) == [false, false, true]
}
