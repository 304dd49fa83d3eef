// A Pool's main job, from end to end. Its parts' tests are in pool/, and the rest are in tests/.

import sim
import ./test/ledger { Ledger }
import ./tests/example_pool { Jobs, Seen, Work, fates, record, start_threads, triangle }

with Jobs = triangle(), Seen = Ledger<Worker>.new()

test "a pool with no jobs ends with its body's result, and is then closed" {
  expect run(Jobs, start_threads, record, () => 7) == 7
  expect submit(Jobs, 0, :quick) fails :closed
}

test "a panic ends only its own job" {
  sim.allow_panics(1)
  for work in [Work.crash, :quick, :quick] { _ = submit(Jobs, 0, work) }
  run(Jobs, start_threads, record, () => {})
  expect fates(3)
    == [:completed(:stopped(:panic)), :completed(:returned(1)), :completed(:returned(0))]
}

test "a hanging customer is contained, tried and released, and its workers come back" {
  sim.set_max_delay(0ms)
  run(Jobs, start_threads, record, () => {
    for work in [Work.hang, :hang, :quick] { _ = submit(Jobs, 0, work) }
    _ = tasks.sleep(2s)
    expect Jobs.is_quarantined(0) and Jobs.culprits() == [0] and Jobs.unsettled() == 1
    expect Jobs.report(0) is some(report) and report.affected.map(row => row.workers_left) == [1, 1]
    _ = submit(Jobs, 1, :quick)

    _ = tasks.sleep(10s)
    expect not Jobs.is_quarantined(0)
    _ = submit(Jobs, 0, :quick)
  })

  expect fates(5) == [
    :stuck(0),
    :stuck(1),
    :completed(:returned(3)),
    :completed(:returned(2)),
    :completed(:returned(0)),
  ]
}

test "customers that submit at once get their work done around a hanging one" {
  simulate(only: [], () => run(Jobs, start_threads, record, () => {
    tasks.each_index(3, customer => {
      for _ in 0..4 {
        _ = submit(Jobs, customer, if customer == 0 { :hang } else { :slow })
        _ = tasks.sleep(1ms)
      }
    })
  }))

  _ = fates(12)
  for outcome in Seen.all() {
    if outcome.customer == 0 {
      expect outcome.fate is :stuck(_) | :rejected(:closed)
    } else {
      expect outcome.fate is :completed(:returned(worker))
        and Jobs.shard(outcome.customer) is some(shard)
        and shard.has(worker)
    }
  }

  expect Jobs.culprits() == [0]
}
