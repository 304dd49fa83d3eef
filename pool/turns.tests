// Quick jobs that share a turn.

import sim
import ../test/ledger { Ledger }
import ../tests/example_pool {
  Jobs, Seen, even_fates, queue_on_first_worker, record, start_threads, triangle,
}

with Jobs = triangle(), Seen = Ledger<Worker>.new()

test "a panic among quick jobs leaves those before and after it alone" {
  sim.allow_panics(2)
  queue_on_first_worker([:quick, :quick, :crash, :quick, :crash])
  run(Jobs, start_threads, record, () => {})
  (good, bad) =
    (Fate<Ending<Worker>>.completed(:returned(0)), Fate<Ending<Worker>>.completed(:stopped(:panic)))
  expect even_fates(5) == [good, good, bad, good, bad]
}

test "a hang among quick jobs holds back no outcome, and no job that's behind it" {
  sim.set_max_delay(0ms)
  queue_on_first_worker([:quick, :quick, :hang, :quick])
  run(Jobs, start_threads, record, () => {
    _ = tasks.sleep(10ms)
    expect Seen.all().map(outcome => outcome.id) == [0, 1, 2, 3, 5, 7]
    _ = tasks.sleep(2s)
    expect even_fates(4).last_items(2) == [:stuck(0), :completed(:returned(1))]
  })
}

test "a worker that was kept waiting for the lock starts no job that its turn has no time for" {
  sim.set_max_delay(0ms)
  queue_on_first_worker([:quick, :quick])
  first = Jobs.start(0, tasks.current_unit()) else panic("it has a job")
  Jobs.tick(Clock.monotonic())
  _ = tasks.sleep(1ms)
  expect Jobs.carry_on(0, 0, first.time, first.time).0 is none
  expect Jobs.unsettled() == 3
}

test "a job's time starts when its worker has the lock, whoever had it before" {
  sim.set_max_delay(0ms)
  queue_on_first_worker([:quick, :quick])
  first = Jobs.start(0, tasks.current_unit()) else panic("it has a job")
  _ = Jobs.shard(0)
  _ = tasks.sleep(1ms)
  now = Clock.monotonic()
  expect Jobs.carry_on(0, 0, first.time, now).0?.time == now
}
