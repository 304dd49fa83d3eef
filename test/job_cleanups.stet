// Runs quick jobs whose cleanups panic or hang, on real threads. Only those jobs may suffer.

import shardpool { JobId }
import tasks
import ./ledger { Ledger }
import ./uploads {
  Cleanup, Jobs, Seen, a, b, c, expect_by, expect_culprits, expect_outputs, expect_stuck, new_pool,
  run, send, warm_up,
}

fn expect_panics(ids: [JobId]) {
  for id in ids {
    if Seen.fate(id) != :completed(:stopped(:panic)) { panic("a cleanup's panic wasn't its job's") }
  }
}

data Sent { began: MonotonicTime, bad: List<JobId>, good: List<JobId>, others: List<JobId> }

fn send_one_among_many(free: Cleanup) -> Sent {
  warm_up()
  began = Clock.monotonic()
  before = send(a, 40, :quick)
  bad = send(a, 1, :quick, free)
  Sent { began, bad, good: before + send(a, 40, :quick), others: send(c, 1, :sleeps(20ms)) }
}

fn one_panics_among_many() {
  sent = run(() => send_one_among_many(:panics))
  expect_panics(sent.bad)
  expect_outputs(sent.good + sent.others)
  expect_culprits([])
}

fn one_hangs_among_many() {
  sent = run(() => send_one_among_many(:spins(4s)))
  expect_stuck(sent.bad)
  expect_outputs(sent.good + sent.others)
  expect_culprits([a])
  if Jobs.is_quarantined(a) { panic("one overrun quarantined it") }
  expect_by(sent.began + 500ms, sent.others, "C's outcome")
  expect_by(sent.began + 2s, sent.bad + sent.good, "A's outcomes")
}

fn many_panic_beside_a_neighbor() {
  (bad, others) = run(() => {
    warm_up()
    var bad = List<JobId>(), others = List<JobId>()
    for _ in 0..100 {
      bad.append(send(a, 1, :quick, :panics))
      others.append(send(b, 4, :sleeps(1ms)))
      _ = tasks.sleep(10ms)
    }

    (bad, others)
  })

  expect_outputs(others)
  expect_panics(bad)
  expect_culprits([])
}

fn a_whole_shard_hangs() {
  (began, bad, others) = run(() => {
    warm_up()
    began = Clock.monotonic()
    bad = send(a, 4, :quick, :spins(4s))
    _ = tasks.sleep(50ms)
    (began, bad, send(b, 8, :sleeps(1ms)))
  })

  expect_stuck(bad)
  expect_outputs(others)
  expect_culprits([a])
  if not Jobs.is_quarantined(a) { panic("four overruns didn't quarantine it") }
  expect_by(began + 2s, bad + others, "A's and B's outcomes")
}

fn jobs_panic_and_then_hang() {
  began = Clock.monotonic()
  good = send(a, 40, :quick)
  bad = send(a, 4, :panics_in_a_transaction)
  others = run(() => {
    _ = tasks.sleep(100ms)
    send(b, 8, :sleeps(1ms))
  })

  expect_stuck(bad)
  expect_outputs(good + others)
  expect_culprits([a])
  expect_by(began + 2s, good + bad + others, "A's and B's outcomes")
}

// It's the first job of its turn.
fn a_cleanup_panics_and_the_next_hangs() {
  began = Clock.monotonic()
  bad = send(a, 1, :quick, :panics, free_part: :spins(3s))
  run(() => {})
  expect_stuck(bad)
  expect_by(began + 2s, bad, "A's outcome")
}

type Case = one_panics | one_hangs | many_panic | shard_hangs | job_then_cleanup | two_cleanups

fn main() {
  for case in Case.all {
    uploads.check(case.name, () => with Jobs = new_pool(), Seen = Ledger<JobId>.new() {
      match case {
        :one_panics => one_panics_among_many()
        :one_hangs => one_hangs_among_many()
        :many_panic => many_panic_beside_a_neighbor()
        :shard_hangs => a_whole_shard_hangs()
        :job_then_cleanup => jobs_panic_and_then_hang()
        :two_cleanups => a_cleanup_panics_and_the_next_hangs()
      }
    })
  }
}
