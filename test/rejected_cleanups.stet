// Has jobs rejected or refused whose cleanups panic or hang, on real threads. No other job may
// suffer.

import shardpool { Config, JobId }
import tasks
import ./ledger { Ledger }
import ./uploads {
  Cleanup, Jobs, Late, Seen, a, c, expect_by, expect_culprits, expect_outputs, expect_stuck,
  have_refused, new_pool, run, send, warm_up,
}

fn evict_a_queued_job(free: Cleanup) {
  (began, bad, others, time_to_evict) = run(() => {
    warm_up()
    began = Clock.monotonic()
    running = send(a, 4, :sleeps(200ms))
    bad = send(a, 1, :quick, free)
    others = running + send(c, 1, :sleeps(100ms))
    _ = tasks.sleep(50ms)
    asked = Clock.monotonic()
    Jobs.evict(a) catch _ { panic("it has a shard") }
    (began, bad, others, Clock.monotonic() - asked)
  })

  rejected = (bad + others).filter(id => Seen.fate(id) == :rejected(:leaving))
  if rejected != bad { fail Late { what: "the eviction, or the jobs' start" } }
  if time_to_evict > 100ms { fail Late { what: "evict's return" } }
  expect_outputs(others)
  expect_culprits([])
  expect_by(began + 1s, bad + others, "the outcomes")
}

fn stall_a_full_shard(free: Cleanup) {
  (began, slow, bad, others) = run(() => {
    warm_up()
    began = Clock.monotonic()
    slow = send(a, 4, :sleeps(1500ms))
    bad = send(a, 300, :sleeps(1ms), free)
    _ = tasks.sleep(900ms)
    (began, slow, bad, send(c, 1, :sleeps(200ms)))
  })

  expect_stuck(slow)
  expect_outputs(others)
  expect_culprits([a])
  expect_by(began + 2s, bad + others, "the outcomes")
  if bad.any(id => Seen.fate(id) is not some(:rejected(_))) { panic("a job wasn't rejected") }
  if free is :spins(time) and Clock.monotonic() - began < 1s + time * bad.size {
    panic("run returned before the cleanups were done")
  }
}

// The cleanups take longer than the 5 s for which a canceled task can still wait.
fn cancel_a_full_shard() {
  began = Clock.monotonic()
  _ = send(a, 4, :sleeps(1h))
  var bad = List<JobId>()
  for _ in 0..60 {
    bad.append(send(a, 1, :quick, :spins(100ms)) + send(a, 20, :quick, :panics))
  }

  tasks.limit_waits(100ms, () => run(() => {}))
  if bad.any(id => Seen.fate(id) != :rejected(:closed)) { fail Late { what: "the cancel" } }
  if Clock.monotonic() - began < 6s { panic("run returned before the cleanups were done") }
}

// The caller is `body`, which shares its thread with the reader of outcomes.
fn refuse_jobs(count: Size, free: Cleanup) {
  (began, others) = run(() => {
    warm_up()
    began = Clock.monotonic()
    others = send(c, 1, :sleeps(100ms))
    have_refused(count, free)
    (began, others)
  })

  expect_outputs(others)
  expect_culprits([])
  expect_by(began + 1s, others, "C's outcome")
}

type Case =
  | evicted_panics
  | evicted_hangs
  | stalled_are_slow
  | stalled_panic
  | canceled
  | refused_are_slow
  | refused_panic

fn main() {
  // The larger pool has all the threads that a program can.
  for config in [Config {}, Config { workers: 252 }] {
    for case in Case.all {
      uploads.check(case.name, () => with Jobs = new_pool(config), Seen = Ledger<JobId>.new() {
        match case {
          :evicted_panics => evict_a_queued_job(:panics)
          :evicted_hangs => evict_a_queued_job(:spins(3s))
          :stalled_are_slow => stall_a_full_shard(:spins(10ms))
          :stalled_panic => stall_a_full_shard(:panics)
          :canceled => cancel_a_full_shard()
          :refused_are_slow => refuse_jobs(20, :spins(100ms))
          :refused_panic => refuse_jobs(5 * config.queue_capacity, :panics)
        }
      })
    }
  }
}
