// A Pool that's canceled, by a deadline, by its body's failure or through its threads.

import cores
import shardpool { Ending, Fate, Worker, run, serve, submit }
import sim
import tasks
import ../test/ledger { Ledger }
import ./example_pool {
  Jobs, Seen, Work, even_fates, fates, fates_after, perform, queue_on_first_worker, record,
  start_threads, triangle,
}

type Millis = Int where 0 <= it <= 3000
type WayToEnd = deadline | body_fails | threads_canceled
data GaveUp {}

// Starts one more thread beside the pool's, whose failure cancels them.
fn start_threads_until(count: Int, time: Duration) {
  cores.each(count + 1, thread => {
    if thread < count {
      serve(Jobs, thread, perform)
    } else if tasks.sleep(time) is :woke {
      fail GaveUp {}
    }
  }) catch _ {}
}

fn run_until(end: Duration, way: WayToEnd) {
  tasks.limit_waits(
    if way is :deadline { end } else { forever },
    () => run(
      Jobs,
      count => match way {
        :deadline | :body_fails => start_threads(count)
        :threads_canceled => start_threads_until(count, end)
      },
      record,
      () => {
        if way is :body_fails and tasks.sleep(end) is :woke { fail GaveUp {} }
        _ = tasks.sleep(1h)
      },
    ),
  ) catch GaveUp {} {}
}

with Jobs = triangle(), Seen = Ledger<Worker>.new()

test "when the body fails, running jobs are stopped and queued ones are rejected" {
  sim.set_max_delay(0ms)
  expect run(Jobs, start_threads, record, () => {
    for work in [Work.hang, :long_cleanup, :quick] { _ = submit(Jobs, 0, work) }
    if tasks.sleep(100ms) is :woke { fail GaveUp {} }
  }) fails GaveUp {}

  // A cleanup can't be stopped, so that job goes on until it has overrun.
  expect fates(3) == [:completed(:stopped(:canceled)), :stuck(1), :rejected(:closed)]
}

test "when the threads are canceled by themselves, so is the pool" {
  sim.set_max_delay(0ms)
  for _ in 0..3 { _ = submit(Jobs, 0, :slow) }
  run(Jobs, count => start_threads_until(count, 100ms), record, () => {})
  stopped = Fate<Ending<Worker>>.completed(:stopped(:canceled))
  expect fates(3) == [stopped, stopped, :rejected(:closed)]
}

test "each job has one outcome, whenever the pool is canceled" {
  for customer in 0..3 {
    for work in [Work.slow, :hang, :quick] { _ = submit(Jobs, customer, work) }
  }

  simulate(() => tasks.limit_waits(100ms * Sim.below(40), () => {
    run(Jobs, start_threads, record, () => { _ = tasks.sleep(2s) })
  }))

  _ = fates(9)
}

test "a cancel rejects queued jobs without waiting for a worker that can't be stopped" {
  sim.set_max_delay(0ms)
  for _ in 0..3 { _ = submit(Jobs, 0, :long_cleanup) }
  (_, early) = tasks.all(
    () => tasks.limit_waits(100ms, () => run(Jobs, start_threads, record, () => {})),
    () => {
      _ = tasks.sleep(200ms)
      Seen.all().map(outcome => outcome.fate)
    },
  )

  expect early == [:rejected(:closed)]
  expect fates(3) == [:stuck(0), :stuck(1), :rejected(:closed)]
}

test "after a cancel, a job that can't be stopped is reported, and holds back no other's outcome" {
  sim.set_max_delay(0ms)
  _ = submit(Jobs, 0, :long_cleanup)
  _ = submit(Jobs, 1, :hang)
  _ = tasks.all(
    () => tasks.limit_waits(100ms, () => run(Jobs, start_threads, record, () => {})),
    () => {
      _ = tasks.sleep(200ms)
      expect fates_after(0) == [(1, :completed(:stopped(:canceled)))]
      _ = tasks.sleep(2s)
      expect fates(2) == [:stuck(0), :completed(:stopped(:canceled))]
    },
  )
}

// A job that starts just before the end is due to be reported within 1.5 s.
test "however a pool is ended, and whatever is running, every outcome comes soon after" (
  jobs: [Work; 5],
  end: Millis,
  way: WayToEnd,
) {
  sim.set_max_delay(0ms)
  sim.allow_panics(jobs.count(work => work is :crash))
  for number, work in jobs { _ = submit(Jobs, number % 3, work) }
  _ = tasks.all(
    () => run_until(1ms * end, way),
    () => {
      _ = tasks.sleep(1ms * end + 2s)
      _ = fates(jobs.size)
    },
  )
}

test "a cancel stops only the job that it interrupts, and not the quick ones before it" {
  sim.set_max_delay(0ms)
  queue_on_first_worker([:quick, :hang, :quick])
  tasks.limit_waits(100ms, () => run(Jobs, start_threads, record, () => {}))
  expect even_fates(3)
    == [:completed(:returned(0)), :completed(:stopped(:canceled)), :rejected(:closed)]
}
