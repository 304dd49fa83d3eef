// Checks that the watchdog catches a hang, and charges no job for its worker's wait for the lock.

import sim
import ../tests/example_pool { Jobs, Work, queue_on_first_worker, triangle }

type Millis = Int where 0 <= it <= 3000

fn with_room() -> Pool<Work, Worker> {
  var pool = Pool<Work, Worker>.new(Config { workers: 4, shard_size: 2, max_overlap: 1 })
  pool.assign(0, [0, 1])
  pool
}

// Starts worker 0's job in a turn that then ends, as if the worker were now waiting for the lock.
fn start_and_return() -> MonotonicTime {
  tasks.isolated(() => {
    first = Jobs.start(0, tasks.current_unit()) else panic("it has a job")
    first.time
  })
}

type SlowCall =
  | accepted_customer
  | refused_customer
  | assignment
  | retirement
  | eviction
  | release
  | report
  | culprits
  | tick
  | close
  | cancel

// Makes a call that seems to hold the lock for this long.
fn hold_the_lock(call: SlowCall, time: Duration) {
  began = Clock.monotonic()
  _ = tasks.sleep(time)
  for _ in 0..if call is :tick { 2 } else { 1 } { Clock.monotonic.answer_next(began) }
  match call {
    :accepted_customer => Jobs.add_customer(3)
    :refused_customer => expect Jobs.add_customer(0) fails :already_assigned
    :assignment => Jobs.assign(3, [2, 3])
    :retirement => Jobs.retire(0)
    :eviction => Jobs.evict(0)
    :release => Jobs.release(0)
    :report => _ = Jobs.report(0)
    :culprits => _ = Jobs.culprits()
    :tick => Jobs.tick(began)
    :close => _ = Jobs.close()
    :cancel => _ = Jobs.cancel()
  }
}

// Keeps each of the watchdog's calls waiting for the lock, for the next of these times.
shared type Contended { waits: List<Millis> }

Contended is Jobs {
  forward add_customer, assign, shard, is_quarantined, unsettled, culprits, report, config
  forward worker_signal, reader_signal, watchdog_signal, accept, start, carry_on
  forward end_turn, take_outcomes, close, cancel, take_last_outcomes, retire, evict, is_leaving
  forward thread_count, role, cleaner_signal, next_cleanup, release, take_discard, take_refused

  fn tick(edit self, asked: MonotonicTime) {
    sim.block_core(1ms * (@waits.pop() else 0))
    Jobs.tick(asked)
  }

  fn look(edit self, asked: MonotonicTime) -> Look {
    sim.block_core(1ms * (@waits.pop() else 0))
    Jobs.look(asked)
  }
}

with Jobs = triangle()

test "a job whose turn has ended is judged by when it returned, and not by the watchdog" {
  _ = submit(Jobs, 0, :slow)
  started = start_and_return()
  _ = tasks.sleep(5s)
  Jobs.tick(Clock.monotonic())
  expect Jobs.culprits() == []

  length = each(1s, 1s + 1us)
  _ = Jobs.end_turn(0, :returned(0), started + length)
  var unread = Jobs.take_last_outcomes()
  expect unread.pop()?.fate == if length == 1s { :completed(:returned(0)) } else { :stuck(0) }
}

test "a job isn't spared until its whole turn has ended, since its cleanups may be running" {
  sim.set_max_delay(0ms)
  queue_on_first_worker([:quick, :slow])
  first = Jobs.start(0, tasks.current_unit()) else panic("it has a job")
  expect tasks.isolated(() => Jobs.carry_on(0, 0, first.time, first.time).0 is not none)
  _ = tasks.sleep(5s)
  Jobs.tick(Clock.monotonic())
  expect Jobs.culprits() == [0]
}

test "a job isn't charged for the slow calls that are made while it runs, and is still caught"
    with Jobs = with_room() {
  sim.set_max_delay(0ms)
  _ = submit(Jobs, 0, :quick)
  hold_the_lock(:report, 1h)
  _ = Jobs.start(0, tasks.current_unit())
  hold_the_lock(each(SlowCall.all), 5s)

  _ = tasks.sleep(1s)
  Jobs.tick(Clock.monotonic())
  expect Jobs.culprits() == []
  _ = tasks.sleep(1ms)
  Jobs.tick(Clock.monotonic())
  expect Jobs.culprits() == [0]
}

test "a slow call that keeps the watchdog waiting is counted once" with Jobs = with_room() {
  sim.set_max_delay(0ms)
  _ = submit(Jobs, 0, :quick)
  _ = Jobs.start(0, tasks.current_unit())
  asked = Clock.monotonic()
  hold_the_lock(:report, 5s)
  Jobs.tick(asked)
  _ = tasks.sleep(1s + 1ms)
  Jobs.tick(Clock.monotonic())
  expect Jobs.culprits() == [0]
}

// The worker never comes back, so to the watchdog it's either waiting for the lock or hanging.
test "whoever holds the lock, a job is charged just for the time that it may have been free" (
  waits: [Millis; 8],
) with Jobs = with_room() {
  sim.set_max_delay(0ms)
  _ = submit(Jobs, 0, :quick)
  _ = Jobs.start(0, tasks.current_unit())
  began = Clock.monotonic()
  with Jobs = Contended { waits: copy waits[..] } {
    tasks.cancel_when(
      () => while Jobs.culprits().is_empty() and tasks.sleep(1ms) is :woke {},
      () => keep_watch(Jobs, Config {}),
    )
  }

  expect 1s < Clock.monotonic() - began - 1ms * waits.sum() <= 1s + 11ms
}

test "a hold of the lock that begins while the watchdog sleeps is seen, however seldom it ticks"
    with Jobs = with_room() {
  sim.set_max_delay(0ms)
  _ = submit(Jobs, 0, :quick)
  _ = Jobs.start(0, tasks.current_unit())
  check_interval = each(10ms, 1s, 2s)
  with Jobs = Contended { waits: [3000, 0] } {
    tasks.cancel_when(
      () => while not Jobs.waits.is_empty() and tasks.sleep(1ms) is :woke {},
      () => keep_watch(Jobs, Config { check_interval }),
    )
  }

  expect Jobs.culprits() == []
}
