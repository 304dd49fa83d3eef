import cores
import sim
import ./test/ledger { Ledger }

type Work = quick | slow | hang | long_cleanup | crash
type Millis = Int where 0 <= it <= 3000
data GaveUp {}

locked port Jobs = Pool<Work, Worker>
shared port Seen = Ledger<Worker>

// Returns the fates by job id, having checked that there's exactly one for each of `count` jobs.
fn fates(count: Size) -> List<Fate<Ending<Worker>>> {
  expect Seen.all().map(outcome => outcome.id) == List.filled_by(count, id => id)
  Seen.all().map(outcome => outcome.fate)
}

// Customers 0, 1 and 2 each have two of three workers.
fn triangle() -> Pool<Work, Worker> {
  var pool = Pool<Work, Worker>.new(Config {
    workers: 3,
    lane_workers: 1,
    shard_size: 2,
    max_overlap: 1,
    trials_to_release: 1,
    check_interval: 500ms,
  })

  for customer in 0..3 { pool.assign(customer, [customer, (customer + 1) % 3]) }
  pool
}

// Returns the worker that it ran on.
fn perform(worker: Worker, ticket: Ticket<Work>) -> Worker {
  match ticket.job {
    :quick => {}
    :slow => _ = tasks.sleep(300ms)
    :hang => _ = tasks.sleep(1h)
    :long_cleanup => as_cleanup(() => { _ = tasks.sleep(1h) })
    :crash => panic("bad material")
  }

  worker
}

fn start_threads(count: Int) { cores.each(count, thread => serve(Jobs, thread, perform)) }

fn record(take outcome: Outcome<Ending<Worker>>) { Seen.add(outcome) }

with Jobs = triangle(), Seen = Ledger<Worker>.new()

test "a pool with no jobs ends with its body's result, and is then closed" {
  expect run(Jobs, start_threads, record, () => 7) == 7
  expect submit(Jobs, 0, :quick) fails :closed
}

test "a thread that the pool didn't ask for has nothing to do" {
  _ = submit(Jobs, 0, :quick)
  serve(Jobs, each(-1, 7, 258), perform)
  expect Jobs.unsettled() == 1
}

test "a panic ends only its own job" {
  sim.allow_panics(1)
  for work in [Work.crash, :quick, :quick] { _ = submit(Jobs, 0, work) }
  run(Jobs, start_threads, record, () => {})
  expect fates(3)
    == [:completed(:stopped(:panic)), :completed(:returned(1)), :completed(:returned(0))]
}

test "a hanging customer is contained, tried and released, and its workers come back" {
  sim.set_max_delay(0ms)
  run(Jobs, start_threads, record, () => {
    for work in [Work.hang, :hang, :quick] { _ = submit(Jobs, 0, work) }
    _ = tasks.sleep(2s)
    expect Jobs.is_quarantined(0) and Jobs.culprits() == [0] and Jobs.unsettled() == 1
    expect Jobs.report(0) is some(report) and report.affected.map(row => row.workers_left) == [1, 1]
    _ = submit(Jobs, 1, :quick)

    _ = tasks.sleep(10s)
    expect not Jobs.is_quarantined(0)
    _ = submit(Jobs, 0, :quick)
  })

  expect fates(5) == [
    :stuck(0),
    :stuck(1),
    :completed(:returned(3)),
    :completed(:returned(2)),
    :completed(:returned(0)),
  ]
}

test "customers that submit at once get their work done around a hanging one" {
  simulate(only: [], () => run(Jobs, start_threads, record, () => {
    tasks.each_index(3, customer => {
      for _ in 0..4 {
        _ = submit(Jobs, customer, if customer == 0 { :hang } else { :slow })
        _ = tasks.sleep(1ms)
      }
    })
  }))

  _ = fates(12)
  for outcome in Seen.all() {
    if outcome.customer == 0 {
      expect outcome.fate is :stuck(_) | :rejected(:closed)
    } else {
      expect outcome.fate is :completed(:returned(worker))
        and Jobs.shard(outcome.customer) is some(shard)
        and shard.has(worker)
    }
  }

  expect Jobs.culprits() == [0]
}

// These come between two of the watchdog's looks, which would make up for a lost wake.
test "the jobs that an eviction rejects are delivered at once" {
  sim.set_max_delay(0ms)
  run(Jobs, start_threads, record, () => {
    for _ in 0..4 { _ = submit(Jobs, 0, :slow) }
    _ = tasks.sleep(10ms)
    Jobs.evict(0)
    _ = tasks.sleep(1ms)
    expect fates_after(0) == [(2, :rejected(:leaving)), (3, :rejected(:leaving))]
    expect Jobs.is_leaving(0) and submit(Jobs, 0, :quick) fails :leaving
  })

  expect fates(4).first_items(2) == [:completed(:returned(0)), :completed(:returned(1))]
  expect not Jobs.is_leaving(0) and Jobs.evict(0) fails :unknown_customer
}

test "so are a retired suspect's held jobs, and it's gone when its hanging ones are stopped" {
  sim.set_max_delay(0ms)
  run(Jobs, start_threads, record, () => {
    for work in [Work.hang, :hang, :quick] { _ = submit(Jobs, 0, work) }
    _ = tasks.sleep(2010ms)
    Jobs.retire(0)
    _ = tasks.sleep(1ms)
    expect fates(3) == [:stuck(0), :stuck(1), :rejected(:leaving)]
    expect Jobs.is_leaving(0) and Jobs.assign(3, [0, 1]) fails :overlaps(0)

    _ = tasks.sleep(10s)
    expect Jobs.culprits() == [] and Jobs.assign(3, [0, 1]) succeeds
  })
}

// Each customer's task submits, leaves and comes back, while the others do the same.
test "however customers come and go at once, each job has one outcome" {
  simulate(only: [], () => run(Jobs, start_threads, record, () => {
    tasks.each_index(3, customer => {
      for round in 0..2 {
        for work in [Work.slow, :quick, if customer == 0 { :hang } else { :slow }] {
          _ = submit(Jobs, customer, work)
        }

        _ = tasks.sleep(100ms * Sim.below(4))
        if customer == 1 or round == 0 { Jobs.retire(customer) } else { Jobs.evict(customer) }
        while Jobs.is_leaving(customer) { _ = tasks.sleep(200ms) }
        Jobs.assign(customer, [customer, (customer + 1) % 3])
      }
    })
  }))

  _ = fates(18)
  for outcome in Seen.all() {
    match outcome.fate {
      :completed(ending) => expect ending is :returned(_)
      :rejected(reason) => expect reason is :leaving and outcome.customer != 1
      :stuck(_) => expect outcome.customer == 0
    }
  }

  expect Jobs.culprits() == []
}

// Has a customer's jobs hang on both of its workers, until they've been stopped.
fn get_quarantined(customer: Int) {
  for _ in 0..2 { _ = submit(Jobs, customer, :hang) }
  _ = tasks.sleep(12010ms)
  expect Jobs.is_quarantined(customer)
}

test "a released suspect's held jobs run at once" {
  sim.set_max_delay(0ms)
  run(Jobs, start_threads, record, () => {
    get_quarantined(0)
    for _ in 0..2 { _ = submit(Jobs, 0, :quick) }
    Jobs.release(0)
    _ = tasks.sleep(1ms)
    expect not Jobs.is_quarantined(0)
    expect fates_after(2) == [(2, :completed(:returned(0))), (3, :completed(:returned(1)))]
  })

  expect Jobs.release(0) succeeds and Jobs.release(3) fails :unknown_customer
}

test "if its trial is hanging, they run when that's stopped" {
  sim.set_max_delay(0ms)
  run(Jobs, start_threads, record, () => {
    get_quarantined(0)
    for work in [Work.hang, :quick] { _ = submit(Jobs, 0, work) }
    _ = tasks.sleep(1s)
    Jobs.release(0)
    expect Jobs.is_quarantined(0)
    while Jobs.is_quarantined(0) { _ = tasks.sleep(10ms) }
    _ = tasks.sleep(1ms)
    expect fates_after(2) == [(2, :stuck(3)), (3, :completed(:returned(0)))]
  })
}

// The lane has one worker, so a release may come before, during or after its customer's trial.
test "however suspects submit and are released at once, each job runs once" {
  simulate(only: [], () => run(Jobs, start_threads, record, () => {
    sim.set_max_delay(1ms)
    for customer in 0..3 { get_quarantined(customer) }
    tasks.each_index(2, customer => {
      for _ in 0..3 { _ = submit(Jobs, customer, :slow) }
      _ = tasks.sleep(200ms * Sim.below(6))
      Jobs.release(customer)
      _ = submit(Jobs, customer, :quick)
    })

    _ = tasks.sleep(3s)
    expect fates(14)[6..].all(fate => fate is :completed(:returned(_)))
  }))

  expect [0, 1, 2].map(customer => Jobs.is_quarantined(customer)) == [false, false, true]
}

test "when the body fails, running jobs are stopped and queued ones are rejected" {
  sim.set_max_delay(0ms)
  expect run(Jobs, start_threads, record, () => {
    for work in [Work.hang, :long_cleanup, :quick] { _ = submit(Jobs, 0, work) }
    if tasks.sleep(100ms) is :woke { fail GaveUp {} }
  }) fails GaveUp {}

  // A cleanup can't be stopped, so that job goes on until it has overrun.
  expect fates(3) == [:completed(:stopped(:canceled)), :stuck(1), :rejected(:closed)]
}

// Starts one more thread beside the pool's, whose failure cancels them.
fn start_threads_until(count: Int, time: Duration) {
  cores.each(count + 1, thread => {
    if thread < count {
      serve(Jobs, thread, perform)
    } else if tasks.sleep(time) is :woke {
      fail GaveUp {}
    }
  }) catch _ {}
}

test "when the threads are canceled by themselves, so is the pool" {
  sim.set_max_delay(0ms)
  for _ in 0..3 { _ = submit(Jobs, 0, :slow) }
  run(Jobs, count => start_threads_until(count, 100ms), record, () => {})
  stopped = Fate<Ending<Worker>>.completed(:stopped(:canceled))
  expect fates(3) == [stopped, stopped, :rejected(:closed)]
}

test "each job has one outcome, whenever the pool is canceled" {
  for customer in 0..3 {
    for work in [Work.slow, :hang, :quick] { _ = submit(Jobs, customer, work) }
  }

  simulate(() => tasks.limit_waits(100ms * Sim.below(40), () => {
    run(Jobs, start_threads, record, () => { _ = tasks.sleep(2s) })
  }))

  _ = fates(9)
}

test "a job starts at once, or at the next tick if its submitter never woke the worker" {
  sim.set_max_delay(0ms)
  run(Jobs, start_threads, record, () => {
    _ = tasks.sleep(10ms)
    _ = Jobs.accept(0, :quick)
    _ = submit(Jobs, 1, :quick)
    _ = tasks.sleep(10ms)
    expect Seen.all().map(outcome => outcome.id) == [1]
    _ = tasks.sleep(500ms)
    expect Jobs.unsettled() == 0
  })
}

test "a cancel rejects queued jobs without waiting for a worker that can't be stopped" {
  sim.set_max_delay(0ms)
  for _ in 0..3 { _ = submit(Jobs, 0, :long_cleanup) }
  (_, early) = tasks.all(
    () => tasks.limit_waits(100ms, () => run(Jobs, start_threads, record, () => {})),
    () => {
      _ = tasks.sleep(200ms)
      Seen.all().map(outcome => outcome.fate)
    },
  )

  expect early == [:rejected(:closed)]
  expect fates(3) == [:stuck(0), :stuck(1), :rejected(:closed)]
}

test "after a cancel, a job that can't be stopped is reported, and holds back no other's outcome" {
  sim.set_max_delay(0ms)
  _ = submit(Jobs, 0, :long_cleanup)
  _ = submit(Jobs, 1, :hang)
  _ = tasks.all(
    () => tasks.limit_waits(100ms, () => run(Jobs, start_threads, record, () => {})),
    () => {
      _ = tasks.sleep(200ms)
      expect fates_after(0) == [(1, :completed(:stopped(:canceled)))]
      _ = tasks.sleep(2s)
      expect fates(2) == [:stuck(0), :completed(:stopped(:canceled))]
    },
  )
}

type WayToEnd = deadline | body_fails | threads_canceled

fn run_until(end: Duration, way: WayToEnd) {
  tasks.limit_waits(
    if way is :deadline { end } else { forever },
    () => run(
      Jobs,
      count => match way {
        :deadline | :body_fails => start_threads(count)
        :threads_canceled => start_threads_until(count, end)
      },
      record,
      () => {
        if way is :body_fails and tasks.sleep(end) is :woke { fail GaveUp {} }
        _ = tasks.sleep(1h)
      },
    ),
  ) catch GaveUp {} {}
}

// A job that starts just before the end is due to be reported within 1.5 s.
test "however a pool is ended, and whatever is running, every outcome comes soon after" (
  jobs: [Work; 5],
  end: Millis,
  way: WayToEnd,
) {
  sim.set_max_delay(0ms)
  sim.allow_panics(jobs.count(work => work is :crash))
  for number, work in jobs { _ = submit(Jobs, number % 3, work) }
  _ = tasks.all(
    () => run_until(1ms * end, way),
    () => {
      _ = tasks.sleep(1ms * end + 2s)
      _ = fates(jobs.size)
    },
  )
}

// Gives worker 0 these jobs of customer 0's, which get the even ids. Worker 1's are all quick.
fn queue_on_first_worker(jobs: [Work]) {
  for work in jobs {
    _ = submit(Jobs, 0, work)
    _ = submit(Jobs, 0, :quick)
  }
}

fn even_fates(count: Size) -> List<Fate<Ending<Worker>>> {
  fates(2 * count).chunks(2).map(pair => pair[0])
}

test "a panic among quick jobs leaves those before and after it alone" {
  sim.allow_panics(2)
  queue_on_first_worker([:quick, :quick, :crash, :quick, :crash])
  run(Jobs, start_threads, record, () => {})
  (good, bad) =
    (Fate<Ending<Worker>>.completed(:returned(0)), Fate<Ending<Worker>>.completed(:stopped(:panic)))
  expect even_fates(5) == [good, good, bad, good, bad]
}

test "a hang among quick jobs holds back no outcome, and no job that's behind it" {
  sim.set_max_delay(0ms)
  queue_on_first_worker([:quick, :quick, :hang, :quick])
  run(Jobs, start_threads, record, () => {
    _ = tasks.sleep(10ms)
    expect Seen.all().map(outcome => outcome.id) == [0, 1, 2, 3, 5, 7]
    _ = tasks.sleep(2s)
    expect even_fates(4).last_items(2) == [:stuck(0), :completed(:returned(1))]
  })
}

test "a cancel stops only the job that it interrupts, and not the quick ones before it" {
  sim.set_max_delay(0ms)
  queue_on_first_worker([:quick, :hang, :quick])
  tasks.limit_waits(100ms, () => run(Jobs, start_threads, record, () => {}))
  expect even_fates(3)
    == [:completed(:returned(0)), :completed(:stopped(:canceled)), :rejected(:closed)]
}

// Runs enough quick jobs for the pool to start keeping workers in line.
fn prove_jobs_short() -> Size {
  for _ in 0..8 {
    for job in 0..600 { _ = submit(Jobs, job % 3, :quick) }
    _ = tasks.sleep(10ms)
  }

  expect Jobs.unsettled() == 0
  8 * 600
}

test "a worker that's in line behind hanging ones starts within a few milliseconds" {
  sim.set_max_delay(0ms)
  run(Jobs, start_threads, record, () => {
    earlier = prove_jobs_short()
    for (customer, work) in [(0, Work.hang), (0, :hang), (1, :quick)] {
      _ = submit(Jobs, customer, work)
    }

    _ = tasks.sleep(0s)
    expect Jobs.unsettled() == 3
    _ = tasks.sleep(5ms)
    expect fates_after(earlier) == [(earlier + 2, :completed(:returned(2)))]
  })
}

fn fates_after(count: Size) -> List<(JobId, Fate<Ending<Worker>>)> {
  Seen.all()[count..].map(outcome => (outcome.id, outcome.fate))
}

// Has the pool keep workers in line from the start.
fn after_short_jobs() -> Pool<Work, Worker> {
  var pool = triangle()
  for _ in 0..10_000 { pool.relay.record_job(0s) }
  pool
}

// The watchdog, which would make up for a lost wake, sleeps for 250 ms unless it's called.
test "customers that submit at once lose no wake while workers wait in line"
    with Jobs = after_short_jobs() {
  simulate(only: [], () => run(Jobs, start_threads, record, () => {
    sim.set_max_delay(1ms)
    tasks.each_index(3, customer => {
      for _ in 0..6 {
        _ = submit(Jobs, customer, :quick)
        _ = tasks.sleep(1ms * Sim.below(2))
      }
    })

    _ = tasks.sleep(100ms)
    expect fates(18).all(fate => fate is :completed(:returned(_)))
  }))
}

test "each job has one outcome, whenever a pool with a line is canceled"
    with Jobs = after_short_jobs() {
  for work in [Work.quick, :quick, :slow, :quick, :hang, :quick] {
    for customer in 0..3 { _ = submit(Jobs, customer, work) }
  }

  simulate(() => tasks.limit_waits(1ms * Sim.below(40).pow(2), () => {
    run(Jobs, start_threads, record, () => { _ = tasks.sleep(2s) })
  }))

  _ = fates(18)
}

test "a worker that was kept waiting for the lock starts no job that its turn has no time for" {
  sim.set_max_delay(0ms)
  queue_on_first_worker([:quick, :quick])
  first = Jobs.start(0, tasks.current_unit()) else panic("it has a job")
  Jobs.tick(Clock.monotonic())
  _ = tasks.sleep(1ms)
  expect Jobs.carry_on(0, 0, first.time, first.time).0 is none
  expect Jobs.unsettled() == 3
}

test "the reader is called well before either limit on unread outcomes, while there's a line" {
  base = Config { workers: 3, shard_size: 3 }
  config =
    each(Config { ..base, outcome_capacity: 16 }, Config { ..base, outcomes_per_customer: 16 })
  var pool = Pool<Work, Worker>.new(config)
  pool.add_customer(0)
  for _ in 0..10_000 { pool.relay.record_job(0s) }
  for _ in 0..12 { _ = pool.accept(0, :quick) }
  first = pool.start(0, tasks.current_unit()) else panic("it has a job")
  for _ in 0..4 { _ = pool.carry_on(0, 0, first.time, first.time) }
  expect pool.relay.has_line() and pool.is_reader_due
}

// Starts worker 0's job in a turn that then ends, as if the worker were now waiting for the lock.
fn start_and_return() -> MonotonicTime {
  tasks.isolated(() => {
    first = Jobs.start(0, tasks.current_unit()) else panic("it has a job")
    first.time
  })
}

test "a job whose turn has ended is judged by when it returned, and not by the watchdog" {
  _ = submit(Jobs, 0, :slow)
  started = start_and_return()
  _ = tasks.sleep(5s)
  Jobs.tick(Clock.monotonic())
  expect Jobs.culprits() == []

  length = each(1s, 1s + 1us)
  _ = Jobs.end_turn(0, :returned(0), started + length)
  var unread = Jobs.take_last_outcomes()
  expect unread.pop()?.fate == if length == 1s { :completed(:returned(0)) } else { :stuck(0) }
}

test "a job isn't spared until its whole turn has ended, since its cleanups may be running" {
  sim.set_max_delay(0ms)
  queue_on_first_worker([:quick, :slow])
  first = Jobs.start(0, tasks.current_unit()) else panic("it has a job")
  expect tasks.isolated(() => Jobs.carry_on(0, 0, first.time, first.time).0 is not none)
  _ = tasks.sleep(5s)
  Jobs.tick(Clock.monotonic())
  expect Jobs.culprits() == [0]
}

type SlowCall =
  | accepted_customer
  | refused_customer
  | assignment
  | retirement
  | eviction
  | release
  | report
  | culprits
  | tick
  | close
  | cancel

// Makes a call that seems to hold the lock for this long.
fn hold_the_lock(call: SlowCall, time: Duration) {
  began = Clock.monotonic()
  _ = tasks.sleep(time)
  for _ in 0..if call is :tick { 2 } else { 1 } { Clock.monotonic.answer_next(began) }
  match call {
    :accepted_customer => Jobs.add_customer(3)
    :refused_customer => expect Jobs.add_customer(0) fails :already_assigned
    :assignment => Jobs.assign(3, [2, 3])
    :retirement => Jobs.retire(0)
    :eviction => Jobs.evict(0)
    :release => Jobs.release(0)
    :report => _ = Jobs.report(0)
    :culprits => _ = Jobs.culprits()
    :tick => Jobs.tick(began)
    :close => _ = Jobs.close()
    :cancel => _ = Jobs.cancel()
  }
}

fn with_room() -> Pool<Work, Worker> {
  var pool = Pool<Work, Worker>.new(Config { workers: 4, shard_size: 2, max_overlap: 1 })
  pool.assign(0, [0, 1])
  pool
}

test "a job isn't charged for the slow calls that are made while it runs, and is still caught"
    with Jobs = with_room() {
  sim.set_max_delay(0ms)
  _ = submit(Jobs, 0, :quick)
  hold_the_lock(:report, 1h)
  _ = Jobs.start(0, tasks.current_unit())
  hold_the_lock(each(SlowCall.all), 5s)

  _ = tasks.sleep(1s)
  Jobs.tick(Clock.monotonic())
  expect Jobs.culprits() == []
  _ = tasks.sleep(1ms)
  Jobs.tick(Clock.monotonic())
  expect Jobs.culprits() == [0]
}

test "a slow call that keeps the watchdog waiting is counted once" with Jobs = with_room() {
  sim.set_max_delay(0ms)
  _ = submit(Jobs, 0, :quick)
  _ = Jobs.start(0, tasks.current_unit())
  asked = Clock.monotonic()
  hold_the_lock(:report, 5s)
  Jobs.tick(asked)
  _ = tasks.sleep(1s + 1ms)
  Jobs.tick(Clock.monotonic())
  expect Jobs.culprits() == [0]
}

test "a job's time starts when its worker has the lock, whoever had it before" {
  sim.set_max_delay(0ms)
  queue_on_first_worker([:quick, :quick])
  first = Jobs.start(0, tasks.current_unit()) else panic("it has a job")
  _ = Jobs.shard(0)
  _ = tasks.sleep(1ms)
  now = Clock.monotonic()
  expect Jobs.carry_on(0, 0, first.time, now).0?.time == now
}

// Keeps each of the watchdog's calls waiting for the lock, for the next of these times.
shared type Contended { waits: List<Millis> }

Contended is Jobs {
  forward add_customer, assign, shard, is_quarantined, unsettled, culprits, report, config
  forward worker_signal, reader_signal, watchdog_signal, accept, start, carry_on
  forward end_turn, take_outcomes, close, cancel, take_last_outcomes, retire, evict, is_leaving
  forward thread_count, role, cleaner_signal, next_cleanup, release, take_discard, take_refused

  fn tick(edit self, asked: MonotonicTime) {
    sim.block_core(1ms * (@waits.pop() else 0))
    Jobs.tick(asked)
  }

  fn look(edit self, asked: MonotonicTime) -> Look {
    sim.block_core(1ms * (@waits.pop() else 0))
    Jobs.look(asked)
  }
}

// The worker never comes back, so to the watchdog it's either waiting for the lock or hanging.
test "whoever holds the lock, a job is charged just for the time that it may have been free" (
  waits: [Millis; 8],
) with Jobs = with_room() {
  sim.set_max_delay(0ms)
  _ = submit(Jobs, 0, :quick)
  _ = Jobs.start(0, tasks.current_unit())
  began = Clock.monotonic()
  with Jobs = Contended { waits: copy waits[..] } {
    tasks.cancel_when(
      () => while Jobs.culprits().is_empty() and tasks.sleep(1ms) is :woke {},
      () => keep_watch(Jobs, Config {}),
    )
  }

  expect 1s < Clock.monotonic() - began - 1ms * waits.sum() <= 1s + 11ms
}

test "a hold that begins while the watchdog sleeps is seen, however seldom it ticks"
    with Jobs = with_room() {
  sim.set_max_delay(0ms)
  _ = submit(Jobs, 0, :quick)
  _ = Jobs.start(0, tasks.current_unit())
  check_interval = each(10ms, 1s, 2s)
  with Jobs = Contended { waits: [3000, 0] } {
    tasks.cancel_when(
      () => while not Jobs.waits.is_empty() and tasks.sleep(1ms) is :woke {},
      () => keep_watch(Jobs, Config { check_interval }),
    )
  }

  expect Jobs.culprits() == []
}

test "the cleaner takes a refused job whose caller was stopped, and no other caller's" {
  _ = Jobs.close()
  expect Jobs.accept(0, :slow) fails Refused { reason: :closed, .. }
  tasks.isolated(() => {
    _ = Jobs.accept(0, :quick) catch _ { return }
  })

  expect Jobs.take_discard() == :quick and Jobs.take_discard() is none
  expect Jobs.take_refused(tasks.current_unit()) == :slow
}

test "the cleaner has the last thread, and shares it only in the largest pool" {
  for (workers, count, last) in [
    (4, 8, Role.cleaner),
    (252, 256, :cleaner),
    (253, 256, :worker_and_cleaner(253)),
  ] {
    pool = Pool<Work, Worker>.new(Config { workers, lane_workers: 1 })
    expect pool.thread_count() == count and pool.role(count) is none
    expect pool.role(count - 1) == last and pool.role(count - 2) == :worker(Worker(count - 4))
  }
}

test "a worker that's also the cleaner is told when a cleanup is due, and no other worker is"
    with Jobs = Pool<Work, Worker>.new(Config { workers: 253, lane_workers: 1 }) {
  expect Jobs.start(253, tasks.current_unit()) is none
  expect submit(Jobs, 0, :quick) fails :unknown_customer
  expect Jobs.start(252, tasks.current_unit()) is none
  expect Jobs.start(253, tasks.current_unit()) fails :cleanup_due
}
