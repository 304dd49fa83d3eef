// Checks that every job is cleaned up, whether or not it runs, and that no cleanup harms another
// job. One that panics under the pool's lock, or outside a unit of work, would end the test.

import shardpool { Config, Ending, Fate, JobId, Pool, Ticket, Worker }
import sim
import tasks

// The time limit is 1 s.
table Work | time: Duration {
  quick    | 0s
  slow     | 600ms
  hang     | 1h
}

data Plan { work: Work, has_bad_cleanup: Bool }

unique type Upload { number: Int, work: Work } cleanup clean_up(number)

fn clean_up(number: Int) {
  if Records.count_cleanup(number) { panic("a bad cleanup") }
}

// A cleanup can't call a second locked port, so the threads are tasks and the ports only shared.
shared port Jobs = Pool<Upload, ()>
shared port Records = JobRecords { add, accept, settle, count_cleanup, all }

data Record { plan: Plan, id: JobId? = none, fates: List<Fate<Ending<()>>> = [], cleanups: Int = 0 }

// Every job that was submitted, including those that were refused and so have no id.
type JobRecords { records: List<Record> = [] }

fn JobRecords.add(edit self, plan: Plan) -> Int {
  @records.push(Record { plan })
  @records.size - 1
}

fn JobRecords.accept(edit self, number: Int, id: JobId) { @records[number].id = id }

fn JobRecords.settle(edit self, id: JobId, fate: Fate<Ending<()>>) {
  edit record = @records.first_where(other => other.id == id) else panic("it was accepted")
  record.fates.push(fate)
}

// Returns whether the cleanup should panic.
fn JobRecords.count_cleanup(edit self, number: Int) -> Bool {
  edit record = @records[number]
  record.cleanups += 1
  record.plan.has_bad_cleanup
}

fn JobRecords.all(self) -> List<Record> { @records }

fn perform(_worker: Worker, ticket: Ticket<Upload>) {
  if ticket.job.work is not :quick { _ = tasks.sleep(ticket.job.work.time) }
}

fn submit(customer: Int, plan: Plan) {
  number = Records.add(plan)
  id = shardpool.submit(Jobs, customer, Upload { number, work: plan.work }) catch _ { return }
  Records.accept(number, id)
}

// Its limits are small, so that a few steps reach every way of being rejected.
fn triangle(workers: Int) -> Pool<Upload, ()> {
  var pool = Pool<Upload, ()>.new(Config {
    workers,
    lane_workers: 1,
    shard_size: 2,
    max_overlap: 1,
    queue_capacity: 3,
    hold_capacity: 2,
    hold_limit: 2s,
    trial_interval: 1s,
    trials_to_release: 1,
    check_interval: 250ms,
    stop_after: 2s,
  })

  for customer in 0..3 { pool.assign(customer, [customer, (customer + 1) % 3]) }
  pool
}

type Who = Int where 0 <= it <= 2
type Few = Int where 1 <= it <= 4
type Step = submit(Who, Plan, Few) | wait(Few) | retire(Who) | evict(Who) | release(Who)

fn take_step(step: Step) {
  match step {
    :submit(customer, plan, count) => for _ in 0..count { submit(customer, plan) }
    :wait(time) => _ = tasks.sleep(700ms * time)
    :retire(customer) => Jobs.retire(customer) catch _ {}
    :evict(customer) => Jobs.evict(customer) catch _ {}
    :release(customer) => Jobs.release(customer) catch _ {}
  }
}

data GaveUp {}

fn run(body: concurrent fn() fails GaveUp) {
  shardpool.run(
    Jobs,
    threads: count => {
      expect count <= 256
      tasks.each_index(count, thread => shardpool.serve(Jobs, thread, perform))
    },
    on_outcome: outcome => Records.settle(outcome.id, outcome.fate),
    body: body,
  ) catch _ {}
}

fn expect_each_job_to_answer_for_itself() {
  for record in Records.all() {
    // A cleanup that panics may be run a second time.
    expect record.cleanups == 1 or record.plan.has_bad_cleanup and record.cleanups == 2
    expect record.fates.size == Int(record.id is not none)
    match record.fates.first() else continue {
      :completed(ending) => expect (ending == :stopped(:panic)) == record.plan.has_bad_cleanup
      :stuck(_) => expect record.plan.work is :hang
      :rejected(_) => {}
    }
  }
}

with Records = JobRecords {}

// With 253 workers, the pool has all the threads that a program can.
test "whatever becomes of a job, it's cleaned up when run returns, and harms no other" (
  early: [Step; 2],
  steps: [Step; 14],
  does_body_fail: Bool,
  is_largest: Bool,
) {
  sim.set_max_delay(0ms)
  sim.allow_panics(1000)
  with Jobs = triangle(if is_largest { 253 } else { 3 }) {
    for step in early { take_step(step) }
    run(() => {
      for step in steps { take_step(step) }
      if does_body_fail { fail GaveUp {} }
    })

    expect_each_job_to_answer_for_itself()
  }
}

test "no cleanup harms another job when customers submit and are evicted at once"
    with Jobs = triangle(3) {
  sim.allow_panics(1000)
  simulate(only: [], () => run(() => {
    sim.set_max_delay(1ms)
    tasks.each_index(3, customer => {
      for work in [Work.quick, :slow, :slow, :quick, :quick, :slow, :quick] {
        submit(customer, Plan { work, has_bad_cleanup: customer > 0 })
      }

      _ = tasks.sleep(300ms * Sim.below(3))
      take_step(:evict(Who(customer)))
    })
  }))

  expect_each_job_to_answer_for_itself()
}

test "a rejected job is cleaned up at once, and not only when the pool ends" {
  sim.set_max_delay(0ms)
  with Jobs = triangle(each(3, 253)) {
    run(() => {
      for _ in 0..3 { submit(0, Plan { work: :slow, has_bad_cleanup: false }) }
      _ = tasks.sleep(10ms)
      take_step(:evict(0))
      _ = tasks.sleep(1ms)
      expect Records.all().map(record => record.cleanups) == [0, 0, 1]
    })
  }
}

test "in the largest pool, a cleanup waits for the trial that shares the cleaner's thread"
    with Jobs = triangle(253) {
  sim.set_max_delay(0ms)
  run(() => {
    for work in [Work.hang, :hang, :slow, :quick] {
      submit(0, Plan { work, has_bad_cleanup: false })
    }

    // It's quarantined at 1.25 s, and its trial runs from 2.25 s to 2.85 s.
    _ = tasks.sleep(2500ms)
    take_step(:evict(0))
    _ = tasks.sleep(300ms)
    expect Records.all()[3] is Record { fates: [:rejected(:leaving)], cleanups: 0, .. }
    _ = tasks.sleep(100ms)
    expect Records.all()[3].cleanups == 1
  })

  expect Records.all()[2].fates == [:completed(:returned(()))]
}

test "a refused job is cleaned up in the call once the cleaner's queue is full, or the pool is closed"
    with Jobs = triangle(3) {
  sim.allow_panics(1000)
  plan = Plan { work: :quick, has_bad_cleanup: each(false, true) }
  stranger = 3
  for _ in 0..5 { submit(stranger, plan) }
  expect Records.all().map(record => record.cleanups > 0) == [false, false, false, true, true]
  run(() => {})
  submit(0, plan)
  expect_each_job_to_answer_for_itself()
}
