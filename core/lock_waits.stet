// Keeps a worker's wait for the pool's lock from counting against its job.
//
// A worker needs the lock to say that its job has returned, so the watchdog can get there first and
// find the job still on record. A package has no other memory that its threads share, so this goes
// by what the watchdog can know without the worker's help.

import tasks
import ./worker_set { Worker, worker_range }

pub type LockWaits {
  // For each worker, a unit of work whose end means that its latest turn is over.
  turns: [tasks.UnitId?; worker_range] = [none; worker_range],

  // How long the lock is known to have been held in all, and what that was when each worker's job
  // began, and when the watchdog last got the lock.
  held: Duration = 0s,
  held_before_job: [Duration; worker_range] = [0s; worker_range],
  held_before_watchdog: Duration = 0s,
}

pub fn LockWaits.new() -> LockWaits { LockWaits {} }

pub fn LockWaits.set_unit(edit self, worker: Worker, unit: tasks.UnitId) { @turns[worker] = unit }

pub fn LockWaits.begin_job(edit self, worker: Worker) { @held_before_job[worker] = @held }

pub fn LockWaits.add_slow_call(edit self, time: Duration) { @held += time }

// This covers what no method can time, such as copying or freeing a large value, or a stopped
// thread. The wait may have been for the slow calls since its last, so those aren't counted twice.
pub fn LockWaits.add_watchdog_wait(edit self, time: Duration) {
  @held = max(@held, @held_before_watchdog + time)
  @held_before_watchdog = @held
}

// Whether a job that's this far past its time limit may have returned within it. If it was late
// after all, that's found when its worker gets the lock and says when it returned.
pub fn LockWaits.may_explain(self, worker: Worker, excess: Duration) -> Bool {
  // A turn ends before its worker waits for the lock, except after a quick job. That wait can't be
  // told from a job that hangs, so no job is charged for time when the lock was known to be held.
  (@turns[worker] is some(unit) and unit.has_ended()) or excess <= @held - @held_before_job[worker]
}
