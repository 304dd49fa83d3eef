// The cleaner drops the jobs that won't be run, so that their cleanups don't run under the lock.

part of shardpool

fn run_cleaner<Job: Owned, Output: Owned>(pool: port Pool<Job, Output>) {
  signal = pool.cleaner_signal()
  while signal.wait_for_item(() => pool.next_cleanup()) is :ok(:ok(_)) { _ = clean_up_one(pool) }
  clean_up_the_rest(pool)
}

// Call this once the pool has drained, or its threads have been canceled.
fn clean_up_the_rest<Job: Owned, Output: Owned>(pool: port Pool<Job, Output>) {
  // A cancel may not have reached the pool yet, and it rejects every job that hasn't started.
  if tasks.is_canceled() { wake(pool.cancel()) }
  while clean_up_one(pool) {}
}

// Returns false if there was no job to drop. A cleanup's panic is only logged.
fn clean_up_one<Job: Owned, Output: Owned>(pool: port Pool<Job, Output>) -> Bool {
  tasks.isolated(() => pool.take_discard() is not none) catch _ { true }
}

// A pool that has no thread to spare has the lane's last worker clean between its trials, since
// that holds up the least. It does one thing at a time, so that no cleanup counts against a trial.
fn Pool.worker_that_cleans(self) -> Worker? {
  if @state.config.total_workers() == max_workers { max_workers - 1 } else { none }
}

internal fn Pool.cleaner_signal(self) -> tasks.Notify {
  if @worker_that_cleans() is some(worker) { @signals.workers[worker] } else { @signals.cleaner }
}

fn Pool.has_cleanup_due(self) -> Bool { @state.discard_count() > 0 }

// Says whether there's a job to drop or the pool has drained, or returns none if it's neither.
internal fn Pool.next_cleanup(self) -> tasks.Next<()>? {
  if @state.is_drained() { :done } else if @has_cleanup_due() { :ok(()) } else { none }
}

internal fn Pool.take_discard(edit self) -> Job? uses tasks {
  // A caller that has been stopped won't come back for its job.
  if @refused.first_where(left => left.0.has_ended())?.0 is some(caller) {
    return @take_refused(caller)
  }

  @state.take_discard()
}
