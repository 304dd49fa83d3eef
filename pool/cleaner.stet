// The cleaner drops the jobs that won't be run, so that their cleanups don't run under the lock.

part of shardpool

// The cleaner may be a lane worker too. It does one thing at a time, so that no cleanup counts
// against a trial.
fn run_cleaner<Job: Owned, Output: Copy + Owned>(
  pool: port Pool<Job, Output>,
  worker: Worker,
  config: Config,
  work: concurrent fn(Worker, Ticket<Job>) -> Output,
) {
  loop {
    run_jobs(pool, worker, config, work)
    if tasks.is_canceled() or not clean_up_one(pool) { break }
  }

  // A cancel may not have reached the pool yet, and it rejects every job that hasn't started.
  if tasks.is_canceled() { wake(pool.cancel()) }
  while clean_up_one(pool) {}
}

// Returns false if there was no job to drop. A cleanup's panic is only logged.
fn clean_up_one<Job: Owned, Output: Owned>(pool: port Pool<Job, Output>) -> Bool {
  tasks.isolated(() => pool.take_discard() is not none) catch _ { true }
}

// The cleaner is one more worker, which is given no jobs. A pool that has no thread to spare uses
// the lane's last, since that holds up the least.
internal fn Pool.cleaner(self) -> Worker { min(@state.config.total_workers(), max_workers - 1) }

internal fn Pool.take_discard(edit self) -> Job? uses tasks {
  // A caller that has been stopped won't come back for its job.
  if @refused.first_where(left => left.0.has_ended())?.0 is some(caller) {
    return @take_refused(caller)
  }

  @state.take_discard()
}
