// How a Pool accepts or refuses the job that `submit` gives it.

part of shardpool

// It names the caller if that has to clean up the job itself.
internal data Refused { reason: Rejection, left_for: tasks.UnitId? }

// Returns the job's id, and whom to wake for it: its worker, the watchdog or nobody.
internal fn Pool.accept(edit self, customer: Customer, take job: Job) -> (JobId, tasks.Notify?)
    fails Refused uses Clock.monotonic, tasks {
  id = @state.submit_by(customer, job, () => Clock.monotonic()) catch reason {
    fail @refuse(reason)
  }

  @relay.join(@state.next_to_wake() else return (id, none))
  (id, if @relay.next() is some(worker) { @signals.workers[worker] } else { @call_watchdog() })
}

// Leaves a refused job to the cleaner, which the watchdog's next look wakes. Its caller has to
// clean it up if the cleaner may have gone, or is so far behind that a flood could fill memory.
fn Pool.refuse(edit self, reason: Rejection) -> Refused {
  if reason is not :closed and @state.discard_count() <= @state.config.queue_capacity {
    return Refused { reason, left_for: none }
  }

  caller = tasks.current_unit()
  @refused.push((caller, @state.take_discard() else panic("a refused job is discarded")))
  Refused { reason, left_for: caller }
}

internal fn Pool.take_refused(edit self, caller: tasks.UnitId) -> Job? {
  (_, job) = @refused.swap_remove(try @refused.find_where(left => left.0 == caller))
  job
}
