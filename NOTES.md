# Notes

## Rules that must always hold
1. Outside quarantine, my jobs run only on my own workers. In it, I start nothing on anyone's workers, and hold at most one of the lane's.
2. No other customer shares more of my workers than the overlap limit, even while either of us is leaving. So one other customer's hanging jobs never take all of my workers.
3. Only my own overruns can put me in quarantine. My worker's wait for the pool's lock isn't one, and nor is what an earlier customer did under my number.
4. Each of my jobs is completed, rejected or reported as stuck, exactly once, however I leave or am released, and however long after a cancel it ends.
5. Outside quarantine, my job is accepted whenever the pool is open, I'm not leaving, neither limit on unread outcomes is reached, and one of my workers has room.
6. Another customer's unread outcomes never count toward my limit, and with the default settings they can't fill the pool's.
7. My shard never changes until I've gone. I lose it only after I've been retired or evicted, and only once no worker has a job of mine. Whoever gets my number next is never blamed for what I did.
8. Releasing me never changes another customer's quarantine, overruns or passes.
9. Each of my accepted jobs has been cleaned up when `run` returns. Another customer's cleanup never ends the pool or changes my job's output, and one that hangs in a job is reported like any other hang, and blamed only on its own customer.

## Other rules

### Jobs
- **Refusals.** A new job is refused with `closed` first, then with `outcomes_unread`, and then with `leaving`, before any other reason. Those refusals are no overruns, and are in no report.
- **Order.** A tie for least busy goes to the lowest-numbered worker. A job that's moved goes to the back of its new queue, and is rejected if all of its customer's workers are stalled or full. A customer's jobs may finish in any order.
- **Overruns.** A job that takes exactly its time limit hasn't overrun. One that takes longer is stuck even if it then finishes, and its output is dropped. One that panics or is canceled within the limit is completed, with the reason in place of an output.
- **Unread outcomes.** They're delivered in order, and count toward both limits whatever their fates. Accepted jobs still get theirs, which can take a customer past its limit. A Pool takes all that are waiting at once, and they count as read from then.
- **Cleanups.** A job's cleanups, both its value's and its locals', count as its time, and their panic is its panic, so its output is dropped. If the job is rejected or refused, its cleanup is no overrun, may come after its outcome, and has its panic only logged, even inside `submit`. The cleaner takes the newest first, and starts with `run`. A Scheduler drops such a job in the call, unless it has `keeps_discards`. Stet runs a cleanup that panics a second time.

### Customers
- **Shards.** The overlap limit has to be less than the shard size. `overlaps` names the customer that has been here longest, if there are several.
- **Quarantine.** It takes a customer's queued jobs with it, and rejects the newest if they don't all fit. Its running jobs don't count as trials. The suspect that has been due for longest is tried first, and a failed trial starts its count again.
- **Release.** However a suspect gets out, its passes and strikes are forgotten, but it's still a culprit, and still leaving if it was. Its own workers get any trial that hasn't started and then its held jobs, oldest first, and any that finds no room is rejected. If `release` finds its trial started, it's out when that worker comes back, however the trial went, and overruns until then count only in its report. For a customer that isn't a suspect, `release` changes nothing.
- **Leaving.** `retire` and `evict` reject jobs with `leaving`, in order of id, and that's in no report. After `retire`, a trial that the lane has been given still runs, and any job that would be held later is rejected too, with `closed` if the pool is. Repeating either call changes nothing, and `evict` may follow `retire`. Adding the customer again fails with `already_assigned` until it's gone. It's then in nobody's report, but its unread outcomes are still delivered, and count against its number until they're read.
- **Strangers.** `retire`, `evict` and `release` fail only for a customer that has no shard, with `unknown_customer`. They work on a closed pool.
- **Reports.** A report covers a culprit's latest spell. An overrun starts a new one if the culprit is out of quarantine, is stalling nothing, and has had no other within `overrun_window`. A customer that's added later is in it only if it joined while the culprit was stalling one of its workers. A job that finds no room is put down to each customer that's stalling one of its workers, and a held job that expires only to those that are stalling the whole lane.
- **Memory.** It depends on the most customers that there have been at once, and what they needed is kept for use again.

### Threads and time
- **Spare numbers.** A worker that the pool hasn't got is idle and is given no job, and a thread that `run` didn't ask for has nothing to do.
- **Lock waits.** In a Pool, a job's time runs from when its worker takes it until it has returned and been cleaned up. Copying its own value and output may count. Blaming the wrong customer is worse than a late report, so a hang is reported later by however long the lock is known to have been held since it started. That's the time of `add_customer`, `assign`, `retire`, `evict`, `release`, `report`, `culprits`, closing and ticks, and any other time that the watchdog waited for it.
- **Tiny jobs.** Jobs of up to 20 µs run back to back, and can see the same `tasks.current_unit()`, but a panic or a stop ends only the job that it's in. While jobs average under about 0.1 ms, only some workers are awake, and the rest wait in line for up to a few milliseconds. A slow job holds up that line for about half a millisecond, and if all jobs turn slow, every worker is awake within about 5 ms. While there's a line, an outcome may wait about 0.25 ms for `on_outcome`.
- **Stopping a job.** A Pool stops a stuck job `stop_after` past its time limit, or up to a millisecond later. That interrupts its waits, and it has 100 ms more to return. One that's in a cleanup or a blocking system call can't be stopped, so its worker stays stalled, and `run` doesn't return, until that ends.
- **Closing.** It rejects the jobs that are held in quarantine. A pool can't be opened again.
- **Canceling.** A cancel of the pool's threads cancels the pool, even if `run` itself isn't canceled. `on_outcome` still gets every outcome, though its own waits may be canceled too. Outcomes come and overruns are reported for 5 s, which is all that a package may wait, and any later ones come when the last job ends. A job that just computes is stopped about 100 ms after a deadline on `run`, or at the end of a cleanup that it's in. After any other cancel, it goes on until it waits, returns or is stopped for being stuck.
