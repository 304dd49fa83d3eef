# Notes

## Rules that must always hold
1. Unless I'm in quarantine, my jobs run only on my own workers.
2. No other customer shares more of my workers than the overlap limit, even while either of us is leaving.
3. Only my own overruns can put me in quarantine, and my worker's wait for the pool's lock isn't one.
4. Each of my jobs is completed, rejected or reported as stuck, exactly once, however I leave or am released, and however long after a cancel it ends.
5. One other customer's hanging jobs never take all of my workers.
6. A customer in quarantine starts nothing on anyone's workers, and holds at most one of the lane's.
7. Another customer's unread outcomes never count toward my limit, and with the default settings they can't fill the pool's.
8. Outside quarantine, my job is accepted whenever the pool is open, I'm not leaving, neither limit on unread outcomes is reached, and one of my workers has room.
9. My shard never changes until I've gone. I lose it only after I've been retired or evicted, and only once no worker has a job of mine.
10. A new customer is never blamed or quarantined for what an earlier one did under its number.
11. Releasing me never changes another customer's quarantine, overruns or passes.
12. Another customer's cleanup never ends the pool, or changes the output of my job.
13. A job that hangs in a cleanup is reported like any other hang, and only its own customer is blamed.
14. Each of my accepted jobs has been cleaned up when `run` returns.

## Other rules
- Where SPEC.md gives no number, as for how many overruns make a culprit, it's a setting.
- `retire` and `evict` never wait, work on a closed pool, and fail with `unknown_customer` if the customer has no shard. Repeating one changes nothing, and `evict` may follow `retire`.
- After `retire`, queued jobs still run and move off stalled workers, and a trial that a lane worker has been given still runs. Held jobs are rejected with `leaving`, and so is any that would be held later, unless the pool is closed.
- `evict` rejects every job that hasn't started with `leaving`, and others' jobs keep their workers and their order. The jobs that either call rejects come in order of id. No `leaving` is an overrun, or is in a report.
- A leaving customer's running jobs carry on, and their overruns count as usual. Adding it again fails with `already_assigned`.
- A leaving customer is gone as soon as no job of its is queued or running, and it's stalling no worker, the lane's included. It then has no shard, quarantine, overruns or report, and is in nobody else's report. Its unread outcomes are still delivered, and count against its number until they're read.
- Memory depends on the customers that are here, and not on how many have ever been. What the most at once needed is kept for use again.
- `overlaps` names the customer that has been here longest, if there are several.
- The quarantine lane runs only trials, and a suspect's other jobs wait. Running them all would stall the lane at once, and no other suspect could clear its name.
- `release` lets a suspect out with no more trials to pass. It never waits, works on a closed pool, and fails with `unknown_customer` if the customer has no shard. It changes nothing for a customer that isn't in quarantine, not even its overruns.
- However a suspect is released, its held jobs go to its own workers, oldest first, and any that finds no room is rejected. Its passes are forgotten, and so are the overruns that counted toward quarantine. It's still a culprit, with its report, and still leaving if it was.
- `release` takes back a trial that hasn't started, which then goes ahead of the held jobs. If that's rejected, and was a leaving customer's last job, the customer is gone.
- If its trial has started, `release` succeeds, and the suspect is out as soon as that worker comes back, even if the trial overran. Until then it's in quarantine as before: its jobs are held and may expire, and its overruns count only in its report. That keeps rule 1, so one whose trial can never be stopped can't be let out.
- The overlap limit has to be less than the shard size. A pool has at most 254 workers, counting the lane's, since a program can have 256 threads.
- A worker that the pool hasn't got is idle and is given no job, and a thread that `run` didn't ask for has nothing to do. Calling `Scheduler.finish` for an idle worker panics.
- A new job is refused with `closed` before either limit on unread outcomes is looked at, then with `outcomes_unread`, and then with `leaving`, before any other reason. Those refusals are no overruns, and are in no report.
- A tie for least busy goes to the lowest-numbered worker. A stalled worker gets no jobs until it comes back.
- A job that takes exactly its time limit hasn't overrun. One that takes longer is stuck even if it then finishes, and its output is dropped.
- In a Pool, a job's time runs from when its worker takes it until it has returned and been cleaned up, and leaves out the worker's waits for the pool's lock. Copying its own value and output may count. A job that hangs is reported later by however long the lock is known to have been held since it started. That's the time of `add_customer`, `assign`, `retire`, `evict`, `release`, `report`, `culprits`, closing and ticks, and any other time that the watchdog waited for it.
- A hang may be reported late while the Pool's lock is hogged, since blaming the wrong customer is worse. With `add_customer` failing in a tight loop, it isn't reported until it's stopped.
- A job's own calls to the pool count as its time, with their waits for the lock. So a job that submits others can be blamed while someone else hogs the lock.
- A job that panics or is canceled within its time limit counts as completed, with the reason in place of an output. That isn't an overrun.
- A job that's moved goes to the back of its new queue. It's rejected if all of its customer's workers are stalled or full. A customer's jobs may finish in any order.
- Quarantine takes a customer's queued jobs with it, and rejects the newest if they don't all fit. Its running jobs carry on, and don't count as trials.
- A trial is the suspect's oldest held job, and the suspect that has been due for longest goes first. A failed trial starts its count again.
- While a Pool's jobs average under about 0.1 ms, only some workers are awake at once, and the rest take turns in order. A slow job holds up that line for about half a millisecond, and if all jobs turn slow, every worker is awake within about 5 ms. While there's a line, an outcome may wait about 0.25 ms for `on_outcome`.
- A job's cleanups, both its value's and its locals', are part of that job, however quick it is. They count as its time, and their panic is its panic, so its output is dropped. Stet runs a cleanup that panics a second time.
- A job that's accepted and never runs keeps its `rejected` outcome, which may come before its cleanup has run. That cleanup is no overrun, and its panic is only logged. Such jobs are cleaned up newest first, and any that are rejected before `run` wait for it.
- A job that `submit` refuses is cleaned up in the same way, unless the pool is closed or `queue_capacity` jobs are already waiting for that. It's then cleaned up in the call, whose caller is held up, but doesn't share its panic.
- Jobs of up to 20 µs run back to back in one unit of work, so they can see the same `tasks.current_unit()`. A panic or a stop still ends only the job that it's in.
- A Pool stops a stuck job `stop_after` past its time limit, or up to a millisecond later. That interrupts its waits, and it has 100 ms more to return. One that's in a cleanup or a blocking system call can't be stopped, so its worker stays stalled, and `run` doesn't return, until that ends.
- Closing a pool rejects the jobs that are held in quarantine. A pool can't be opened again.
- A cancel of the pool's threads cancels the pool, even if `run` itself isn't canceled.
- After a cancel, `on_outcome` still gets every outcome, but its own waits may be canceled too. For 5 s, which is all that a package may wait, outcomes come and overruns are reported as usual. Any later ones come when the last job ends.
- A job that just computes is stopped about 100 ms after a deadline on `run` passes. In a cleanup it runs to the cleanup's end, and is then stopped. After any other cancel, as when `body` fails, it goes on until it waits, returns or is stopped for being stuck.
- A report covers a culprit's latest spell. An overrun starts a new one if the culprit is out of quarantine, is stalling nothing, and has had no other within `overrun_window`.
- A customer that's added later, even under a number that was used before, is in a report only if it joined while the culprit was stalling one of its workers.
- A report puts a job that found no room down to each customer that's stalling one of its workers. A held job that expires is put down to others only if they're stalling the whole lane.
