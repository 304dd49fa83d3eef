# Reviews

## 2027-01-08, after `release` was added

**No bug found.** I read all of the package, and called it from programs of my own, on four cores.

- Two 15 s storms on real threads, each with about 900,000 accepted jobs that return, wait, spin, hang or panic, while customers were added, retired, evicted, released and reported on. Each job had one outcome, none ran twice, and no output went to the wrong job.
- Jobs that overflow the stack, use up a 500 MB memory limit, read a silent pipe, or keep retrying after they're canceled. Other customers' jobs all completed.
- 400 swings between tiny and slow jobs, with a tick only once a second, to look for a lost wake. No job waited over 7 ms. A hang among 1.6 million tiny jobs was reported after 1.02 s.
- Releasing a suspect whose workers are all stalled, and one whose trial hangs.
- Optional and unique job types, jobs submitted before `run`, time settings of `forever`, and the least and greatest customer numbers.
- Adding customers to 24 shapes of pool, until the first refusal or 100,000, and replacing 5,000 customers of a full default pool under three seeds. README.md's example, its figures for how many customers fit, and the demo.

### For the owner to decide

README.md or NOTES.md names each of these gaps, so I haven't counted them as bugs. I saw each one, and each could hurt a user. The worst is first, and settings are the defaults unless they're given.

1. **One customer's spinning jobs can get others quarantined.** Four customers each sent a job every 2 s that computes for 0.62 s, and all were completed. When a fifth sent four jobs that spin forever, the same jobs overran, and all five customers were quarantined. Time limits go by the clock, and shards divide the threads but not the cores. Is "leave slack for a busy machine" enough, given "only a customer's own overruns can quarantine it"?
2. **`release` can succeed and leave the suspect in quarantine for 11 s.** I released one just after its trial began to hang, and sent a good job every 10 ms. It was out after 10.8 s, and 815 of its 1,071 jobs were refused meanwhile, which is the loss that the ticket set out to end. This is the open question in NOTES.md.
3. **A prompt `release` throws away the held jobs.** Four jobs hung at 0 s. At 1.5 s the customer sent three good ones, which were held, and I released it. All three were rejected with `shard_stalled`, and so was its next job. Its workers weren't back until 11 s. The ticket's case 2 asks for this, but a release a few seconds later would have lost nothing.
4. **Retrying `add_customer` on a full pool hides a hang.** With 8,744 customers, I retried one more with a pause of 1 ms between tries. A hanging job was reported after about 9 s in place of 1 s, and with no pause only when it was stopped, at 11 s. Until then its worker is still given jobs, and those behind it aren't moved.
5. **A dozen bad suspects keep a mended one in quarantine for minutes.** With 12 suspects whose trials always hang, a thirteenth that sent only good jobs was out after 125 s, in place of about 15 s, and held jobs expired meanwhile. Each hanging trial keeps one of the two lane workers for 11 s.
6. **With other shapes of pool, `add_customer` can miss a shard that's free.** With shards of 6, it refused customer number 1009 with `search_limit_reached`, and then accepted another number. With shards of 8, it missed a place that had just been freed in 3 tries of 20. The refusal does say that there may be a shard. It never happened with the defaults.

## 2027-01-08, a second look, where the first didn't go

**Four bugs found, all in a Pool, and all where a quick job (20 µs or less) meets a `cleanup`.** I read all of the package again, and called it from a project of my own, on real threads and four cores. These went well:

- 60,000 jobs with cleanups that return, wait, panic, hang, expire, or are refused or evicted, with and without a failing `body`. Each cleanup ran just once.
- A released program that imports the package, drives a Scheduler by hand, runs two Pools one after the other, and uses README.md's `throw_out`. After a SIGTERM under load, each job had an outcome, on one core too.
- Outputs of up to 400 MB or 8 million parts, under a 500 MB memory limit. Only the job that made one was ever stopped. One with 2 million parts held up others' calls for 86 ms.
- Jobs that call `cancel_siblings`, hang in `cores.compute`, or submit other jobs while `add_customer` is retried. Nobody else was harmed or blamed.
- A backend that hung every job of 500 customers for 30 s. Nobody was quarantined, and the pool recovered.

### Bugs

The worst is first. The settings are the defaults, and A is assigned workers 0 to 3, B has 0, 1, 4 and 5, and C has 10 to 13. In the first three, the job type is like the one in tests/own_time.tests:

```stet
unique type Upload { render: Duration, free: Free } cleanup release_upload(free)
```

A job sleeps for `render`, and a *quick* one returns at once. Its cleanup does nothing, panics or spins, as `free` says. A first sends 20 rounds of four harmless quick jobs, 5 ms apart, since a cold worker's job may not be quick.

1. **A panic in one job's cleanup ends the whole program.**
   - Input: A sends 40 quick jobs, a quick one whose cleanup panics, and 40 more. C then sends one of 20 ms.
   - Right answer: the pool carries on, and C's job is completed. NOTES.md says that "a panic or a stop still ends only the job that it's in", and that's what happens if the bad job renders for 1 ms.
   - Seen: the program exited with 101 in 5 runs of 5, and C's job had no outcome.
2. **It can instead throw away another customer's finished work.**
   - Input: every 10 ms, 100 times, A sends a quick job whose cleanup panics, and B then sends four harmless ones of 1 ms.
   - Right answer: all 400 of B's jobs are `completed(returned(…))`, by the same line of NOTES.md. They are if A's jobs render for 1 ms.
   - Seen: 89, 94 and 90 of B's jobs, in three runs, were `completed(stopped(panic))`, with no output. None of B's had panicked.
3. **A cleanup that hangs holds up other customers, and nobody is reported.**
   - Input: A sends four quick jobs whose cleanups spin for 30 s. After 50 ms, B sends eight of 1 ms.
   - Right answer: B's jobs move to workers 4 and 5, and A is a culprit, since SPEC.md has one customer's hangs leave others a way through. If A's jobs render for 1 ms, that happens after 1 s.
   - Seen: four of B's jobs waited the whole 30 s, though two of its workers were idle. No job was stuck, and `culprits()` stayed empty, so A could do it forever.
   - With the input of bug 1, but a cleanup that spins for 10 s, C's outcome came 10 s late in 3 runs of 3, though C shares no worker with A. `body` was held up too, and again there was no culprit. NOTES.md says where such a value may be dropped, but not that it can stop everyone's outcomes.
4. **A job that panics and then hangs in a cleanup isn't reported at its time limit, if it follows a quick job.** This one needs no cleanup on the job type.
   - Input: before `run`, A submits 40 quick jobs and then four bad ones. A bad one builds a local value whose cleanup is `tasks.sleep(forever)`, like a rollback on a dead connection, and then panics. At 100 ms, B sends eight jobs of 1 ms.
   - Right answer: the four are stuck after about 1 s, and B's jobs then move. That's what happens without the 40 quick jobs. NOTES.md lets a hang be reported late only by the time that the lock was held.
   - Seen: each was reported only when its cleanup ended, which was after 5, 10 or 15 s, in 3 runs of 3. Four of B's jobs waited behind them for 5 to 15 s. With a cleanup that waits 12 s inside `tasks.uncanceled`, it was 12 s, and `culprits()` was still empty at 4 s.

### For the owner to decide

README.md or NOTES.md names each of these gaps, so I haven't counted them as bugs. They're in addition to the six above.

1. **A pause of the whole process quarantines innocent customers.** Twenty customers each kept two 100 ms jobs running, and I suspended the process for 1.5 s, as a paused container would be. Then 37 jobs were stuck and lost their outputs, and 17 of the customers were quarantined. Time limits go by the clock, and no slack covers a long pause.
2. **A dozen flooders shut everyone out.** With about 10,000 outcomes read a second, one flooder got none of a light customer's jobs refused. Twelve got 2,412 of its 2,629 refused with `outcomes_unread`. The defaults protect against one flooder, and ten can reach `outcome_capacity`.
3. **Two suspects whose trials can't be stopped close the lane.** Their trials ignored the stop for 40 s. A third suspect that sent only good jobs was out after 56 s, in place of about 17 s, and 282 of its 540 jobs were refused. If those trials never ended, only `release` could let anyone out.
