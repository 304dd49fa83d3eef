# shardpool

A worker pool, as a Stet package, in which one customer's hanging jobs leave everyone else a way through.

Each customer gets a *shard*: a few workers, of which no other customer shares more than a limit. A job is queued on the least busy of them. One that overruns its time limit is reported as stuck, and the jobs behind it move to their customers' other workers. A customer that keeps overrunning is quarantined. Its jobs are then held, and one is tried now and then on a separate lane of workers, until enough pass in a row, or you release it.

## Using it

Run `stet add DIR ads/shardpool`, where DIR is this folder, and write `may use Clock, tasks` below its entry in your package.stet.

```stet
import ads/shardpool { Config, Pool, Ticket, Worker }
import cores

locked port Previews = Pool<Text, Text>  // The types of a job and of its output.

fn render(_worker: Worker, ticket: Ticket<Text>) -> Text { "preview of {ticket.job}" }

fn main() {
  with Previews = Pool<Text, Text>.new(Config { time_limit: 2s }) {
    Previews.add_customer(42)
    shardpool.run(
      Previews,
      threads: count => cores.each(count, thread => shardpool.serve(Previews, thread, render)),
      on_outcome: outcome => match outcome.fate {
        :completed(:returned(preview)) => Console.print(preview)
        :completed(:stopped(reason)) => Log.line("job {outcome.id} ended early: {reason}")
        :rejected(reason) => Log.line("job {outcome.id} never ran: {reason}")
        :stuck(worker) => Log.line("job {outcome.id} is stuck on worker {worker}")
      },
      body: () => { _ = shardpool.submit(Previews, 42, "banner.png") },
    )
  }
}
```

`submit` never waits for room, and any thread may call it, though not from an `atomic` block or a shared type's method. It either fails with a `Rejection`, or returns an id that gets exactly one outcome. When `body` returns, `run` finishes the queued jobs. If `body` fails, the whole pool is canceled, so a long-running one should catch rejections, as the demo does.

| Call | What it does |
|-|-|
| `add_customer(customer)` | Chooses a shard, or fails if it finds none within the overlap limit |
| `assign(customer, workers)` | Gives it the shard that you name, such as one saved from `shard(customer)` |
| `retire(customer)` | Has it leave once its queued and running jobs are done. Any that are held in quarantine are rejected |
| `evict(customer)` | Has it leave once its running jobs are done. All of its others are rejected |
| `is_leaving(customer)` | Says whether it's been retired or evicted, and hasn't gone yet |
| `release(customer)` | Lets a suspect out of quarantine with no more trials to pass, and gives its held jobs to its own workers |
| `is_quarantined(customer)`, `culprits()` | Say who's in quarantine, and which of the customers that are here have ever overrun |
| `report(culprit)` | Lists the other customers that it affected, with their workers hit and left, and their jobs delayed and rejected |

Neither `retire` nor `evict` waits. A leaving customer's new jobs are refused with `leaving`, and it keeps its shard until no worker has a job of its, even a stuck one. It's then *gone*, and both its place and its number are free for a new customer. **Take a culprit's report before it goes,** since the report goes with it, and that may be at once.

```stet
fn throw_out(customer: Int) {
  if Previews.report(customer) is some(report) { Console.print("{report}") }
  Previews.evict(customer)

  // This is only needed if you want its place, or its number, right away.
  while Previews.is_leaving(customer) and tasks.sleep(100ms) is :woke {}
}
```

Its unread outcomes are still delivered, so `on_outcome` may be given a customer that has no shard. Until they're read, they count against its number.

`release` doesn't wait either. The suspect's passes and the overruns that counted toward quarantine are forgotten, but it's still a culprit, and keeps its report. It's out at once, **unless a lane worker has started its trial.** It's then out when that worker comes back, however the trial went, so ask `is_quarantined` if you need to know. In a Pool, a hanging trial is stopped after `time_limit` and `stop_after`, which is 11 s by default. Held jobs that find no room are rejected, so a release while all of the suspect's workers are still stalled rejects them all.

[core/config.stet](core/config.stet) has the settings. The defaults, which are 64 workers in shards of 4 that share at most 2, have room for about 8,700 customers at a time. With an overlap of 1, 252 workers have room for about 4,700. Time limits go by the clock, so leave slack for a busy machine.

Two limits keep a slow `on_outcome` from filling memory. A customer's new jobs are refused with `outcomes_unread` while `outcomes_per_customer` of its own outcomes are unread, whatever their fates, and everyone's are while `outcome_capacity` are unread in all. Jobs that were already accepted still get their outcomes, which can take a customer past its limit. So to keep one customer from reaching the pool's, set

    outcome_capacity > outcomes_per_customer + shard_size * queue_capacity + hold_capacity

and add room for what everyone else sends while that many are read. By default that's 100,000 against 14,352. A Pool takes all of the waiting outcomes at once, and they count as read from then. It reads on `body`'s thread, so a `body` that submits thousands of jobs has to wait now and then.

Outcomes keep their order, so others' can still wait behind a flooder's share, and a heavy sender can reach its own limit that way. With about 10,000 read a second, a flood got 14% of a 6,000-a-second customer's jobs refused, and none of a 4,000-a-second one's. A lower `outcomes_per_customer` shortens the wait.

A job's cleanups are part of that job, however quick it is. They count as its time, and their panic is its panic. A job that's rejected or refused is dropped by the *cleaner*, which is one more of `run`'s threads. There a cleanup's panic is only logged, and its time is no overrun, and holds up no job or outcome. Every accepted job has been cleaned up when `run` returns. There are three limits:

- **The cleaner drops one job at a time, and can't be stopped.** A slow cleanup delays the others that are waiting for it, whoever's they are, and `run`'s return. Their memory is kept until then.
- **A pool of 254 workers, counting the lane's, has no thread to spare.** Its last lane worker cleans between trials, so a slow cleanup can delay any suspect's trial, and a slow trial delays the cleanups.
- **`submit` drops a refused job itself if the pool is closed, or `queue_capacity` jobs are waiting for the cleaner.** A panic there is only logged too, but a slow cleanup holds up the caller's thread. If that's `body`'s, it holds up `on_outcome` as well.

To bring your own workers, such as processes, use [`shardpool.Scheduler`](core/scheduler.stet). It makes the same decisions, and has no threads, locks or clock. It drops a job in the call that refuses or rejects it, unless you pass `keeps_discards` to `new`, and collect such jobs with `take_discard`.

The demo takes one bad customer among 5,000 through quarantine and out again:

    stet build demo/main.stet -o tmp/demo && tmp/demo

## Speed

[bench/day.stet](bench/day.stet) plays a busy day: 8,000 customers, millions of very short jobs in bursts from four threads, and a few culprits at a time. [bench/main.stet](bench/main.stet) times the parts.

    stet build bench/day.stet -o tmp/day && time tmp/day pool 64 3000000
    stet build bench/main.stet -o tmp/bench && tmp/bench

| On four cores | 64 workers | 252 workers |
|-|-:|-:|
| The day, with 3 million jobs through a Pool | 1.7 s, 24 MB | 2.2 s, 63 MB |
| The day, with 30 million through a Scheduler | 1.6 s, 5 MB | 1.6 s, 5 MB |
| Choosing a worker and queuing a job, in a Scheduler | 10 ns | 10 ns |
| An empty job, in one thread's stream through a Pool | 0.25 µs | 0.5 µs |
| Adding a customer | 1 µs | 1.5 µs |
| Making a report | 0.2 ms | 0.07 ms |

The day through a Pool varies a lot from run to run, so its times are the medians of 41.

A Pool has one lock, which is what limits it with tiny jobs. So while jobs are tiny it keeps only a few workers awake, and the rest wait in line, which adds up to a few milliseconds to a job's time in its queue ([core/relay.stet](core/relay.stet)). When the shards have nearly run out, `add_customer` can hold the lock for about 10 ms, unless you lower `search_limit`. Outcomes are counted by customer only once `outcomes_per_customer` are unread in all ([core/unread.stet](core/unread.stet)), and the `submit` that catches up takes about 12 ms for each million. Among 8,000 customers, `retire` and `evict` take a few microseconds, or about 40 if the queues are full, and `release` takes about 15 with 256 held jobs. A customer's going visits every culprit's report, which adds 0.1 ms if all 8,000 have one. Memory depends on the most customers that there have been at once.

A refused job costs about 0.5 µs. No cleanup runs under the lock, but jobs and outputs are copied under it, so a huge one holds up every customer. Submit a large upload's name or id, and have the job load it.

## What's proved

These rules are proved of the Scheduler, which makes all of a Pool's decisions, and of the tuned code that really runs. They hold after any calls that don't panic. A Pool's own threads and timing are only tested.

A *suspect* is a customer in quarantine, and a *strike* is an overrun that counts toward quarantine. A worker is *stalled* from when its job is reported as stuck until it comes back.

- **The overlap limit.** No two customers share more workers than the limit. Each has `shard_size` different workers, which don't change until it has gone. `assign` gives just the workers that you name, or refuses for a reason that's true. A refusal changes nothing.
- **Where jobs run.** Outside quarantine, a job starts only on one of its customer's workers. A suspect's jobs start only in the lane, where it has at most one worker. Only suspects have jobs in the lane, whether queued, running or stuck.
- **A way through.** Whatever one other customer submits, you have a worker on which none of its jobs is queued, running or stuck. A third customer may still fill or stall that worker. Moving your jobs out from behind a stuck one is only tested.
- **Dispatch.** Outside quarantine, a job is accepted just when the pool is open, its customer isn't leaving, neither limit on unread outcomes is reached and one of its workers has room. A worker has room if it isn't stalled and has fewer than `queue_capacity` jobs. The job goes to the least busy of those.
- **Unread outcomes.** An open pool refuses a new job with `outcomes_unread` just when at least `outcome_capacity` outcomes are unread in all, or at least `outcomes_per_customer` of its own customer's. That refusal gives no strike, and is in no report.
- **Quarantine.** A customer gets a strike, or enters quarantine, only at a moment when a job of its own has run past the time limit. That goes by the times that `start`, `finish` and `tick` are given. A tick stalls the worker of every such job, unless you tell it to spare that worker, and stalls no other. That it takes just `overruns_to_quarantine` overruns, and that those do quarantine it, is only tested.
- **Releasing by hand.** `release` fails just when the customer has no shard, and changes nothing unless it's a suspect. A suspect is out at once, with no strikes, unless a lane worker has started its trial and hasn't come back. The call changes no other customer's quarantine, strikes, passes or held jobs.
- **Leaving.** Only `retire` and `evict` make a customer leave, and neither changes another's shard. They fail just when the customer has no shard, and then change nothing. After `evict`, no worker has a job of its queued. A leaving customer loses its shard just when no worker has a job of its, queued, running or stuck. No other customer ever loses one.
- **A leaving customer's jobs.** A new job is refused with `leaving` just when its customer is leaving, the pool is open and neither limit on unread outcomes is reached. That refusal gives no strike, and is in no report.
- **A fresh start.** A new customer has no strikes, no report and no job on any worker, and isn't leaving or in quarantine, even if its number was used before. Any unread outcomes under that number do still count toward its limit.
- **Exactly one outcome.** An accepted job is always in just one state: queued, running, held, or given an outcome that names its own customer. So it never has two outcomes, however its customer leaves or is released, and each has one once `unsettled` is 0. No other id has any.

The claims are on the types in [core/shards.stet](core/shards.stet) and [core/scheduler.stet](core/scheduler.stet), and what follows from them is in [core/scheduler_rules.stet](core/scheduler_rules.stet). The rules on accepting and refusing a job are proved of `submit_by`, which `submit` and the Pool call. All are proved for the job types that this repository's programs use, and take the word of Stet's own libraries.

## What's only tested

- Which outcome a job gets, that it starts at most once, that it ends at all, and that it carries the value that was submitted. So are ties for least busy, moving jobs off a stalled worker, how many overruns quarantine a customer, holding, trials, release by trials and reports. Random histories check these, and compare the Scheduler with a plain model. They close and cancel, leave outcomes unread, add, retire, evict and release customers midway, use their numbers again, and use shards of up to 6 among 252 workers.
- That one customer can't reach `outcome_capacity` if it's set as above, and that no accepted job is rejected for unread outcomes. Random floods and the histories check these, and [test/flood.stet](test/flood.stet) floods a default Pool for 15 s.
- Which jobs `retire` and `evict` reject, and in what order, that others' keep their places, and that a customer that's gone is in nobody else's report. The histories check these too.
- That a suspect that's released during its trial is out when that worker comes back, where a released suspect's jobs go and in what order, that its passes are forgotten, and that `release` changes no report's count of overruns. The histories check these as well.
- That `add_customer` finds a shard when there is one, even one that has just been freed, and spreads customers evenly. It's compared with a plain search. In a crowded pool with more workers or larger shards than the default, it can give up with `search_limit_reached` though a shard is free.
- That memory doesn't grow as customers come and go. [test/turnover.stet](test/turnover.stet) replaces a million, and [slow/every_place.sh](slow/every_place.sh) each customer of a full pool in turn.
- All that the Pool adds: giving each job to the right thread, passing each outcome to `on_outcome` once, and the times that it gives the Scheduler. It's tested in simulations that reorder and cancel its tasks, or just its threads, and on up to 256 real threads with jobs that spin, panic and outlast a cancel, and with customers that leave or are released.
- All that's said above of cleanups. Simulations draw jobs whose work and cleanups are slow, hang or panic, and histories in which they're rejected and refused. [test/job_cleanups.stet](test/job_cleanups.stet) and [test/rejected_cleanups.stet](test/rejected_cleanups.stet) time such jobs on real threads. The Scheduler's histories check that `take_discard` returns just the jobs that were refused or rejected.
- That a Pool doesn't charge a job for its worker's wait for the lock, or for freeing another job's value. It's tested for each slow call, with drawn waits and jobs, and on real threads with the lock held for seconds.

That last rule has two gaps. After a job of 20 µs or less, the watchdog can't tell a waiting worker from a hanging job, so it leaves out the time that slow calls held the lock, and its own waits for it ([core/lock_waits.stet](core/lock_waits.stet)). Such a job would still be charged if the watchdog got the lock again and again for a whole `time_limit`, which by default is 100 times, and the worker never did. And a job that calls the pool itself is charged for that call's wait.

## What's checked at run time

A panic under a Pool's lock ends the program. [test/no_panics.stet](test/no_panics.stet) has it proved that no index, sum or conversion in the package can fail, apart from these checks.

| The check | Who could fail it |
|-|-|
| `Scheduler.finish` is for a worker that has a job | A caller of the Scheduler. A Pool's own calls are only tested |
| `Scheduler.trade_outcomes` is given an empty queue, and `Config.total_workers` fits in an Int | A caller of those two |
| A job that's settled was unsettled | A bug here |
| A report names only customers that have shards | A bug here |
| The search for a shard has a candidate when it takes one | A bug here |
| A turn returns its last job's ending | A bug here |
| A Pool's Scheduler has kept the job that it has just refused | A bug here |
| Ten counts, such as job ids and overruns, don't overflow | Nobody, short of 2^56 calls |

Loops aren't proved to end, and nothing guards against running out of memory.
