# shardpool

shardpool is a worker pool for Stet programs that run jobs for many customers. When one customer's jobs hang, everyone else still has a way through.

## How it works

Each customer gets a *shard*, which is a few of the pool's workers. No two shards overlap by more than a limit, so one customer can never take all of another's workers. A job is queued on the least busy worker in its customer's shard.

A job that runs past its time limit has *overrun*, and is reported as *stuck*. Its customer is then a *culprit*, and its worker is *stalled* until it comes back from that job. The jobs that were queued behind it move to their customers' other workers.

A culprit that keeps overrunning is put in *quarantine*, where it's called a *suspect*. Its jobs are held, and now and then the oldest is run as a *trial*, on a few separate workers called the *lane*. It's out when enough trials pass in a row, or when you release it.

By default there are 64 workers, in shards of 4 that share at most 2, which is room for about 8,700 customers. A job may take 1 s, and is stopped 10 s after that. Two overruns in a minute quarantine a customer. [core/config.stet](core/config.stet) explains each setting.

## Running jobs

In your project, run `stet add DIR ads/shardpool`, where DIR is this folder. Then write `may use Clock, tasks`, indented, below the new entry in your package.stet. Save this as src/main.stet, and `stet run src/main.stet` prints `preview of banner.png`.

```stet
import ads/shardpool { Config, Pool, Ticket, Worker }
import cores

locked port Previews = Pool<Text, Text>  // The types of a job and of its output.

fn render(_worker: Worker, ticket: Ticket<Text>) -> Text { "preview of {ticket.job}" }

fn main() {
  with Previews = Pool<Text, Text>.new(Config { time_limit: 2s }) {
    Previews.add_customer(42)
    shardpool.run(
      Previews,
      threads: count => cores.each(count, thread => shardpool.serve(Previews, thread, render)),
      on_outcome: outcome => match outcome.fate {
        :completed(:returned(preview)) => Console.print(preview)
        :completed(:stopped(reason)) => Log.line("job {outcome.id} ended early: {reason}")
        :rejected(reason) => Log.line("job {outcome.id} never ran: {reason}")
        :stuck(worker) => Log.line("job {outcome.id} is stuck on worker {worker}")
      },
      body: () => { _ = shardpool.submit(Previews, 42, "banner.png") },
    )
  }
}
```

`run` keeps the pool open while `body` runs, and then finishes the queued jobs. `submit` either *refuses* a job, by failing with a `Rejection`, or returns an id for which `on_outcome` gets exactly one outcome. It never waits for room. Any thread may call it, but not from an `atomic` block, a shared type's method or other code that mustn't wait.

If `body` fails, the whole pool is canceled, so a long-running one should catch refusals. It shares its thread with `on_outcome`, so it also has to wait now and then.

The demo takes one bad customer among 5,000 through quarantine and out again. Run it from this folder:

    stet build demo/main.stet -o tmp/demo && tmp/demo

To bring your own workers, such as processes, use [`shardpool.Scheduler`](core/scheduler.stet). It makes all of a Pool's decisions, and has no threads, locks or clock.

## Managing customers

None of these calls waits for a job.

| Call | What it does |
|-|-|
| `add_customer(customer)` | It chooses a shard, or fails if it finds none within the overlap limit. |
| `assign(customer, workers)` | It gives the shard that you name, such as one saved from `shard(customer)`. |
| `is_quarantined(customer)`, `culprits()` | They say who's in quarantine, and which of the customers that are here have ever overrun. |
| `report(culprit)` | It lists the other customers whose workers or jobs the culprit hit. |
| `release(customer)` | It lets a suspect out with no more trials, and gives its held jobs to its own workers. |
| `retire(customer)` | The customer leaves once its queued and running jobs are done. Any held ones are rejected. |
| `evict(customer)` | The customer leaves once its running jobs are done. All of its others are rejected. |
| `is_leaving(customer)` | It says whether a retired or evicted customer is still here. |

A leaving customer is *gone* once no worker has a job of its, and then its shard and its number are free. Its report goes with it, so take that first, as this program does.

```stet
import ads/shardpool { Config, Pool, Ticket, Worker }
import cores
import tasks

locked port Previews = Pool<Text, ()>

fn hang(_worker: Worker, _ticket: Ticket<Text>) { _ = tasks.sleep(forever) }

fn throw_out(customer: Int) {
  if Previews.report(customer) is some(report) { Console.print("{report}") }
  Previews.evict(customer)

  // This is only needed if you want its shard, or its number, right away.
  while Previews.is_leaving(customer) and tasks.sleep(100ms) is :woke {}
}

fn main() {
  with Previews = Pool<Text, ()>.new(Config { stop_after: 1s }) {
    Previews.assign(42, [0, 1, 2, 3])
    shardpool.run(
      Previews,
      threads: count => cores.each(count, thread => shardpool.serve(Previews, thread, hang)),
      on_outcome: _ => {},
      body: () => {
        _ = shardpool.submit(Previews, 42, "endless.gif")
        while Previews.culprits().is_empty() and tasks.sleep(100ms) is :woke {}
        throw_out(42)
      },
    )
  }
}
```

[NOTES.md](NOTES.md) has the finer rules.

## Limits

These times are for the default settings.

**Hangs and overruns**
- A job that's queued behind a hang waits out the time limit, even while its customer's other workers are idle.
- Time limits go by the clock, and shards divide the threads but not the cores. So one customer's spinning jobs can get others quarantined, unless you leave slack.
- A pause of the whole process makes the running jobs overrun, and can quarantine innocent customers.

**Quarantine**
- If a suspect's trial has started, `release` succeeds but takes effect only when that worker comes back, which can take 11 s.
- Releasing a suspect while all of its workers are still stalled rejects all of its held jobs.
- A dozen suspects whose trials hang can keep a mended one in quarantine for minutes.
- Two suspects whose trials can't be stopped close the lane. Until one ends, only `release` lets anyone else out.

**Cleanups.** A job that runs is cleaned up on its worker, as part of the job. One that's rejected or refused is dropped by the *cleaner*, which is one more of `run`'s threads.
- The cleaner drops one job at a time, and can't be stopped. A slow cleanup delays the others, keeps their memory, and delays `run`'s return.
- The largest pool, of 254 workers counting the lane's, has no thread to spare. Its last lane worker cleans between trials, so each can delay the other.
- `submit` drops a refused job itself if the pool is closed, or `queue_capacity` jobs are waiting for the cleaner. A slow cleanup then holds up the caller, and `on_outcome` too if the caller is `body`.

**Load**
- If `on_outcome` falls behind, jobs are refused once `outcomes_per_customer` of their customer's outcomes are unread, or `outcome_capacity` in all. One flooder can't reach the second limit, but ten can, and that shuts everyone out. Even one delays others' outcomes, and so can get a heavy sender refused.
- In a crowded pool with more workers or larger shards than the default, `add_customer` can give up with `search_limit_reached` though a shard is free.
- A Pool has one lock, and on a full pool `add_customer` can hold it for about 10 ms. Retrying that in a loop can hide a hang until the job is stopped.
- Jobs and outputs are copied under that lock, so a huge one holds up everyone. Submit a large upload's name, and have the job load it.
- A job isn't charged for its worker's wait for the lock, unless it calls the pool itself, or it's tiny and its worker keeps losing the lock for a whole time limit.

## Speed

[bench/day.stet](bench/day.stet) plays a busy day, with 8,000 customers, millions of very short jobs and a few culprits at a time. [bench/main.stet](bench/main.stet) times the parts.

    stet build bench/day.stet -o tmp/day && time tmp/day pool 64 3000000
    stet build bench/main.stet -o tmp/bench && tmp/bench

| On four cores | 64 workers | 252 workers |
|-|-:|-:|
| The day, with 3 million jobs through a Pool (it varies a lot) | 1.7 s, 24 MB | 2.2 s, 63 MB |
| The day, with 30 million through a Scheduler | 1.6 s, 5 MB | 1.6 s, 5 MB |
| Choosing a worker and queuing a job, in a Scheduler | 10 ns | 10 ns |
| An empty job through a Pool | 0.25 µs | 0.5 µs |
| Adding a customer | 1 µs | 1.5 µs |
| Making a report | 0.2 ms | 0.07 ms |

## What's proved

`stet prove` proves these rules of the Scheduler, after any calls that don't panic. A *strike* is an overrun that counts toward quarantine.

- No two customers share more workers than the overlap limit. `assign` gives just the workers that you name, or changes nothing and gives a true reason.
- Whatever one other customer submits, you have a worker on which none of its jobs is queued, running or stuck. A third customer may still fill or stall that worker.
- Outside quarantine, a job starts only on one of its customer's workers. A suspect's jobs start only in the lane, where it has at most one worker, and only suspects have jobs there.
- An accepted job never has two outcomes, and has one once `unsettled` is 0. That outcome names the job's own customer.
- A new job is refused just when the pool is closed, a limit on unread outcomes is reached, its customer is leaving, or it has no worker that's neither full nor stalled. Otherwise it goes to the least busy such worker. For a suspect, only the first three refusals are proved.
- A customer gets a strike, or enters quarantine, only when a job of its own has run past the time limit. A tick stalls the workers of just those jobs, apart from any that it's told to spare.
- `release` lets a suspect out at once, with no strikes, unless its trial has started and that worker isn't back. It changes no other customer's quarantine, strikes, passes or held jobs.
- A shard never changes until its customer has gone. That happens only after `retire` or `evict`, and as soon as no worker has a job of its. After `evict`, no worker has one queued.
- A new customer has no strikes, no report and no jobs, and isn't leaving or in quarantine, even if its number was used before.

The claims are in [core/shards.stet](core/shards.stet), [core/scheduler.stet](core/scheduler.stet) and [core/scheduler_rules.stet](core/scheduler_rules.stet). Those on refusing a job are proved of `submit_by`, which `submit` and the Pool call. All are proved for the job types that this repository uses, and take the word of Stet's own libraries.

[test/no_panics.stet](test/no_panics.stet) also has it proved that no index, sum or conversion in the package can fail, apart from a few checks at run time. You can fail those by calling `Scheduler.finish` for an idle worker, giving `trade_outcomes` a queue that isn't empty, or overflowing `Config.total_workers`. The rest catch a bug here, or a count that passes 2^56. A panic under a Pool's lock would end the program. Loops aren't proved to end, and nothing guards against running out of memory.

## What's only tested

`stet test --scripts` runs the tests.

- The Scheduler's other decisions are compared with a plain model in random histories. They include which outcome a job gets, moving jobs off a stalled worker, how many overruns quarantine a customer, holding, trials, reports, and what leaving or a release does with each job. The histories also check that a job starts at most once, carries the value that was submitted, and ends.
- `add_customer` is compared with a plain search, to check that it finds a free shard and spreads customers evenly.
- Everything that a Pool adds is only tested: its threads, timing, cancels, cleanups and waits for the lock, and passing each outcome to `on_outcome` once. Simulations reorder and cancel its tasks, and scripts run it on up to 256 real threads.
- Random floods check that one customer can't reach `outcome_capacity` if it's set as core/config.stet says, and a script checks that memory doesn't grow as a million customers come and go. [slow/every_place.sh](slow/every_place.sh), which you run by hand, replaces each customer of a full pool.
