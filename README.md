# shardpool

A worker pool, as a Stet package, in which one customer's hanging jobs leave everyone else a way through.

Each customer gets a *shard*: a few workers, of which no other customer shares more than a limit. A job is queued on the least busy of them. One that overruns its time limit is reported as stuck, and the jobs behind it move to their customers' other workers. A customer that keeps overrunning is quarantined. Its jobs are then held, and one is tried now and then on a separate lane of workers, until enough pass in a row.

## Using it

Run `stet add DIR ads/shardpool`, where DIR is this folder, and write `may use Clock, tasks` below its entry in your package.stet.

```stet
import ads/shardpool { Config, Pool, Ticket, Worker }
import cores

locked port Previews = Pool<Text, Text>  // The types of a job and of its output.

fn render(_worker: Worker, ticket: Ticket<Text>) -> Text { "preview of {ticket.job}" }

fn main() {
  with Previews = Pool<Text, Text>.new(Config { time_limit: 2s }) {
    Previews.add_customer(42)
    shardpool.run(
      Previews,
      threads: count => cores.each(count, thread => shardpool.serve(Previews, thread, render)),
      on_outcome: outcome => match outcome.fate {
        :completed(:returned(preview)) => Console.print(preview)
        :completed(:stopped(reason)) => Log.line("job {outcome.id} ended early: {reason}")
        :rejected(reason) => Log.line("job {outcome.id} never ran: {reason}")
        :stuck(worker) => Log.line("job {outcome.id} is stuck on worker {worker}")
      },
      body: () => { _ = shardpool.submit(Previews, 42, "banner.png") },
    )
  }
}
```

`submit` never waits, and any thread may call it. It either fails with a `Rejection`, or returns an id that gets exactly one outcome. When `body` returns, `run` finishes the queued jobs. If `body` fails, the whole pool is canceled, so a long-running one should catch rejections, as the demo does.

| Call | What it does |
|-|-|
| `add_customer(customer)` | Chooses a shard, or fails if it finds none within the overlap limit |
| `assign(customer, workers)` | Gives it the shard that you name, such as one saved from `shard(customer)` |
| `is_quarantined(customer)`, `culprits()` | Say who's in quarantine, and who has ever overrun |
| `report(culprit)` | Lists the other customers that it affected, with their workers hit and left, and their jobs delayed and rejected |

[core/config.stet](core/config.stet) has the settings. The defaults, which are 64 workers in shards of 4 that share at most 2, have room for about 8,700 customers. With an overlap of 1, 252 workers have room for about 4,700. Time limits go by the clock, so leave slack for a busy machine.

To bring your own workers, such as processes, use [`shardpool.Scheduler`](core/scheduler.stet). It makes the same decisions, and has no threads, locks or clock.

The demo takes one bad customer among 5,000 through quarantine and out again:

    stet build demo/main.stet -o tmp/demo && tmp/demo

## Speed

[bench/day.stet](bench/day.stet) plays a busy day: 8,000 customers, millions of very short jobs in bursts from four threads, and a few culprits at a time. [bench/main.stet](bench/main.stet) times the parts.

    stet build bench/day.stet -o tmp/day && time tmp/day pool 64 3000000
    stet build bench/main.stet -o tmp/bench && tmp/bench

| On four cores | 64 workers | 252 workers |
|-|-:|-:|
| The day, with 3 million jobs through a Pool | 1.9 s, 19 MB | 2.3 s, 56 MB |
| The day, with 30 million through a Scheduler | 2.2 s, 5 MB | 2.3 s, 5 MB |
| Choosing a worker and queuing a job, in a Scheduler | 15 ns | 16 ns |
| An empty job, in one thread's stream through a Pool | 0.35 µs | 0.45 µs |
| Adding a customer | 3 µs | 3 µs |
| Making a report | 0.25 ms | 0.1 ms |

A Pool has one lock, which is what limits it with tiny jobs. So while jobs are tiny it keeps only a few workers awake, and the rest wait in line, which adds up to a few milliseconds to a job's time in its queue ([core/relay.stet](core/relay.stet)). When the shards have nearly run out, `add_customer` can hold the lock for about 10 ms, unless you lower `search_limit`.

## What's proved

For calls that don't panic:
- An assignment that's refused changes nothing. One that's accepted is for a new customer, and names the full number of workers. Counting them is only tested.
- A customer enters quarantine only at a moment when a job that's recorded as its own has run past the time limit. Making that record, and counting its earlier overruns, are only tested.

## What's only tested

- No two customers share more workers than the overlap limit. Each keeps the shard that it was given, whoever is added later. Shards and refusals are compared with those of a plain search and a plain check.
- Outside quarantine, a job runs only on its customer's workers, and goes to the least busy. Each job has exactly one outcome. A suspect holds at most one lane worker. Random histories check these, and compare the scheduler and its reports with a plain model.
- That a culprit does get quarantined, and is released after its trials, is tested in the same way.
- The Pool is tested in simulations that reorder and cancel its tasks, and on up to 256 real threads with jobs that spin and panic.

Some indexes and sums are checked at run time.
