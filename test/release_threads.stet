// Releases a suspect by hand, on real threads, an hour before its first trial would be due.

import cores
import shardpool { Config, Ending, Outcome, Pool, Ticket, Worker }
import tasks

const suspect = 0
const slow_jobs = 2
const held_jobs = 100

// A job is how long it takes.
locked port Jobs = Pool<Duration, ()>
locked port Seen = Ledger { start, end, settle, counts }

data Counts { started: Int = 0, ended: Int = 0, completed: Int = 0 }

type Ledger { so_far: Counts = Counts {}, settled: Set<Int> = Set() }

fn Ledger.start(edit self) { @so_far.started += 1 }

fn Ledger.end(edit self) { @so_far.ended += 1 }

fn Ledger.settle(edit self, outcome: Outcome<Ending<()>>) {
  if not @settled.add(outcome.id) { panic("a job had two outcomes") }
  match outcome.fate {
    :stuck(_) if outcome.id < slow_jobs => {}
    :completed(:returned(_)) if outcome.id >= slow_jobs => @so_far.completed += 1
    else => panic("a job had the wrong outcome")
  }
}

fn Ledger.counts(self) -> Counts { @so_far }

fn perform(_worker: Worker, ticket: Ticket<Duration>) {
  Seen.start()
  _ = tasks.sleep(ticket.job)
  Seen.end()
}

fn play() {
  for _ in 0..slow_jobs { _ = shardpool.submit(Jobs, suspect, 400ms) }
  while (Seen.counts().ended < slow_jobs or Jobs.unsettled() > 0) and tasks.sleep(10ms) is :woke {}
  if not Jobs.is_quarantined(suspect) { panic("two overruns didn't quarantine it") }

  for _ in 0..held_jobs { _ = shardpool.submit(Jobs, suspect, 1ms) }
  _ = tasks.sleep(100ms)
  if Seen.counts().started > slow_jobs { panic("a held job started") }

  deadline = Clock.monotonic() + 2s
  Jobs.release(suspect)
  while Seen.counts().completed < held_jobs and tasks.sleep(10ms) is :woke {
    if Clock.monotonic() > deadline { panic("the held jobs weren't completed within 2s") }
  }

  if Jobs.is_quarantined(suspect) { panic("it's still in quarantine") }
}

fn main() {
  config = Config { time_limit: 200ms, trial_interval: 1h }
  with Jobs = Pool<Duration, ()>.new(config), Seen = Ledger {} {
    Jobs.add_customer(suspect)
    shardpool.run(
      Jobs,
      threads: count => cores.each(count, thread => shardpool.serve(Jobs, thread, perform)),
      on_outcome: outcome => Seen.settle(outcome),
      body: play,
    )
  }
}
