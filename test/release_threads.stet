// Releases a suspect by hand, on real threads, an hour before its first trial would be due.

import cores
import shardpool { Config, Ending, Outcome, Pool, Ticket, Worker }
import tasks
import ./ledger { Ledger }

const suspect = 0
const slow_jobs = 2
const held_jobs = 100

// A job is how long it takes.
locked port Jobs = Pool<Duration, ()>
locked port Progress = Counts { start, end, so_far }
shared port Seen = Ledger<()>

data Counts { started: Int = 0, ended: Int = 0 }

fn Counts.start(edit self) { @started += 1 }

fn Counts.end(edit self) { @ended += 1 }

fn Counts.so_far(self) -> Counts { self }

fn check(outcome: Outcome<Ending<()>>) {
  Seen.add(outcome)
  match outcome.fate {
    :stuck(_) if outcome.id < slow_jobs => {}
    :completed(:returned(_)) if outcome.id >= slow_jobs => {}
    else => panic("a job had the wrong outcome")
  }
}

fn perform(_worker: Worker, ticket: Ticket<Duration>) {
  Progress.start()
  _ = tasks.sleep(ticket.job)
  Progress.end()
}

fn play() {
  for _ in 0..slow_jobs { _ = shardpool.submit(Jobs, suspect, 400ms) }
  while (Progress.so_far().ended < slow_jobs or Jobs.unsettled() > 0)
    and tasks.sleep(10ms) is :woke {}
  if not Jobs.is_quarantined(suspect) { panic("two overruns didn't quarantine it") }

  for _ in 0..held_jobs { _ = shardpool.submit(Jobs, suspect, 1ms) }
  _ = tasks.sleep(100ms)
  if Progress.so_far().started > slow_jobs { panic("a held job started") }

  deadline = Clock.monotonic() + 2s
  Jobs.release(suspect)
  while Seen.size() < slow_jobs + held_jobs and tasks.sleep(10ms) is :woke {
    if Clock.monotonic() > deadline { panic("the held jobs weren't completed within 2s") }
  }

  if Jobs.is_quarantined(suspect) { panic("it's still in quarantine") }
}

fn main() {
  config = Config { time_limit: 200ms, trial_interval: 1h }
  with Jobs = Pool<Duration, ()>.new(config), Progress = Counts {}, Seen = Ledger<()>.new() {
    Jobs.add_customer(suspect)
    shardpool.run(
      Jobs,
      threads: count => cores.each(count, thread => shardpool.serve(Jobs, thread, perform)),
      on_outcome: outcome => check(outcome),
      body: play,
    )
  }
}
