// Cancels a pool while a job computes without waiting, which a simulation can't do. The job has to
// get one outcome, even if it ends after the 5 s for which `run` can still wait.

import cores
import shardpool { Config, Ending, Fate, Pool, Ticket, Worker }
import tasks

const cancel_time = 100ms
const job_time = 8s

type Work = compute | compute_in_cleanup
type Cancel = body_fails | deadline
data GaveUp {}

// What the caller saw of a run, and how long its outcomes took to come.
data Seen { fates: List<Fate<Ending<Int>>> = [], time: Duration = 0s, has_failed: Bool = false }

locked port Jobs = Pool<Work, Int>
locked port Progress = Record { begin, has_begun, add, seen }

type Record { is_begun: Bool = false, so_far: Seen = Seen {} }

fn Record.begin(edit self) { @is_begun = true }

fn Record.has_begun(self) -> Bool { @is_begun }

fn Record.add(edit self, fate: Fate<Ending<Int>>, time: Duration) {
  @so_far.fates.push(fate)
  @so_far.time = time
}

fn Record.seen(self) -> Seen { @so_far }

fn compute() -> Int {
  Progress.begin()
  began = Clock.monotonic()
  while Clock.monotonic() - began < job_time {}
  7
}

fn perform(_worker: Worker, ticket: Ticket<Work>) -> Int {
  match ticket.job {
    :compute => compute()
    :compute_in_cleanup => as_cleanup(compute)
  }
}

fn run_one_job(work: Work, cancel: Cancel) -> Seen {
  began = Clock.monotonic()
  with Jobs = Pool<Work, Int>.new(Config { workers: 4, time_limit: 30s }) {
    Jobs.add_customer(0)
    _ = shardpool.submit(Jobs, 0, work)
    tasks.limit_waits(
      if cancel is :deadline { cancel_time } else { forever },
      () => shardpool.run(
        Jobs,
        threads: count => cores.each(count, thread => shardpool.serve(Jobs, thread, perform)),
        on_outcome: outcome => Progress.add(outcome.fate, Clock.monotonic() - began),
        body: () => {
          if cancel is :body_fails and tasks.sleep(cancel_time) is :woke { fail GaveUp {} }
          _ = tasks.sleep(1h)
        },
      ),
    ) catch GaveUp {} {
      return Seen { ..Progress.seen(), has_failed: true }
    }
  }

  Progress.seen()
}

// On a busy machine the cancel can come before the job has begun, and then it's tried again.
fn cancel_a_running_job(work: Work, cancel: Cancel) -> Seen {
  for _ in 0..100 {
    with Progress = Record {} {
      seen = run_one_job(work, cancel)
      if seen.has_failed != (cancel is :body_fails) { panic("run didn't end as its body did") }
      if Progress.has_begun() { return seen }
    }
  }

  panic("the job never began")
}

fn main() {
  finished = cancel_a_running_job(:compute, :body_fails)
  if finished.fates != [:completed(:returned(7))] or finished.time < job_time {
    panic("a job that outlasted the body's failure didn't have its output as its one outcome")
  }

  late = cancel_a_running_job(:compute_in_cleanup, :deadline)
  if late.fates != [:completed(:stopped(:canceled))] or late.time < job_time {
    panic("a cleanup that outlasted the deadline didn't have the cancel as its one outcome")
  }

  // This takes about 205 ms on a quiet machine.
  stopped = cancel_a_running_job(:compute, :deadline)
  if stopped.fates != [:completed(:stopped(:canceled))] or stopped.time >= job_time / 2 {
    panic("a job that computed past the deadline wasn't stopped")
  }
}
