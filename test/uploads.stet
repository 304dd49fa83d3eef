// What the scripts on cleanups share: a default pool on real threads, and jobs with bad cleanups.

import cores
import shardpool { Config, Customer, JobId, Pool, Ticket, Worker }
import tasks
import ./ledger { Ledger }

pub const a: Customer = 0
pub const b: Customer = 1
pub const c: Customer = 2

pub type Work = quick | sleeps(Duration) | panics_in_a_transaction
pub type Cleanup = harmless | panics | spins(Duration)

// Its part is cleaned up after it is.
pub unique type Upload { work: Work, free: Cleanup, part: Part } cleanup clean_up(free)
unique type Part { free: Cleanup } cleanup clean_up(free)

// It's like one whose rollback waits on a dead connection.
unique type Transaction {} cleanup tasks.sleep(forever)

fn clean_up(how: Cleanup) {
  match how {
    :harmless => {}
    :panics => panic("this cleanup is meant to panic")
    :spins(time) => {
      began = Clock.monotonic()
      while Clock.monotonic() - began < time {}
    }
  }
}

fn render(_worker: Worker, ticket: Ticket<Upload>) -> JobId {
  match ticket.job.work {
    :quick => {}
    :sleeps(time) => _ = tasks.sleep(time)
    :panics_in_a_transaction => {
      _transaction = Transaction {}
      panic("this job is meant to panic")
    }
  }

  ticket.id
}

pub locked port Jobs = Pool<Upload, JobId>
pub shared port Seen = Ledger<JobId>

// Something didn't happen in time, which may just mean that the machine is busy.
pub data Late { what: Text }

// Plays a case with a new pool, and again if it's late. A bug makes it late every time.
pub fn check(name: Str, case: fn() fails Late) {
  for _ in 0..5 {
    case() catch late {
      Log.line("{name}: too late: {late.what}")
      continue
    }

    return
  }

  panic("a case was late every time")
}

pub fn new_pool(config: Config = Config {}) -> Pool<Upload, JobId> {
  var pool = Pool<Upload, JobId>.new(config) catch _ { panic("the settings are good") }
  shards: [(Customer, [Worker; 4]); 3] = [
    (a, [0, 1, 2, 3]),
    (b, [0, 1, 4, 5]),
    (c, [10, 11, 12, 13]),
  ]
  for (customer, shard) in shards {
    pool.assign(customer, shard) catch _ { panic("the shards are within the overlap limit") }
  }

  pool
}

pub fn run<R: Owned>(body: concurrent fn() -> R) -> R {
  shardpool.run(
    Jobs,
    threads: count => cores.each(count, thread => shardpool.serve(Jobs, thread, render)),
    on_outcome: outcome => Seen.add(outcome),
    body: body,
  )
}

pub fn send(
  customer: Customer,
  count: Size,
  work: Work,
  free: Cleanup = :harmless,
  free_part: Cleanup = :harmless,
) -> List<JobId> {
  List.filled_by(count, _ => {
    shardpool.submit(Jobs, customer, Upload {
      work,
      free,
      part: Part { free: free_part },
    }) catch _ {
      panic("a job wasn't accepted")
    }
  })
}

pub fn have_refused(count: Size, free: Cleanup) {
  stranger = 3
  for _ in 0..count {
    upload = Upload { work: :quick, free, part: Part { free: :harmless } }
    _ = shardpool.submit(Jobs, stranger, upload) catch _ { continue }
    panic("a job wasn't refused")
  }
}

// A cold worker's job may not be quick.
pub fn warm_up() {
  var ids = List<JobId>()
  for _ in 0..20 {
    ids.append(send(a, 4, :quick))
    _ = tasks.sleep(5ms)
  }

  while ids.any(id => Seen.fate(id) is none) and tasks.sleep(1ms) is :woke {}
  expect_outputs(ids)
}

pub fn expect_outputs(ids: [JobId]) {
  for id in ids {
    if Seen.fate(id) != :completed(:returned(id)) { panic("a harmless job lost its output") }
  }
}

pub fn expect_stuck(ids: [JobId]) {
  if ids.any(id => Seen.fate(id) is not some(:stuck(_))) { panic("a hang wasn't reported") }
}

pub fn expect_by(time: MonotonicTime, ids: [JobId], what: Str) {
  if not ids.all(id => Seen.delivered_at(id) is some(delivered) and delivered <= time) {
    fail Late { what }
  }
}

pub fn expect_culprits(culprits: [Customer]) {
  if Jobs.culprits() != culprits { panic("the wrong customers were blamed") }
}
