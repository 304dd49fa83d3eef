// A busy day at an advertising network, which is the load that the package is tuned for.
//
//     day scheduler WORKERS JOBS    plays it on a simulated clock, and prints a digest of its answers
//     day pool WORKERS JOBS         plays it on real threads

import cores
import random
import shardpool { Config, Customer, Ending, Outcome, Pool, Scheduler, Ticket, Worker }
import tasks

const customers = 8000
const busy_customers = 300
const submitters = 4
const largest_burst = 3000

// A submitter waits before its next burst while the pool has more jobs than this.
const backlog = 10_000

// The customers take turns at being bad, starting with the last.
const bad_at_once = 3
const hanging_job = "endless.gif"

// The times are short, so that a few seconds hold tens of quarantines.
fn settings(workers: Int) -> Config {
  Config { workers, time_limit: 100ms, stop_after: 20ms, check_interval: 5ms, trial_interval: 10ms }
}

fn account_numbers() -> List<Customer> {
  var rng = random.new(1), numbers = Set<Customer>()
  while numbers.size < customers { numbers.add(rng.below(10_000_000_000)) }
  numbers.keys()
}

fn next_job(edit rng: random.Rng, accounts: [Customer]) -> (Customer, Text) {
  among = if rng.below(10) == 0 { customers } else { busy_customers }
  (accounts[rng.below(among)], "ad-{rng.below(100_000)}.png")
}

fn preview(upload: Str) -> Text { "preview of {upload}" }

type Tally { completed: Int = 0, bytes: Int = 0, rejected: Int = 0, stuck: Int = 0 }

fn Tally.text(self) -> Text {
  "{@completed} completed with {@bytes} bytes, {@rejected} rejected, {@stuck} stuck"
}

// The day through the scheduler alone. Each round stands for a millisecond.
unique type Day {
  pool: Scheduler<Text, Text>,
  accounts: List<Customer>,
  now: MonotonicTime = MonotonicTime.distant_past(),
  hanging: List<(Worker, MonotonicTime)> = [],
  bad: List<Bad> = [],
  released: Int = 0,
  tally: Tally = Tally {},
  digest: Int = 0,
}

data Bad { customer: Customer, was_quarantined: Bool = false }

fn Day.note(edit self, answer: Int) { @digest = @digest *% 1_000_003 +% answer }

fn Day.submit(edit self, customer: Customer, take job: Text) {
  _ = @pool.submit(customer, job, @now) catch _ { @tally.rejected += 1 }
}

fn Day.run_worker(edit self, worker: Worker) {
  while @pool.start(worker, @now) is some(ticket) {
    if ticket.job == hanging_job {
      @hanging.push((worker, @now + @pool.config.time_limit + @pool.config.stop_after))
    } else {
      @pool.finish(worker, preview(ticket.job), @now)
    }
  }
}

fn Day.run_workers(edit self) {
  while @hanging.first() is some((worker, stop)) and stop <= @now {
    @hanging.remove(0)
    @pool.finish(worker, "", @now)
    @run_worker(worker)
  }

  while @pool.next_to_wake() is some(worker) { @run_worker(worker) }
  while @pool.next_outcome() is some(outcome) {
    @note(outcome.id)
    match outcome.fate {
      :completed(output) => {
        @tally.completed += 1
        @tally.bytes += output.size
      }
      :rejected(_) => @tally.rejected += 1
      :stuck(_) => @tally.stuck += 1
    }
  }
}

// Each bad customer hangs two jobs, and sends good ones from quarantine until it's released.
fn Day.misbehave(edit self) {
  for bad in take replace(edit @bad, []) {
    is_quarantined = @pool.is_quarantined(bad.customer)
    if is_quarantined { @submit(bad.customer, "mended.gif") }
    if bad.was_quarantined and not is_quarantined {
      @released += 1
    } else {
      @bad.push(Bad { customer: bad.customer, was_quarantined: is_quarantined })
    }
  }

  while @bad.size < bad_at_once {
    customer = @accounts[customers - 1 - (@released + @bad.size) % customers]
    for _ in 0..2 { @submit(customer, hanging_job) }
    @bad.push(Bad { customer })
  }
}

fn Day.read_reports(edit self) {
  for culprit in @pool.culprits() {
    report = @pool.report(culprit) else panic("a culprit has a report")
    for row in report.affected { @note(row.customer +% row.workers_left +% row.jobs_delayed) }
  }
}

fn play_scheduler(workers: Int, jobs: Int) {
  var day = Day { pool: Scheduler<Text, Text>.new(settings(workers)), accounts: account_numbers() }
  for customer in copy day.accounts { day.pool.add_customer(customer) }

  var rng = random.new(2), sent = 0, round = 0
  while sent < jobs {
    for _ in 0..submitters {
      for _ in 0..rng.between(1, largest_burst) {
        (customer, job) = next_job(edit rng, day.accounts)
        day.submit(customer, job)
        sent += 1
      }
    }

    day.run_workers()
    day.now += 1ms
    round += 1
    if round % 5 == 0 {
      day.pool.tick(day.now)
      day.misbehave()
    }

    if round % 250 == 0 { day.read_reports() }
  }

  Console.print("{day.tally.text()}, {day.released} released, digest {day.digest}")
}

// The day through a pool's threads.
locked port Previews = Pool<Text, Text>
locked port Progress = Shift { go_home, is_over, add_release, releases }
shared port Results = Tally { add, text }

type Shift { gone_home: Int = 0, released: Int = 0 }

fn Shift.go_home(edit self) { @gone_home += 1 }

fn Shift.is_over(self) -> Bool { @gone_home == submitters }

fn Shift.add_release(edit self) { @released += 1 }

fn Shift.releases(self) -> Int { @released }

fn Tally.add(edit self, outcome: Outcome<Ending<Text>>) {
  match outcome.fate {
    :completed(:returned(output)) => {
      @completed += 1
      @bytes += output.size
    }
    :completed(:stopped(_)) | :rejected(_) => @rejected += 1
    :stuck(_) => @stuck += 1
  }
}

fn render(_worker: Worker, ticket: Ticket<Text>) -> Text {
  if ticket.job == hanging_job { _ = tasks.sleep(forever) }
  preview(ticket.job)
}

// Backs off for a moment if the pool has no room.
fn submit(customer: Customer, take job: Text) {
  _ = shardpool.submit(Previews, customer, job) catch reason {
    if reason is :queues_full | :outcomes_unread { _ = tasks.sleep(1ms) }
  }
}

fn submit_bursts(submitter: Int, accounts: [Customer], jobs: Int) {
  var rng = random.stream(2, submitter), sent = 0
  while sent < jobs {
    burst = min(rng.between(1, largest_burst), jobs - sent)
    for _ in 0..burst {
      (customer, job) = next_job(edit rng, accounts)
      submit(customer, job)
    }

    sent += burst
    _ = tasks.sleep(0s)
    while Previews.unsettled() > backlog and tasks.sleep(500us) is :woke {}
  }

  Progress.go_home()
}

fn pause(time: Duration) -> Bool { tasks.sleep(time) is :woke and not Progress.is_over() }

fn misbehave(turn: Int, accounts: [Customer]) {
  for number in turn..customers by bad_at_once {
    customer = accounts[customers - 1 - number]
    for _ in 0..2 { submit(customer, hanging_job) }
    while not Previews.is_quarantined(customer) {
      if not pause(5ms) { return }
    }

    while Previews.is_quarantined(customer) {
      submit(customer, "mended.gif")
      if not pause(5ms) { return }
    }

    Progress.add_release()
  }
}

fn read_reports() {
  while pause(250ms) {
    for culprit in Previews.culprits() {
      if Previews.report(culprit) is none { panic("a culprit has a report") }
    }
  }
}

// A program can have 256 threads. If the pool leaves none for the submitters, they share four of
// its least busy: the first two, and the last two, which are the lane's.
fn start_threads(count: Int, accounts: [Customer], jobs: Int) {
  total = min(count + submitters, 256)
  hosts = if total == count + submitters {
    [count, count + 1, count + 2, count + 3]
  } else {
    [0, 1, 254, 255]
  }

  cores.each(total, thread => {
    _ = tasks.all(
      () => if thread < count { shardpool.serve(Previews, thread, render) },
      () => if hosts.find(thread) is some(n) { submit_bursts(n, accounts, jobs / submitters) },
    )
  })
}

fn play_pool(workers: Int, jobs: Int) {
  accounts = account_numbers()
  with Previews = Pool<Text, Text>.new(settings(workers)), Progress = Shift {}, Results = Tally {} {
    for customer in accounts { Previews.add_customer(customer) }
    shardpool.run(
      Previews,
      threads: count => start_threads(count, accounts, jobs),
      on_outcome: outcome => Results.add(outcome),
      body: () => {
        _ = tasks.cancel_when(
          () => tasks.each_index(bad_at_once, turn => misbehave(turn, accounts)),
          read_reports,
        )
      },
    )

    Console.print("{Results.text()}, {Progress.releases()} released")
  }
}

fn main() -> u8 {
  match Env.args() {
    [way, workers, jobs] if workers.to_int() is some(size) and jobs.to_int() is some(count) => {
      if way == "pool" { play_pool(size, count) } else { play_scheduler(size, count) }
      0
    }
    else => {
      Log.line("usage: day scheduler|pool WORKERS JOBS")
      2
    }
  }
}
