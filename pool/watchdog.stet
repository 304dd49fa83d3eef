// The watchdog ticks the Scheduler, which reports the jobs that have overrun. It also wakes any
// worker that has waited too long in line.

part of shardpool

internal data Look { sleepers: List<tasks.Notify>, has_line: Bool, is_drained: Bool }

fn run_watchdog<Job: Owned, Output: Owned>(pool: port Pool<Job, Output>, config: Config) {
  keep_watch(pool, config)
  if tasks.is_canceled() {
    // The cancel may be for these threads alone, and a job that ignores it has to be reported.
    wake(pool.cancel())
    as_cleanup(() => keep_watch(pool, config))
  }
}

fn keep_watch<Job: Owned, Output: Owned>(pool: port Pool<Job, Output>, config: Config) {
  signal = pool.watchdog_signal()
  interval = config.check_interval

  // It can't know who has the lock while it sleeps, so a sleep mustn't use up a job's time.
  longest_sleep = max(patience, config.time_limit / 4)
  var next_tick = Clock.monotonic() + interval
  while not tasks.is_canceled() {
    now = Clock.monotonic()
    if now >= next_tick {
      pool.tick(now)
      next_tick = now + interval
    }

    look = pool.look(Clock.monotonic())
    wake(look.sleepers)
    if look.is_drained { return }
    next_look = if look.has_line { patience } else { longest_sleep }
    _ = signal.wait(min(next_look, next_tick - now))
  }
}

internal fn Pool.watchdog_signal(self) -> tasks.Notify { @signals.watchdog }

// The `look` that follows this wakes whoever it has given something to do. Both are told when the
// watchdog asked for the lock.
internal fn Pool.tick(edit self, asked: MonotonicTime) uses Clock.monotonic, tasks {
  now = Clock.monotonic()
  @lock_waits.add_watchdog_wait(now - asked)
  var spared = List<Worker>()
  for worker in 0..@state.config.total_workers() {
    excess = now - (@state.running_since(worker) else continue) - @state.config.time_limit
    if excess > 0s and @lock_waits.may_explain(worker, excess) { spared.push(worker) }
  }

  @slow_call((edit state) => state.tick(now, spared))
}

internal fn Pool.look(edit self, asked: MonotonicTime) -> Look uses Clock.monotonic {
  @lock_waits.add_watchdog_wait(Clock.monotonic() - asked)
  @relay.look()
  @is_watched = true
  var sleepers = @sleepers()

  // The reader's wake may have been put off, or lost.
  if @state.has_outcomes() {
    @is_reader_due = true
    sleepers.push_unique(@signals.reader)
  }

  @is_watched = @relay.has_line()
  Look { sleepers, has_line: @is_watched, is_drained: @state.is_drained() }
}

// Returns the watchdog's signal if there's a line that it doesn't know of.
fn Pool.call_watchdog(edit self) -> tasks.Notify? {
  if @is_watched or not @relay.has_line() { return none }
  @is_watched = true
  @signals.watchdog
}

// Makes a call whose time grows with the number of customers or jobs, and keeps count of that time.
inline fn Pool.slow_call<Job: Owned, Output: Owned, R: Owned, E>(
  edit self,
  call: fn(edit Scheduler<Job, Ending<Output>>) -> R fails E,
) -> R fails E {
  began = Clock.monotonic()
  answer = call(edit @state) catch failure {
    @lock_waits.add_slow_call(Clock.monotonic() - began)
    fail failure
  }

  @lock_waits.add_slow_call(Clock.monotonic() - began)
  answer
}
