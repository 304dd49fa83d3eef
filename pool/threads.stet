// What all of a Pool's threads share: how they're numbered, woken and told to end.

part of shardpool

// Thread 0 is the caller's own, and is left to the caller's tasks.
const watchdog_thread = 1
const first_worker_thread = 2

// What each of them waits on while it has nothing to do.
type Signals { workers: List<tasks.Notify>, watchdog: tasks.Notify, reader: tasks.Notify }
  where workers.size == 256

fn Signals.new() -> Signals {
  Signals {
    workers: List.filled_by(256, _ => tasks.Notify.new()),
    watchdog: tasks.Notify.new(),
    reader: tasks.Notify.new(),
  }
}

fn Signals.all(self) -> List<tasks.Notify> { @workers + [@reader, @watchdog] }

// A thread that was woken under the lock would spin on it, which halves the pool's throughput. So
// the pool's methods return whom to wake, apart from the rare `retire`, `evict` and `release`.
fn wake(sleepers: [tasks.Notify]) {
  for signal in sleepers { signal.wake_all() }
}

internal fn Pool.config(self) -> Config { @state.config }

internal fn Pool.close(edit self) -> List<tasks.Notify> uses Clock.monotonic {
  @slow_call((edit state) => state.close())
  @sleepers()
}

internal fn Pool.cancel(edit self) -> List<tasks.Notify> uses Clock.monotonic {
  @slow_call((edit state) => state.cancel())
  @sleepers()
}

// Returns whoever should be woken after a change.
fn Pool.sleepers(edit self) -> List<tasks.Notify> {
  if @state.is_drained() { return @signals.all() }
  var sleepers = List<tasks.Notify>()
  while @state.next_to_wake() is some(worker) { @relay.join(worker) }
  while @relay.next() is some(worker) { sleepers.push(@signals.workers[worker]) }
  if @state.discard_count() > 0 { sleepers.push(@signals.workers[@cleaner()]) }
  if @call_reader() is some(signal) { sleepers.push(signal) }
  if @call_watchdog() is some(signal) { sleepers.push(signal) }
  sleepers
}
