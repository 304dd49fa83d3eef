// What all of a Pool's threads share: what each one does, and how they're woken and told to end.

part of shardpool

// Thread 0 is the caller's own, and is left to the caller's tasks.
const watchdog_thread = 1
const first_worker_thread = 2

internal type Role = watchdog | worker(Worker) | cleaner | worker_and_cleaner(Worker)

// The cleaner's thread comes after the workers', if a program can have that many.
internal fn Pool.thread_count(self) -> Int {
  min(first_worker_thread + @state.config.total_workers() + 1, max_threads)
}

internal fn Pool.role(self, thread: Int) -> Role? {
  if thread == watchdog_thread { return :watchdog }
  if not first_worker_thread <= thread < @thread_count() { return none }
  worker = thread - first_worker_thread
  if worker >= @state.config.total_workers() { return :cleaner }
  if worker == @worker_that_cleans() { :worker_and_cleaner(worker) } else { :worker(worker) }
}

// What the threads and the reader wait on while they have nothing to do.
type Signals {
  workers: List<tasks.Notify>,
  watchdog: tasks.Notify,
  reader: tasks.Notify,
  cleaner: tasks.Notify,
} where workers.size == worker_range

fn Signals.new() -> Signals {
  Signals {
    workers: List.filled_by(worker_range, _ => tasks.Notify.new()),
    watchdog: tasks.Notify.new(),
    reader: tasks.Notify.new(),
    cleaner: tasks.Notify.new(),
  }
}

fn Signals.all(self) -> List<tasks.Notify> { @workers + [@cleaner, @reader, @watchdog] }

// A thread that was woken under the lock would spin on it, which halves the pool's throughput. So
// the pool's methods return whom to wake, apart from the rare `retire`, `evict` and `release`.
fn wake(sleepers: [tasks.Notify]) {
  for signal in sleepers { signal.wake_all() }
}

internal fn Pool.config(self) -> Config { @state.config }

internal fn Pool.close(edit self) -> List<tasks.Notify> uses Clock.monotonic {
  @slow_call((edit state) => state.close())
  @sleepers()
}

internal fn Pool.cancel(edit self) -> List<tasks.Notify> uses Clock.monotonic {
  @slow_call((edit state) => state.cancel())
  @sleepers()
}

// Returns whoever should be woken after a change.
fn Pool.sleepers(edit self) -> List<tasks.Notify> {
  if @state.is_drained() { return @signals.all() }
  var sleepers = List<tasks.Notify>()
  while @state.next_to_wake() is some(worker) { @relay.join(worker) }
  while @relay.next() is some(worker) { sleepers.push(@signals.workers[worker]) }
  if @has_cleanup_due() { sleepers.push(@cleaner_signal()) }
  if @call_reader() is some(signal) { sleepers.push(signal) }
  if @call_watchdog() is some(signal) { sleepers.push(signal) }
  sleepers
}
