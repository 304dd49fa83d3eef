// Decides when to wake a worker that has jobs.
//
// Waking a thread costs as much as many very short jobs do, and threads that run such jobs side by
// side only fight over the pool's lock. So while jobs are short, a few workers are awake, and the
// rest wait in line as their queues fill. The longer that jobs take, the more are awake, until
// nobody waits.

import ./worker_set { Worker, WorkerSet }

// While there's a line, the watchdog looks this often for workers that are holding it up.
pub const patience = 250us

// With two, one can work while the next is waking.
const fewest_awake = 2

// About how many jobs the pool's lock can serve in a microsecond.
const jobs_per_microsecond = 2

// About how many of the latest jobs are averaged.
const sample_size = 512

const slowest_sample = sample_size * patience.micros() * 1000

type SampleTime = Int where 0 <= it <= slowest_sample

pub type Relay {
  line: Deque<Worker> = Deque(),
  in_line: WorkerSet = WorkerSet(),

  // The workers that have a turn, and those that have shown signs of life since the last look.
  awake: WorkerSet = WorkerSet(),
  heard_from: WorkerSet = WorkerSet(),

  // The nanoseconds that the sample's jobs took in all. Jobs count as slow until they prove short.
  sample_time: SampleTime = slowest_sample,
}

pub fn Relay.new() -> Relay { Relay {} }

pub fn Relay.has_line(self) -> Bool { not @line.is_empty() }

pub fn Relay.is_in_line(self, worker: Worker) -> Bool { @in_line.has(worker) }

// Puts an idle worker that has jobs at the back of the line, unless it's in line already.
pub fn Relay.join(edit self, worker: Worker) {
  if @in_line.has(worker) { return }
  @awake.remove(worker)
  @in_line.add(worker)
  @line.push_back(worker)
}

// Returns the first worker in line, if it's time to wake it.
pub fn Relay.next(edit self) -> Worker? {
  if @awake.count() >= @most_awake() { return none }
  worker = try @line.pop_front()
  @in_line.remove(worker)
  @hear_from(worker)
  worker
}

pub fn Relay.hear_from(edit self, worker: Worker) {
  @awake.add(worker)
  @heard_from.add(worker)
}

pub fn Relay.end_turn(edit self, worker: Worker) { @awake.remove(worker) }

// A job holds up the line only until the watchdog notices, so a longer one counts for no more.
pub fn Relay.record_job(edit self, time: Duration) {
  @sample_time += time.clamp(0s, patience).micros() * 1000 - @sample_time / sample_size
}

// Gives up on the workers that have been silent since the last look. Each counts as a slow job too,
// so about two are woken in its place.
pub fn Relay.look(edit self) {
  var silent = copy @awake
  silent.remove_all(replace(edit @heard_from, WorkerSet()))
  @awake.remove_all(silent)
  for _ in 0..silent.count() { @record_job(patience) }
}

// Enough to keep the lock busy, given how long each is away from it for a job.
fn Relay.most_awake(self) -> Int {
  fewest_awake + @sample_time * jobs_per_microsecond / (sample_size * 1000)
}
