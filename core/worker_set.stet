// Workers' numbers, and a set of them that has a bit for each, and so needs no allocation.

// A worker's number fits in a byte, which is how shards and routes store it.
pub const worker_bits = 8
pub const worker_range = 1 << worker_bits

// Workers are numbered from 0.
pub type Worker = Int where 0 <= it < worker_range

const word_count = worker_range / 64

pub type WorkerSet { words: [u64; word_count] = [0; word_count] }

pub fn WorkerSet.new() -> WorkerSet {
  claim every worker: Worker { not result.has(worker) }

  WorkerSet {}
}

pub fn WorkerSet.from_list(workers: [Worker]) -> WorkerSet {
  claim every worker: Worker { result.has(worker) == workers.has(worker) }

  var set = WorkerSet()
  for worker in workers { set.add(worker) }
  set
}

// Returns the workers from 0 up to, but not including, `end`.
pub fn WorkerSet.below(end: Worker) -> WorkerSet {
  var set = WorkerSet()
  set.words[..end / 64].fill(~u64(0))
  set.words[end / 64] = bit(end) - 1
  set
}

pub fn WorkerSet.has(self, worker: Worker) -> Bool {
  claim result == has_bit(@words[worker / 64], worker % 64)

  @words[worker / 64] & bit(worker) != 0
}

pub fn WorkerSet.add(edit self, worker: Worker) {
  claim every other: Worker { @has(other) == (other == worker or (old self).has(other)) }

  @words[worker / 64] |= bit(worker)
}

// This takes no branch, for a condition that's hard to predict.
pub fn WorkerSet.add_if(edit self, condition: Bool, worker: Worker) {
  @words[worker / 64] |= u64(condition) << (worker % 64)
}

pub fn WorkerSet.remove(edit self, worker: Worker) { @words[worker / 64] &= ~bit(worker) }

pub fn WorkerSet.add_all(edit self, other: WorkerSet) {
  for i in 0..word_count { @words[i] |= other.words[i] }
}

pub fn WorkerSet.remove_all(edit self, other: WorkerSet) {
  for i in 0..word_count { @words[i] &= ~other.words[i] }
}

pub fn WorkerSet.count(self) -> Int { @words.sum(word => word.count_ones()) }

// Removes and returns the worker with the lowest number.
pub fn WorkerSet.pop(edit self) -> Worker? {
  claim every other: Worker { (old self).has(other) == (@has(other) or result == other) }
  claim every other: Worker {
    if @has(other) { result is some(lowest) and lowest < other }
  }

  for i, edit word in @words {
    if word == 0 { continue }
    worker = i * 64 + word.trailing_zeros()
    word &= word - 1
    return worker
  }

  none
}

// Returns the workers in rising order.
pub fn WorkerSet.list(self) -> List<Worker> {
  claim is_rising(result)
  claim every worker: Worker { result.has(worker) == @has(worker) }

  var workers = List<Worker>(), rest = copy self
  loop {
    invariant every worker: Worker { @has(worker) == (workers.has(worker) or rest.has(worker)) }
    invariant every worker: Worker {
      if rest.has(worker) { workers.all(taken => taken < worker) }
    }

    workers.push(rest.pop() else break)
  }

  workers
}

fn bit(worker: Worker) -> u64 { u64(1) << (worker % 64) }

pub spec fn is_rising(workers: [Int]) -> Bool {
  every j in 0..workers.size {
    every i in 0..j { workers[i] < workers[j] }
  }
}
