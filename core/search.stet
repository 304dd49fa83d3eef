// Finds a shard for a new customer, by backtracking. Each worker that's chosen rules out the others
// of every shard that has now reached the overlap limit, so a choice seldom has to be undone.
//
// This only proposes a shard. `Shards.assign` decides whether it's allowed.

import random
import ./shards { Customer, Refusal, Shards }
import ./worker_set { Worker, WorkerSet }

// The workers that could still join those chosen so far. None is among the first `passed` in rank.
type Choice { candidates: WorkerSet, passed: Size }

// Returns the first candidate in this order.
inline fn Choice.best(edit self, order: [u8]) -> Worker {
  claim order.any(worker => worker == result)

  loop {
    worker = order.get(@passed) else panic("the search only asks while there's a candidate")
    if @candidates.has(worker) { return worker }
    @passed += 1
  }
}

pub fn find_shard(taken: Shards, customer: Customer) -> WorkerSet fails Refusal {
  order = ranked(taken, customer)
  var chosen = List<Worker>(), earlier = List<Choice>(), tries = 0
  var choice = Choice { candidates: usable(taken), passed: 0 }
  loop {
    if choice.candidates.count() < taken.config.shard_size - chosen.size {
      choice = earlier.pop() else fail :no_shard_left
      _ = chosen.pop()
      continue
    }

    if tries == taken.config.search_limit { fail :search_limit_reached }
    tries += 1
    worker = choice.best(order)
    choice.candidates.remove(worker)
    chosen.push(worker)
    if chosen.size == taken.config.shard_size { return WorkerSet.from_list(chosen) }
    earlier.push(choice)
    choice.candidates.remove_all(ruled_out(taken, chosen))
  }
}

// Puts the workers with the fewest customers first, and breaks ties at random.
fn ranked(taken: Shards, customer: Customer) -> List<u8> {
  claim result.all(worker => worker < taken.config.workers)

  var workers = List.filled_by(taken.config.workers, number => u8(number))
  var rng = random.stream(taken.config.seed, customer)
  rng.shuffle(edit workers)

  // It's a counting sort, since the workers usually have nearly the same number of customers.
  fewest = taken.crowding.min() else never
  most = taken.crowding.max() else never
  spec levels = workers.map(worker => taken.crowding[worker] - fewest)
  var ends = List.filled(most - fewest + 1, u8(0)), order = copy workers
  for done, worker in workers {
    invariant every level, end in ends { end == levels[..done].count(each => each == level) }

    ends[taken.crowding[worker] - fewest] += 1
  }

  for next in 1..ends.size {
    invariant every level, end in ends {
      end
        == if level < next {
          levels.count(each => each <= level)
        } else {
          levels.count(each => each == level)
        }
    }

    ends[next] += ends[next - 1]
  }

  for done, worker in workers {
    invariant every level, end in ends {
      levels[done..].count(each => each == level) <= end <= order.size
    }

    invariant order.all(each => each < taken.config.workers)

    edit end = ends[taken.crowding[worker] - fewest]
    end -= 1
    order[end] = worker
  }

  order
}

// With a limit of 0, every shard has reached it before anything is chosen.
fn usable(taken: Shards) -> WorkerSet {
  var workers = WorkerSet.below(taken.config.workers)
  if taken.config.max_overlap > 0 { return workers }
  for worker, customers in taken.crowding {
    if customers > 0 { workers.remove(worker) }
  }

  workers
}

// Returns the workers of every shard that the last chosen worker has brought to the overlap limit.
fn ruled_out(taken: Shards, chosen: [Worker]) -> WorkerSet {
  proved require chosen.size > 0 and chosen.all(worker => worker < taken.config.workers)

  limit = taken.config.max_overlap
  last = chosen[chosen.size - 1]
  if limit <= 1 { return taken.neighbors[last] }
  var workers = WorkerSet()
  if chosen.size < limit { return workers }
  for seat in taken.sharing(chosen, limit, including: last) {
    for worker in taken.workers_at(seat) { workers.add(worker) }
  }

  workers
}
