// Finds a shard for a new customer, by backtracking. Each worker that's chosen rules out the others
// of every shard that has now reached the overlap limit, so a choice seldom has to be undone.
//
// This only proposes a shard. `Shards.assign` decides whether it's allowed.

import random
import ./shards { Customer, Refusal, Shards }
import ./worker_set { Worker, WorkerSet }

// The workers that have been chosen so far, and those that could still join them, best last.
type Partial { chosen: WorkerSet, candidates: List<Worker> }

pub fn find_shard(taken: Shards, customer: Customer) -> WorkerSet fails Refusal {
  var stack: List<Partial> = [Partial { chosen: WorkerSet(), candidates: ranked(taken, customer) }]
  var tries = 0
  while edit stack.last() is some(partial) {
    missing = taken.config.shard_size - partial.chosen.count()
    if missing == 0 { return partial.chosen }
    if partial.candidates.size < missing {
      _ = stack.pop()
      continue
    }

    if tries == taken.config.search_limit { fail :search_limit_reached }
    tries += 1
    worker = partial.candidates.remove(partial.candidates.size - 1)
    larger = partial.including(worker, taken)
    stack.push(larger)
  }

  fail :no_shard_left
}

// Puts the workers with the fewest customers last, and breaks ties at random.
fn ranked(taken: Shards, customer: Customer) -> List<Worker> {
  var workers = List.filled_by(taken.config.workers, number => Worker(number))
  var rng = random.stream(taken.config.seed, customer)
  rng.shuffle(edit workers)
  workers.sort_by(worker => -taken.by_worker[worker].size)

  // With a limit of 0, every shard has reached it before anything is chosen.
  if taken.config.max_overlap == 0 { workers.retain(worker => taken.by_worker[worker].is_empty()) }
  workers
}

fn Partial.including(self, worker: Worker, taken: Shards) -> Partial {
  var chosen = @chosen, ruled_out = WorkerSet()
  chosen.add(worker)
  for shard in taken.by_worker[worker] {
    if shard.overlap(chosen) >= taken.config.max_overlap { ruled_out.add_all(shard) }
  }

  Partial { chosen, candidates: @candidates.filter(candidate => not ruled_out.has(candidate)) }
}
