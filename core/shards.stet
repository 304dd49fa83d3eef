// The record of which workers each customer has. A customer's set of workers is its shard.

import ./config { Config }
import ./worker_set { Worker, WorkerSet }

// The caller's own number for a customer.
pub type Customer = Int

// Why a customer wasn't given a shard.
pub type Refusal =
  | already_assigned
  | wrong_size
  | no_such_worker(Worker)
  | overlaps(Customer)
  | no_shard_left
  | search_limit_reached

pub Refusal is Shown {
  fn text(self) -> Text {
    match self {
      :already_assigned => "the customer already has a shard"
      :wrong_size => "a shard must have shard_size different workers"
      :no_such_worker(worker) => "worker {worker} isn't one that customers can be given"
      :overlaps(other) => "the shard shares more than max_overlap workers with customer {other}"
      :no_shard_left => "every possible shard shares more than max_overlap workers with another"
      :search_limit_reached => "no shard was found within search_limit, though there may be one"
    }
  }
}

pub type Shards {
  pub readonly config: Config,
  pub readonly by_customer: Map<Customer, WorkerSet> = Map(),

  // For each worker, the shards that it's in.
  pub readonly by_worker: List<List<WorkerSet>>,
}
  claim every _, shard in @by_customer { shard.count() == @config.shard_size }
  claim every one, shard in @by_customer {
    every other, theirs in @by_customer {
      one == other or shard.overlap(theirs) <= @config.max_overlap
    }
  }

pub fn Shards.new(config: Config) -> Shards {
  Shards { config, by_worker: List.filled(config.workers, List<WorkerSet>()) }
}

pub fn Shards.assign(edit self, customer: Customer, shard: WorkerSet) fails Refusal {
  claim if succeeds {
    @by_customer.get(customer) == shard and not (old @by_customer).has(customer)
  }

  claim if fails { identical(self, old self) }
  claim every other: Customer {
    other == customer or @by_customer.get(other) == (old @by_customer).get(other)
  }

  // An overlap is only given as the reason when there is one.
  claim if fails :overlaps(other) {
    @by_customer.get(other) is some(theirs) and shard.overlap(theirs) > @config.max_overlap
  }

  if @by_customer.has(customer) { fail :already_assigned }
  if shard.count() != @config.shard_size { fail :wrong_size }
  for worker in shard.list() {
    if worker >= @config.workers { fail :no_such_worker(worker) }
  }

  for other, theirs in @by_customer {
    if shard.overlap(theirs) > @config.max_overlap { fail :overlaps(other) }
  }

  @by_customer[customer] = shard
  for worker in shard.list() { @by_worker[worker].push(shard) }
}
