import ./config { Config }

// Adds customers until one is refused, and returns the reason too.
fn filled(config: Config) -> (Shards, Refusal) {
  var taken = Shards(config)
  loop {
    customer = taken.size()
    shard = find_shard(taken, customer) catch refusal { return (taken, refusal) }
    taken.assign(customer, shard)
  }
}

test "it says that no shard is left only when every one would be refused" {
  workers = each(1..=8)
  shard_size = each(1..=workers)
  (full, refusal) = filled(Config { workers, shard_size, max_overlap: each(0..shard_size) })
  expect refusal == :no_shard_left

  var taken = copy full
  for bits in 0..1 << workers {
    members = List.filled_by(workers, n => Worker(n)).filter(n => (bits >> n) & 1 == 1)
    expect taken.assign(-1, WorkerSet.from_list(members)) fails :wrong_size | :overlaps(_)
  }
}

test "a search that gives up says so" {
  expect filled(Config { workers: 16, search_limit: 4 }).1 == :search_limit_reached
}

test "a thousand customers are spread evenly over the workers" {
  var taken = Shards(Config {})
  for customer in 0..1000 { taken.assign(customer, find_shard(taken, customer)) }
  expect taken.crowding.all(customers => 62 <= customers <= 63)
}

test "the seed decides the shard" {
  customer = each(Int.min_value(), -1, 0, Int.max_value())
  first = find_shard(Shards(Config { seed: 1 }), customer)
  expect find_shard(Shards(Config { seed: 1 }), customer) == first
  expect find_shard(Shards(Config { seed: 2 }), customer) != first
}
