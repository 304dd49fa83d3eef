import ./config { Config }

// Adds customers until one is refused, and returns the reason too.
fn filled(config: Config) -> (Shards, Refusal) {
  var taken = Shards(config)
  loop {
    customer = taken.size()
    shard = find_shard(taken, customer) catch refusal { return (taken, refusal) }
    taken.assign(customer, shard)
  }
}

test "a search says that no shard is left only when every one would be refused" {
  workers = each(1..=8)
  shard_size = each(1..=workers)
  (full, refusal) = filled(Config { workers, shard_size, max_overlap: each(0..shard_size) })
  expect refusal == :no_shard_left

  var taken = copy full
  for bits in 0..1 << workers {
    members = List.filled_by(workers, n => Worker(n)).filter(n => (bits >> n) & 1 == 1)
    expect taken.assign(-1, WorkerSet.from_list(members)) fails :wrong_size | :overlaps(_)
  }
}

test "a search that gives up says so" {
  expect filled(Config { workers: 16, search_limit: 4 }).1 == :search_limit_reached
}

test "a thousand customers are spread evenly over the workers" {
  var taken = Shards(Config {})
  for customer in 0..1000 { taken.assign(customer, find_shard(taken, customer)) }
  expect taken.crowding.all(customers => 62 <= customers <= 63)
}

test "the seed decides the shard" {
  customer = each(Int.min_value(), -1, 0, Int.max_value())
  first = find_shard(Shards(Config { seed: 1 }), customer)
  expect find_shard(Shards(Config { seed: 1 }), customer) == first
  expect find_shard(Shards(Config { seed: 2 }), customer) != first
}

test "customers that were removed make no difference to the next one's shard" {
  config = Config { workers: 200, max_overlap: each(0..=2) }
  count = if config.max_overlap == 0 { 50 } else { 600 }
  var taken = Shards(config), fresh = Shards(config)
  for customer in 0..count { taken.assign(customer, find_shard(taken, customer)) }
  for customer in 0..count {
    if customer % 3 == 0 {
      taken.remove(customer)
    } else {
      fresh.assign(customer, WorkerSet.from_list(taken.get(customer) else panic("it's still here")))
    }
  }

  for customer in count..count + count / 5 {
    shard = find_shard(fresh, customer)
    expect find_shard(taken, customer) == shard
    taken.assign(customer, shard)
    fresh.assign(customer, shard)
  }
}
