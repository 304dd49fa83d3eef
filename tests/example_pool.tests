// The small Pools that the simulations start from.

import shardpool { Config, Pool }

// Customers 0 and 1 share worker 0.
pub fn neighbors<Job: Owned>() -> Pool<Job, ()> {
  var pool = Pool<Job, ()>.new(Config { workers: 3, shard_size: 2, max_overlap: 1 })
  for customer in 0..2 { pool.assign(customer, [0, customer + 1]) }
  pool
}
