const small = Config { workers: 7, shard_size: 3, max_overlap: 1 }

fn Shards.give(edit self, customer: Customer, workers: [Worker]) {
  @assign(customer, WorkerSet.from_list(workers))
}

test "a shard at the overlap limit is accepted, and one past it is refused" {
  var shards = Shards(small)
  shards.give(10, [0, 1, 2])
  shards.give(20, [2, 3, 4])
  expect shards.give(30, [3, 4, 5]) fails :overlaps(20)
  expect shards.give(30, [2, 1, 0]) fails :overlaps(10)
  expect shards.give(30, [0, 3, 6]) succeeds
}

test "a malformed or second shard is refused" {
  var shards = Shards(small)
  expect shards.give(1, []) fails :wrong_size
  expect shards.give(1, [0, 1, 1]) fails :wrong_size
  expect shards.give(1, [0, 1, 2, 3]) fails :wrong_size
  expect shards.give(1, [0, 1, 7]) fails :no_such_worker(7)
  shards.give(1, [0, 1, 2])
  expect shards.give(1, [3, 4, 5]) fails :already_assigned
}

test "a removed customer's shard is free, and the others keep theirs" {
  var shards = Shards(small)
  named: List<List<Worker>> = [[0, 1, 2], [2, 3, 4], [0, 3, 5]]
  for customer, workers in named { shards.give(customer, workers) }
  gone = each(0..3)
  shards.remove(gone)
  for customer, workers in named {
    if customer == gone {
      expect shards.get(customer) is none and shards.give(9, workers) succeeds
    } else {
      expect shards.get(customer) == workers and shards.give(8, workers) fails :overlaps(_)
    }
  }
}

test "a refusal names the earliest customer that overlaps, whatever its seat" {
  var shards = Shards(small)
  shards.give(10, [0, 5, 6])
  shards.give(20, [0, 1, 2])
  shards.give(30, [2, 3, 4])
  shards.remove(10)
  expect shards.give(40, [1, 2, 3]) fails :overlaps(20)
}
