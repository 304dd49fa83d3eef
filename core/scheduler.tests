const ann = 1
const bob = 2
const cat = 3
const small = Config { workers: 6, shard_size: 2, max_overlap: 1, queue_capacity: 3 }

type Example = Scheduler<Text, Text>

// Ann and Bob share worker 1, and Cat shares nothing.
fn example(config: Config = small) -> Example {
  var pool = Example.new(config)
  pool.assign(ann, [0, 1])
  pool.assign(bob, [1, 2])
  pool.assign(cat, [3, 4])
  pool
}

fn fates(edit pool: Example) -> List<(JobId, Fate<Text>)> {
  var found = List<(JobId, Fate<Text>)>()
  while pool.next_outcome() is some(outcome) { found.push((outcome.id, outcome.fate)) }
  found
}

test "a customer is added once" {
  var pool = example()
  expect pool.shard(4) is none
  pool.add_customer(4)
  expect pool.shard(4) is some([_, 5])
  expect pool.add_customer(4) fails :already_assigned
}

test "a worker runs its jobs in order, one at a time" {
  var pool = example()
  for job in ["a", "b", "c"] { _ = pool.submit(ann, job) }
  expect pool.start(0) == Ticket<Text> { id: 0, customer: ann, job: "a" }
  expect pool.start(0) is none
  pool.finish(0, "A")
  expect pool.start(0)?.job == "c"
  expect fates(edit pool) == [(0, :completed("A"))] and pool.unsettled == 2
}

test "a job goes to the least busy member, counting running jobs and other customers'" {
  var pool = example()
  for job in ["a", "b"] { _ = pool.submit(ann, job) }
  _ = pool.start(1)
  _ = pool.submit(bob, "c")
  expect pool.start(2)?.job == "c"
}

test "a flood fills only its own shard" {
  var pool = example()
  for _ in 0..6 { _ = pool.submit(ann, "a") }
  expect pool.submit(ann, "a") fails :queues_full
  expect pool.submit(99, "a") fails :unknown_customer
  for worker in 2..6 { expect pool.start(u8(worker)) is none }
  expect pool.submit(bob, "b") == 6
}
