// Every worker of the largest pool is in line, after many jobs that each took `time`.
fn after_jobs_of(time: Duration) -> Relay {
  var relay = Relay()
  for _ in 0..10_000 { relay.record_job(time) }
  for worker in 0..254 { relay.join(worker) }
  relay
}

fn Relay.woken(edit self) -> List<Worker> {
  var workers = List<Worker>()
  while @next() is some(worker) { workers.push(worker) }
  workers
}

test "the longer that jobs take, the more workers are woken" {
  for (time, count) in [(0us, 2), (2us, 6), (200us, 254), (1h, 254)] {
    var relay = after_jobs_of(time)
    expect relay.woken().size == count
  }
}

test "nobody waits in a new pool" {
  var relay = Relay()
  for worker in 0..254 { relay.join(worker) }
  expect relay.woken().size == 254
}

test "workers take turns in order, and keep their place if they join twice" {
  var relay = after_jobs_of(0s)
  expect relay.woken() == [0, 1]
  for turn in 0..600 {
    relay.end_turn(turn % 254)
    relay.join(turn % 254)
    relay.join((turn + 2) % 254)
    expect relay.woken() == [(turn + 2) % 254]
  }
}

test "a worker that keeps starting jobs keeps its turn, and a silent one loses it" {
  var relay = after_jobs_of(0s)
  _ = relay.woken()
  relay.look()
  for worker in 0..2 { relay.hear_from(worker) }
  relay.look()
  expect relay.woken() == []
  relay.hear_from(0)
  relay.look()
  expect relay.woken().first() == 2
}

test "if every job starts to hang, the whole line is woken within 5 ms" {
  var relay = after_jobs_of(0s)
  for _ in 0..5ms / patience {
    _ = relay.woken()
    relay.look()
  }

  expect not relay.has_line()
}
