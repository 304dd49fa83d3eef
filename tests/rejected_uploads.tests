// Examples of a Pool's jobs that have cleanups, and are rejected before they can run.

import shardpool { Config, Pool, Ticket, Worker }
import sim
import tasks
import ../test/ledger { Ledger }
import ./example_scheduler { ann, bob, small }

unique type Upload { name: Text, time: Duration = 0s, has_bad_cleanup: Bool = false }
  cleanup clean_up(name, has_bad_cleanup)

fn clean_up(name: Str, is_bad: Bool) {
  CleanedUp.add(name)
  if is_bad { panic("a bad cleanup") }
}

// A cleanup can't call a second locked port, so the threads are tasks and the ports only shared.
shared port Jobs = Pool<Upload, Text>
shared port Seen = Ledger<Text>
shared port CleanedUp = Names { add, all }

type Names { names: List<Text> = [] }

fn Names.add(edit self, name: Str) { @names.push(name) }

fn Names.all(self) -> List<Text> { @names }

fn ann_and_bob(config: Config = small) -> Pool<Upload, Text> {
  var pool = Pool<Upload, Text>.new(config)
  pool.assign(ann, [0, 1])
  pool.assign(bob, [1, 2])
  pool
}

fn render(_worker: Worker, ticket: Ticket<Upload>) -> Text {
  if ticket.job.time > 0s { _ = tasks.sleep(ticket.job.time) }
  "preview of {ticket.job.name}"
}

fn run(body: concurrent fn()) {
  shardpool.run(
    Jobs,
    threads: count => tasks.each_index(count, thread => shardpool.serve(Jobs, thread, render)),
    on_outcome: outcome => Seen.add(outcome),
    body: body,
  )
}

fn submit(customer: Int, take upload: Upload) {
  expect shardpool.submit(Jobs, customer, upload) succeeds
}

with Seen = Ledger<Text>.new(), CleanedUp = Names {}

test "jobs that are rejected before run wait for it, and are then cleaned up newest first"
    with Jobs = ann_and_bob() {
  for name in ["a", "b", "c"] { submit(ann, Upload { name }) }
  Jobs.evict(ann)
  expect CleanedUp.all() == []
  run(() => {})
  expect Seen.size() == 3 and Seen.all().all(outcome => outcome.fate == :rejected(:leaving))
  expect CleanedUp.all() == ["c", "b", "a"]
}

test "a held job that expires harms nobody when its cleanup panics"
    with Jobs = ann_and_bob(Config { ..small, hold_limit: 1s }) {
  sim.set_max_delay(0ms)
  sim.allow_panics(2)  // A cleanup that panics is run a second time.
  run(() => {
    for name in ["a", "b"] { submit(ann, Upload { name, time: 1500ms }) }
    _ = tasks.sleep(2s)
    submit(ann, Upload { name: "c", has_bad_cleanup: true })
    _ = tasks.sleep(2s)
    submit(bob, Upload { name: "d" })
  })

  expect Seen.all().map(outcome => outcome.fate)
    == [:stuck(0), :stuck(1), :rejected(:held_too_long), :completed(:returned("preview of d"))]
  expect Set.of(CleanedUp.all()).keys().sorted() == ["a", "b", "c", "d"]
  expect Jobs.culprits() == [ann]
}
