// Has `stet prove` show that no index, sum or conversion in the package can fail. A panic under a
// pool's lock would end the program, and so hit every customer. Generic code is only proved if a
// program uses it, so this makes each public call.
//
// The `must` line isn't in the package itself, since some of those proofs rest on claims about
// generic code. `stet add` would refuse those, and so would the release of a program that uses it.

must only panic explicitly

import cores
import shardpool { Outcomes, Pool, Scheduler }

locked port Jobs = Pool<Int, Int>

fn use_a_scheduler() -> Bool {
  var pool = Scheduler<Int, Int>.new(keeps_discards: true), unread = Outcomes<Int>.new()
  now = Clock.monotonic()
  pool.assign(0, [0, 1, 2, 3])
  pool.add_customer(1)
  _ = pool.submit(0, 7, now)
  worker = pool.next_to_wake() else return false
  if not pool.has_queue(worker) or pool.start(worker, now) is none { return false }
  if not pool.is_busy(worker) or pool.running_since(worker) != now { return false }
  pool.tick(now + 2s)
  pool.finish(worker, 7, now + 2s)
  if not pool.has_outcomes() or pool.next_outcome() is none { return false }
  pool.add_customer(2)
  pool.retire(2)
  pool.add_customer(2)
  pool.evict(2)
  pool.release(0)
  pool.close()
  pool.cancel()
  pool.trade_outcomes(edit unread)
  pool.is_drained()
    and pool.unread_outcomes() == 0
    and pool.discard_count() == 0
    and pool.take_discard() is none
    and pool.culprits() == [0]
    and pool.report(0) is some(report)
    and not report.text().is_empty()
    and pool.shard(1) is not none
    and not pool.is_quarantined(0)
    and not pool.is_leaving(2)
}

fn start_threads(count: Int) {
  if count > 256 {
    panic("a pool asks for no more threads than a program can have")
  }

  cores.each(count, thread => shardpool.serve(Jobs, thread, (_, _) => 7))
}

fn use_a_pool() -> Bool {
  with Jobs = Pool<Int, Int>.new() {
    Jobs.assign(0, [0, 1, 2, 3])
    for customer in 1..=3 { Jobs.add_customer(customer) }
    Jobs.retire(2)
    Jobs.evict(3)
    Jobs.release(0)
    shardpool.run(Jobs, threads: start_threads, on_outcome: _ => {}, body: () => {
      _ = shardpool.submit(Jobs, 0, 7)
    })

    Jobs.unsettled() == 0
      and Jobs.culprits().is_empty()
      and Jobs.report(0) is none
      and Jobs.shard(1) is not none
      and not Jobs.is_quarantined(0)
      and not Jobs.is_leaving(2)
  }
}

fn main() -> u8 {
  if use_a_scheduler() and use_a_pool() { 0 } else { 1 }
}
