// Keeps track of what each culprit's overruns have cost the other customers.

import ./shards { Arrival, Customer, Seat, Shards }
import ./worker_set { Worker, WorkerSet, worker_range }
import ./workers { Workers }

// How many customers a report's text names. `Report.affected` has them all.
const shown_customers = 5

// One customer's latest spell of overruns.
pub data Report {
  culprit: Customer,
  overruns: Int,
  is_quarantined: Bool,

  // The workers that its jobs overran on, and those of them that it's still holding.
  workers_hit: List<Worker>,
  still_stalled: List<Worker>,

  // The other customers that had a worker or a job hit, worst first, and how many had neither.
  affected: List<Affected>,
  unaffected: Int,
}

pub data Affected {
  customer: Customer,

  // How many of its workers the culprit has kept from it, and how many nobody is stalling now.
  workers_hit: Size,
  workers_left: Int,

  // How often a job of its was queued behind an overrun, or was rejected during a stall.
  jobs_delayed: Size,
  jobs_rejected: Size,
}

pub Report is Shown {
  fn text(self) -> Text {
    standing = if @is_quarantined { "in quarantine" } else { "not in quarantine" }
    var text = "customer {@culprit}: {@overruns.with_noun("overrun", "overruns")}, {standing}"
    text.add("\nworkers hit: {@workers_hit}, still stalled: {@still_stalled}")
    text.add("\nother customers: {@unaffected} unaffected, {@affected.size} affected, ")
    text.add("{@affected.count(other => other.workers_left == 0)} with no worker left")
    for other in @affected.first_items(shown_customers) {
      text.add("\n  customer {other.customer}: workers hit {other.workers_hit}, ")
      text.add("left {other.workers_left}; ")
      text.add("jobs delayed {other.jobs_delayed}, rejected {other.jobs_rejected}")
    }

    if @affected.size > shown_customers {
      text.add("\n  and {@affected.size - shown_customers} more")
    }

    text
  }
}

type Harm { delayed: Size = 0, rejected: Size = 0 }

// The running record that a Report is made from.
pub type Incident {
  culprit: Customer,
  overruns: Int = 0,
  pub readonly last_overrun: MonotonicTime,
  workers_hit: WorkerSet = WorkerSet(),
  harm: Map<Customer, Harm> = Map(),

  // What the next arrival was when each of those workers last came back.
  next_at_return: Map<Worker, Arrival> = Map(),
}

// For each worker, the first arrival since the culprit last had it. The customers from then on
// never missed it.
type Reach = [Arrival; worker_range]

pub fn Incident.new(culprit: Customer, now: MonotonicTime) -> Incident {
  Incident { culprit, last_overrun: now }
}

// `queued` has the customer of each job that was queued on the worker.
pub fn Incident.add_overrun(edit self, worker: Worker, queued: [Customer], now: MonotonicTime) {
  @overruns += 1
  @last_overrun = now
  @workers_hit.add(worker)
  for customer in queued { @harm.get_or_insert(customer, Harm {}).delayed += 1 }
}

pub fn Incident.add_return(edit self, worker: Worker, next_arrival: Arrival) {
  @next_at_return[worker] = next_arrival
}

pub fn Incident.add_rejection(edit self, customer: Customer) {
  @harm.get_or_insert(customer, Harm {}).rejected += 1
}

pub fn Incident.forget(edit self, customer: Customer) { @harm.swap_remove(customer) }

pub fn Incident.report<Job: Owned>(
  self,
  assigned: Shards,
  crew: Workers<Job>,
  is_quarantined: Bool,
) -> Report {
  still_stalled = @still_stalled(crew)
  var reach: Reach = [0; worker_range], affected = List<Affected>()
  for worker, next_arrival in @next_at_return { reach[worker] = next_arrival }
  for worker in still_stalled { reach[worker] = assigned.next_arrival }
  for customer, harm in @harm {
    if customer == @culprit { continue }
    seat = assigned.seat(customer) else panic("only a customer with a shard has jobs")
    affected.push(row_for(assigned, crew, reach, seat, harm))
  }

  affected.sort_by(row => (-row.jobs_rejected, -row.jobs_delayed, -row.workers_hit, row.customer))

  // The rest had a worker hit, but no job. They're most of a report, and need only simple sorts.
  var seats = assigned.sharing(@workers_hit.list().filter(hit => hit < assigned.config.workers), 1)
  seats.retain(seat => {
    customer = assigned.customer_at(seat)
    customer != @culprit and not @harm.has(customer)
  })

  seats.sort_by_int(seat => assigned.customer_at(seat))
  var rest = seats.map(seat => row_for(assigned, crew, reach, seat, Harm {}))
  rest.retain(row => row.workers_hit > 0)
  rest.sort_by_int(row => -row.workers_hit)
  affected.append(rest)
  Report {
    culprit: @culprit,
    overruns: @overruns,
    is_quarantined,
    workers_hit: @workers_hit.list(),
    still_stalled,
    unaffected: assigned.size() - 1 - affected.size,
    affected,
  }
}

pub fn Incident.still_stalled<Job: Owned>(self, crew: Workers<Job>) -> List<Worker> {
  @workers_hit.list().filter(worker => crew.activity(worker) == :stalled(@culprit))
}

fn row_for<Job: Owned>(
  assigned: Shards,
  crew: Workers<Job>,
  reach: Reach,
  seat: Seat,
  harm: Harm,
) -> Affected {
  require 0 <= seat < assigned.size()

  arrival = assigned.arrival_at(seat)
  var workers_hit = 0, workers_left = 0
  for worker in assigned.workers_at(seat) {
    workers_hit += Int(arrival < reach[worker])
    workers_left += Int(not crew.is_stalled(worker))
  }

  Affected {
    customer: assigned.customer_at(seat),
    workers_hit,
    workers_left,
    jobs_delayed: harm.delayed,
    jobs_rejected: harm.rejected,
  }
}
