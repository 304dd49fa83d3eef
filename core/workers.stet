// Each worker's queue, and what it's doing now.

import ./fifo { Fifo }
import ./jobs { JobId, Selection, Ticket }
import ./shards { Customer }
import ./worker_set { Worker, WorkerSet, worker_bits, worker_range }

// A stalled worker counts as having more jobs than any memory could hold, so it's chosen last.
const stalled_load = 1 << 50

type Load = Int where 0 <= it <= stalled_load

pub data Run { id: JobId, customer: Customer, started: MonotonicTime }

// A worker is stalled from when its job is reported as stuck until it comes back.
pub type Activity = idle | running(Run) | stalled(Customer)

type Slot<Job: Owned> { activity: Activity = :idle, queue: Fifo<Ticket<Job>> = Fifo() }

pub type Workers<Job: Owned> {
  // There's one for every Worker. Those that the pool hasn't got stay idle.
  slots: List<Slot<Job>>,

  // How many jobs each worker has, queued or running. They're kept apart from the slots, so that
  // choosing a worker reads only a few cache lines.
  loads: [Load; worker_range] = [0; worker_range],

  // Idle workers that have been given a job, and haven't been told.
  to_wake: WorkerSet = WorkerSet(),
} where slots.size == worker_range
  claim every worker, slot in @slots { @loads[worker] == load_of(slot) }
  claim every pub method except [enqueue, stall, take_queue, withdraw, finish] {
    every jobs: Selection { @pending(jobs) == (old self).pending(jobs) }
  }

pub fn Workers.new() -> Workers<Job> {
  claim every worker: Worker {
    result.queue(worker).is_empty() and result.doing(worker) is :idle
  }

  claim every jobs: Selection { result.pending(jobs) == 0 }

  Workers { slots: List.filled_by(worker_range, _ => Slot<Job> {}) }
}

pub fn Workers.activity(self, worker: Worker) -> Activity { @slots[worker].activity }

pub fn Workers.load(self, worker: Worker) -> Int {
  claim @doing(worker) is :stalled(_) or result == @job_count(worker)
  claim (result == 0) == (@job_count(worker) == 0)

  @loads[worker]
}

pub fn Workers.has_queue(self, worker: Worker) -> Bool { not @slots[worker].queue.is_empty() }

pub fn Workers.is_stalled(self, worker: Worker) -> Bool {
  claim result == (@doing(worker) is :stalled(_))

  @loads[worker] == stalled_load
}

// Returns the customers whose jobs are stalling any of these workers, once each.
pub fn Workers.culprits(self, members: [u8]) -> List<Customer> {
  claim every culprit in result {
    any worker in members { @doing(worker) == :stalled(culprit) }
  }

  var found = List<Customer>()
  for worker in members {
    if @activity(worker) is :stalled(culprit) { found.push_unique(culprit) }
  }

  found
}

// Returns the customer of each job in a worker's queue.
pub fn Workers.queued_customers(self, worker: Worker) -> List<Customer> {
  claim every customer: Customer { result.has(customer) == @has_queued(worker, customer) }

  @slots[worker].queue.map(ticket => ticket.customer)
}

pub fn Workers.has_queued_job_of(self, worker: Worker, customer: Customer) -> Bool {
  claim result == @has_queued(worker, customer)

  @slots[worker].queue.any(ticket => ticket.customer == customer)
}

pub fn Workers.has_job_of(self, worker: Worker, customer: Customer) -> Bool {
  claim result == @serves(worker, customer)

  has_started = match @activity(worker) {
    :idle => false
    :running(run) => run.customer == customer
    :stalled(culprit) => culprit == customer
  }

  has_started or @has_queued_job_of(worker, customer)
}

// Returns the member with the fewest jobs, and how many it has. The lowest number wins a tie.
pub inline fn Workers.least_busy(self, members: [u8]) -> (Worker, Int) {
  require members.size > 0
  claim members.any(member => member == result.0) and result.1 == @load(result.0)
  claim every member in members { result.1 <= @load(member) }

  // With the load above the worker's number in one word, a `min` decides without a branch.
  var best = Int.max_value()
  for done, worker in members {
    invariant done == 0 and best == Int.max_value()
      or members[..done].any(member => best == @loads[member] * worker_range + member)

    best = min(best, @loads[worker] * worker_range + worker)
  }

  (best & (worker_range - 1), best >> worker_bits)
}

pub inline fn Workers.enqueue(edit self, worker: Worker, take ticket: Ticket<Job>) {
  claim @changes_only(old self, worker) and @doing(worker) == (old self).doing(worker)
  claim identical(@queue(worker), (old self).queue(worker) + [ticket])
  claim every jobs: Selection {
    @pending(jobs) == (old self).pending(jobs) + jobs.among([ticket])
  }

  @slots[worker].queue.push(ticket)
  @to_wake.add_if(@loads[worker] == 0, worker)
  if @loads[worker] != stalled_load { @loads[worker] += 1 }
}

pub fn Workers.next_to_wake(edit self) -> Worker? { @to_wake.pop() }

// Has `next_to_wake` name every worker that has a job and hasn't started it.
pub fn Workers.remind_idle(edit self) {
  for worker, slot in @slots {
    if slot.activity is :idle and not slot.queue.is_empty() { @to_wake.add(worker) }
  }
}

pub fn Workers.start(edit self, worker: Worker, now: MonotonicTime) -> Ticket<Job>? {
  spec was_ready = (old self).doing(worker) is :idle and not (old self).queue(worker).is_empty()

  claim @changes_only(old self, worker) and (result is not none) == was_ready
  claim if result is some(ticket) {
    identical([ticket] + @queue(worker), (old self).queue(worker))
      and @doing(worker) == :running(Run { id: ticket.id, customer: ticket.customer, started: now })
  } else {
    identical(@queue(worker), (old self).queue(worker))
      and @doing(worker) == (old self).doing(worker)
  }

  edit slot = @slots[worker]
  if slot.activity is not :idle { return none }
  ticket = try slot.queue.pop()
  @to_wake.remove(worker)
  slot.activity = :running(Run { id: ticket.id, customer: ticket.customer, started: now })
  ticket
}

pub fn Workers.stall(edit self, worker: Worker, culprit: Customer) {
  claim @changes_only(old self, worker) and @doing(worker) == :stalled(culprit)
  claim identical(@queue(worker), (old self).queue(worker))
  claim every jobs: Selection {
    @pending(jobs) + (old self).doing(worker).pending(jobs) == (old self).pending(jobs)
  }

  @slots[worker].activity = :stalled(culprit)
  @loads[worker] = stalled_load
}

// Empties a worker's queue, and returns its jobs in order.
pub fn Workers.take_queue(edit self, worker: Worker) -> List<Ticket<Job>> {
  claim @changes_only(old self, worker) and @doing(worker) == (old self).doing(worker)
  claim identical(result, (old self).queue(worker)) and @queue(worker).is_empty()
  claim @has_given_up(old self, result)

  tickets = @slots[worker].queue.take_all()
  if @loads[worker] != stalled_load { @loads[worker] -= tickets.size }
  tickets
}

// Removes one customer's jobs from these workers' queues, and returns them oldest first.
pub fn Workers.withdraw(edit self, customer: Customer, shard: [Worker]) -> List<Ticket<Job>> {
  claim @has_withdrawn(old self, customer, shard)
  claim every ticket in result { ticket.customer == customer }
  claim @has_given_up(old self, result)

  var withdrawn = List<Ticket<Job>>()
  for done, worker in shard {
    invariant @has_withdrawn(old self, customer, shard[..done])

    withdrawn.append(@withdraw_from(worker, customer))
  }

  withdrawn.sort_by(ticket => ticket.id)
  withdrawn
}

fn Workers.withdraw_from(edit self, worker: Worker, customer: Customer) -> List<Ticket<Job>> {
  spec before = (old self).queue(worker)

  claim @changes_only(old self, worker) and @doing(worker) == (old self).doing(worker)
  claim identical(@queue(worker), before.filter(ticket => ticket.customer != customer))
  claim identical(result, before.filter(ticket => ticket.customer == customer))
  claim @has_given_up(old self, result)

  var withdrawn = List<Ticket<Job>>()
  for done, ticket in take @take_queue(worker) {
    invariant @changes_only(old self, worker) and @doing(worker) == (old self).doing(worker)
    invariant identical(@queue(worker), before[..done].filter(other => other.customer != customer))
    invariant identical(withdrawn, before[..done].filter(other => other.customer == customer))
    invariant @has_given_up(old self, withdrawn + before[done..])

    if ticket.customer == customer { withdrawn.push(ticket) } else { @enqueue(worker, ticket) }
  }

  withdrawn
}

// Makes a worker idle, and returns what it had been doing.
pub fn Workers.finish(edit self, worker: Worker) -> Activity {
  claim @changes_only(old self, worker) and result == (old self).doing(worker)
  claim identical(@queue(worker), (old self).queue(worker)) and @doing(worker) is :idle
  claim every jobs: Selection {
    @pending(jobs) + result.pending(jobs) == (old self).pending(jobs)
  }

  edit slot = @slots[worker]
  @loads[worker] = slot.queue.size()
  replace(edit slot.activity, :idle)
}

pub spec fn Workers.doing(self, worker: Worker) -> Activity { @slots[worker].activity }

pub spec fn Workers.queue(self, worker: Worker) -> [Ticket<Job>] { @slots[worker].queue.contents() }

pub spec fn Workers.job_count(self, worker: Worker) -> Int {
  @queue(worker).size + Int(@doing(worker) is not :idle)
}

pub spec fn Workers.has_queued(self, worker: Worker, customer: Customer) -> Bool {
  any ticket in @queue(worker) { ticket.customer == customer }
}

pub spec fn Activity.customer(self) -> Customer? {
  match self {
    :idle => none
    :running(run) => run.customer
    :stalled(culprit) => culprit
  }
}

// Whether a worker has a job of this customer's queued, or has started one and hasn't come back.
pub spec fn Workers.serves(self, worker: Worker, customer: Customer) -> Bool {
  @has_queued(worker, customer) or @doing(worker).customer() == customer
}

pub spec fn Workers.serves_anywhere(self, customer: Customer) -> Bool {
  any worker: Worker { @serves(worker, customer) }
}

// Whether each worker that had a job of this customer's still has one.
pub spec fn Workers.still_serves(self, before: Workers<Job>, customer: Customer) -> Bool {
  every worker: Worker {
    not before.serves(worker, customer) or @serves(worker, customer)
  }
}

pub spec fn Workers.changes_only(self, before: Workers<Job>, worker: Worker) -> Bool {
  every other: Worker {
    other == worker
      or @doing(other) == before.doing(other) and identical(@queue(other), before.queue(other))
  }
}

// Whether the only change is that this customer's jobs have left these workers' queues.
pub spec fn Workers.has_withdrawn(
  self,
  before: Workers<Job>,
  customer: Customer,
  shard: [Int],
) -> Bool {
  every worker: Worker {
    @doing(worker) == before.doing(worker)
      and @queue(worker).size <= before.queue(worker).size
      and every other: Customer {
        @has_queued(worker, other)
          == (before.has_queued(worker, other) and not (other == customer and shard.has(worker)))
      }
  }
}

// How many of these jobs are queued or running. One that's been reported as stuck isn't counted.
pub spec fn Workers.pending(self, jobs: Selection) -> Int {
  opaque

  @slots.sum(slot => jobs.among(slot.queue.contents()) + slot.activity.pending(jobs))
}

pub spec fn Activity.pending(self, jobs: Selection) -> Int {
  Int(self is :running(run) and jobs.has(run.id, run.customer))
}

pub spec fn Workers.has_given_up(self, before: Workers<Job>, tickets: [Ticket<Job>]) -> Bool {
  every jobs: Selection { @pending(jobs) + jobs.among(tickets) == before.pending(jobs) }
}

pub proof fn Workers.pending_is_bounded(self, jobs: Selection) {
  claim 0 <= @pending(jobs) <= @pending(:all_jobs)
  claim every worker: Worker { @doing(worker).pending(jobs) <= @pending(jobs) }
}

spec fn load_of<Job: Owned>(slot: Slot<Job>) -> Int {
  match slot.activity {
    :idle => slot.queue.contents().size
    :running(_) => slot.queue.contents().size + 1
    :stalled(_) => stalled_load
  }
}
