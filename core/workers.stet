// Each worker's queue, and what it's doing now.

import ./fifo { Fifo }
import ./jobs { JobId, Ticket }
import ./shards { Customer }
import ./worker_set { Worker, WorkerSet }

// A stalled worker counts as having more jobs than any memory could hold, so it's chosen last.
const stalled_load = 1 << 48

type Load = Int where 0 <= it <= stalled_load

pub data Run { id: JobId, customer: Customer, started: MonotonicTime }

// A worker is stalled from when its job is reported as stuck until it comes back.
pub type Activity = idle | running(Run) | stalled(Customer)

type Slot<Job: Owned> { activity: Activity = :idle, queue: Fifo<Ticket<Job>> = Fifo() }

pub type Workers<Job: Owned> {
  // There's one for every Worker. Those that the pool hasn't got stay idle.
  slots: List<Slot<Job>>,

  // How many jobs each worker has, queued or running. They're kept apart from the slots, so that
  // choosing a worker reads only a few cache lines.
  loads: [Load; 256] = [0; 256],

  // Idle workers that have been given a job, and haven't been told.
  to_wake: WorkerSet = WorkerSet(),
} where slots.size == 256

pub fn Workers.new() -> Workers<Job> { Workers { slots: List.filled_by(256, _ => Slot<Job> {}) } }

pub fn Workers.activity(self, worker: Worker) -> Activity { @slots[worker].activity }

pub fn Workers.load(self, worker: Worker) -> Int { @loads[worker] }

pub fn Workers.has_queue(self, worker: Worker) -> Bool { not @slots[worker].queue.is_empty() }

pub fn Workers.is_stalled(self, worker: Worker) -> Bool { @loads[worker] == stalled_load }

// Returns the customers whose jobs are stalling any of these workers, once each.
pub fn Workers.culprits(self, members: [u8]) -> List<Customer> {
  var found = List<Customer>()
  for worker in members {
    if @activity(worker) is :stalled(culprit) { found.push_unique(culprit) }
  }

  found
}

// Returns the customer of each job in a worker's queue.
pub fn Workers.waiting(self, worker: Worker) -> List<Customer> {
  @slots[worker].queue.map(ticket => ticket.customer)
}

// Returns the member with the fewest jobs, and how many it has. The lowest number wins a tie.
pub inline fn Workers.least_busy(self, members: [u8]) -> (Worker, Int) {
  require members.size > 0

  // With the load above the worker's number in one word, a `min` decides without a branch.
  var best = Int.max_value()
  for worker in members { best = min(best, @loads[worker] * 256 + worker) }
  (best & 255, best >> 8)
}

pub inline fn Workers.enqueue(edit self, worker: Worker, take ticket: Ticket<Job>) {
  @slots[worker].queue.push(ticket)
  @to_wake.add_if(@loads[worker] == 0, worker)
  if not @is_stalled(worker) { @loads[worker] += 1 }
}

pub fn Workers.next_to_wake(edit self) -> Worker? { @to_wake.pop() }

// Has `next_to_wake` name every worker that has a job and hasn't started it.
pub fn Workers.remind_idle(edit self) {
  for worker, slot in @slots {
    if slot.activity is :idle and not slot.queue.is_empty() { @to_wake.add(worker) }
  }
}

pub fn Workers.start(edit self, worker: Worker, now: MonotonicTime) -> Ticket<Job>? {
  edit slot = @slots[worker]
  if slot.activity is not :idle { return none }
  ticket = try slot.queue.pop()
  @to_wake.remove(worker)
  slot.activity = :running(Run { id: ticket.id, customer: ticket.customer, started: now })
  ticket
}

pub fn Workers.stall(edit self, worker: Worker, culprit: Customer) {
  @slots[worker].activity = :stalled(culprit)
  @loads[worker] = stalled_load
}

// Empties a worker's queue, and returns its jobs in order.
pub fn Workers.take_queue(edit self, worker: Worker) -> List<Ticket<Job>> {
  tickets = @slots[worker].queue.take_all()
  if not @is_stalled(worker) { @loads[worker] -= tickets.size }
  tickets
}

// Removes one customer's jobs from its shard's queues, and returns them oldest first.
pub fn Workers.withdraw(edit self, customer: Customer, shard: [Worker]) -> List<Ticket<Job>> {
  var withdrawn = List<Ticket<Job>>()
  for worker in shard {
    for ticket in take @take_queue(worker) {
      if ticket.customer == customer { withdrawn.push(ticket) } else { @enqueue(worker, ticket) }
    }
  }

  withdrawn.sort_by(ticket => ticket.id)
  withdrawn
}

// Makes a worker idle, and returns what it had been doing.
pub fn Workers.finish(edit self, worker: Worker) -> Activity {
  edit slot = @slots[worker]
  @loads[worker] = slot.queue.size()
  replace(edit slot.activity, :idle)
}

pub spec fn Workers.running(self, worker: Int) -> Run? {
  if @slots.get(worker) is some(slot) and slot.activity is :running(run) { run } else { none }
}
