// A job on its way through the pool, and the ways in which it can end.

import ./shards { Customer }
import ./worker_set { Worker }

// Accepted jobs are numbered from 0.
pub type JobId = Int

// A job that has been accepted. `Job` is the caller's own description of the work.
pub data Ticket<Job: Owned> { id: JobId, customer: Customer, job: Job }

// Why a job won't be run.
pub type Rejection =
  | unknown_customer
  | queues_full
  | shard_stalled
  | quarantine_full
  | held_too_long
  | outcomes_unread
  | closed
  | leaving

pub Rejection is Shown {
  fn text(self) -> Text {
    match self {
      :unknown_customer => "the customer has no shard"
      :queues_full => "none of the customer's workers has room under queue_capacity"
      :shard_stalled => "all of the customer's workers are stalled"
      :quarantine_full => "the customer is in quarantine, and has hold_capacity jobs there"
      :held_too_long => "the job was held in quarantine for longer than hold_limit"
      :outcomes_unread => "unread outcomes have reached outcomes_per_customer or outcome_capacity"
      :closed => "the pool is closed"
      :leaving => "the customer has been retired or evicted"
    }
  }
}

// A job that's rejected never started. One that's stuck overran its time limit on that worker, and
// may still be running.
pub type Fate<Output: Owned> = completed(Output) | rejected(Rejection) | stuck(Worker)

// Each accepted job gets exactly one of these.
pub data Outcome<Output: Owned> { id: JobId, customer: Customer, fate: Fate<Output> }

// Which jobs a proof is counting.
pub spec type Selection = all_jobs | one_job(JobId, Customer)

pub spec fn Selection.has(self, id: JobId, customer: Customer) -> Bool {
  self is :all_jobs or self == :one_job(id, customer)
}

pub spec fn Selection.among<Job: Owned>(self, tickets: [Ticket<Job>]) -> Int {
  tickets.count(ticket => @has(ticket.id, ticket.customer))
}
