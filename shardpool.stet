// A worker pool that gives each customer a different small set of workers, so that one customer's
// hanging jobs leave everyone else a way through.

pub module

import ./core/config
import ./core/incidents
import ./core/jobs
import ./core/scheduler
import ./core/shards
import ./core/worker_set

pub type Scheduler<Job: Owned, Output: Owned> = scheduler.Scheduler<Job, Output>

pub type Config = config.Config
pub type BadConfig = config.BadConfig

pub type Customer = shards.Customer
pub type Worker = worker_set.Worker
pub type Refusal = shards.Refusal

pub type JobId = jobs.JobId
pub type Ticket<Job: Owned> = jobs.Ticket<Job>
pub type Outcome<Output: Owned> = jobs.Outcome<Output>
pub type Fate<Output: Owned> = jobs.Fate<Output>
pub type Rejection = jobs.Rejection

pub type Report = incidents.Report
pub type Affected = incidents.Affected
