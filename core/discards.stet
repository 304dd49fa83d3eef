// The jobs that have been refused or rejected. Dropping a job runs its cleanup, so a Scheduler
// that's behind a lock keeps them for its caller to drop.

pub type Discards<Job: Owned> { is_keeping: Bool, jobs: List<Job> = [] }

pub fn Discards.new(is_keeping: Bool) -> Discards<Job> { Discards { is_keeping } }

// Keeps the job, or else drops it.
pub fn Discards.add(edit self, take job: Job) {
  if @is_keeping { @jobs.push(job) }
}

pub fn Discards.take_newest(edit self) -> Job? { @jobs.pop() }

pub fn Discards.size(self) -> Size { @jobs.size }
