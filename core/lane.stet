// The quarantine lane, where a suspect's jobs are held away from everyone else's workers. Now and
// then its oldest is run as a trial. A newer one could clear it while bad jobs were still held.

import ./config { Config }
import ./jobs { Rejection, Ticket }
import ./shards { Customer }

type Held<Job: Owned> { ticket: Ticket<Job>, expires: MonotonicTime }

type Suspect<Job: Owned> {
  held: Deque<Held<Job>> = Deque(),
  passes: Int = 0,

  // This is none until the worker that has its trial comes back, so it can't stall a second one.
  next_trial: MonotonicTime?,
}

pub type Lane<Job: Owned> { config: Config, suspects: Map<Customer, Suspect<Job>> = Map() }

pub fn Lane.new(config: Config) -> Lane<Job> { Lane { config } }

pub fn Lane.has(self, customer: Customer) -> Bool { @suspects.has(customer) }

pub fn Lane.admit(edit self, customer: Customer, now: MonotonicTime) {
  require not @has(customer)

  @suspects[customer] = Suspect<Job> { next_trial: now + @config.trial_interval }
}

pub fn Lane.hold(edit self, take ticket: Ticket<Job>, now: MonotonicTime) fails Rejection {
  edit suspect = @suspects[ticket.customer]
  if suspect.held.size >= @config.hold_capacity { fail :quarantine_full }
  suspect.held.push_back(Held { ticket, expires: now + @config.hold_limit })
}

// Removes and returns the jobs that have been held for too long.
pub fn Lane.take_expired(edit self, now: MonotonicTime) -> List<Ticket<Job>> {
  var expired = List<Ticket<Job>>()
  for _, edit suspect in @suspects {
    while suspect.held.first() is some(oldest) and oldest.expires < now {
      expired.push(suspect.take_oldest())
    }
  }

  expired
}

// Removes and returns every held job. The suspects stay in quarantine.
pub fn Lane.take_all(edit self) -> List<Ticket<Job>> {
  var tickets = List<Ticket<Job>>()
  for _, edit suspect in @suspects { tickets.append(suspect.take_all()) }
  tickets
}

// Returns a job of the suspect whose trial has been due for longest, if any is.
pub fn Lane.begin_trial(edit self, now: MonotonicTime) -> Ticket<Job>? {
  ready = @suspects.filter_map((customer, suspect) => {
    due = try suspect.next_trial
    if due <= now and not suspect.held.is_empty() { some((due, customer)) } else { none }
  })

  (_, chosen) = try ready.min()
  edit suspect = @suspects[chosen]
  suspect.next_trial = none
  suspect.take_oldest()
}

// Records that a trial's worker has come back, and returns whether the suspect is now cleared.
pub fn Lane.end_trial(edit self, customer: Customer, has_passed: Bool, now: MonotonicTime) -> Bool {
  edit suspect = @suspects[customer]
  suspect.next_trial = now + @config.trial_interval
  suspect.passes = if has_passed { suspect.passes + 1 } else { 0 }
  suspect.passes >= @config.trials_to_release
}

// Lets a suspect go, and returns the jobs that were held for it.
pub fn Lane.release(edit self, customer: Customer) -> List<Ticket<Job>> {
  var suspect = @suspects.swap_remove(customer) else panic("only a suspect is released")
  suspect.take_all()
}

fn Suspect.take_all(edit self) -> List<Ticket<Job>> {
  var tickets = List<Ticket<Job>>()
  while not @held.is_empty() { tickets.push(@take_oldest()) }
  tickets
}

fn Suspect.take_oldest(edit self) -> Ticket<Job> {
  oldest = @held.pop_front() else panic("the caller has checked that a job is held")
  take oldest.ticket
}
