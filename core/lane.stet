// The quarantine lane, where a suspect's jobs are held away from everyone else's workers.

import ./config { Config }
import ./jobs { Rejection, Ticket }
import ./shards { Customer }

type Held<Job: Owned> { ticket: Ticket<Job>, expires: MonotonicTime }
type Suspect<Job: Owned> { held: Deque<Held<Job>> = Deque() }

pub type Lane<Job: Owned> { config: Config, suspects: Map<Customer, Suspect<Job>> = Map() }

pub fn Lane.new(config: Config) -> Lane<Job> { Lane { config } }

pub fn Lane.has(self, customer: Customer) -> Bool { @suspects.has(customer) }

pub fn Lane.admit(edit self, customer: Customer) {
  require not @has(customer)

  @suspects[customer] = Suspect<Job> {}
}

pub fn Lane.hold(edit self, take ticket: Ticket<Job>, now: MonotonicTime) fails Rejection {
  edit suspect = @suspects[ticket.customer]
  if suspect.held.size >= @config.hold_capacity { fail :quarantine_full }
  suspect.held.push_back(Held { ticket, expires: now + @config.hold_limit })
}

// Removes and returns the jobs that have been held for too long.
pub fn Lane.take_expired(edit self, now: MonotonicTime) -> List<Ticket<Job>> {
  var expired = List<Ticket<Job>>()
  for _, edit suspect in @suspects {
    while suspect.held.first() is some(oldest) and oldest.expires < now {
      expired.push(suspect.take_oldest())
    }
  }

  expired
}

fn Suspect.take_oldest(edit self) -> Ticket<Job> {
  oldest = @held.pop_front() else panic("the caller has checked that a job is held")
  take oldest.ticket
}
