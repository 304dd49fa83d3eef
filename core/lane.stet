// The quarantine lane, where a suspect's jobs are held away from everyone else's workers. Now and
// then its oldest is run as a trial. A newer one could clear it while bad jobs were still held.

import ./config { Config }
import ./jobs { Selection, Ticket }
import ./shards { Customer }

// A suspect is on trial from when a job of its is given to the lane until that worker comes back.
pub spec type Standing = free | between_trials | on_trial

type Held<Job: Owned> { ticket: Ticket<Job>, expires: MonotonicTime }

type Suspect<Job: Owned> {
  held: Deque<Held<Job>> = Deque(),
  passes: Int = 0,

  // Whether it was released by hand during its trial, and so is cleared however that ends.
  is_pardoned: Bool = false,

  // This is none until the worker that has its trial comes back, so it can't stall a second one.
  next_trial: MonotonicTime?,
}

pub type Lane<Job: Owned> { config: Config, suspects: Map<Customer, Suspect<Job>> = Map() }
  claim every customer, suspect in @suspects { suspect.holds_only(customer) }
  claim every pub method except [admit, begin_trial, end_trial, remove] {
    every other: Customer { @standing(other) == (old self).standing(other) }
  }

pub fn Lane.new(config: Config) -> Lane<Job> {
  claim every customer: Customer { result.standing(customer) is :free }
  claim every jobs: Selection { result.pending(jobs) == 0 }

  Lane { config }
}

pub fn Lane.has(self, customer: Customer) -> Bool {
  claim result == (@standing(customer) is not :free)

  @suspects.has(customer)
}

internal fn Lane.admit(edit self, customer: Customer, now: MonotonicTime) {
  proved require not @has(customer)
  claim @moves_only(old self, customer, :between_trials) and @has_given_up(old self, [])

  @suspects[customer] = Suspect<Job> { next_trial: now + @config.trial_interval }
}

// Whether a suspect has as many jobs held as it may.
internal fn Lane.is_full(self, customer: Customer) -> Bool {
  proved require @has(customer)

  @suspects[customer].held.size >= @config.hold_capacity
}

internal fn Lane.hold(edit self, take ticket: Ticket<Job>, now: MonotonicTime) {
  proved require @has(ticket.customer)
  claim every jobs: Selection {
    @pending(jobs) == (old self).pending(jobs) + jobs.among([ticket])
  }

  edit suspect = @suspects[ticket.customer]
  suspect.held.push_back(Held { ticket, expires: now + @config.hold_limit })
}

// Holds these jobs in order, and returns those that don't fit.
internal fn Lane.hold_all(
  edit self,
  take tickets: List<Ticket<Job>>,
  now: MonotonicTime,
) -> List<Ticket<Job>> {
  proved require every ticket in tickets { @has(ticket.customer) }
  claim every jobs: Selection {
    @pending(jobs) + jobs.among(result) == (old self).pending(jobs) + jobs.among(tickets)
  }

  var left_over = List<Ticket<Job>>()
  for ticket in take tickets {
    if @is_full(ticket.customer) { left_over.push(ticket) } else { @hold(ticket, now) }
  }

  left_over
}

// Removes and returns the jobs that have been held for too long.
pub fn Lane.take_expired(edit self, now: MonotonicTime) -> List<Ticket<Job>> {
  claim @has_given_up(old self, result)

  var expired = List<Ticket<Job>>()
  for _, edit suspect in @suspects { expired.append(suspect.take_expired(now)) }
  expired
}

// Removes and returns every held job. The suspects stay in quarantine.
pub fn Lane.take_all(edit self) -> List<Ticket<Job>> {
  claim @has_given_up(old self, result)

  var tickets = List<Ticket<Job>>()
  for _, edit suspect in @suspects { tickets.append(suspect.take_all()) }
  tickets
}

// Removes and returns one customer's held jobs, oldest first.
pub fn Lane.take_held(edit self, customer: Customer) -> List<Ticket<Job>> {
  claim @has_given_up(old self, result)

  edit suspect = @suspects.get(customer) else return []
  suspect.take_all()
}

// Returns a job of the suspect whose trial has been due for longest, if any is.
pub fn Lane.begin_trial(edit self, now: MonotonicTime) -> Ticket<Job>? {
  claim if result is some(trial) {
    (old self).standing(trial.customer) is :between_trials
      and @moves_only(old self, trial.customer, :on_trial)
      and @has_given_up(old self, [trial])
  } else {
    identical(self, old self)
  }

  ready = @suspects.filter_map((customer, suspect) => {
    due = try suspect.next_trial
    if due <= now and not suspect.held.is_empty() { some((due, customer)) } else { none }
  })

  (_, chosen) = try ready.min()
  edit suspect = @suspects[chosen]
  suspect.next_trial = none
  suspect.take_oldest()
}

// Records that a trial's worker has come back, and returns whether the suspect is now cleared.
internal fn Lane.end_trial(
  edit self,
  customer: Customer,
  has_passed: Bool,
  now: MonotonicTime,
) -> Bool {
  proved require @has(customer)
  claim @moves_only(old self, customer, :between_trials) and @has_given_up(old self, [])

  edit suspect = @suspects[customer]
  suspect.next_trial = now + @config.trial_interval
  if has_passed { suspect.passes += 1 } else { suspect.passes = 0 }
  suspect.is_pardoned or suspect.passes >= @config.trials_to_release
}

// Has a suspect cleared when its trial ends, whether or not it passes.
internal fn Lane.pardon(edit self, customer: Customer) {
  proved require @has(customer)
  claim @changes_only(old self, customer) and @has_given_up(old self, [])

  @suspects[customer].is_pardoned = true
}

// Takes a suspect out of the lane, and returns the jobs that were held for it.
internal fn Lane.remove(edit self, customer: Customer) -> List<Ticket<Job>> {
  proved require @has(customer)
  claim @moves_only(old self, customer, :free) and @has_given_up(old self, result)
  claim @changes_only(old self, customer)
  claim every ticket in result { ticket.customer == customer }

  var suspect = @suspects.swap_remove(customer) else never
  suspect.take_all()
}

fn Suspect.take_expired(edit self, now: MonotonicTime) -> List<Ticket<Job>> {
  claim identical(result + @tickets(), (old self).tickets())

  var expired = List<Ticket<Job>>()
  while @held.first() is some(oldest) and oldest.expires < now { expired.push(@take_oldest()) }

  expired
}

fn Suspect.take_all(edit self) -> List<Ticket<Job>> {
  claim identical(result, (old self).tickets()) and @tickets().is_empty()

  var tickets = List<Ticket<Job>>()
  while not @held.is_empty() {
    invariant identical(tickets + @tickets(), (old self).tickets())

    tickets.push(@take_oldest())
  }

  tickets
}

fn Suspect.take_oldest(edit self) -> Ticket<Job> {
  proved require not @held.is_empty()
  claim identical([result] + @tickets(), (old self).tickets())

  oldest = @held.pop_front() else never
  take oldest.ticket
}

pub spec fn Lane.standing(self, customer: Customer) -> Standing {
  suspect = @suspects.get(customer) else return :free
  if suspect.next_trial is none { :on_trial } else { :between_trials }
}

pub spec fn Lane.moves_only(self, before: Lane<Job>, customer: Customer, to: Standing) -> Bool {
  every other: Customer {
    @standing(other) == if other == customer { to } else { before.standing(other) }
  }
}

// Whether everyone else has the passes, the held jobs and the next trial that it had, if any.
pub spec fn Lane.changes_only(self, before: Lane<Job>, customer: Customer) -> Bool {
  every other: Customer {
    other == customer or identical(@suspects.get(other), before.suspects.get(other))
  }
}

// How many of these jobs are held.
pub spec fn Lane.pending(self, jobs: Selection) -> Int {
  opaque

  @suspects.entry_list().sum(entry => jobs.among(entry.value.tickets()))
}

pub spec fn Lane.has_given_up(self, before: Lane<Job>, tickets: [Ticket<Job>]) -> Bool {
  every jobs: Selection { @pending(jobs) + jobs.among(tickets) == before.pending(jobs) }
}

pub proof fn Lane.pending_is_bounded(self, jobs: Selection) {
  claim 0 <= @pending(jobs) <= @pending(:all_jobs)
}

spec fn Suspect.tickets(self) -> [Ticket<Job>] { @held.items().map(held => held.ticket) }

spec fn Suspect.holds_only(self, customer: Customer) -> Bool {
  every ticket in @tickets() { ticket.customer == customer }
}
