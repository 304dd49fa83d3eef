// Keeps the outcomes that a test's pool delivers, and panics if a job gets a second one.

import shardpool { Ending, Fate, JobId, Outcome }

data Delivery<Output: Owned> { outcome: Outcome<Ending<Output>>, time: MonotonicTime }

pub port type Ledger<Output: Copy + Owned> { deliveries: Map<JobId, Delivery<Output>> = Map() }

pub fn Ledger.new() -> Ledger<Output> { Ledger {} }

pub fn Ledger.add(edit self, outcome: Outcome<Ending<Output>>) {
  if @deliveries.has(outcome.id) { panic("a job had two outcomes") }
  @deliveries[outcome.id] = Delivery { outcome, time: Clock.monotonic() }
}

pub fn Ledger.size(self) -> Size { @deliveries.size }

// Returns the outcomes in order of id.
pub fn Ledger.all(self) -> List<Outcome<Ending<Output>>> {
  @deliveries.map((_, delivery) => delivery.outcome).sorted_by(outcome => outcome.id)
}

pub fn Ledger.fate(self, id: JobId) -> Fate<Ending<Output>>? { @deliveries.get(id)?.outcome.fate }

pub fn Ledger.delivered_at(self, id: JobId) -> MonotonicTime? { @deliveries.get(id)?.time }
