// Infers who is stalling workers. A strike goes only to the customer whose job was running when it
// overran, and never to one whose job was merely queued there.

import ./config { Config }
import ./shards { Customer }

pub type Strikes { by_customer: Map<Customer, List<MonotonicTime>> = Map() }

pub fn Strikes.new() -> Strikes { Strikes {} }

// Records an overrun, and returns whether the customer now has enough to be quarantined.
pub fn Strikes.add(edit self, customer: Customer, now: MonotonicTime, config: Config) -> Bool {
  claim @of(customer) == (old self).recent(customer, now, config) + [now]
  claim result == (@of(customer).size >= config.overruns_to_quarantine)
  claim every other: Customer { other == customer or @of(other) == (old self).of(other) }

  edit times = @by_customer.get_or_insert(customer, [])
  times.retain(time => now - time <= config.overrun_window)
  times.push(now)
  times.size >= config.overruns_to_quarantine
}

pub fn Strikes.forgive(edit self, customer: Customer) {
  claim every other: Customer {
    @of(other) == if other == customer { [] } else { (old self).of(other) }
  }

  @by_customer.swap_remove(customer)
}

pub spec fn Strikes.of(self, customer: Customer) -> [MonotonicTime] {
  @by_customer.get(customer) else []
}

pub spec fn Strikes.recent(
  self,
  customer: Customer,
  now: MonotonicTime,
  config: Config,
) -> [MonotonicTime] {
  @of(customer).filter(time => now - time <= config.overrun_window)
}
