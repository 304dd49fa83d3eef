// A cache of small shards, which spares most jobs a lookup among the customers and another among
// the suspects. Customers that share an entry take turns in it, so a miss is only slower.

import ./shards { Customer }

pub const route_size = 4

// A customer's whole shard. One with fewer workers repeats its last.
pub type Route = [u8; route_size]

type Entry { customer: Customer = 0, route: Route? = none }

// 2^64 divided by the golden ratio, which spreads out numbers that follow a pattern.
const scatter: u64 = 0x9e37_79b9_7f4a_7c15

pub type Routes { entries: List<Entry> = [Entry {}] } where entries.size > 0

pub fn Routes.new() -> Routes {
  claim every customer: Customer { result.get(customer) is none }

  Routes {}
}

pub inline fn Routes.get(self, customer: Customer) -> Route? {
  entry = @entries[@position(customer)]
  if entry.customer == customer { entry.route } else { none }
}

// Does nothing if the shard is too large for a Route.
pub fn Routes.remember(edit self, customer: Customer, shard: [u8], customers: Size) {
  require shard.size > 0
  claim every other: Customer {
    if @get(other) is some(route) {
      route == (old self).get(other) or other == customer and is_route_of(route, shard)
    }
  }

  if shard.size > route_size { return }
  if @entries.size < customers { @entries = List.filled(2 * customers, Entry {}) }
  var route: Route = [0; route_size]
  for i in 0..route_size { route[i] = shard[min(i, shard.size - 1)] }
  @entries[@position(customer)] = Entry { customer, route }
}

pub fn Routes.forget(edit self, customer: Customer) {
  claim every other: Customer {
    if @get(other) is some(route) { other != customer and route == (old self).get(other) }
  }

  @entries[@position(customer)] = Entry {}
}

// Whether a route has all of a shard's workers, and no others.
pub spec fn is_route_of(route: Route, shard: [Int]) -> Bool {
  (every worker in route { shard.has(worker) }) and every worker in shard { route.has(worker) }
}

inline fn Routes.position(self, customer: Customer) -> Int {
  claim 0 <= result < @entries.size

  Int((u64.wrap(customer) *% scatter).mul_high(u64(@entries.size)))
}
