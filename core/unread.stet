// The outcomes that haven't been read, oldest first, and how many of them are each customer's.
//
// A lookup for every outcome would slow down a pool whose reader keeps up. So outcomes are only
// counted by customer once there are enough of them to matter, and then each is counted once.

import ./fifo { Fifo }
import ./jobs { Outcome }
import ./shards { Customer }

pub type Unread<Output: Owned> {
  queue: Fifo<Outcome<Output>> = Fifo(),

  // Each customer's share of the oldest `counted` outcomes. One with none has no entry, since it
  // may have left.
  counts: Map<Customer, Int> = Map(),
  counted: Size = 0,
}
  claim @counted <= @queue.contents().size
  claim every customer: Customer {
    (@counts.get(customer) else 0) == share(@queue.contents()[..@counted], customer)
  }

  claim every customer: Customer { @counts.get(customer) != 0 }

pub fn Unread.new() -> Unread<Output> {
  claim result.contents().is_empty()

  Unread {}
}

pub spec fn Unread.contents(self) -> [Outcome<Output>] { @queue.contents() }

// How many of these outcomes are this customer's, whatever their fates.
pub spec fn share<Output: Owned>(outcomes: [Outcome<Output>], customer: Customer) -> Int {
  outcomes.count(outcome => outcome.customer == customer)
}

pub inline fn Unread.size(self) -> Size { @queue.size() }

pub inline fn Unread.has_at_least(edit self, limit: Int, customer: Customer) -> Bool {
  claim result == (share(@contents(), customer) >= limit)
  claim identical(@contents(), (old self).contents())

  if @size() < limit { return false }
  @count_the_rest()
  (@counts.get(customer) else 0) >= limit
}

pub inline fn Unread.push(edit self, take outcome: Outcome<Output>) {
  claim identical(@contents(), (old self).contents() + [outcome])

  @queue.push(outcome)
}

pub inline fn Unread.pop(edit self) -> Outcome<Output>? {
  claim if result is some(outcome) {
    identical([outcome] + @contents(), (old self).contents())
  } else {
    (old self).contents().is_empty() and @contents().is_empty()
  }

  if @counted > 0 {
    customer = @queue.at(0).customer

    // The counted outcomes are about to lose their first, which is this customer's.
    prove every other: Customer {
      share(@contents()[..@counted], other)
        == Int(other == customer) + share(@contents()[1..][..@counted - 1], other)
    }

    edit count = @counts.get_or_insert(customer, 0)
    count -= 1
    if count == 0 { @counts.swap_remove(customer) }
    @counted -= 1
  }

  @queue.pop()
}

// Gives up all of the outcomes, in exchange for an empty queue.
pub fn Unread.trade(edit self, edit empty: Fifo<Outcome<Output>>) {
  claim identical(empty.contents(), (old self).contents())
  claim identical(@contents(), (old empty).contents())

  swap(edit @queue, edit empty)
  if @counted > 0 { @counts.clear() }
  @counted = 0
}

fn Unread.count_the_rest(edit self) {
  claim @counted == @contents().size and identical(@contents(), (old self).contents())

  for place in @counted..@queue.size() { @counts.increment(@queue.at(place).customer) }
  @counted = @queue.size()
}
