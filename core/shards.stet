// The record of which workers each customer has. A customer's set of workers is its shard.

import ./config { Config }
import ./rows { Row, block_size, empty_row, is_set }
import ./worker_set { Worker, WorkerSet, is_rising, worker_range }

// The caller's own number for a customer.
pub type Customer = Int

// Why a customer wasn't given a shard.
pub type Refusal =
  | already_assigned
  | wrong_size
  | no_such_worker(Worker)
  | overlaps(Customer)
  | no_shard_left
  | search_limit_reached

pub Refusal is Shown {
  fn text(self) -> Text {
    match self {
      :already_assigned => "the customer already has a shard"
      :wrong_size => "a shard must have shard_size different workers"
      :no_such_worker(worker) => "worker {worker} isn't one that customers can be given"
      :overlaps(other) => "the shard shares more than max_overlap workers with customer {other}"
      :no_shard_left => "every possible shard shares more than max_overlap workers with another"
      :search_limit_reached => "no shard was found within search_limit, though there may be one"
    }
  }
}

// Seats are numbered from 0, with no gaps. When a customer is removed, the last one takes its seat.
pub type Seat = Int

// How many customers had ever been added before this one.
pub type Arrival = Size

pub type Shards {
  pub readonly config: Config,

  // A customer's seat is its position in this Map.
  customers: Map<Customer, Arrival> = Map(),
  pub readonly next_arrival: Arrival = 0,

  // Each seat's workers. Only proofs use this, and the claims tie the fields below to it.
  shards: ProofOnly<List<List<Worker>>> = proof_only([]),

  // Each seat's `shard_size` workers, in rising order.
  members: List<u8> = [],

  // The same facts the other way around. For each block of seats there's a row for each worker,
  // which says who has that worker, so a shard is compared with a whole block at once.
  blocks: List<List<Row>> = [],

  // How many customers each worker has.
  pub readonly crowding: List<Size>,

  // All of those customers' workers. This is only kept if the overlap limit is 0 or 1, when a pair
  // of workers is in at most one shard.
  pub readonly neighbors: List<WorkerSet>,
}
  where 0 <= config.max_overlap < config.shard_size <= config.workers < worker_range,
    crowding.size == config.workers,
    neighbors.size == config.workers
  claim @shards.size == @customers.size
  claim every shard in @shards { is_shard(shard, @config) }

  // No two customers share more workers than the overlap limit.
  claim every later in 0..@shards.size {
    every earlier in 0..later {
      overlap(@shards[later], @shards[earlier]) <= @config.max_overlap
    }
  }

  claim every worker, crowd in @crowding { crowd == @shards.count(shard => shard.has(worker)) }
  claim members_match(@members, @shards, @config.shard_size)
  claim blocks_match(@blocks, @shards, @config.workers)

pub fn Shards.new(config: Config) -> Shards {
  require 0 <= config.max_overlap < config.shard_size <= config.workers < worker_range
  claim result.config == config
  claim every customer: Customer { result.of(customer).is_empty() }

  Shards {
    config,
    crowding: List.filled(config.workers, 0),
    neighbors: List.filled(config.workers, WorkerSet()),
  }
}

pub fn Shards.size(self) -> Size { @customers.size }

pub fn Shards.seat(self, customer: Customer) -> Seat? { @customers.position(customer) }

pub fn Shards.customer_at(self, seat: Seat) -> Customer {
  require 0 <= seat < @size()

  @customers.key_at(seat)
}

pub fn Shards.arrival_at(self, seat: Seat) -> Arrival {
  require 0 <= seat < @size()

  @customers.value_at(seat)
}

pub fn Shards.workers_at(self, seat: Seat) -> [u8] {
  require 0 <= seat < @size()
  claim result == @shards[seat]

  @members[seat * @config.shard_size..][..@config.shard_size]
}

// Returns a customer's workers, in rising order.
pub fn Shards.get(self, customer: Customer) -> List<Worker>? {
  claim if result is some(workers) {
    workers == @of(customer) and is_shard(workers, @config)
  } else {
    @of(customer).is_empty()
  }

  @workers_at(try @seat(customer)).map(worker => Worker(worker))
}

// A customer's workers, of which a stranger has none.
pub spec fn Shards.of(self, customer: Customer) -> [Int] {
  claim result.is_empty() or is_shard(result, @config)

  if @customers.position(customer) is some(seat) { @shards[seat] } else { [] }
}

pub fn Shards.assign(edit self, customer: Customer, shard: WorkerSet) fails Refusal {
  claim @config == old @config
  claim if fails { identical(self, old self) }
  claim if succeeds {
    (old self).of(customer).is_empty()
      and every worker: Worker { @of(customer).has(worker) == shard.has(worker) }
  }

  claim every other: Customer { other == customer or @of(other) == (old self).of(other) }

  // Each refusal gives a true reason.
  claim fails :already_assigned == not (old self).of(customer).is_empty()
  claim if fails :wrong_size { shard.list().size != @config.shard_size }
  claim if fails :no_such_worker(worker) { shard.has(worker) and worker >= @config.workers }
  claim if fails :overlaps(other) { overlap(shard.list(), @of(other)) > @config.max_overlap }
  claim never fails :no_shard_left | :search_limit_reached

  if @customers.has(customer) { fail :already_assigned }
  workers = shard.list()
  if workers.size != @config.shard_size { fail :wrong_size }
  for worker in workers {
    if worker >= @config.workers { fail :no_such_worker(worker) }
  }

  if @sharing(workers, @config.max_overlap + 1).min_by(seat => @arrival_at(seat)) is some(seat) {
    fail :overlaps(@customer_at(seat))
  }

  @add(customer, workers)
}

// Frees a customer's shard for others.
internal fn Shards.remove(edit self, customer: Customer) {
  proved require not @of(customer).is_empty()
  claim @config == old @config and @of(customer).is_empty()
  claim every other: Customer { other == customer or @of(other) == (old self).of(other) }

  seat = @seat(customer) else never
  last = @customers.size - 1
  freed = @workers_at(seat).map(worker => Worker(worker))
  moved = @workers_at(last).map(worker => Worker(worker))
  remove_members(edit @members, seat, @config.shard_size, @shards)
  remove_from_blocks(edit @blocks, seat, freed, last, moved, @config.workers, @shards)
  shard = WorkerSet.from_list(freed)
  proof keeps_the_rest(@shards, seat, @config)
  for done, worker in freed {
    invariant every other, crowd in @crowding {
      crowd == (old @crowding)[other] - Int(freed[..done].has(other))
    }

    @neighbors[worker].remove_all(shard)
    @crowding[worker] -= 1
  }

  @customers.swap_remove(customer)
  @shards = proof_only(without_seat(@shards, seat))
}

// Returns the seats of the customers that have at least this many of these workers, in rising
// order. With `including`, they have to have that one.
internal fn Shards.sharing(
  self,
  workers: [Worker],
  at_least: Int,
  including: Worker? = none,
) -> List<Seat> {
  require 1 <= at_least <= worker_range
  proved require are_assignable(workers, including, @config)
  claim every seat: Seat {
    result.has(seat) == @shares(seat, workers, at_least, including)
  }

  if at_least <= 4 {
    count_shared<2>(self, workers, at_least, including)
  } else {
    count_shared<8>(self, workers, at_least, including)
  }
}

simd fn count_shared<width>(
  taken: Shards,
  workers: [Worker],
  at_least: Int,
  including: Worker?,
) -> List<Seat> {
  require 1 <= at_least <= 1 << width
  proved require are_assignable(workers, including, taken.config)
  claim every seat: Seat {
    result.has(seat) == taken.shares(seat, workers, at_least, including)
  }

  var seats = List<Seat>()
  for number, block in taken.blocks {
    invariant every seat: Seat {
      seats.has(seat)
        == (seat < number * block_size and taken.shares(seat, workers, at_least, including))
    }

    var found = rows.set_in_at_least<width>(block, workers, at_least)
    if including is some(worker) { rows.intersect(edit found, block[worker]) }

    // A place's tally in the rows is that seat's overlap with the workers.
    prove every place in 0..block_size {
      is_set(found, place)
        == taken.shares(number * block_size + place, workers, at_least, including)
    }

    rows.push_places(edit seats, found, number * block_size)
  }

  seats
}

fn Shards.add(edit self, customer: Customer, workers: [Worker]) {
  proved require not @customers.has(customer) and is_shard(workers, @config)
  proved require every other in @shards { overlap(workers, other) <= @config.max_overlap }
  claim @config == old @config and @of(customer) == workers
  claim every other: Customer { other == customer or @of(other) == (old self).of(other) }

  seat = @customers.size
  add_members(edit @members, workers, @shards)
  add_to_blocks(edit @blocks, workers, seat, @config.workers, @shards)
  shard = WorkerSet.from_list(workers)
  for done, worker in workers {
    invariant every other, crowd in @crowding {
      crowd == (old @crowding)[other] + Int(workers[..done].has(other))
    }

    if @config.max_overlap <= 1 { @neighbors[worker].add_all(shard) }
    @crowding[worker] += 1
  }

  @customers[customer] = @next_arrival
  @next_arrival += 1
  @shards = proof_only(@shards + [workers])
}

fn add_members(edit members: List<u8>, workers: [Worker], shards: ProofOnly<List<List<Worker>>>) {
  proved require members_match(members, shards, workers.size)
  claim members_match(members, shards + [workers], workers.size)

  for worker in workers { members.push(u8(worker)) }
}

fn add_to_blocks(
  edit blocks: List<List<Row>>,
  workers: [Worker],
  seat: Size,
  count: Size,
  shards: ProofOnly<List<List<Worker>>>,
) {
  proved require blocks_match(blocks, shards, count) and seat == shards.size
  proved require every worker in workers { worker < count }
  claim blocks_match(blocks, shards + [workers], count)

  if seat % block_size == 0 { blocks.push(List.filled(count, empty_row)) }
  mark(edit blocks[seat / block_size], workers, seat % block_size)
}

fn mark(edit block: [Row], workers: [Worker], place: Int) {
  require 0 <= place < block_size
  proved require every worker in workers { worker < block.size }
  claim is_marked(block, old block, workers, place)

  for worker in workers { rows.set(edit block[worker], place) }
}

fn remove_members(
  edit members: List<u8>,
  seat: Size,
  size: Size,
  shards: ProofOnly<List<List<Worker>>>,
) {
  proved require members_match(members, shards, size) and seat < shards.size
  claim members_match(members, without_seat(shards, seat), size)

  end = members.size - size
  for i in 0..size { members[seat * size + i] = members[end + i] }
  members.truncate(end)
}

fn remove_from_blocks(
  edit blocks: List<List<Row>>,
  seat: Size,
  freed: [Worker],
  last: Size,
  moved: [Worker],
  count: Size,
  shards: ProofOnly<List<List<Worker>>>,
) {
  proved require blocks_match(blocks, shards, count) and seat <= last and last == shards.size - 1
  proved require freed == shards[seat] and moved == shards[last]
  proved require freed.all(worker => worker < count) and moved.all(worker => worker < count)
  claim blocks_match(blocks, without_seat(shards, seat), count)

  unmark(edit blocks[seat / block_size], freed, seat % block_size)
  mark(edit blocks[seat / block_size], moved, seat % block_size)
  unmark(edit blocks[last / block_size], moved, last % block_size)
  if last % block_size == 0 { _ = blocks.pop() }
}

fn unmark(edit block: [Row], workers: [Worker], place: Int) {
  require 0 <= place < block_size
  proved require every worker in workers { worker < block.size }
  claim is_unmarked(block, old block, workers, place)

  for worker in workers { rows.clear(edit block[worker], place) }
}

// The shards that are left when the last one has taken this seat.
spec fn without_seat(shards: [List<Worker>], seat: Int) -> [List<Worker>] {
  require 0 <= seat < shards.size
  claim result.size == shards.size - 1
  claim every at, shard in result {
    shard == shards[if at == seat { shards.size - 1 } else { at }]
  }

  last = shards.size - 1
  if seat == last {
    shards[..last]
  } else {
    shards[..seat] + [shards[last]] + shards[seat + 1..last]
  }
}

// How many of one shard's workers the other has too.
pub spec fn overlap(one: [Int], other: [Int]) -> Int { one.count(worker => other.has(worker)) }

// Whether these are `shard_size` different workers, none of which is the lane's.
pub spec fn is_shard(workers: [Int], config: Config) -> Bool {
  workers.size == config.shard_size
    and is_rising(workers)
    and every worker in workers { 0 <= worker < config.workers }
}

pub spec fn are_assignable(workers: [Int], including: Worker?, config: Config) -> Bool {
  workers.all(worker => worker < config.workers) and (including else 0) < config.workers
}

pub spec fn Shards.shares(
  self,
  seat: Int,
  workers: [Int],
  at_least: Int,
  including: Worker?,
) -> Bool {
  0 <= seat < @shards.size
    and overlap(workers, @shards[seat]) >= at_least
    and if including is some(worker) { @shards[seat].has(worker) }
}

spec fn members_match(members: [u8], shards: [List<Int>], size: Int) -> Bool {
  members.size == shards.size * size and every seat, shard in shards {
    0 <= seat * size <= seat * size + size <= members.size
      and members[seat * size..seat * size + size] == shard
  }
}

spec fn blocks_match(blocks: [List<Row>], shards: [List<Int>], count: Int) -> Bool {
  blocks.size == (shards.size + block_size - 1) / block_size and every number, block in blocks {
    block.size == count and every worker, row in block {
      every place in 0..block_size {
        seat = number * block_size + place
        is_set(row, place) == (seat < shards.size and shards[seat].has(worker))
      }
    }
  }
}

// Whether the only change to a block is that these workers' rows have this place set.
spec fn is_marked(block: [Row], before: [Row], workers: [Int], place: Int) -> Bool {
  block.size == before.size and every worker, row in block {
    every other in 0..block_size {
      is_set(row, other)
        == (is_set(before[worker], other) or other == place and workers.has(worker))
    }
  }
}

// Whether the only change to a block is that these workers' rows have this place clear.
spec fn is_unmarked(block: [Row], before: [Row], workers: [Int], place: Int) -> Bool {
  block.size == before.size and every worker, row in block {
    every other in 0..block_size {
      is_set(row, other)
        == (is_set(before[worker], other) and not (other == place and workers.has(worker)))
    }
  }
}

// The overlap limit holds for any two customers, in either order.
pub proof fn keeps_overlap_limit(taken: Shards, one: Customer, other: Customer) {
  require one != other
  claim overlap(taken.of(one), taken.of(other)) <= taken.config.max_overlap

  overlap_is_symmetric(taken.of(one), taken.of(other))
}

// The last shard moves ahead of others, so it's compared with them the other way around.
proof fn keeps_the_rest(shards: [List<Worker>], seat: Int, config: Config) {
  require 0 <= seat < shards.size
  require every shard in shards { is_shard(shard, config) }
  require every later in 0..shards.size {
    every earlier in 0..later {
      overlap(shards[later], shards[earlier]) <= config.max_overlap
    }
  }

  spec rest = without_seat(shards, seat)
  claim every later in 0..rest.size {
    every earlier in 0..later { overlap(rest[later], rest[earlier]) <= config.max_overlap }
  }

  claim every worker: Worker {
    rest.count(shard => shard.has(worker)) + Int(shards[seat].has(worker))
      == shards.count(shard => shard.has(worker))
  }

  spec last = shards[shards.size - 1]
  prove every shard in shards { overlap(shard, last) == overlap(last, shard) } by {
    overlap_is_symmetric(shard, last)
  }
}

proof fn overlap_is_symmetric(one: [Int], other: [Int]) {
  require is_rising(one), is_rising(other)
  claim overlap(one, other) == overlap(other, one)

  if one.last() is some(last) { overlap_is_symmetric(one[..one.size - 1], other) }
}
