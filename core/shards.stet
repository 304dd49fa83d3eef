// The record of which workers each customer has. A customer's set of workers is its shard.

import ./config { Config }
import ./worker_set { Worker, WorkerSet }

const row_words = 8
const block_size = 64 * row_words

// The caller's own number for a customer.
pub type Customer = Int

// Why a customer wasn't given a shard.
pub type Refusal =
  | already_assigned
  | wrong_size
  | no_such_worker(Worker)
  | overlaps(Customer)
  | no_shard_left
  | search_limit_reached

pub Refusal is Shown {
  fn text(self) -> Text {
    match self {
      :already_assigned => "the customer already has a shard"
      :wrong_size => "a shard must have shard_size different workers"
      :no_such_worker(worker) => "worker {worker} isn't one that customers can be given"
      :overlaps(other) => "the shard shares more than max_overlap workers with customer {other}"
      :no_shard_left => "every possible shard shares more than max_overlap workers with another"
      :search_limit_reached => "no shard was found within search_limit, though there may be one"
    }
  }
}

// A customer's seat is its position in the order that they were added.
pub type Seat = Int

// One bit for each of the customers in a block of seats.
type Row = [u64; row_words]

pub type Shards {
  pub readonly config: Config,
  customers: Map<Customer, Seat> = Map(),

  // Each seat's `shard_size` workers, in rising order.
  members: List<u8> = [],

  // The same facts the other way around. For each block of seats there's a row for each worker,
  // which says who has that worker, so a shard is compared with a whole block at once.
  rows: List<Row> = [],

  // How many customers each worker has, and all of those customers' workers.
  pub readonly crowding: List<Int>,
  pub readonly neighbors: List<WorkerSet>,
}

pub fn Shards.new(config: Config) -> Shards {
  require 0 <= config.max_overlap < config.shard_size <= config.workers < 256
  claim result.is_valid()

  Shards {
    config,
    crowding: List.filled(config.workers, 0),
    neighbors: List.filled(config.workers, WorkerSet()),
  }
}

pub fn Shards.size(self) -> Int { @customers.size }

pub fn Shards.seat(self, customer: Customer) -> Seat? { @customers.position(customer) }

pub fn Shards.customer_at(self, seat: Seat) -> Customer { @customers.key_at(seat) }

pub fn Shards.workers_at(self, seat: Seat) -> [u8] {
  @members[seat * @config.shard_size..][..@config.shard_size]
}

pub fn Shards.shard_at(self, seat: Seat) -> WorkerSet {
  var shard = WorkerSet()
  for worker in @workers_at(seat) { shard.add(worker) }
  shard
}

pub fn Shards.get(self, customer: Customer) -> WorkerSet? { @shard_at(try @seat(customer)) }

pub fn Shards.assign(edit self, customer: Customer, shard: WorkerSet) fails Refusal {
  spec was_valid = (old self).is_valid()

  claim if fails { identical(self, old self) }
  claim if succeeds {
    shard.count() == @config.shard_size
      and @customers.has(customer)
      and not (old @customers).has(customer)
  }

  tested claim if was_valid { @is_valid() }
  tested claim if was_valid and succeeds { @get(customer) == shard }
  tested claim if was_valid {
    every other, _ in old @customers { @get(other) == (old self).get(other) }
  }

  // The new shard is within the overlap limit of every other.
  tested claim if was_valid and succeeds {
    every other, _ in old @customers {
      @get(other) is some(theirs) and shard.overlap(theirs) <= @config.max_overlap
    }
  }

  // An overlap is only given as the reason when there is one.
  tested claim if was_valid and fails :overlaps(other) {
    @get(other) is some(theirs) and shard.overlap(theirs) > @config.max_overlap
  }

  if @customers.has(customer) { fail :already_assigned }
  if shard.count() != @config.shard_size { fail :wrong_size }
  workers = shard.list()
  for worker in workers {
    if worker >= @config.workers { fail :no_such_worker(worker) }
  }

  if @sharing(workers, @config.max_overlap + 1).first() is some(seat) {
    fail :overlaps(@customer_at(seat))
  }

  @add(customer, workers)
}

// Returns the seats of the customers that have at least this many of these workers, in rising
// order. With `including`, they have to have that one. None of the workers may be the lane's.
pub fn Shards.sharing(
  self,
  workers: [Worker],
  at_least: Int,
  including: Worker? = none,
) -> List<Seat> {
  if at_least <= 4 {
    count_shared<2>(self, workers, at_least, including)
  } else {
    count_shared<8>(self, workers, at_least, including)
  }
}

// Each customer has a binary counter, with one bit in each of `width` rows. It starts `at_least`
// short of overflowing, so a carry out of the top marks a customer that has enough.
simd fn count_shared<width>(
  taken: Shards,
  workers: [Worker],
  at_least: Int,
  including: Worker?,
) -> List<Seat> {
  require 1 <= at_least <= 1 << width

  var start = [[u64(0); row_words]; width], seats = List<Seat>()
  for digit in 0..width {
    if (((1 << width) - at_least) >> digit) & 1 == 1 { start[digit] = [~u64(0); row_words] }
  }

  for block in 0..taken.rows.size / taken.config.workers {
    rows = taken.rows[block * taken.config.workers..][..taken.config.workers]
    var digits = copy start, found = [u64(0); row_words]
    for worker in workers {
      var carry = rows[worker]
      for digit in 0..width {
        bits = digits[digit]
        for k in 0..row_words { digits[digit][k] = bits[k] ^ carry[k] }
        for k in 0..row_words { carry[k] &= bits[k] }
      }

      for k in 0..row_words { found[k] |= carry[k] }
    }

    if including is some(worker) {
      for k in 0..row_words { found[k] &= rows[worker][k] }
    }

    // Few words have a customer, and a branch for each word would often be mispredicted.
    var words: u32 = 0
    for k in 0..row_words {
      words |= if found[k] != 0 { u32(1) << k } else { 0 }
    }

    while words != 0 {
      k = words.trailing_zeros()
      seats.push(block * block_size + k * 64 + found[k].trailing_zeros())
      found[k] &= found[k] - 1
      words &= words - u32(found[k] == 0)
    }
  }

  seats
}

fn Shards.add(edit self, customer: Customer, workers: [Worker]) {
  seat = @customers.size
  if seat % block_size == 0 { @rows.grow_by(@config.workers, [0; row_words]) }
  shard = WorkerSet.from_list(workers)
  for worker in workers {
    @neighbors[worker].add_all(shard)
    @members.push(u8(worker))
    @rows[seat / block_size * @config.workers + worker][seat / 64 % row_words] |= u64(1)
      << (seat % 64)
    @crowding[worker] += 1
  }

  @customers[customer] = seat
}

// Whether `members`, `rows` and `crowding` describe the same shards, each of the full size.
spec fn Shards.is_valid(self) -> Bool {
  0 <= @config.max_overlap < @config.shard_size <= @config.workers < 256
    and @members.size == @customers.size * @config.shard_size
    and @members.all(worker => worker < @config.workers)
    and @rows.size == @customers.size.ceil_div(block_size) * @config.workers
    and @crowding.size == @config.workers
    and @crowding.sum() == @members.size
    and @rows.sum(row => row.sum(word => word.count_ones())) == @members.size
    and every seat in 0..@customers.size {
      @customers.value_at(seat) == seat
        and @shard_at(seat).count() == @config.shard_size
        and every worker in @workers_at(seat) {
          row = @rows[seat / block_size * @config.workers + worker]
          (row[seat / 64 % row_words] >> (seat % 64)) & 1 == 1
        }
    }
}
