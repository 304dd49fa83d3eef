// A first-in, first-out queue for items that come and go in bursts. Unlike a Deque's, its push only
// writes memory, and each burst starts again in the memory that the last one began in.

// The first `head` items have been popped, and are none.
pub type Fifo<T: Owned> { items: List<T?> = [], head: Size = 0 }

pub fn Fifo.new() -> Fifo<T> { Fifo {} }

pub inline fn Fifo.size(self) -> Int { @items.size - @head }

pub inline fn Fifo.is_empty(self) -> Bool { @size() == 0 }

pub inline fn Fifo.push(edit self, take item: T) {
  if @head > @items.size / 2 { @close_gap() }
  @items.push(some(item))
}

pub inline fn Fifo.pop(edit self) -> T? {
  if @is_empty() {
    @close_gap()
    return none
  }

  @head += 1
  @items[@head - 1].take()
}

// Empties the queue, and returns its items, oldest first.
internal fn Fifo.take_all(edit self) -> List<T> {
  var taken = List<T>()
  while @pop() is some(item) { taken.push(item) }
  taken
}

// Returns `f` of each item, oldest first.
internal fn Fifo.map<T: Owned, U>(self, f: fn(T) -> U) -> List<U> {
  var results = List<U>()
  for slot in @items {
    if slot is some(item) { results.push(f(item)) }
  }

  results
}

fn Fifo.close_gap(edit self) {
  @items.remove_range(0, @head)
  @head = 0
}
