// A first-in, first-out queue for items that come and go in bursts. Unlike a Deque's, its push only
// writes memory, and each burst starts again in the memory that the last one began in.

pub type Fifo<T: Owned> { items: List<T?> = [], head: Size = 0 } where head <= items.size
  // The first `head` items have been popped.
  claim every at, item in @items { (item is none) == (at < @head) }

pub fn Fifo.new() -> Fifo<T> {
  claim result.contents().is_empty()

  Fifo {}
}

// The items that are waiting, oldest first.
pub spec fn Fifo.contents(self) -> [T] {
  opaque

  claim result.size == @items.size - @head
  claim every at, item in result { identical(some(item), @items[@head + at]) }

  @items[@head..].map(item => item else never)
}

pub inline fn Fifo.size(self) -> Size {
  claim result == @contents().size

  @items.size - @head
}

pub inline fn Fifo.is_empty(self) -> Bool { @size() == 0 }

// Returns the item that has this many ahead of it.
internal inline fn Fifo.at(self, place: Int) -> read T {
  proved require 0 <= place < @contents().size
  claim identical(result, @contents()[place])

  @items[@head + place] else never
}

pub inline fn Fifo.push(edit self, take item: T) {
  claim identical(@contents(), (old self).contents() + [item])

  if @head > @items.size / 2 { @close_gap() }
  @items.push(some(item))
}

pub inline fn Fifo.pop(edit self) -> T? {
  spec before = (old self).contents()

  claim if result is some(item) {
    identical([item] + @contents(), before)
  } else {
    before.is_empty() and @contents().is_empty()
  }

  if @is_empty() {
    @close_gap()
    return none
  }

  @head += 1
  @items[@head - 1].take()
}

// Empties the queue, and returns its items, oldest first.
internal fn Fifo.take_all(edit self) -> List<T> {
  claim identical(result, (old self).contents()) and @contents().is_empty()

  var taken = List<T>()
  loop {
    invariant identical(taken + @contents(), (old self).contents())

    taken.push(@pop() else return taken)
  }
}

// Looks at the items oldest first, and stops at the first for which `f` is true.
internal fn Fifo.any(self, f: pure fn(T) -> Bool) -> Bool {
  claim result == @contents().any(f)

  for place in 0..@size() {
    if f(@at(place)) { return true }
  }

  false
}

// Returns `f` of each item, oldest first.
internal fn Fifo.map<T: Owned, U>(self, f: pure fn(T) -> U) -> List<U> {
  claim identical(result, @contents().map(f))

  var results = List<U>()
  for place in 0..@size() { results.push(f(@at(place))) }
  results
}

fn Fifo.close_gap(edit self) {
  claim identical(@contents(), (old self).contents())

  @items.remove_range(0, @head)
  @head = 0
}
