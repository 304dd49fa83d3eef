// A first-in, first-out queue for items that come and go in bursts. Unlike a Deque's, its push only
// writes memory, and it hands over all of its items without moving them.

pub type Fifo<T: Owned> {
  // The older items, with the oldest last, and then the newer ones, with the newest last.
  older: List<T> = [],
  newer: List<T> = [],
}

pub fn Fifo.new() -> Fifo<T> { Fifo {} }

pub inline fn Fifo.size(self) -> Int { @older.size + @newer.size }

pub inline fn Fifo.is_empty(self) -> Bool { @size() == 0 }

pub inline fn Fifo.push(edit self, take item: T) { @newer.push(item) }

pub inline fn Fifo.pop(edit self) -> T? {
  if @older.is_empty() { @turn_over() }
  @older.pop()
}

// Empties the queue onto the end of a list, oldest first. If it can, it just trades lists, so a
// caller that passes the same one each time allocates nothing.
pub fn Fifo.move_all(edit self, edit into: List<T>) {
  while @older.pop() is some(item) { into.push(item) }
  if into.is_empty() { swap(edit into, edit @newer) } else { into.append(replace(edit @newer, [])) }
}

// Returns `f` of each item, oldest first.
pub fn Fifo.map<T: Owned, U>(self, f: fn(T) -> U) -> List<U> {
  var results = List<U>()
  for item in reverse @older { results.push(f(item)) }
  for item in @newer { results.push(f(item)) }
  results
}

// If both lists are empty, this gives the next burst the memory that the last one used.
fn Fifo.turn_over(edit self) {
  swap(edit @older, edit @newer)
  @older.reverse()
}
