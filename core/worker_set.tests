test "each worker has a bit of its own" {
  for number in 0..worker_range {
    var set = WorkerSet.from_list([number])
    expect set.list() == [number] and set.count() == 1
    for other in 0..worker_range { expect set.has(other) == (other == number) }
    set.remove(number)
    expect set.count() == 0
  }
}

test "a WorkerSet agrees with a plain Set" (
  left: List<Worker>,
  right: List<Worker>,
  both: List<Worker>,
) {
  var set = WorkerSet.from_list(left + both)
  other = WorkerSet.from_list(right + both)
  plain = Set.of(left + both)
  plain_other = Set.of(right + both)
  expect set.list() == plain.keys().sorted() and set.count() == plain.size

  set.add_all(other)
  expect set.list() == plain.union(plain_other).keys().sorted()
  set.remove_all(other)
  expect set.list() == plain.difference(plain_other).keys().sorted()
}

test "popping empties a set in rising order" (members: List<Worker>) {
  var set = WorkerSet.from_list(members)
  for worker in Set.of(members).keys().sorted() { expect set.pop() == worker }
  expect set.pop() is none
}

test "a set can start with the first few workers" {
  end = each(0..worker_range)
  expect WorkerSet.below(end).list() == List.filled_by(end, number => Worker(number))
}
