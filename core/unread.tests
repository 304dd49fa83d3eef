test "nothing is kept of a customer whose outcomes have all been read" {
  var unread = Unread<Int>.new()
  for id, customer in [7, 8, 7] {
    unread.push(Outcome<Int> { id, customer, fate: :completed(0) })
  }

  expect unread.has_at_least(2, 7)
  for _ in 0..2 { _ = unread.pop() }
  expect unread.counts == Map.of_pairs([(7, 1)])
  _ = unread.pop()
  expect unread.counts.is_empty()
}
