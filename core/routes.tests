test "a route repeats a small shard's last worker, and a large shard has none" {
  var routes = Routes()
  expect routes.get(0) is none
  routes.remember(0, [1, 2, 3, 4, 5], 1)
  expect routes.get(0) is none
  routes.remember(0, [1, 2], 1)
  expect routes.get(0) == [1, 2, 2, 2]
}

test "a customer never gets another's route, or one that was forgotten" (
  steps: List<(Customer, u8?)>,
) {
  var routes = Routes(), plain = Map<Customer, u8?>()
  for (customer, step) in steps {
    plain[customer] = step
    if step is some(worker) {
      routes.remember(customer, [worker], plain.size)
      expect routes.get(customer) == [worker; 4]
    } else {
      routes.forget(customer)
    }

    for other, worker in plain {
      if routes.get(other) is some(route) { expect route[0] == worker }
    }
  }
}
