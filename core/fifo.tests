type Step = push | pop | take_all

test "a Fifo agrees with a Deque" (steps: List<Step>) {
  var queue = Fifo<Text>(), plain = Deque<Text>()
  for number, step in steps {
    match step {
      :push => for part in 0..1 + number % 3 {
        queue.push("{number}.{part}")
        plain.push_back("{number}.{part}")
      }
      :pop => expect queue.pop() == plain.pop_front()
      :take_all => expect queue.take_all() == replace(edit plain, Deque()).into_list()
    }

    expect queue.size() == plain.size
      and queue.map(item => copy item) == plain.map(item => copy item)
  }
}

test "a queue that's never empty doesn't keep growing" {
  var queue = Fifo<Int>()
  for number in 0..1000 {
    queue.push(number)
    if number >= 10 { expect queue.pop() == number - 10 }
    expect queue.items.size <= 22
  }
}
