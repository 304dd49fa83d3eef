type Step = push | pop | move_all

test "it agrees with a Deque" (steps: List<Step>) {
  var queue = Fifo<Text>(), plain = Deque<Text>()
  for number, step in steps {
    match step {
      :push => for part in 0..1 + number % 3 {
        queue.push("{number}.{part}")
        plain.push_back("{number}.{part}")
      }
      :pop => expect queue.pop() == plain.pop_front()
      :move_all => {
        var moved = List.filled(number % 2, Text("earlier"))
        expected = moved + replace(edit plain, Deque()).into_list()
        queue.move_all(edit moved)
        expect moved == expected
      }
    }

    expect queue.size() == plain.size
      and queue.map(item => copy item) == plain.map(item => copy item)
  }
}
