// How jobs reach the cleaner. tests/cleanups.tests has the cleanups themselves.

import ../tests/example_pool { Jobs, Work, triangle }

with Jobs = triangle()

test "the cleaner takes a refused job whose caller was stopped, and no other caller's" {
  _ = Jobs.close()
  expect Jobs.accept(0, :slow) fails Refused { reason: :closed, .. }
  tasks.isolated(() => {
    _ = Jobs.accept(0, :quick) catch _ { return }
  })

  expect Jobs.take_discard() == :quick and Jobs.take_discard() is none
  expect Jobs.take_refused(tasks.current_unit()) == :slow
}

test "a worker that's also the cleaner is told when a cleanup is due, and no other worker is"
    with Jobs = Pool<Work, Worker>.new(Config { workers: 253, lane_workers: 1 }) {
  expect Jobs.start(253, tasks.current_unit()) is none
  expect submit(Jobs, 0, :quick) fails :unknown_customer
  expect Jobs.start(252, tasks.current_unit()) is none
  expect Jobs.start(253, tasks.current_unit()) fails :cleanup_due
}
