import ./sky { Coordinates }

fn orders_for(names: [Str]) -> Orders {
  var orders = Orders.new()
  coordinates = Coordinates { right_ascension: 0, declination: 0 }
  for name in names { orders.add(Target { name, coordinates, duration: 1m }) }
  orders
}

test "targets come out in the order that they were queued, without those that were dropped" {
  var orders = orders_for(["a", "b", "c", "b"])
  expect orders.drop("b") == 2
  expect orders.next_target()?.target.name == "a"
  expect orders.next_target()?.target.name == "c"
  expect orders.next_target() is none
}

test "after a cancel, the queue waits both for the mount to park and for a resume" {
  var orders = orders_for(["a"])
  orders.cancel()
  resumes_first = each(true, false)
  if resumes_first { orders.resume() } else { orders.note_parked() }
  expect orders.next_target() is none

  if resumes_first { orders.note_parked() } else { orders.resume() }
  expect orders.next_target()?.target.name == "a"
}

test "finish waits for the queue, and quit doesn't" {
  var orders = orders_for(["a"])
  orders.finish()
  expect not orders.is_over() and not orders.must_park()

  orders.quit()
  orders.finish()
  expect orders.is_over() and orders.next_target() is none
}

test "a target that comes back has its old place, and the time that it has left" {
  var orders = orders_for(["a", "b", "c"])
  expect orders.next_target(1)?.target.name == "b"
  orders.credit(20s)
  expect orders.next_target()?.target.name == "a"
  orders.keep_waiting(1, Moment.epoch())
  expect orders.waiting().map(job => (job.number, job.time_left())) == [(1, 40s), (2, 1m)]

  orders.finish()
  expect orders.drop("c") == 1 and not orders.has_newcomer() and not orders.is_over()
  expect orders.drop("b") == 1 and orders.is_over()
}
