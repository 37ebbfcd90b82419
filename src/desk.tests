import ./samples { start_time }
import ./sky { Coordinates }

fn orders_for(names: [Str]) -> Orders {
  var orders = Orders.new()
  coordinates = Coordinates { right_ascension: 0, declination: 0 }
  for name in names { orders.add(Target { name, coordinates, duration: 1m }) }
  orders
}

test "targets come out in the order that they were queued, without those that were dropped" {
  var orders = orders_for(["a", "b", "c", "b"])
  expect orders.drop("b") == 2
  expect orders.begin_visit()?.target.name == "a"
  expect orders.begin_visit()?.target.name == "c"
  expect orders.begin_visit() is none
}

test "after a cancel, the queue waits both for the mount to park and for a resume" {
  var orders = orders_for(["a"])
  orders.cancel()
  resumes_first = each(true, false)
  if resumes_first { orders.resume() } else { orders.note_parked() }
  expect orders.begin_visit() is none

  if resumes_first { orders.note_parked() } else { orders.resume() }
  expect orders.begin_visit()?.target.name == "a"
}

test "finish waits for the queue, and quit doesn't" {
  var orders = orders_for(["a"])
  orders.finish()
  expect not orders.is_over() and not orders.must_park()

  orders.quit()
  orders.finish()
  expect orders.is_over() and orders.begin_visit() is none
}

test "a target that comes back has its old place, and the time that it has left" {
  var orders = orders_for(["a", "b", "c"])
  expect orders.begin_visit(1)?.target.name == "b"
  orders.credit(20s)
  expect orders.begin_visit()?.target.name == "a"
  orders.keep_waiting(1, Moment.epoch())
  expect orders.queued_jobs().map(job => (job.number, job.time_left())) == [(1, 40s), (2, 1m)]

  orders.finish()
  expect orders.drop("c") == 1 and not orders.has_newcomer() and not orders.is_over()
  expect orders.drop("b") == 1 and orders.is_over()
}

fn time_left_in_queue(orders: Orders) -> List<(Int, Duration)> {
  orders.queued_jobs().map(job => (Int(job.number), job.time_left()))
}

test "a break returns the target to its place at once, and holds the queue until its time is up" {
  var orders = orders_for(["a", "b", "c"])
  _ = orders.begin_visit(1)
  orders.credit(20s)
  expect orders.take_break(5m)?.target.name == "b"
  orders.credit(10s)
  expect time_left_in_queue(orders) == [(0, 1m), (1, 40s), (2, 1m)]

  expect orders.end_visit()
  orders.note_parked()
  expect not orders.note_time(start_time) and not orders.note_time(start_time + 299s)
  expect orders.begin_visit() is none and not orders.has_newcomer()
  expect orders.note_time(start_time + 5m) and not orders.note_time(start_time + 6m)
  expect orders.begin_visit()?.target.name == "a"
}

test "a second break replaces the first, whether it's shorter or longer" {
  var orders = orders_for([])
  length = each(1m, 1h)
  _ = orders.take_break(5m)
  _ = orders.note_time(start_time)
  _ = orders.take_break(length)
  expect not orders.note_time(start_time + 2m)
    and not orders.note_time(start_time + 2m + length - 1ms)
  expect orders.note_time(start_time + 2m + length)
}

test "after a break and a quick resume, the pilot still has to leave its target" {
  var orders = orders_for(["a"])
  _ = orders.begin_visit()
  _ = orders.take_break(5m)
  orders.resume()
  orders.credit(10s)
  expect orders.must_park() and time_left_in_queue(orders) == [(0, 1m)]

  expect orders.end_visit()
  expect orders.begin_visit()?.target.name == "a"
}

test "the end of a break doesn't undo a cancel that came before it or during it" {
  var orders = orders_for(["a"])
  cancels_first = each(true, false)
  if cancels_first { orders.cancel() }
  _ = orders.take_break(1m)
  if not cancels_first { orders.cancel() }
  orders.note_parked()
  expect not orders.note_time(start_time) and orders.note_time(start_time + 1m)
  expect orders.begin_visit() is none

  orders.resume()
  expect orders.begin_visit()?.target.name == "a"
}

test "a target that has had all its time when a break comes is done" {
  var orders = orders_for(["a"])
  _ = orders.begin_visit()
  orders.credit(1m)
  expect orders.take_break(5m)?.outcome() == :done and orders.queue_size() == 0
}

test "finish waits out a break only while a target is queued" {
  var orders = orders_for(["a"])
  _ = orders.take_break(5m)
  orders.finish()
  expect not orders.is_over()
  expect orders.drop("a") == 1 and orders.is_over()
}
