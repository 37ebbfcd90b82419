// The pilot flies the test mount through nights with breaks.
import sim
import tasks
import ./desk { Desk, Orders }
import ./flight {
  Stretch, expect_only_parking, fly, queue, queue_the_long_way_round, report, story, story_so_far,
  take_break, tell, time_by_log, wait_for,
}
import ./logbook { Logbook, Pages }
import ./protocol { Mount }
import ./samples { Place, start_time }
import ./slew { is_parked }
import ./steps { Step, Steps, perform }
import ./test_mount { TestMount }

with Mount = TestMount.new(Place.garden.site()),
  Desk = Orders.new(),
  Logbook = Pages.new(Mount.latest())

// Parking for a break

test "a break parks a mount that's slewing, tracking or flipping, and costs the target nothing" {
  (pause, ending) = each((10s, "ends parked"), (1m, "parked"), (140s, "ends parked"))
  queue("a", -0.5, 30.0, 10m)
  queue("b", 10.0, 60.0, 1m)
  fly(until: 1h, () => {
    _ = tasks.sleep(pause)
    take_break(5m)
    had = Desk.all_jobs()[0].had
    _ = tasks.sleep(299s)
    expect is_parked(Mount.site, Mount.latest())
    expect Desk.queued_jobs().map(job => job.time_left()) == [10m - had, 1m]
  })

  expect_only_parking(Stretch { from: start_time + pause, to: start_time + pause + 5m })
  entries = Logbook.take_unshown()
  expect 10m <= time_by_log(entries, "a").0 <= 10m + 1s
  expect report() == ["a: done, 10 min", "b: done, 1 min"]

  times = entries.filter_map(entry => match entry {
    :event(time, :break_over(_) | :slew_began(_)) if time > start_time + pause =>
      some(time - start_time - pause)
    else => none
  })

  expect 5m <= times[0] <= 5m + 2s and times[1] <= 5m + 15s
  lines = tell(entries)
  stop = lines.find("a stopped for a break") else panic("the log doesn't have the break")
  expect lines[stop + 1..stop + 4] == [ending, "the break is over", "slew to a, east"]
}

test "a slew that a break has stopped ends parked, however short the break" {
  queue_the_long_way_round()
  fly(until: 1h, () => {
    _ = tasks.sleep(1m)
    take_break(5s)
    _ = tasks.sleep(7s)
    expect story_so_far() == ["slew to far, west", "far stopped for a break", "the break is over"]
    expect Logbook.latest().activity == :parking
    wait_for(:slewing("far"))
    expect story_so_far() == ["ends parked", "slew to far, west"]
  })

  expect report() == ["far: done, 0 min"]
}

test "a mount that's still parking when its break ends turns back within 15 seconds" {
  Mount.move_to(Place.twisted_cables.site())
  queue("far", -30.0, 50.0, 5m)
  resumes = each(true, false)
  fly(until: 1h, () => {
    wait_for(:tracking("far"))
    take_break(if resumes { 1h } else { 10s })
    _ = tasks.sleep(10s)
    expect Logbook.latest().activity == :parking
    if resumes { Desk.resume() }
    _ = tasks.sleep(15s)
    expect Logbook.latest().activity is :slewing("far") | :tracking("far")
  })

  lines = story()
  expect lines.count(line => line == "parked") == 1 and lines.has("the break is over") != resumes
}

test "a break that outlasts the night leaves a target unfinished, even one that never rises" {
  queue("a", -20.0, 30.0, 1h)
  queue("never", 0.0, -80.0, 1m)
  fly(until: 10m, () => {
    _ = tasks.sleep(200s)
    take_break(1h)
  })

  expect report() == ["a: unfinished, 2 min", "never: unfinished, 0 min"]
  expect Mount.clock.now() <= start_time + 10m + 1s
}

// What becomes of the target

test "a target that a break stops in a flip is owed what it was at the meridian" {
  queue("a", -0.5, 30.0, 110s)
  fly(until: 1h, () => {
    _ = tasks.sleep(150s)
    take_break(2h)
  })

  entries = Logbook.take_unshown()
  expect Desk.queued_jobs().map(job => job.time_left()) == [110s - time_by_log(entries, "a").0]
  expect tell(entries)[3..] == ["flip to a, east", "a stopped for a break", "ends parked"]
  expect report() == ["a: unfinished, 1 min"]
}

test "a target whose time has just run out when a break comes is done" {
  queue("a", -0.5, 30.0, 110s)
  _ = Desk.begin_visit(0)
  Desk.credit(110s)
  take_break(2h)
  expect story() == ["a stopped for a break", "a is done"] and report() == ["a: done, 1 min"]
}

test "a break during the last of three tries doesn't fail the target" {
  queue("a", 10.0, 85.0, 10s)
  fly(poll_interval: 13h, until: 1000h, () => {
    _ = tasks.sleep(70h)
    take_break(2000h)
  })

  lines = story()
  expect lines.count(line => line.starts_with("a aborted: the mount got there too late")) == 3
  expect lines.last_items(2) == ["a stopped for a break", "ends parked"]
  expect report() == ["a: unfinished, 0 min"]
}

test "a break doesn't bring back a target that has been stopped, while its slew is parking" {
  // In the last case, it's the night's end that stops the target.
  (steps, until, outcome) = each<(List<Step>, Duration, Str)>(
    ([:cancel], 1h, "canceled"),
    ([:stall], 1h, "failed"),
    ([:quit], 1h, "unfinished"),
    ([], 1m, "unfinished"),
  )
  queue_the_long_way_round()
  fly(until: until, () => {
    _ = tasks.sleep(1m)
    _ = perform(steps)
    wait_for(:parking)
    take_break(1s)
    expect Desk.queue_size() == 0
  })

  expect report() == ["far: {outcome}, 0 min"]
  expect not story().has("far stopped for a break")
}

test "after a break, the mount only turns the long way if the time that's left needs it" {
  // The shorter way, the cables end the track 40 minutes after the start.
  (length, is_long_way) = each((1m, false), (15m, true))
  Mount.move_to(Place.twisted_cables.site())
  queue("a", -50.0, 50.0, 30m)
  fly(poll_interval: 10s, until: 2h, () => {
    _ = tasks.sleep(20m)
    take_break(length)
  })

  are_long = Logbook.take_unshown().filter_map(entry => match entry {
    :event(_, :slew_began(departure)) => some(departure.plan.course.approach.end().wrap < 0)
    else => none
  })

  expect are_long == [false, is_long_way] and report() == ["a: done, 30 min"]
}

test "whatever the line loses or delays, a break isn't credited, and the target is then done" {
  set_time_limit(120s)
  Mount.move_to(Place.open_field.site())
  queue("a", -60.0, 80.0, 30s)
  simulate(() => fly(poll_interval: 10s, until: 20h, () => {
    _ = tasks.sleep(1s * Sim.below(30))
    began = Mount.clock.now()
    take_break(1m)
    had = Desk.all_jobs()[0].had
    _ = tasks.sleep(50s)
    if Mount.clock.now() < began + 1m { expect Desk.all_jobs()[0].had == had }
  }))

  expect report() == ["a: done, 0 min"]
}

// Breaks in a paused queue

test "a cancel in a break holds the mount past its end, and keeps the target" {
  queue("a", -20.0, 30.0, 5m)
  fly(until: 1h, () => {
    _ = tasks.sleep(each(10s, 1m))
    take_break(1m)
    Desk.cancel()
    _ = tasks.sleep(10m)
    expect is_parked(Mount.site, Mount.latest())
    expect story().last() == "the break is over; the queue is paused until you resume"
    Desk.resume()
  })

  expect report() == ["a: done, 5 min"]
}

test "whatever came before it, a break says that the queue is paused just if the night won't go on" (
  drawn: Steps,
) {
  set_time_limit(120s)
  steps = drawn.filter(step => step is :wait(_) | :take_break(_) | :cancel | :resume | :stall)
  for _ in 0..8 { queue("a", -60.0, 80.0, 1h) }
  fly(poll_interval: 5s, until: 2h, () => {
    _ = perform(steps.first_items(6))

    // A stall takes a report to notice.
    _ = tasks.sleep(10s)
    _ = Logbook.take_unshown()
    take_break(1m)
    _ = tasks.sleep(5m)
    note = if Mount.latest().motion == :tracking {
      ""
    } else {
      "; the queue is paused until you resume"
    }

    lines = Logbook.take_unshown().map(entry => entry.text())
    expect lines[0] == "taking a break for 1m0s{note}"
    expect lines.any(line => line.ends_with(" the break is over{note}"))
    Desk.quit()
  })
}
