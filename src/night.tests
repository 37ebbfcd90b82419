// The pilot flies the test mount through nights that have an end.
import random
import tasks
import ./desk { Desk, Orders }
import ./flight {
  Stretch, below_mask, ends_clean, expect_only_parking, field_with_mast, fly, queue,
  queue_the_long_way_round, report, story, take_break, time_by_log, wait_for,
}
import ./job
import ./logbook { Logbook, Pages }
import ./planner
import ./protocol { Mount }
import ./samples { Place, start_time }
import ./site { Site }
import ./sky
import ./steps { Seconds, Step, Steps, perform, time_asked }
import ./test_mount { TestMount }

with Mount = TestMount.new(Place.garden.site()),
  Desk = Orders.new(),
  Logbook = Pages.new(Mount.latest())

// The night's end

test "at the night's end the mount parks, whether it's slewing, tracking or flipping" {
  (length, ending) = each((10s, "ends parked"), (1m, "parked"), (140s, "ends parked"))
  queue("a", -0.5, 30.0, 1h)
  queue("never", 10.0, 60.0, 1m)
  fly(until: length, () => {
    _ = tasks.sleep(length + 1500ms)
    expect Logbook.latest().activity == :parking
  })

  lines = story()
  expect lines.last_items(2) == ["a stopped: the night has ended", ending]
  expect lines.has("flip to a, east") == (length == 140s)
  expect Desk.queue_size() == 1
}

test "a target whose time is up just after the night's end is said to be stopped" {
  queue("a", -20.0, 0.0, 50s)
  fly(poll_interval: 1m, until: 100s, () => {})
  expect story()[2..] == ["a stopped: the night has ended", "parked"]
  expect report() == ["a: unfinished, 0 min"]
}

test "time after the night's end doesn't count, however late the mount's report comes" {
  // It's first seen tracking after 5 minutes, and next after 10.
  queue("a", 10.0, 30.0, each(2m, 3m))
  fly(poll_interval: 5m, until: 450s, () => {})
  expect report() == [
    if Desk.all_jobs()[0].target.duration == 2m {
      "a: done, 2 min"
    } else {
      "a: unfinished, 2 min"
    },
  ]
}

test "whatever the line loses or delays, the mount is only sent to park after the night's end" {
  set_time_limit(120s)
  Mount.move_to(Place.open_field.site())
  queue("rising", -89.95, 0.0, 1h)
  queue("up", -60.0, 80.0, 10s)
  simulate(() => fly(poll_interval: 10s, until: 1m, () => {}))
  var has_ended = false
  for call in Mount.exchange.calls {
    expect not (has_ended and call.args.line.contains("TRACK"))
    if call.result is :ok(line) and protocol.parse_reply(line) is some(reply) {
      has_ended = has_ended or reply.telemetry.time >= start_time + 1m
    }
  }

  expect report()[0] == "rising: unfinished, 0 min"
}

// Waiting for a target

test "a target waits in its place until it has risen, but doesn't take the mount from another" {
  Mount.move_to(Place.open_field.site())
  queue("rising", -90.5, 0.0, 1m)
  queue("hidden", 0.0, -80.0, 1m)
  queue("up", -20.0, 30.0, 5m)
  queue("later", -20.0, 40.0, 1m)
  fly(until: 1h, () => {})
  expect story().filter(line => line != "ends tracking") == [
    "rising is waiting: {below_mask}",
    "hidden refused: {below_mask}",
    "slew to up, west",
    "up is done",
    "slew to rising, west",
    "rising is done",
    "slew to later, west",
    "later is done",
    "parked",
  ]
}

test "a target is hidden if it rises just after the end, and waits if it rises just before" {
  // It clears the mask and its margin after about 20m30s.
  (length, first_line, outcome) = each(
    (20m, "a refused: {below_mask}", "a: hidden, 0 min"),
    (21m, "a is waiting: {below_mask}", "a: unfinished, 0 min"),
  )
  Mount.move_to(Place.open_field.site())
  queue("a", -94.95, 0.0, 10m)
  fly(until: length, () => {})
  expect story()[0] == first_line and report() == [outcome]
}

test "a target that passes behind a mast waits, and then gets the rest of its time" {
  Mount.move_to(field_with_mast())
  queue("a", -54.0, 0.0, 6m)
  fly(until: 1h, () => {})
  expect story() == [
    "slew to a, west",
    "ends tracking",
    "a has reached the horizon mask",
    "a is waiting: {below_mask}",
    "parked",
    "slew to a, west",
    "ends tracking",
    "a is done",
    "parked",
  ]
}

test "a target that sets is refused at once, even if another is ready to take the mount" {
  Mount.move_to(Place.open_field.site())
  queue("rising", -90.3, 0.0, 1h)
  queue("setting", 89.0, 0.0, 1h)
  fly(until: 10m, () => {})
  expect report() == ["rising: unfinished, 5 min", "setting: hidden, 2 min"]
}

test "a target with no path to it waits, and is hidden once it has set" {
  Mount.move_to(Place.tall_tree.site())
  queue("a", 97.5, 20.0, 1m)
  fly(poll_interval: 30s, until: 2h, () => {})
  expect story() == [
    "a is waiting: no path to it was found that stays above the horizon mask",
    "a refused: {below_mask}",
  ]
}

test "a cancel while the mount waits only pauses the queue" {
  Mount.move_to(Place.open_field.site())
  queue("a", -90.5, 0.0, 1m)
  fly(until: 1h, () => {
    _ = tasks.sleep(30s)
    Desk.cancel()
    _ = tasks.sleep(10m)
    expect story() == ["a is waiting: {below_mask}"] and Desk.queue_size() == 1
    Desk.resume()
  })

  expect report() == ["a: done, 1 min"]
}

test "a mount that's parking to wait turns back for a target that comes into reach" {
  queue_the_long_way_round()
  queue("rising", -74.6, 0.0, 1m)
  fly(until: 1h, () => {
    wait_for(:parking)
    _ = tasks.sleep(40s)
    expect Logbook.latest().activity is :slewing("rising") | :tracking("rising")
  })

  expect story().filter(line => line == "parked" or line.contains("rising"))
    == ["rising is waiting: {below_mask}", "slew to rising, west", "rising is done", "parked"]
}

test "a mount doesn't turn back after a cancel or a stall, or in a night with no end" {
  (steps, until) =
    each<(List<Step>, Duration?)>(([:cancel, :resume], 1h), ([:stall], 1h), ([], none))
  queue_the_long_way_round()
  fly(until: until, () => {
    wait_for(:parking)
    _ = perform(steps)
    _ = tasks.sleep(2s)
    queue("next", -60.0, 50.0, 1s)
  })

  expect story().filter(line => line == "parked" or line.ends_with("is done"))
    == ["far is done", "parked", "next is done", "parked"]
}

fn can_reach(site: Site, target: sky.Coordinates, time: Moment) -> Bool {
  _ = planner.plan(site, site.park(), target, time, 1s) catch _ { return false }
  true
}

test "the mount sets off within a minute of a target coming into reach" {
  seconds = each(0, 3, 7, 50, 150)
  (place, hour_angle, declination) =
    each((Place.open_field, -90.0, 0.0), (:garden, -27.5, -10.0), (:short_cables, 29.8, 60.0))
  site = place.site()
  Mount.move_to(site)
  queue("a", hour_angle - F64(seconds) / 240.0, declination, 1s)
  target = Desk.all_jobs()[0].target.coordinates
  var in_reach = start_time
  while not can_reach(site, target, in_reach) { in_reach += 1s }

  fly(poll_interval: 2s, until: 1h, () => {})
  times = Logbook.take_unshown().filter_map(entry => match entry {
    :event(time, :waiting(..) | :slew_began(_)) => some(time)
    else => none
  })

  expect times is [_, set_off] and in_reach - 1s <= set_off <= in_reach + 1m
}

// A target's time, and its word in the report

test "the desk knows how long a target has had while it's still being tracked or flipped" {
  // It reaches the meridian after 93 s.
  (pause, had) = each((30s, 30s), (110s, 93s))
  queue("a", -0.5, 30.0, 1h)
  fly(until: 10m, () => {
    wait_for(:tracking("a"))
    _ = tasks.sleep(pause)
    expect Logbook.latest().activity == if pause == 30s { :tracking("a") } else { :slewing("a") }
    expect had - 1s <= Desk.all_jobs()[0].had <= had + 1s
  })
}

test "a target that's stopped has had its time until then, and the word says what stopped it" {
  // It's being tracked at the first of these times, and flipped at the second.
  pause = each(90s, 140s)
  (steps, outcome) = each<(List<Step>, job.Outcome)>(
    ([:cancel], :canceled),
    ([:quit], :unfinished),
    ([:cancel, :quit], :canceled),
    ([:quit, :cancel], :unfinished),
    ([:stall], :failed),
  )
  queue("a", -0.5, 30.0, 1h)
  queue("b", 10.0, 60.0, 1m)
  fly(until: 2h, () => {
    _ = tasks.sleep(pause)
    _ = perform(steps)
  })

  expect Desk.all_jobs()[0].outcome() == outcome
  expect Desk.all_jobs()[0].had == time_by_log(Logbook.take_unshown(), "a").0
  expect report()[1] == "b: unfinished, 0 min"
}

test "a cancel or a quit still stops a target while the mount is being taken off its track" {
  (step, outcome) = each((Step.cancel, "canceled"), (:quit, "unfinished"))
  queue("a", -20.0, 30.0, each(1m, 1h))
  fly(until: 100s, () => {
    wait_for(:tracking("a"))
    Mount.is_deaf_to_stops = true
    _ = tasks.sleep(2m)
    _ = perform([step])
    Mount.is_deaf_to_stops = false
  })

  expect story().last_items(2) == ["a canceled", "parked"]
  expect report() == ["a: {outcome}, 1 min"]
}

test "a target isn't done if it set before its time was up, however late the report comes" {
  // It's first seen tracking after 2 minutes, and sets before the next report.
  queue("setting", 73.5, 0.0, 100s)
  fly(poll_interval: 2m, until: 1h, () => {})
  expect report() == ["setting: hidden, 0 min"] and Desk.all_jobs()[0].had > 0s
  expect story().has("setting has reached the horizon mask")
}

test "a target that's missed three times in a row has failed" {
  queue("a", 10.0, 85.0, 10s)
  fly(poll_interval: 13h, until: 1000h, () => {})
  expect report() == ["a: failed, 0 min"]
}

// The hour angles and declinations of targets whose tracks soon end, in `field_with_mast`. The last
// one sets about 20 minutes after its flip.
const cut_short: List<(F64, F64)> = [
  (-53.8, 0.0),
  (89.2, 0.01),
  (-1.5, 30.0),
  (179.0, 70.0),
  (-0.5, -39.7),
]

test "however late the reports come, a target is only done if the mount has tracked it enough" (
  seed: u32,
) {
  set_time_limit(120s)
  var rng = random.new(seed)
  Mount.move_to(Site { ..field_with_mast(), wrap_limit_arcsec: each(320_400, 648_000) })
  until = each(none, some(1m * rng.between(1, 90)))
  for number, (hour_angle, declination) in rng.sample(cut_short, 2) {
    queue("{number}", hour_angle, declination, 1s * rng.between(1, 1800))
  }

  fly(poll_interval: 10s, until: until, () => {
    for _ in 0..6 {
      _ = tasks.sleep(1s * rng.below(120))
      match rng.below(12) {
        0 => Mount.knock(0)
        1 if until is not none => take_break(30s)
        2..=4 => Mount.skip(1m * rng.below(40))
        else => Mount.skip(1s * rng.below(90))
      }
    }
  })

  lines = story()
  for job in Desk.all_jobs() {
    if lines.has("{job.target.name} is done") {
      expect Mount.time_at(job.target.coordinates.declination) >= job.target.duration
    } else if until is none {
      expect not ends_clean()
    } else {
      expect job.outcome() != :done
    }
  }
}

test "any night with an end keeps the rules, and the report is true of its log" (
  drawn: Steps,
  length: Seconds,
) {
  set_time_limit(120s)
  Mount.move_to(Site { ..field_with_mast(), wrap_limit_arcsec: each(320_400, 648_000) })
  (until, poll_interval) = (1s + 8s * length, 5s)
  kept = drawn.filter(step => step is not :add_anywhere(..) | :quit)
  steps = kept.first_items(12)
  var breaks = List<Stretch>()
  fly(poll_interval, until, () => { breaks = perform(steps) })

  for stretch in breaks { expect_only_parking(stretch) }
  entries = Logbook.take_unshown()
  for entry in entries {
    if entry is :event(time, :slew_began(_) | :slew_ended(_, _, :tracking)) {
      expect time < start_time + until
    }
  }

  asked = steps.filter_map(step => if step is :add(_, seconds) {
    some(time_asked(seconds))
  } else {
    none
  })

  jobs = Desk.all_jobs()
  expect jobs.size == asked.size
  for number, job in jobs {
    (logged, stretches) = time_by_log(entries, "{number}")
    expect job.target.name == "{number}"
    expect min(logged, asked[number]) - poll_interval * stretches <= job.had
    expect job.had <= min(logged, asked[number])
    if job.outcome() == :done { expect job.had == asked[number] }
    if job.outcome() == :failed { expect steps.has(:stall) }
    if job.outcome() == :canceled { expect steps.has(:cancel) }
  }
}
