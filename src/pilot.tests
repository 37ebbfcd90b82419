// The pilot flies the test mount, with the limits checked by the model at every step.
import random
import sim
import ./desk { Orders }
import ./flight {
  Stretch, below_mask, expect_only_parking, field_with_mast, fly, queue, queue_the_long_way_round,
  report, story, take_break, time_by_log, wait_for,
}
import ./horizon
import ./logbook { Pages }
import ./protocol { Mount }
import ./samples { Place, start_time }
import ./sky
import ./steps { Seconds, Step, Steps, perform, time_asked }
import ./test_mount { TestMount }

with Mount = TestMount.new(Place.garden.site()),
  Desk = Orders.new(),
  Logbook = Pages.new(Mount.latest())

test "a flip that falls due while tracking runs as a fresh slew" {
  Mount.move_to(each(Place.garden, :southern_garden, :tropics, :twisted_cables).site())
  queue("a", -0.5, 0.0, 5m)
  fly(() => {})
  expect story() == [
    "slew to a, west",
    "ends tracking",
    "a has reached the meridian",
    "flip to a, east",
    "ends tracking",
    "a is done",
    "parked",
  ]
}

test "a target is tracked for its time, with or without a flip" {
  (hour_angle, duration) = (each(-0.5, 20.0), each(1m, 5m, 20m))
  queue("a", hour_angle, 30.0, duration)
  fly(() => {})
  expect duration <= time_by_log(Logbook.take_unshown(), "a").0 <= duration + 1s
}

test "a target that never sets gets a flip under the pole too" {
  queue("a", 179.0, 70.0, 10m)
  fly(() => {})
  expect story().filter(line => line.contains(" to ")) == ["slew to a, east", "flip to a, west"]
}

test "a refused target is skipped, and one that sets is left at the mask" {
  queue("hidden", 0.0, -35.0, 1m)
  queue("setting", 73.5, 0.0, 1h)
  queue("high", -20.0, 40.0, 10s)
  fly(() => {})
  expect story() == [
    "hidden refused: it's below the horizon mask, or about to be",
    "slew to setting, east",
    "ends tracking",
    "setting has reached the horizon mask",
    "flip to high, west",
    "ends tracking",
    "high is done",
    "parked",
  ]
}

test "a track stops at the wrap limit when there's no other way to wind" {
  Mount.move_to(Place.short_cables.site())
  queue("a", -30.5, 50.0, 1h)
  fly(() => {})
  expect story()[1..] == [
    "ends tracking",
    "a has reached the cable wrap limit",
    "a refused: it's past the cable wrap limit, whichever way the mount turns",
    "parked",
  ]
}

test "a track that the cables end just short of the meridian goes on after a flip" {
  // The cables end 20 s before the meridian, and the flip takes 45 s.
  Mount.move_to(Site {
    ..Place.open_field.site(),
    wrap_limit_arcsec: 324_000,
    wrap_at_park_arcsec: 300,
  })

  queue("a", -0.5, 30.0, 5m)
  fly(() => {})
  expect story()[2..] == [
    "a has reached the cable wrap limit",
    "flip to a, east",
    "ends tracking",
    "a is done",
    "parked",
  ]
}

test "from behind a tree, the next target is reached by a detour" {
  // The first target tracks in behind a wide tree, and the cables don't reach the zenith.
  mask: horizon.Mask =
    List.filled_by(360, azimuth => if 285 <= azimuth <= 330 { 60.0 } else { 10.0 })
  Mount.move_to(Site { ..Place.short_cables.site(), horizon: mask })
  queue("a", 31.0, 30.0, 150m)
  queue("b", -90.0, 70.0, 10s)
  fly(poll_interval: 10s, () => {})
  expect story()[2..] == ["a is done", "flip to b, west", "ends tracking", "b is done", "parked"]
}

test "where the only way out is the way in, the next target is reached by way of park" {
  // The first target tracks to the very edge of a slit, too close to its wall to climb out.
  mask: horizon.Mask = List.filled_by(360, azimuth => match azimuth {
    180..=219 | 222..=260 => 60.0
    else => 10.0
  })

  Mount.move_to(Site { ..Place.open_field.site(), horizon: mask })
  queue("a", 34.4, -2.0, 195s)
  queue("b", -90.0, 70.0, 10s)
  fly(() => {})
  expect story()[2..]
    == ["a is done", "parked", "slew to b, west", "ends tracking", "b is done", "parked"]
}

test "after many targets behind a tree, the mount doesn't visit them all on its way to park" {
  Mount.move_to(Place.short_cables.site())
  for i in 0..40 {
    queue("a", if i % 2 == 0 { 62.0 } else { 80.0 }, 14.0 + 0.3 * F64(i), 1s)
  }

  queue("last", 80.0, 20.0, 1h)
  fly(() => {
    while Logbook.latest().activity != "tracking last" { _ = tasks.sleep(1s) }
    Desk.cancel()
    _ = tasks.sleep(2m)
    expect is_parked(Mount.site, Mount.latest())
  })
}

test "a cancel at any moment parks the mount, and holds the queue" (seconds: Seconds) {
  queue("behind the tree", 80.0, 20.0, 10s)
  queue("across the pier", -10.0, 10.0, 10m)
  queue("never", 10.0, 60.0, 1m)
  fly(() => {
    _ = tasks.sleep(1s * seconds)
    Desk.cancel()
    _ = tasks.sleep(3m)
    expect Mount.latest().position == Mount.site.park()
  })

  expect not story().any(line => line.contains("never"))
  expect Desk.waiting().last()?.target.name == "never"
}

test "a cancel stops a slew without waiting for the next poll, and resume goes on" {
  queue("a", 30.0, 10.0, 1m)
  queue("b", 30.0, 60.0, 10s)
  fly(poll_interval: 4s, () => {
    _ = tasks.sleep(5s)
    Desk.cancel()
    _ = tasks.sleep(200ms)
    expect Mount.latest().position.swing < 22 * 3600
    expect Mount.exchange.calls.last() is some(call) and call.args.line.ends_with(" 0,0")
    Desk.resume()
  })

  expect story() == [
    "slew to a, east", "a canceled", "ends parked", "slew to b, east", "ends tracking", "b is done",
    "parked",
  ]
}

test "a mount that stalls or strays is parked, and the queue is held" {
  (swing, fault) = each((0, "stalled"), (900, "left its planned path"))
  queue("a", 30.0, 10.0, 5m)
  queue("b", 30.0, 60.0, 10s)
  fly(() => {
    _ = tasks.sleep(5s)
    Mount.knock(swing)
  })

  expect story()[1..] == ["a aborted: the mount {fault}; the queue is paused", "ends parked"]
  expect Desk.count() == 1 and not Logbook.is_clean()
}

test "a stall while tracking parks the mount, even if it stalls again on the way" {
  queue("a", 30.0, 10.0, 5m)
  fly(() => {
    for pause in [1m, 5s, 5s] {
      _ = tasks.sleep(pause)
      Mount.knock(0)
    }
  })

  expect story()[1..] == [
    "ends tracking",
    "a aborted: the mount stalled; the queue is paused",
    "not parked yet: the mount stalled; still trying",
    "parked",
  ]
}

test "a mount that keeps moving but is far too slow is parked, a stretch at a time" {
  Mount.slow_down(20)
  queue("a", 30.0, 10.0, 5m)
  fly(() => {})
  expect story()[1..] == [
    "a aborted: the mount is moving too slowly; the queue is paused",
    "not parked yet: the mount is moving too slowly; still trying",
    "ends parked",
  ]
}

test "a mount that has strayed to where no route is clear is held, and its slew stays open" {
  // The tree is between this place and the pole, and the cables don't reach round it.
  Mount.move_to(Place.tall_tree.site())
  queue("a", 80.0, 85.0, 5m)
  fly(() => {
    _ = tasks.sleep(4s)
    Mount.knock(65 * 3600)
    _ = tasks.sleep(20s)
    expect Mount.latest().position.swing == 70 * 3600
    expect Logbook.latest().activity == "parking"
    Mount.knock(-65 * 3600)
  })

  expect story()[2..]
    == ["there's no clear path to park from here; holding still until there is", "ends parked"]
}

test "a slew that's only seen after its track is over ends parked, and is tried again" {
  queue("a", -0.5, 30.0, 10s)
  fly(poll_interval: 3m, () => {})
  expect story() == [
    "slew to a, west",
    "a aborted: the mount got there too late to track it",
    "ends parked",
    "slew to a, east",
    "ends tracking",
    "a is done",
    "parked",
  ]
}

test "a target that's missed three times in a row is dropped, and the queue goes on" {
  // No track lasts until the next poll, and this target never sets.
  queue("a", 10.0, 85.0, 10s)
  queue("hidden", 0.0, -80.0, 10s)
  fly(poll_interval: 13h, () => {})
  lines = story()
  expect lines.count(line => line.starts_with("a aborted: the mount got there too late")) == 3
  expect lines.last_items(3) == [
    "ends parked",
    "a dropped: the mount keeps getting there too late",
    "hidden refused: it's below the horizon mask, or about to be",
  ]

  expect Event.gave_up("a").is_setback()
}

test "whatever the line loses or delays, a flip keeps the rules and the target is observed" {
  set_time_limit(120s)
  queue("a", -0.25, 60.0, 2m)
  simulate(() => fly(poll_interval: 10s, () => {}))
  expect story().has("a is done") and Logbook.is_clean()
}

test "whatever the line loses or delays, a cancel ends parked" {
  set_time_limit(120s)
  queue("behind the tree", 80.0, 20.0, 1h)
  queue("never", 10.0, 60.0, 1m)
  simulate(() => fly(poll_interval: 10s, () => {
    _ = tasks.sleep(1s * Sim.below(60))
    Desk.cancel()
  }))

  expect not story().any(line => line.contains("never"))
}

test "any night keeps the rules" (place: Place, drawn: Steps) {
  set_time_limit(120s)
  Mount.move_to(place.site())
  steps = drawn.filter(step => step is not :add(..) | :drop(_) | :take_break(_))
  fly(poll_interval: 5s, () => { _ = perform(steps.first_items(12)) })

  _ = story()
}

test "at any site, a night keeps the rules, and a cancel parks and stays parked" (seed: u32) {
  set_time_limit(120s)
  var rng = random.new(seed)
  Mount.move_to(samples.random_site(edit rng))
  for position in rng.sample(samples.within_easy_reach(Mount.site), 4) {
    (hour_angle, declination) = samples.place_in_sky(Mount.site, position)
    queue("a", hour_angle, declination, 30s)
  }

  pause = 1s * rng.below(300)
  fly(poll_interval: 5s, () => {
    _ = tasks.sleep(pause)
    Desk.cancel()
    left = Desk.count()
    _ = tasks.sleep(5m)
    expect is_parked(Mount.site, Mount.latest()) and Desk.count() == left
  })

  expect not story().any(line => line.contains("aborted") or line.contains("not parked"))
}

test "a cancel that comes before the slew has begun leaves the mount where it is" {
  // The link opens, and the pilot takes the target. Then its next request has to be repeated.
  queue("a", 30.0, 10.0, 1m)
  Mount.exchange.answer_next(:ok("1 {start_time.ms()} 0,0 STILL"))
  for _ in 0..2 { Mount.exchange.answer_next(:timed_out) }
  fly(() => {
    _ = tasks.sleep(100ms)
    Desk.cancel()
  })

  expect story() == ["a canceled"]
  expect not Mount.exchange.calls.any(call => call.args.line.contains("SLEW"))
}

test "a target that no path reaches is refused without a trip to park" {
  Mount.move_to(Place.tall_tree.site())
  queue("behind the tree", 80.0, 20.0, 10s)
  queue("a", -90.0, 70.0, 10s)
  queue("behind the tree", 80.0, 20.0, 10s)
  fly(() => {})
  refusal = "behind the tree refused: no path to it was found that stays above the horizon mask"
  expect story() == [refusal, "slew to a, west", "ends tracking", "a is done", refusal, "parked"]
}

test "at the night's end the mount parks, whether it's slewing, tracking or flipping" {
  (length, ending) = each((10s, "ends parked"), (1m, "parked"), (140s, "ends parked"))
  queue("a", -0.5, 30.0, 1h)
  queue("never", 10.0, 60.0, 1m)
  fly(until: length, () => {
    _ = tasks.sleep(length + 1500ms)
    expect Logbook.latest().activity == "parking"
  })

  lines = story()
  expect lines.last_items(2) == ["a stopped: the night has ended", ending]
  expect lines.has("flip to a, east") == (length == 140s)
  expect Desk.count() == 1
}

test "a target that's stopped has had its time until then, and the word says what stopped it" {
  // It's being tracked at the first of these times, and flipped at the second.
  pause = each(90s, 140s)
  (steps, outcome) = each<(List<Step>, job.Outcome)>(
    ([:cancel], :canceled),
    ([:quit], :unfinished),
    ([:cancel, :quit], :canceled),
    ([:quit, :cancel], :unfinished),
    ([:stall], :failed),
  )
  queue("a", -0.5, 30.0, 1h)
  queue("b", 10.0, 60.0, 1m)
  fly(until: 2h, () => {
    _ = tasks.sleep(pause)
    _ = perform(steps)
  })

  expect Desk.all_jobs()[0].outcome() == outcome
  expect Desk.all_jobs()[0].had == time_by_log(Logbook.take_unshown(), "a").0
  expect report()[1] == "b: unfinished, 0 min"
}

test "a cancel or a quit still stops a target while the mount is being taken off its track" {
  (step, outcome) = each((Step.cancel, "canceled"), (:quit, "unfinished"))
  queue("a", -20.0, 30.0, each(1m, 1h))
  fly(until: 100s, () => {
    wait_for("tracking a")
    Mount.is_deaf_to_stops = true
    _ = tasks.sleep(2m)
    _ = perform([step])
    Mount.is_deaf_to_stops = false
  })

  expect story().last_items(2) == ["a canceled", "parked"]
  expect report() == ["a: {outcome}, 1 min"]
}

test "time after the night's end doesn't count, however late the mount's report comes" {
  // It's first seen tracking after 5 minutes, and next after 10.
  queue("a", 10.0, 30.0, each(2m, 3m))
  fly(poll_interval: 5m, until: 450s, () => {})
  expect report() == [
    if Desk.all_jobs()[0].target.duration == 2m {
      "a: done, 2 min"
    } else {
      "a: unfinished, 2 min"
    },
  ]
}

test "a target isn't done if it set before its time was up, however late the report comes" {
  // It's first seen tracking after 2 minutes, and sets before the next report.
  queue("setting", 73.5, 0.0, 100s)
  fly(poll_interval: 2m, until: 1h, () => {})
  expect report() == ["setting: hidden, 0 min"] and Desk.all_jobs()[0].had > 0s
  expect story().has("setting has reached the horizon mask")
}

test "a target that's missed three times in a row has failed" {
  queue("a", 10.0, 85.0, 10s)
  fly(poll_interval: 13h, until: 1000h, () => {})
  expect report() == ["a: failed, 0 min"]
}

test "a target waits in its place until it has risen, but doesn't take the mount from another" {
  Mount.move_to(Place.open_field.site())
  queue("rising", -90.5, 0.0, 1m)
  queue("hidden", 0.0, -80.0, 1m)
  queue("up", -20.0, 30.0, 5m)
  queue("later", -20.0, 40.0, 1m)
  fly(until: 1h, () => {})
  expect story().filter(line => line != "ends tracking") == [
    "rising is waiting: {below_mask}",
    "hidden refused: {below_mask}",
    "slew to up, west",
    "up is done",
    "slew to rising, west",
    "rising is done",
    "slew to later, west",
    "later is done",
    "parked",
  ]
}

test "a target is hidden if it rises just after the end, and waits if it rises just before" {
  // It clears the mask and its margin after about 20m30s.
  (length, first_line, outcome) = each(
    (20m, "a refused: {below_mask}", "a: hidden, 0 min"),
    (21m, "a is waiting: {below_mask}", "a: unfinished, 0 min"),
  )
  Mount.move_to(Place.open_field.site())
  queue("a", -94.95, 0.0, 10m)
  fly(until: length, () => {})
  expect story()[0] == first_line and report() == [outcome]
}

test "a target that passes behind a mast waits, and then gets the rest of its time" {
  Mount.move_to(field_with_mast())
  queue("a", -54.0, 0.0, 6m)
  fly(until: 1h, () => {})
  expect story() == [
    "slew to a, west",
    "ends tracking",
    "a has reached the horizon mask",
    "a is waiting: {below_mask}",
    "parked",
    "slew to a, west",
    "ends tracking",
    "a is done",
    "parked",
  ]
}

test "a target that sets is refused at once, even if another is ready to take the mount" {
  Mount.move_to(Place.open_field.site())
  queue("rising", -90.3, 0.0, 1h)
  queue("setting", 89.0, 0.0, 1h)
  fly(until: 10m, () => {})
  expect report() == ["rising: unfinished, 5 min", "setting: hidden, 2 min"]
}

test "a target with no path to it waits, and is hidden once it has set" {
  Mount.move_to(Place.tall_tree.site())
  queue("a", 97.5, 20.0, 1m)
  fly(poll_interval: 30s, until: 2h, () => {})
  expect story() == [
    "a is waiting: no path to it was found that stays above the horizon mask",
    "a refused: {below_mask}",
  ]
}

test "a cancel while the mount waits only pauses the queue" {
  Mount.move_to(Place.open_field.site())
  queue("a", -90.5, 0.0, 1m)
  fly(until: 1h, () => {
    _ = tasks.sleep(30s)
    Desk.cancel()
    _ = tasks.sleep(10m)
    expect story() == ["a is waiting: {below_mask}"] and Desk.count() == 1
    Desk.resume()
  })

  expect report() == ["a: done, 1 min"]
}

test "a mount that's parking to wait turns back for a target that comes into reach" {
  queue_the_long_way_round()
  queue("rising", -74.6, 0.0, 1m)
  fly(until: 1h, () => {
    wait_for("parking")
    _ = tasks.sleep(40s)
    expect Logbook.latest().activity.ends_with(" rising")
  })

  expect story().filter(line => line == "parked" or line.contains("rising"))
    == ["rising is waiting: {below_mask}", "slew to rising, west", "rising is done", "parked"]
}

test "a mount doesn't turn back after a cancel or a stall, or in a night with no end" {
  (steps, until) =
    each<(List<Step>, Duration?)>(([:cancel, :resume], 1h), ([:stall], 1h), ([], none))
  queue_the_long_way_round()
  fly(until: until, () => {
    wait_for("parking")
    _ = perform(steps)
    _ = tasks.sleep(2s)
    queue("next", -60.0, 50.0, 1s)
  })

  expect story().filter(line => line == "parked" or line.ends_with("is done"))
    == ["far is done", "parked", "next is done", "parked"]
}

test "the mount sets off within a minute of a target coming into reach" {
  seconds = each(0, 3, 7, 50, 150)
  (place, hour_angle, declination) =
    each((Place.open_field, -90.0, 0.0), (:garden, -27.5, -10.0), (:short_cables, 29.8, 60.0))
  site = place.site()
  Mount.move_to(site)
  queue("a", hour_angle - F64(seconds) / 240.0, declination, 1s)
  target = Desk.all_jobs()[0].target.coordinates
  var in_reach = start_time
  while not can_reach(site, target, in_reach) { in_reach += 1s }

  fly(poll_interval: 2s, until: 1h, () => {})
  times = Logbook.take_unshown().filter_map(entry => match entry {
    :event(time, :waiting(..) | :slew_began(_)) => some(time)
    else => none
  })

  expect times is [_, set_off] and in_reach - 1s <= set_off <= in_reach + 1m
}

fn can_reach(site: Site, target: sky.Coordinates, time: Moment) -> Bool {
  _ = planner.plan(site, site.park(), target, time, 1s) catch _ { return false }
  true
}

test "any night with an end keeps the rules, and the report is true of its log" (
  drawn: Steps,
  length: Seconds,
) {
  set_time_limit(120s)
  Mount.move_to(Site { ..field_with_mast(), wrap_limit_arcsec: each(320_400, 648_000) })
  (until, poll_interval) = (1s + 8s * length, 5s)
  kept = drawn.filter(step => step is not :add_anywhere(..) | :quit)
  steps = kept.first_items(12)
  var breaks = List<Stretch>()
  fly(poll_interval, until, () => { breaks = perform(steps) })

  for stretch in breaks { expect_only_parking(stretch) }
  entries = Logbook.take_unshown()
  for entry in entries {
    if entry is :event(time, :slew_began(_) | :slew_ended(_, _, :tracking)) {
      expect time < start_time + until
    }
  }

  asked = steps.filter_map(step => if step is :add(_, seconds) {
    some(time_asked(seconds))
  } else {
    none
  })

  jobs = Desk.all_jobs()
  expect jobs.size == asked.size
  for number, job in jobs {
    (logged, stretches) = time_by_log(entries, "{number}")
    expect job.target.name == "{number}"
    expect min(logged, asked[number]) - poll_interval * stretches <= job.had
    expect job.had <= min(logged, asked[number])
    if job.outcome() == :done { expect job.had == asked[number] }
    if job.outcome() == :failed { expect steps.has(:stall) }
    if job.outcome() == :canceled { expect steps.has(:cancel) }
  }
}

test "whatever the line loses or delays, the mount is only sent to park after the night's end" {
  set_time_limit(120s)
  Mount.move_to(Place.open_field.site())
  queue("rising", -89.95, 0.0, 1h)
  queue("up", -60.0, 80.0, 10s)
  simulate(() => fly(poll_interval: 10s, until: 1m, () => {}))
  var has_ended = false
  for call in Mount.exchange.calls {
    expect not (has_ended and call.args.line.contains("TRACK"))
    if call.result is :ok(line) and protocol.parse_reply(line) is some(reply) {
      has_ended = has_ended or reply.telemetry.time >= start_time + 1m
    }
  }

  expect report()[0] == "rising: unfinished, 0 min"
}

test "a target whose time is up just after the night's end is said to be stopped" {
  queue("a", -20.0, 0.0, 50s)
  fly(poll_interval: 1m, until: 100s, () => {})
  expect story()[2..] == ["a stopped: the night has ended", "parked"]
  expect report() == ["a: unfinished, 0 min"]
}

test "the desk knows how long a target has had while it's still being tracked or flipped" {
  // It reaches the meridian after 93 s.
  (pause, had) = each((30s, 30s), (110s, 93s))
  queue("a", -0.5, 30.0, 1h)
  fly(until: 10m, () => {
    wait_for("tracking a")
    _ = tasks.sleep(pause)
    expect Logbook.latest().activity == if pause == 30s { "tracking a" } else { "slewing to a" }
    expect had - 1s <= Desk.all_jobs()[0].had <= had + 1s
  })
}

// The hour angles and declinations of targets whose tracks soon end, in `field_with_mast`. The last
// one sets about 20 minutes after its flip.
const cut_short: List<(F64, F64)> = [
  (-53.8, 0.0),
  (89.2, 0.01),
  (-1.5, 30.0),
  (179.0, 70.0),
  (-0.5, -39.7),
]

test "however late the reports come, a target is only done if the mount has tracked it enough" (
  seed: u32,
) {
  set_time_limit(120s)
  var rng = random.new(seed)
  Mount.move_to(Site { ..field_with_mast(), wrap_limit_arcsec: each(320_400, 648_000) })
  until = each(none, some(1m * rng.between(1, 90)))
  for number, (hour_angle, declination) in rng.sample(cut_short, 2) {
    queue("{number}", hour_angle, declination, 1s * rng.between(1, 1800))
  }

  fly(poll_interval: 10s, until: until, () => {
    for _ in 0..6 {
      _ = tasks.sleep(1s * rng.below(120))
      match rng.below(12) {
        0 => Mount.knock(0)
        1 if until is not none => take_break(30s)
        2..=4 => Mount.skip(1m * rng.below(40))
        else => Mount.skip(1s * rng.below(90))
      }
    }
  })

  lines = story()
  for job in Desk.all_jobs() {
    if lines.has("{job.target.name} is done") {
      expect Mount.time_at(job.target.coordinates.declination) >= job.target.duration
    } else if until is none {
      expect not Logbook.is_clean()
    } else {
      expect job.outcome() != :done
    }
  }
}
