// The pilot flies the test mount, with the limits checked by the model at every step.
// Nights with an end are in night.tests, and breaks in breaks.tests.
import random
import sim
import ./desk { Orders }
import ./flight { ends_clean, fly, queue, story, time_by_log, wait_for }
import ./horizon
import ./logbook { Pages }
import ./protocol { Mount }
import ./samples { Place, start_time }
import ./steps { Seconds, Steps, perform }
import ./test_mount { TestMount }

with Mount = TestMount.new(Place.garden.site()),
  Desk = Orders.new(),
  Logbook = Pages.new(Mount.latest())

// Tracking and flips

test "a flip that falls due while tracking runs as a fresh slew" {
  Mount.move_to(each(Place.garden, :southern_garden, :tropics, :twisted_cables).site())
  queue("a", -0.5, 0.0, 5m)
  fly(() => {})
  expect story() == [
    "slew to a, west",
    "ends tracking",
    "a has reached the meridian",
    "flip to a, east",
    "ends tracking",
    "a is done",
    "parked",
  ]
}

test "a target is tracked for its time, with or without a flip" {
  (hour_angle, duration) = (each(-0.5, 20.0), each(1m, 5m, 20m))
  queue("a", hour_angle, 30.0, duration)
  fly(() => {})
  expect duration <= time_by_log(Logbook.take_unshown(), "a").0 <= duration + 1s
}

test "a target that never sets gets a flip under the pole too" {
  queue("a", 179.0, 70.0, 10m)
  fly(() => {})
  expect story().filter(line => line.contains(" to ")) == ["slew to a, east", "flip to a, west"]
}

test "a track that the cables end just short of the meridian goes on after a flip" {
  // The cables end 20 s before the meridian, and the flip takes 45 s.
  Mount.move_to(Site {
    ..Place.open_field.site(),
    wrap_limit_arcsec: 324_000,
    wrap_at_park_arcsec: 300,
  })

  queue("a", -0.5, 30.0, 5m)
  fly(() => {})
  expect story()[2..] == [
    "a has reached the cable wrap limit",
    "flip to a, east",
    "ends tracking",
    "a is done",
    "parked",
  ]
}

test "whatever the line loses or delays, a flip keeps the rules and the target is observed" {
  set_time_limit(120s)
  queue("a", -0.25, 60.0, 2m)
  simulate(() => fly(poll_interval: 10s, () => {}))
  expect story().has("a is done") and ends_clean()
}

// Refusals

test "a refused target is skipped, and one that sets is left at the mask" {
  queue("hidden", 0.0, -35.0, 1m)
  queue("setting", 73.5, 0.0, 1h)
  queue("high", -20.0, 40.0, 10s)
  fly(() => {})
  expect story() == [
    "hidden refused: it's below the horizon mask, or about to be",
    "slew to setting, east",
    "ends tracking",
    "setting has reached the horizon mask",
    "flip to high, west",
    "ends tracking",
    "high is done",
    "parked",
  ]
}

test "a track stops at the wrap limit when there's no other way to wind" {
  Mount.move_to(Place.short_cables.site())
  queue("a", -30.5, 50.0, 1h)
  fly(() => {})
  expect story()[1..] == [
    "ends tracking",
    "a has reached the cable wrap limit",
    "a refused: it's past the cable wrap limit, whichever way the mount turns",
    "parked",
  ]
}

test "a target that no path reaches is refused without a trip to park" {
  Mount.move_to(Place.tall_tree.site())
  queue("behind the tree", 80.0, 20.0, 10s)
  queue("a", -90.0, 70.0, 10s)
  queue("behind the tree", 80.0, 20.0, 10s)
  fly(() => {})
  refusal = "behind the tree refused: no path to it was found that stays above the horizon mask"
  expect story() == [refusal, "slew to a, west", "ends tracking", "a is done", refusal, "parked"]
}

// Ways round the mask

test "from behind a tree, the next target is reached by a detour" {
  // The first target tracks in behind a wide tree, and the cables don't reach the zenith.
  mask: horizon.Mask =
    List.filled_by(360, azimuth => if 285 <= azimuth <= 330 { 60.0 } else { 10.0 })
  Mount.move_to(Site { ..Place.short_cables.site(), horizon: mask })
  queue("a", 31.0, 30.0, 150m)
  queue("b", -90.0, 70.0, 10s)
  fly(poll_interval: 10s, () => {})
  expect story()[2..] == ["a is done", "flip to b, west", "ends tracking", "b is done", "parked"]
}

test "where the only way out is the way in, the next target is reached by way of park" {
  // The first target tracks to the very edge of a slit, too close to its wall to climb out.
  mask: horizon.Mask = List.filled_by(360, azimuth => match azimuth {
    180..=219 | 222..=260 => 60.0
    else => 10.0
  })

  Mount.move_to(Site { ..Place.open_field.site(), horizon: mask })
  queue("a", 34.4, -2.0, 195s)
  queue("b", -90.0, 70.0, 10s)
  fly(() => {})
  expect story()[2..]
    == ["a is done", "parked", "slew to b, west", "ends tracking", "b is done", "parked"]
}

test "after many targets behind a tree, the mount doesn't visit them all on its way to park" {
  Mount.move_to(Place.short_cables.site())
  for i in 0..40 {
    queue("a", if i % 2 == 0 { 62.0 } else { 80.0 }, 14.0 + 0.3 * F64(i), 1s)
  }

  queue("last", 80.0, 20.0, 1h)
  fly(() => {
    wait_for(:tracking("last"))
    Desk.cancel()
    _ = tasks.sleep(2m)
    expect is_parked(Mount.site, Mount.latest())
  })
}

// Cancels

test "a cancel that comes before the slew has begun leaves the mount where it is" {
  // The link opens, and the pilot takes the target. Then its next request has to be repeated.
  queue("a", 30.0, 10.0, 1m)
  Mount.exchange.answer_next(:ok("1 {start_time.ms()} 0,0 STILL"))
  for _ in 0..2 { Mount.exchange.answer_next(:timed_out) }
  fly(() => {
    _ = tasks.sleep(100ms)
    Desk.cancel()
  })

  expect story() == ["a canceled"]
  expect not Mount.exchange.calls.any(call => call.args.line.contains("SLEW"))
}

test "a cancel at any moment parks the mount, and holds the queue" (seconds: Seconds) {
  queue("behind the tree", 80.0, 20.0, 10s)
  queue("across the pier", -10.0, 10.0, 10m)
  queue("never", 10.0, 60.0, 1m)
  fly(() => {
    _ = tasks.sleep(1s * seconds)
    Desk.cancel()
    _ = tasks.sleep(3m)
    expect Mount.latest().position == Mount.site.park()
  })

  expect not story().any(line => line.contains("never"))
  expect Desk.queued_jobs().last()?.target.name == "never"
}

test "a cancel stops a slew without waiting for the next poll, and resume goes on" {
  queue("a", 30.0, 10.0, 1m)
  queue("b", 30.0, 60.0, 10s)
  fly(poll_interval: 4s, () => {
    _ = tasks.sleep(5s)
    Desk.cancel()
    _ = tasks.sleep(200ms)
    expect Mount.latest().position.swing < 22 * 3600
    expect Mount.exchange.calls.last() is some(call) and call.args.line.ends_with(" 0,0")
    Desk.resume()
  })

  expect story() == [
    "slew to a, east", "a canceled", "ends parked", "slew to b, east", "ends tracking", "b is done",
    "parked",
  ]
}

test "whatever the line loses or delays, a cancel ends parked" {
  set_time_limit(120s)
  queue("behind the tree", 80.0, 20.0, 1h)
  queue("never", 10.0, 60.0, 1m)
  simulate(() => fly(poll_interval: 10s, () => {
    _ = tasks.sleep(1s * Sim.below(60))
    Desk.cancel()
  }))

  expect not story().any(line => line.contains("never"))
}

// A mount that misbehaves

test "a mount that stalls or strays is parked, and the queue is held" {
  (swing, fault) = each((0, "stalled"), (900, "left its planned path"))
  queue("a", 30.0, 10.0, 5m)
  queue("b", 30.0, 60.0, 10s)
  fly(() => {
    _ = tasks.sleep(5s)
    Mount.knock(swing)
  })

  expect story()[1..] == ["a aborted: the mount {fault}; the queue is paused", "ends parked"]
  expect Desk.queue_size() == 1 and not ends_clean()
}

test "a stall while tracking parks the mount, even if it stalls again on the way" {
  queue("a", 30.0, 10.0, 5m)
  fly(() => {
    for pause in [1m, 5s, 5s] {
      _ = tasks.sleep(pause)
      Mount.knock(0)
    }
  })

  expect story()[1..] == [
    "ends tracking",
    "a aborted: the mount stalled; the queue is paused",
    "not parked yet: the mount stalled; still trying",
    "parked",
  ]
}

test "a mount that keeps moving but is far too slow is parked, a stretch at a time" {
  Mount.slow_down(20)
  queue("a", 30.0, 10.0, 5m)
  fly(() => {})
  expect story()[1..] == [
    "a aborted: the mount is moving too slowly; the queue is paused",
    "not parked yet: the mount is moving too slowly; still trying",
    "ends parked",
  ]
}

test "a mount that has strayed to where no route is clear is held, and its slew stays open" {
  // The tree is between this place and the pole, and the cables don't reach round it.
  Mount.move_to(Place.tall_tree.site())
  queue("a", 80.0, 85.0, 5m)
  fly(() => {
    _ = tasks.sleep(4s)
    Mount.knock(65 * 3600)
    _ = tasks.sleep(20s)
    expect Mount.latest().position.swing == 70 * 3600
    expect Logbook.latest().activity == :parking
    Mount.knock(-65 * 3600)
  })

  expect story()[2..]
    == ["there's no clear path to park from here; holding still until there is", "ends parked"]
}

test "a slew that's only seen after its track is over ends parked, and is tried again" {
  queue("a", -0.5, 30.0, 10s)
  fly(poll_interval: 3m, () => {})
  expect story() == [
    "slew to a, west",
    "a aborted: the mount got there too late to track it",
    "ends parked",
    "slew to a, east",
    "ends tracking",
    "a is done",
    "parked",
  ]
}

test "a target that's missed three times in a row is dropped, and the queue goes on" {
  // No track lasts until the next poll, and this target never sets.
  queue("a", 10.0, 85.0, 10s)
  queue("hidden", 0.0, -80.0, 10s)
  fly(poll_interval: 13h, () => {})
  lines = story()
  expect lines.count(line => line.starts_with("a aborted: the mount got there too late")) == 3
  expect lines.last_items(3) == [
    "ends parked",
    "a dropped: the mount keeps getting there too late",
    "hidden refused: it's below the horizon mask, or about to be",
  ]

  expect Desk.all_jobs()[0].outcome() == :failed and not ends_clean()
}

// Generated nights

test "any night keeps the rules" (place: Place, drawn: Steps) {
  set_time_limit(120s)
  Mount.move_to(place.site())
  steps = drawn.filter(step => step is not :add(..) | :drop(_) | :take_break(_))
  fly(poll_interval: 5s, () => { _ = perform(steps.first_items(12)) })

  _ = story()
}

test "at any site, a night keeps the rules, and a cancel parks and stays parked" (seed: u32) {
  set_time_limit(120s)
  var rng = random.new(seed)
  Mount.move_to(samples.random_site(edit rng))
  for position in rng.sample(samples.within_easy_reach(Mount.site), 4) {
    (hour_angle, declination) = samples.place_in_sky(Mount.site, position)
    queue("a", hour_angle, declination, 30s)
  }

  pause = 1s * rng.below(300)
  fly(poll_interval: 5s, () => {
    _ = tasks.sleep(pause)
    Desk.cancel()
    left = Desk.queue_size()
    _ = tasks.sleep(5m)
    expect is_parked(Mount.site, Mount.latest()) and Desk.queue_size() == left
  })

  expect not story().any(line => line.contains("aborted") or line.contains("not parked"))
}
