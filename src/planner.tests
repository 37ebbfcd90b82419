import random
import ./axes { Path }
import ./horizon
import ./samples {
  DeclinationDegrees, HourAngleDegrees, Place, pointing_error, start_time, stays_within_limits,
  target_at,
}

// Plans from park. The angles are degrees.
fn plan_at(place: Place, hour_angle: F64, declination: F64, wanted: Duration = 1h) -> Plan {
  site = place.site()
  plan(site, site.park(), target_at(site, start_time, hour_angle, declination), start_time, wanted)
}

test "a target in the east is met from the west side, with a flip due at the meridian" {
  found = plan_at(:open_field, -15.0, 30.0)
  expect found.side == :west and not found.flips_now and found.limit == :meridian
  expect (found.ends - start_time).seconds() == 3590  // a sidereal hour
}

test "at the end of that track, the next plan is a flip through the pole" {
  site = Place.open_field.site()
  first = plan_at(:open_field, -15.0, 30.0)
  flip = plan(site, first.course.end(), target_at(site, start_time, -15.0, 30.0), first.ends, 1h)
  expect flip.side == :east and flip.flips_now and flip.limit == :horizon
  expect flip.course.approach.length() > 179 * 3600
}

test "a target that never sets is due a flip under the pole" {
  found = plan_at(:open_field, 170.0, 70.0)
  expect found.side == :east and found.limit == :meridian
}

test "a target that crosses the meridian during the slew, or just after, needs no flip" {
  expect plan_at(:open_field, each(-0.01, -0.05, -0.13), 30.0).side == :east
  expect plan_at(:open_field, -0.2, 30.0).side == :west
}

test "the mount turns the long way round when the short way would overwind the cables" {
  // The short way is 60 degrees forward, and the cables allow 50.
  found = plan_at(:twisted_cables, -30.0, 50.0)
  expect (found.course.approach.end().wrap - 540_000) / 3600 == -299
}

test "it also does when the cables would end the track early" {
  expect plan_at(:twisted_cables, -50.0, 50.0, wanted: 10m).limit == :cables
  expect plan_at(:twisted_cables, -50.0, 50.0, wanted: 2h).limit == :meridian
}

test "each refusal" {
  expect plan_at(:open_field, 0.0, -45.0) fails :below_mask
  expect plan_at(:open_field, 89.7, 0.0) fails :below_mask
  expect plan_at(:garden, 90.0, 50.0) fails :below_mask
  expect plan_at(:short_cables, 10.0, 30.0) fails :past_wrap_limit
  expect plan_at(:tall_tree, 80.0, 20.0) fails :no_clear_path
}

test "the model agrees that a plan stays within limits, and on its target" (
  place: Place,
  targets: [(HourAngleDegrees, DeclinationDegrees); 3],
) {
  site = place.site()
  var from = site.park()
  for (hour_angle, declination) in targets {
    target = target_at(site, start_time, F64(hour_angle), F64(declination))
    found = plan(site, from, target, start_time, 1h) catch _ { continue }
    expect stays_within_limits(site, found.course.approach)
    expect stays_within_limits(site, Path.through(found.course.approach.end(), [
      found.course.end(),
    ]))
    expect start_time + slew_time(found.course.approach.length()) < found.starts
    for time in [found.starts, found.starts + 5s, found.ends] {
      expect pointing_error(site, found.course.tracked_position(time), target, time) < 3.0
    }

    from = found.course.approach.end()
  }
}

test "a target that's a degree above the mask can be reached from park" {
  set_time_limit(120s)
  site = each(Place.open_field, :garden, :southern_garden, :tropics, :twisted_cables).site()
  for hour_angle in -170..180 by 40 {
    for declination in -80..90 by 20 {
      (altitude, azimuth) = samples.altitude_and_azimuth(site, F64(hour_angle), F64(declination))
      if not (horizon.Direction { altitude, azimuth }).clears(site.horizon, 1.0) { continue }
      target = target_at(site, start_time, F64(hour_angle), F64(declination))
      expect plan(site, site.park(), target, start_time, 1h) succeeds
    }
  }
}

test "a target just short of the wrap limit is met a whole turn back, where there's room to track" {
  site = Place.twisted_cables.site()
  from = Axes { wrap: 720_000, swing: -40 * 3600 }
  found = plan(site, from, target_at(site, start_time, -40.03, 50.0), start_time, 1s)
  expect found.course.approach.end().wrap < -570_000
}

test "a target that no usual route reaches is reached by a detour" {
  site = Site {
    latitude: 32.0,
    longitude: 0.0,
    wrap_limit_arcsec: 648_000,
    wrap_at_park_arcsec: -400_000,
    horizon: List.filled_by(36, sector => if 30 <= sector <= 32 { 55.0 } else { 10.0 }),
  }

  // 00:28 +02:00 at 2027-01-07T20:00:00Z, when it's 42 degrees up in open sky.
  target = Coordinates { right_ascension: 25_200, declination: 7200 }
  found = plan(site, site.park(), target, Moment.from_seconds(1_799_352_000), 1m)
  expect found.side == :east and stays_within_limits(site, found.course.approach)

  expect stays_within_limits(
    Place.short_cables.site(),
    plan_at(:short_cables, 80.0, 20.0).course.approach,
  )
}

test "at any site, a target that's within easy reach isn't refused, wherever the mount starts" (
  seed: u32,
) {
  set_time_limit(120s)
  var rng = random.new(seed)
  site = samples.random_site(edit rng)
  positions = samples.within_easy_reach(site)

  // A target is only met with the counterweight down.
  goals = positions.filter(goal => {
    (goal.wrap - site.wrap_at_park_arcsec).abs() <= 88 * 3600
      and goal.wrap < site.wrap_limit_arcsec - 3600
      and goal.swing != 0
  })

  for goal in rng.sample(goals, 4) {
    from = positions[rng.below(positions.size)]
    (hour_angle, declination) = samples.place_in_sky(site, goal)
    target = target_at(site, start_time, hour_angle, declination)
    found = plan(site, from, target, start_time, 1m)
    expect stays_within_limits(site, found.course.approach)
    expect pointing_error(site, found.course.approach.end(), target, found.starts) < 3.0

    // The mount is in time, and isn't kept waiting long.
    arrives = start_time + slew_time(found.course.approach.length())
    expect arrives < found.starts < arrives + 3m
  }
}

type SecondsToCrossing = Int where 0 <= it <= 295
type WrapDegrees = Int where -85 <= it <= 85

test "a target that crosses within 5 minutes isn't refused if the cables allow either side" (
  seconds: SecondsToCrossing,
  park: WrapDegrees,
  is_under_pole: Bool,
) {
  // The two sides are 90 degrees each way from park, so these cables often reach just one.
  site = Site {
    ..Place.open_field.site(),
    wrap_limit_arcsec: 92 * 3600,
    wrap_at_park_arcsec: park * 3600,
  }

  crossing = start_time + 1s * seconds
  target = target_at(site, crossing, if is_under_pole { 180.0 } else { 0.0 }, 70.0)
  found = plan(site, site.park(), target, start_time, 1h) catch refusal {
    // The mount may arrive too late for the near side.
    expect refusal == :past_wrap_limit and park < 0 and seconds < 60
    return
  }

  expect stays_within_limits(site, found.course.approach)
  expect pointing_error(site, found.course.approach.end(), target, found.starts) < 3.0
}

test "at any site with cables to spare, the counterweight is never taken over the top" (seed: u32) {
  set_time_limit(120s)
  var rng = random.new(seed)
  site = Site { ..samples.random_site(edit rng), wrap_limit_arcsec: 1_000_000_000 }
  var from = site.park()
  for _ in 0..24 {
    declination = F64(rng.between(-90, 90))
    target = target_at(site, start_time, F64(rng.between(-180, 180)), declination)
    found = plan(site, from, target, start_time, 1m * rng.between(1, 600)) catch _ { continue }
    from = if rng.below(2) == 0 { found.course.approach.end() } else { found.course.end() }
    expect (from.wrap - site.wrap_at_park_arcsec).abs() <= 90 * 3600
  }
}
