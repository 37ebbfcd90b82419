// A time and sites for the tests, and a model of the sky that shares no code with the program.
import random { Rng }
import ./axes { Axes, Path }
import ./horizon { Direction, Mask }
import ./site { Site }
import ./sky { Coordinates }

// 2027-01-15T08:00:00Z. The program takes no notice of the Sun, so any time would do.
pub const start_time = Moment.from_seconds(1_800_000_000)

pub type HourAngleDegrees = Int where -180 <= it <= 180
pub type DeclinationDegrees = Int where -90 <= it <= 90

// 10 degrees all round, with a tree in the north-west and a roof in the south-east.
fn garden_mask(tree_height: F64 = 55.0) -> Mask {
  List.filled_by(360, azimuth => match azimuth {
    120..=149 => 30.0
    305..=324 => tree_height
    else => 10.0
  })
}

pub type Place =
  | open_field
  | garden
  | southern_garden
  | tropics
  | twisted_cables
  | short_cables
  | tall_tree

pub fn Place.site(self) -> Site {
  field = Site { latitude: 50.0, longitude: 0.0, wrap_limit_arcsec: 648_000, horizon: [0.0] }
  garden = Site { ..field, horizon: garden_mask() }
  match self {
    :open_field => field
    :garden => garden
    :southern_garden => Site { ..garden, latitude: -33.9, longitude: 151.2 }
    :tropics => Site { ..garden, latitude: 12.0, longitude: -70.0 }

    // The cables end 50 degrees after park, and allow 350 before it.
    :twisted_cables => Site { ..garden, wrap_limit_arcsec: 720_000, wrap_at_park_arcsec: 540_000 }
    :short_cables => Site { ..garden, wrap_limit_arcsec: 216_000 }

    // The cables don't reach round this tree, so no path leads behind it.
    :tall_tree => Site { ..garden, wrap_limit_arcsec: 216_000, horizon: garden_mask(80.0) }
  }
}

// The textbook formulas. All four angles are degrees.
pub fn altitude_and_azimuth(site: Site, hour_angle: F64, declination: F64) -> (F64, F64) {
  (h, d, l) = (hour_angle.to_radians(), declination.to_radians(), site.latitude.to_radians())
  up = l.sin() * d.sin() + l.cos() * d.cos() * h.cos()
  north = l.cos() * d.sin() - l.sin() * d.cos() * h.cos()
  east = -d.cos() * h.sin()
  (up.atan2(north.hypot(east)).to_degrees(), (east.atan2(north).to_degrees() + 360.0) % 360.0)
}

// The hour angle and declination that a position points at, in degrees.
pub fn place_in_sky(site: Site, position: Axes) -> (F64, F64) {
  from_park = F64(position.wrap - site.wrap_at_park_arcsec) / 3600.0
  declination = 90.0 - F64(position.swing.abs()) / 3600.0
  (
    if position.swing >= 0 { from_park + 90.0 } else { from_park - 90.0 },
    if site.latitude < 0.0 { -declination } else { declination },
  )
}

pub fn is_within_limits(site: Site, position: Axes) -> Bool {
  (hour_angle, declination) = place_in_sky(site, position)
  (altitude, azimuth) = altitude_and_azimuth(site, hour_angle, declination)
  sector = (azimuth * F64(site.horizon.size) / 360.0).to_int() else panic("an azimuth is finite")
  position.wrap.abs() <= site.wrap_limit_arcsec and altitude >= site.horizon[sector]
}

// Looks every 997", which doesn't line up with the program's own samples.
pub fn stays_within_limits(site: Site, path: Path) -> Bool {
  every step in 0..=path.length().ceil_div(997) {
    is_within_limits(site, path.position_after(step * 997))
  }
}

// The target that has this hour angle at this time. Both angles are degrees.
pub fn target_at(site: Site, time: Moment, hour_angle: F64, declination: F64) -> Coordinates {
  on_meridian = site.hour_angle(Coordinates { right_ascension: 0, declination: 0 }, time)
  Coordinates {
    right_ascension: (on_meridian - arcseconds(hour_angle)).floor_mod(1_296_000),
    declination: arcseconds(declination),
  }
}

fn arcseconds(degrees: F64) -> Int {
  (degrees * 3600.0).round().to_int() else panic("it's finite")
}

// How many arcseconds the telescope is from the target, by the usual formula for sidereal time.
pub fn pointing_error(site: Site, position: Axes, target: Coordinates, time: Moment) -> F64 {
  days = F64(time.ms()) / 86_400_000.0 - 10_957.5
  sidereal = 280.46061837 + 360.98564736629 * days + site.longitude
  (hour_angle, declination) = place_in_sky(site, position)
  behind = (sidereal - F64(target.right_ascension) / 3600.0 - hour_angle).to_radians()
  across = 2.0 * (behind / 2.0).sin() * declination.to_radians().cos()
  (across.to_degrees() * 3600.0).hypot(declination * 3600.0 - F64(target.declination))
}

// A site at any latitude, with cables of any length and a few trees, whose pole is in view.
pub fn random_site(edit rng: Rng) -> Site {
  loop {
    var mask: Mask = List.filled(36, F64(rng.between(-5, 15)))
    for _ in 0..rng.between(1, 4) {
      (first, height) = (rng.below(36), F64(rng.between(30, 70)))
      for sector in first..first + rng.between(1, 5) { mask[sector % 36] = height }
    }

    limit = rng.between(40 * 3600, 200 * 3600)
    site = Site {
      latitude: F64(rng.between(-90, 90)),
      longitude: F64(rng.between(-180, 180)),
      wrap_limit_arcsec: limit,
      wrap_at_park_arcsec: rng.between(-limit, limit),
      horizon: mask,
    }

    if site.latitude.abs() > max(max(mask[0], mask[35]), max(mask[17], mask[18])) + 6.0 {
      return site
    }
  }
}

// The positions, 4 degrees apart, that can be reached from park while staying 5 degrees from the
// mask and 1 from the wrap limit.
pub fn within_easy_reach(site: Site) -> List<Axes> {
  step = 4 * 3600
  var found = List<Axes>(), pending: List<Axes> = [site.park()], seen = Set.of([site.park()])
  while pending.pop() is some(here) {
    found.push(here)
    for (wrap, swing) in [(step, 0), (-step, 0), (0, step), (0, -step)] {
      if (here.wrap + wrap).abs() > site.wrap_limit_arcsec - 3600 { continue }
      next = Axes { wrap: here.wrap + wrap, swing: (here.swing + swing).clamp(-648_000, 648_000) }
      if seen.has(next) { continue }
      seen.add(next)
      (hour_angle, declination) = place_in_sky(site, next)
      (altitude, azimuth) = altitude_and_azimuth(site, hour_angle, declination)
      if (Direction { altitude, azimuth }).clears(site.horizon, 5.0) { pending.push(next) }
    }
  }

  found
}
