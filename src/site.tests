import random
import ./samples { Place }

type OneTurn = Int where -sky.half_turn <= it <= sky.half_turn

test "the axes for a place point where the textbook says that it is" (
  place: Place,
  hour_angle: SignedAngle,
  declination: Declination,
) {
  site = place.site()
  (wrap, swing) = site.axes_for(hour_angle, declination)
  found = site.direction(Axes { wrap, swing })
  (altitude, azimuth) =
    samples.altitude_and_azimuth(site, F64(hour_angle) / 3600.0, F64(declination) / 3600.0)
  expect (found.altitude - altitude).abs() < 1e-9

  // At the zenith, any azimuth is right.
  azimuth_error = ((found.azimuth - azimuth).to_radians() / 2.0).sin().abs()
  expect azimuth_error * altitude.to_radians().cos() < 1e-9
}

test "every corner of a clear patch is above the mask" (place: Place, wrap: OneTurn) {
  site = Site { ..place.site(), wrap_limit_arcsec: sky.turn }
  left = wrap.floor_div(patch_size) * patch_size
  var clear_patches = 0
  for bottom in -sky.half_turn..sky.half_turn by patch_size {
    if not site.allows(Axes { wrap, swing: bottom }) { continue }
    clear_patches += 1
    for corner in [(0, 0), (0, 359), (359, 0), (359, 359)] {
      expect samples.is_within_limits(site, Axes {
        wrap: left + corner.0,
        swing: bottom + corner.1,
      })
    }
  }

  expect clear_patches > 0
}

test "a position a fifth of a degree above the mask is allowed" {
  // With the counterweight level, the telescope swings along the meridian.
  site = Place.open_field.site()
  expect site.allows(Axes { wrap: -quarter_turn, swing: 130 * degree - 720 })
  expect not site.allows(Axes { wrap: -quarter_turn, swing: 130 * degree })
}

test "a climb keeps its azimuth and its side, and ends at the zenith" {
  site = each(Place.all).site()
  start = Axes { wrap: site.park().wrap + each(-30, 45) * degree, swing: each(-70, 20) * degree }
  climb = site.climb_from(start)
  for position in climb[..climb.size - 1] {
    expect (site.direction(position).azimuth - site.direction(start).azimuth).abs() < 0.05
    expect position.side() == start.side()
  }

  expect site.direction(climb[climb.size - 1]).altitude > 89.999
}

test "the park position has to be within both limits" {
  site = Place.garden.site()
  expect site.check_park() succeeds
  expect Site { ..site, latitude: 9.0 }.check_park() fails :park_below_mask
  expect Site { ..site, wrap_at_park_arcsec: -648_001 }.check_park() fails :park_past_wrap_limit
}

test "at any site, a position that's allowed is above the mask by the textbook" (seed: u32) {
  var rng = random.new(seed)
  site = samples.random_site(edit rng)
  limit = site.wrap_limit_arcsec

  // Mistakes would be at the edge, so this looks closely at where a swing from the pole meets it.
  for _ in 0..8 {
    var position = Axes { wrap: rng.between(-limit, limit), swing: 0 }
    step = if rng.chance(0.5) { patch_size } else { -patch_size }
    while position.swing.abs() < 179 * degree and site.allows(position) { position.swing += step }
    for wrap in -400..=400 by 100 {
      for swing in -400..=400 by 100 {
        near = Axes { wrap: position.wrap + wrap, swing: position.swing + swing }
        if site.allows(near) { expect samples.is_within_limits(site, near) }
      }
    }
  }
}
