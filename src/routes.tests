import ./horizon
import ./samples { Place, stays_within_limits }

fn degrees(wrap: Int, swing: Int) -> Axes { Axes { wrap: wrap * 3600, swing: swing * 3600 } }

test "a path is refused for a point in its middle, though both ends are clear" {
  site = Place.garden.site()
  behind_tree = degrees(-10, 70)
  expect site.allows(site.park()) and site.allows(behind_tree)
  expect not passes_check(site, Path.through(site.park(), [behind_tree]))
}

test "a route climbs over the tree" {
  site = Place.garden.site()
  path = find(site, site.park(), degrees(-10, 70)) else panic("the way by the zenith is clear")
  expect path.has(degrees(-90, 40)) and stays_within_limits(site, path)
}

test "a mast one degree wide stops a path" {
  var site = Place.open_field.site()
  across_the_south = Path.through(degrees(-100, 100), [degrees(-80, 100)])
  expect passes_check(site, across_the_south)

  site.horizon = List.filled_by(360, azimuth => if azimuth == 183 { 45.0 } else { 0.0 })
  expect not passes_check(site, across_the_south)
}

test "the wrap limit is exact" {
  site = Place.short_cables.site()
  for sign in [-1, 1] {
    expect find(site, site.park(), Axes { wrap: sign * 216_000, swing: 0 }) is not none
    expect find(site, site.park(), Axes { wrap: sign * 216_001, swing: 0 }) is none
  }
}

test "where no usual route is clear, the way to park retraces the trail" {
  // The cables don't reach the zenith, and the tree hides the pole.
  site = Place.short_cables.site()
  trail = Path.through(site.park(), [degrees(-60, 0), degrees(-60, 70), degrees(-10, 70)])
  expect passes_check(site, trail)
  expect usual_route(site, trail.end(), site.park()) is none

  back = way_to_park(site, trail, trail.end()) else panic("the trail is clear")
  expect back.length() == trail.length() and stays_within_limits(site, back)
}

test "off the trail, the way to park is a detour, if there is one" {
  (site, strayed) = (Place.short_cables.site(), degrees(-10, 71))
  trail = Path.at(site.park())
  expect way_to_park(site, trail, strayed) is some(back) and stays_within_limits(site, back)
  expect way_to_park(Place.tall_tree.site(), trail, strayed) is none
}

test "a detour can squeeze between a tree and the wrap limit, off the grid's even degrees" {
  // Between the pole and the goal, the tree ends between 58.5 and 59 degrees of wrap.
  mask: horizon.Mask =
    List.filled_by(360, azimuth => if 305 <= azimuth <= 324 { 67.67 } else { 10.0 })
  site = Site { ..Place.open_field.site(), horizon: mask }
  expect find(Site { ..site, wrap_limit_arcsec: 212_400 }, site.park(), degrees(-10, 70))
    is not none
  expect find(Site { ..site, wrap_limit_arcsec: 210_600 }, site.park(), degrees(-10, 70)) is none
}

type WrapDegrees = Int where -100 <= it <= 100
type SwingDegrees = Int where -110 <= it <= 110

test "the model agrees that a route and the way back are within limits" (
  place: Place,
  wrap: WrapDegrees,
  swing: SwingDegrees,
  percent: u8,
) {
  site = place.site()
  path = find(site, site.park(), degrees(wrap, swing)) else return
  expect stays_within_limits(site, path)

  here = path.position_after(path.length() * Int(percent) / 100)
  expect way_to_park(site, path, here) is some(back) and stays_within_limits(site, back)
}
