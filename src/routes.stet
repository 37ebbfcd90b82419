// Checks paths against the site's limits, and finds ones that pass.
import ./axes { Axes, Leg, Path }
import ./detour
import ./site { Site, patch_of, patch_size }
import ./sky { turn }

// Every position on the path, to the arcsecond, is within the wrap limit and in a clear patch.
pub spec fn is_safe(site: Site, path: Path) -> Bool {
  every point: Axes {
    if path.has(point) { site.allows(point) }
  }
}

// How far an axis can turn from `angle` toward `goal` before it may be in another patch.
fn distance_to_next_patch(angle: Int, goal: Int) -> Size {
  offset = angle.floor_mod(patch_size)
  if goal > angle { patch_size - offset } else if goal < angle { offset + 1 } else { patch_size }
}

// How far along the leg the first position that the mask rules out is, if there is one.
pub fn first_masked(site: Site, leg: Leg) -> Size? {
  claim every point: Axes {
    if leg.has(point) and leg.from.distance_to(point) < (result else leg.length() + 1) {
      site.is_clear(patch_of(point))
    }
  }

  claim if result is some(distance) {
    distance <= leg.length() and not site.is_clear(patch_of(leg.from.toward(leg.to, distance)))
  }

  var distance: Size = 0
  while distance <= leg.length() {
    here = leg.from.toward(leg.to, distance)
    if not site.is_clear(patch_of(here)) { return distance }
    step = min(
      distance_to_next_patch(here.wrap, leg.to.wrap),
      distance_to_next_patch(here.swing, leg.to.swing),
    )

    // The step skips only positions that are in the patch that was just checked.
    prove every point: Axes {
      if leg.has(point) and distance <= leg.from.distance_to(point) < distance + step {
        patch_of(point) == patch_of(here)
      }
    }

    distance += step
  }

  none
}

pub fn is_leg_safe(site: Site, leg: Leg) -> Bool {
  claim result == every point: Axes {
    if leg.has(point) { site.allows(point) }
  }

  site.allows_wrap(leg.from.wrap)
    and site.allows_wrap(leg.to.wrap)
    and first_masked(site, leg) is none
}

pub fn passes_check(site: Site, path: Path) -> Bool {
  claim result == is_safe(site, path)

  path.legs.all(leg => is_leg_safe(site, leg))
}

// Going by the pole avoids the dip that a direct path can take, since the polar axis turns there
// without moving the view. And all the sky above a clear point is clear, so a climb to the zenith
// gets over a tree or a roof.
fn candidates(site: Site, from: Axes, to: Axes) -> List<List<Axes>> {
  up = site.climb_from(from)
  down = site.climb_from(to).reversed()
  (top_of_climb, top_of_descent) = (up.last() else from, down.first() else to)
  [
    [],
    [from.at_pole(), to.at_pole()],
    up + down,
    up + [top_of_climb.at_pole(), to.at_pole()],
    [from.at_pole(), top_of_descent.at_pole()] + down,
    up + [top_of_climb.at_pole(), top_of_descent.at_pole()] + down,
  ]
}

// The shortest of a few usual routes that's safe.
fn usual_route(site: Site, from: Axes, to: Axes) -> Path? {
  claim if result is some(path) {
    path.start() == from and path.end() == to and is_safe(site, path)
  }

  paths = candidates(site, from, to).map(waypoints => Path.through(from, waypoints + [to]))
  paths.sorted_by(path => path.length()).first_where(path => passes_check(site, path))
}

// A usual route, or else a detour. It may miss a way that's narrower than the detours' grid.
pub fn find(site: Site, from: Axes, to: Axes) -> Path? {
  claim if result is some(path) {
    path.start() == from and path.end() == to and is_safe(site, path)
  }

  claim if detour.exists(site, from, to) { result is not none }
  claim terminates

  // This lets `way_to_park` be compared with a fresh route.
  claim result == (usual_route(site, from, to) else detour.find(site, from, to))

  usual_route(site, from, to) else detour.find(site, from, to)
}

// A way to park from `here`. `trail` is the way that the mount came from park. If no usual route is
// clear, retracing it saves the search for a detour. But it grows with each target, so a long one
// is a last resort.
pub fn way_to_park(site: Site, trail: Path, here: Axes) -> Path? {
  claim if result is some(path) {
    path.start() == here and path.end() == site.park() and is_safe(site, path)
  }

  // A mount that has kept to safe paths is never stranded.
  claim if trail.start() == site.park() and is_safe(site, trail) and trail.has(here) {
    result is not none
  }

  // Wherever the mount has been, parking is no longer than a fresh route, or than a turn of an
  // axis.
  claim if find(site, here, site.park()) is some(fresh) {
    result is some(path) and path.length() <= max(fresh.length(), turn)
  }

  claim if detour.exists(site, here, site.park()) { result is not none }
  claim terminates

  if usual_route(site, here, site.park()) is some(path) { return path }
  back = retrace(site, trail, here)
  if back is some(path) and path.length() <= turn { return path }
  detour.find(site, here, site.park()) else back
}

fn retrace(site: Site, trail: Path, here: Axes) -> Path? {
  back = try trail.back_from(here)
  if back.end() == site.park() and passes_check(site, back) { back } else { none }
}
