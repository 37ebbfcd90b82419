// Searches a grid of positions for a way round the mask. It's much slower than the usual routes.
part proofs/detour

import ./axes { Axes, Leg, Path, Swing, Wrap }
import ./routes { is_leg_safe, is_safe }
import ./site { Site }
import ./sky { degree, half_turn, turn }

const spacing = 2 * degree

// Whether a route that keeps to the grid may have a corner here. The view repeats with each turn,
// so the grid ends a turn beyond the route's ends, if the cables don't end sooner.
spec fn is_corner(site: Site, from: Axes, to: Axes, point: Axes) -> Bool {
  min(from.wrap, to.wrap) - turn <= point.wrap <= max(from.wrap, to.wrap) + turn
    and (point.wrap % (2 * degree) == 0
      or point.wrap == from.wrap
      or point.wrap == to.wrap
      or point.wrap.abs() == site.wrap_limit_arcsec)
    and (point.swing % (2 * degree) == 0 or point.swing == from.swing or point.swing == to.swing)
}

// Whether any safe path from `from` to `to` turns one axis at a time, between corners of the grid.
pub spec fn exists(site: Site, from: Axes, to: Axes) -> Bool {
  opaque
  any path: Path { is_detour(site, from, to, path) }
}

spec fn is_detour(site: Site, from: Axes, to: Axes, path: Path) -> Bool {
  path.start() == from and path.end() == to and is_safe(site, path) and every leg in path.legs {
    (leg.from.wrap == leg.to.wrap or leg.from.swing == leg.to.swing)
      and is_corner(site, from, to, leg.to)
  }
}

// The angles at which one axis may stop: every `spacing` from `low` to `high`, those two
// themselves, and where the route starts and ends.
data Stops { low: Wrap, high: Wrap, start: Wrap, end: Wrap }

spec fn Stops.has(self, angle: Int) -> Bool {
  @low <= angle <= @high
    and (angle % spacing == 0
      or angle == @low
      or angle == @high
      or angle == @start
      or angle == @end)
}

// Returns `high` if there's no stop above this angle.
fn Stops.above(self, angle: Wrap) -> Wrap {
  claim result <= @high and result >= min(angle, @high)
  claim if @has(angle) { @has(result) and angle <= result }
  claim every stop: Wrap {
    if @has(angle) and @has(stop) and stop > angle { angle < result <= stop }
  }

  var next = min(angle - angle.floor_mod(spacing) + spacing, @high)
  if angle < @start < next { next = @start }
  if angle < @end < next { next = @end }
  next
}

// Returns `low` if there's no stop below this angle.
fn Stops.below(self, angle: Wrap) -> Wrap {
  claim result >= @low and result <= max(angle, @low)
  claim if @has(angle) { @has(result) and result <= angle }
  claim every stop: Wrap {
    if @has(angle) and @has(stop) and stop < angle { stop <= result < angle }
  }

  var next = max(angle + (-angle).floor_mod(spacing) - spacing, @low)
  if next < @start < angle { next = @start }
  if next < @end < angle { next = @end }
  next
}

data Grid { wraps: Stops, swings: Stops }
  where swings.low == -half_turn and swings.high == half_turn

// The view repeats with each turn, so the grid needn't cover all that very long cables allow.
fn Grid.between(site: Site, from: Axes, to: Axes) -> Grid {
  Grid {
    wraps: Stops {
      low: max(min(from.wrap, to.wrap) - turn, -site.wrap_limit_arcsec),
      high: min(max(from.wrap, to.wrap) + turn, site.wrap_limit_arcsec),
      start: from.wrap,
      end: to.wrap,
    },
    swings: Stops { low: -half_turn, high: half_turn, start: from.swing, end: to.swing },
  }
}

spec fn Grid.has(self, point: Axes) -> Bool { @wraps.has(point.wrap) and @swings.has(point.swing) }

fn Grid.neighbors(self, point: Axes) -> [Axes; 4] {
  claim never panics

  [
    Axes { ..point, wrap: @wraps.above(point.wrap) },
    Axes { ..point, wrap: @wraps.below(point.wrap) },
    Axes { ..point, swing: @swings.above(point.swing) },
    Axes { ..point, swing: @swings.below(point.swing) },
  ]
}

// A position that leads to the goal. `onward` is the index of the visit that comes next on the way.
data Visit { point: Axes, onward: Size }

// A safe path that turns one axis at a time, from stop to stop. The search spreads out from `to`,
// since a target that's walled in is then soon given up.
pub fn find(site: Site, from: Axes, to: Axes) -> Path? {
  claim if result is some(path) {
    path.start() == from and path.end() == to and is_safe(site, path)
  }

  claim if exists(site, from, to) { result is not none }
  claim terminates

  if not site.allows(from) or not site.allows(to) { return none }

  grid = Grid.between(site, from, to)
  var visits: List<Visit> = [Visit { point: to, onward: 0 }], seen = Set.of([to])
  var index: Size = 0
  while index < visits.size {
    // No position is visited twice, and there are only so many.
    invariant visits.size == seen.size
    decreases (1 << 48) - index
    invariant index <= visits.size and visits.size > 0 and visits[0].point == to
    invariant lead_to_first(site, visits)
    invariant every point in seen {
      any visit in visits { visit.point == point }
    }

    invariant every visit in visits { seen.has(visit.point) and grid.has(visit.point) }
    invariant every i in 0..index {
      visits[i].point != from and is_surrounded(site, grid, seen, visits[i].point)
    }

    here = visits[index].point
    if here == from { return follow(site, visits, index) }

    spec before = seen
    neighbors = grid.neighbors(here)
    for done, point in neighbors {
      invariant every other in before { seen.has(other) }
      invariant every other in neighbors[..done] {
        if is_clear(site, other, here) { seen.has(other) }
      }

      if not seen.has(point) and is_leg_safe(site, Leg { from: point, to: here }) {
        seen.add(point)
        visits.push(Visit { point, onward: index })
      }
    }

    index += 1
  }

  proof no_way_out(site, from, to, grid, seen)
  none
}

fn follow(site: Site, visits: [Visit], first: Size) -> Path {
  proved require first < visits.size
    and lead_to_first(site, visits)
    and site.allows(visits[first].point)
  claim result.start() == visits[first].point and result.end() == visits[0].point
  claim is_safe(site, result)
  claim terminates

  var path = Path.at(visits[first].point), index = first
  while index > 0 {
    invariant index < visits.size and path.end() == visits[index].point and is_safe(site, path)

    index = visits[index].onward
    path.add(Leg { from: path.end(), to: visits[index].point })
  }

  path
}
