// Searches a grid of positions for a way round the mask. It's much slower than the usual routes.
import ./axes { Axes, Leg, Path, Swing, Wrap }
import ./routes { is_leg_safe }
import ./site { Site }
import ./sky { degree, half_turn, turn }

const spacing = 2 * degree

// The angles at which one axis may stop: every `spacing` from `low` to `high`, those two
// themselves, and where the route starts and ends.
data Stops { low: Wrap, high: Wrap, start: Wrap, end: Wrap }

// Returns `high` if there's no stop above this angle.
fn Stops.above(self, angle: Wrap) -> Int {
  var next = min(angle - angle.floor_mod(spacing) + spacing, @high)
  if angle < @start < next { next = @start }
  if angle < @end < next { next = @end }
  next
}

// Returns `low` if there's no stop below this angle.
fn Stops.below(self, angle: Wrap) -> Int {
  var next = max(angle + (-angle).floor_mod(spacing) - spacing, @low)
  if next < @start < angle { next = @start }
  if next < @end < angle { next = @end }
  next
}

data Grid { wraps: Stops, swings: Stops }

// The view repeats with each turn, so the grid needn't cover all that very long cables allow.
fn Grid.between(site: Site, from: Axes, to: Axes) -> Grid {
  Grid {
    wraps: Stops {
      low: max(min(from.wrap, to.wrap) - turn, -site.wrap_limit_arcsec),
      high: min(max(from.wrap, to.wrap) + turn, site.wrap_limit_arcsec),
      start: from.wrap,
      end: to.wrap,
    },
    swings: Stops { low: -half_turn, high: half_turn, start: from.swing, end: to.swing },
  }
}

fn Grid.neighbors(self, point: Axes) -> [Axes; 4] {
  [
    Axes { ..point, wrap: @wraps.above(point.wrap) },
    Axes { ..point, wrap: @wraps.below(point.wrap) },
    Axes { ..point, swing: @swings.above(point.swing) },
    Axes { ..point, swing: @swings.below(point.swing) },
  ]
}

// A position that leads to the goal. `onward` is the index of the visit that comes next on the way.
data Visit { point: Axes, onward: Size }

// A safe path that turns one axis at a time, from stop to stop. The search spreads out from `to`,
// since a target that's walled in is then soon given up.
pub fn find(site: Site, from: Axes, to: Axes) -> Path? {
  if not site.allows(from) or not site.allows(to) { return none }

  grid = Grid.between(site, from, to)
  var visits: List<Visit> = [Visit { point: to, onward: 0 }], seen = Set.of([to])
  var index: Size = 0
  while index < visits.size {
    here = visits[index].point
    if here == from { return follow(visits, index) }

    for point in grid.neighbors(here) {
      if not seen.has(point) and is_leg_safe(site, Leg { from: point, to: here }) {
        seen.add(point)
        visits.push(Visit { point, onward: index })
      }
    }

    index += 1
  }

  none
}

fn follow(visits: [Visit], first: Size) -> Path {
  var path = Path.at(visits[first].point), index = first
  while index > 0 {
    index = visits[index].onward
    path.add(Leg { from: path.end(), to: visits[index].point })
  }

  path
}
