// Positions of the mount's two axes, and the paths between them. Angles are whole arcseconds.
part proofs/axes

import ./sky { Side, half_turn }

// The bound is over 1,500 turns each way. It's only there to keep the arithmetic in range.
pub type Wrap = Int where -2_000_000_000 <= it <= 2_000_000_000
pub type Swing = Int where -half_turn <= it <= half_turn

// `wrap` is how far the polar axis has turned from where the cables hang free, whole turns
// included. It grows as the mount tracks. `swing` is how far the declination axis has turned from
// the pole, and is positive with the telescope on the east side of the pier.
pub data Axes { wrap: Wrap, swing: Swing }

// Returns none at the pole, where the two sides meet.
pub fn Axes.side(self) -> Side? {
  if @swing > 0 { :east } else if @swing < 0 { :west } else { none }
}

pub fn Axes.at_pole(self) -> Axes { Axes { ..self, swing: 0 } }

// How far the axis that has further to go has to turn.
pub fn Axes.distance_to(self, goal: Axes) -> Size {
  max((goal.wrap - @wrap).abs(), (goal.swing - @swing).abs())
}

// A move of one axis, or of both by the same amount. The axes turn at the same rate, so a leg
// passes through the same whole positions in either direction, and from wherever it's joined.
pub data Leg { from: Axes, to: Axes }
  where from.wrap == to.wrap
    or from.swing == to.swing
    or (to.wrap - from.wrap).abs() == (to.swing - from.swing).abs()

pub fn Leg.length(self) -> Size { @from.distance_to(@to) }

pub fn Leg.has(self, point: Axes) -> Bool {
  min(@from.wrap, @to.wrap) <= point.wrap <= max(@from.wrap, @to.wrap)
    and min(@from.swing, @to.swing) <= point.swing <= max(@from.swing, @to.swing)
    and (@from.wrap == @to.wrap
      or @from.swing == @to.swing
      or (point.wrap - @from.wrap).abs() == (point.swing - @from.swing).abs())
}

// Where the axes are once each has turned by `distance`, or has reached its goal.
pub fn Axes.toward(self, goal: Axes, distance: Size) -> Axes {
  Axes {
    wrap: goal.wrap.clamp(@wrap - distance, @wrap + distance),
    swing: goal.swing.clamp(@swing - distance, @swing + distance),
  }
}

// Legs that join end to end. A path that goes nowhere has one leg, of no length.
pub type Path { pub readonly legs: List<Leg> }
  claim @legs.size > 0
  claim every i in 1..@legs.size { @legs[i - 1].to == @legs[i].from }

pub fn Path.at(point: Axes) -> Path {
  claim every other: Axes { result.has(other) == (other == point) }

  Path { legs: [Leg { from: point, to: point }] }
}

pub fn Path.through(start: Axes, waypoints: [Axes]) -> Path {
  claim result.start() == start and result.end() == (waypoints.last() else start)

  // A path can be made again from its waypoints.
  claim every original: Path {
    if start == original.start() and waypoints == original.moves().map(leg => leg.to) {
      result.moves() == original.moves()
    }
  }

  var path = Path.at(start)
  for done, waypoint in waypoints {
    invariant path.start() == start and path.end() == (waypoints[..done].last() else start)
    invariant every original: Path {
      if start == original.start() and waypoints == original.moves().map(leg => leg.to) {
        path.moves() == original.moves()[..done]
      }
    }

    path.go_to(waypoint)
  }

  path
}

pub fn Path.start(self) -> Axes { @legs[0].from }
pub fn Path.end(self) -> Axes { @legs[@legs.size - 1].to }
pub fn Path.has(self, point: Axes) -> Bool { @legs.any(leg => leg.has(point)) }
pub fn Path.length(self) -> Int { @legs.sum(leg => leg.length()) }

// The legs that go somewhere.
pub spec fn Path.moves(self) -> List<Leg> { @legs.filter(leg => leg.from != leg.to) }

// Both axes turn together until one has arrived, and then the other goes on alone.
fn Path.go_to(edit self, goal: Axes) {
  claim @start() == (old self).start() and @end() == goal
  claim every leg: Leg {
    if leg.from == (old self).end() and leg.to == goal and leg.from != leg.to {
      @legs == old @legs + [leg]
    }
  }

  from = @end()
  corner = from.toward(goal, min((goal.wrap - from.wrap).abs(), (goal.swing - from.swing).abs()))
  if corner != from { @legs.push(Leg { from, to: corner }) }
  if corner != goal { @legs.push(Leg { from: corner, to: goal }) }
}

pub fn Path.add(edit self, leg: Leg) {
  proved require leg.from == @end()
  claim @legs == old @legs + [leg]

  @legs.push(leg)
}

pub fn Path.append(edit self, onward: Path) {
  proved require onward.start() == @end()
  claim @legs == old @legs + onward.legs

  @legs.extend(onward.legs)
}

// Where the axes are after `distance` along the path, which is its end if it's shorter than that.
pub fn Path.position_after(self, distance: Size) -> Axes {
  claim @has(result)

  var left = distance
  for leg in @legs {
    if left <= leg.length() { return leg.from.toward(leg.to, left) }
    left -= leg.length()
  }

  @end()
}

// Retraces the path from `point` to its start. Returns none if the point isn't on the path.
pub fn Path.back_from(self, point: Axes) -> Path? {
  claim (result is not none) == @has(point)
  claim if result is some(back) {
    back.start() == point and back.end() == @start() and every passed: Axes {
      if back.has(passed) { @has(passed) }
    }
  }

  reached = try @legs.find_where(leg => leg.has(point))
  var back = Path { legs: [Leg { from: point, to: @legs[reached].from }] }
  for i in reverse 0..reached {
    invariant back.start() == point and back.end() == @legs[i].from

    back.add(Leg { from: @legs[i].to, to: @legs[i].from })
  }

  some(back)
}
