// Leaving out the legs of no length changes nothing about a path.
part of axes

spec fn are_joined(start: Axes, legs: [Leg]) -> Bool {
  every i in 0..legs.size {
    legs[i].from == if i == 0 { start } else { legs[i - 1].to }
  }
}

proof fn moves_are_joined(start: Axes, legs: [Leg]) {
  require are_joined(start, legs)

  spec moves = legs.filter(leg => leg.from != leg.to)
  claim are_joined(start, moves)
  claim (moves.last()?.to else start) == (legs.last()?.to else start)
  claim every point: Axes {
    (point == start or legs.any(leg => leg.has(point)))
      == (point == start or moves.any(leg => leg.has(point)))
  }

  if legs.size > 0 { moves_are_joined(start, legs[..legs.size - 1]) }
}

pub proof fn moves_make_path(path: Path) {
  about path.moves()
  claim are_joined(path.start(), path.moves())
  claim path.end() == (path.moves().last()?.to else path.start())
  claim every point: Axes {
    path.has(point) == (point == path.start() or path.moves().any(leg => leg.has(point)))
  }

  moves_are_joined(path.start(), path.legs)
}
