// A small world, in which paths often cross themselves.
type Small = Int where -6 <= it <= 6

fn point(pair: (Small, Small)) -> Axes { Axes { wrap: pair.0, swing: pair.1 } }

fn positions(path: Path) -> List<Axes> {
  List.filled_by(path.length() + 1, distance => path.position_after(distance))
}

test "both axes turn together until one has arrived" {
  path = Path.through(point((0, 0)), [point((4, -2))])
  expect positions(path) == [(0, 0), (1, -1), (2, -2), (3, -2), (4, -2)].map(pair => point(pair))
  expect path.position_after(99) == point((4, -2))
}

test "a path has just the positions that are passed along it" (
  start: (Small, Small),
  waypoints: List<(Small, Small)>,
  other: (Small, Small),
) {
  path = Path.through(point(start), waypoints.map(pair => point(pair)))
  passed = positions(path)
  expect path.has(point(other)) == passed.has(point(other))
  for i in 1..passed.size {
    expect (passed[i].wrap - passed[i - 1].wrap).abs() <= 1
    expect (passed[i].swing - passed[i - 1].swing).abs() <= 1
  }
}

test "the way back passes the same positions in reverse" (
  start: (Small, Small),
  waypoints: List<(Small, Small)>,
  distance: u8,
) {
  path = Path.through(point(start), waypoints.map(pair => point(pair)))
  here = path.position_after(distance)
  back = path.back_from(here) else panic("the position is on the path")
  passed = positions(path)
  first_visit = passed.find(here) else panic("the position was passed")
  expect positions(back) == passed[..=first_visit].reversed()
}
