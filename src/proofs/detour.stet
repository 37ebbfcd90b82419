// Why the search misses no detour: when it gives up, no step leads out of what it has seen.
part of detour

spec fn is_clear(site: Site, from: Axes, to: Axes) -> Bool {
  every point: Axes {
    if min(from.wrap, to.wrap) <= point.wrap <= max(from.wrap, to.wrap)
        and min(from.swing, to.swing) <= point.swing <= max(from.swing, to.swing) {
      site.allows(point)
    }
  }
}

spec fn lead_to_first(site: Site, visits: [Visit]) -> Bool {
  every i in 1..visits.size {
    visits[i].onward < i and is_clear(site, visits[i].point, visits[visits[i].onward].point)
  }
}

spec fn is_surrounded(site: Site, grid: Grid, seen: Set<Axes>, here: Axes) -> Bool {
  every point in grid.neighbors(here) {
    if is_clear(site, point, here) { seen.has(point) }
  }
}

proof fn leg_stays_in(site: Site, grid: Grid, seen: Set<Axes>, from: Axes, to: Axes) {
  require every point in seen { grid.has(point) and is_surrounded(site, grid, seen, point) }
  require seen.has(to), grid.has(from), is_clear(site, from, to)
  require from.wrap == to.wrap or from.swing == to.swing
  decreases (from.wrap - to.wrap).abs() + (from.swing - to.swing).abs()
  claim seen.has(from)

  if from != to {
    way = if from.wrap > to.wrap {
      0
    } else if from.wrap < to.wrap {
      1
    } else if from.swing > to.swing {
      2
    } else {
      3
    }

    next = grid.neighbors(to)[way]
    leg_stays_in(site, grid, seen, from, next)
  }
}

proof fn path_stays_in(
  site: Site,
  from: Axes,
  to: Axes,
  grid: Grid,
  seen: Set<Axes>,
  path: Path,
  first: Int,
) {
  require grid == Grid.between(site, from, to), is_detour(site, from, to, path)
  require every point in seen { grid.has(point) and is_surrounded(site, grid, seen, point) }
  require seen.has(to), 0 <= first < path.legs.size
  decreases path.legs.size - first
  claim seen.has(path.legs[first].from)

  leg = path.legs[first]
  if first + 1 < path.legs.size { path_stays_in(site, from, to, grid, seen, path, first + 1) }
  prove every point: Axes {
    if leg.has(point) { path.has(point) }
  }

  prove is_corner(site, from, to, leg.from)
  leg_stays_in(site, grid, seen, leg.from, leg.to)
}

proof fn no_way_out(site: Site, from: Axes, to: Axes, grid: Grid, seen: Set<Axes>) {
  require grid == Grid.between(site, from, to), seen.has(to), not seen.has(from)
  require every point in seen { grid.has(point) and is_surrounded(site, grid, seen, point) }
  claim not exists(site, from, to)

  prove every path: Path {
    if is_detour(site, from, to, path) { seen.has(from) }
  } by {
    path_stays_in(site, from, to, grid, seen, path, 0)
  }
}
