// When the horizon mask next lets a target be seen, whether or not the mount could get to it.
import ./axes { Axes }
import ./planner { points_at }
import ./site { Site, patch_of }
import ./sky { Coordinates }

// A target takes longer than this to cross a patch.
const view_step = 20s

// Whether a position that points at the target at this time passes the horizon check, or fails it.
spec fn is_seen(site: Site, target: Coordinates, time: Moment, is_clear: Bool) -> Bool {
  opaque
  any goal: Axes {
    points_at(site, goal, target, time) and site.is_clear(patch_of(goal)) == is_clear
  }
}

fn is_in_view(site: Site, target: Coordinates, time: Moment) -> Bool {
  claim is_seen(site, target, time, is_clear: result)

  (wrap, swing) = site.axes_for(site.hour_angle(target, time), target.declination)
  site.is_clear(patch_of(Axes { wrap, swing }))
}

spec fn is_soon_hidden(site: Site, target: Coordinates, start: Moment, end: Moment) -> Bool {
  opaque
  any time: Moment {
    start <= time <= end and time - start <= 20s and is_seen(site, target, time, is_clear: false)
  }
}

// About the first time from `now` until `end` when the mask doesn't hide the target. The next 15 s
// don't count, since a target that's hidden so soon is refused. `known` is an earlier answer.
pub fn next_in_view(
  site: Site,
  target: Coordinates,
  now: Moment,
  end: Moment,
  known: Moment?,
) -> Moment? {
  claim if result is some(time) and result != known {
    min(now, end) <= time <= end and is_seen(site, target, time, is_clear: true)
  }

  // If there's none, the target is never in view for as long as 20 s.
  claim every start: Moment {
    if result is none and now <= start <= end { is_soon_hidden(site, target, start, end) }
  }

  claim terminates

  var time = min(now + 15s, end)
  if known is some(later) and later >= time { return later }
  while not is_in_view(site, target, time) {
    invariant every start: Moment {
      if now <= start and time - start > 20s { is_soon_hidden(site, target, start, end) }
    }

    if time == end { return none }
    time = min(time + view_step, end)
  }

  time
}
