// Plans how to reach a target and how far it can be followed.
part proofs/planner

import ./axes { Axes, Leg, Wrap }
import ./course { Course, Track, slew_time }
import ./detour
import ./routes
import ./site { Site, patch_of }
import ./sky { Coordinates, Side, SignedAngle, half_turn, quarter_turn, turn }

// The time that's allowed for a plan to reach the mount.
const lead_time = 2s

// No plan aims further ahead than this. On a longer route, the mount catches up with its target.
const longest_slew = 5m

// About 10 s of tracking. A shorter track could be over before the mount is seen on it.
const shortest_track = 150

// What ends a track. At the meridian, above the pole or below it, a flip falls due.
pub type Limit = meridian | horizon | cables

pub data Plan {
  course: Course,
  side: Side,
  flips_now: Bool,
  starts: Moment,
  ends: Moment,
  limit: Limit,
}

pub table Refusal | message: Str {
  below_mask      | "it's below the horizon mask, or about to be"
  past_wrap_limit | "it's past the cable wrap limit, whichever way the mount turns"
  no_clear_path   | "no path to it was found that stays above the horizon mask"
}

// The wraps within the limit that turn the polar axis to `angle`: the first in each direction from
// `from`, and one more turn back, which can leave room to track where the nearer one doesn't. The
// shortest turn comes first.
fn windings(site: Site, from: Wrap, angle: Int) -> List<Wrap> {
  claim every wrap in result {
    wrap.abs() <= site.wrap_limit_arcsec and (wrap - angle) % turn == 0
  }

  claim every wrap: Wrap {
    if site.allows_wrap(wrap) and (wrap - angle) % turn == 0 and (wrap - from).abs() <= turn {
      result.has(wrap)
    }
  }

  claim every i in 0..result.size, j in 0..i {
    (result[j] - from).abs() <= (result[i] - from).abs()
  }

  // If the cables can reach the angle at all, there's a way to turn. If any of those ways leaves
  // room to track, one of these does.
  claim every wrap: Wrap {
    if site.allows_wrap(from) and site.allows_wrap(wrap) and (wrap - angle) % turn == 0 {
      any near in result { near <= wrap or near <= from - turn }
    }
  }

  behind = from - (from - angle).floor_mod(turn)
  (shorter, longer) = if from - behind <= half_turn {
    (behind, behind + turn)
  } else {
    (behind + turn, behind)
  }

  var found = List<Wrap>()
  if site.allows_wrap(shorter) { found.push(shorter) }
  if site.allows_wrap(longer) { found.push(longer) }
  if site.allows_wrap(behind - turn) { found.push(behind - turn) }
  found
}

// How far the sky turns before the sign rule gives the other side.
fn angle_to_flip(hour_angle: SignedAngle) -> Size {
  claim 0 < result <= half_turn
  claim sky.side_for(sky.signed(hour_angle + result)) != sky.side_for(hour_angle)

  if hour_angle < 0 { -hour_angle } else { half_turn - hour_angle }
}

// The last position to which a target at `goal` can be followed, and what ends the track there.
fn track_end(site: Site, goal: Axes, hour_angle: SignedAngle) -> (Axes, Limit) {
  proved require site.allows(goal)
  claim match result.1 {
    :meridian => result.0.wrap == goal.wrap + angle_to_flip(hour_angle)
    :cables => result.0.wrap == site.wrap_limit_arcsec
      and result.0.wrap < goal.wrap + angle_to_flip(hour_angle)
    :horizon => result.0.wrap < site.wrap_limit_arcsec
      and not site.is_clear(patch_of(Axes { ..result.0, wrap: result.0.wrap + 1 }))
  }

  claim if result.1 == :horizon and result.0.wrap - goal.wrap < shortest_track {
    is_hidden(site, goal)
  }

  claim result.0.swing == goal.swing
  claim 0 <= result.0.wrap - goal.wrap <= angle_to_flip(hour_angle)
  claim every point: Axes {
    if point.swing == goal.swing and goal.wrap <= point.wrap <= result.0.wrap { site.allows(point) }
  }

  flip_wrap = goal.wrap + angle_to_flip(hour_angle)
  furthest = Axes { ..goal, wrap: min(flip_wrap, site.wrap_limit_arcsec) }
  if routes.first_masked(site, Leg { from: goal, to: furthest }) is some(distance) {
    proof if distance <= shortest_track { hidden_by(site, goal, goal.toward(furthest, distance)) }
    return (Axes { ..goal, wrap: goal.wrap + distance - 1 }, :horizon)
  }

  (furthest, if furthest.wrap == flip_wrap { :meridian } else { :cables })
}

// Plans to meet the target at `starts`, with the polar axis wound to `wrap`.
fn plan_winding(site: Site, from: Axes, target: Coordinates, starts: Moment, wrap: Wrap) -> Plan {
  proved require (wrap - site.axes_for(site.hour_angle(target, starts), target.declination).0)
      % turn
    == 0
  proved require site.allows_wrap(wrap)
  claim if succeeds { is_sound(site, from, target, result) }
  claim if succeeds {
    result.starts == starts and result.course.approach.end().wrap == wrap
  }

  claim every wanted: Duration {
    if succeeds and result.limit == :cables and result.ends < starts + wanted {
      swing = site.axes_for(site.hour_angle(target, starts), target.declination).1
      runs_out_of_cable(site, Axes { wrap, swing }, target, starts, wanted)
    }
  }

  claim if fails refusal {
    swing = site.axes_for(site.hour_angle(target, starts), target.declination).1
    rules_out(site, from, Axes { wrap, swing }, refusal)
  }

  hour_angle = site.hour_angle(target, starts)
  goal = Axes { wrap, swing: site.axes_for(hour_angle, target.declination).1 }
  if not site.is_clear(patch_of(goal)) { fail Refusal.below_mask }

  (end, limit) = track_end(site, goal, hour_angle)
  if end.wrap - wrap < shortest_track {
    match limit {
      :horizon => fail Refusal.below_mask
      :cables => fail Refusal.past_wrap_limit
      :meridian => {}  // `past_imminent_flip` has ruled this out.
    }
  }

  approach = routes.find(site, from, goal) else fail Refusal.no_clear_path
  course = Course { approach, track: Track { starts, last_wrap: end.wrap } }
  prove course.end() == end
  prove course.is_safe(site)

  side = sky.side_for(hour_angle)
  flips_now = from.side() is some(present) and present != side
  Plan { course, side, flips_now, starts, ends: sky.when_turned(starts, end.wrap - wrap), limit }
}

// Plans to meet the target at `starts`, whether or not the mount can get there by then.
fn plan_meeting(
  site: Site,
  from: Axes,
  target: Coordinates,
  starts: Moment,
  wanted: Duration,
) -> Plan {
  claim if succeeds {
    is_sound(site, from, target, result) and result.starts == starts
  }

  claim if succeeds { turns_shorter_way(site, from, target, wanted, result) }
  claim if fails refusal and site.allows_wrap(from.wrap) {
    is_justified(site, from, target, starts, refusal)
  }

  (angle, swing) = site.axes_for(site.hour_angle(target, starts), target.declination)
  if not site.is_clear(patch_of(Axes { wrap: angle, swing })) { fail Refusal.below_mask }

  var refusal = Refusal.past_wrap_limit, cut_short: Plan? = none
  wraps = windings(site, from.wrap, angle)
  for done, wrap in wraps {
    invariant if cut_short is some(chosen) {
      is_sound(site, from, target, chosen) and chosen.starts == starts
    }

    invariant if cut_short is none {
      every tried in wraps[..done] {
        goal = Axes { wrap: tried, swing }
        not has_slack(site, goal)
          or (refusal != :past_wrap_limit
            and (is_hidden(site, goal) or not detour.exists(site, from, goal)))
      }
    }

    invariant every tried in wraps[..done] {
      is_obstructed(site, from, Axes { wrap: tried, swing }, target, starts, wanted)
    }

    invariant if refusal == :below_mask { is_justified(site, from, target, starts, refusal) }

    found = plan_winding(site, from, target, starts, wrap) catch reason {
      // The cables are only to blame if they rule out every winding.
      if reason != :past_wrap_limit { refusal = reason }
      continue
    }

    // The long way round is better than having to unwind the cables partway through.
    if found.limit != :cables or found.ends >= starts + wanted { return found }
    cut_short = found
  }

  prove every goal: Axes {
    if points_at(site, goal, target, starts) {
      goal.swing == swing and (goal.wrap - angle) % turn == 0
    }
  }

  prove every goal: Axes {
    if cut_short is none
        and points_at(site, goal, target, starts)
        and (goal.wrap - from.wrap).abs() <= turn
        and has_slack(site, goal) {
      refusal != :past_wrap_limit and (is_hidden(site, goal) or not detour.exists(site, from, goal))
    }
  } by {
    prove wraps.has(goal.wrap)
    prove identical(goal, Axes { wrap: goal.wrap, swing })
  }

  cut_short else fail refusal
}

// Plans a slew from `from` to a target that's to be tracked for `wanted`. The target moves
// meanwhile, so the slew aims at where it will be once the mount has had time to get there.
pub fn plan(site: Site, from: Axes, target: Coordinates, now: Moment, wanted: Duration) -> Plan {
  claim if succeeds { result.course.approach.start() == from }
  claim if succeeds { result.course.is_safe(site) }
  claim if succeeds { keeps_sign_rule(site, target, result.course) }
  claim if succeeds { describes_course(site, target, result) }

  // The mount only turns the long way round when the cables or the mask call for it.
  claim if succeeds { turns_shorter_way(site, from, target, wanted, result) }

  // The mount has time to get there.
  claim if succeeds {
    now + min(slew_time(result.course.approach.length()), 5m) <= result.starts <= now + 5m + 15s
  }

  // A target is only refused for a reason that's true at a time when the mount might have met it.
  claim if fails refusal and site.allows_wrap(from.wrap) {
    any time: Moment {
      now <= time <= now + 5m + 15s and is_justified(site, from, target, time, refusal)
    }
  }

  // If it crosses the meridian in that time, it's out of reach afterward too, or else it's hidden.
  claim if fails and site.allows_wrap(from.wrap) {
    any time: Moment, reason: Refusal {
      now <= time <= now + 5m + 15s
        and (reason == :below_mask or time + time_to_cross(site, target, time) >= now + 5m)
        and is_justified(site, from, target, time, reason)
    }
  }

  claim terminates

  // `delay` is how long the mount is given to get to its target. Each round that doesn't return
  // finds a reason to give it longer.
  var delay = lead_time, before_crossing: Refusal? = none
  loop {
    // Each round gives it at least `lead_time` more than the last.
    invariant lead_time <= delay <= longest_slew + lead_time
    decreases (longest_slew + lead_time - delay).micros()
    invariant if before_crossing is some(refusal) and site.allows_wrap(from.wrap) {
      any time: Moment {
        now <= time <= now + 5m + 15s and is_justified(site, from, target, time, refusal)
      }
    }

    starts = past_imminent_flip(site, target, now + delay + lead_time)
    found = plan_meeting(site, from, target, starts, wanted) catch refusal {
      // What's out of reach from one side of the pier may soon be in reach from the other.
      until_crossed = delay + lead_time + time_to_cross(site, target, starts)
      if refusal == :below_mask or until_crossed > longest_slew {
        fail before_crossing else refusal
      }

      before_crossing = refusal
      delay = until_crossed
      continue
    }

    until_arrival = min(slew_time(found.course.approach.length()), longest_slew) + lead_time
    if now + until_arrival <= starts { return found }

    // The route takes longer than the mount was given, so the target would have moved on.
    delay = until_arrival
  }
}

// How long it is until the sign rule gives the other side.
fn time_to_cross(site: Site, target: Coordinates, time: Moment) -> Duration {
  claim result > 0s

  sky.time_to_turn(angle_to_flip(site.hour_angle(target, time)))
}

// A target that's about to cross the meridian is met just after it has, which saves a flip.
fn past_imminent_flip(site: Site, target: Coordinates, time: Moment) -> Moment {
  claim time <= result <= time + 10s

  left = angle_to_flip(site.hour_angle(target, time))
  if left < shortest_track { time + sky.time_to_turn(left) } else { time }
}
