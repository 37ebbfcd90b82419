// The terms of the planner's claims: what makes a plan sound, and a refusal or a long turn
// justified.
part of planner

// Whether the telescope points at the target at this time, from the side of the pier that the sign
// rule gives. The counterweight is then no higher than level.
pub spec fn points_at(site: Site, position: Axes, target: Coordinates, time: Moment) -> Bool {
  hour_angle = site.hour_angle(target, time)
  from_park = position.wrap - site.wrap_at_park_arcsec
  toward_pole = if site.latitude < 0.0 { -target.declination } else { target.declination }
  if hour_angle < 0 {
    position.swing == toward_pole - quarter_turn
      and (from_park - quarter_turn - hour_angle) % turn == 0
  } else {
    position.swing == quarter_turn - toward_pole
      and (from_park + quarter_turn - hour_angle) % turn == 0
  }
}

// Whether the course has a track that starts on the target, and stops by the time that the sign
// rule changes.
pub spec fn keeps_sign_rule(site: Site, target: Coordinates, course: Course) -> Bool {
  track = course.track else return false
  hour_angle = site.hour_angle(target, track.starts)
  tracked = track.last_wrap - course.approach.end().wrap
  points_at(site, course.approach.end(), target, track.starts)
    and tracked > 0
    and hour_angle + tracked <= if hour_angle < 0 { 0 } else { half_turn }
}

// At no moment of such a track is the telescope off its target, or on the wrong side of the pier.
pub proof fn stays_on_target(site: Site, target: Coordinates, course: Course, time: Moment) {
  about keeps_sign_rule(site, target, course), course.is_tracking_at(time)

  require keeps_sign_rule(site, target, course), course.is_tracking_at(time)

  claim points_at(site, course.tracked_position(time), target, time)

  if course.track is some(track) { sky.never_turns_back(track.starts, time) }
}

// Whether what the plan tells the observer is true of its course. So a track is never cut short
// without cause.
spec fn describes_course(site: Site, target: Coordinates, plan: Plan) -> Bool {
  (from, end) = (plan.course.approach.start(), plan.course.end())
  hour_angle = site.hour_angle(target, plan.starts)
  plan.course.track?.starts == plan.starts
    and (plan.side == :west) == (hour_angle < 0)
    and plan.flips_now == if hour_angle < 0 { from.swing > 0 } else { from.swing < 0 }
    and match plan.limit {
      :meridian => (hour_angle + end.wrap - plan.course.approach.end().wrap) % half_turn == 0
      :cables => end.wrap == site.wrap_limit_arcsec
      :horizon => end.wrap < site.wrap_limit_arcsec
        and not site.is_clear(patch_of(Axes { ..end, wrap: end.wrap + 1 }))
    }
}

spec fn is_sound(site: Site, from: Axes, target: Coordinates, plan: Plan) -> Bool {
  opaque
  plan.course.approach.start() == from
    and plan.course.is_safe(site)
    and keeps_sign_rule(site, target, plan.course)
    and describes_course(site, target, plan)
}

// Whether the cables let the mount stand at `goal`, and track from there for a moment.
spec fn has_slack(site: Site, goal: Axes) -> Bool {
  -site.wrap_limit_arcsec <= goal.wrap <= site.wrap_limit_arcsec - shortest_track
}

// Whether the mask hides `goal`, or will after a moment of tracking.
spec fn is_hidden(site: Site, goal: Axes) -> Bool {
  opaque
  any point: Axes {
    point.swing == goal.swing
      and goal.wrap <= point.wrap <= goal.wrap + shortest_track
      and not site.is_clear(patch_of(point))
  }
}

proof fn hidden_by(site: Site, goal: Axes, point: Axes) {
  require point.swing == goal.swing, goal.wrap <= point.wrap <= goal.wrap + shortest_track
  require not site.is_clear(patch_of(point))
  claim is_hidden(site, goal)
}

// Whether this refusal is true of the target at this time.
spec fn is_justified(
  site: Site,
  from: Axes,
  target: Coordinates,
  time: Moment,
  refusal: Refusal,
) -> Bool {
  opaque
  match refusal {
    :below_mask => any goal: Axes {
      points_at(site, goal, target, time) and is_hidden(site, goal)
    }
    :past_wrap_limit => every goal: Axes {
      if points_at(site, goal, target, time) { not has_slack(site, goal) }
    }
    :no_clear_path => every goal: Axes {
      if points_at(site, goal, target, time)
          and (goal.wrap - from.wrap).abs() <= turn
          and has_slack(site, goal) {
        is_hidden(site, goal) or not detour.exists(site, from, goal)
      }
    }
  }
}

spec fn rules_out(site: Site, from: Axes, goal: Axes, refusal: Refusal) -> Bool {
  match refusal {
    :below_mask => is_hidden(site, goal)
    :past_wrap_limit => not has_slack(site, goal)
    :no_clear_path => not detour.exists(site, from, goal)
  }
}

// Whether a track from `goal` would reach the wrap limit in this time, with nothing to end it
// sooner.
spec fn runs_out_of_cable(
  site: Site,
  goal: Axes,
  target: Coordinates,
  starts: Moment,
  wanted: Duration,
) -> Bool {
  opaque
  room = site.wrap_limit_arcsec - goal.wrap
  hour_angle = site.hour_angle(target, starts)
  room <= sky.sidereal_time(starts + wanted) - sky.sidereal_time(starts)
    and hour_angle + room < (if hour_angle < 0 { 0 } else { half_turn })
    and every point: Axes {
      if point.swing == goal.swing and goal.wrap <= point.wrap <= site.wrap_limit_arcsec {
        site.allows(point)
      }
    }
}

// Whether the cables or the mask stand against meeting the target at `goal`.
spec fn is_obstructed(
  site: Site,
  from: Axes,
  goal: Axes,
  target: Coordinates,
  starts: Moment,
  wanted: Duration,
) -> Bool {
  not has_slack(site, goal)
    or runs_out_of_cable(site, goal, target, starts, wanted)
    or is_hidden(site, goal)
    or not detour.exists(site, from, goal)
}

// Whether every shorter turn of the polar axis that would meet the target is obstructed.
spec fn turns_shorter_way(
  site: Site,
  from: Axes,
  target: Coordinates,
  wanted: Duration,
  plan: Plan,
) -> Bool {
  opaque
  every goal: Axes {
    turned = (goal.wrap - from.wrap).abs()
    if points_at(site, goal, target, plan.starts)
        and turned <= turn
        and turned < (plan.course.approach.end().wrap - from.wrap).abs() {
      is_obstructed(site, from, goal, target, plan.starts, wanted)
    }
  }
}
