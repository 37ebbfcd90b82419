// Compares the mount's telemetry with the course that it was given.
import ./course { Course, slew_time }
import ./protocol { Telemetry }
import ./sky

// How long a slewing mount may stand in one place.
const stall_time = 5s

pub table Fault | message: Str {
  strayed       | "the mount left its planned path"
  stalled       | "the mount stalled"
  overdue       | "the mount is moving too slowly"
  off_target    | "the mount lost the target"
}

pub type Progress = under_way | on_target | at_end | faulty(Fault)

// `last_moved` is the first report from the position that the mount is in now. A mount that
// creeps, or goes back and forth, never stalls, so it also has a `deadline`.
pub type Watch { pub readonly course: Course, pub readonly deadline: Moment, last_moved: Telemetry }
  claim if @course.track is some(track) { track.starts <= @deadline }

pub fn Watch.new(take course: Course, first: Telemetry) -> Watch {
  claim result.course == old course
  claim result.deadline <= first.time + slew_time((old course).length()) * 2 + 5s
    or result.deadline == (old course).track?.starts

  due = first.time + slew_time(course.length()) * 2 + stall_time
  Watch { deadline: max(due, course.track?.starts else due), course, last_moved: first }
}

pub fn Watch.assess(edit self, report: Telemetry) -> Progress {
  claim @course == old @course and @deadline == old @deadline
  claim if result == :under_way { report.time <= @deadline }
  claim if result == :at_end { report.motion == :still and report.position == @course.end() }
  claim (result == :faulty(:strayed)) == not @course.has(report.position)
  claim if result == :on_target {
    report.motion == :tracking
      and @course.is_tracking_at(report.time)
      and report.position == @course.tracked_position(report.time)
  }

  if report.position != @last_moved.position { @last_moved = report }
  if not @course.has(report.position) { return :faulty(:strayed) }

  match report.motion {
    :still if is_at_end(@course, report) => :at_end
    :slewing if report.time > @deadline => :faulty(:overdue)
    :slewing if report.time - @last_moved.time <= stall_time => :under_way
    :waiting if @course.track is some(track) and report.time < track.starts => :under_way
    :still | :slewing | :waiting => :faulty(:stalled)
    :tracking if is_on_target(@course, report) => :on_target
    :tracking => :faulty(:off_target)
  }
}

fn is_on_target(course: Course, report: Telemetry) -> Bool {
  report.motion == :tracking
    and course.is_tracking_at(report.time)
    and report.position == course.tracked_position(report.time)
}

fn is_at_end(course: Course, report: Telemetry) -> Bool {
  report.motion == :still and report.position == course.end()
}

spec fn is_observing_at(course: Course, time: Moment, night_end: Moment?) -> Bool {
  course.is_tracking_at(time) and if night_end is some(end) { time < end }
}

// How long two reports in a row show the mount to have tracked, before the night's end. They may be
// hours apart. If the later one shows a fault, there's no telling when that began, so none counts.
pub fn time_tracked(
  course: Course,
  earlier: Telemetry,
  later: Telemetry,
  night_end: Moment?,
) -> Duration {
  claim 0s <= result <= max(later.time - earlier.time, 0s)
  claim if result > 0s {
    earlier.motion == :tracking
      and earlier.position == course.tracked_position(earlier.time)
      and later.position
        == if later.motion == :tracking {
          course.tracked_position(later.time)
        } else {
          course.end()
        }
  }

  // Every moment that counts is on the track, and before the night's end.
  claim every time: Moment {
    if earlier.time <= time and time - earlier.time < result {
      is_observing_at(course, time, night_end)
    }
  }

  // Between two sound reports, every such moment counts.
  claim every time: Moment {
    if is_on_target(course, earlier)
        and (is_on_target(course, later) or is_at_end(course, later))
        and earlier.time <= time < later.time
        and is_observing_at(course, time, night_end) {
      time - earlier.time < result
    }
  }

  track = course.track else return 0s
  if not is_on_target(course, earlier) { return 0s }
  if not is_on_target(course, later) and not is_at_end(course, later) { return 0s }

  track_end = sky.when_turned(track.starts, course.tracked_leg().length())
  max(min(min(later.time, track_end), night_end else track_end) - earlier.time, 0s)
}
