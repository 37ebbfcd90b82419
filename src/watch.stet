// Compares the mount's telemetry with the course that it was given.
import ./course { Course }
import ./protocol { Telemetry }

// How long a slewing mount may stand in one place.
const stall_time = 5s

pub table Fault | message: Str {
  strayed       | "the mount left its planned path"
  stalled       | "the mount stalled"
  off_target    | "the mount lost the target"
}

pub type Progress = under_way | on_target | at_end | faulty(Fault)

// `last_moved` is the first report from the position that the mount is in now.
pub type Watch { pub readonly course: Course, last_moved: Telemetry }

pub fn Watch.new(take course: Course, first: Telemetry) -> Watch {
  Watch { course, last_moved: first }
}

pub fn Watch.assess(edit self, report: Telemetry) -> Progress {
  claim @course == old @course
  claim (result == :faulty(:strayed)) == not @course.has(report.position)
  claim if result == :on_target {
    report.motion == :tracking
      and @course.is_tracking_at(report.time)
      and report.position == @course.tracked_position(report.time)
  }

  if report.position != @last_moved.position { @last_moved = report }
  if not @course.has(report.position) { return :faulty(:strayed) }

  match report.motion {
    :still if report.position == @course.end() => :at_end
    :slewing if report.time - @last_moved.time <= stall_time => :under_way
    :waiting if @course.track is some(track) and report.time < track.starts => :under_way
    :still | :slewing | :waiting => :faulty(:stalled)
    :tracking
      if @course.is_tracking_at(report.time)
        and report.position == @course.tracked_position(report.time) => :on_target
    :tracking => :faulty(:off_target)
  }
}
