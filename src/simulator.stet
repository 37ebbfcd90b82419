// The simulated mount. It knows nothing of the site's limits, and goes wherever it's sent.
import ./axes { Axes, Path }
import ./course { Course, slew_distance, slew_time }
import ./protocol { Mount, Reply, Request, Telemetry }

// A mount at rest is on a course that goes nowhere.
pub type Simulator { course: Course, began: Moment, last_number: Int = 0 }

fn rest_at(position: Axes) -> Course { Course { approach: Path.at(position) } }

pub fn Simulator.new(position: Axes, now: Moment) -> Simulator {
  Simulator { course: rest_at(position), began: now }
}

pub fn Simulator.telemetry(self, time: Moment) -> Telemetry {
  claim @course.has(result.position) and result.time == time
  claim if result.motion == :still { result.position == @course.end() }

  // Every course leads to its track or to its end, in the time that it takes to slew along it.
  claim if time - @began >= slew_time(@course.length()) + 1ms {
    result.motion != :slewing and result.position == @course.tracked_position(time)
  }

  traveled = slew_distance(time - @began)
  length = @course.approach.length()
  if traveled < length {
    return Telemetry { time, position: @course.approach.position_after(traveled), motion: :slewing }
  }

  wanted = @course.tracked_position(time)
  position = @course.approach.end().toward(wanted, traveled - length)
  motion: protocol.Motion = if position == @course.end() {
    :still
  } else if position != wanted {
    :slewing
  } else if @course.track is some(track) and time < track.starts {
    :waiting
  } else {
    :tracking
  }

  Telemetry { time, position, motion }
}

// A mount that has been seen tracking goes on until its track ends, however long it's left alone.
pub proof fn keeps_tracking(mount: Simulator, seen: Moment, time: Moment) {
  require mount.began <= seen, mount.telemetry(seen).motion == :tracking
  require time - seen >= 1ms, mount.course.is_tracking_at(time)
  claim mount.telemetry(time).motion == :tracking
}

pub fn Simulator.answer(edit self, line: Str, now: Moment) -> Text {
  // The mount only goes where it was already going, or where this line sends it.
  claim every point: Axes {
    if @course.has(point) and not (old @course).has(point) {
      protocol.parse_request(line) is some(request)
        and request.command is :slew(course)
        and course.has(point)
    }
  }

  request = protocol.parse_request(line) else return protocol.error_reply
  if request.number > @last_number { @obey(request, now) }
  Reply { number: request.number, telemetry: @telemetry(now) }.line()
}

fn Simulator.obey(edit self, request: Request, now: Moment) {
  spec was = (old self).telemetry(now)

  // The mount never jumps, and a stop holds it where it is.
  claim if not identical(@course, old @course) { @course.approach.start() == was.position }
  claim if request.command is :stop {
    @course.track is none and every point: Axes { @course.has(point) == (point == was.position) }
  }

  claim if request.command is :slew(course)
      and was.motion == :still
      and was.position == course.approach.start() {
    identical(@course, course) and @began == now
  }

  @last_number = request.number
  before = @telemetry(now)
  match request.command {
    :status => {}
    :stop => @course = rest_at(before.position)
    :slew(course) => if before.motion == :still and before.position == course.approach.start() {
      @course = course
      @began = now
    }
  }
}

// The mount's own clock, which runs `speed` times as fast as the real one.
pub data MountClock { start: Moment, started: MonotonicTime, speed: Int }

pub fn MountClock.now(self) -> Moment { @start + (Clock.monotonic() - @started) * @speed }

pub shared type SimulatedMount { simulator: Simulator, clock: MountClock }

pub fn SimulatedMount.new(position: Axes, start: Moment, speed: Int) -> SimulatedMount {
  SimulatedMount {
    simulator: Simulator.new(position, start),
    clock: MountClock { start, started: Clock.monotonic(), speed },
  }
}

pub SimulatedMount is Mount {
  fn exchange(edit self, line: Str) -> Mount.exchange { :ok(@simulator.answer(line, @clock.now())) }
}
