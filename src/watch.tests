import ./axes { Axes, Path }
import ./course { Track }
import ./protocol { Motion }

// What's made of one report, on a course that swings out to 1000" and then tracks from 20 s on.
fn assessed(seconds: u8, wrap: i16, swing: i16, motion: Motion) -> Progress {
  start = Axes { wrap: 0, swing: 0 }
  course = Course {
    approach: Path.through(start, [Axes { wrap: 0, swing: 1000 }]),
    track: Track { starts: Moment.from_seconds(20), last_wrap: 500 },
  }

  var watch =
    Watch.new(course, Telemetry { time: Moment.epoch(), position: start, motion: :slewing })
  watch.assess(Telemetry {
    time: Moment.from_seconds(seconds),
    position: Axes { wrap, swing },
    motion,
  })
}

test assessed {
  5, 0, 0, :slewing        => :under_way
  6, 0, 0, :slewing        => :faulty(:stalled)
  6, 0, 1, :slewing        => :under_way
  20, 0, 1, :slewing       => :under_way
  21, 0, 1, :slewing       => :faulty(:overdue)
  1, 0, 400, :still        => :faulty(:stalled)
  1, 1, 400, :slewing      => :faulty(:strayed)
  19, 0, 1000, :waiting    => :under_way
  20, 0, 1000, :waiting    => :faulty(:stalled)
  20, 0, 1000, :tracking   => :on_target
  19, 0, 1000, :tracking   => :faulty(:off_target)
  99, 500, 1000, :tracking => :faulty(:off_target)
  30, 0, 1000, :tracking   => :faulty(:off_target)
  99, 500, 1000, :still    => :at_end
  99, 501, 1000, :tracking => :faulty(:strayed)
}
