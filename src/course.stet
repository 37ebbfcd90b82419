// What the mount is asked to do in one go.
import ./axes { Axes, Leg, Path, Wrap }
import ./site { Site }
import ./sky

// Each axis slews at 4 degrees a second.
const slew_arcsec_per_second = 14_400

pub fn slew_time(distance: Int) -> Duration {
  Duration.from_ms((distance * 1000).ceil_div(slew_arcsec_per_second))
}

pub fn slew_distance(time: Duration) -> Size { max(time, 0s).ms() * slew_arcsec_per_second / 1000 }

// The target passes the end of the approach at `starts`. From then on the polar axis follows it,
// and stops by itself at `last_wrap`, so a program that's stalled can't let it run past a limit.
pub data Track { starts: Moment, last_wrap: Wrap }

// A course to park has no track.
pub data Course { approach: Path, track: Track? = none }

// Where the mount comes to rest if it's left alone.
pub fn Course.end(self) -> Axes {
  Axes { ..@approach.end(), wrap: @track?.last_wrap else @approach.end().wrap }
}

pub fn Course.tracked_leg(self) -> Leg { Leg { from: @approach.end(), to: @end() } }

pub fn Course.length(self) -> Int { @approach.length() + @tracked_leg().length() }

// Whether the mount passes this position, while it slews or while it tracks.
pub fn Course.has(self, point: Axes) -> Bool { @approach.has(point) or @tracked_leg().has(point) }

pub spec fn Course.is_safe(self, site: Site) -> Bool {
  every point: Axes {
    if @has(point) { site.allows(point) }
  }
}

// Where on the track the mount belongs at this time.
pub fn Course.tracked_position(self, time: Moment) -> Axes {
  track = @track else return @approach.end()
  turned = sky.sidereal_time(time) - sky.sidereal_time(track.starts)
  @approach.end().toward(@end(), max(turned, 0))
}

// Whether the target has got to the track by this time, and the mount hasn't got to its end.
pub fn Course.is_tracking_at(self, time: Moment) -> Bool {
  @track is some(track) and track.starts <= time and @tracked_position(time) != @end()
}
