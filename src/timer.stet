// Counts a target's time while it has the mount. That runs from when it's first tracked, through
// any flips, and never past the night's end.

pub type Timer {
  pub readonly wanted: Duration,
  pub readonly night_end: Moment?,
  pub readonly started: Moment? = none,
  pub readonly elapsed: Duration = 0s,
}
  claim @elapsed == 0s or (@elapsed > 0s and @started is not none)
  claim if @elapsed > 0s and @started is some(started) and @night_end is some(end) {
    @elapsed <= end - started
  }

pub fn Timer.new(wanted: Duration, night_end: Moment?) -> Timer { Timer { wanted, night_end } }

// When the target's time will be up, once it has started.
pub fn Timer.due(self) -> Moment? { @started.map(started => started + @wanted) }

// Starts the timer unless it's running already, and returns when it's due.
pub fn Timer.start(edit self, now: Moment) -> Moment {
  started = @started else now
  @started = started
  started + @wanted
}

// Counts the time up to `time`, if the timer has started, and returns how much of it is new.
pub fn Timer.run_to(edit self, time: Moment) -> Duration {
  claim result >= 0s and @elapsed == old @elapsed + result

  started = @started else return 0s
  counted = @elapsed
  @elapsed = max(counted, min(time, @night_end else time) - started)
  @elapsed - counted
}
