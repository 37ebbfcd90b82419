// A mount that tests can slow, stall and knock. It keeps its own count of the time that it has
// tracked, which shares no code with the program's.
import ./axes { Axes }
import ./protocol { Mount, Telemetry }
import ./samples { start_time }
import ./simulator { MountClock, Simulator }
import ./site { Site }

// The simulator, with a record of where it has been since the request before last. Its motors take
// `slowness` times as long as they should. `tracked` is how long it has really spent tracking at
// each angle from the pole, whether or not anybody was asking.
pub shared type TestMount {
  pub site: Site,
  simulator: Simulator,
  pub clock: MountClock,
  pub passed: List<Telemetry>,
  slowness: Int = 1,
  pub is_deaf_to_stops: Bool = false,
  tracked: Map<Int, Duration> = Map(),
}

pub fn TestMount.new(site: Site) -> TestMount {
  simulator = Simulator.new(site.park(), start_time)
  clock = MountClock { start: start_time, started: Clock.monotonic(), speed: 1 }
  TestMount { site, passed: [simulator.telemetry(start_time)], simulator, clock }
}

pub fn TestMount.latest(self) -> Telemetry { @passed[@passed.size - 1] }

pub fn TestMount.move_to(edit self, site: Site) {
  @site = site
  @simulator = Simulator.new(site.park(), start_time)
  @passed = [@simulator.telemetry(start_time)]
}

pub fn TestMount.slow_down(edit self, slowness: Int) { @slowness = slowness }

// Stops the mount dead, and shifts its declination axis by `swing`.
pub fn TestMount.knock(edit self, swing: Int) {
  now = @clock.now()
  @run_to(now)
  position = @simulator.telemetry(now).position
  @simulator = Simulator.new(Axes { ..position, swing: position.swing + swing }, now)
}

// To the program, this is as if it had been suspended for that long.
pub fn TestMount.skip(edit self, time: Duration) { @clock.start += time }

fn TestMount.run_to(edit self, now: Moment) {
  while @latest().time < now {
    // Each step is 0.4 degrees of a slew, or 0.25 of a track.
    step = if @latest().motion is :slewing { 100ms } else { 1m }
    (from, to) = (@latest().time, min(@latest().time + step, now))
    @passed.push(@simulator.telemetry(to))
    spent = time_spent_tracking(@simulator, from, to)
    if spent > 0s {
      @tracked.get_or_insert(@latest().position.swing.abs(), 0s) += spent
    }
  }
}

// Finds each change of motion to the millisecond.
fn time_spent_tracking(simulator: Simulator, from: Moment, to: Moment) -> Duration {
  (first, last) = (simulator.telemetry(from).motion, simulator.telemetry(to).motion)
  if first == last or to - from <= 1ms {
    return if first == :tracking or last == :tracking { to - from } else { 0s }
  }

  middle = from + (to - from) / 2
  time_spent_tracking(simulator, from, middle) + time_spent_tracking(simulator, middle, to)
}

pub fn TestMount.time_at(self, declination: Int) -> Duration {
  toward_pole = if @site.latitude < 0.0 { -declination } else { declination }
  @tracked.get(90 * 3600 - toward_pole) else 0s
}

pub TestMount is Mount {
  fn exchange(edit self, line: Str) -> Mount.exchange {
    if @is_deaf_to_stops and line.ends_with(" STOP") { return :ok(protocol.error_reply) }

    now = start_time + (@clock.now() - start_time) / @slowness
    @passed = [@latest()]
    @run_to(now)

    var reply = protocol.parse_reply(@simulator.answer(line, now)) else panic("the line is valid")
    reply.telemetry.time = @clock.now()
    @passed.push(@simulator.telemetry(now))
    :ok(reply.line())
  }
}
