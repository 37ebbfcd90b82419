// A slew in progress. It can't be copied or dropped, and only the two functions here that end it
// can take it apart, so every slew ends exactly once.
import ./events { Departure }
import ./logbook { Logbook }
import ./protocol { Telemetry }
import ./site { Site }

pub unique type Slew { number: Int, target: Text } must finish

pub fn is_parked(site: Site, report: Telemetry) -> Bool {
  report.motion == :still and report.position == site.park()
}

pub fn Slew.begin(departure: Departure) -> Slew {
  claim result.number == departure.number

  Logbook.record(:slew_began(departure))
  Slew { number: departure.number, target: departure.target }
}

pub fn Slew.end_tracking(take self, report: Telemetry) {
  proved require report.motion == :tracking
  claim Logbook.record.calls.size == 1
  claim before Logbook.record(event) {
    event is :slew_ended(ended, _, :tracking) and ended == (old self).number
  }

  Slew { number, target } = take self
  Logbook.record(:slew_ended(number, target, :tracking))
}

pub fn Slew.end_parked(take self, site: Site, report: Telemetry) {
  proved require is_parked(site, report)
  claim Logbook.record.calls.size == 1
  claim before Logbook.record(event) {
    event is :slew_ended(ended, _, :parked) and ended == (old self).number
  }

  Slew { number, target } = take self
  Logbook.record(:slew_ended(number, target, :parked))
}
