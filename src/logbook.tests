import ./events { Departure }
import ./planner
import ./samples { Place, start_time, target_at }

test "a slew is announced with what will end its track, if that comes in time to matter" {
  site = Place.open_field.site()
  plan = planner.plan(site, site.park(), target_at(site, start_time, -15.0, 30.0), start_time, 1h)
  long = Departure { number: 1, target: "M1", plan, wanted_until: start_time + 2h }
  expect Event.slew_began(long).text().starts_with("slew 1 to M1: pier west, wrap 0\" to 270")
  expect Event.slew_began(long).text().ends_with(", flip due at 08:59:50")

  short = Departure { ..long, wanted_until: start_time + 30m }
  expect Event.slew_began(short).text().ends_with(", no flip")
}

test "events are shown once, in order, and set the status" {
  site = Place.open_field.site()
  var pages = Pages.new(Telemetry { time: start_time, position: site.park(), motion: :still })
  expect pages.latest().text(site) == "08:00:00 parked: alt 50.0, az 0.0, wrap 0\""

  pages.record(:slew_ended(1, "M1", :tracking))
  expect pages.latest().activity == :tracking("M1")

  pages.record(:track_ended("M1", :horizon))
  expect pages.take_unshown().map(entry => entry.text())
    == ["08:00:00 slew 1 ended: tracking M1", "08:00:00 M1 has reached the horizon mask"]
  expect not pages.has_news()
}

test "a night is judged by its targets, and one that's unfinished only counts in a report" {
  (outcome, has_report) = (each(Outcome.all), each(true, false))
  site = Place.open_field.site()
  var pages = Pages.new(Telemetry { time: start_time, position: site.park(), motion: :still })
  pages.record(:track_ended("M1", :horizon))
  if has_report { pages.report([]) }
  pages.close([:done, outcome])
  is_failure = outcome is :hidden | :failed or (outcome == :unfinished and has_report)
  expect pages.is_clean() != is_failure
}

test Event.stands_out {
  :refused("M1", :below_mask)            => true
  :gave_up("M1")                         => true
  :track_ended("M1", :horizon)           => true
  :aborting("M1", :fault(:stalled))      => true
  :track_ended("M1", :meridian)          => false
  :aborting("M1", :interrupted(:cancel)) => false
  :slew_ended(1, "M1", :tracking)        => false
}

test Activity.text {
  :slewing("M1")  => "slewing to M1"
  :tracking("M1") => "tracking M1"
  :parking        => "parking"
  :parked         => "parked"
}

test "nothing is written after the report, or counts against it" {
  site = Place.open_field.site()
  var pages = Pages.new(Telemetry { time: start_time, position: site.park(), motion: :still })
  pages.report([])
  pages.close([])
  pages.answer("queued M1")
  pages.complain("M2 isn't in the queue")
  expect pages.is_finished() and pages.is_clean()
}
