// Helpers for the tests in which the pilot flies the test mount. They set up a night, run it with
// the model checking the limits at every step, and read back what happened.
import tasks
import ./console
import ./desk { Desk, Orders }
import ./horizon
import ./job { Target }
import ./logbook { Activity, Logbook, Pages }
import ./pilot
import ./protocol { Mount, Telemetry }
import ./samples { Place, start_time }
import ./site { Site }
import ./test_mount { TestMount }

// This tells the helpers which fakes they have. Each file of tests provides its own.
with Mount = TestMount.new(Place.garden.site()),
  Desk = Orders.new(),
  Logbook = Pages.new(Mount.latest())

pub const below_mask = "it's below the horizon mask, or about to be"

// An open field, with a mast in the south-east that a target on the equator passes behind.
pub fn field_with_mast() -> Site {
  mask: horizon.Mask = List.filled_by(360, azimuth => if azimuth == 120 { 30.0 } else { 0.0 })
  Site { ..Place.open_field.site(), horizon: mask }
}

// The angles are degrees, at the start.
pub fn queue(name: Str, hour_angle: F64, declination: F64, duration: Duration) {
  coordinates = samples.target_at(Mount.site, start_time, hour_angle, declination)
  Desk.add(Target { name, coordinates, duration })
}

// The cables make the mount turn the long way to this target, and back, which takes 75 s.
pub fn queue_the_long_way_round() {
  Mount.move_to(Place.twisted_cables.site())
  queue("far", -30.0, 50.0, 1s)
}

pub fn take_break(length: Duration) { console.obey(Mount.site, :take_break(length)) }

pub fn wait_for(activity: Activity) {
  while Logbook.latest().activity != activity { _ = tasks.sleep(1s) }
}

// Runs the pilot beside the observer, until both are done.
pub fn fly(poll_interval: Duration = 1s, until: Duration? = none, observer: fn()) {
  site = Mount.site
  always(keeps_the_rules, () => {
    _ = tasks.all(
      () => {
        observer()
        Desk.finish()
      },
      () => pilot.run(site, poll_interval, until.map(length => start_time + length)),
    )
  })

  expect Mount.latest().position == site.park() and Mount.latest().motion == :still

  // No target has been credited with more time than the mount has tracked it.
  var credited = Map<Int, Duration>()
  for job in Desk.all_jobs() {
    credited.get_or_insert(job.target.coordinates.declination, 0s) += job.had
  }

  for declination, time in credited { expect time <= Mount.time_at(declination) }
}

fn keeps_the_rules() -> Bool {
  Mount.passed.all(
    report => samples.is_within_limits(Mount.site, report.position)
      and is_on_right_side(Mount.site, report)
  )
}

// A telescope that's tracking has to be on the east side just when it looks west of the meridian.
fn is_on_right_side(site: Site, report: Telemetry) -> Bool {
  (hour_angle, _) = samples.place_in_sky(site, report.position)
  westward = hour_angle.to_radians().sin()
  report.motion != :tracking or F64(report.position.swing.sign()) * westward > -1e-9
}

// What has happened since the last look, in short.
pub fn story() -> List<Text> { tell(Logbook.take_unshown()) }

// The same, for a test that looks while a slew is open.
pub fn story_so_far() -> List<Text> { in_short(Logbook.take_unshown()) }

// Every slew in these entries has to have ended, once, before the next began.
pub fn tell(entries: [logbook.Entry]) -> List<Text> {
  var open: Int? = none
  for entry in entries {
    if entry is :event(_, :slew_began(departure)) {
      expect open is none
      open = departure.number
    }

    if entry is :event(_, :slew_ended(number, _, _)) { expect open.take() == number }
  }

  expect open is none
  in_short(entries)
}

fn in_short(entries: [logbook.Entry]) -> List<Text> {
  entries.filter_map(entry => {
    :event(_, event) = entry else return none
    match event {
      :slew_began(departure) => {
        verb = if departure.plan.flips_now { "flip" } else { "slew" }
        some("{verb} to {departure.target}, {departure.plan.side.name}")
      }
      :slew_ended(_, _, ending) => some("ends {ending.name}")
      :parking => none
      else => some(event.text())
    }
  })
}

// Ends the logbook as main does, and says whether the program would exit with 0.
pub fn ends_clean() -> Bool {
  console.sign_off()
  Logbook.is_clean()
}

pub fn report() -> List<Text> { Desk.all_jobs().map(job => job.report_line()) }

// How long the log says that this target has been tracked, and in how many stretches.
pub fn time_by_log(entries: [logbook.Entry], name: Str) -> (Duration, Int) {
  var total = 0s, stretches = 0, since: Moment? = none, track_ends = start_time
  for entry in entries {
    :event(time, event) = entry else continue
    match event {
      :slew_began(departure) => track_ends = departure.plan.ends
      :slew_ended(_, target, :tracking) if target == name => since = time
      :observed(_) | :track_ended(..) | :aborting(..) => {
        start = since.take() else continue
        seen = if event is :aborting(_, :fault(_)) { last_seen_tracking(time) } else { time }
        total += min(seen, track_ends) - start
        stretches += 1
      }
      else => {}
    }
  }

  (total, stretches)
}

fn last_seen_tracking(before: Moment) -> Moment {
  times = Mount.exchange.calls.filter_map(call => {
    :ok(line) = call.result else return none
    Telemetry { time, motion, .. } = (try protocol.parse_reply(line)).telemetry
    if motion == :tracking and time <= before { some(time) } else { none }
  })

  times.last() else panic("the mount has been seen tracking")
}

pub data Stretch { from: Moment, to: Moment }

// Goes by what passed on the line, and not by the log.
pub fn expect_only_parking(stretch: Stretch) {
  for call in Mount.exchange.calls {
    :ok(line) = call.result else continue
    Telemetry { time, motion, .. } = protocol.parse_reply(line)?.telemetry else continue
    if stretch.from < time < stretch.to {
      expect motion is :still | :slewing
      if protocol.parse_request(call.args.line)?.command is some(:slew(course)) {
        expect course.track is none and course.end() == Mount.site.park()
      }
    }
  }
}
