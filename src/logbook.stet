// What there is to show the observer. The pilot only adds to it, so a terminal that's slow or
// stuck never holds up the watch on the mount.
import tasks
import ./events { Event, clock_text }
import ./job { Job, Outcome, is_setback }
import ./protocol { Telemetry }
import ./site { Site }

pub type Entry = event(Moment, Event) | answer(Text) | complaint(Text)

pub fn Entry.text(self) -> Text {
  match self {
    :event(time, event) => "{clock_text(time)} {event.text()}"
    :answer(text) | :complaint(text) => text
  }
}

// What the mount is doing, by the log.
pub type Activity = slewing(target: Text) | tracking(target: Text) | parking | parked

fn Activity.text(self) -> Text {
  match self {
    :slewing(target) => "slewing to {target}"
    :tracking(target) => "tracking {target}"
    :parking => "parking"
    :parked => "parked"
  }
}

pub data Status { activity: Activity, telemetry: Telemetry }

pub fn Status.text(self, site: Site) -> Text {
  Telemetry { time, position, .. } = @telemetry
  direction = site.direction(position)
  pier = if position.side() is some(side) { ", pier {side.name}" } else { "" }

  // Rounded first, so that a hair west of north doesn't show as 360.
  azimuth = (direction.azimuth * 10.0).round().floor_mod(3600.0) / 10.0
  place = "alt {direction.altitude.to_fixed(1)}, az {azimuth.to_fixed(1)}"
  "{clock_text(time)} {@activity.text()}: {place}{pier}, wrap {position.wrap}\""
}

pub type Pages {
  unshown: List<Entry> = [],
  status: Status,
  is_quiet: Bool,
  had_setback: Bool = false,
  had_complaint: Bool = false,
  has_reported: Bool = false,
  is_closed: Bool = false,
}

pub shared port Logbook = Pages {
  record,
  answer,
  complain,
  report,
  note_telemetry,
  take_unshown,
  close,
  has_news,
  has_closed,
  is_finished,
  latest,
  is_clean,
}

pub const written = tasks.Notify.new()

// `telemetry` is the mount's, as it stands parked at the start. A quiet logbook shows no events.
pub fn Pages.new(telemetry: Telemetry, is_quiet: Bool = false) -> Pages {
  Pages { status: Status { activity: :parked, telemetry }, is_quiet }
}

// The event is dated by the latest telemetry.
fn Pages.record(edit self, take event: Event) {
  match event {
    :slew_began(departure) => @status.activity = :slewing(departure.target)
    :slew_ended(_, target, :tracking) => @status.activity = :tracking(target)
    :parking => @status.activity = :parking
    :parked | :slew_ended(_, _, :parked) => @status.activity = :parked
    else => {}
  }

  if not @is_quiet { @write(:event(@status.telemetry.time, event)) }
}

fn Pages.answer(edit self, text: Str) { @write(:answer(text)) }

fn Pages.complain(edit self, text: Str) {
  if not @has_reported { @had_complaint = true }
  @write(:complaint(text))
}

// Nothing is written after the report, so no target is said to be queued but left out of it.
fn Pages.report(edit self, jobs: [Job]) {
  claim @unshown == old @unshown + jobs.map(job => Entry.answer(job.report_line()))
  claim @has_reported and @had_complaint == old @had_complaint

  @unshown.append(jobs.map(job => Entry.answer(job.report_line())))
  @has_reported = true
  written.wake_all()
}

fn Pages.write(edit self, take entry: Entry) {
  if @has_reported { return }
  @unshown.push(entry)
  written.wake_all()
}

// The pilot has nothing more to report. The night is judged by what has become of its targets, and
// not by its events, since a target that was cut short may have been done later.
fn Pages.close(edit self, outcomes: [Outcome]) {
  claim @is_clean()
    == (not old @had_complaint and every outcome in outcomes {
      outcome is :done | :canceled | :dropped or (outcome == :unfinished and not @has_reported)
    })

  @had_setback = outcomes.any(outcome => is_setback(outcome, @has_reported))
  @is_closed = true
  written.wake_all()
}

fn Pages.note_telemetry(edit self, telemetry: Telemetry) { @status.telemetry = telemetry }
fn Pages.take_unshown(edit self) -> List<Entry> { replace(edit @unshown, []) }
fn Pages.has_news(self) -> Bool { @is_closed or not @unshown.is_empty() }
fn Pages.has_closed(self) -> Bool { @is_closed }
fn Pages.is_finished(self) -> Bool { @is_closed and @unshown.is_empty() }
fn Pages.latest(self) -> Status { @status }
fn Pages.is_clean(self) -> Bool { not @had_setback and not @had_complaint }
