// A target that the observer has added, and what has become of it.
import ./sky { Coordinates }

pub data Target { name: Text, coordinates: Coordinates, duration: Duration }

// The queue has the targets that are `ready` for the pilot to look at, and those that are
// `waiting`. Those have been refused, but the mask doesn't hide them at `in_view`. One that's
// `taken` has the mount.
pub type Stage = ready | waiting(in_view: Moment) | taken | out(Outcome)

// The report's words.
pub type Outcome = done | hidden | canceled | dropped | failed | unfinished

// Whether this calls for exit code 1. In a night with no end, and so no report, a target is only
// left unfinished because the observer chose to leave.
pub table is_setback(outcome: Outcome, has_report: Bool) -> Bool {
  :done or :canceled or :dropped | _ => false
  :hidden or :failed             | _ => true
  :unfinished                    | _ => has_report
}

pub type NotDone = Outcome where it != :done

// Jobs are numbered from 0, in the order that they were added.
pub type Job {
  pub readonly number: Size,
  pub readonly target: Target,
  pub readonly had: Duration = 0s,
  pub readonly stage: Stage = :ready,
}
  claim @had == 0s or 0s < @had <= @target.duration
  claim if @stage == :out(:done) { @had >= @target.duration }

pub fn Job.new(number: Size, take target: Target) -> Job { Job { number, target } }

pub fn Job.is_queued(self) -> Bool { @stage is :ready | :waiting(_) }

pub fn Job.time_left(self) -> Duration { @target.duration - @had }

pub fn Job.credit(edit self, time: Duration) {
  if time > 0s and @time_left() > 0s { @had += min(time, @time_left()) }
}

pub fn Job.wait(edit self, in_view: Moment) { @stage = :waiting(in_view) }

pub fn Job.take_from_queue(edit self) { @stage = :taken }

pub fn Job.give_up(edit self, outcome: NotDone) { @stage = :out(outcome) }

// This is the only way for a job to be done.
pub fn Job.finish_or_requeue(edit self) {
  @stage = if @time_left() <= 0s { :out(:done) } else { :ready }
}

pub fn Job.outcome(self) -> Outcome {
  claim if result == :done { @had >= @target.duration }

  if @stage is :out(outcome) { outcome } else { :unfinished }
}

pub fn Job.report_line(self) -> Text { "{@target.name}: {@outcome().name}, {@had / 1m} min" }
