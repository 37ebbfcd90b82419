// What the pilot reports, and the words for it.
import time
import ./desk { Interruption }
import ./planner { Limit, Plan, Refusal }
import ./watch { Fault }

// Why the mount was taken from a target that it could have gone on with.
pub type Abort = interrupted(Interruption) | night_ended | fault(Fault)

pub type Ending = tracking | parked

// `wanted_until` is when the observer's time on the target will be up.
pub data Departure { number: Int, target: Text, plan: Plan, wanted_until: Moment }

pub type Event =
  | slew_began(Departure)
  | slew_ended(number: Int, target: Text, Ending)
  | refused(target: Text, Refusal)
  | waiting(target: Text, Refusal)
  | missed(target: Text)
  | gave_up(target: Text)
  | observed(target: Text)
  | track_ended(target: Text, Limit)
  | aborting(target: Text, Abort)
  | break_over(is_paused: Bool)
  | parking
  | parked
  | park_interrupted(Fault)
  | no_way_to_park
  | mount_silent
  | mount_answering

pub fn Event.text(self) -> Text {
  match self {
    :slew_began(departure) => departure.text()
    :slew_ended(number, target, :tracking) => "slew {number} ended: tracking {target}"
    :slew_ended(number, _, :parked) => "slew {number} ended: parked"
    :refused(target, refusal) => "{target} refused: {refusal.message}"
    :waiting(target, refusal) => "{target} is waiting: {refusal.message}"
    :missed(target) => "{target} aborted: the mount got there too late to track it"
    :gave_up(target) => "{target} dropped: the mount keeps getting there too late"
    :observed(target) => "{target} is done"
    :track_ended(target, limit) => "{target} has reached {limit_name(limit)}"
    :aborting(target, :interrupted(:cancel | :quit)) => "{target} canceled"
    :aborting(target, :interrupted(:take_break)) => "{target} stopped for a break"
    :aborting(target, :night_ended) => "{target} stopped: the night has ended"
    :aborting(target, :fault(fault)) => "{target} aborted: {fault.message}; the queue is paused"
    :break_over(is_paused) => "the break is over{pause_note(is_paused)}"
    :parking => "parking"
    :parked => "parked"
    :park_interrupted(fault) => "not parked yet: {fault.message}; still trying"
    :no_way_to_park => "there's no clear path to park from here; holding still until there is"
    :mount_silent => "the mount isn't answering; still trying"
    :mount_answering => "the mount is answering again"
  }
}

pub const paused_text = "the queue is paused until you resume"
const paused_ending = "; {paused_text}"

// The end of a line that would otherwise read as if the night will go on.
pub fn pause_note(is_paused: Bool) -> Str {
  if is_paused { paused_ending } else { "" }
}

// Whether this is shown in bold, as bad news of a target that isn't the observer's own doing.
pub fn Event.stands_out(self) -> Bool {
  self is :refused(..) | :gave_up(_) | :track_ended(_, :horizon) | :aborting(_, :fault(_))
}

table limit_name(limit: Limit) -> Str {
  :meridian => "the meridian"
  :horizon  => "the horizon mask"
  :cables   => "the cable wrap limit"
}

fn Departure.text(self) -> Text {
  (from, to) = (@plan.course.approach.start().wrap, @plan.course.approach.end().wrap)
  flip = if @plan.flips_now { "flip now, " } else { "" }
  ends = clock_text(@plan.ends)
  later: Text = match @plan.limit {
    _ if @plan.ends >= @wanted_until => if @plan.flips_now { "" } else { ", no flip" }
    :meridian => ", flip due at {ends}"
    :horizon | :cables => ", reaches {limit_name(@plan.limit)} at {ends}"
  }

  "slew {@number} to {@target}: {flip}pier {@plan.side.name}, wrap {from}\" to {to}\"{later}"
}

pub fn clock_text(moment: Moment) -> Text {
  of_day = time.time_of_day(moment)
  "{of_day.hour.zero_pad(2)}:{of_day.minute.zero_pad(2)}:{of_day.second.zero_pad(2)}"
}
