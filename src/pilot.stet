// Takes the mount through the observer's queue.
import tasks
import ./axes { Axes, Path }
import ./course { Course }
import ./desk { Desk }
import ./events { Abort, Departure, Event }
import ./job { Job, NotDone, Target }
import ./link { Link }
import ./logbook { Logbook }
import ./planner { Plan, Refusal }
import ./protocol { Mount, Telemetry }
import ./routes { is_safe }
import ./site { Site }
import ./slew { Slew, is_parked }
import ./visibility
import ./watch { Watch, time_tracked }

// How many times in a row the mount may set off for a target, or park to get a better start.
const max_tries = 3

// How often waiting targets are looked at, by the mount's clock.
const look_interval = 10s

type Way = from_here(Plan) | park_first

// Why the mount leaves a target. `Pilot.leave` says what comes of each.
type Parting = time_up | reached_mask | refused(Refusal) | out_of_tries | aborted(Abort)

// What came of setting off for a target.
type Arrival = on_target | too_late | aborted(Abort)

// `trail` leads from park through wherever the mount may be, so there's always a way back.
type Pilot {
  site: Site,
  poll_interval: Duration,
  night_end: Moment?,
  link: Link,
  trail: Path,
  slews: Int = 0,
  next_look: Moment? = none,
}
  claim @trail.start() == @site.park() and is_safe(@site, @trail)

// Returns once the observer is done or the night has ended, and the mount is parked. A canceled
// task would have to leave the mount where it was, so this ignores cancels. Ask it to stop with
// `Desk.quit`.
pub fn run(site: Site, poll_interval: Duration, night_end: Moment?) {
  require site.allows(site.park())

  // Whatever course the mount reads from the line keeps to both limits.
  claim before Mount.exchange(line) {
    if protocol.parse_request(line) returns some(heard) and heard.command is :slew(course) {
      course.is_safe(site)
    }
  }

  // Once the mount has reported a time at or after the night's end, it's only sent to park.
  claim before Link.slew(line, _, course) {
    if night_end is some(end) and line.latest.time >= end { leads_to_park(site, course) }
  }

  // Each course is on the trail.
  claim never uses Link.slew except [Pilot.set_off]

  // A target is only credited with time by two reports in a row, on the course that it's tracked
  // by.
  claim never uses Desk.credit except [Pilot.poll_and_credit]
  claim never uses Pilot.poll_and_credit except [Pilot.track]

  // A cancel stays pending until the mount reports that it's parked.
  claim never uses Desk.note_parked except [Pilot.note_parked]
  claim never uses Desk.resume

  tasks.uncanceled(forever, () => {
    var pilot = Pilot {
      site,
      poll_interval,
      night_end,
      link: Link.open(),
      trail: Path.at(site.park()),
    }

    while pilot.take_turn() {}
  })
}

// Returns false when the session is over.
fn Pilot.take_turn(edit self) -> Bool {
  claim if not result { is_parked(@site, @link.latest) }

  // With no target to go to, as after a cancel, the turn takes the mount to park and nowhere else.
  // It may be left on its way there, if a target has just been chosen for the next turn.
  claim Desk.begin_visit returned some(_)
    or Pilot.note_parked called
    or (@night_end is not none and last Pilot.choose returned some(_))
  claim before Link.slew(_, _, course) {
    Desk.begin_visit returned some(_) or leads_to_park(old @site, course)
  }

  if @choose() is some(number) and Desk.begin_visit(number) is some(job) {
    @visit(job)
    return true
  }

  if not is_parked(@site, @link.latest) {
    @park(may_turn_back: @night_end is not none)
    if not is_parked(@site, @link.latest) { return true }
    Logbook.record(:parked)
  }

  @note_parked()
  if Desk.is_over() or @has_night_ended() { return false }

  _ = desk.changed.wait_until(@poll_interval, () => Desk.has_newcomer() or Desk.is_over())
  @link.poll()
  true
}

// The number of the target to take now. If the night has an end, that's the first one that wouldn't
// be refused, and those ahead of it are put off.
fn Pilot.choose(edit self) -> Size? {
  claim never uses Link.slew

  end = @night_end else return Desk.peek(0)?.number
  if @next_look is some(due) and @link.latest.time < due and not Desk.has_newcomer() { return none }

  @next_look = none
  var from: Size = 0
  while not @has_night_ended() and Desk.peek(from) is some(job) {
    _ = @way_to(job.target, job.time_left()) catch refusal {
      @put_off(job, refusal, end)
      from = job.number + 1

      // Searches for paths add up, and mustn't keep a cancel or the night's end waiting.
      _ = tasks.yield_now()
      @link.poll()
      continue
    }

    return job.number
  }

  if from > 0 { @next_look = @link.latest.time + look_interval }
  none
}

// How to reach a target from where the mount was last seen. Fails with a Refusal if there's no way.
fn Pilot.way_to(self, target: Target, wanted: Duration) -> Way {
  Telemetry { time: now, position, .. } = @link.latest
  plan = planner.plan(@site, position, target.coordinates, now, wanted) catch refusal {
    if @would_parking_help(target, refusal) { return :park_first }
    fail refusal
  }

  :from_here(plan)
}

// Tracking can lead into a gap in the mask that only the trail leads out of.
fn Pilot.would_parking_help(self, target: Target, refusal: Refusal) -> Bool {
  if refusal != :no_clear_path or is_parked(@site, @link.latest) { return false }
  _ = planner.plan(
    @site,
    @site.park(),
    target.coordinates,
    @link.latest.time,
    target.duration,
  ) catch _ {
    return false
  }

  true
}

// Leaves a refused target to wait in its place, unless the mask hides it until the night's end.
fn Pilot.put_off(self, job: Job, refusal: Refusal, end: Moment) {
  known: Moment? = if job.stage is :waiting(in_view) { in_view } else { none }
  match visibility.next_in_view(@site, job.target.coordinates, @link.latest.time, end, known) {
    some(in_view) => {
      if known is none { Logbook.record(:waiting(job.target.name, refusal)) }
      Desk.keep_waiting(job.number, in_view)
    }
    none => {
      Logbook.record(:refused(job.target.name, :below_mask))
      Desk.give_up(job.number, :hidden)
    }
  }
}

fn Pilot.has_night_ended(self) -> Bool { @night_end is some(end) and @link.latest.time >= end }

fn Pilot.note_parked(self) {
  proved require is_parked(@site, @link.latest)

  Desk.note_parked()
}

// Whether the pilot has looked for a cancel since it last polled the mount, and found none.
spec fn has_looked_for_cancel() -> Bool {
  Desk.interruption returned none
    and after Link.poll(_) returned _ { Desk.interruption returned none }
}

spec fn leads_to_park(site: Site, course: Course) -> Bool {
  course.track is none and course.end() == site.park()
}

// Slews to a target that has been taken from the queue, and tracks it until its time is up. Each
// flip on the way is a fresh slew.
fn Pilot.visit(edit self, job: Job) {
  // Every visit ends in the same place.
  claim Pilot.leave.calls.size == 1

  // No slew begins once the target's time is up.
  claim before Pilot.acquire(_, _, left) { left > 0s }

  claim before Link.slew(_, _, course) {
    course.track is none or planner.keeps_sign_rule(old @site, job.target.coordinates, course)
  }

  claim before Slew.end_tracking(_, report) {
    planner.points_at(old @site, report.position, job.target.coordinates, report.time)
  }

  // The pilot looks for an interruption before it sets off for a target, and before each wait on
  // the way there or on the track. If it finds one, the only way to go is to park.
  claim before Link.slew(_, _, course) {
    last Desk.interruption returned none or leads_to_park(old @site, course)
  }

  claim before Pilot.poll_or_cancel(_) { last Desk.interruption returned none }

  // Time is counted on the course that the mount was last sent on.
  claim before Pilot.poll_and_credit(_, course) {
    last Link.slew(_, _, sent) returned _ and identical(sent, course)
  }

  // A target that a break has taken back isn't failed, canceled or put off.
  claim before Desk.give_up(_, _) { last Desk.end_visit returned false }
  claim before Desk.keep_waiting(_, _) { last Desk.end_visit returned false }
  claim before Desk.hand_back(_) { last Desk.end_visit returned false }

  // The log only calls a target done if the desk has counted all its time.
  claim before Logbook.record(event) {
    if event is :observed(_) { last Desk.hand_back(job.number) returned true }
  }

  var wanted = job.time_left()
  while wanted > 0s {
    plan = @acquire(job, wanted) else return
    if @track(job.number, plan.course) is some(reason) { return @leave(job, :aborted(reason)) }

    wanted = Desk.time_left(job.number)
    if wanted <= 0s { break }
    if @has_night_ended() { return @stop_and_leave(job, :aborted(:night_ended)) }
    if plan.limit == :horizon { return @leave(job, :reached_mask) }
    Logbook.record(:track_ended(job.target.name, plan.limit))
  }

  @stop_and_leave(job, :time_up)
}

// Takes the mount off a track that it would go on following. That means waiting for its answer, and
// if the observer interrupts meanwhile, that's what has ended the visit.
fn Pilot.stop_and_leave(edit self, job: Job, parting: Parting) {
  _ = @halt()
  match Desk.interruption() {
    some(cause) => @leave(job, :aborted(:interrupted(cause)))
    none => @leave(job, parting)
  }
}

// Logs how a visit has ended, and tells the desk what has become of its target. That's settled
// before the mount parks, so a break that's asked for on the way can't bring the target back.
fn Pilot.leave(self, job: Job, parting: Parting) {
  claim if parting is :aborted(:fault(_)) { Desk.cancel called }

  // A fault is treated as a cancel, so a mount that misbehaves isn't sent anywhere else unasked.
  if parting is :aborted(:fault(_)) { Desk.cancel() }

  // A break, even one that came after the last try, has put the target back in the queue, where it
  // may have been dropped since. The console has logged that.
  is_recalled = Desk.end_visit()
  if is_recalled { return }

  name = job.target.name
  match parting {
    :time_up => if Desk.hand_back(job.number) { Logbook.record(:observed(name)) }
    :reached_mask => {
      Logbook.record(:track_ended(name, :horizon))
      match @night_end {
        some(end) => @put_off(job, :below_mask, end)
        none => Desk.give_up(job.number, :hidden)
      }
    }
    :refused(refusal) => match @night_end {
      some(end) => @put_off(job, refusal, end)
      none => {
        Logbook.record(:refused(name, refusal))
        Desk.give_up(job.number, :failed)
      }
    }
    :out_of_tries => {
      Logbook.record(:gave_up(name))
      Desk.give_up(job.number, :failed)
    }
    :aborted(reason) => {
      Logbook.record(:aborting(name, reason))
      Desk.give_up(job.number, outcome_of(reason))
    }
  }
}

table outcome_of(reason: Abort) -> NotDone {
  :interrupted(:cancel)                             => :canceled
  :interrupted(:quit | :take_break) or :night_ended => :unfinished
  :fault(_)                                         => :failed
}

// Gets the mount onto a target that has `wanted` left, and returns the plan that it's tracking by.
// If it can't, it leaves the target and returns none.
fn Pilot.acquire(edit self, job: Job, wanted: Duration) -> Plan? {
  claim Pilot.slew.calls.size <= 3 and Pilot.park.calls.size <= 3
  claim Pilot.leave.calls.size == if result is none { 1 } else { 0 }
  claim if result is some(plan) {
    last Link.slew(_, _, sent) returned _ and identical(sent, plan.course)
  }

  for _ in 0..max_tries {
    way_back = @halt()
    if @reason_to_abort() is some(reason) {
      @leave(job, :aborted(reason))
      return none
    }

    way = @way_to(job.target, wanted) catch refusal {
      @leave(job, :refused(refusal))
      return none
    }

    :from_here(plan) = way else {
      @park()
      Logbook.record(:parked)
      continue
    }

    @slews += 1
    wanted_until = plan.starts + wanted
    departure = Departure { number: @slews, target: job.target.name, plan, wanted_until }
    match @slew(job, departure, way_back) {
      :on_target => return plan
      :too_late => {}
      :aborted(_) => return none
    }
  }

  @leave(job, :out_of_tries)
  none
}

// Why the mount may not set off for its target, or go on toward it.
fn Pilot.reason_to_abort(self) -> Abort? {
  if Desk.interruption() is some(cause) { return :interrupted(cause) }
  if @has_night_ended() { :night_ended } else { none }
}

spec fn may_set_off(site: Site, course: Course, way_back: Path) -> Bool {
  course.is_safe(site)
    and is_safe(site, way_back)
    and way_back.start() == course.approach.start()
    and way_back.end() == site.park()
}

// Starts the mount on a course. `way_back` leads to park from where that begins.
fn Pilot.set_off(edit self, course: Course, way_back: Path) -> Watch {
  proved require may_set_off(@site, course, way_back)
  claim result == Watch.new(course, @link.latest)
  claim every point: Axes {
    if course.has(point) { @trail.has(point) }
  }

  var trail = way_back.back_from(way_back.end()) else panic("a path has its own end")
  trail.append(course.approach)
  trail.add(course.tracked_leg())
  @trail = trail
  @link.slew(@site, course)
  Watch.new(course, @link.latest)
}

// A slew that doesn't reach its target ends at park. If it's aborted, so is the visit.
fn Pilot.slew(edit self, job: Job, departure: Departure, way_back: Path) -> Arrival {
  proved require may_set_off(@site, departure.plan.course, way_back)
  claim before Link.slew(_, _, course) {
    Slew.begin called
      and (course == departure.plan.course and Link.slew never called
        or leads_to_park(old @site, course))
  }

  claim before Link.slew(line, _, course) {
    line.latest == old @link.latest or leads_to_park(old @site, course)
  }

  claim if result is :on_target {
    last Link.slew(_, _, sent) returned _ and identical(sent, departure.plan.course)
  }

  claim Slew.begin.calls.size == 1
  claim if result is :on_target { Slew.end_tracking called } else { Slew.end_parked called }
  claim if last Desk.interruption returned some(cause) { result == :aborted(:interrupted(cause)) }
  claim if result is not :on_target { is_parked(@site, @link.latest) }
  claim before Slew.end_tracking(_, report) {
    departure.plan.course.is_tracking_at(report.time)
      and report.position == departure.plan.course.tracked_position(report.time)
  }

  claim if result is :on_target {
    @link.latest.position == departure.plan.course.tracked_position(@link.latest.time)
  }

  slew = Slew.begin(departure)
  watch = @set_off(departure.plan.course, way_back)
  arrival = @approach(watch)
  match arrival {
    :on_target => {
      slew.end_tracking(@link.latest)
      return arrival
    }
    :too_late => Logbook.record(:missed(departure.target))
    :aborted(reason) => @leave(job, :aborted(reason))
  }

  @park()
  slew.end_parked(@site, @link.latest)
  arrival
}

// Waits for the mount to be on its target.
fn Pilot.approach(edit self, take watch: Watch) -> Arrival {
  claim if result is :on_target {
    @link.latest.motion == :tracking
      and (old watch).course.is_tracking_at(@link.latest.time)
      and @link.latest.position == (old watch).course.tracked_position(@link.latest.time)
  }

  // The first report after the deadline ends the wait, whatever it says.
  claim before Link.poll(line) { line.latest.time <= (old watch).deadline }
  claim before Link.poll(_) { has_looked_for_cancel() }

  loop {
    if @reason_to_abort() is some(reason) { return :aborted(reason) }
    match watch.assess(@link.latest) {
      :under_way => @poll_or_cancel()
      :on_target => return :on_target
      :at_end => return :too_late
      :faulty(fault) => return :aborted(:fault(fault))
    }
  }
}

// Follows the target until its time is up, or the track or the night ends. Returns the reason if it
// has to give up.
fn Pilot.track(edit self, number: Size, course: Course) -> Abort? {
  claim if last Desk.interruption returned some(cause) { result == :interrupted(cause) }
  claim before Pilot.poll_and_credit(_, counted) { identical(counted, course) }
  claim before Link.poll(_) { has_looked_for_cancel() }

  var watch = Watch.new(course, @link.latest)
  loop {
    if Desk.interruption() is some(cause) { return :interrupted(cause) }
    match watch.assess(@link.latest) {
      :faulty(fault) => return :fault(fault)
      :at_end => return none
      :under_way | :on_target => if Desk.time_left(number) <= 0s or @has_night_ended() {
        return none
      }
    }

    @poll_and_credit(course)
  }
}

// Credits the target with the tracking that the next report shows. That's done at each report, so
// the desk always knows what the target has left.
fn Pilot.poll_and_credit(edit self, course: Course) {
  claim Desk.credit.calls.size == 1
  claim last Desk.credit(time) returned _
    and time == time_tracked(course, old @link.latest, @link.latest, @night_end)

  earlier = @link.latest
  @poll_or_cancel()
  Desk.credit(time_tracked(course, earlier, @link.latest, @night_end))
}

fn Pilot.poll_or_cancel(edit self) {
  if not desk.changed.wait_until(@poll_interval, () => Desk.interruption() is not none) {
    @link.poll()
  }
}

// Doesn't return until the mount reports that it's parked, unless it may turn back and there's a
// target to take. Parking can take longer than the minute in which the mount has to set off.
fn Pilot.park(edit self, may_turn_back: Bool = false) {
  claim is_parked(@site, @link.latest) or (may_turn_back and last Pilot.choose returned some(_))
  claim before Link.slew(_, _, course) { leads_to_park(old @site, course) }

  Logbook.record(:parking)
  var has_warned = false
  loop {
    way_back = @halt()
    if is_parked(@site, @link.latest) { return }

    var watch = @set_off(Course { approach: way_back }, way_back)
    var progress = watch.assess(@link.latest)
    while progress == :under_way {
      if may_turn_back and not has_warned and @choose() is not none { return }
      @poll()
      progress = watch.assess(@link.latest)
    }

    if progress is :faulty(fault) {
      if not has_warned { Logbook.record(:park_interrupted(fault)) }
      has_warned = true
      @link.stop()
      @poll()
    }
  }
}

// Stops the mount, and returns a way to park from where it stands. There's only none if the mount
// has strayed, and then it's held still until somebody moves it.
fn Pilot.halt(edit self) -> Path {
  claim result.start() == @link.latest.position and result.end() == @site.park()
  claim is_safe(@site, result)

  // A mount that's on its trail is never held.
  claim before Pilot.poll(pilot) { not (old @trail).has(pilot.link.latest.position) }

  @link.stop()
  var has_warned = false
  loop {
    if routes.way_to_park(@site, @trail, @link.latest.position) is some(path) { return path }
    if not has_warned { Logbook.record(:no_way_to_park) }
    has_warned = true
    @poll()
  }
}

fn Pilot.poll(edit self) {
  _ = tasks.sleep(@poll_interval)
  @link.poll()
}
