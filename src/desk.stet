// What the observer has asked for. The console writes it, and the pilot acts on it.
import tasks
import ./job { Job, NotDone, Outcome, Target }

type Closing = not_yet | when_idle | at_once

// The target that has the mount. Once a break has sent it back to the queue, that's `recalled`
// until the pilot has left it, so that a quick `resume` can't hide the break from the pilot.
type Holder = nobody | target(number: Size) | recalled

// What the observer has done that sends the mount to park.
pub type Interruption = cancel | quit | take_break

// Only the mount knows the time, so a break doesn't get its end until the mount's next report.
type Break = asked(length: Duration) | ends_at(Moment)

// `jobs` has every target that was added. Those that are queued are the queue, and `head` is the
// first of them, if there are any.
//
// A cancel has two parts. `is_cancel_pending` lasts until the mount has parked, so that a quick
// `resume` can't undo it, and `is_paused` lasts until the observer resumes.
pub type Orders {
  jobs: List<Job> = [],
  head: Size = 0,
  holder: Holder = :nobody,
  is_cancel_pending: Bool = false,
  is_paused: Bool = false,
  current_break: Break? = none,
  closing: Closing = :not_yet,
  night_end: Moment?,
}
  claim every number, job in @jobs { job.number == number }
  claim @head <= @jobs.size and every number in 0..@head { not @jobs[number].is_queued() }
  claim @head == @jobs.size or @jobs[@head].is_queued()
  claim if @holder is :target(number) { number < @jobs.size }

  // No target is ever forgotten, or changes its place.
  claim every method {
    (old @jobs).size <= @jobs.size
      and every number, job in old @jobs { @jobs[number].target == job.target }
  }

  // Nothing changes the time that a target has left as a break begins, while it lasts, or until the
  // pilot has left the target that it stopped.
  claim every method {
    if @is_on_break() or (old self).is_on_break() or (old self).is_recalled() {
      every number, job in old @jobs { @jobs[number].time_left() == job.time_left() }
    }
  }

  // Nothing undoes a quit.
  claim every method {
    if old @closing == :at_once { @closing == :at_once }
  }

pub shared port Desk = Orders {
  add,
  drop,
  cancel,
  take_break,
  note_time,
  resume,
  finish,
  quit,
  queued_jobs,
  all_jobs,
  outcomes,
  queue_size,
  is_paused,
  night_end,
  peek,
  begin_visit,
  credit,
  time_left,
  end_visit,
  hand_back,
  keep_waiting,
  give_up,
  interruption,
  note_parked,
  is_over,
  has_newcomer,
}

pub const changed = tasks.Notify.new()

pub fn Orders.new(night_end: Moment? = none) -> Orders { Orders { night_end } }

// Each reason to hold the mount is compared, so that a break can't cover for a cancel that's lost.
spec fn is_held_alike(a: Orders, b: Orders) -> Bool {
  a.is_paused == b.is_paused
    and a.is_cancel_pending == b.is_cancel_pending
    and a.current_break == b.current_break
    and a.must_park() == b.must_park()
}

fn Orders.add(edit self, take target: Target) {
  claim @jobs == old @jobs + [Job.new((old @jobs).size, old target)]
  claim is_held_alike(self, old self)

  @jobs.push(Job.new(@jobs.size, target))
  changed.wake_all()
}

// Returns how many queued targets had this name.
fn Orders.drop(edit self, name: Str) -> Int {
  claim is_held_alike(self, old self)

  var dropped = 0
  for edit job in @jobs[@head..] {
    if job.is_queued() and job.target.name == name {
      job.give_up(:dropped)
      dropped += 1
    }
  }

  @head = first_queued(@jobs, @head)
  dropped
}

// The number of the first queued job from `from` on, or the number of jobs if there's none.
fn first_queued(jobs: [Job], from: Size) -> Size {
  claim result <= jobs.size and (result == jobs.size or from <= result and jobs[result].is_queued())
  claim every number in from..result { not jobs[number].is_queued() }

  for number in from..jobs.size {
    if jobs[number].is_queued() { return number }
  }

  jobs.size
}

fn Orders.cancel(edit self) {
  claim @must_park() and @is_paused
  claim @is_cancel_pending or @closing == :at_once

  // After a quit, the mount is parking anyway, and it's not the cancel that stopped its target.
  if @closing != :at_once { @is_cancel_pending = true }
  @is_paused = true
  changed.wake_all()
}

// Replaces any earlier break. Returns the target that it took from the mount, which is back in its
// place in the queue unless it has had all its time.
fn Orders.take_break(edit self, length: Duration) -> Job? {
  claim @current_break == :asked(length) and @must_park()
  claim @is_paused == old @is_paused and @is_cancel_pending == old @is_cancel_pending
  claim if old @holder is :target(number)
      and not old @is_cancel_pending
      and old @closing != :at_once {
    result == @jobs[number] and @is_recalled()
  } else {
    result is none and @holder == old @holder
  }

  // A break is no failure, and does nothing to the other targets.
  claim if result is some(job) { job.is_queued() or job.outcome() == :done }
  claim every number, job in old @jobs { @jobs[number] == job or number == result?.number }

  @current_break = :asked(length)
  changed.wake_all()

  // A target that a cancel or a quit has stopped already stays stopped.
  if @is_cancel_pending or @closing == :at_once { return none }
  :target(number) = @holder else return none
  @holder = :recalled
  _ = @hand_back(number)
  @jobs[number]
}

// Takes the time from a report of the mount's. Returns true if that ends a break.
fn Orders.note_time(edit self, now: Moment) -> Bool {
  claim match old @current_break {
    none => not result
    some(:asked(length)) =>
      result == (now + length <= now) and (result or @current_break == :ends_at(now + length))
    some(:ends_at(end)) => result == (now >= end) and (result or @current_break == :ends_at(end))
  }

  claim @is_on_break() == ((old self).is_on_break() and not result)

  // The end of a break undoes no cancel, or anything else.
  claim identical(self, Orders { ..old self, current_break: @current_break })

  if @current_break is some(:asked(length)) { @current_break = :ends_at(now + length) }
  is_up = @current_break is some(:ends_at(end)) and now >= end
  if is_up { @current_break = none }
  is_up
}

fn Orders.resume(edit self) {
  claim not @is_paused and not @is_on_break() and @is_cancel_pending == old @is_cancel_pending
  claim @must_park() == (old @is_cancel_pending or old @closing == :at_once or old @is_recalled())

  @is_paused = false
  @current_break = none
  changed.wake_all()
}

// Ends the session once there's nothing more that the mount may do.
fn Orders.finish(edit self) {
  claim is_held_alike(self, old self)

  if @closing == :not_yet { @closing = :when_idle }
  changed.wake_all()
}

fn Orders.quit(edit self) {
  claim @must_park() and @closing == :at_once

  @closing = :at_once
  changed.wake_all()
}

fn Orders.queued_jobs(self) -> List<Job> { @jobs[@head..].filter(job => job.is_queued()) }

fn Orders.all_jobs(self) -> List<Job> { @jobs }

fn Orders.outcomes(self) -> List<Outcome> { @jobs.map(job => job.outcome()) }

fn Orders.queue_size(self) -> Size { @jobs[@head..].count(job => job.is_queued()) }

fn Orders.is_paused(self) -> Bool { @is_paused }

fn Orders.night_end(self) -> Moment? { @night_end }

fn Orders.is_on_break(self) -> Bool { @current_break is not none }

fn Orders.is_recalled(self) -> Bool { @holder == :recalled }

fn Orders.must_park(self) -> Bool {
  claim if @current_break is not none { result }

  @is_cancel_pending or @closing == :at_once or @is_on_break() or @is_recalled()
}

// Why the mount must park, if it must. Of several causes, this is the one that stopped its target,
// since a break recalls none after a cancel or a quit, and no cancel becomes pending after a quit.
fn Orders.interruption(self) -> Interruption? {
  claim (result is not none) == @must_park()

  if not @must_park() { return none }
  if @is_recalled() { return :take_break }
  if @is_cancel_pending { return :cancel }
  if @closing == :at_once { :quit } else { :take_break }
}

// The first queued target whose number is `from` or more, unless the queue is paused or the mount
// must park.
fn Orders.peek(self, from: Size) -> Job? {
  claim if @is_paused or @must_park() { result is none }

  if @is_paused or @must_park() { return none }
  @jobs.get(first_queued(@jobs, max(from, @head)))
}

// Takes the target that `peek` finds out of the queue, and gives it the mount.
fn Orders.begin_visit(edit self, from: Size = 0) -> Job? {
  claim if old @is_paused or (old self).must_park() {
    result is none
  } else {
    result?.number == (old @jobs).find_where(job => job.number >= from and job.is_queued())
  }

  claim if result is some(job) { job == @jobs[job.number] and not job.is_queued() }
  claim is_held_alike(self, old self)

  number = (try @peek(from)).number
  @jobs[number].take_from_queue()
  @head = first_queued(@jobs, @head)
  @holder = :target(number)
  @jobs[number]
}

// Adds to the time that the target with the mount has had. Nothing counts during a break.
fn Orders.credit(edit self, time: Duration) {
  claim every number, job in old @jobs {
    @jobs[number].had - job.had <= if @holder == :target(number) { max(time, 0s) } else { 0s }
  }

  claim is_held_alike(self, old self)

  if @holder is :target(number) and not @is_on_break() { @jobs[number].credit(time) }
}

fn Orders.time_left(self, number: Size) -> Duration { @jobs[number].time_left() }

// The pilot has left its target. Returns true if a break had already taken that back.
fn Orders.end_visit(edit self) -> Bool {
  claim identical(self, Orders { ..old self, holder: :nobody })
  claim result == (old self).is_recalled()

  replace(edit @holder, :nobody) == :recalled
}

// Returns true if the target is done. Otherwise it's back in its old place in the queue.
fn Orders.hand_back(edit self, number: Size) -> Bool {
  claim result == (@jobs[number].had >= @jobs[number].target.duration)
  claim is_held_alike(self, old self)

  @jobs[number].finish_or_requeue()
  @head = first_queued(@jobs, min(@head, number))
  not @jobs[number].is_queued()
}

// The target keeps its place in the queue, or returns to it.
fn Orders.keep_waiting(edit self, number: Size, in_view: Moment) {
  claim is_held_alike(self, old self)

  @jobs[number].wait(in_view)
  @head = min(@head, number)
}

fn Orders.give_up(edit self, number: Size, outcome: NotDone) {
  claim is_held_alike(self, old self)

  @jobs[number].give_up(outcome)
  @head = first_queued(@jobs, @head)
}

fn Orders.note_parked(edit self) {
  claim @is_paused == old @is_paused and @current_break == old @current_break
  claim @must_park() == (@closing == :at_once or old @is_on_break() or old @is_recalled())

  @is_cancel_pending = false
}

fn Orders.has_work(self) -> Bool { not @is_paused and @head < @jobs.size }

// Whether there's a target that the pilot has yet to look at.
fn Orders.has_newcomer(self) -> Bool {
  @has_work() and not @is_on_break() and @jobs[@head..].any(job => job.stage == :ready)
}

fn Orders.is_over(self) -> Bool {
  match @closing {
    :not_yet => false
    :when_idle => not @has_work()
    :at_once => true
  }
}
