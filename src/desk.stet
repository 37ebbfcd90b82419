// What the observer has asked for. The console writes it, and the pilot acts on it.
import tasks
import ./sky { Coordinates }

pub data Target { name: Text, coordinates: Coordinates, duration: Duration }

type Closing = not_yet | when_idle | at_once

// A cancel has two parts. `is_cancel_pending` lasts until the mount has parked, so that a quick
// `resume` can't undo it, and `is_paused` lasts until the observer resumes.
pub type Orders {
  queue: Deque<Target> = Deque(),
  is_cancel_pending: Bool = false,
  is_paused: Bool = false,
  closing: Closing = :not_yet,
  until: Moment?,
}
  // Nothing undoes a quit.
  claim every method {
    if old @closing == :at_once { @closing == :at_once }
  }

pub shared port Desk = Orders {
  add,
  drop,
  cancel,
  resume,
  finish,
  quit,
  waiting,
  count,
  is_held,
  night_end,
  next_target,
  must_park,
  note_parked,
  is_over,
  has_work,
}

pub const changed = tasks.Notify.new()

pub fn Orders.new(until: Moment? = none) -> Orders { Orders { until } }

fn Orders.add(edit self, take target: Target) {
  claim @queue.items() == (old @queue).items() + [old target]
  claim @is_paused == old @is_paused and @must_park() == (old self).must_park()

  @queue.push_back(target)
  changed.wake_all()
}

// Returns how many waiting targets had this name.
fn Orders.drop(edit self, name: Str) -> Int {
  claim @is_paused == old @is_paused and @must_park() == (old self).must_park()

  before = @queue.size
  @queue.retain(target => target.name != name)
  before - @queue.size
}

fn Orders.cancel(edit self) {
  claim @must_park() and @is_paused

  @is_cancel_pending = true
  @is_paused = true
  changed.wake_all()
}

fn Orders.resume(edit self) {
  claim not @is_paused and @must_park() == (old self).must_park()

  @is_paused = false
  changed.wake_all()
}

// Ends the session once there's nothing more that the mount may do.
fn Orders.finish(edit self) {
  claim @is_paused == old @is_paused and @must_park() == (old self).must_park()

  if @closing == :not_yet { @closing = :when_idle }
  changed.wake_all()
}

fn Orders.quit(edit self) {
  claim @must_park()

  @closing = :at_once
  changed.wake_all()
}

fn Orders.waiting(self) -> List<Target> { @queue.map(target => target) }

fn Orders.count(self) -> Size { @queue.size }

fn Orders.is_held(self) -> Bool { @is_paused }

fn Orders.night_end(self) -> Moment? { @until }

fn Orders.must_park(self) -> Bool { @is_cancel_pending or @closing == :at_once }

fn Orders.next_target(edit self) -> Target? {
  claim if old @is_paused or (old self).must_park() {
    result is none
  } else {
    result == (old @queue).items().first()
  }

  claim @is_paused == old @is_paused and @must_park() == (old self).must_park()

  if @is_paused or @must_park() { none } else { @queue.pop_front() }
}

fn Orders.note_parked(edit self) {
  claim @is_paused == old @is_paused and @must_park() == (@closing == :at_once)

  @is_cancel_pending = false
}

fn Orders.has_work(self) -> Bool { not @is_paused and not @queue.is_empty() }

fn Orders.is_over(self) -> Bool {
  match @closing {
    :not_yet => false
    :when_idle => not @has_work()
    :at_once => true
  }
}
