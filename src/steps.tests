// What can happen in a test's night, as data, so that it can be listed or generated.
import tasks
import ./desk { Desk }
import ./flight { Stretch, queue, take_break }
import ./protocol { Mount }
import ./samples { DeclinationDegrees, HourAngleDegrees, Place }
import ./test_mount { TestMount }

// This tells `perform` which fake it has. Each file of tests provides its own.
with Mount = TestMount.new(Place.garden.site())

pub type Seconds = Int where 0 <= it <= 150

// Targets are named by their numbers. With so few, a `drop` often finds one.
pub type TargetNumber = Int where 0 <= it <= 3

// Targets on the equator. In `field_with_mast`, most of them soon come into reach or go out of it.
pub table Sight | hour_angle: F64 {
  rising        | -89.5
  mast          | -53.8
  high          | -20.0
  meridian      | -1.5
  setting       | 89.2
  below         | 150.0
}

pub type Step =
  | add(Sight, Seconds)
  | add_anywhere(HourAngleDegrees, DeclinationDegrees)
  | wait(Seconds)
  | drop(TargetNumber)
  | take_break(Seconds)
  | cancel
  | resume
  | stall
  | quit

// A test filters these for the kinds that it wants. A narrower type for it, such as
// `Step where it is not :quit`, would be generated in much shorter lists.
pub type Steps = List<Step> where it.size <= 24

// The time that an `add` asks for.
pub fn time_asked(seconds: Seconds) -> Duration { 1s + 2s * seconds }

// Returns the stretches of the mount's time in which a break was in force.
pub fn perform(steps: [Step]) -> List<Stretch> {
  var breaks = List<Stretch>()
  for step in steps {
    now = Mount.clock.now()
    if step is :take_break(_) | :resume {
      for edit earlier in breaks { earlier.to = min(earlier.to, now) }
    }

    name = "{Desk.all_jobs().size}"
    match step {
      :add(sight, seconds) => queue(name, sight.hour_angle, 0.0, time_asked(seconds))
      :add_anywhere(hour_angle, declination) =>
        queue(name, F64(hour_angle) - 0.4, F64(declination), 2m)
      :wait(seconds) => _ = tasks.sleep(1s * seconds)
      :drop(number) => _ = Desk.drop("{number}")
      :take_break(seconds) => {
        length = 1s + 1s * seconds
        take_break(length)
        breaks.push(Stretch { from: now, to: now + length })
      }
      :cancel => Desk.cancel()
      :resume => Desk.resume()
      :stall => Mount.knock(0)
      :quit => Desk.quit()
    }
  }

  breaks
}
