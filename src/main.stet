// slew SITE [--start TIME] [--until TIME] [--speed N] [--quiet]
//
// Runs a night's observing on a simulated mount. The pilot and the console are separate tasks,
// which meet at the Desk and the Logbook.
import cli
import io
import settings
import sockets
import system
import tasks
import terminal
import time
import ./console
import ./desk { Desk, Orders }
import ./logbook { Logbook, Pages }
import ./pilot
import ./prompt
import ./protocol { Mount, Telemetry }
import ./simulator { SimulatedMount }
import ./site { Site }

// Drives a simulated telescope mount through the targets that you queue. Type help for commands.
data Options {
  site: cli.File,          // a JSON file with the site's position, wrap limit and horizon mask
  start: time.Timestamp?,  // set the mount's clock, as in 2027-01-07T20:00:00Z
  until: time.Timestamp?,  // wait for targets until this time, and then park and leave
  speed: Speed = 1,        // run the mount's clock N times as fast
  quiet: Bool,             // leave out the timed log
}

Options is cli.Cli {
  site as "SITE",
  start as "--start TIME",
  until as "--until TIME",
  speed as "--speed N",
  quiet as "--quiet"
}

// Any faster, and telemetry would come too seldom by the mount's clock to watch a slew.
type Speed = Int where 1 <= it <= 3600

const longest_night = 24h

// By the mount's clock.
const poll_interval = 250ms

// How long the mount has to park after a signal. It usually takes under a minute.
const grace = 15m

// Runs the pilot and a console until the mount is parked for the night. If the console fails, or
// this task is canceled, that's taken as a `quit`.
fn attend(site: Site, speed: Speed, run_console: fn() fails io.Error) {
  tasks.cancel_when(
    () => tasks.uncanceled(forever, () => {
      _ = tasks.all(
        () => run_console() catch e {
          Desk.quit()
          fail e
        },
        () => {
          pilot.run(site, max(poll_interval / speed, 1ms), Desk.night_end())
          console.sign_off()
        },
      )
    }),
    () => {
      _ = tasks.sleep(forever)
      Desk.quit()
    },
  )
}

fn observe(site: Site, start: Moment, night_end: Moment?, speed: Speed, is_quiet: Bool) -> u8 {
  parked = Telemetry { time: start, position: site.park(), motion: :still }
  with Mount = SimulatedMount.new(site.park(), start, speed),
      Desk = Orders.new(night_end),
      Logbook = Pages.new(parked, is_quiet) {
    (_, signal) = if Terminal.is_terminal(:input) and Terminal.is_terminal(:output) {
      terminal.in_place(grace, screen => attend(site, speed, () => prompt.run(site, screen)))
    } else {
      sockets.until_signal(
        [:int, :term, :hup],
        grace,
        () => attend(site, speed, () => console.run(site)),
      )
    }

    if signal is some(received) { Signals.exit_with_signal(received) }
    if Logbook.is_clean() { 0 } else { 1 }
  }
}

fn report_error(exit_code: u8, message: Str) -> u8 {
  io.report(exit_code, "slew: {system.unquoted_line(message)}")
}

fn main() -> u8 {
  options = cli.read<Options>("slew") catch e { return cli.report(e) }
  site = settings.json_file<Site>(options.site.path()) catch e { return report_error(2, "{e}") }
  site.check_park() catch unusable { return report_error(2, unusable.message) }
  start = options.start?.moment() else Clock.now()
  night_end = options.until?.moment()
  if night_end is some(end) and not (start < end <= start + longest_night) {
    return cli.report(cli.invalid("slew", "--until has to be after the start, by 24 hours at most"))
  }

  observe(site, start, night_end, options.speed, options.quiet) catch e {
    report_error(3, "lost the console, and parked: {e}")
  }
}
