// Carries out the observer's commands, and serves an observer who isn't at a terminal.
import io
import tasks
import time
import ./commands { Command, Mistake }
import ./desk { Desk }
import ./events { pause_note, paused_text }
import ./logbook { Logbook }
import ./site { Site }

// Parses a line, and refuses a command that this night doesn't allow.
pub fn understand(line: [u8]) -> Command? {
  command = commands.parse(line)
  if command is some(:take_break(_)) and Desk.night_end() is none { fail Mistake.endless_night }
  command
}

pub fn obey(site: Site, take command: Command) {
  match take command {
    :add(target) => {
      Logbook.answer("queued {target.name}{pause_note(Desk.is_paused())}")
      Desk.add(target)
    }
    :drop(name) => if Desk.drop(name) > 0 {
      Logbook.answer("dropped {name}")
    } else {
      Logbook.complain("{name} isn't in the queue")
    }
    :list => list_queue()
    :status => Logbook.answer(Logbook.latest().text(site))
    :cancel => {
      Desk.cancel()
      Logbook.answer(paused_text)
    }
    :take_break(length) => take_break(length)
    :resume => {
      Desk.resume()
      Logbook.answer("resumed")
    }
    :finish => Desk.finish()
    :quit => Desk.quit()
    :help => for line in commands.help.lines() { Logbook.answer(line) }
  }
}

// The pilot may be busy parking, so it's the console that says what became of its target.
fn take_break(length: Duration) {
  claim before Logbook.record(event) {
    if event is :observed(_) {
      last Desk.take_break returned some(job) and job.had >= job.target.duration
    }
  }

  recalled = Desk.take_break(length)
  Logbook.answer("taking a break for {length_text(length)}{pause_note(Desk.is_paused())}")
  job = recalled else return
  Logbook.record(:aborting(job.target.name, :interrupted(:take_break)))
  if job.outcome() == :done { Logbook.record(:observed(job.target.name)) }
}

// Only in a night with an end can a target go back to the queue, with some odd fraction of a second
// left. That's rounded up, so that it never shows as nothing. Otherwise a time is as it was typed.
fn length_text(length: Duration) -> Text {
  time.format_duration(if Desk.night_end() is none { length } else { length.round_up(1s) })
}

fn list_queue() {
  jobs = Desk.queued_jobs()
  if jobs.is_empty() { Logbook.answer("the queue is empty") }
  for index, job in jobs {
    Logbook.answer("{index + 1}. {job.target.name} for {length_text(job.time_left())}")
  }
}

// Ends the logbook, once the pilot has finished.
pub fn sign_off() {
  claim Logbook.report.calls.size == if Desk.night_end returned some(_) { 1 } else { 0 }
  claim before Logbook.report(shown) { last Desk.all_jobs returned added and shown == added }

  // A night that has a report is judged after it, by the same targets.
  claim Logbook.close.calls.size == 1 and Desk.all_jobs.calls.size <= 1
  claim before Logbook.report(_) { Logbook.close never called }
  claim before Logbook.close(outcomes) {
    if Logbook.report called {
      last Desk.all_jobs returned added and outcomes == added.map(job => job.outcome())
    } else {
      last Desk.outcomes returned known and outcomes == known
    }
  }

  if Desk.night_end() is not none {
    jobs = Desk.all_jobs()
    Logbook.report(jobs)
    Logbook.close(jobs.map(job => job.outcome()))
  } else {
    left = Desk.queue_size()
    if left > 0 {
      Logbook.answer("{left.with_noun("target", "targets")} left in the queue")
    }

    Logbook.close(Desk.outcomes())
  }
}

// Reads commands and prints the logbook, until that's closed.
pub fn run(site: Site) {
  tasks.cancel_when(print_logbook, () => {
    read_commands(site)

    // The printing goes on after the input has ended.
    _ = tasks.sleep(forever)
  })
}

fn read_commands(site: Site) {
  var line_number = 0
  io.each_stdin_line(line => {
    line_number += 1
    command = understand(line) catch mistake {
      Logbook.complain("line {line_number}: {mistake.message}")
      none
    }

    if command is some(given) { obey(site, given) }

    // A flood of input mustn't keep the pilot from its telemetry.
    _ = tasks.yield_now()
  }) catch e {
    if e.reason is not :canceled { Logbook.complain("the rest of the input can't be read: {e}") }
  }

  Desk.finish()
}

fn print_logbook() {
  while not Logbook.is_finished() {
    _ = logbook.written.wait_until(forever, () => Logbook.has_news())
    io.write_stdout(Logbook.take_unshown().map(entry => "{entry.text()}\n").join(""))
  }
}
