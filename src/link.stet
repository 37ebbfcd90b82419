// The program's end of the line to the mount.
import tasks
import ./course { Course }
import ./desk { Desk }
import ./logbook { Logbook }
import ./protocol { Command, Mount, Reply, Request, Telemetry }
import ./site { Site }

const retry_pause = 200ms
const tries_before_warning = 3

// `latest` is the telemetry from the last reply.
pub type Link { pub readonly latest: Telemetry, sent: Int }

// Stops the mount, whatever it was doing.
pub fn Link.open() -> Link {
  Link { latest: ask(Request { number: 1, command: :stop }), sent: 1 }
}

pub fn Link.poll(edit self) { @send(:status) }
pub fn Link.stop(edit self) { @send(:stop) }

// This is the only way to make the mount move.
pub fn Link.slew(edit self, site: Site, course: Course) {
  proved require course.is_safe(site)
  claim before Mount.exchange(line) {
    if protocol.parse_request(line) returns parsed {
      parsed is some(heard)
        and heard.command is :slew(found)
        and protocol.is_same_course(found, course)
        and found.is_safe(site)
    }
  }

  @send(:slew(course))
}

fn Link.send(edit self, take command: Command) {
  claim last ask(request) returned report and request.number == @sent and report == @latest
  claim @sent > old @sent

  @sent += 1
  @latest = ask(Request { number: @sent, command })
}

// Repeats the request until it's answered. There's nothing better to do meanwhile, since only the
// mount can end a slew, and by itself it never leaves the course that it was last given.
fn ask(request: Request) -> Telemetry {
  claim before Mount.exchange(line) {
    protocol.parse_request(line) is some(heard) and protocol.is_same_request(heard, request)
  }

  // The telemetry is the mount's own answer to this request, and not to an earlier one.
  claim last Mount.exchange returned :ok(answer)
    and protocol.parse_reply(answer) == Reply { number: request.number, telemetry: result }

  // A break is timed by the mount's own reports.
  claim before Desk.note_time(now) {
    last Mount.exchange returned :ok(answer) and protocol.parse_reply(answer)?.telemetry.time == now
  }

  line = request.line()
  var tries = 0
  loop {
    if Mount.exchange(line) is :ok(answer)
        and protocol.parse_reply(answer) is some(reply)
        and reply.number == request.number {
      Logbook.note_telemetry(reply.telemetry)
      if tries >= tries_before_warning { Logbook.record(:mount_answering) }
      if Desk.note_time(reply.telemetry.time) { Logbook.record(:break_over(Desk.is_paused())) }
      return reply.telemetry
    }

    tries += 1
    if tries == tries_before_warning { Logbook.record(:mount_silent) }
    if tasks.sleep(retry_pause) is not :woke { panic("the pilot is shielded from cancels") }
  }
}
