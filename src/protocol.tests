test "a slew reads back as the same course" (
  number: Int,
  start: Axes,
  waypoints: List<Axes>,
  track: (u32, Wrap)?,
) {
  course = Course {
    approach: Path.through(start, waypoints),
    track: track.map(((ms, last_wrap)) => Track { starts: Moment.from_ms(ms), last_wrap }),
  }

  request = Request { number, command: :slew(course) }
  expect parse_request(request.line()) == request
}

test "a reply reads back the same" (number: Int, ms: i32, position: Axes, motion: Motion) {
  reply = Reply { number, telemetry: Telemetry { time: Moment.from_ms(ms), position, motion } }
  expect parse_reply(reply.line()) == reply
}

test "each request is written as it's read" {
  line = each("1 STATUS", "2 STOP", "3 SLEW 0,0 -5,5 -5,9", "4 SLEW 7,-1 TRACK 1800000000000 99")
  expect parse_request(line) is some(request) and request.line() == line
}

test "a malformed line is refused" {
  for line in [
    "", "1", "STOP", "1 STOP 2", "1 SLEW", "1 SLEW 0", "1 SLEW 0,648001", "1 SLEW 0,0 TRACK 5",
  ] {
    expect parse_request(line) is none
  }

  expect parse_reply(each(error_reply, "1 0 0,0", "1 0 0,0 FLYING", "1 x 0,0 STILL")) is none
}
