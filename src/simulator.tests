// Sends each request at its time in milliseconds, and expects its reply.
fn converse(lines: [(Int, Str, Str)]) {
  var mount = Simulator.new(Axes { wrap: 0, swing: 0 }, Moment.epoch())
  for (ms, request, reply) in lines { expect mount.answer(request, Moment.from_ms(ms)) == reply }
}

test "it slews, waits for the target, tracks, and stops by itself" {
  converse([
    (0, "1 SLEW 0,0 14400,28800 TRACK 5000 14700", "1 0 0,0 SLEWING"),
    (500, "2 STATUS", "2 500 7200,7200 SLEWING"),
    (1500, "3 STATUS", "3 1500 14400,21600 SLEWING"),
    (4000, "4 STATUS", "4 4000 14400,28800 WAITING"),
    (15_000, "5 STATUS", "5 15000 14551,28800 TRACKING"),
    (99_000, "6 STATUS", "6 99000 14700,28800 STILL"),
  ])
}

test "it catches up with a target that has already gone by" {
  converse([
    (3_600_000, "1 SLEW 0,0 TRACK 0 99000", "1 3600000 0,0 SLEWING"),
    (3_601_000, "2 STATUS", "2 3601000 14400,0 SLEWING"),
    (3_610_000, "3 STATUS", "3 3610000 54298,0 TRACKING"),
  ])
}

test "a stop holds, and a slew that arrives after it does nothing" {
  converse([
    (0, "1 SLEW 0,0 0,28800", "1 0 0,0 SLEWING"),
    (1000, "3 STOP", "3 1000 0,14400 STILL"),
    (2000, "2 SLEW 0,14400 0,0", "2 2000 0,14400 STILL"),
  ])
}

test "a slew is ignored if it's a repeat, if the mount is moving, or if it starts elsewhere" {
  converse([
    (0, "1 SLEW 5,5 0,28800", "1 0 0,0 STILL"),
    (0, "2 SLEW 0,0 0,28800 0,0", "2 0 0,0 SLEWING"),
    (1000, "3 SLEW 0,14400 9000,14400", "3 1000 0,14400 SLEWING"),
    (2000, "4 STATUS", "4 2000 0,28800 SLEWING"),
    (9000, "2 SLEW 0,0 0,28800 0,0", "2 9000 0,0 STILL"),
    (9000, "5 DANCE", "ERROR"),
  ])
}
