// The mount's line protocol. A request is one of these, where a position is WRAP,SWING in
// arcseconds and a time is milliseconds since 1970:
//
//     NUMBER STATUS
//     NUMBER STOP
//     NUMBER SLEW POSITION... [TRACK TIME LAST_WRAP]
//
// Each is answered with the telemetry that follows it, or with ERROR if it can't be read:
//
//     NUMBER TIME POSITION MOTION
//
// The mount only acts on a number that's higher than any before it, so a request is safe to repeat
// and one that's overtaken does nothing. It ignores a SLEW unless it's still, at the first
// position.
import ./axes { Axes, Path, Swing, Wrap }
import ./course { Course, Track }

pub port Mount {
  exchange(line: Str) within 1s -> Text
}

pub type Command = status | stop | slew(Course)
pub data Request { number: Int, command: Command }

// `waiting` is at the start of a track, before the target has got there. A mount that got there
// late is `slewing` until it has caught up.
pub type Motion = still | slewing | waiting | tracking

pub data Telemetry { time: Moment, position: Axes, motion: Motion }
pub data Reply { number: Int, telemetry: Telemetry }

pub const error_reply = "ERROR"

pub fn Request.line(self) -> Text {
  match @command {
    :status => "{@number} STATUS"
    :stop => "{@number} STOP"
    :slew(course) => "{@number} SLEW {course_words(course).join(" ")}"
  }
}

fn course_words(course: Course) -> List<Text> {
  var words: List<Text> = [position_word(course.approach.start())]
  for leg in course.approach.legs {
    if leg.length() > 0 { words.push(position_word(leg.to)) }
  }

  if course.track is some(track) { words.push("TRACK {track.starts.ms()} {track.last_wrap}") }
  words
}

pub fn parse_request(line: Str) -> Request? {
  words = line.words().list()
  number = try (try words.first()).to_int()
  command: Command = match words[1..] {
    ["STATUS"] => :status
    ["STOP"] => :stop
    ["SLEW", ..] => :slew(try parse_course(words[2..]))
    else => return none
  }

  Request { number, command }
}

fn parse_course(words: [Str]) -> Course? {
  track_at = words.find("TRACK") else words.size
  track: Track? = match words[track_at..] {
    [] => none
    [_, starts, last] => Track {
      starts: try parse_time(starts),
      last_wrap: try Wrap.of(try last.to_int()),
    }
    else => return none
  }

  var positions = List<Axes>()
  for word in words[..track_at] { positions.push(try parse_position(word)) }
  start = try positions.first()
  Course { approach: Path.through(start, positions[1..]), track }
}

pub fn Reply.line(self) -> Text {
  Telemetry { time, position, motion } = @telemetry
  "{@number} {time.ms()} {position_word(position)} {motion.name.upper_ascii()}"
}

pub fn parse_reply(line: Str) -> Reply? {
  [number, time, position, motion] = line.words().list() else return none
  Reply {
    number: try number.to_int(),
    telemetry: Telemetry {
      time: try parse_time(time),
      position: try parse_position(position),
      motion: try Motion.from_name(motion.lower_ascii()),
    },
  }
}

fn position_word(position: Axes) -> Text { "{position.wrap},{position.swing}" }

fn parse_position(word: Str) -> Axes? {
  (wrap, swing) = word.cut(',')
  Axes { wrap: try Wrap.of(try wrap.to_int()), swing: try Swing.of(try (try swing).to_int()) }
}

fn parse_time(word: Str) -> Moment? { Moment.checked_from_ms(try word.to_int()) }
