// The mount's line protocol. A request is one of these, where a position is WRAP,SWING in
// arcseconds and a time is milliseconds since 1970:
//
//     NUMBER STATUS
//     NUMBER STOP
//     NUMBER SLEW POSITION... [TRACK TIME LAST_WRAP]
//
// Each is answered with the telemetry that follows it, or with ERROR if it can't be read:
//
//     NUMBER TIME POSITION MOTION
//
// The mount only acts on a number that's higher than any before it, so a request is safe to repeat
// and one that's overtaken does nothing. It ignores a SLEW unless it's still, at the first
// position.
part proofs/protocol

import ./axes { Axes, Path, Swing, Wrap }
import ./course { Course, Track }

pub port Mount {
  exchange(line: Str) within 1s -> Text
}

pub type Command = status | stop | slew(Course)
pub data Request { number: Int, command: Command }

// `waiting` is at the start of a track, before the target has got there. A mount that got there
// late is `slewing` until it has caught up.
pub table Motion | word: Str {
  still          | "STILL"
  slewing        | "SLEWING"
  waiting        | "WAITING"
  tracking       | "TRACKING"
}

pub data Telemetry { time: Moment, position: Axes, motion: Motion }
pub data Reply { number: Int, telemetry: Telemetry }

pub const error_reply = "ERROR"

// The line leaves out legs of no length, and parts of a millisecond.
pub spec fn is_same_course(heard: Course, sent: Course) -> Bool {
  heard.approach.start() == sent.approach.start()
    and heard.approach.moves() == sent.approach.moves()
    and heard.track?.last_wrap == sent.track?.last_wrap
    and heard.track?.starts.ms() == sent.track?.starts.ms()
}

// So the mount passes the same positions, and tracks through them at the same times.
pub proof fn same_course_moves_alike(heard: Course, sent: Course) {
  about is_same_course(heard, sent)

  require is_same_course(heard, sent)

  claim heard.approach.end() == sent.approach.end() and heard.end() == sent.end()
  claim every point: Axes { heard.has(point) == sent.has(point) }
  claim every time: Moment { heard.tracked_position(time) == sent.tracked_position(time) }
}

pub spec fn is_same_request(heard: Request, sent: Request) -> Bool {
  heard.number == sent.number and match sent.command {
    :status => heard.command is :status
    :stop => heard.command is :stop
    :slew(course) => heard.command is :slew(found) and is_same_course(found, course)
  }
}

// The mount reads every request as it was meant.
pub proof fn request_reads_back(sent: Request) {
  claim parse_request(sent.line()) is some(heard) and is_same_request(heard, sent)
}

// The program reads every reply as it was meant, to the millisecond.
pub proof fn reply_reads_back(sent: Reply) {
  claim parse_reply(sent.line()) is some(heard)
    and heard.number == sent.number
    and heard.telemetry.time.ms() == sent.telemetry.time.ms()
    and heard.telemetry.position == sent.telemetry.position
    and heard.telemetry.motion == sent.telemetry.motion
}

pub fn Request.line(self) -> Text {
  claim result.word_list() == spelled_request(self)

  var words: List<Text> = ["{@number}"]
  match @command {
    :status => words.push("STATUS")
    :stop => words.push("STOP")
    :slew(course) => words += ["SLEW"] + course_words(course)
  }

  proof request_has_words(self)
  words.join(" ")
}

fn course_words(course: Course) -> List<Text> {
  claim result == spelled_course(course)

  moves = course.approach.legs.filter(leg => leg.from != leg.to)
  var words =
    ([course.approach.start()] + moves.map(leg => leg.to)).map(position => position_word(position))
  if course.track is some(track) {
    words += ["TRACK", "{track.starts.ms()}", "{track.last_wrap}"]
  }

  words
}

pub fn parse_request(line: Str) -> Request? {
  claim every sent: Request {
    if line.word_list() == spelled_request(sent) {
      result is some(heard) and is_same_request(heard, sent)
    }
  }

  words = line.words().list()
  number = try (try words.first()).to_int()
  command: Command = match words[1..] {
    ["STATUS"] => :status
    ["STOP"] => :stop
    ["SLEW", ..] => :slew(try parse_course(words[2..]))
    else => return none
  }

  Request { number, command }
}

fn parse_course(words: [Str]) -> Course? {
  claim every sent: Course {
    if words == spelled_course(sent) { result is some(heard) and is_same_course(heard, sent) }
  }

  track_at = words.find("TRACK") else words.size
  track: Track? = match words[track_at..] {
    [] => none
    [_, starts, last] => Track {
      starts: try parse_time(starts),
      last_wrap: try Wrap.of(try last.to_int()),
    }
    else => return none
  }

  positions = try parse_positions(words[..track_at])
  start = try positions.first()
  Course { approach: Path.through(start, positions[1..]), track }
}

fn parse_positions(words: [Str]) -> List<Axes>? {
  claim every sent: List<Axes> {
    if words == sent.map(position => spelled_position(position)) { result == some(sent) }
  }

  var positions = List<Axes>()
  for done, word in words {
    invariant every sent: List<Axes> {
      if words == sent.map(position => spelled_position(position)) { positions == sent[..done] }
    }

    positions.push(try parse_position(word))
  }

  positions
}

pub fn Reply.line(self) -> Text {
  claim result.word_list() == spelled_reply(self)

  Telemetry { time, position, motion } = @telemetry
  words: List<Text> = ["{@number}", "{time.ms()}", position_word(position), motion.word]
  words.join(" ")
}

pub fn parse_reply(line: Str) -> Reply? {
  claim every sent: Reply {
    if line.word_list() == spelled_reply(sent) {
      result is some(heard)
        and heard.number == sent.number
        and heard.telemetry.time.ms() == sent.telemetry.time.ms()
        and heard.telemetry.position == sent.telemetry.position
        and heard.telemetry.motion == sent.telemetry.motion
    }
  }

  [number, time, position, motion] = line.words().list() else return none
  Reply {
    number: try number.to_int(),
    telemetry: Telemetry {
      time: try parse_time(time),
      position: try parse_position(position),
      motion: try Motion.all.first_where(known => known.word == motion),
    },
  }
}

fn position_word(position: Axes) -> Text {
  claim result == spelled_position(position)

  "{position.wrap},{position.swing}"
}

fn parse_position(word: Str) -> Axes? {
  claim every sent: Axes {
    if word == spelled_position(sent) { result == sent }
  }

  (wrap, swing) = word.cut(',')
  Axes { wrap: try Wrap.of(try wrap.to_int()), swing: try Swing.of(try (try swing).to_int()) }
}

fn parse_time(word: Str) -> Moment? { Moment.checked_from_ms(try word.to_int()) }
