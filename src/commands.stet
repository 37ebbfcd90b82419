// The lines that the observer types.
import time
import ./job { Target }
import ./sky { Coordinates }

pub type Command =
  | add(Target)
  | drop(Text)
  | list
  | status
  | cancel
  | take_break(Duration)
  | resume
  | finish
  | quit
  | help

pub const help = """
  add NAME RA DEC TIME  queue a target, as in: add M31 00:42:44 +41:16:09 30m
  drop NAME             take a target out of the queue
  list                  show the queue
  status                show what the mount is doing
  cancel                park now, and pause the queue (Esc)
  break TIME            park now, and go on after TIME (needs --until)
  resume                go on with the queue
  finish                park and leave when the queue is done (Ctrl-D)
  quit                  park now, and leave (Ctrl-C)
  """

pub table Mistake     | message: Str {
  unknown_command     | "that isn't a command; try help"
  unprintable         | "a command has to be printable UTF-8"
  incomplete_target   | "expected add NAME RA DEC TIME"
  bad_right_ascension | "RA has to be HH:MM or HH:MM:SS, below 24:00"
  bad_declination     | "DEC has to be DD:MM or DD:MM:SS, from -90:00 to +90:00"
  bad_duration        | "TIME has to be a length of time, such as 90s, 30m or 1h30m"
  endless_night       | "a break needs --until"
}

// Returns none for a blank line, or for a comment, which begins with #.
pub fn parse(line: [u8]) -> Command? {
  if has_escape_key(line) { return :cancel }
  if line.trim().starts_with("#") { return none }
  words = (line.utf8() else fail Mistake.unprintable).words().list()
  if words.any(word => word.char_list().any(char => char.is_unsafe_to_print())) {
    fail Mistake.unprintable
  }

  match words {
    [] => none
    ["add", ..] => :add(parse_target(words[1..]))
    ["drop", _, ..] => :drop(words[1..].join(" "))
    ["list"] => :list
    ["status"] => :status
    ["cancel"] => :cancel
    ["break", length] => :take_break(parse_length(length))
    ["break", ..] => fail Mistake.bad_duration
    ["resume"] => :resume
    ["finish"] => :finish
    ["quit"] => :quit
    ["help"] => :help
    else => fail Mistake.unknown_command
  }
}

// Where input comes by lines, the cancel key arrives as part of one. Other keys, such as the
// arrows, send Esc and then [ or O.
fn has_escape_key(line: [u8]) -> Bool {
  any at in 0..line.size { line[at] == 0x1b and line.get(at + 1) is not some('[' | 'O') }
}

// The name may have several words.
fn parse_target(words: [Str]) -> Target {
  if words.size < 4 { fail Mistake.incomplete_target }
  name_size = words.size - 3
  coordinates = Coordinates {
    right_ascension: sky.parse_right_ascension(words[name_size])
      else fail Mistake.bad_right_ascension,
    declination: sky.parse_declination(words[name_size + 1]) else fail Mistake.bad_declination,
  }

  duration = parse_length(words[name_size + 2])
  Target { name: words[..name_size].join(" "), coordinates, duration }
}

fn parse_length(word: Str) -> Duration {
  length = time.parse_duration(word) else fail Mistake.bad_duration
  if length <= 0s { fail Mistake.bad_duration }
  length
}
