test "a target's name may have spaces" {
  coordinates = Coordinates { right_ascension: 301_080, declination: 79_252 }
  expect parse("add Crab  Nebula 05:34:32 +22:00:52 1h30m")
    == :add(Target { name: "Crab Nebula", coordinates, duration: 90m })
  expect parse("drop Crab Nebula") == :drop("Crab Nebula")
}

test "blank lines and comments are skipped" { expect parse(each("", " \t", " # tonight")) is none }

test "each mistake" {
  expect parse(each("slew", "drop", "cancel it")) fails :unknown_command
  expect parse("add \u{1b}[2J 1:00 1:00 1m") fails :unprintable
  expect parse([0xff]) fails :unprintable
  expect parse("add 1:00 1:00 1m") fails :incomplete_target
  expect parse("add a 24:00 1:00 1m") fails :bad_right_ascension
  expect parse("add a 1:00 91:00 1m") fails :bad_declination
  expect parse("add a 1:00 1:00 {each("0s", "-1m", "soon")}") fails :bad_duration
  expect parse("break {each("", "0s", "-1m", "soon", "1h 30m")}") fails :bad_duration
}

test "a break's time is written as for add" { expect parse("break 1h30m") == :take_break(90m) }

test "a line in which Esc was pressed cancels, whatever else was typed" (
  before: Text,
  after: Text,
) {
  rest = each("", "\u{1b}", "cancel", " {after}")
  expect parse("{before}\u{1b}{rest}") == :cancel
}

test "an arrow key doesn't cancel" {
  expect parse(each("\u{1b}[A", "list\u{1b}OD")) fails :unprintable
}
