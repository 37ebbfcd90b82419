import time

fn at(text: Str) -> Moment { time.parse(text) else panic("the test's time is valid") }

test "sidereal time matches Meeus, Astronomical Algorithms, examples 12.a and 12.b" {
  // 13h 10m 46.37s and 8h 34m 57.09s
  expect (sidereal_time(at("1987-04-10T00:00:00Z")).floor_mod(turn) - 711_695).abs() <= 1
  expect (sidereal_time(at("1987-04-10T19:21:00Z")).floor_mod(turn) - 463_456).abs() <= 1
}

test "the hour angle of Venus from Washington matches Meeus's example 13.b" {
  venus = Coordinates { right_ascension: 1_250_350, declination: -24_192 }
  hour_angle = venus.hour_angle(-277_436, at("1987-04-10T19:21:00Z"))

  // The book has 64.3521 degrees, with 3.5" of nutation that mean sidereal time leaves out.
  expect (hour_angle - 231_671).abs() <= 1
}

test "after time_to_turn, the sky has turned that far" (seconds: u32, angle: RightAscension) {
  start = Moment.from_seconds(seconds)
  turned = sidereal_time(start + time_to_turn(angle)) - sidereal_time(start)
  expect angle <= turned <= angle + 1
}

test side_for {
  -648_000 => :west
  -1       => :west
  0        => :east
  647_999  => :east
}

test parse_right_ascension {
  "0:00"         => 0
  "05:34:32"     => 301_080
  "05:34:31.94"  => 301_079
  "23:59:59.999" => 0
  "24:00"        => none
  "5:60"         => none
  "5:34.5"       => none
  "5:34:31."     => none
  "5:34:31.1e3"  => none
  "-5:34"        => none
  "5"            => none
  ""             => none
}

test parse_declination {
  "+22:00:52" => 79_252
  "22:00:52"  => 79_252
  "-0:30"     => -1800
  "-90:00"    => -324_000
  "90:00:01"  => none
  "-+1:00"    => none
  "1:2:3:4"   => none
}

test "when_turned is the first moment that the sky has turned that far" (
  seconds: u32,
  angle: RightAscension,
) {
  start = Moment.from_seconds(seconds)
  end = when_turned(start, angle)
  expect sidereal_time(end) - sidereal_time(start) == angle
  expect sidereal_time(end - 1us) - sidereal_time(start) == angle - 1
}
