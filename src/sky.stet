// Places on the sky, and how the sky turns. Angles are whole arcseconds.

pub const degree = 3600
pub const quarter_turn = 90 * degree
pub const half_turn = 180 * degree
pub const turn = 360 * degree

pub type RightAscension = Int where 0 <= it < turn
pub type Declination = Int where -quarter_turn <= it <= quarter_turn
pub type SignedAngle = Int where -half_turn <= it < half_turn

pub data Coordinates { right_ascension: RightAscension, declination: Declination }

// The side of the pier that the telescope is on. From the east side it looks west.
pub type Side = east | west

// The sign rule.
pub fn side_for(hour_angle: SignedAngle) -> Side {
  if hour_angle < 0 { :west } else { :east }
}

// Returns the same direction as `angle`, within half a turn of zero.
pub fn signed(angle: Int) -> SignedAngle {
  claim (result - angle) % turn == 0

  within_turn = angle.floor_mod(turn)
  if within_turn < half_turn { within_turn } else { within_turn - turn }
}

// The sky turns by `sidereal_angle` in each `sidereal_ms`, which is about 15.04" a second.
const sidereal_angle = 15_041_068_640
const sidereal_ms = 1_000_000_000_000

const j2000_ms = 946_728_000_000
const sidereal_time_at_j2000 = 1_009_658

// Greenwich mean sidereal time. Whole turns are kept, so the difference between two of these is
// how far the sky turned.
pub fn sidereal_time(time: Moment) -> Int {
  turned = (time.ms() - j2000_ms).mul_div(sidereal_angle, sidereal_ms, :floor)
  sidereal_time_at_j2000 + (turned else panic("the sky turns less than 1\" a millisecond"))
}

pub proof fn never_turns_back(earlier: Moment, later: Moment) {
  require earlier <= later
  claim sidereal_time(earlier) <= sidereal_time(later)
}

// How long to wait for the sky to have turned by `angle`.
pub fn time_to_turn(angle: Int) -> Duration {
  ms = angle.mul_div(sidereal_ms, sidereal_angle, :up) else panic("the angle is a few turns")
  Duration.from_ms(ms)
}

// The first time at which the sky has turned by `angle` since `start`. That can be up to 1" of
// turning sooner than `time_to_turn` gives, since `start` falls partway through an arcsecond.
pub fn when_turned(start: Moment, angle: Int) -> Moment {
  claim every time: Moment {
    (time >= result) == (sidereal_time(time) - sidereal_time(start) >= angle)
  }

  turned = sidereal_time(start) + angle - sidereal_time_at_j2000
  ms = turned.mul_div(sidereal_ms, sidereal_angle, :ceiling) else panic("the angle is a few turns")
  Moment.from_ms(j2000_ms + ms)
}

// How far west of the meridian this place is, as seen from `longitude`, which is positive east.
pub fn Coordinates.hour_angle(self, longitude: SignedAngle, time: Moment) -> SignedAngle {
  signed(sidereal_time(time) + longitude - @right_ascension)
}

// Reads hours, as in "5:34" or "05:34:31.9".
pub fn parse_right_ascension(text: Str) -> RightAscension? {
  seconds = try parse_sexagesimal(text)
  if seconds >= 24.0 * 3600.0 { return none }

  // The last fraction of a second before 24h rounds to 0h.
  (try (seconds * 15.0).round().to_int()).floor_mod(turn)
}

// Reads degrees, as in "+22:00:52" or "-0:30".
pub fn parse_declination(text: Str) -> Declination? {
  (sign, digits) = if text.strip_prefix("-") is some(rest) {
    (-1, rest)
  } else {
    (1, text.trim_prefix("+"))
  }

  Declination.of(sign * (try (try parse_sexagesimal(digits)).round().to_int()))
}

// Returns the number of seconds in "U:MM", "U:MM:SS" or "U:MM:SS.F".
fn parse_sexagesimal(text: Str) -> F64? {
  (whole, decimals) = text.cut('.')
  (units, minutes, seconds) = match whole.split(':').list() {
    [u, m] if decimals is none => (u, m, "0")
    [u, m, s] => (u, m, s)
    else => return none
  }

  digits = decimals else "0"
  if digits.is_empty() or not digits.bytes.all(byte => byte.is_digit()) { return none }
  total = (try parse_below(units, 100)) * 3600
    + (try parse_below(minutes, 60)) * 60
    + (try parse_below(seconds, 60))
  "{total}.{digits}".to_float()
}

fn parse_below(digits: Str, limit: Int) -> Int? {
  number = try digits.parse_digits(10)
  if number < limit { Int(number) } else { none }
}
