// The local horizon. Angles here are degrees.

pub type Altitude = F64 where -90.0 <= it <= 90.0, "must be from -90 to 90 degrees"

// The lowest altitude that's allowed, in equal sectors of azimuth from north through east. With
// 360 entries, entry 17 covers the azimuths from 17 degrees up to 18.
pub type Mask = List<Altitude> where it.size > 0, "needs at least one altitude"

// The azimuth is from north through east.
pub data Direction { altitude: F64, azimuth: F64 }

// Whether everything within `radius` of this direction is above the mask.
pub fn Direction.clears(self, mask: Mask, radius: F64) -> Bool {
  // A circle spans more azimuth the higher it is, and all of it once it covers the zenith.
  spread = if @altitude.abs() + radius >= 90.0 {
    180.0
  } else {
    (radius.to_radians().sin() / @altitude.to_radians().cos()).asin().to_degrees()
  }

  for sector in sector_of(mask, @azimuth - spread)..=sector_of(mask, @azimuth + spread) {
    if @altitude - radius < mask[sector.floor_mod(mask.size)] { return false }
  }

  true
}

// The count goes on past north in both directions.
fn sector_of(mask: Mask, azimuth: F64) -> Int {
  (azimuth / 360.0 * F64(mask.size)).floor().to_int() else panic("an azimuth is finite")
}
