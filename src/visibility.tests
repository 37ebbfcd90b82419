import ./horizon
import ./samples { DeclinationDegrees, HourAngleDegrees, Place, start_time, target_at }

// Whether the target is this many degrees clear of the mask. Its hour angle is as of the start.
fn model_sees(site: Site, hour_angle: Int, declination: Int, time: Moment, margin: F64) -> Bool {
  turned = (time - start_time).float_seconds() * 360.98564736629 / 86_400.0
  (altitude, azimuth) =
    samples.altitude_and_azimuth(site, F64(hour_angle) + turned, F64(declination))
  (horizon.Direction { altitude, azimuth }).clears(site.horizon, margin)
}

test "the model agrees on when a target is next in view" (
  place: Place,
  hour_angle: HourAngleDegrees,
  declination: DeclinationDegrees,
) {
  site = place.site()
  target = target_at(site, start_time, F64(hour_angle), F64(declination))
  found = next_in_view(site, target, start_time, start_time + 6h, none)
  if found is some(time) { expect model_sees(site, hour_angle, declination, time, 0.0) }
  for minute in 1..=360 {
    time = start_time + 1m * minute
    if model_sees(site, hour_angle, declination, time, 0.3) {
      expect found is some(first) and first <= time
      return
    }
  }
}
