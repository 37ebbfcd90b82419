// A wall 40 degrees high from north to east.
fn clears_wall(altitude: F64, azimuth: F64) -> Bool {
  Direction { altitude, azimuth }.clears([40.0, 10.0, 10.0, 10.0], 1.0)
}

test clears_wall {
  41.5, 45.0  => true
  40.5, 45.0  => false
  11.5, 180.0 => true
  10.5, 180.0 => false
  20.0, 91.5  => true
  20.0, 90.5  => false
  20.0, 358.5 => true
  20.0, 359.5 => false
}

test "near the zenith, a small circle reaches every azimuth" {
  spike: Mask = [89.0, 0.0, 0.0, 0.0]
  expect not Direction { altitude: 89.5, azimuth: 225.0 }.clears(spike, 1.0)
  expect Direction { altitude: 88.0, azimuth: 225.0 }.clears(spike, 1.0)
}

test "a circle that only just misses the zenith can be checked" {
  for radius in [0.1, 1.0, 5.0] {
    for nudge in 0..100 {
      altitude = F64.from_bits((90.0 - radius).bits() - u64(nudge))
      expect Direction { altitude, azimuth: 0.0 }.clears([0.0], radius)
    }
  }
}
