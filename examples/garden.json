{
  "latitude": 51.5,
  "longitude": -0.1,
  "wrap_limit_arcsec": 720000,
  "wrap_at_park_arcsec": 540000,
  "horizon": [
    15, 15, 12, 10, 10, 10, 10, 10, 10,
    10, 10, 10, 30, 30, 30, 12, 10, 8,
    8, 8, 8, 10, 10, 10, 10, 10, 10,
    10, 12, 20, 45, 55, 45, 20, 15, 15
  ]
}
