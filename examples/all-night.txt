# The night of 2027-01-07. At 18:00 UTC, only M81 is in view.
add M42 05:35:17 -05:23:28 1h
add M81 09:55:33 +69:03:55 1h
add M51 13:29:53 +47:11:43 1h
add M13 16:41:41 +36:27:35 1h
