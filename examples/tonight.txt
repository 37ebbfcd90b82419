# The evening of 2027-01-07, from 20:00 UTC
add Pleiades 03:47:24 +24:07:00 1h
add Canopus 06:23:57 -52:41:44 10m
add Andromeda Galaxy 00:42:44 +41:16:09 30m
