#!/bin/sh
# Runs the built program, $PROGRAM, in real time. It starts in an empty folder.
set -eu

fail() {
  echo "$1"
  tail -n 20 out
  exit 1
}

expect_line() { grep -qF -- "$1" out || fail "expected '$1'"; }

observe() { "$PROGRAM" site.json --start 2027-01-07T20:00:00Z "$@"; }

# A mask with an entry for each arcminute of azimuth.
awk 'BEGIN {
  printf "{\"latitude\": 51.5, \"longitude\": -0.1, \"wrap_limit_arcsec\": 648000, \"horizon\": [10"
  for (i = 1; i < 21600; i++) printf ", %.2f", 20 + 15 * sin(i / 700)
  print "]}"
}' > site.json

echo 'add Pleiades 03:47:24 +24:07:00 90m' | observe --speed 1000 > out
expect_line 'flip now, pier east'
expect_line 'Pleiades is done'

# Targets all over the sky. Some are refused, and every slew has to end once.
awk 'BEGIN { for (i = 0; i < 300; i++) printf "add T%d %d:%d %d:00 1s\n", i, i * 7 % 24, i % 60, i * 37 % 150 - 60 }' > targets
code=0
observe --speed 3600 < targets > out || code=$?
[ "$code" = 1 ] || fail "expected exit code 1, but got $code"
[ "$(grep -c ' is done$\| refused: \| has reached the horizon' out)" = 300 ] || fail 'a target was lost'
awk '$2 == "slew" && $4 == "to" { if (open) exit 1; open = $3 }
     $2 == "slew" && $4 == "ended:" { if (open != $3) exit 1; open = 0 }
     END { if (open) exit 1 }' out || fail "a slew didn't end exactly once"

# The same targets in the longest night. Each is reported once, in order, as its log has it.
code=0
observe --until 2027-01-08T20:00:00Z --speed 3600 < targets > out || code=$?
[ "$code" = 1 ] || fail "expected exit code 1, but got $code"
sed -n 's/: [a-z]*, 0 min$//p' out > reported
cut -d ' ' -f 2 targets | cmp -s - reported || fail 'expected a line for each target'
[ "$(grep -c ': done, ' out)" = "$(grep -c ' is done$' out)" ] || fail 'the wrong number are done'
[ "$(grep -c ': hidden, ' out)" = "$(grep -c ' refused: ' out)" ] || fail 'the wrong number are hidden'
[ "$(grep -c ': done, ' out)" -ge 200 ] || fail 'expected the targets that rise later to be done'

# The same targets, behind a break that's replaced 100,000 times. Nothing moves until it's over.
code=0
{ echo 'break 23h'; cat targets; yes 'break 23h' | head -n 100000; echo 'break 1h'; } \
  | observe --until 2027-01-08T04:00:00Z --speed 3600 > out || code=$?
[ "$code" = 1 ] || fail "expected exit code 1, but got $code"
[ "$(grep -c ' the break is over$' out)" = 1 ] || fail 'expected the break to end once'
grep -m 1 '^..:..:.. ' out | grep -q ' the break is over$' || fail 'something happened in the break'
[ "$(grep -c ': [a-z]*, 0 min$' out)" = 300 ] || fail 'expected a line for each target'
expect_line ': done, 0 min'

# The night ends though the input never does, and no target is queued but left out of the report.
code=0
yes 'add M31 00:42:44 +41:16:09 5h' \
  | observe --until 2027-01-07T20:30:00Z --speed 3600 --quiet > out || code=$?
[ "$code" = 1 ] || fail "expected exit code 1, but got $code"
[ "$(grep -c '^queued' out)" = "$(grep -c ': unfinished, ' out)" ] || fail 'a target was left out'

# SIGTERM while tracking parks the mount first.
echo 'add M31 00:42:44 +41:16:09 5h' > targets
: > out
"$PROGRAM" site.json --start 2027-01-07T20:00:00Z --speed 30 < targets > out &
pid=$!
for _ in $(seq 300); do
  if grep -q 'tracking M31' out; then break; fi
  sleep 0.1
done
kill -TERM "$pid"
code=0
wait "$pid" || code=$?
[ "$code" = 143 ] || fail "expected exit code 143, but got $code"
expect_line 'M31 canceled'
tail -n 1 out | grep -q ' parked$' || fail 'expected the mount to be parked'

# At the highest speed, the search for a path round a tall mask makes a flip take many minutes.
echo '{"latitude":30,"longitude":0,"wrap_limit_arcsec":1296000,"horizon":[10,45,60,10,10,10,10,10,75,90,10,10]}' > site.json
echo 'add A 03:17 -39:00 20m' | observe --until 2027-01-07T23:00:00Z --speed 3600 > out
expect_line 'A: done, 20 min'

# The log's times are rounded down, which can take a second from each of the two tracks.
awk '{ split($1, clock, ":"); now = clock[1] * 3600 + clock[2] * 60 + clock[3] }
     / ended: tracking A$/ { since = now }
     / A has reached | A is done$/ { tracked += now - since }
     END { if (tracked < 20 * 60 - 2) exit 1 }' out || fail "A wasn't tracked for 20 minutes"
