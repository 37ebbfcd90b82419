# Notes

## Rules that must always hold
1. The cables never wind past their limit.
2. The telescope never points below the horizon mask, whether it's slewing, tracking or parking.
3. After a flip, or any other slew, the telescope is on the side of the pier that the target's hour angle calls for.
4. Every slew ends exactly once, tracking its target or parked.
5. When I cancel, the mount parks, wherever it has got to, and stays there until I say so.
6. Once the night's end has come, the mount goes nowhere but to park.
7. Every target that I added is in the report exactly once, and is only called done if it has had all its time.
8. Waiting never gets round the cables, the mask, the pier side or my cancel.
9. During a break, the mount goes nowhere but to park.
10. A break takes nothing from the time that a target is owed, and doesn't count as time that it has had.
11. A target is never credited with more time than the mount has tracked it, however late the program learns what happened.
12. The mount turns the long way round only when the cables or the mask call for it. Parking winds the cables back to where they began, however far that is, since the next night starts from the same site file.

## Other rules
- The sign rule: a negative hour angle puts the telescope on the west side of the pier, and zero or more puts it on the east, in both hemispheres. So a target that never sets also needs a flip where it passes under the pole.
- Park is counterweight down, pointing at the celestial pole. Every flip passes through the pole too, so a site whose mask hides the pole is refused.
- The telescope can't hit the pier. It turns the long way round, counterweight up, if rule 12 allows that.
- If the mount is jammed, silent, or has strayed to where no clear path to park is found, the program says so and keeps trying, even past the night's end, and the slew stays open.
- Coordinates are taken as being of the date. There's no precession, nutation or refraction, and the Sun isn't avoided.
- Only the polar axis winds the cables. Each axis slews at 4° a second, and every session starts at park.
- The mask is checked with a margin of 0.1°, which covers the positions between samples. So a target up to 0.2° from the mask may be refused.
- A slew takes the shortest clear route of a few: direct, by the pole, or over the zenith. If none is clear, it takes a detour that turns one axis at a time, on a grid with a line every 2° and lines through its start, its goal and the wrap limits. The grid reaches a turn beyond the start and the goal. If there's no detour either, but there's a route from park, the mount parks first.
- To park, the mount takes one of those few routes. If none is clear, it goes back the way it came if that takes at most 90 s, and otherwise by a detour. It only goes back a longer way if there's no detour.
- A way that's narrower than that grid can be missed, since a finer search would take seconds. So a target may be refused though it could be reached, as when it's in or beyond a gap of the mask that's only a few degrees wide.
- A slew aims at where its target will be when the mount arrives, but no more than about 5 minutes ahead. After a longer one, the mount catches up.
- The mount turns the shorter way even where the longer is quicker, unless the cables forbid it, they would end the track before the target's time is up, or no clear path is found that way. If a track does reach the wrap limit, a fresh slew unwinds the cables, or else the target is refused.
- A flip falls due at the meridian, with no tracking past it. A target that would cross within 10 s of the mount's arrival is met just after it has. One that would reach the mask or the wrap limit that soon is refused.
- If the cables or the want of a path keep the mount from a target that crosses the meridian within 5 minutes, it's met from the other side, just after it has crossed.
- Only tracking counts toward a target's time. A flip, a slew to unwind, and any wait around them count for nothing.
- Each track counts from the first report that shows the mount on it, so one that's over before that counts for nothing. After a fault, it counts up to the last report that showed it tracking.
- If a track ends before the target's time is up, and the program only learns of it afterward, the target isn't done. The program goes on as it would have at the track's end.
- Without `--until`, a refused target, or one that has set, is dropped and the queue goes on. The mount parks when the queue is empty.
- A cancel while tracking parks too, and the canceled target isn't queued again. Nothing interrupts parking, except as below for a mount that had nothing to take, or whose break is over.
- A mount that stalls, leaves its path or loses its target is treated as a cancel. So is one that's still slewing at its deadline, which is 5 s more than twice the time that it would take to slew the whole course, track included, or else the start of the track if that's later.
- A mount that arrives after its track is over parks, and the target is tried again. After three tries in a row, counting any trip to park for a better start, the target is dropped and the queue goes on.
- If the input ends while the queue is paused, the program leaves. After `finish` or the end of input, a cancel makes it leave once the mount has parked. Without `--until`, it says how many targets were left.
- Unless both input and output are a terminal, Esc only acts once Enter is pressed, and then the whole line is a cancel.
- Alt with a letter, or Alt-Backspace, counts as Esc, since a terminal sends it that way.
- A piped line ends only at a line feed, so two that run together are read as one.
- After a signal, the program has 15 minutes to park the mount and get its last output read. A second SIGINT ends the program at once.
- Times are shown in UTC.
- `--quiet` leaves out the warnings about the mount too, since they're in the timed log.

### With `--until`
- The end goes by the mount's clock, and is acted on at the mount's first report from then on. The mount parks, and the program leaves, even if the queue is paused or input is open.
- A free mount takes the first queued target that it wouldn't refuse now, counting one that it has to park first to reach. That target keeps the mount until it's done or cut short.
- A target that would be refused keeps its place, and the log says why, once for each wait, even if the reason changes. It's refused for good as soon as the mask is found to hide it until the end. That's judged every 20 s of the night, from 15 s ahead, so a shorter glimpse may not count.
- A target whose turn never came is `unfinished`, even if it never rose.
- With nothing to take, the mount parks. It looks again whenever a target is added, and every 10 s. It does so on the way to park too, and turns back for a target, unless it's parking for a cancel, a fault or the end.
- A target that's cut short by the mask, the cables or a refused flip returns to its old place.
- `list` rounds each target's time left up to a second. `drop` removes a waiting target, and `finish` and the end of input wait for one. A cancel while the mount waits, or parks to wait, only pauses the queue.
- The report is in the order that the targets were added. Its times are rounded down to minutes, and leave out anything after the end.
- If both a cancel and a `quit` or a signal stop a target, the first decides between `canceled` and `unfinished`.
- The report is the last output. A line that's read after it gets no answer, and adds nothing.

### Breaks
- A break lifts no cancel or fault. A queue that one has paused, before a break or during it, stays paused until `resume`. As in any pause, `finish` and the end of input leave without waiting.
- A slew that a break stops parks first. So if the break is over sooner than that, the mount goes on once it has parked, which can be more than 15 s later.
- A break's time is counted from the mount's first report after the command, so it's never short. Its answer rounds the time up to a second, as `list` does.
- A bad TIME is complained of ahead of a missing `--until`. A TIME of several words is a bad one.
- The target is back in the queue before the next line is read, with its time counted up to the mount's last report. If its time has just run out, it's `done`.
- A target that a cancel, a fault, a `quit` or the night's end has already stopped isn't brought back by a break. A cancel after the break only pauses the queue.
- No target is looked at during a break, so one that sets in a break that lasts until the end is `unfinished`.
- If a break is over before the mount has parked, the mount turns back for a target, unless it's parking to end a slew, to get a fresh start, or for a cancel or a fault.
- `resume` ends both a break and a pause. The log only says `the break is over` when a break's time is up.
- While the queue is paused, the answer to `break` and the log's `the break is over` end with `; the queue is paused until you resume`.
