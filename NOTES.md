# Notes

## Rules that must always hold
These hold in every night, also while targets wait and during a break.

1. The cables never wind past their limit.
2. The telescope never points below the horizon mask, whether it's slewing, tracking or parking.
3. After a flip, or any other slew, the telescope is on the side of the pier that the target's hour angle calls for.
4. Every slew ends exactly once, tracking its target or parked.
5. When I cancel, the mount parks, wherever it has got to, and stays there until I say so.
6. During a break, and once the night's end has come, the mount goes nowhere but to park.
7. Every target that I added is in the report exactly once, and is only called done if it has had all its time. Its time is only what the mount has tracked it for, however late the program learns what happened, so a break neither adds to that nor takes from what it's owed.
8. The mount turns the long way round only when the cables or the mask call for it, even where that would be quicker. They do if the cables forbid the shorter way or would end its track before the target's time is up, or if no clear path is found that way. Parking winds the cables back to where they began, however far that is, since the next night starts from the same site file.

## Other rules

### The mount and the sky
- A negative hour angle puts the telescope on the west side of the pier, and zero or more puts it on the east, in both hemispheres. So a target that never sets also needs a flip where it passes under the pole.
- Each axis slews at 4° a second. The telescope can't hit the pier, so it may turn with its counterweight up.
- Coordinates are taken as being of the date. There's no precession, nutation or refraction, and the Sun isn't avoided.
- The mask is checked with a margin of 0.1°, which covers the positions between samples. So a target up to 0.2° from the mask may be refused.

### Routes
- A slew takes the shortest clear route of a few: direct, by the pole, or over the zenith. If none is clear, it takes a detour that turns one axis at a time. If there's no detour either, but there's a route from park, the mount parks first.
- A detour keeps to a grid with a line every 2°, and lines through its start, its goal and the wrap limits. The grid reaches a turn beyond the start and the goal. A finer search would take seconds, so a target may be refused if the only way to it is a gap in the mask that's a few degrees wide.
- To park, the mount takes one of the few routes. If none is clear, it goes back the way it came if that takes at most 90 s, and otherwise by a detour. It only goes back a longer way if there's no detour.
- A slew aims at where its target will be when the mount arrives, but no more than about 5 minutes ahead. After a longer one, the mount catches up.
- There's no tracking past the meridian. A target is met just after it has crossed if it would cross within 10 s of the mount's arrival, or if it crosses within 5 minutes and the cables or the want of a path keep the mount from it until then.
- A target that would reach the mask or the wrap limit within 10 s of the mount's arrival is refused. If a track reaches the wrap limit later, a fresh slew unwinds the cables, or else the target is refused.

### Faults and late reports
- A mount that stalls, leaves its path or loses its target is treated as a cancel. So is one that's still slewing at its deadline, which is 5 s more than twice the time that it would take to slew the whole course, track included, or else the start of the track if that's later.
- If the mount is jammed, silent, or has strayed to where no clear path to park is found, the program keeps trying, even past the night's end, and the slew stays open. It says so in the timed log, which `--quiet` leaves out.
- A mount that arrives after its track is over parks, and the target is tried again. A trip to park for a better start also counts as one of the three tries, after which the queue goes on.
- A track counts from the first report that shows the mount on it, and after a fault, up to the last. If the program only learns late that a track has ended, it goes on as it would have at the track's end.

### Stopping and leaving
- The mount parks whenever it has nothing to take. With `--until`, it turns back on the way for a target that it can take, unless it's parking to end a slew, to get a fresh start, or for a cancel, a fault or the end. Nothing else interrupts parking, so after a short break that stopped a slew, the mount goes on once it has parked.
- If both a cancel and a `quit` or a signal stop a target, the first decides between `canceled` and `unfinished`. A break doesn't bring back a target that one of those, a fault or the night's end has already stopped. A cancel after a break, or while the mount waits or parks to wait, only pauses the queue.
- `finish` and the end of input wait for a waiting target, but not for a paused queue, even one that's paused afterward. The program then leaves once the mount has parked. Without `--until`, it says how many targets were left.
- After a signal, the program has 15 minutes to park the mount and get its last output read. A second SIGINT ends the program at once.

### Input
- Unless both input and output are a terminal, Esc only acts once Enter is pressed, and then the whole line is a cancel. Alt with a letter, or Alt-Backspace, counts as Esc, since a terminal sends it that way.
- A piped line ends only at a line feed, so two that run together are read as one.
- A bad TIME for a `break` is complained of ahead of a missing `--until`. A TIME of several words is a bad one.

### With `--until`
- The end goes by the mount's clock, and is acted on at the mount's first report from then on. The program leaves even if the queue is paused or input is open. A line that's read after the report gets no answer, and adds nothing.
- A free mount looks at the queue whenever a target is added, and every 10 s. A target that it has to park first to reach counts as in reach. The one that it takes keeps the mount until it's done or cut short.
- The log says why a target is waiting once for each wait, even if the reason changes. It's refused for good as soon as the mask is found to hide it until the end. That's judged every 20 s of the night, from 15 s ahead.
- A target whose turn never came is `unfinished`, even if it never rose. No target is looked at during a break, so that includes one that sets in a break that lasts until the end.
- `list` and the answer to `break` round their times up to a second. The report rounds down to minutes.
- A break's time is counted from the mount's first report after the command. The log only says `the break is over` when that time is up, and not at a `resume`.
- A target that a break stops is back in the queue before the next line is read, with its time counted up to the mount's last report. If its time has just run out, it's `done`.
