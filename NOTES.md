# Notes

## Open questions
- **What is the sign rule?** The spec names it but doesn't give it. Here, a negative hour angle puts the telescope on the west side of the pier, and zero or more puts it on the east, in both hemispheres. So a target that never sets also needs a flip where it passes under the pole.
- **Where is park?** Here it's counterweight down, pointing at the celestial pole. Every flip passes through the pole too, so a site whose mask hides the pole is refused. That rules out most sites near the equator, and any with a tall house on that side. They'd need a park position in the site's file, and could never flip.
- **Can the telescope hit the pier?** The spec names only the horizon and the cables as limits, so the simulated mount can't. It turns the long way round, counterweight up, if the cables call for that. A real mount would need a third limit.
- **What if the mount can't park?** The spec allows no third ending. If the mount is jammed, silent, or has strayed to where no clear path to park is found, the program says so and keeps trying, and the slew stays open.
- **Must every target that can be reached be reached?** The spec only says what to refuse. The search for a path is quick, but misses targets in a notch of the mask that's a degree or two wide. With random heights for each degree and cables of half a turn each way, it missed 21 of 300 targets, and with a ragged tree line at most 1. A search of every 0.1° patch finds them, but takes seconds, with the mount stopped.
- **Should the mount wait for a target?** One that's hidden is dropped, even if it's only passing behind a mast. So is one that the cables stop more than 5 minutes short of the meridian, though a flip would reach it later. Waiting would hold up the rest of the queue.
- **Should Esc act at once when the output is piped, as to `tee`?** It needs Enter there. Otherwise the program would have to draw its prompt on the terminal and write its log to the pipe.

## Rules that must always hold
1. The cables never wind past their limit.
2. The telescope never points below the horizon mask, whether it's slewing, tracking or parking.
3. After a flip, or any other slew, the telescope is on the side of the pier that the target's hour angle calls for.
4. Every slew ends exactly once, tracking its target or parked.
5. When I cancel, the mount parks, wherever it has got to, and stays there until I say so.

## Other rules
- Coordinates are taken as being of the date. There's no precession, nutation or refraction, and the Sun isn't avoided.
- Only the polar axis winds the cables. Each axis slews at 4° a second, and every session starts at park.
- The mask is checked with a margin of 0.1°, which covers the positions between samples. So a target up to 0.2° from the mask may be refused.
- A slew takes the shortest clear route of a few: direct, by the pole, or over the zenith. If none is clear, it takes a detour that turns one axis at a time, on a grid with a line every 2° and lines through its start, its goal and the wrap limits. The grid reaches a turn beyond the start and the goal. If there's no detour either, but there's a route from park, the mount parks first.
- To park, the mount takes one of those few routes. If none is clear, it goes back the way it came if that takes at most 90 s, and otherwise by a detour. It only goes back a longer way if there's no detour.
- A way that's narrower than that grid can be missed. So a target may be refused though it could be reached, as when it's in or beyond a gap of the mask that's only a few degrees wide.
- A slew aims at where its target will be when the mount arrives, but no more than about 5 minutes ahead. After a longer one, the mount catches up.
- The mount turns the shorter way, unless the cables forbid it or would end the track before the target's time is up. If a track does reach the wrap limit, a fresh slew unwinds the cables, or else the target is refused.
- A flip falls due at the meridian, with no tracking past it. A target that would cross within 10 s of the mount's arrival is met just after it has. One that would reach the mask or the wrap limit that soon is refused.
- If the cables or the want of a path keep the mount from a target that crosses the meridian within 5 minutes, it's met from the other side, just after it has crossed.
- A target's time runs from when it's first tracked, and includes its flips. A flip that has begun is finished, even if the time runs out meanwhile.
- A refused target, or one that has set, is dropped and the queue goes on. The mount parks when the queue is empty.
- A cancel while tracking parks too, and the canceled target isn't queued again. Nothing interrupts parking.
- A mount that stalls, leaves its path or loses its target is treated as a cancel. So is one that's still slewing at its deadline, which is 5 s more than twice the time that it would take to slew the whole course, track included, or else the start of the track if that's later.
- A mount that arrives after its track is over parks, and the target is tried again. After three tries in a row, counting any trip to park for a better start, the target is dropped and the queue goes on.
- If the input ends while the queue is paused, the program leaves and says how many targets were left.
- Unless both input and output are a terminal, Esc only acts once Enter is pressed, and then the whole line is a cancel.
- Alt with a letter counts as Esc, since a terminal sends it that way.
- After a signal, the program has 15 minutes to park the mount and get its last output read. A second SIGINT ends the program at once.
- Times are shown in UTC.
