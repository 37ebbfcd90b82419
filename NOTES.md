# Notes

## Open questions
- **What is the sign rule?** The spec names it but doesn't give it. Here, a negative hour angle puts the telescope on the west side of the pier, and zero or more puts it on the east, in both hemispheres. So a target that never sets also needs a flip where it passes under the pole.
- **Where is park?** Here it's counterweight down, pointing at the celestial pole. Every flip passes through the pole too, so a site whose mask hides the pole is refused.
- **Can the telescope hit the pier?** The spec names only the horizon and the cables as limits, so the simulated mount can't. It turns the long way round, counterweight up, if the cables call for that. A real mount would need a third limit.
- **What if the mount can't park?** The spec allows no third ending. If the mount is jammed, silent, or somewhere with no clear path to park, the program says so and keeps trying, and the slew stays open.

## Rules that must always hold
1. The cables never wind past their limit.
2. The telescope never points below the horizon mask, whether it's slewing, tracking or parking.
3. After a flip, or any other slew, the telescope is on the side of the pier that the target's hour angle calls for.
4. Every slew ends exactly once, tracking its target or parked.
5. When I cancel, the mount parks, wherever it has got to, and stays there until I say so.
