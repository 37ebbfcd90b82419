# Reviews

## 2027-01-07, at 5aabfc1

### What I tried
All on the built program:
- 150 random nights at random sites, with about 1,400 targets stopped for a break, 300 flips, and cancels, resumes and drops. Each was checked against the mask, the wrap limit, the slews' endings, the breaks and the report's times. Nothing was wrong.
- Tiny, huge and malformed times, repeated names, a byte order mark and CR LF, sites at the pole and the equator, a wrap limit of 0, and site files that were misspelled or cut short.
- A terminal, also of one cell, with Esc, Ctrl-C, Ctrl-D, SIGHUP and SIGTERM in a break. A flip and a break while nobody read the output. Queues of 20,000 targets, and of 110 with no path.
- Suspending the program while it tracks or flips, which found the bugs below.

### Bugs
In all three, the program is suspended while the mount's clock runs on, and a target is then called done though it hasn't had its time. Ctrl-Z and `fg` do that when input comes from a file or output goes to a pipe, as do `kill -STOP` and `kill -CONT`. The mount itself stayed within its limits.

Each run has `--start 2027-01-07T20:00:00Z --speed 600`, and this site:

    {"latitude":51.5,"longitude":0,"wrap_limit_arcsec":720000,"horizon":[10]}

**1. Time that the mount stood still at the meridian is counted as the target's.**
- Input: `add A 03:19 +30:00 60m`, with `--until 2027-01-07T23:00:00Z`. Suspend for 5.5 s once the log says `tracking A`.
- Right: the track stopped at 20:10:20, after 10 minutes, and the flip began at 20:55:26. So A is still owed about 49 minutes after that flip, by rule 7 of NOTES.md. If it's suspended for 6.5 s, the program does give A the rest.
- Seen: `20:56:13 slew 2 ended: tracking A`, `21:00:26 A is done`, `A: done, 60 min` and exit 0. A was tracked for 14 minutes. A `break` in that flip puts it back with only `4m58s` left.

**2. A target that set after its flip is done, with all its time.**
- Input: `add A 03:19 -28:00 90m`, with the same `--until`. Suspend for 9 s as soon as the log says `flip now`.
- Right: `A: hidden`, with 43 minutes at most, and exit 1, since A sets at 20:44:14. That's what a run that isn't suspended gives. NOTES.md says that a target isn't done if its track ends before its time is up, and the program only learns of it afterward.
- Seen: `21:40:23 A aborted: the mount got there too late to track it`, then `21:40:53 A is done`, `A: done, 90 min` and exit 0.

**3. Without `--until`, a target that was lost to the horizon is done.**
- Input: `add A 22:30 +00:00 60m`. Suspend for 6.5 s once the log says `tracking A`.
- Right: `A has reached the horizon mask` and exit 1, as README.md says, and as a run that isn't suspended gives. A sets at 20:15:43, after 15 minutes.
- Seen: `21:05:27 A is done` and exit 0.

### For the owner to decide
NOTES.md or README.md allows each of these, but each could hurt.
- **A break after a cancel never goes on by itself.** Press Esc as the cloud comes, and then type `break 5m`. The answer is just `taking a break for 5m0s`, and the log later says `the break is over`, but the mount stays parked for the rest of the night. Neither line says that the queue is still paused. This is the first open question in NOTES.md.
- **Waiting for a target to cross the meridian counts as a flip, and so as its time.** Add `"wrap_at_park_arcsec":10000` to the site above, make its limit 330000, and give `add A 03:14 +30:00 5m` with `--until`. The cables end the track at 20:00:55, and the mount waits on the other side until 20:05:23. The report says `A: done, 5 min`, for 32 s of tracking.
- **The mount can go on more than 15 s after a break's end.** A `break 30s` late in a long slew went on 20 s after its end, since the slew had to park first. That's the second open question. And at `--speed 100`, with 100 targets ahead that had no path, it went on 153 s after. In real time, that took 1 s.
