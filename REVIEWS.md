# Reviews

## 2027-01-07, at 5aabfc1

### What I tried
All on the built program:
- 150 random nights at random sites, with about 1,400 targets stopped for a break, 300 flips, and cancels, resumes and drops. Each was checked against the mask, the wrap limit, the slews' endings, the breaks and the report's times. Nothing was wrong.
- Tiny, huge and malformed times, repeated names, a byte order mark and CR LF, sites at the pole and the equator, a wrap limit of 0, and site files that were misspelled or cut short.
- A terminal, also of one cell, with Esc, Ctrl-C, Ctrl-D, SIGHUP and SIGTERM in a break. A flip and a break while nobody read the output. Queues of 20,000 targets, and of 110 with no path.
- Suspending the program while it tracks or flips, which found the bugs below.

### Bugs
In all three, the program is suspended while the mount's clock runs on, and a target is then called done though it hasn't had its time. Ctrl-Z and `fg` do that when input comes from a file or output goes to a pipe, as do `kill -STOP` and `kill -CONT`. The mount itself stayed within its limits.

Each run has `--start 2027-01-07T20:00:00Z --speed 600`, and this site:

    {"latitude":51.5,"longitude":0,"wrap_limit_arcsec":720000,"horizon":[10]}

**1. Time that the mount stood still at the meridian is counted as the target's.**
- Input: `add A 03:19 +30:00 60m`, with `--until 2027-01-07T23:00:00Z`. Suspend for 5.5 s once the log says `tracking A`.
- Right: the track stopped at 20:10:20, after 10 minutes, and the flip began at 20:55:26. So A is still owed about 49 minutes after that flip, by rule 7 of NOTES.md. If it's suspended for 6.5 s, the program does give A the rest.
- Seen: `20:56:13 slew 2 ended: tracking A`, `21:00:26 A is done`, `A: done, 60 min` and exit 0. A was tracked for 14 minutes. A `break` in that flip puts it back with only `4m58s` left.

**2. A target that set after its flip is done, with all its time.**
- Input: `add A 03:19 -28:00 90m`, with the same `--until`. Suspend for 9 s as soon as the log says `flip now`.
- Right: `A: hidden`, with 43 minutes at most, and exit 1, since A sets at 20:44:14. That's what a run that isn't suspended gives. NOTES.md says that a target isn't done if its track ends before its time is up, and the program only learns of it afterward.
- Seen: `21:40:23 A aborted: the mount got there too late to track it`, then `21:40:53 A is done`, `A: done, 90 min` and exit 0.

**3. Without `--until`, a target that was lost to the horizon is done.**
- Input: `add A 22:30 +00:00 60m`. Suspend for 6.5 s once the log says `tracking A`.
- Right: `A has reached the horizon mask` and exit 1, as README.md says, and as a run that isn't suspended gives. A sets at 20:15:43, after 15 minutes.
- Seen: `21:05:27 A is done` and exit 0.

### For the owner to decide
NOTES.md or README.md allows each of these, but each could hurt.
- **A break after a cancel never goes on by itself.** Press Esc as the cloud comes, and then type `break 5m`. The answer is just `taking a break for 5m0s`, and the log later says `the break is over`, but the mount stays parked for the rest of the night. Neither line says that the queue is still paused. This is the first open question in NOTES.md.
- **Waiting for a target to cross the meridian counts as a flip, and so as its time.** Add `"wrap_at_park_arcsec":10000` to the site above, make its limit 330000, and give `add A 03:14 +30:00 5m` with `--until`. The cables end the track at 20:00:55, and the mount waits on the other side until 20:05:23. The report says `A: done, 5 min`, for 32 s of tracking.
- **The mount can go on more than 15 s after a break's end.** A `break 30s` late in a long slew went on 20 s after its end, since the slew had to park first. That's the second open question. And at `--speed 100`, with 100 targets ahead that had no path, it went on 153 s after. In real time, that took 1 s.

## 2027-01-07, at 25de092

### What I tried
All on the built program, where the review above didn't look. The code is the same, so its bugs still stand.
- Which way the mount turns, in 880 slews at four sites with wrap limits from 200° to the largest allowed. That found bug 1.
- 400 flips under tall masks at `--speed 3600`. That found bug 2.
- 120 random nights with 1,200 targets, checked against textbook formulas for a target that's wrongly `hidden`, or left waiting while it's in view. None was wrongly `hidden`. Three waits were minutes too long at `--speed 1500`, and the two that I ran again at `--speed 10` were on time.
- A cancel behind 110 targets that have no path, in real time. It acted in 0.7 s at most.
- Start times from the year 1 to 9999, with an offset or a leap second. Other ways to write a TIME. `nohup`, closed input and output, a full disk, and the program piped into itself.
- At a terminal: tabs, Esc twice, Alt and control keys, long names, and a paste of 3,000 lines.

### Bugs
Each run has `--start 2027-01-07T20:00:00Z`, unless it gives another.

**1. The mount turns the long way round when the cables don't call for it. With long cables that adds up, until a signal leaves it unparked.**
- Input: `add A 02:30 -15:00 1m` and `add B 04:00 -15:00 1m`, at `--speed 100`, with this site:

      {"latitude":30,"longitude":0,"wrap_limit_arcsec":1296000,"horizon":[10]}

- Right: `slew 2 to B: flip now, pier west, wrap -287872" to 279978"`, which is 158°. NOTES.md says that the mount turns the shorter way, unless the cables forbid it or would end the track, and neither is so. With a limit of 720000 the program does go that way, in 57 s, and then parks in 26 s.
- Seen: `wrap -287872" to -1016021"`, which is 202°, with the counterweight going over the top. It takes the same 57 s, and parking then takes 71 s.
- It also happens where the long way is a few seconds quicker, as in the next case. At examples/garden.json from 20:03, `add A 02:54 -19:33 1m` and `add B 07:17 +10:05 1m` turn 245° in place of 115°.
- The worst that I saw: make the limit 1000000000, as for a mount with slip rings. Give `add Sculptor 00:47:33 -25:17:18 1s` and `add M79 05:24:11 -24:31:27 1s` twelve times over, in real time from 20:10, with `--until 2027-01-07T23:00:00Z`. Each pair winds a whole turn the same way, to `-15317939"`, so parking needs nearly 18 minutes. I sent SIGTERM at `slew 24 ended`. After 15 minutes the program died with `the grace period after a signal ran out` and a stack trace. The mount wasn't parked, and there was no report, though README.md promises both.

**2. At high speeds, a target is done with a third of its time, in a run that isn't suspended.**
- Input: `add A 03:17 -39:00 20m`, with `--until 2027-01-07T23:00:00Z --speed 3600` and this site:

      {"latitude":30,"longitude":0,"wrap_limit_arcsec":1296000,"horizon":[10,45,60,10,10,10,10,10,75,90,10,10]}

- Right: about 18 minutes of tracking and a flip of 2, as at `--speed 20`. Rule 7 of NOTES.md only lets a target be done if it has had all its time, and `--speed` is only meant to run the clock faster.
- Seen, in three runs of three: `20:08:21 slew 2 to A: flip now`, `20:35:37 slew 2 ended: tracking A`, `20:35:37 A is done`, `A: done, 20 min` and exit 0, give or take a minute. A was tracked for 6½ minutes, and not at all after its flip. At `--speed 1000` the flip took 9 minutes, and A was tracked for 11. The figures will depend on the machine.
- The harm is that of bug 1 in the review above, so try a cure for that one on this input too.

### For the owner to decide
- **Two `add` lines that run together are taken as one target, with exit 0.** If the first file has no final newline, `cat a.txt b.txt` gives `add A 05:00 +30:00 2madd B 06:00 +30:00 2m`. The report says `A 05:00 +30:00 2madd B: done, 2 min`, and A is never observed. A file whose lines end in CR alone does the same, and if it begins with a comment, all of it is skipped without a word.
- **Esc after Ctrl-D or `finish` throws away the queue.** The answer is `the queue is paused until you resume`, but the program leaves as soon as it has parked. NOTES.md only gives the other order, where the input ends in a pause.
- **Alt-Backspace at the prompt cancels the target being tracked,** and it isn't queued again. It's a common key for rubbing out a word. NOTES.md says this only of Alt with a letter.
