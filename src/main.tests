// These tests run the real main on a simulated machine.
import unix
import extra/tui
import server/scenarios { CommandResult, HostProcess, run_command, start_command, wait }

const garden: [u8] = embed "../examples/garden.json"
const tonight: [u8] = embed "../examples/tonight.txt"
const all_night: [u8] = embed "../examples/all-night.txt"

const evening = "site.json --start 2027-01-07T20:00:00Z"
const until_ten = "--until 2027-01-07T22:00:00Z"
const until_eleven = "--until 2027-01-07T23:00:00Z"

const andromeda = "add M31 00:42:44 +41:16:09 30m"
const behind_the_mast = "add Behind the mast 06:48 +00:00 6m"
const up = "add Up 05:00 +30:00"  // Each test gives its own TIME.

const paused = "the queue is paused until you resume"

// A mask with a mast in the south-east.
const mast = List.filled_by(360, azimuth => if azimuth == 120 { "30" } else { "10" }).join(", ")

// A mask with a tree of this height in the north-west.
fn tree(height: Int) -> Text {
  List.filled_by(36, sector => if 30 <= sector <= 32 { "{height}" } else { "10" }).join(", ")
}

// The text of a site's file. `latitude`, `mask` and `more` are JSON, so a test can get them wrong.
fn site_file(
  latitude: Str = "51.5",
  longitude: F64 = 0.0,
  wrap_limit: Int = 720_000,
  wrap_at_park: Int? = none,
  mask: Str = "10",
  more: Str = "",
) -> Text {
  place = "\"latitude\": {latitude}, \"longitude\": {longitude}"
  at_park = wrap_at_park.map(wrap => ", \"wrap_at_park_arcsec\": {wrap}") else ""
  "\{{place}, \"wrap_limit_arcsec\": {wrap_limit}{at_park}, \"horizon\": [{mask}]{more}}"
}

fn with_site(site: [u8], scene: fn()) {
  scenarios.run(main, autostart: false, files: [("site.json", site)], scene)
}

// Runs a night from 20:00 on 2027-01-07, without the timed log.
fn run_night(options: Str, input: Str) -> CommandResult {
  run_command("{evening} --quiet {options}", input: input)
}

// Suspends the program once its log has `cue`, while the mount's clock runs on at 600 times.
fn run_suspended(options: Str, line: Str, cue: Str, pause: Duration) -> HostProcess {
  process = start_command("{evening} --speed 600 {options}".trim())
  process.type_text("{line}\n")
  process.close_input()
  while not process.stdout().contains(cue) { wait(1ms) }
  process.signal(:stop)
  wait(pause)
  process.signal(:cont)
  expect process.wait_for_exit(1m) is not none
  process
}

fn start_slewing() -> HostProcess {
  process = start_command(evening)
  process.type_text("{andromeda}\n")
  wait(5s)
  expect process.stdout().contains("slew 1 to M31")
  process
}

fn start_slewing_at_terminal() -> HostProcess {
  process = start_command(evening, has_terminal: true)
  wait(1s)
  process.type_text("{andromeda}\r")
  wait(5s)
  expect screen(process).contains("slewing to M31: alt")
  process
}

// The last lines of the output, without the time that an event begins with.
fn last_lines(output: Str, count: Size) -> List<Text> {
  output.lines()
    .last_items(count)
    .map(line => copy if line.get(2) == ':' { line[9..] } else { line })
}

fn screen(process: HostProcess) -> Text {
  var pane = tui.Pane.new(80, 24, 0)
  _ = pane.push(process.terminal_output().bytes)
  pane.frame(0).text()
}

// The wrap that each slew in the log goes to, in degrees.
fn wraps_reached(output: Str) -> List<Int> {
  output.lines().filter_map(line => {
    wrap = (try line.cut_text("\" to ").1).cut('"').0
    (try wrap.to_int()) / 3600
  })
}

// The examples

test "the example night, with a flip and a refusal" with scenarios {
  with_site(garden, () => {
    result = run_command("{evening} --speed 1000", input: tonight)
    expect result.exit_code == 1 and result.stderr == ""
    expect last_lines(result.stdout, 11).map(line => copy line.cut_text(", wrap").0) == [
      "slew 1 ended: tracking Pleiades",
      "Pleiades has reached the meridian",
      "slew 2 to Pleiades: flip now, pier east",
      "slew 2 ended: tracking Pleiades",
      "Pleiades is done",
      "Canopus refused: it's below the horizon mask, or about to be",
      "slew 3 to Andromeda Galaxy: pier east",
      "slew 3 ended: tracking Andromeda Galaxy",
      "Andromeda Galaxy is done",
      "parking",
      "parked",
    ]
  })
}

test "the example of a whole night observes all four targets" with scenarios {
  with_site(garden, () => {
    night = "--start 2027-01-07T18:00:00Z --until 2027-01-08T07:00:00Z"
    result = run_command("site.json {night} --speed 3600", input: all_night)
    log = result.stdout.lines().filter(line => line.get(2) == ':').map(line => copy line[9..])
    waits = "is waiting: it's below the horizon mask, or about to be"
    expect log.first_items(8).map(line => copy line.cut_text(", wrap").0) == [
      "M42 {waits}",
      "slew 1 to M81: pier west",
      "slew 1 ended: tracking M81",
      "M81 is done",
      "M51 {waits}",
      "M13 {waits}",
      "parking",
      "parked",
    ]

    expect result.exit_code == 0
      and last_lines(result.stdout, 4)
        == ["M42: done, 60 min", "M81: done, 60 min", "M51: done, 60 min", "M13: done, 60 min"]
  })
}

// Options and sites

test "a site that can't be used is refused" with scenarios {
  (site, message) = each(
    (site_file(latitude: "91"), "must be from -90 to 90 degrees"),
    (site_file(latitude: `"NaN"`), "latitude"),
    (site_file(mask: ""), "needs at least one altitude"),
    (site_file(more: `, "wrap_at_prak_arcsec": 5`), "wrap_at_prak_arcsec"),
    (site_file(wrap_limit: 9, wrap_at_park: 10), "beyond wrap_limit_arcsec"),
    (site_file(mask: "60, 0"), "the horizon mask hides it"),
  )
  with_site(site, () => {
    result = run_command(evening)
    expect result.exit_code == 2 and result.stderr.contains(message)
  })
}

test "no command is read at a site whose mask hides the pole" with scenarios {
  with_site(site_file(mask: "60, 10, 10, 10"), () => {
    result = run_night("--speed 1", "{up} 1m\n")
    expect result.exit_code == 2 and result.stdout == "" and result.stderr.contains("pole")
  })
}

test "--until has to be after the start, by 24 hours at most" with scenarios {
  with_site(garden, () => {
    until = each("2027-01-07T19:00:00Z", "2027-01-07T20:00:00Z", "2027-01-08T20:00:01Z", "dawn")
    result = run_command("{evening} --until {until}")
    expect result.exit_code == 2 and result.stdout == "" and result.stderr.contains("--until")
    expect run_command("{evening} --until 2027-01-08T20:00:00Z", input: "") == CommandResult {}
  })
}

test "--quiet leaves out the timed log, and nothing else" with scenarios {
  with_site(garden, () => {
    expect run_command("{evening} --quiet", input: "add Canopus 06:24 -52:42 1m\n")
      == CommandResult { exit_code: 1, stdout: "queued Canopus\n" }

    process = start_command("{evening} --quiet")
    process.type_text("{andromeda}\nadd M1 5:34 22:00 1.5s\nhello\n")
    wait(2m)
    process.type_text("status\nlist\nquit\n")
    expect process.wait_for_exit(2m) == 1
    expect last_lines(process.stdout(), 9).map(line => copy line.cut_text(": alt").0) == [
      "queued M31",
      "queued M1",
      "line 3: that isn't a command; try help",
      "tracking M31",
      "1. M1 for 1.5s",
      "1 target left in the queue",
    ]
  })
}

// Commands

test "a bad line is reported, and the rest are obeyed" with scenarios {
  with_site(garden, () => {
    expect run_command(evening, input: "\nadd M1 25:00 0:00 1m\ndrop M1\nlist") == CommandResult {
      exit_code: 1,
      stdout: "line 2: RA has to be HH:MM or HH:MM:SS, below 24:00\nM1 isn't in the queue\nthe queue is empty\n",
    }

    expect run_command(evening, input: "") == CommandResult {}
  })
}

test "each mistake is named, with the number of its line" with scenarios {
  with_site(site_file(), () => {
    lines = [
      "# tonight",
      "",
      "slew M31",
      "add 05:00 +30:00 1m",
      "add A 24:00 +30:00 1m",
      "add A 05:00 +90:01 1m",
      "add A 05:00 +30:00 0s",
      "list\u{1b}[A",
      "list\n",
    ]

    result = run_night("--speed 1", lines.join("\n"))
    expect result.exit_code == 1
      and result.stdout.lines() == [
        "line 3: that isn't a command; try help",
        "line 4: expected add NAME RA DEC TIME",
        "line 5: RA has to be HH:MM or HH:MM:SS, below 24:00",
        "line 6: DEC has to be DD:MM or DD:MM:SS, from -90:00 to +90:00",
        "line 7: TIME has to be a length of time, such as 90s, 30m or 1h30m",
        "line 8: a command has to be printable UTF-8",
        "the queue is empty",
      ]
  })
}

test "a piped line only ends at a line feed" with scenarios {
  with_site(site_file(), () => {
    (between, shown) = each(("", ""), ("\r", " "))
    name = "A 05:00 +30:00 2m{shown}add B"
    expect run_night(
      "{until_eleven} --speed 100",
      "add A 05:00 +30:00 2m{between}add B 06:00 +30:00 2m\n",
    ) == CommandResult { stdout: "queued {name}\n{name}: done, 2 min\n" }
  })
}

test "resume, finish and quit" with scenarios {
  with_site(garden, () => {
    process = start_command(evening)
    process.type_text("help\ncancel\n{andromeda}\n")
    wait(1m)
    expect process.stdout().starts_with("add NAME RA DEC TIME")
    expect last_lines(process.stdout(), 1) == ["queued M31; {paused}"]

    process.type_text("resume\nfinish\n")
    expect process.wait_for_exit(1m) is none
    expect last_lines(process.stdout(), 1) == ["slew 1 ended: tracking M31"]

    process.type_text("quit\n")
    expect process.wait_for_exit(1m) == 0
    expect last_lines(process.stdout(), 3) == ["M31 canceled", "parking", "parked"]
  })
}

test "a cancel parks, and the queue can be changed while it's paused" with scenarios {
  with_site(garden, () => {
    process = start_slewing()
    process.type_text("add Vega 18:36:56 38:47:01 5m\nadd M1 5:34 22:00 90s\ncancel\n")
    wait(30s)
    expect last_lines(process.stdout(), 3) == ["M31 canceled", "parking", "slew 1 ended: parked"]

    process.type_text("drop Vega\nlist\nstatus\n")
    process.close_input()
    expect process.wait_for_exit(1s) == 0
    expect last_lines(process.stdout(), 4) == [
      "dropped Vega",
      "1. M1 for 1m30s",
      "parked: alt 51.5, az 0.0, wrap 540000\"",
      "1 target left in the queue",
    ]
  })
}

test "a cancel after finish leaves once the mount has parked" with scenarios {
  with_site(garden, () => {
    process = start_slewing()
    process.type_text("{up} 1m\nfinish\ncancel\n")
    expect process.wait_for_exit(1m) == 0
    expect last_lines(process.stdout(), 2) == ["slew 1 ended: parked", "1 target left in the queue"]
  })
}

test "where input comes by lines, cancel works after Esc has been tried" with scenarios {
  with_site(garden, () => {
    process = start_slewing()
    process.type_text("\u{1b}cancel\n")
    wait(30s)
    expect last_lines(process.stdout(), 3) == ["M31 canceled", "parking", "slew 1 ended: parked"]
  })
}

test "Esc anywhere in a line cancels, and list gives each time as it was typed" with scenarios {
  with_site(site_file(), () => {
    input =
      "never mind\u{1b}\nadd Crab  Nebula 05:34:32 +22:00:52 1h30m\nadd B 04:00 +40:00 1.5s\nlist\n"
    result = run_night("--speed 1", input)
    expect result.exit_code == 0
      and result.stdout.lines() == [
        paused,
        "queued Crab Nebula; {paused}",
        "queued B; {paused}",
        "1. Crab Nebula for 1h30m0s",
        "2. B for 1.5s",
        "2 targets left in the queue",
      ]
  })
}

// At a terminal

test "Esc cancels without Enter, and keeps what was being typed" with scenarios {
  with_site(garden, () => {
    process = start_slewing_at_terminal()
    process.type_text("lst\u{1b}[D\u{1b}[Di")
    wait(1s)
    expect not screen(process).contains("canceled")  // An arrow key begins with Esc too.

    process.type_text("\u{1b}")
    wait(300ms)
    expect screen(process).contains("M31 canceled")

    wait(30s)
    expect screen(process).contains("slew 1 ended: parked")
    expect screen(process).contains("[paused]") and screen(process).contains("> list")
  })
}

test "Esc cancels while the log is scrolling" with scenarios {
  with_site(garden, () => {
    process = start_command("{evening} --speed 1000", has_terminal: true)
    wait(1s)
    process.type_text("add A 0:00 80:00 20s\r".repeat(60))
    wait(100ms)
    process.type_text("\u{1b}")
    wait(300ms)
    expect screen(process).contains("[paused]")
  })
}

test "Alt-Backspace cancels, as Esc does" with scenarios {
  with_site(garden, () => {
    process = start_slewing_at_terminal()
    process.type_text("word\u{1b}\u{7f}")
    wait(300ms)
    expect screen(process).contains("M31 canceled")
  })
}

test "after Ctrl-D the queue goes on, and Esc still cancels" with scenarios {
  with_site(garden, () => {
    process = start_slewing_at_terminal()
    process.type_text("\u{4}")
    expect process.wait_for_exit(1m) is none
    expect screen(process).contains("tracking M31: alt")

    process.type_text("\u{1b}")
    expect process.wait_for_exit(1m) == 0
    expect screen(process).trim().ends_with("parked")
  })
}

test "Ctrl-C and SIGTERM park before they leave" with scenarios {
  with_site(garden, () => {
    process = start_slewing_at_terminal()
    uses_key = each(true, false)
    if uses_key { process.type_text("\u{3}") } else { process.signal(:term) }
    expect process.wait_for_exit(1m) == if uses_key { 0 } else { 143 }
    expect screen(process).trim().ends_with("slew 1 ended: parked")
  })
}

// Signals and lost output

test "a signal parks the mount before it ends the program" with scenarios {
  with_site(garden, () => {
    process = start_slewing()
    (signal, code) = each((unix.SignalKind.int, 130), (:term, 143), (:hup, 129))
    process.signal(signal)
    expect process.wait_for_exit(1m) == code
    expect last_lines(process.stdout(), 1) == ["slew 1 ended: parked"]
  })
}

test "lost output parks the mount before it ends the program" with scenarios {
  with_site(garden, () => {
    process = start_slewing()
    process.close_output()
    process.type_text("status\n")
    expect process.wait_for_exit(3s) is none
    expect process.wait_for_exit(1m) == 3
  })
}

// Reaching a target

test "a target that only a detour reaches is observed, and the mount gets back" with scenarios {
  site = site_file(latitude: "32", wrap_limit: 648_000, wrap_at_park: -400_000, mask: tree(55))
  with_site(site, () => {
    result = run_command("{evening} --speed 100", input: "add T 00:28 +02:00 1m\n")
    expect result.exit_code == 0
    expect last_lines(result.stdout, 4)
      == ["slew 1 ended: tracking T", "T is done", "parking", "parked"]
  })
}

test "the mount turns the shorter way, though the longer takes no more time" with scenarios {
  with_site(site_file(latitude: "30", wrap_limit: 1_296_000), () => {
    result =
      run_command("{evening} --speed 100", input: "add A 02:30 -15:00 1m\nadd B 04:00 -15:00 1m\n")
    expect result.exit_code == 0 and wraps_reached(result.stdout) == [-80, 77]
  })
}

test "going back and forth doesn't wind up long cables" with scenarios {
  with_site(site_file(latitude: "30", wrap_limit: 1_000_000_000), () => {
    pair = "add Sculptor 00:47:33 -25:17:18 1s\nadd M79 05:24:11 -24:31:27 1s\n"
    result =
      run_command("site.json --start 2027-01-07T20:10:00Z --speed 100", input: pair.repeat(12))
    wraps = wraps_reached(result.stdout)
    expect result.exit_code == 0 and wraps.size == 24 and wraps.all(wrap => wrap.abs() <= 90)
  })
}

test "a target is flipped in the southern hemisphere" with scenarios {
  with_site(site_file(latitude: "-33.9", longitude: 151.2), () => {
    night = "--start 2027-01-07T12:00:00Z --until 2027-01-07T12:07:45Z"
    expect run_command(
      "site.json {night} --speed 100 --quiet",
      input: "add South 05:16 -60:00 20m\n",
    ) == CommandResult { exit_code: 1, stdout: "queued South\nSouth: unfinished, 6 min\n" }
  })
}

test "a target is flipped under the pole" with scenarios {
  with_site(site_file(), () => {
    name = "Under the pole"
    expect run_night("--until 2027-01-07T20:07:45Z --speed 100", "add {name} 15:13 +70:00 20m\n")
      == CommandResult { exit_code: 1, stdout: "queued {name}\n{name}: unfinished, 6 min\n" }
  })
}

test "without --until, a target that sets is a failure, though the next is done" with scenarios {
  with_site(site_file(), () => {
    expect run_night("--speed 150", "add Setting 22:18:10 +00:00 10m\n{up} 1m\n")
      == CommandResult { exit_code: 1, stdout: "queued Setting\nqueued Up\n" }
  })
}

// Waiting, in a night with an end

test "a target that hasn't risen is waited for, if the night is long enough" with scenarios {
  with_site(site_file(), () => {
    rising = "add Rising 08:07 +00:00 2m\n{up}"
    queued = "queued Rising\nqueued Up\n"
    expect run_night("--until 2027-01-07T20:20:00Z --speed 200", "{rising} 90s\n")
      == CommandResult { stdout: "{queued}Rising: done, 2 min\nUp: done, 1 min\n" }
    expect run_night("--until 2027-01-07T20:07:50Z --speed 100", "{rising} 20m\n")
      == CommandResult {
        exit_code: 1,
        stdout: "{queued}Rising: unfinished, 0 min\nUp: unfinished, 7 min\n",
      }
  })
}

test "a target that's cut short and done later is no failure" with scenarios {
  (site, input, output) = each(
    (
      site_file(mask: mast),
      "{behind_the_mast}\n",
      "queued Behind the mast\nBehind the mast: done, 6 min\n",
    ),
    (
      site_file(wrap_limit: 320_400),
      "add Crossing 03:16 +30:00 5m\n",
      "queued Crossing\nCrossing: done, 5 min\n",
    ),
  )
  with_site(site, () => {
    expect run_night("--until 2027-01-07T20:16:30Z --speed 200", input)
      == CommandResult { stdout: output }
  })
}

test "a target that waits for the cables until the end is unfinished" with scenarios {
  with_site(site_file(wrap_limit: 320_400), () => {
    options = "--until 2027-01-07T20:04:00Z --speed 100"
    expect run_night(options, "add Overhead 03:10 +30:00 1m\n")
      == CommandResult { exit_code: 1, stdout: "queued Overhead\nOverhead: unfinished, 0 min\n" }
  })
}

test "a target with no path to it doesn't hold up the next, and is unfinished" with scenarios {
  with_site(site_file(latitude: "50", wrap_limit: 216_000, mask: tree(80)), () => {
    input = "add Behind the tree 21:43 +20:00 1m\nadd Clear 09:00 +70:00 1m\n"
    result = run_night("--until 2027-01-07T20:05:00Z --speed 60", input)
    expect result.exit_code == 1
      and result.stdout.lines() == [
        "queued Behind the tree",
        "queued Clear",
        "Behind the tree: unfinished, 0 min",
        "Clear: done, 1 min",
      ]
  })
}

test "list shows the time that a waiting target has left, and drop removes it" with scenarios {
  with_site(site_file(mask: mast), () => {
    process = start_command("{evening} {until_ten} --quiet")
    process.type_text("{behind_the_mast}\nadd Rising 08:20 +00:00 1.2s\nfinish\n")
    wait(7m)
    process.type_text("list\ndrop Behind the mast\ndrop Rising\n")
    expect process.wait_for_exit(1s) == 0
    expect last_lines(process.stdout(), 6) == [
      "1. Behind the mast for 1m54s",
      "2. Rising for 2s",
      "dropped Behind the mast",
      "dropped Rising",
      "Behind the mast: dropped, 4 min",
      "Rising: dropped, 0 min",
    ]
  })
}

test "at the night's end the program leaves, though it's paused and input is open" with scenarios {
  with_site(garden, () => {
    process =
      start_command("{evening} --until 2027-01-07T20:02:00Z", has_terminal: each(true, false))
    process.type_text("cancel\n")
    expect process.wait_for_exit(119s) is none
    expect process.wait_for_exit(2s) == 0
  })
}

// The report

test "the report has a target that never rises, and one that sets" with scenarios {
  with_site(site_file(), () => {
    input = "add Canopus 06:23:57 -52:41:44 10m\nadd Setting 22:18:10 +00:00 10m\n"
    expect run_night("--until 2027-01-08T06:00:00Z --speed 60", input) == CommandResult {
      exit_code: 1,
      stdout: "queued Canopus\nqueued Setting\nCanopus: hidden, 0 min\nSetting: hidden, 3 min\n",
    }
  })
}

test "the report has a target that was dropped, and one left in a paused queue" with scenarios {
  with_site(site_file(), () => {
    input = "cancel\nadd A 03:00 +10:00 2m\nadd B 03:00 +10:00 90s\ndrop A\nlist\n"
    result = run_night("--until 2027-01-08T20:00:00Z --speed 1", input)
    expect result.exit_code == 1
      and result.stdout.lines() == [
        paused,
        "queued A; {paused}",
        "queued B; {paused}",
        "dropped A",
        "1. B for 1m30s",
        "A: dropped, 0 min",
        "B: unfinished, 0 min",
      ]
  })
}

test "drop removes every queued target of that name, and each is in the report" with scenarios {
  with_site(site_file(), () => {
    targets = "add A 05:00 +30:00 1m\nadd B 04:00 +40:00 1m\nadd A 06:00 +30:00 1m\n"
    result =
      run_night("--until 2027-01-07T21:00:00Z --speed 60", "break 1m\n{targets}drop A\ndrop A\n")
    expect result.exit_code == 1
      and result.stdout.lines() == [
        "taking a break for 1m0s",
        "queued A",
        "queued B",
        "queued A",
        "dropped A",
        "A isn't in the queue",
        "A: dropped, 0 min",
        "B: done, 1 min",
        "A: dropped, 0 min",
      ]
  })
}

test "done, canceled and dropped are no failure, but a line that's refused is" with scenarios {
  with_site(garden, () => {
    (line, code) = each(("", 0), ("hello", 1))
    process = start_command("{evening} {until_ten} --quiet")
    process.type_text("add A 3:00 50:00 90s\nadd A 3:00 50:00 1h\nadd B 3:00 50:00 1h\n{line}\n")
    wait(6m)
    process.type_text("drop B\ncancel\n")
    process.close_input()
    expect process.wait_for_exit(2m) == code
    expect last_lines(process.stdout(), 3)
      == ["A: done, 1 min", "A: canceled, 3 min", "B: dropped, 0 min"]
  })
}

test "the report is shown after a signal, also at a terminal" with scenarios {
  with_site(garden, () => {
    has_terminal = each(true, false)
    process = start_command("{evening} {until_ten}", has_terminal: has_terminal)
    wait(1s)
    process.type_text("{andromeda}\n")
    wait(200s)
    process.signal(:term)
    expect process.wait_for_exit(2m) == 143
    shown = if has_terminal { screen(process) } else { process.stdout() }
    expect last_lines(shown.trim(), 2) == ["parked", "M31: unfinished, 2 min"]
  })
}

test "the report only counts tracking" with scenarios {
  (until, speed, input, output) = each(
    ("20:11:45", 150, "add A 03:19 +30:00 11m\n", "queued A\nA: unfinished, 10 min\n"),
    (
      "20:10:10",
      125,
      "add A 03:12 -20:00 5m\nadd B 02:00 -20:00 20m\n",
      "queued A\nqueued B\nA: done, 5 min\nB: unfinished, 3 min\n",
    ),
    ("23:00:00", 200, "add A 03:12 -28:18 90m\n", "queued A\nA: hidden, 14 min\n"),
    ("20:03:45", 60, "add A 03:11:43 -28:00 3m\n", "queued A\nA: unfinished, 2 min\n"),
  )
  with_site(site_file(), () => {
    expect run_night("--until 2027-01-07T{until}Z --speed {speed}", input)
      == CommandResult { exit_code: 1, stdout: output }
  })
}

test "a flip, and the wait for a target to cross, count for nothing" with scenarios {
  with_site(site_file(wrap_limit: 330_000, wrap_at_park: 10_000), () => {
    options = "--until 2027-01-07T20:07:25Z --speed 100"
    expect run_night(options, "add A 03:14 +30:00 5m\n")
      == CommandResult { exit_code: 1, stdout: "queued A\nA: unfinished, 2 min\n" }
  })
}

// Suspended runs

test "time that the mount stands at the meridian in a suspended run isn't counted" with scenarios {
  with_site(site_file(), () => {
    process = run_suspended(each(until_eleven, ""), "add A 03:19 +30:00 60m", "tracking A", 5.5s)
    expect process.exit_code() == 0

    // It has had 10 minutes when the flip ends, at 20:56.
    expect process.stdout()
      .lines()
      .any(line => line.starts_with("21:46:") and line.ends_with(" A is done"))
  })
}

test "a target that set after its flip, in a suspended run, is hidden" with scenarios {
  with_site(site_file(), () => {
    process = run_suspended(until_eleven, "add A 03:19 -28:00 90m", "flip now", 9s)
    expect last_lines(process.stdout(), 1) == ["A: hidden, 9 min"] and process.exit_code() == 1
  })
}

test "without --until, a target that set in a suspended run has reached the mask" with scenarios {
  with_site(site_file(), () => {
    process = run_suspended("", "add A 22:30 +00:00 60m", "tracking A", 6.5s)
    expect last_lines(process.stdout(), 3)
      == ["A has reached the horizon mask", "parking", "parked"]
    expect process.exit_code() == 1
  })
}

// Breaks

test "a break holds the queue for its time, and the mount then goes on" with scenarios {
  with_site(site_file(), () => {
    expect run_night("--until 2027-01-07T20:13:00Z --speed 150", "break 5m\n{up} 20m\n")
      == CommandResult {
        exit_code: 1,
        stdout: "taking a break for 5m0s\nqueued Up\nUp: unfinished, 7 min\n",
      }

    expect run_night("--until 2027-01-07T20:20:00Z --speed 150", "break 90s\n{up} 2m\nfinish\n")
      == CommandResult { stdout: "taking a break for 1m30s\nqueued Up\nUp: done, 2 min\n" }
  })
}

test "a target that's stopped for a break keeps its place" with scenarios {
  with_site(site_file(), () => {
    input = "{up} 3m\nadd Next 04:00 +40:00 20m\nbreak 5m\n"
    result = run_night("--until 2027-01-07T20:11:10Z --speed 150", input)
    expect result.exit_code == 1
      and result.stdout.lines() == [
        "queued Up",
        "queued Next",
        "taking a break for 5m0s",
        "Up: done, 3 min",
        "Next: unfinished, 2 min",
      ]
  })
}

test "the target is in the queue for the very next line, also at a terminal" with scenarios {
  with_site(garden, () => {
    has_terminal = each(true, false)
    (pause, left) = each((5s, "30m0s"), (200s, "27m"))
    process = start_command("{evening} {until_ten}", has_terminal: has_terminal)
    wait(1s)
    process.type_text("{andromeda}\n")
    wait(pause)
    process.type_text("break 1h\nlist\ndrop M31\nfinish\n")
    expect process.wait_for_exit(2m) == 0
    shown = if has_terminal { screen(process) } else { process.stdout() }
    expect shown.contains("M31 stopped for a break\n") and not shown.contains("canceled")
    expect shown.contains("1. M31 for {left}") and shown.contains("M31: dropped, ")
  })
}

test "resume ends a break, and a second break replaces it" with scenarios {
  with_site(site_file(), () => {
    expect run_night("--until 2027-01-07T20:05:00Z --speed 100", "break 3m\n{up} 20m\nresume\n")
      == CommandResult {
        exit_code: 1,
        stdout: "taking a break for 3m0s\nqueued Up\nresumed\nUp: unfinished, 4 min\n",
      }

    answers = "taking a break for 8m0s\ntaking a break for 2m0s\nqueued Up\n"
    expect run_night("--until 2027-01-07T20:10:00Z --speed 150", "break 8m\nbreak 2m\n{up} 20m\n")
      == CommandResult { exit_code: 1, stdout: "{answers}Up: unfinished, 7 min\n" }
  })
}

test "the queue can be changed in a break, which isn't waited out for nothing" with scenarios {
  with_site(site_file(), () => {
    process = start_command("{evening} --quiet --until 2027-01-08T06:00:00Z --speed 1")
    process.type_text("break 1h\n{up} 90s\nlist\ndrop Up\n")
    process.close_input()
    expect process.wait_for_exit(1s) == 0
    expect process.stdout().lines() == [
      "taking a break for 1h0m0s",
      "queued Up",
      "1. Up for 1m30s",
      "dropped Up",
      "Up: dropped, 0 min",
    ]
  })
}

test "a break is refused for a bad TIME, or else for want of --until" with scenarios {
  with_site(site_file(), () => {
    bad_time = "TIME has to be a length of time, such as 90s, 30m or 1h30m"
    complaints = "line 1: {bad_time}\nline 2: {bad_time}\nline 3: {bad_time}\n"
    input = "break\nbreak 0s\nbreak soon\n{up} 20m\n"
    expect run_night("--until 2027-01-07T20:05:00Z --speed 100", input)
      == CommandResult { exit_code: 1, stdout: "{complaints}queued Up\nUp: unfinished, 4 min\n" }
    expect run_night("--speed 100", "break 1h\n{up} 1m\n")
      == CommandResult { exit_code: 1, stdout: "line 1: a break needs --until\nqueued Up\n" }
    expect run_night("--speed 100", "break soon\n")
      == CommandResult { exit_code: 1, stdout: "line 1: {bad_time}\n" }
  })
}

test "help lists break, and its answer is rounded as list's is" with scenarios {
  with_site(garden, () => {
    (length, shown) = each(("1.2s", "2s"), ("1us", "1s"), ("30000y", "262800000h0m0s"))
    lines =
      run_command("{evening} {until_ten} --quiet", input: "help\nbreak {length}\n").stdout.lines()
    expect lines.any(line => line.starts_with("break TIME  "))
    expect lines.last() == "taking a break for {shown}"
  })
}

test "the answer to a break says if the queue is paused" with scenarios {
  with_site(site_file(), () => {
    result = run_night("{until_eleven} --speed 1", "cancel\n{up} 20m\nbreak 2m\n")
    expect result.exit_code == 1
      and result.stdout.lines() == [
        paused,
        "queued Up; {paused}",
        "taking a break for 2m0s; {paused}",
        "Up: unfinished, 0 min",
      ]

    input = "break 2m\ncancel\nbreak 8m\nresume\nbreak 90s\n{up} 1m\n"
    resumed = run_night("{until_eleven} --speed 100", input)
    expect resumed.exit_code == 0
      and resumed.stdout.lines() == [
        "taking a break for 2m0s",
        paused,
        "taking a break for 8m0s; {paused}",
        "resumed",
        "taking a break for 1m30s",
        "queued Up",
        "Up: done, 1 min",
      ]
  })
}

test "the log says if the queue is paused when a break is over" with scenarios {
  (input, last_line) = each(
    ("cancel\nbreak 2m\n", "the break is over; {paused}"),
    ("break 2m\ncancel\n", "the break is over; {paused}"),
    ("cancel\nresume\nbreak 2m\n", "the break is over"),
  )
  with_site(garden, () => {
    process = start_command("{evening} {until_ten}")
    process.type_text(input)
    wait(3m)
    expect last_lines(process.stdout(), 1) == [last_line]
  })
}
