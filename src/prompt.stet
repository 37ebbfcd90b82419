// The console at a terminal: the logbook scrolls by above a status line and the line being typed.
import io
import tasks
import terminal
import extra/tui { Editor, Frame, InPlace, InputParser, Run, Style }
import ./console
import ./desk { Desk }
import ./logbook { Entry, Logbook }
import ./site { Site }

const refresh_interval = 200ms
const read_size = 4096
const marker = "> "
const max_input_rows = 3

// The line being typed. `is_stale` is true if it has changed since it was drawn.
type Line { editor: Editor = Editor.new([]), is_stale: Bool = false }

shared port Typing = Line { handle, enter, is_empty, needs_drawing, take_rows }

fn Line.handle(edit self, event: tui.Event) {
  _ = @editor.handle_event(event)
  @is_stale = true
  logbook.written.wake_all()
}

fn Line.enter(edit self) -> Text { @editor.submit() }
fn Line.is_empty(self) -> Bool { @editor.text().is_empty() }
fn Line.needs_drawing(self) -> Bool { @is_stale }

// Returns the rows to show, and the cursor's place in them.
fn Line.take_rows(edit self, columns: Size) -> (List<List<Run>>, (Int, Int)) {
  @is_stale = false
  @editor.visible_rows(columns, max_input_rows)
}

// Reads keys and draws, until the logbook is closed. Those are separate tasks, so that output never
// holds up the cancel key.
pub fn run(site: Site, screen: terminal.Screen) {
  Logbook.answer("Type help for commands. Esc cancels and parks.")
  with Typing = Line {} {
    _ = tasks.all(
      () => draw(site, screen),
      () => tasks.cancel_when(
        () => read_keys(site),
        () => {
          _ = logbook.written.wait_until(forever, () => Logbook.has_closed())
        },
      ),
    )
  }
}

fn draw(site: Site, screen: terminal.Screen) {
  var display =
    InPlace.new(tui.Modes { paste: false, palette: terminal.palette(:output) }, screen.size())
  while not Logbook.is_finished() and not tasks.is_canceled() {
    display.resize(screen.size())
    rows = Logbook.take_unshown().map(entry => styled(entry))
    io.write_stdout(display.draw(rows, frame(site, screen.size().0)))
    _ = logbook.written.wait_until(
      refresh_interval,
      () => Logbook.has_news() or Typing.needs_drawing(),
    )
  }

  io.write_stdout(display.draw([], Frame.new((1, 0))) + display.restore())
}

// Acts on each key, until it's canceled.
fn read_keys(site: Site) {
  claim never uses Stdout

  var keys = InputParser.new(read_size)
  while not tasks.is_canceled() {
    // Esc also begins other keys, so it's only known to be Esc after a short silence.
    match tasks.limit_waits(keys.next_timeout() else forever, () => Stdin.read(read_size)) {
      :ok(bytes) => keys.push(bytes)
      :timed_out | :canceled => keys.flush()
      :closed | :failed(_) | :malformed => fail io.error("/dev/tty", :closed)
    }

    while keys.next_without_alt() is some(event) { press(site, event) }
  }
}

fn press(site: Site, event: tui.Event) {
  match event {
    :key(:escape, _) => console.obey(site, :cancel)
    :key(:char('c'), :ctrl) => console.obey(site, :quit)
    :key(:char('d'), :ctrl) if Typing.is_empty() => console.obey(site, :finish)
    :key(:enter, _) | :key(:char('j'), :ctrl) => submit(site, Typing.enter())
    else => Typing.handle(event)
  }
}

fn submit(site: Site, line: Str) {
  Logbook.answer("{marker}{line}")
  command = console.understand(line) catch mistake { return Logbook.complain(mistake.message) }
  if command is some(given) { console.obey(site, given) }
}

fn styled(entry: Entry) -> List<Run> {
  style = match entry {
    :event(_, event) => Style { bold: event.stands_out() }
    :answer(_) => Style { dim: true }
    :complaint(_) => Style { bold: true }
  }

  [Run { text: entry.text(), style }]
}

fn frame(site: Site, columns: Int) -> Frame {
  (rows, cursor) = Typing.take_rows(max(columns - marker.size, 1))
  var frame = Frame.new((columns, 1 + rows.size))
  queue = if Desk.is_paused() { "paused" } else { "{Desk.queue_size()} queued" }
  frame.put(0, 0, "[{queue}] {Logbook.latest().text(site)}".pad_end(columns), Style {
    reverse: true,
  })

  frame.put(0, 1, marker, Style {})
  for index, row in rows { frame.put_row(marker.size, 1 + index, row) }
  frame.cursor = (marker.size + cursor.0, 1 + cursor.1)
  frame
}
