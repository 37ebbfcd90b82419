// The console at a terminal: the logbook scrolls by above a status line and the line being typed.
import io
import tasks
import terminal
import extra/tui { Editor, Frame, InPlace, InputParser, Run, Style }
import ./commands
import ./console
import ./desk { Desk }
import ./logbook { Entry, Logbook }
import ./site { Site }

const refresh_interval = 200ms
const read_size = 4096
const marker = "> "
const max_input_rows = 3

// Reads keys and draws, until the logbook is closed.
pub fn run(site: Site, screen: terminal.Screen) {
  var display =
    InPlace.new(tui.Modes { paste: false, palette: terminal.palette(:output) }, screen.size())
  var keys = InputParser.new(read_size), editor = Editor.new([])
  Logbook.answer("Type help for commands. Esc cancels and parks.")
  while not Logbook.is_finished() {
    display.resize(screen.size())
    rows = Logbook.take_unshown().map(entry => styled(entry))
    io.write_stdout(display.draw(rows, frame(site, editor, screen.size().0)))

    read_keys(edit keys)
    while keys.next_without_alt() is some(event) { press(site, edit editor, event) }
  }

  io.write_stdout(display.draw([], Frame.new((1, 0))) + display.restore())
}

// Waits for keys, or until there's something new to draw.
fn read_keys(edit keys: InputParser) {
  // Esc also begins other keys, so it's only known to be Esc after a short silence.
  patience = keys.next_timeout() else refresh_interval
  (has_news, input) = tasks.race(
    () => logbook.written.wait_until(patience, () => Logbook.has_news()),
    () => Stdin.read(read_size),
  )
  match input {
    :ok(bytes) => keys.push(bytes)
    :timed_out | :canceled => if not has_news { keys.flush() }
    :closed | :failed(_) | :malformed => fail io.error("/dev/tty", :closed)
  }
}

fn press(site: Site, edit editor: Editor, event: tui.Event) {
  match event {
    :key(:escape, _) => console.obey(site, :cancel)
    :key(:char('c'), :ctrl) => console.obey(site, :quit)
    :key(:char('d'), :ctrl) if editor.text().is_empty() => console.obey(site, :finish)
    :key(:enter, _) | :key(:char('j'), :ctrl) => submit(site, editor.submit())
    else => _ = editor.handle_event(event)
  }
}

fn submit(site: Site, line: Str) {
  Logbook.answer("{marker}{line}")
  command = commands.parse(line) catch mistake { return Logbook.complain(mistake.message) }
  if command is some(given) { console.obey(site, given) }
}

fn styled(entry: Entry) -> List<Run> {
  style = match entry {
    :event(_, event) => Style { bold: event.is_setback() }
    :answer(_) => Style { dim: true }
    :complaint(_) => Style { bold: true }
  }

  [Run { text: entry.text(), style }]
}

fn frame(site: Site, editor: Editor, columns: Int) -> Frame {
  (rows, cursor) = editor.visible_rows(max(columns - marker.size, 1), max_input_rows)
  var frame = Frame.new((columns, 1 + rows.size))
  queue = if Desk.is_held() { "paused" } else { "{Desk.count()} queued" }
  frame.put(0, 0, "[{queue}] {Logbook.latest().text(site)}".pad_end(columns), Style {
    reverse: true,
  })

  frame.put(0, 1, marker, Style {})
  for index, row in rows { frame.put_row(marker.size, 1 + index, row) }
  frame.cursor = (marker.size + cursor.0, 1 + cursor.1)
  frame
}
