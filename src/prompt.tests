import sockets { FakeSignals }
import system { FakeStdin }
import unix { FakeTerminal }
import ./desk { Orders }
import ./logbook { Pages }
import ./protocol { Telemetry }
import ./samples { Place }

const garden = Place.garden.site()

// A terminal that takes `delay` to accept each write, as over a bad line.
type SlowScreen { delay: Duration }

SlowScreen is Stdout {
  fn write(self, _data: [u8]) {}
  fn flush(self) -> Stdout.flush { :done }

  fn write_unbuffered(self, _data: [u8], _more_ms: Int) -> Stdout.write_unbuffered {
    _ = tasks.sleep(@delay)
    :done
  }
}

with Terminal = FakeTerminal {},
  Signals = FakeSignals {},
  Stdin = FakeStdin { input: [], stays_open: true },
  Desk = Orders.new(),
  Logbook = Pages.new(Telemetry { time: Moment.epoch(), position: garden.park(), motion: :still })

test "Esc cancels while the terminal isn't taking output" {
  Stdin.after(1s, "\u{1b}")
  with Stdout = SlowScreen { delay: 1m } {
    _ = terminal.in_place(1m, screen => {
      _ = tasks.all(
        () => run(garden, screen),
        () => {
          _ = tasks.sleep(1100ms)
          expect Desk.must_park()
          Logbook.close()
        },
      )
    })
  }
}
