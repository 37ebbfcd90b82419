import sockets { FakeSignals }
import system { FakeStdin }
import unix { FakeTerminal }
import ./desk { Orders }
import ./logbook { Pages }
import ./protocol { Telemetry }
import ./samples { Place }

const garden = Place.garden.site()

// A terminal that takes `delay` to accept each write, as over a bad line.
type SlowScreen { delay: Duration }

SlowScreen is Stdout {
  fn write(self, _data: [u8]) {}
  fn flush(self) -> Stdout.flush { :done }

  fn write_unbuffered(self, _data: [u8], _more_ms: Int) -> Stdout.write_unbuffered {
    _ = tasks.sleep(@delay)
    :done
  }
}

with Terminal = FakeTerminal {},
  Signals = FakeSignals {},
  Stdin = FakeStdin { input: [], stays_open: true },
  Desk = Orders.new(),
  Logbook = Pages.new(Telemetry { time: Moment.epoch(), position: garden.park(), motion: :still })

// Types the keys while the log gets a line every `log_interval`. The mount has to be told to park
// within 100 ms.
fn expect_prompt_stop(keys: Str, pressed: Duration, log_interval: Duration, delay: Duration) {
  Stdin.after(pressed, keys)
  with Stdout = SlowScreen { delay } {
    _ = terminal.in_place(1m, screen => {
      _ = tasks.all(
        () => run(garden, screen),
        () => {
          tasks.limit_waits(pressed + 100ms, () => {
            while tasks.sleep(log_interval) is :woke { Logbook.record(:parking) }
          })

          expect Desk.interruption() is some(:cancel | :quit)
          Logbook.close([])
        },
      )
    })
  }
}

test "Esc cancels while the terminal isn't taking output" {
  expect_prompt_stop("\u{1b}", pressed: 1s, log_interval: 1h, delay: 1m)
}

type Milliseconds = Int where 0 <= it <= 1000

test "a key that stops the mount is obeyed at once, whatever the output is doing" (
  pressed: Milliseconds,
  log_interval: Milliseconds,
  delay: Milliseconds,
) {
  keys = each("\u{1b}", "half typed\u{1b}", "\u{3}", "cancel\r")
  expect_prompt_stop(keys, 1ms * pressed, 1ms * (log_interval + 1), 1ms * delay)
}
