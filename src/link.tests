import ./axes { Axes }
import ./desk { Orders }
import ./logbook { Pages }
import ./simulator { SimulatedMount }

const park = Axes { wrap: 7, swing: 0 }

with Mount = SimulatedMount.new(park, Moment.epoch(), 1),
  Desk = Orders.new(),
  Logbook = Pages.new(Telemetry { time: Moment.epoch(), position: park, motion: :still })

test "a request is repeated until its own reply comes" {
  Mount.exchange.answer_next(each(:timed_out, :malformed, :ok("ERROR"), :ok("9 0 5,5 STILL")))
  expect Link.open().latest.position == park
  expect Mount.exchange.calls.map(call => call.args.line) == ["1 STOP", "1 STOP"]
  expect not Logbook.has_news()
}

test "the observer is told once that the mount is silent, and once that it's back" {
  for _ in 0..9 { Mount.exchange.answer_next(:timed_out) }
  _ = Link.open()
  expect Logbook.take_unshown() is [:event(_, :mount_silent), :event(_, :mount_answering)]
}
