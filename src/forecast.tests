fn new_forecast() -> Forecast { Forecast.new(window: 4s, lookahead: 2s) }

fn Forecast.pass(edit self, seconds: Size, flow: Flow, is_running: Bool = true) {
  for _ in 0..seconds { @record(1s, flow, is_running) }
}

test "before any samples, the projection is the backlog" { expect new_forecast().project(70) == 70 }

test "the projection adds the next step, and the net growth over the lookahead" {
  var forecast = new_forecast()
  forecast.pass(3, Flow { produced: 100, drained: 30 })
  expect forecast.fill_rate() == 100 and forecast.drain_rate() == 30
  expect forecast.project(1000) == 1000 + 100 + 2 * 70
}

test "a fast carrier isn't trusted to take the next step away" {
  var forecast = new_forecast()
  forecast.pass(3, Flow { produced: 100, drained: 5000 })
  expect forecast.project(1000) == 1100
}

test "a burst is allowed for until it leaves the window" {
  var forecast = new_forecast()
  forecast.pass(1, Flow { produced: 800 })
  forecast.pass(3, Flow {})
  expect forecast.project(0) == 800 + 2 * 200
  forecast.pass(1, Flow {})
  expect forecast.project(0) == 0
}

test "a pause doesn't lower the fill rate, while the drain rate keeps up to date" {
  var forecast = new_forecast()
  forecast.pass(4, Flow { produced: 100, drained: 90 })
  forecast.pass(60, Flow { drained: 10 }, is_running: false)
  expect forecast.fill_rate() == 100 and forecast.drain_rate() == 10
}

test "what arrived during the latest pause is allowed for" {
  var forecast = new_forecast()
  forecast.pass(1, Flow {})
  forecast.pass(2, Flow { produced: 40 }, is_running: false)
  forecast.pass(9, Flow {})
  expect forecast.project(0) == 80
  forecast.pass(1, Flow { produced: 5 }, is_running: false)
  expect forecast.project(0) == 5
}

test "samples count by their length, which may be nothing or more than the window" {
  var forecast = new_forecast()
  forecast.record(0s, Flow { produced: 10 }, true)
  expect forecast.fill_rate() == 0
  forecast.record(500ms, Flow { produced: 40 }, true)
  expect forecast.fill_rate() == 100
  forecast.record(1h, Flow { produced: 7200 }, true)
  expect forecast.fill_rate() == 2
}
