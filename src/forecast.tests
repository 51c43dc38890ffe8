test "a steady rate predicts exactly, and a pause doesn't change it" {
  var meter = Meter.new(1000, 50)
  expect meter.fills_in(each(0, 600)) is none

  meter.read(1100, 250, 400)
  expect meter.fills_in(600) == 300

  meter.skip_to(9000, 10)
  meter.read(9000, 10, 400)
  meter.read(9050, 110, 400)
  expect meter.fills_in(600) == 300
}

test "a rush after a long quiet is soon noticed" {
  var meter = Meter.new(0, 0)
  meter.read(1_000_000_000, 0, 100)
  for tick in 1..=50 { meter.read(1_000_000_000 + 10 * tick, 10 * tick, 100) }
  expect meter.fills_in(1000) is some(time) and 1000 <= time <= 1010
}

test "real turns replace the guess at their length" {
  var length = TurnLength.new(3_600_000_000)
  length.record(100)
  expect length.expected == 100
  length.record(200)
  expect length.expected == 150
}

fn who_waits(fills_in: [Int], slots: Int, away: Int) -> List<Int> {
  forecasts =
    List.filled_by(fills_in.size, server => Waiting { server, fills_in: fills_in[server] })
  waiting_servers(forecasts, Line { slots, away, turn_length: 100 }).map(each => each.server)
}

test "a server alone waits until a turn and a half before it fills" {
  expect who_waits([151, 9000], slots: 1, away: 0) == []
  expect who_waits([150, 9000], slots: 1, away: 0) == [0]
  expect who_waits([300, 9000], slots: 1, away: 1) == [0]
}

test "servers that fill together start early enough for all to have a turn" {
  expect who_waits([450, 440, 9000, 445], slots: 1, away: 0) == [1, 3, 0]
  expect who_waits([450, 440, 9000, 445], slots: 2, away: 0) == []
}
