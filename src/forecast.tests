test "a steady rate predicts exactly, and a pause doesn't change it" {
  var meter = Meter.new(1000, 50)
  expect meter.fills_in(each(0, 600)) is none

  meter.read(1100, 250, 400)
  expect meter.fills_in(600) == 300

  meter.skip_to(9000, 10)
  meter.read(9000, 10, 400)
  meter.read(9050, 110, 400)
  expect meter.fills_in(600) == 300
}

test "a rush after a long quiet is soon noticed" {
  var meter = Meter.new(0, 0)
  meter.read(1_000_000_000, 0, 100)
  for tick in 1..=50 { meter.read(1_000_000_000 + 10 * tick, 10 * tick, 100) }
  expect meter.fills_in(1000) is some(time) and 1000 <= time <= 1010
}

test "real turns replace the guess at their length" {
  var length = TurnLength.new(3_600_000_000)
  length.record(100)
  expect length.expected == 100
  length.record(200)
  expect length.expected == 150
}

fn who_waits(fills_in: [Int], slots: Int, away: Int) -> List<Int> {
  forecasts =
    List.filled_by(fills_in.size, server => Waiting { server, fills_in: fills_in[server] })
  waiting_servers(forecasts, Line { slots, away, turn_length: 100 }).map(each => each.server)
}

test "a server alone waits until a turn and a half before it fills" {
  expect who_waits([151, 9000], slots: 1, away: 0) == []
  expect who_waits([150, 9000], slots: 1, away: 0) == [0]
  expect who_waits([300, 9000], slots: 1, away: 1) == [0]
}

test "servers that fill together start early enough for all to have a turn" {
  expect who_waits([450, 440, 9000, 445], slots: 1, away: 0) == [1, 3, 0]
  expect who_waits([450, 440, 9000, 445], slots: 2, away: 0) == []
}

test "a heap that one request could fill is predicted to fill within a turn" {
  var idle = Meter.new(0, 0), busy = Meter.new(0, 0)
  idle.read(100, 0, 400)
  busy.read(100, 1000, 400)
  expect [0, 100, 399, 400].map(free => predict(idle, free, 400, 80)) == [0, 20, 79, none]
  expect [0, 100, 399, 400].map(free => predict(busy, free, 400, 80)) == [0, 10, 39, 40]
}

test "a large request is remembered for the next 63 at least, and forgotten after 127" {
  var largest = LargestRequest.new()
  for _ in 0..each(0, 1, 63, 64) { largest.record(10) }
  largest.record(500)
  for _ in 0..63 { largest.record(10) }
  expect largest.bytes() == 500

  for _ in 0..64 { largest.record(10) }
  expect largest.bytes() == 10
}
