import ./cases { restart }

test "restarts go by time, then by server, and then in the order of the file" {
  var restarts =
    Restarts.new([restart(9, 0, 1), restart(5, 2, 2), restart(5, 1, 4), restart(5, 1, 3)], 3)
  var lengths = List<Int>()
  while restarts.next(Rota.new(3, 2)) is some(next) {
    expect restarts.finish(next.server, next.at) == next
    lengths.push(next.length)
  }

  expect lengths == [4, 3, 2, 1]
}

test "a restart whose server is away holds up no other, if the group can spare one more" {
  restarts = Restarts.new([restart(5, 0, 1), restart(9, 1, 1)], 3)
  var rota = Rota.new(3, 1)
  expect rota.crash(0) is none and restarts.next(rota) == restart(9, 1, 1)
  expect rota.crash(2) is none and restarts.next(rota) is none
}
