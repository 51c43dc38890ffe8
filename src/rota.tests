fn waiting(rows: [(Int, Int)]) -> List<Waiting> {
  rows.map(((server, fills_in)) => Waiting { server, fills_in })
}

test "turns go to those that fill first, for as long as the group can spare one" {
  var rota = Rota.new(4, 2)
  expect rota.begin_turn([]) is none
  expect rota.begin_turn(waiting([(0, 90), (3, 20), (1, 50)])) == 3
  expect rota.begin_turn(waiting([(1, 50), (0, 50)])) == 1
  expect rota.begin_turn(waiting([(0, 0)])) is none

  rota.begin_planned_pause(3)
  expect rota.begin_turn(waiting([(0, 0)])) is none
  rota.bring_back(3)
  expect rota.begin_turn(waiting([(0, 0)])) == 0
}

test "a stalled server isn't available" {
  var rota = Rota.new(3, 2)
  expect rota.begin_forced_pause(0) is none
  expect rota.begin_turn(waiting([(1, 5)])) is none
}

test "a stall that leaves the group short calls off the latest turn" {
  var rota = Rota.new(4, 2)
  expect rota.begin_turn(waiting([(2, 5)])) == 2 and rota.begin_turn(waiting([(1, 5)])) == 1
  expect rota.begin_forced_pause(3) == 1
  expect rota.phases == [:serving, :serving, :draining(:turn, 0), :stalled]
  expect rota.turns_called_off == 1
}

test "a planned pause can't be called off" {
  var rota = Rota.new(2, 1)
  expect rota.begin_turn(waiting([(0, 5)])) == 0
  rota.begin_planned_pause(0)
  expect rota.begin_forced_pause(1) is none
  expect rota.phases == [:collecting, :stalled]
}

test "a server that fills as it drains stays away from the balancer" {
  var rota = Rota.new(2, 1)
  expect rota.begin_turn(waiting([(0, 5)])) == 0
  expect rota.begin_forced_pause(0) is none
  expect rota.phases == [:overrun(:turn), :serving] and is_withdrawn(rota.phases[0])
}

test "a crash calls off the latest drain, but only if it leaves the group short" {
  var rota = Rota.new(5, 2)
  expect rota.begin_turn(waiting([(2, 5)])) == 2 and rota.begin_turn(waiting([(1, 5)])) == 1
  expect rota.crash(0) is none and rota.crash(0) is none
  expect rota.crash(3) == 1
  expect rota.crash(2) is none
  expect rota.phases == [:down, :serving, :down, :down, :serving]
}

test "a stall calls off the latest turn, and not a restart that began after it" {
  var rota = Rota.new(5, 2)
  expect rota.begin_turn(waiting([(2, 5)])) == 2 and rota.begin_turn(waiting([(1, 5)])) == 1
  rota.begin_restart(0)
  expect rota.begin_forced_pause(3) == 1 and rota.begin_forced_pause(4) == 2
  expect rota.begin_forced_pause(1) is none
  expect rota.phases == [:draining(:restart, 2), :stalled, :serving, :stalled, :stalled]

  expect not rota.try_to_go_down(0) and rota.phases[0] is :serving
}

test "a crash in a group that's already short calls off just one restart" {
  var rota = Rota.new(5, 3)
  rota.begin_restart(1)
  rota.begin_restart(0)
  expect rota.begin_forced_pause(2) is none and rota.begin_forced_pause(3) is none
  expect rota.crash(each(3, 4)) == 0 and rota.available() < 3
  expect rota.phases[1] == :draining(:restart, 0) and rota.turns_called_off == 0
}
