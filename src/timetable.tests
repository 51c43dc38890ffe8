import ./cases { crash, restart }

test "a restart is only scheduled while the group can spare its server, and never in the past" {
  var rota = Rota.new(2, 1)
  var timetable = Timetable.new([restart(7, 0, 1), crash(5, 1, 20)], rota)
  expect timetable.next_at == 5 and timetable.take_crash() == crash(5, 1, 20)

  expect rota.crash(1) is none
  timetable.reschedule(5, rota)
  expect timetable.next_at == unscheduled

  rota.bring_back(1)
  timetable.reschedule(25, rota)
  expect timetable.next_at == 25
}
