// The outages that are still to come, and when the next of them begins.
import ./agenda { unscheduled }
import ./outage { Outage }
import ./restarts { Restarts }
import ./rota { Rota }

pub type Timetable {
  pub readonly crashes: List<Outage>,  // In the order that they happen.
  pub readonly crashed: Size = 0,      // How many of those have happened.
  pub restarts: Restarts,
  // When a server next crashes or begins a restart, as of the last `reschedule`.
  pub readonly next_at: Int = unscheduled,
}
  claim @crashed <= @crashes.size and every crash in @crashes { crash.kind is :crash }

pub fn Timetable.new(outages: [Outage], rota: Rota) -> Timetable {
  var timetable = Timetable {
    crashes: outages.filter(each => each.kind is :crash).sorted_by(each => (each.at, each.server)),
    restarts: Restarts.new(outages, rota.phases.size),
  }

  timetable.reschedule(0, rota)
  timetable
}

// This has to follow any crash, and any change to which servers are available, since a restart
// waits for those.
pub fn Timetable.reschedule(edit self, now: Int, rota: Rota) {
  restart_at = max(@restarts.next(rota)?.at else unscheduled, now)
  @next_at = min(@next_crash_at() else unscheduled, restart_at)
}

pub fn Timetable.next_crash_at(self) -> Int? { @crashes.get(@crashed)?.at }

pub fn Timetable.take_crash(edit self) -> Outage {
  proved require @crashed < @crashes.size

  @crashed += 1
  @crashes[@crashed - 1]
}
