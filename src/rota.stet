// Who may leave the group to collect, and when. The spec's rules about turns are all kept here, so
// a bad forecast can make a replay slow, but can't make it break them.

pub type Phase =
  | serving
  | draining(turn: Int)  // For a turn or a restart. Drains are numbered in the order they begin.
  | collecting           // It's in a planned pause.
  | overrun              // It filled up as it drained, and is in a forced pause.
  | stalled              // It filled up as it served, and is in a forced pause.
  | down                 // It's in an outage.

pub fn is_available(phase: Phase) -> Bool { phase is :serving }
pub fn is_draining(phase: Phase) -> Bool { phase is :draining(_) }

pub fn is_on_turn(phase: Phase) -> Bool { phase is :draining(_) | :collecting | :overrun }

// The balancer sends nothing to a server that's down or on its turn. It isn't told about a stall.
pub fn takes_requests(phase: Phase) -> Bool { phase is :serving | :stalled }

// A server that wants a turn, and in how many microseconds it's predicted to fill.
pub data Waiting { server: Size, fills_in: Int }

pub type Rota { pub readonly phases: List<Phase>, pub readonly required: Int, turns: Int = 0 }
  // Turns alone never account for more servers than the group can spare.
  claim @phases.count(is_on_turn) <= @phases.size - @required
  // Nobody is left draining while the group is short, whatever made it so.
  claim @phases.count(is_draining) == 0 or @phases.count(is_available) >= @required
  // A turn that begins has a higher number than any before it.
  claim every phase in @phases {
    if phase is :draining(turn) { turn < @turns }
  }

pub fn Rota.new(servers: Size, required: Int) -> Rota {
  require required <= servers
  claim result.required == required and result.phases.size == servers
  claim every phase in result.phases { phase is :serving }

  Rota { phases: List.filled(servers, :serving), required }
}

pub fn Rota.available(self) -> Int { @phases.count(is_available) }

// Starts draining the next server, if one is waiting and the group can spare it.
pub fn Rota.begin_turn(edit self, waiting: [Waiting]) -> Size? {
  claim (result is not none)
    == (waiting.size > 0 and (old @phases).count(phase => phase is :serving) > @required)
  claim if result is some(server) {
    any chosen in waiting {
      chosen.server == server and every other in waiting { chosen.fills_in <= other.fills_in }
    }
  }

  claim if result is some(server) {
    (old @phases)[server] is :serving
      and @phases == (old @phases).with_item_at(server, :draining(old @turns))
      and @phases.count(phase => phase is :serving) >= @required
  } else {
    @phases == old @phases
  }

  claim @required == old @required

  if @available() <= @required { return none }
  server = (try waiting.min_by(each => each.fills_in)).server
  if @phases[server] is not :serving { panic("only a server that's serving can wait for a turn") }
  @phases[server] = :draining(@turns)
  @turns += 1
  server
}

// From here until the server goes down, the rota treats a restart as a turn.
pub fn Rota.begin_restart(edit self, server: Size) {
  proved require server < @phases.size and @phases[server] is :serving
  proved require @phases.count(is_available) > @required
  claim @phases == (old @phases).with_item_at(server, :draining(old @turns))
  claim @phases.count(phase => phase is :serving) >= @required
  claim @required == old @required

  @phases[server] = :draining(@turns)
  @turns += 1
}

pub fn Rota.go_down(edit self, server: Size) {
  require 0 <= server < @phases.size and @phases[server] is :draining(_)
  claim @phases == (old @phases).with_item_at(server, :down)
  claim @phases.count(phase => phase is :serving) >= @required
  claim @required == old @required

  @phases[server] = :down
}

pub fn Rota.begin_planned_pause(edit self, server: Size) {
  require 0 <= server < @phases.size and @phases[server] is :draining(_)
  claim @phases == (old @phases).with_item_at(server, :collecting)
  claim @phases.count(phase => phase is :serving) >= @required
  claim @required == old @required

  @phases[server] = :collecting
}

// All that a forced pause or a crash on one server does to the others.
spec fn is_interruption(before: Rota, after: Rota, server: Size, recalled: Size?) -> Bool {
  after.required == before.required
    and after.phases.size == before.phases.size
    and (every other, phase in before.phases {
      other == server or recalled == other or after.phases[other] == phase
    })
    and if recalled is some(back) {
      // A drain is only called off if the group needs that server, and it's the latest one.
      before.phases.get(back) is some(:draining(last))
        and after.phases[back] is :serving
        and after.phases.count(phase => phase is :serving) == after.required
        and every phase in after.phases {
          if phase is :draining(turn) { turn <= last }
        }
    } else {
      true
    }
}

// Returns the server whose drain is called off, if any.
pub fn Rota.begin_forced_pause(edit self, server: Size) -> Size? {
  require 0 <= server < @phases.size and @phases[server] is :serving | :draining(_)
  claim @phases[server] == if (old @phases)[server] is :serving { :stalled } else { :overrun }
  claim is_interruption(old self, self, server, result)

  @interrupt(server, if @phases[server] is :serving { :stalled } else { :overrun })
}

// Returns the server whose drain is called off, if any.
pub fn Rota.crash(edit self, server: Size) -> Size? {
  require 0 <= server < @phases.size
  claim @phases[server] is :down
  claim is_interruption(old self, self, server, result)

  @interrupt(server, :down)
}

// Nothing can refuse a forced pause or a crash. If it leaves the group short, the draining server
// that began last goes back to work, since it was the least urgent. Returns that server.
fn Rota.interrupt(edit self, server: Size, next: Phase) -> Size? {
  proved require server < @phases.size
  proved require next is :stalled | :down or (next is :overrun and is_draining(@phases[server]))

  @phases[server] = next
  if @phases.count(is_available) >= @required or @phases.count(is_draining) == 0 { return none }

  latest = @phases.find_max_by(turn_number) else panic("a server is draining")
  @phases[latest] = :serving
  latest
}

// Sorts every server that isn't draining before those that are.
fn turn_number(phase: Phase) -> (Bool, Int) {
  if phase is :draining(turn) { (true, turn) } else { (false, 0) }
}

// An outage ends just as a pause does.
pub fn Rota.end_pause(edit self, server: Size) {
  require 0 <= server < @phases.size
  require @phases[server] is :collecting | :overrun | :stalled | :down
  claim @phases == (old @phases).with_item_at(server, :serving) and @required == old @required

  @phases[server] = :serving
}
