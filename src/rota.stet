// Who may leave the group to collect, and when. The spec's rules about turns are all kept here, so
// a bad forecast can make a replay slow, but can't make it break them.

// What a server drains for.
pub type Purpose = turn | restart

pub type Phase =
  | serving
  | draining(Purpose, drain: Int)  // Drains are numbered in the order that they begin.
  | collecting                     // It's in a planned pause.
  | overrun(Purpose)               // It filled up as it drained, and is in a forced pause.
  | stalled                        // It filled up as it served, and is in a forced pause.
  | down                           // It's in an outage.

pub fn is_available(phase: Phase) -> Bool { phase is :serving }
pub fn is_draining_for_a_turn(phase: Phase) -> Bool { phase is :draining(:turn, _) }

// It's draining for a turn or a restart, or is in the pause that ended that drain.
fn is_withdrawn(phase: Phase) -> Bool { phase is :draining(_, _) | :collecting | :overrun(_) }

// The balancer sends nothing to a server that's down or withdrawn. It isn't told about a stall.
pub fn takes_requests(phase: Phase) -> Bool { phase is :serving | :stalled }

// A server that wants a turn, and in how many microseconds it's predicted to fill.
pub data Waiting { server: Size, fills_in: Int }

pub type Rota {
  pub readonly phases: List<Phase>,
  pub readonly required: Int,
  pub readonly fewest_available: Int,  // So far.
  pub readonly turns_called_off: Int = 0,
  drains: Int = 0,
}
  claim @fewest_available <= @phases.count(is_available)
  // Turns and restarts alone never account for more servers than the group can spare.
  claim @phases.count(is_withdrawn) <= @phases.size - @required
  // Nobody is left draining for a turn while the group is short, whatever made it so.
  claim @phases.count(is_draining_for_a_turn) == 0 or @phases.count(is_available) >= @required
  // A drain that begins has a higher number than any before it.
  claim every phase in @phases {
    if phase is :draining(_, drain) { drain < @drains }
  }

pub fn Rota.new(servers: Size, required: Int) -> Rota {
  require required <= servers
  claim result.required == required and result.phases.size == servers
  claim every phase in result.phases { phase is :serving }

  Rota { phases: List.filled(servers, :serving), required, fewest_available: servers }
}

pub fn Rota.available(self) -> Int { @phases.count(is_available) }

// Starts draining the next server, if one is waiting and the group can spare it.
pub fn Rota.begin_turn(edit self, waiting: [Waiting]) -> Size? {
  claim (result is not none)
    == (waiting.size > 0 and (old @phases).count(phase => phase is :serving) > @required)
  claim if result is some(server) {
    any chosen in waiting {
      chosen.server == server and every other in waiting { chosen.fills_in <= other.fills_in }
    }
  }

  claim if result is some(server) {
    (old @phases)[server] is :serving
      and @phases == (old @phases).with_item_at(server, :draining(:turn, old @drains))
      and @phases.count(phase => phase is :serving) >= @required
  } else {
    @phases == old @phases
  }

  claim @required == old @required
  claim @fewest_available >= min(old @fewest_available, @required)

  if @available() <= @required { return none }
  server = (try waiting.min_by(each => each.fills_in)).server
  if @phases[server] is not :serving { panic("only a server that's serving can wait for a turn") }
  @begin_drain(server, :turn)
  server
}

pub fn Rota.begin_restart(edit self, server: Size) {
  proved require server < @phases.size and @phases[server] is :serving
  proved require @phases.count(is_available) > @required
  claim @phases == (old @phases).with_item_at(server, :draining(:restart, old @drains))
  claim @phases.count(phase => phase is :serving) >= @required
  claim @required == old @required

  @begin_drain(server, :restart)
}

fn Rota.begin_drain(edit self, server: Size, purpose: Purpose) {
  proved require @phases.get(server) == :serving and @phases.count(is_available) > @required

  @phases[server] = :draining(purpose, @drains)
  @drains += 1
  @fewest_available = min(@fewest_available, @phases.count(is_available))
}

// Ends a restart's drain, and returns whether its server went down. If the group is short, the
// server goes back to work instead.
pub fn Rota.try_to_go_down(edit self, server: Size) -> Bool {
  require 0 <= server < @phases.size and @phases[server] is :draining(:restart, _)
  claim result == ((old @phases).count(phase => phase is :serving) >= @required)
  claim @phases == (old @phases).with_item_at(server, if result { :down } else { :serving })
  claim if result { @phases.count(phase => phase is :serving) >= @required }
  claim @required == old @required

  can_be_spared = @available() >= @required
  @phases[server] = if can_be_spared { :down } else { :serving }
  can_be_spared
}

pub fn Rota.begin_planned_pause(edit self, server: Size) {
  require 0 <= server < @phases.size and @phases[server] is :draining(:turn, _)
  claim @phases == (old @phases).with_item_at(server, :collecting)
  claim @phases.count(phase => phase is :serving) >= @required
  claim @required == old @required

  @phases[server] = :collecting
}

// What takes a server away whether or not the group can spare it.
type Interruption = forced_pause | crash

table phase_after(cause: Interruption, phase: Phase) -> Phase {
  :forced_pause | :draining(purpose, _) => :overrun(purpose)
  :forced_pause | _                     => :stalled
  :crash        | _                     => :down
}

// The number of a drain that this may call off. A restart's drain can be far longer than the time
// between forced pauses, so if those called it off, it might start over for ever.
table drain_to_call_off(cause: Interruption, phase: Phase) -> Int? {
  _      | :draining(:turn, drain)    => drain
  :crash | :draining(:restart, drain) => drain
  _      | _                          => none
}

// All that a forced pause or a crash on one server does to the others.
spec fn is_interruption(before: Rota, after: Rota, server: Size, recalled: Size?) -> Bool {
  after.required == before.required
    and after.phases.size == before.phases.size
    and (every other, phase in before.phases {
      other == server or recalled == other or after.phases[other] == phase
    })
    and if recalled is some(back) {
      // A drain is only called off if the group needs that server, and no later turn goes on.
      before.phases.get(back) is some(:draining(_, last))
        and after.phases[back] is :serving
        and after.phases.count(phase => phase is :serving) <= after.required
        and every phase in after.phases {
          if phase is :draining(:turn, drain) { drain <= last }
        }
    } else {
      true
    }
}

// Returns the server whose turn is called off, if any.
pub fn Rota.begin_forced_pause(edit self, server: Size) -> Size? {
  require 0 <= server < @phases.size and @phases[server] is :serving | :draining(_, _)
  claim @phases[server]
    == if (old @phases)[server] is :draining(purpose, _) { :overrun(purpose) } else { :stalled }
  claim is_interruption(old self, self, server, result)

  // Another server's restart goes on draining, and calling off one turn is always enough.
  claim if result is some(back) {
    (old @phases)[back] is :draining(:turn, _)
      and @phases.count(phase => phase is :serving) == @required
  }

  @interrupt(server, :forced_pause)
}

// Returns the server whose drain is called off, if any.
pub fn Rota.crash(edit self, server: Size) -> Size? {
  require 0 <= server < @phases.size
  claim @phases[server] is :down
  claim is_interruption(old self, self, server, result)

  // A restart goes on draining only if the group isn't short, or a later drain is called off.
  claim every phase in @phases {
    if phase is :draining(:restart, drain) {
      if result is some(back) {
        (old @phases)[back] is :draining(_, last) and drain <= last
      } else {
        @phases.count(each => each is :serving) >= @required
      }
    }
  }

  @interrupt(server, :crash)
}

// Nothing can refuse a forced pause or a crash. If the group is short afterward, it calls off the
// last to begin of the drains that it may, since that was the least urgent. Returns that server.
fn Rota.interrupt(edit self, server: Size, cause: Interruption) -> Size? {
  proved require server < @phases.size

  @phases[server] = phase_after(cause, @phases[server])
  var available = @phases.count(is_available)
  recalled = if available < @required { latest_drain(@phases, cause) } else { none }
  if recalled is some(back) {
    if @phases[back] is :draining(:turn, _) { @turns_called_off += 1 }
    @phases[back] = :serving
    available += 1
  }

  @fewest_available = min(@fewest_available, available)
  recalled
}

// The server whose drain began last, of those that this may call off.
fn latest_drain(phases: [Phase], cause: Interruption) -> Size? {
  if phases.all(phase => drain_to_call_off(cause, phase) is none) { return none }
  phases.find_max_by(phase => drain_order(drain_to_call_off(cause, phase)))
}

// Sorts every server that has no such drain before those that do.
fn drain_order(drain: Int?) -> (Bool, Int) {
  if drain is some(number) { (true, number) } else { (false, 0) }
}

// Ends a pause or an outage.
pub fn Rota.bring_back(edit self, server: Size) {
  require 0 <= server < @phases.size
  require @phases[server] is :collecting | :overrun(_) | :stalled | :down
  claim @phases == (old @phases).with_item_at(server, :serving) and @required == old @required

  @phases[server] = :serving
}
