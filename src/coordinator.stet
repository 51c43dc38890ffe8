// Watches the heaps, and asks the rota for turns.
import ./forecast { LargestRequest, Line, Meter, TurnLength, has_to_wait, predict, waiting_servers }
import ./rota { Phase, Rota, Waiting, is_available, is_draining_for_a_turn }
import ./server { Server }
import ./setup { Setup }
import ./trace { Request }
import ./units { Bytes }

// These scale with the group's own times, so that they suit pauses of any length.
const looks_per_pause = 32
const turns_remembered = 4

// A server that's due a turn but has no prediction goes after all that have one.
const never_fills = Int.max_value()

type Watch { meter: Meter, survived: Bytes }

fn Watch.sees_growth(self, server: Server) -> Bool { server.heap.used != @survived }

pub type Coordinator {
  watches: List<Watch>,
  turn_length: TurnLength,
  largest_request: LargestRequest,
  max_headroom: Bytes,  // So that one huge request can't have heaps collected while they're empty.
  drain_limit: Int,
  look_interval: Int,
  start: Int,  // When the first request arrives.
  next_look: Int,
  // The servers that are due a turn however much room they have, lowest first.
  pub readonly due: List<Size> = [],
}

pub fn Coordinator.new(setup: Setup, start: Int) -> Coordinator {
  claim result.due == []

  shortest_pause = setup.pause_for(setup.resident)
  watch = Watch { meter: Meter.new(start, setup.resident), survived: setup.resident }
  Coordinator {
    watches: List.filled(setup.servers, watch),
    turn_length: TurnLength.new(setup.drain_limit + shortest_pause),
    largest_request: LargestRequest.new(),
    max_headroom: (setup.heap - setup.resident) / 2,
    drain_limit: setup.drain_limit,
    look_interval: shortest_pause.ceil_div(looks_per_pause),
    start,
    next_look: start,
  }
}

// How much a heap needs to have free, to be safe from its next request.
fn Coordinator.headroom(self) -> Bytes { min(@largest_request.bytes(), @max_headroom) }

// How many bytes each server's heap held at the end of its last pause or outage.
pub spec fn Coordinator.survivors(self) -> [Bytes] { @watches.map(watch => watch.survived) }

spec fn Coordinator.has_grown(self, servers: [Server], server: Int) -> Bool {
  0 <= server < min(servers.size, @watches.size)
    and servers[server].heap.used != @watches[server].survived
}

// In how many microseconds a server is predicted to fill, if it could be given a turn.
pub spec fn Coordinator.prediction(self, servers: [Server], phases: [Phase], server: Int) -> Int? {
  watch = try @watches.get(server)
  heap = (try servers.get(server)).heap
  if phases.get(server) != :serving or heap.used == watch.survived { return none }
  predict(watch.meter, heap.capacity - heap.used, @headroom(), @turn_length.expected)
}

// The same for the first `count` servers, leaving out those that have none.
spec fn Coordinator.predictions(self, servers: [Server], phases: [Phase], count: Int) -> [Waiting] {
  claim every each in result {
    each.server < count and @prediction(servers, phases, each.server) == each.fills_in
  }

  claim every server in 0..count {
    if @prediction(servers, phases, server) is some(fills_in) {
      result.has(Waiting { server, fills_in })
    }
  }

  if count <= 0 { return [] }
  before = @predictions(servers, phases, count - 1)
  fills_in = @prediction(servers, phases, count - 1) else return before
  before + [Waiting { server: count - 1, fills_in }]
}

// It's due a turn, and could begin one now.
spec fn Coordinator.is_due(self, servers: [Server], phases: [Phase], server: Size) -> Bool {
  @due.has(server) and phases.get(server) == :serving and @has_grown(servers, server)
}

// Its prediction, or a time later than any if it has none.
spec fn Coordinator.fills_in(self, servers: [Server], phases: [Phase], server: Int) -> Int {
  @prediction(servers, phases, server) else never_fills
}

// It's short of time by its prediction, or it's due a turn.
spec fn Coordinator.waits(
  self,
  servers: [Server],
  phases: [Phase],
  line: Line,
  server: Size,
) -> Bool {
  predicted = @predictions(servers, phases, @watches.size)
  @is_due(servers, phases, server)
    or (@prediction(servers, phases, server) is some(fills_in)
      and has_to_wait(Waiting { server, fills_in }, predicted, line))
}

// Each of these servers fills no later than any that isn't listed before it.
spec fn goes_by_urgency(servers: [Size], forecasts: [Waiting]) -> Bool {
  every place, server in servers {
    any chosen in forecasts {
      chosen.server == server and every other in forecasts {
        chosen.fills_in <= other.fills_in or servers[..place].has(other.server)
      }
    }
  }
}

// Makes each server whose heap has grown due a turn, unless it's paused or down. If there's any,
// the next look isn't put off.
pub fn Coordinator.call_for_turns(edit self, now: Int, servers: [Server], rota: Rota) {
  claim every server: Size {
    @due.has(server)
      == (@has_grown(servers, server)
        and rota.phases.get(server) is some(:serving | :draining(_, _)))
  }

  claim @next_look == if @due.is_empty() { old @next_look } else { now }

  @due.clear()
  for server, watch in @watches {
    if watch.sees_growth(servers[server]) and rota.phases[server] is :serving | :draining(_, _) {
      @due.push(server)
    }
  }

  if not @due.is_empty() { @next_look = now }
}

// Begins every turn that's waited for and that the rota allows, and returns those servers.
pub fn Coordinator.look(edit self, now: Int, servers: [Server], edit rota: Rota) -> List<Size> {
  spec phases = old rota.phases

  // With none due, each turn goes to the server that's predicted to fill first, of all that are
  // still serving.
  claim if @due.is_empty() {
    goes_by_urgency(result, @predictions(servers, phases, @watches.size))
  }

  // If it's time to look, a server that waits gets its turn, unless the group can spare no more. No
  // other server gets one. Each turn goes to the one that will fill first, of those still waiting.
  claim if now >= old @next_look and phases.count(is_available) > rota.required {
    spec line = Line {
      slots: servers.size - rota.required,
      away: servers.size - phases.count(is_available),
      turn_length: @turn_length.expected,
    }

    every server: Size {
      if @waits(servers, phases, line, server) {
        (result.has(server) or rota.phases.count(is_available) == rota.required)
          and every place, chosen in result {
            @fills_in(servers, phases, chosen) <= @fills_in(servers, phases, server)
              or result[..place].has(server)
          }
      } else {
        not result.has(server)
      }
    }
  } else {
    result.is_empty()
  }

  // No server gets two turns.
  claim every server in result { result.count_of(server) == 1 }

  // A heap that hasn't grown gets no turn.
  claim @survivors() == (old self).survivors()
  claim every server in result {
    server < servers.size
      and server < @survivors().size
      and phases.get(server) == :serving
      and servers[server].heap.used != @survivors()[server]
  }

  claim @due == old @due
  claim terminates

  // Turns never leave the group short.
  claim rota.fewest_available >= min(old rota.fewest_available, rota.required)

  // Those servers begin to drain, and the rest are left alone.
  claim rota.phases.size == phases.size and rota.required == old rota.required
  claim every server, phase in rota.phases {
    if result.has(server) { is_draining_for_a_turn(phase) } else { phase == phases[server] }
  }

  if now < @next_look { return [] }
  @next_look = now + @look_interval
  @read_meters(now, servers, rota)

  available = rota.available()
  if available <= rota.required { return [] }
  line = Line {
    slots: servers.size - rota.required,
    away: servers.size - available,
    turn_length: @turn_length.expected,
  }

  var waiting = @waiting(servers, rota, line), begun = List<Size>()
  spec before = rota
  spec all_waiting = waiting
  while rota.begin_turn(waiting) is some(server) {
    invariant rota.phases.size == before.phases.size and rota.required == before.required
    invariant rota.phases.count(is_available) >= rota.required
    invariant rota.fewest_available >= min(before.fewest_available, rota.required)
    invariant every each in waiting { all_waiting.has(each) and not begun.has(each.server) }
    invariant every each in all_waiting { waiting.has(each) or begun.has(each.server) }
    invariant every other, phase in rota.phases {
      if begun.has(other) { is_draining_for_a_turn(phase) } else { phase == before.phases[other] }
    }

    invariant goes_by_urgency(begun, all_waiting)
    decreases rota.phases.count(is_available)

    waiting.retain(each => each.server != server)
    begun.push(server)
  }

  begun
}

fn Coordinator.read_meters(edit self, now: Int, servers: [Server], rota: Rota) {
  claim @survivors() == (old self).survivors()

  memory = turns_remembered * @turn_length.expected
  for index, server in servers {
    edit watch = @watches[index]
    if is_available(rota.phases[index]) {
      watch.meter.read(now, server.heap.used, memory)
    } else {
      watch.meter.skip_to(now, server.heap.used)
    }
  }
}

// The servers that are short of time, and then those that are due. One that's both is listed twice,
// which saves a search. That's safe, since both entries have the same time, and `look` removes all
// of a server's entries when its turn begins.
fn Coordinator.waiting(self, servers: [Server], rota: Rota, line: Line) -> List<Waiting> {
  claim every each in result {
    @waits(servers, rota.phases, line, each.server)
      and each.fills_in == @fills_in(servers, rota.phases, each.server)
  }

  claim every server: Size {
    if @waits(servers, rota.phases, line, server) {
      result.has(Waiting { server, fills_in: @fills_in(servers, rota.phases, server) })
    }
  }

  var waiting = waiting_servers(@forecasts(servers, rota), line)
  spec short_of_time = waiting
  for index, server in @due {
    invariant every each: Waiting {
      waiting.has(each)
        == (short_of_time.has(each)
          or (@due[..index].has(each.server)
            and @is_due(servers, rota.phases, each.server)
            and each.fills_in == @fills_in(servers, rota.phases, each.server)))
    }

    if @can_take_turn(servers, rota, server) {
      waiting.push(Waiting { server, fills_in: @forecast(servers, server) else never_fills })
    }
  }

  waiting
}

fn Coordinator.forecasts(self, servers: [Server], rota: Rota) -> List<Waiting> {
  claim result == @predictions(servers, rota.phases, @watches.size)

  var forecasts = List<Waiting>()
  for server in 0..@watches.size {
    if @can_take_turn(servers, rota, server) and @forecast(servers, server) is some(fills_in) {
      forecasts.push(Waiting { server, fills_in })
    }
  }

  forecasts
}

// Its heap has to have grown, or an idle server with little room would collect over and over.
fn Coordinator.can_take_turn(self, servers: [Server], rota: Rota, server: Size) -> Bool {
  is_available(rota.phases[server]) and @watches[server].sees_growth(servers[server])
}

// In how many microseconds the server should fill.
fn Coordinator.forecast(self, servers: [Server], server: Size) -> Int? {
  predict(@watches[server].meter, servers[server].heap.free(), @headroom(), @turn_length.expected)
}

// No room is kept for a request that outlasts a drain, since an early turn would only pause it too.
pub fn Coordinator.note_request_finished(edit self, request: Request) {
  @largest_request.record(if request.work <= @drain_limit { request.bytes } else { 0 })
}

pub fn Coordinator.note_turn_ended(edit self, length: Int) { @turn_length.record(length) }

// The next look isn't put off, since somebody may be waiting for this server to come back.
pub fn Coordinator.note_server_back(edit self, now: Int, server: Size, survived: Bytes) {
  claim @survivors() == (old self).survivors().with_item_at(server, survived)
  claim every other: Size {
    @due.has(other) == ((old @due).has(other) and other != server)
  }

  // An outage can end before any traffic, and that lull would make a heap seem slow to fill.
  since = max(now, @start)
  edit watch = @watches[server]
  watch.meter.skip_to(since, survived)
  watch.survived = survived
  @next_look = since

  // One collection or outage is enough, whatever it was for.
  @due.retain(each => each != server)
}
