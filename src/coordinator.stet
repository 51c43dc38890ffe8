// Watches the heaps, and asks the rota for turns.
import ./forecast { Line, Meter, TurnLength, waiting_servers }
import ./rota { Rota, Waiting, is_available }
import ./server { Server }
import ./setup { Setup }
import ./units { Bytes }

// These scale with the group's own times, so that they suit pauses of any length.
const looks_per_pause = 32
const turns_remembered = 4

type Watch { meter: Meter, survived: Bytes }

pub type Coordinator {
  watches: List<Watch>,
  turn_length: TurnLength,
  look_interval: Int,
  next_look: Int,
}

pub fn Coordinator.new(setup: Setup, now: Int) -> Coordinator {
  shortest_pause = setup.pause_for(setup.resident)
  watch = Watch { meter: Meter.new(now, setup.resident), survived: setup.resident }
  Coordinator {
    watches: List.filled(setup.servers, watch),
    turn_length: TurnLength.new(setup.drain_limit + shortest_pause),
    look_interval: shortest_pause.ceil_div(looks_per_pause),
    next_look: now,
  }
}

// Begins every turn that's due and that the rota allows, and returns those servers.
pub fn Coordinator.look(edit self, now: Int, servers: [Server], edit rota: Rota) -> List<Size> {
  if now < @next_look { return [] }
  @next_look = now + @look_interval
  @read_meters(now, servers, rota)

  available = rota.available()
  if available <= rota.required { return [] }
  line = Line {
    slots: servers.size - rota.required,
    away: servers.size - available,
    turn_length: @turn_length.expected,
  }

  var waiting = waiting_servers(@forecasts(servers, rota), line), begun = List<Size>()
  while rota.begin_turn(waiting) is some(server) {
    waiting.retain(each => each.server != server)
    begun.push(server)
  }

  begun
}

fn Coordinator.read_meters(edit self, now: Int, servers: [Server], rota: Rota) {
  memory = turns_remembered * @turn_length.expected
  for index, server in servers {
    edit watch = @watches[index]
    if is_available(rota.phases[index]) {
      watch.meter.read(now, server.heap.used, memory)
    } else {
      watch.meter.skip_to(now, server.heap.used)
    }
  }
}

// A heap that hasn't grown since its last collection is left out, or an idle server with little
// room would collect over and over.
fn Coordinator.forecasts(self, servers: [Server], rota: Rota) -> List<Waiting> {
  var forecasts = List<Waiting>()
  for server, watch in @watches {
    heap = servers[server].heap
    if not is_available(rota.phases[server]) or heap.used == watch.survived { continue }
    if watch.meter.fills_in(heap.free()) is some(fills_in) {
      forecasts.push(Waiting { server, fills_in })
    }
  }

  forecasts
}

pub fn Coordinator.note_turn_ended(edit self, length: Int) { @turn_length.record(length) }

// The next look isn't put off, since somebody may be waiting for this server to come back.
pub fn Coordinator.note_pause_ended(edit self, now: Int, server: Size, survived: Bytes) {
  edit watch = @watches[server]
  watch.meter.skip_to(now, survived)
  watch.survived = survived
  @next_look = now
}
