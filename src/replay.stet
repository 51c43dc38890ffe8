// Replays a trace against a group of servers, by jumping from one event to the next.
//
// Within one microsecond, pauses and drains end first. Then running requests take their steps,
// oldest first, new requests arrive, and last the coordinator may begin turns.
import ./agenda { Agenda, Event }
import ./coordinator { Coordinator }
import ./ledger { Ledger, Outcome }
import ./rota { Rota, is_draining, is_on_turn }
import ./server { Server }
import ./setup { Setup }
import ./trace { Request, Trace }
import ./units { Bytes }

// Only pauses can take the clock this far, which is some 73,000 years.
const max_clock = 1 << 61

pub data ClockOverflow {}

pub type Policy = uncoordinated | coordinated
pub type Cause = planned | forced

pub data Collection { cause: Cause, server: Size, paused_at: Int, pause: Int, copied: Bytes }
pub data Turn { server: Size, began_at: Int }

pub data Replay {
  outcomes: List<Outcome>,  // One for each of the trace's requests, in the same order.
  collections: List<Collection>,
  turns: List<Turn>,
  called_off: Int,  // How many of those turns.
  fewest_available: Int,
}

// When a worker next has something to do, on its server's own clock. That clock stops during a
// pause, which puts off all of the server's steps without touching them.
type Step { due: Int, request: Size, worker: Size }

fn is_earlier(a: Step, b: Step) -> Bool { (a.due, a.request) < (b.due, b.request) }

// A step's rank in the agenda is its request, so the end of a drain or a pause comes before any.
const alarm_rank = -1

type Timing {
  steps: Heap<Step> = Heap(),
  paused_for: Int = 0,  // How far the server's clock is behind, once its latest pause is over.
  resumes_at: Int = 0,
  turn_began_at: Int = 0,
}

type Group {
  setup: Setup,
  requests: [Request],
  servers: List<Server>,
  timings: List<Timing>,
  rota: Rota,
  coordinator: Coordinator,
  ledger: Ledger,
  now: Int,
  arrived: Size = 0,
  ended: Size = 0,
  agenda: Agenda,
  next_in_rotation: Size = 0,
  collections: List<Collection> = [],
  turns: List<Turn> = [],
  called_off: Int = 0,
  fewest_available: Int,
}

pub fn run(trace: Trace, setup: Setup, policy: Policy) -> Replay {
  claim if succeeds { result.outcomes.size == trace.requests.size }

  start = trace.requests.first()?.arrival else 0
  var group = Group {
    setup,
    requests: trace.requests,
    servers: List.filled(setup.servers, Server.new(setup)),
    timings: List.filled(setup.servers, Timing {}),
    rota: Rota.new(setup.servers, setup.required),
    coordinator: Coordinator.new(setup, start),
    ledger: Ledger.new(trace.requests.size),
    now: start,
    agenda: Agenda.new(setup.servers),
    fewest_available: setup.servers,
  }

  while group.next_event() is some(due) {
    // A new turn may have an event before `due`.
    if due > group.now and policy is :coordinated and group.begin_turns() { continue }
    group.handle_event(due)
  }

  Replay {
    outcomes: group.ledger.close(),
    collections: take group.collections,
    turns: take group.turns,
    called_off: group.called_off,
    fewest_available: group.fewest_available,
  }
}

// The replay ends with its last request, even if a server is still away.
fn Group.next_event(self) -> Int? {
  if @ended == @requests.size { return none }
  arrival = @requests.get(@arrived)?.arrival else return @agenda.first()?.due
  min(arrival, @agenda.first()?.due else arrival)
}

fn Group.handle_event(edit self, due: Int) {
  @now = due
  if @agenda.first() is some(event) and event.due == due {
    if event.rank == alarm_rank { @end_phase(event.server) } else { @take_step(event.server) }
    @update_agenda(event.server)
  } else {
    @admit(@arrived)
    @arrived += 1
  }
}

// This has to follow any change to a server's phase or steps.
fn Group.update_agenda(edit self, server: Size) {
  timing = @timings[server]
  step = timing.steps.peek()
    .map(first => Event { due: first.due + timing.paused_for, rank: first.request, server })
  event = match @rota.phases[server] {
    :serving => step
    :draining(_) => {
      limit = timing.turn_began_at + @setup.drain_limit
      if step is some(next) and next.due < limit {
        step
      } else {
        Event { due: limit, rank: alarm_rank, server }
      }
    }
    :collecting | :overrun | :stalled => Event { due: timing.resumes_at, rank: alarm_rank, server }
  }

  if event is some(next) { @agenda.set(next) } else { @agenda.clear(server) }
}

// The balancer picks the server with the fewest unfinished requests, and rotates through ties.
fn Group.choose_server(self) -> Size {
  var best: Size? = none, fewest = Int.max_value(), server = @next_in_rotation
  for _ in 0..@servers.size {
    if @servers[server].unfinished < fewest and not is_on_turn(@rota.phases[server]) {
      best = server
      fewest = @servers[server].unfinished
    }

    server = @server_after(server)
  }

  best else panic("the rota never gives every server a turn at once")
}

fn Group.server_after(self, server: Size) -> Size {
  if server + 1 == @servers.size { 0 } else { server + 1 }
}

fn Group.admit(edit self, request: Size) {
  server = @choose_server()
  @next_in_rotation = @server_after(server)
  worker = @servers[server].accept(request) else return
  @schedule(server, worker, 0)
  @update_agenda(server)
}

fn Group.schedule(edit self, server: Size, worker: Size, work: Int) {
  request = @servers[server].request_of(worker)
  edit timing = @timings[server]
  due = max(@now, timing.resumes_at) - timing.paused_for + work
  timing.steps.push(Step { due, request, worker }, is_earlier)
}

fn Group.take_step(edit self, server: Size) {
  Step { request, worker, .. } = @timings[server].steps.pop(is_earlier) else panic("a step was due")
  match @servers[server].step(worker, @requests[request]) {
    :works_for(work) => @schedule(server, worker, work)
    :needs_collection => {
      @collect_by_force(server)
      @schedule(server, worker, 0)
    }
    :ends(ending) => {
      @ledger.settle(request, Outcome { ending, server, ended_at: @now })
      @ended += 1
      if @servers[server].release(worker) { @schedule(server, worker, 0) }
      @collect_if_drained(server)
    }
  }
}

// Returns whether any turn began.
fn Group.begin_turns(edit self) -> Bool {
  begun = @coordinator.look(@now, @servers, edit @rota)
  for server in begun {
    @turns.push(Turn { server, began_at: @now })
    @timings[server].turn_began_at = @now
    @count_available()
    @collect_if_drained(server)
    @update_agenda(server)
  }

  not begun.is_empty()
}

fn Group.count_available(edit self) {
  @fewest_available = min(@fewest_available, @rota.available())
}

fn Group.end_phase(edit self, server: Size) {
  match @rota.phases[server] {
    :serving => panic("only a drain or a pause has an end")
    :draining(_) => @collect_as_planned(server)
    :stalled => @resume(server)
    :collecting | :overrun => {
      @coordinator.note_turn_ended(@now - @timings[server].turn_began_at)
      @resume(server)
    }
  }
}

fn Group.resume(edit self, server: Size) {
  @rota.end_pause(server)
  @coordinator.note_pause_ended(@now, server, @servers[server].heap.used)
}

fn Group.collect_if_drained(edit self, server: Size) {
  if @servers[server].unfinished == 0 and is_draining(@rota.phases[server]) {
    @collect_as_planned(server)
  }
}

fn Group.collect_as_planned(edit self, server: Size) {
  @rota.begin_planned_pause(server)
  @collect(server, :planned)
}

fn Group.collect_by_force(edit self, server: Size) {
  if @rota.begin_forced_pause(server) is some(recalled) {
    @called_off += 1
    @update_agenda(recalled)
  }

  @count_available()
  @collect(server, :forced)
}

fn Group.collect(edit self, server: Size, cause: Cause) {
  copied = @servers[server].heap.collect()
  pause = @setup.pause_for(copied)
  if pause > max_clock - @now { fail ClockOverflow {} }

  @timings[server].paused_for += pause
  @timings[server].resumes_at = @now + pause
  @collections.push(Collection { cause, server, paused_at: @now, pause, copied })
}
