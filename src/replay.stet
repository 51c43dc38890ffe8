// Replays a trace against a group of servers, by jumping from one event to the next.
//
// Within one microsecond, pauses and drains end first. Then running requests take their steps,
// oldest first, new requests arrive, and last the coordinator may begin turns.
import ./coordinator { Coordinator }
import ./ledger { Ledger, Outcome }
import ./rota { Rota, is_draining, is_on_turn }
import ./server { Server }
import ./setup { Setup }
import ./trace { Request, Trace }
import ./units { Bytes }

// Only pauses can take the clock this far, which is some 73,000 years.
const max_clock = 1 << 61

pub data ClockOverflow {}

pub type Policy = uncoordinated | coordinated
pub type Cause = planned | forced

pub data Collection { cause: Cause, server: Size, paused_at: Int, pause: Int, copied: Bytes }
pub data Turn { server: Size, began_at: Int }

pub data Replay {
  outcomes: List<Outcome>,  // One for each of the trace's requests, in the same order.
  collections: List<Collection>,
  turns: List<Turn>,
  called_off: Int,  // How many of those turns.
  fewest_available: Int,
}

// When a worker next has something to do. A pause doesn't go looking for its server's steps. Each
// finds out as it comes due, since `paused_for` is then out of date, and is put off by the
// difference.
type Step { due: Int, request: Size, server: Size, worker: Size, paused_for: Int }

fn is_earlier(a: Step, b: Step) -> Bool {
  a.due < b.due or (a.due == b.due and a.request < b.request)
}

// The end of a server's drain or pause. It's ignored if the server's timing has moved on.
type Alarm { due: Int, server: Size }

fn rings_first(a: Alarm, b: Alarm) -> Bool { (a.due, a.server) < (b.due, b.server) }

type Timing {
  paused_for: Int = 0,  // In all, including the whole of a pause that's under way.
  resumes_at: Int = 0,
  turn_began_at: Int = 0,
  alarm_due: Int? = none,
}

type Group {
  setup: Setup,
  requests: [Request],
  servers: List<Server>,
  timings: List<Timing>,
  rota: Rota,
  coordinator: Coordinator,
  ledger: Ledger,
  now: Int,
  arrived: Size = 0,
  steps: Heap<Step> = Heap(),
  alarms: Heap<Alarm> = Heap(),
  next_in_rotation: Size = 0,
  collections: List<Collection> = [],
  turns: List<Turn> = [],
  called_off: Int = 0,
  fewest_available: Int,
}

pub fn run(trace: Trace, setup: Setup, policy: Policy) -> Replay {
  start = trace.requests.first()?.arrival else 0
  var group = Group {
    setup,
    requests: trace.requests,
    servers: List.filled(setup.servers, Server.new(setup)),
    timings: List.filled(setup.servers, Timing {}),
    rota: Rota.new(setup.servers, setup.required),
    coordinator: Coordinator.new(setup, start),
    ledger: Ledger.new(trace.requests.size),
    now: start,
    fewest_available: setup.servers,
  }

  while group.next_event() is some(due) {
    // A new turn sets an alarm, which may ring before `due`.
    if due > group.now and policy is :coordinated and group.begin_turns() { continue }
    group.handle_event(due)
  }

  Replay {
    outcomes: group.ledger.close(),
    collections: take group.collections,
    turns: take group.turns,
    called_off: group.called_off,
    fewest_available: group.fewest_available,
  }
}

fn earlier(a: Int?, b: Int?) -> Int? {
  first = a else return b
  min(first, b else first)
}

// The replay ends with its last request, even if a server is still away.
fn Group.next_event(self) -> Int? {
  for_requests = try earlier(@steps.peek()?.due, @requests.get(@arrived)?.arrival)
  earlier(for_requests, @alarms.peek()?.due)
}

fn Group.handle_event(edit self, due: Int) {
  @now = due
  if @alarms.peek()?.due == due {
    @ring_alarm()
  } else if @steps.peek()?.due == due {
    @take_step()
  } else {
    @admit(@arrived)
    @arrived += 1
  }
}

// The balancer picks the server with the fewest unfinished requests, and rotates through ties.
fn Group.choose_server(self) -> Size {
  var best: Size? = none, fewest = Int.max_value(), server = @next_in_rotation
  for _ in 0..@servers.size {
    if @servers[server].unfinished < fewest and not is_on_turn(@rota.phases[server]) {
      best = server
      fewest = @servers[server].unfinished
    }

    server = @server_after(server)
  }

  best else panic("the rota never gives every server a turn at once")
}

fn Group.server_after(self, server: Size) -> Size {
  if server + 1 == @servers.size { 0 } else { server + 1 }
}

fn Group.admit(edit self, request: Size) {
  server = @choose_server()
  @next_in_rotation = @server_after(server)
  if @servers[server].accept(request) is some(worker) { @schedule(server, worker, 0) }
}

fn Group.schedule(edit self, server: Size, worker: Size, work: Int) {
  Timing { paused_for, resumes_at, .. } = @timings[server]
  due = max(@now, resumes_at) + work
  request = @servers[server].request_of(worker)
  @steps.push(Step { due, request, server, worker, paused_for }, is_earlier)
}

fn Group.take_step(edit self) {
  step = @steps.pop(is_earlier) else panic("a step was due")
  Step { request, server, worker, .. } = step
  paused_for = @timings[server].paused_for
  if paused_for > step.paused_for {
    @steps.push(Step { ..step, due: @now + paused_for - step.paused_for, paused_for }, is_earlier)
    return
  }

  match @servers[server].step(worker, @requests[request]) {
    :works_for(work) => @schedule(server, worker, work)
    :needs_collection => {
      if @rota.begin_forced_pause(server) { @called_off += 1 }
      @count_available()
      @collect(server, :forced)
      @schedule(server, worker, 0)
    }
    :ends(ending) => {
      @ledger.settle(request, Outcome { ending, server, ended_at: @now })
      if @servers[server].release(worker) { @schedule(server, worker, 0) }
      @collect_if_drained(server)
    }
  }
}

// Returns whether any turn began.
fn Group.begin_turns(edit self) -> Bool {
  begun = @coordinator.look(@now, @servers, edit @rota)
  for server in begun {
    @turns.push(Turn { server, began_at: @now })
    @timings[server].turn_began_at = @now
    @set_alarm(server, @now + @setup.drain_limit)
    @count_available()
    @collect_if_drained(server)
  }

  not begun.is_empty()
}

fn Group.count_available(edit self) {
  @fewest_available = min(@fewest_available, @rota.available())
}

fn Group.set_alarm(edit self, server: Size, due: Int) {
  @timings[server].alarm_due = due
  @alarms.push(Alarm { due, server }, rings_first)
}

fn Group.ring_alarm(edit self) {
  Alarm { due, server } = @alarms.pop(rings_first) else panic("an alarm was due")
  if @timings[server].alarm_due != due { return }

  match @rota.phases[server] {
    :serving => {}  // Its turn was called off, or this alarm was set twice.
    :draining(_) => @collect_as_planned(server)
    :stalled => @resume(server)
    :collecting | :overrun => {
      @coordinator.note_turn_ended(@now - @timings[server].turn_began_at)
      @resume(server)
    }
  }
}

fn Group.resume(edit self, server: Size) {
  @rota.end_pause(server)
  @coordinator.note_pause_ended(@now, server, @servers[server].heap.used)
}

fn Group.collect_if_drained(edit self, server: Size) {
  if @servers[server].unfinished == 0 and is_draining(@rota.phases[server]) {
    @collect_as_planned(server)
  }
}

fn Group.collect_as_planned(edit self, server: Size) {
  @rota.begin_planned_pause(server)
  @collect(server, :planned)
}

fn Group.collect(edit self, server: Size, cause: Cause) {
  copied = @servers[server].heap.collect()
  pause = @setup.pause_for(copied)
  if pause > max_clock - @now { fail ClockOverflow {} }

  @timings[server].paused_for += pause
  @timings[server].resumes_at = @now + pause
  @set_alarm(server, @now + pause)
  @collections.push(Collection { cause, server, paused_at: @now, pause, copied })
}
