// Replays a trace against a group of servers, by jumping from one event to the next.
//
// Within one microsecond, running requests take their steps, oldest first, and then new requests
// arrive.
import ./ledger { Ledger, Outcome }
import ./server { Server }
import ./setup { Setup }
import ./trace { Request, Trace }
import ./units { Bytes }

// Only pauses can take the clock this far, which is some 73,000 years.
const max_clock = 1 << 61

pub data ClockOverflow {}

pub data Collection { server: Size, paused_at: Int, pause: Int, copied: Bytes }

pub data Replay {
  outcomes: List<Outcome>,  // One for each of the trace's requests, in the same order.
  collections: List<Collection>,
}

// When a worker next has something to do. A pause doesn't go looking for its server's steps. Each
// finds out as it comes due, since `paused_for` is then out of date, and is put off by the
// difference.
type Step { due: Int, request: Size, server: Size, worker: Size, paused_for: Int }

fn is_earlier(a: Step, b: Step) -> Bool {
  a.due < b.due or (a.due == b.due and a.request < b.request)
}

// A server's pauses so far, including all of one that's under way.
type Pauses { total: Int = 0, last_ends_at: Int = 0 }

type Group {
  setup: Setup,
  requests: [Request],
  servers: List<Server>,
  pauses: List<Pauses>,
  ledger: Ledger,
  now: Int = 0,
  steps: Heap<Step> = Heap(),
  next_in_rotation: Size = 0,
  collections: List<Collection> = [],
}

pub fn run(trace: Trace, setup: Setup) -> Replay {
  var group = Group {
    setup,
    requests: trace.requests,
    servers: List.filled(setup.servers, Server.new(setup)),
    pauses: List.filled(setup.servers, Pauses {}),
    ledger: Ledger.new(trace.requests.size),
  }

  var arrived = 0
  while group.next_event(arrived) is some(now) {
    group.now = now
    if group.steps.peek()?.due == now {
      group.take_step()
    } else {
      group.admit(arrived)
      arrived += 1
    }
  }

  Replay { outcomes: group.ledger.close(), collections: take group.collections }
}

fn earlier(a: Int?, b: Int?) -> Int? {
  first = a else return b
  min(first, b else first)
}

fn Group.next_event(self, arrived: Int) -> Int? {
  earlier(@steps.peek()?.due, @requests.get(arrived)?.arrival)
}

// The balancer picks the server with the fewest unfinished requests, and rotates through ties. It
// isn't told when a server stops without warning.
fn Group.choose_server(self) -> Size {
  var best = @next_in_rotation, server = @next_in_rotation
  for _ in 0..@servers.size {
    if @servers[server].unfinished < @servers[best].unfinished { best = server }
    server = @server_after(server)
  }

  best
}

fn Group.server_after(self, server: Size) -> Size {
  if server + 1 == @servers.size { 0 } else { server + 1 }
}

fn Group.admit(edit self, request: Size) {
  server = @choose_server()
  @next_in_rotation = @server_after(server)
  if @servers[server].accept(request) is some(worker) { @schedule(server, worker, 0) }
}

fn Group.schedule(edit self, server: Size, worker: Size, work: Int) {
  pauses = @pauses[server]
  due = max(@now, pauses.last_ends_at) + work
  request = @servers[server].request_of(worker)
  @steps.push(Step { due, request, server, worker, paused_for: pauses.total }, is_earlier)
}

fn Group.take_step(edit self) {
  step = @steps.pop(is_earlier) else panic("a step was due")
  Step { request, server, worker, .. } = step
  paused_for = @pauses[server].total
  if paused_for > step.paused_for {
    @steps.push(Step { ..step, due: @now + paused_for - step.paused_for, paused_for }, is_earlier)
    return
  }

  match @servers[server].step(worker, @requests[request]) {
    :works_for(work) => @schedule(server, worker, work)
    :needs_collection => {
      @collect(server)
      @schedule(server, worker, 0)
    }
    :ends(ending) => {
      @ledger.settle(request, Outcome { ending, server, ended_at: @now })
      if @servers[server].release(worker) { @schedule(server, worker, 0) }
    }
  }
}

fn Group.collect(edit self, server: Size) {
  copied = @servers[server].heap.collect()
  pause = @setup.pause_for(copied)
  if pause > max_clock - @now { fail ClockOverflow {} }

  @pauses[server] = Pauses { total: @pauses[server].total + pause, last_ends_at: @now + pause }
  @collections.push(Collection { server, paused_at: @now, pause, copied })
}
