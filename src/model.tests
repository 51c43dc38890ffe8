// A slow and plain replay, to check the real one against. It visits every microsecond, and counts
// bytes where the real one traces objects. It shares only the real one's types.
//
// It makes its own predictions, and so decides for itself who gets a turn, and when.
import ./ledger { Outcome }
import ./outage { Outage }
import ./replay { Cause, Collection, Policy, Replay, Turn }
import ./restarts { Restart }
import ./setup { Setup }
import ./trace { Request }

type Running {
  request: Size,
  worked: Int = 0,
  objects: Int = 0,
  held: Int = 0,
  retries: Bool = false,
}

// Drains are numbered in the order that they begin. One that's for no restart is for a turn.
type Drain { number: Int, began_at: Int, restart: Outage? }

type PlainServer {
  used: Int,
  pause_left: Int = 0,
  down_left: Int = 0,
  drain: Drain? = none,          // From when it's closed to requests until its pause ends.
  requests: List<Running> = [],  // Oldest first. Those past the number of workers are queued.
  survived: Int,
  is_due: Bool = false,  // From the setup's `collect_at` until it collects or goes down.
  // What the coordinator last saw of its heap, and how fast it has been filling.
  seen_at: Int,
  seen_used: Int,
  seen_for: Int = 0,
  rate: F64 = 0.0,
}

type Model {
  setup: Setup,
  requests: List<Request>,
  servers: List<PlainServer>,
  fewest_available: Int,
  called_off: Int = 0,
  now: Int = 0,
  last_chosen: Int = -1,
  outcomes: Map<Int, Outcome> = Map(),
  collections: List<Collection> = [],
  turns: List<Turn> = [],
  drains: Int = 0,
  to_restart: List<Outage>,  // Those that aren't done, in the order of the file.
  restarts: List<Restart> = [],
  turn_length: Int,
  turns_ended: Int = 0,
  finished: List<Request> = [],  // In the order that they finished.
  last_event: Int = -1,
  next_look: Int,
}

pub fn run(requests: [Request], setup: Setup, policy: Policy, outages: [Outage] = []) -> Replay {
  used = setup.resident
  seen_at = requests.first()?.arrival else 0
  var model = Model {
    setup,
    requests,
    servers: List.filled(setup.servers, PlainServer {
      used,
      survived: used,
      seen_at,
      seen_used: used,
    }),
    fewest_available: setup.servers,
    turn_length: setup.drain_limit + pause_to_copy(setup.resident, setup),
    next_look: seen_at,
    to_restart: outages.filter(outage => outage.kind is :restart),
  }

  while not model.is_over() {
    model.end_long_drains()
    model.take_steps()
    for server in 0..setup.servers {
      for outage in outages {
        is_now = (outage.at, outage.server, outage.kind) == (model.now, server, :crash)
        if is_now and not model.is_over() { model.crash(server, outage.length) }
      }
    }

    for index, request in requests {
      if request.arrival == model.now { model.arrive(index) }
    }

    if not model.is_over() { model.begin_restarts() }
    if setup.collect_at == model.now { model.prepare_for_a_sale() }
    if policy is :coordinated and model.is_time_to_look() { model.look() }
    model.pass_a_microsecond()
  }

  outcomes = List.filled_by(requests.size, index => model.outcomes.get(index) else panic("lost"))
  Model { collections, turns, called_off, fewest_available, restarts, .. } = model
  restarts_left = model.to_restart.size
  Replay { outcomes, collections, turns, called_off, fewest_available, restarts, restarts_left }
}

fn Model.is_over(self) -> Bool { @outcomes.size == @requests.size }
fn PlainServer.is_open(self) -> Bool { @drain is none and @down_left == 0 }
fn PlainServer.is_available(self) -> Bool { @is_open() and @pause_left == 0 }
fn PlainServer.is_draining(self) -> Bool { @drain is not none and @pause_left == 0 }
fn PlainServer.is_draining_for_a_turn(self) -> Bool { @is_draining() and @drain?.restart is none }
fn Model.available(self) -> Int { @servers.count(server => server.is_available()) }

fn pause_to_copy(bytes: Int, setup: Setup) -> Int {
  setup.base_pause + (bytes * 1_000_000 + setup.copy_rate - 1) / setup.copy_rate
}

fn Model.prepare_for_a_sale(edit self) {
  for edit server in @servers {
    server.is_due =
      server.used > server.survived and server.pause_left == 0 and server.down_left == 0
  }

  if @servers.any(server => server.is_due) {
    @last_event = @now
    @next_look = @now
  }
}

fn Model.is_time_to_look(self) -> Bool {
  @last_event == @now and @now >= @next_look and not @is_over()
}

fn Model.look(edit self) {
  @next_look = @now + (pause_to_copy(@setup.resident, @setup) + 31) / 32
  for edit server in @servers {
    if server.is_available() {
      // A rate takes some time to measure, so these bytes are left for the next look.
      if server.seen_at == @now { continue }
      past = min(server.seen_for, 4 * @turn_length)
      server.seen_for = past + @now - server.seen_at
      server.rate =
        (server.rate * F64(past) + F64(server.used - server.seen_used)) / F64(server.seen_for)
    }

    server.seen_at = @now
    server.seen_used = server.used
  }

  while @available() > @setup.required and @next_to_go() is some(server) { @begin_turn(server) }
}

fn Model.fills_in(self, server: PlainServer) -> Int? {
  free = @setup.heap - server.used
  recent = @finished.last_items(64 + @finished.size % 64)
  largest = recent.filter(each => each.work <= @setup.drain_limit).map(each => each.bytes).max()
  headroom = min(largest else 0, (@setup.heap - @setup.resident) / 2)
  var times = List<Int>()
  if (F64(free) / server.rate).to_int() is some(time) { times.push(time) }
  if free < headroom { times.push(@turn_length * free / headroom) }
  times.min()
}

// The server that will fill first goes, if it or any other is short of time. If none is, the due
// server that will fill first goes.
fn Model.next_to_go(self) -> Size? {
  var line = List<(Int, Size)>()
  for index, server in @servers {
    if server.is_available() and server.used > server.survived {
      if @fills_in(server) is some(fills_in) { line.push((fills_in, index)) }
    }
  }

  line.sort()
  var rounds = 1, away = @servers.size - @available()
  for (fills_in, _) in line {
    if away == @servers.size - @setup.required {
      rounds += 1
      away = 0
    }

    if fills_in <= rounds * @turn_length * 3 / 2 { return line[0].1 }
    away += 1
  }

  if line.first_where(((_, index)) => @servers[index].is_due) is some((_, first)) { return first }
  @servers.find_where(server => server.is_due and server.is_available())
}

fn Model.begin_turn(edit self, server: Size) {
  @turns.push(Turn { server, began_at: @now })
  @begin_drain(server, none)
}

fn Model.begin_restarts(edit self) {
  while @available() > @setup.required {
    ready = @to_restart.filter(each => each.at <= @now and @servers[each.server].is_available())
    restart = ready.min_by(each => (each.at, each.server)) else return
    @last_event = @now
    @begin_drain(restart.server, restart)
  }
}

fn Model.begin_drain(edit self, server: Size, restart: Outage?) {
  expect @servers[server].is_available()
  @servers[server].drain = Drain { number: @drains, began_at: @now, restart }
  @drains += 1
  expect @available() >= @setup.required
  @fewest_available = min(@fewest_available, @available())
  if @servers[server].requests.is_empty() { @end_drain(server) }
}

fn Model.end_drain(edit self, server: Size) {
  outage = @servers[server].drain?.restart else return @collect(server, :planned)
  @servers[server].drain = none
  if @available() - 1 < @setup.required { return }  // The others aren't enough, so it reopens.

  @servers[server].down_left = outage.length
  @servers[server].is_due = false
  _ = @to_restart.remove(@to_restart.find(outage) else panic("done twice"))
  @restarts.push(Restart { outage, down_at: @now })
}

fn Model.end_long_drains(edit self) {
  for server in 0..@servers.size {
    some(Drain { began_at, restart: none, .. }) = @servers[server].drain else continue
    if @servers[server].is_draining() and @now == began_at + @setup.drain_limit {
      @last_event = @now
      @collect(server, :planned)
    }
  }
}

// If the group is short, this calls off the drain that began last, of those that it may.
fn Model.call_off_a_drain(edit self, may_call_off: fn(PlainServer) -> Bool) {
  if @available() >= @setup.required or not @servers.any(may_call_off) { return }
  latest = @servers.find_max_by(server => (may_call_off(server), server.drain?.number else 0))
  drain = @servers[latest else panic("no server")].drain.take()
  if drain?.restart is none { @called_off += 1 }
  expect @available() >= @setup.required or not @servers.any(each => each.is_draining_for_a_turn())
}

fn Model.crash(edit self, index: Size, length: Int) {
  @last_event = @now
  edit server = @servers[index]
  for running in server.requests {
    @outcomes[running.request] = Outcome { ending: :lost, server: index, ended_at: @now }
  }

  server.requests.clear()
  server.drain = none
  server.pause_left = 0
  server.is_due = false
  server.down_left = max(server.down_left, length)
  @call_off_a_drain(each => each.is_draining())
  @fewest_available = min(@fewest_available, @available())
}

fn Model.arrive(edit self, request: Size) {
  count = @servers.size
  rotation = List.filled_by(count, offset => (@last_chosen + 1 + offset) % count)
  open = rotation.filter(each => @servers[each].is_open())
  server = open.min_by(each => @servers[each].requests.size) else {
    @outcomes[request] = Outcome { ending: :refused, server: none, ended_at: @now }
    return
  }

  @last_chosen = server
  @last_event = @now
  @servers[server].requests.push(Running { request })
  @take_steps()
}

fn Model.pass_a_microsecond(edit self) {
  @now += 1
  workers = @setup.workers
  for server in 0..@servers.size {
    if @servers[server].down_left > 0 {
      @servers[server].down_left -= 1
      if @servers[server].down_left == 0 { @come_back(server) }
    } else if @servers[server].pause_left > 0 {
      @servers[server].pause_left -= 1
      if @servers[server].pause_left == 0 { @end_pause(server) }
    } else {
      for edit running in @servers[server].requests.first_items(workers) { running.worked += 1 }
    }
  }
}

// Until the first request, there's nothing for the coordinator to watch.
fn Model.come_back(edit self, server: Size) {
  @servers[server].used = @setup.resident
  if @requests.any(request => request.arrival <= @now) { @end_pause(server) }
}

fn Model.end_pause(edit self, index: Size) {
  edit server = @servers[index]
  if server.drain.take() is some(drain) and drain.restart is none {
    @turns_ended += 1
    @turn_length += (@now - drain.began_at - @turn_length) / min(@turns_ended, 8)
  }

  server.survived = server.used
  server.seen_at = @now
  server.seen_used = server.used
  @last_event = @now
  @next_look = @now
}

fn Model.take_steps(edit self) {
  loop {
    var ready = List<(Int, Int, Int)>()
    for index, server in @servers {
      if server.pause_left > 0 { continue }
      for place, running in server.requests.first_items(@setup.workers) {
        if running.worked == @requests[running.request].work * running.objects / 4 {
          ready.push((running.request, index, place))
        }
      }
    }

    (_, server, place) = ready.min() else return
    @take_step(server, place)
  }
}

fn Model.take_step(edit self, server: Size, place: Size) {
  @last_event = @now
  Running { request, objects, held, retries, .. } = @servers[server].requests[place]
  wanted = @requests[request].bytes * (objects + 1) / 4 - held
  if objects < 4 and @servers[server].used + wanted <= @setup.heap {
    @servers[server].used += wanted
    edit running = @servers[server].requests[place]
    running = Running { ..running, objects: objects + 1, held: held + wanted, retries: false }
  } else if objects < 4 and not retries {
    @servers[server].requests[place].retries = true
    @collect(server, :forced)
    @call_off_a_drain(each => each.is_draining_for_a_turn())
    @fewest_available = min(@fewest_available, @available())
  } else {
    _ = @servers[server].requests.remove(place)
    if objects == 4 { @finished.push(@requests[request]) }
    @outcomes[request] = Outcome {
      ending: if objects == 4 { :finished } else { :out_of_memory },
      server,
      ended_at: @now,
    }

    if @servers[server].is_draining() and @servers[server].requests.is_empty() {
      @end_drain(server)
    }
  }
}

fn Model.collect(edit self, server: Size, cause: Cause) {
  if cause is :planned { expect @available() >= @setup.required }
  copied = @setup.resident + @servers[server].requests.sum(running => running.held)
  pause = pause_to_copy(copied, @setup)
  @servers[server].used = copied
  @servers[server].pause_left = pause
  @servers[server].is_due = false
  @collections.push(Collection { cause, server, paused_at: @now, pause, copied })
}
