// A slow and plain replay, to check the real one against. It visits every microsecond, and counts
// bytes where the real one traces objects. It shares only the real one's types.
//
// It doesn't forecast. It's told when each turn began, and checks that the rules allowed it.
import ./ledger { Outcome }
import ./replay { Cause, Collection, Replay, Turn }
import ./setup { Setup }
import ./trace { Request }

type Running {
  request: Size,
  worked: Int = 0,
  objects: Int = 0,
  held: Int = 0,
  retries: Bool = false,
}

type PlainServer {
  used: Int,
  pause_left: Int = 0,
  turn: Size? = none,            // Its place in the list of turns, while it's away for one.
  requests: List<Running> = [],  // Oldest first. Those past the number of workers are queued.
}

type Model {
  setup: Setup,
  requests: List<Request>,
  turns: List<Turn>,
  servers: List<PlainServer>,
  fewest_available: Int,
  called_off: Int = 0,
  now: Int = 0,
  last_chosen: Int = -1,
  outcomes: Map<Int, Outcome> = Map(),
  collections: List<Collection> = [],
}

pub fn run(requests: [Request], setup: Setup, turns: [Turn]) -> Replay {
  servers = List.filled(setup.servers, PlainServer { used: setup.resident })
  var model = Model { setup, requests, turns, servers, fewest_available: setup.servers }
  while model.outcomes.size < requests.size {
    model.end_long_drains()
    model.take_steps()
    for index, request in requests {
      if request.arrival == model.now { model.arrive(index) }
    }

    for index, turn in turns {
      if turn.began_at == model.now { model.begin_turn(index) }
    }

    model.pass_a_microsecond()
  }

  outcomes = List.filled_by(requests.size, index => model.outcomes.get(index) else panic("lost"))
  Model { collections, called_off, fewest_available, .. } = model
  Replay { outcomes, collections, turns, called_off, fewest_available }
}

fn PlainServer.is_available(self) -> Bool { @turn is none and @pause_left == 0 }
fn PlainServer.is_draining(self) -> Bool { @turn is not none and @pause_left == 0 }
fn Model.available(self) -> Int { @servers.count(server => server.is_available()) }

fn Model.begin_turn(edit self, turn: Size) {
  server = @turns[turn].server
  expect @servers[server].is_available()
  @servers[server].turn = turn
  expect @available() >= @setup.required
  @fewest_available = min(@fewest_available, @available())
  if @servers[server].requests.is_empty() { @collect(server, :planned) }
}

fn Model.end_long_drains(edit self) {
  for server in 0..@servers.size {
    turn = @servers[server].turn else continue
    if @servers[server].is_draining() and @now == @turns[turn].began_at + @setup.drain_limit {
      @collect(server, :planned)
    }
  }
}

fn Model.call_off_turns(edit self) {
  while @available() < @setup.required {
    latest = @servers.filter(server => server.is_draining()).filter_map(server => server.turn).max()
    @servers[@turns[latest else return].server].turn = none
    @called_off += 1
  }
}

fn Model.arrive(edit self, request: Size) {
  count = @servers.size
  rotation = List.filled_by(count, offset => (@last_chosen + 1 + offset) % count)
  open = rotation.filter(each => @servers[each].turn is none)
  server = open.min_by(each => @servers[each].requests.size) else panic("no server")
  @last_chosen = server
  @servers[server].requests.push(Running { request })
  @take_steps()
}

fn Model.pass_a_microsecond(edit self) {
  @now += 1
  workers = @setup.workers
  for edit server in @servers {
    if server.pause_left > 0 {
      server.pause_left -= 1
      if server.pause_left == 0 { server.turn = none }
    } else {
      for edit running in server.requests.first_items(workers) { running.worked += 1 }
    }
  }
}

fn Model.take_steps(edit self) {
  loop {
    var due = List<(Int, Int, Int)>()
    for index, server in @servers {
      if server.pause_left > 0 { continue }
      for place, running in server.requests.first_items(@setup.workers) {
        if running.worked == @requests[running.request].work * running.objects / 4 {
          due.push((running.request, index, place))
        }
      }
    }

    (_, server, place) = due.min() else return
    @take_step(server, place)
  }
}

fn Model.take_step(edit self, server: Size, place: Size) {
  Running { request, objects, held, retries, .. } = @servers[server].requests[place]
  wanted = @requests[request].bytes * (objects + 1) / 4 - held
  if objects < 4 and @servers[server].used + wanted <= @setup.heap {
    @servers[server].used += wanted
    edit running = @servers[server].requests[place]
    running = Running { ..running, objects: objects + 1, held: held + wanted, retries: false }
  } else if objects < 4 and not retries {
    @servers[server].requests[place].retries = true
    @collect(server, :forced)
    @call_off_turns()
    @fewest_available = min(@fewest_available, @available())
  } else {
    _ = @servers[server].requests.remove(place)
    @outcomes[request] = Outcome {
      ending: if objects == 4 { :finished } else { :out_of_memory },
      server,
      ended_at: @now,
    }

    if @servers[server].is_draining() and @servers[server].requests.is_empty() {
      @collect(server, :planned)
    }
  }
}

fn Model.collect(edit self, server: Size, cause: Cause) {
  if cause is :planned { expect @available() >= @setup.required }
  copied = @setup.resident + @servers[server].requests.sum(running => running.held)
  pause = @setup.base_pause + (copied * 1_000_000 + @setup.copy_rate - 1) / @setup.copy_rate
  @servers[server].used = copied
  @servers[server].pause_left = pause
  @collections.push(Collection { cause, server, paused_at: @now, pause, copied })
}
