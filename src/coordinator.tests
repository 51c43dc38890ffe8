const three_servers = Setup {
  servers: 3,
  required: 2,
  workers: 1,
  heap: 1000,
  resident: 0,
  base_pause: 50,
  copy_rate: 1_000_000,
  drain_limit: 50,
}

// Servers that have allocated these many bytes.
fn servers_with(used: [Bytes]) -> List<Server> {
  used.map(bytes => {
    var server = Server.new(three_servers)
    request = Request { line: 0, arrival: 0, work: 4, bytes }
    expect server.accept(0) == 0
    for _ in 0..4 { expect server.step(0, request) is :works_for(_) }
    server
  })
}

test "the server that will fill first goes first, though another's heap is fuller" {
  var coordinator = Coordinator.new(three_servers, 0), rota = Rota.new(3, 2)
  expect coordinator.look(10_000, servers_with([700, 10, 10]), edit rota) == []

  // Server 0 has room for about 800 microseconds more, and server 2 for under 150.
  expect coordinator.look(10_100, servers_with([800, 10, 790]), edit rota) == [2]
}

test "nobody is drained while there's plenty of room" {
  var coordinator = Coordinator.new(three_servers, 0), rota = Rota.new(3, 2)
  expect coordinator.look(100, servers_with([100, 100, 100]), edit rota) == []
}

test "as many go at once as the group can spare" {
  var coordinator = Coordinator.new(three_servers, 0), rota = Rota.new(3, 1)
  expect coordinator.look(100, servers_with([700, 900, 800]), edit rota) == [1, 2]
}

test "a heap that hasn't grown since it was collected gets no second turn" {
  var coordinator = Coordinator.new(three_servers, 0), rota = Rota.new(3, 2)
  servers = servers_with([990, 0, 0])
  expect coordinator.look(100, servers, edit rota) == [0]
  rota.begin_planned_pause(0)
  rota.bring_back(0)
  coordinator.note_server_back(200, 0, 990)
  expect coordinator.look(200, servers, edit rota) == []
}

test "a huge request doesn't have a heap collected until it's over half full" {
  var coordinator = Coordinator.new(three_servers, 0), rota = Rota.new(3, 1)
  coordinator.note_request_finished(Request { line: 0, arrival: 0, work: 50, bytes: 990 })
  expect coordinator.look(1_000_000, servers_with([10, 500, 501]), edit rota) == [2]
}

test "a call for turns skips a heap that hasn't grown, and doesn't wait for the next look" {
  var coordinator = Coordinator.new(three_servers, 0), rota = Rota.new(3, 1)
  servers = servers_with([10, 0, 20])
  expect coordinator.look(100, servers, edit rota) == []
  coordinator.call_for_turns(101, servers, rota)
  expect coordinator.look(101, servers, edit rota) == [2, 0]
}

test "a server that's short of time goes before one that's only due" {
  var coordinator = Coordinator.new(three_servers, 0), rota = Rota.new(3, 2)
  coordinator.call_for_turns(50, servers_with([10, 0, 0]), rota)
  expect coordinator.look(100, servers_with([10, 0, 900]), edit rota) == [2]
}

test "a server that's due doesn't bring along one that will fill sooner" {
  var coordinator = Coordinator.new(three_servers, 0), rota = Rota.new(3, 1)
  coordinator.call_for_turns(50, servers_with([10, 0, 0]), rota)
  expect coordinator.look(100, servers_with([10, 0, 100]), edit rota) == [0]
}

// No time has passed in which to measure how fast they fill.
test "due servers with no prediction go lowest first, and once each" {
  var coordinator = Coordinator.new(three_servers, 0), rota = Rota.new(3, 2)
  coordinator.call_for_turns(0, servers_with([1, 2, 0]), rota)
  expect coordinator.look(0, servers_with([1, 2, 0]), edit rota) == [0]
  for server in 0..2 {
    rota.begin_planned_pause(server)
    rota.bring_back(server)
    coordinator.note_server_back(100 * (server + 1), server, 0)
    begun = coordinator.look(100 * (server + 1), servers_with([1, 2, 3]), edit rota)
    expect begun == if server == 0 { [1] } else { [] }
  }
}
