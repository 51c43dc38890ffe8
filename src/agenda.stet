// Which server has the next event. It's a tournament tree, so that moving one server's event takes
// a comparison for each level, and finding the earliest takes none.

// Events that are due together go in order of rank, and then of server.
pub data Event { due: Int, rank: Int, server: Size }

const no_event = Event { due: Int.max_value(), rank: 0, server: 0 }

// Node n is the earlier of nodes 2n and 2n + 1. The second half has a leaf for each server.
pub type Agenda { nodes: List<Event> }

pub fn Agenda.new(servers: Size) -> Agenda {
  require servers >= 1

  Agenda { nodes: List.filled(2 * servers, no_event) }
}

pub fn Agenda.first(self) -> Event? {
  if @nodes[1].due == no_event.due { none } else { @nodes[1] }
}

// Replaces a server's event.
pub fn Agenda.set(edit self, event: Event) { @set_leaf(event.server, event) }

pub fn Agenda.clear(edit self, server: Size) { @set_leaf(server, no_event) }

fn Agenda.set_leaf(edit self, server: Size, event: Event) {
  var node = @nodes.size / 2 + server, winner = event
  @nodes[node] = winner
  while node > 1 {
    rival = @nodes[node ^ 1]
    if (rival.due, rival.rank, rival.server) < (winner.due, winner.rank, winner.server) {
      winner = rival
    }

    node /= 2
    @nodes[node] = winner
  }
}
