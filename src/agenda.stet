// Which server has the next event. It's a tournament tree, so that moving one server's event takes
// a comparison for each level, and finding the earliest takes none.

part proofs/agenda

// The time of something that isn't going to happen.
pub const unscheduled = Int.max_value()

// Events at the same time go in order of rank, and then of server.
pub data Event { at: Int, rank: Int, server: Size }

spec fn is_no_later(a: Event, b: Event) -> Bool {
  (a.at, a.rank, a.server) <= (b.at, b.rank, b.server)
}

// It's known by its rank, so that a real event may be at any time.
const no_event = Event { at: Int.max_value(), rank: Int.max_value(), server: 0 }

// Node n is the earlier of nodes 2n and 2n + 1. The second half has a leaf for each server.
pub type Agenda { nodes: List<Event> }
  claim @nodes.size >= 2 and @nodes.size % 2 == 0
  claim every node in 1..@nodes.size / 2 { holds_winner(@nodes, node) }
  claim every event in @nodes { event.rank < no_event.rank or event == no_event }

// Each server's event, in order.
pub spec fn Agenda.events(self) -> [Event?] {
  @nodes[@nodes.size / 2..].map(event => if event == no_event { none } else { event })
}

pub fn Agenda.new(servers: Size) -> Agenda {
  require servers >= 1
  claim result.events().size == servers and every event in result.events() { event is none }

  Agenda { nodes: List.filled(2 * servers, no_event) }
}

pub fn Agenda.first(self) -> Event? {
  claim result is none or @events().has(result)
  claim every event in @events() {
    if event is some(other) { result is some(first) and is_no_later(first, other) }
  }

  prove every node in 1..@nodes.size { is_no_later(@nodes[1], @nodes[node]) } by {
    root_is_earliest(@nodes, node)
  }

  proof comes_from_a_leaf(@nodes, 1)
  if @nodes[1].rank == no_event.rank { none } else { @nodes[1] }
}

// Replaces a server's event.
pub fn Agenda.set(edit self, event: Event) {
  proved require event.rank < no_event.rank
  claim @events() == (old @events()).with_item_at(event.server, event)

  @set_leaf(event.server, event)
}

pub fn Agenda.clear(edit self, server: Size) {
  claim @events() == (old @events()).with_item_at(server, none)

  @set_leaf(server, no_event)
}

fn Agenda.set_leaf(edit self, server: Size, event: Event) {
  proved require event.rank < no_event.rank or event == no_event
  claim @nodes.size == (old @nodes).size and server < @nodes.size / 2
  claim @nodes[@nodes.size / 2..] == (old @nodes)[@nodes.size / 2..].with_item_at(server, event)

  var node = @nodes.size / 2 + server, winner = event
  @nodes[node] = winner
  spec leaves = @nodes[@nodes.size / 2..]
  while node > 1 {
    invariant 1 <= node < @nodes.size
      and @nodes[node] == winner
      and @nodes[@nodes.size / 2..] == leaves
    invariant every other in 1..@nodes.size / 2 { other == node / 2 or holds_winner(@nodes, other) }

    rival = @nodes[node ^ 1]
    if (rival.at, rival.rank, rival.server) < (winner.at, winner.rank, winner.server) {
      winner = rival
    }

    node /= 2
    @nodes[node] = winner
  }
}
