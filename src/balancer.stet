// Sends each request to the server with the fewest unfinished ones, and rotates through ties.
import ./rota { Phase, takes_requests }
import ./server { Server }

pub type Balancer { pub readonly next_in_rotation: Size }

pub fn Balancer.new() -> Balancer { Balancer { next_in_rotation: 0 } }

// Returns none if no server takes requests.
pub fn Balancer.choose(edit self, servers: [Server], phases: [Phase]) -> Size? {
  proved require @next_in_rotation < servers.size == phases.size
  claim @next_in_rotation < servers.size
  claim if result is some(chosen) {
    chosen < servers.size and phases[chosen] is :serving | :stalled
  } else {
    every phase in phases { phase is not :serving | :stalled }
  }

  var best: Size? = none, fewest = Int.max_value(), server = @next_in_rotation
  spec first = @next_in_rotation
  for seen in 0..servers.size {
    invariant server == first + seen - if first + seen < servers.size { 0 } else { servers.size }
    invariant if best is none {
      fewest == Int.max_value() and every other, phase in phases {
        if first <= other < first + seen or other < first + seen - servers.size {
          not takes_requests(phase)
        }
      }
    }

    if servers[server].unfinished < fewest and takes_requests(phases[server]) {
      best = server
      fewest = servers[server].unfinished
    }

    server = server_after(server, servers.size)
  }

  if best is some(chosen) { @next_in_rotation = server_after(chosen, servers.size) }
  best
}

fn server_after(server: Size, count: Size) -> Size {
  if server + 1 == count { 0 } else { server + 1 }
}
