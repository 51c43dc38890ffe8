// The restarts, and which of them goes next. One stays in its queue until its server goes down, so
// if its drain is cut short, it's waiting again in its old place.
import ./outage { Outage }
import ./rota { Rota, is_available }

pub data Restart { outage: Outage, down_at: Int }

pub type Restarts {
  queues: List<Deque<Outage>>,  // Each server's are in order of time, and then of the file.
  pub readonly left: Size,
  pub readonly done: List<Restart> = [],
}
  claim every server, queue in @queues {
    every restart in queue.items() { restart.server == server }
  }

pub fn Restarts.new(outages: [Outage], servers: Size) -> Restarts {
  restarts = outages.filter(each => each.kind is :restart).sorted_by(each => each.at)
  var queues = List.filled(servers, Deque<Outage>())
  for restart in restarts { queues[restart.server].push_back(restart) }
  Restarts { queues, left: restarts.size }
}

// The one that will begin first if the rota stays as it is. Its time may be yet to come.
pub fn Restarts.next(self, rota: Rota) -> Outage? {
  claim if result is some(restart) {
    rota.phases.get(restart.server) == :serving and rota.phases.count(is_available) > rota.required
  }

  if @left == 0 or rota.available() <= rota.required { return none }

  var next: Outage? = none
  for server, queue in @queues {
    restart = queue.first() else continue
    is_earliest = next is not some(other) or restart.at < other.at
    if is_earliest and is_available(rota.phases[server]) { next = restart }
  }

  next
}

// Marks the server's first restart as done, and returns it.
pub fn Restarts.finish(edit self, server: Size, now: Int) -> Outage {
  claim @left == old @left - 1

  @left -= 1
  outage = @queues[server].pop_front() else panic("a server only drains for a restart that it has")
  @done.push(Restart { outage, down_at: now })
  outage
}
