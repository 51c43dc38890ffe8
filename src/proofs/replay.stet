// Why every request ends exactly once. Between two events, a request that has arrived and not ended
// is in just one place, each running one has just one step to come, and the agenda knows of it.
part of replay

// All that holds between two events.
spec fn Group.is_in_order(self) -> Bool {
  @is_balanced() and @are_scheduled() and @are_on_agenda(none) and @is_only_short_if_interrupted()
}

spec fn is_unsettled(ledger: Ledger, request: Size) -> Bool {
  request < ledger.outcomes.size and ledger.outcomes[request] is none
}

spec fn Group.is_open(self, request: Size) -> Bool {
  request < @arrived and is_unsettled(@ledger, request)
}

spec fn copies_of(request: Size, servers: [Server]) -> Int {
  servers.sum(server => server.holds(request))
}

// The servers hold each open request once, and no other.
spec fn Group.is_balanced(self) -> Bool {
  @arrived <= @requests.size == @ledger.outcomes.size
    and @ended == @ledger.outcomes.count(outcome => outcome is not none)
    and (every request in @arrived..@requests.size { @ledger.outcomes[request] is none })
    and every request: Size { copies_of(request, @servers) == Int(@is_open(request)) }
}

// Each running request has one step, apart from the one whose step is being taken.
spec fn has_steps(server: Server, steps: [Step], taking: Size?) -> Bool {
  (every step in steps { server.running_on(step.worker) == step.request }) and every worker: Size {
    steps.count(step => step.worker == worker)
      == Int(server.running_on(worker) is not none and taking != worker)
  }
}

spec fn Group.are_scheduled(self) -> Bool {
  @timings.size == @servers.size
    and every server, timing in @timings { has_steps(@servers[server], timing.steps.items(), none) }
}

spec fn Group.is_on_agenda(self, server: Size) -> Bool {
  server < @timings.size
    and server < @agenda.events().size
    and (@timings[server].steps.items().size == 0 or @agenda.events()[server] is not none)
}

spec fn Group.are_on_agenda(self, changing: Size?) -> Bool {
  @agenda.events().size == @timings.size
    and every server in 0..@timings.size { changing == server or @is_on_agenda(server) }
}

spec fn Group.moves_no_request(self, before: Group) -> Bool {
  @servers.size == before.servers.size
    and @steps_left() == before.steps_left()
    and @timings.size == before.timings.size
    and (every index, server in @servers { server.running == before.servers[index].running })
    and (every index, timing in @timings {
      timing.steps.items() == before.timings[index].steps.items()
    })
    and every request: Size {
      copies_of(request, @servers) == copies_of(request, before.servers)
    }
}

proof fn nothing_is_left(group: Group) {
  require group.is_in_order()
  require group.ended == group.requests.size
    or (group.arrived >= group.requests.size
      and every event in group.agenda.events() { event is none })
  claim every outcome in group.ledger.outcomes { outcome is not none }

  if group.ended != group.requests.size {
    prove every request in 0..group.requests.size { copies_of(request, group.servers) == 0 } by {
      prove every index, server in group.servers { server.holds(request) == 0 } by {
        an_idle_server_holds_nothing(server, request)
      }
    }
  }
}

proof fn taking_a_step(server: Server, before: [Step], step: Step, after: [Step]) {
  require has_steps(server, before, none) and is_permutation(after + [step], before)
  claim has_steps(server, after, step.worker) and server.running_on(step.worker) == step.request
  claim every other in after { other.worker != step.worker }
}

spec fn Group.has_forced_collection(self) -> Bool {
  @collections.any(collection => collection.cause is :forced)
}

// The group has never been short, unless there has been a forced pause or a crash.
spec fn Group.is_only_short_if_interrupted(self) -> Bool {
  @has_forced_collection() or @timetable.crashed > 0 or @rota.fewest_available >= @setup.required
}

spec fn has_crash(outages: [Outage], server: Size?, time: Int) -> Bool {
  any outage in outages {
    outage.kind is :crash and outage.server == server and outage.at == time
  }
}

// Why a replay comes to an end. Each event admits a request, ends one, uses up a crash, takes a
// request a step further, finishes a restart, or uses up a phase. A server only gets more phases by
// one of the others.
spec fn Group.is_further_on(self, before: Group) -> Bool {
  (
    before.arrived,
    before.ended,
    before.timetable.crashed,
    @steps_left(),
    @timetable.restarts.left,
    @phases_left(),
  )
    < (
      @arrived,
      @ended,
      @timetable.crashed,
      before.steps_left(),
      before.timetable.restarts.left,
      before.phases_left(),
    )
}

spec fn Group.steps_left(self) -> Int {
  claim result >= 0

  @servers.sum(server => server.steps_left())
}

// How many more times a server can change its phase before its heap grows again or it goes down.
spec fn Group.phases_left_for(self, server: Int) -> Int {
  claim result >= 0

  phase = @rota.phases.get(server) else return 0
  match phase {
    :serving => if @servers.get(server)?.heap.used == @coordinator.survivors().get(server) {
      1
    } else {
      4
    }
    :draining(:turn, _) => 3
    :draining(:restart, _) => 0
    :collecting | :overrun(_) | :stalled | :down => 2
  }
}

spec fn Group.phases_left(self) -> Int {
  claim result >= 0

  range_list(0, @servers.size).sum(server => @phases_left_for(server))
}

proof fn fewer_phases_left(before: Group, after: Group, server: Int) {
  require before.servers.size == after.servers.size and 0 <= server < after.servers.size
  require every other in 0..after.servers.size {
    after.phases_left_for(other) <= before.phases_left_for(other)
  }

  require after.phases_left_for(server) < before.phases_left_for(server)
  claim after.phases_left() < before.phases_left()

  servers = range_list(0, after.servers.size)

  // Take that server out of the sum before the change,
  sum_without(servers, server, each => before.phases_left_for(each))

  // and out of the sum after it.
  sum_without(servers, server, each => after.phases_left_for(each))

  // The rest add up to no more than they did.
  sum_le(
    servers.without(server),
    each => after.phases_left_for(each),
    each => before.phases_left_for(each),
  )
}
