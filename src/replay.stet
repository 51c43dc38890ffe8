// Replays a trace against a group of servers, by jumping from one event to the next.
//
// Within one microsecond, pauses, outages and drains end first. Then running requests take their
// steps, oldest first, servers crash, new requests arrive, restarts begin, and last the coordinator
// may begin turns, which include those that are due at the setup's `collect_at`.
import ./agenda { Agenda, Event, unscheduled }
import ./balancer { Balancer }
import ./coordinator { Coordinator }
import ./ledger { Ending, Ledger, Outcome }
import ./outage { Outage }
import ./restarts { Restart }
import ./rota { Rota, is_available }
import ./server { Server, an_idle_server_holds_nothing }
import ./setup { Setup }
import ./timetable { Timetable }
import ./trace { Request, Trace }
import ./units { Bytes }

part replay/requests, replay/turns, replay/outages, proofs/replay

// Only pauses can take the clock this far, which is some 73,000 years.
const max_clock = 1 << 61

pub data ClockOverflow {}

pub type Policy = uncoordinated | coordinated
pub type Cause = planned | forced

pub data Collection { cause: Cause, server: Size, paused_at: Int, pause: Int, copied: Bytes }
pub data Turn { server: Size, began_at: Int }

pub data Replay {
  outcomes: List<Outcome>,  // One for each of the trace's requests, in the same order.
  collections: List<Collection>,
  turns: List<Turn>,
  called_off: Int,  // How many of those turns.
  fewest_available: Int,
  restarts: List<Restart>,  // Those that were done.
  restarts_left: Int,
}

// When a worker next has something to do, on its server's own clock. That clock stops during a
// pause, which puts off all of the server's steps without touching them.
type Step { at: Int, request: Size, worker: Size }

fn is_earlier(a: Step, b: Step) -> Bool { (a.at, a.request) < (b.at, b.request) }

// A step's rank in the agenda is its request, so the end of a drain or a pause comes before any.
const alarm_rank = -1

type Timing {
  steps: Heap<Step> = Heap(),
  paused_for: Int = 0,     // How far the server's clock is behind, once its latest pause is over.
  resumes_at: Int = 0,     // When its latest pause or outage ends.
  turn_began_at: Int = 0,  // When its latest turn began.
}

type Group {
  setup: Setup,
  now: Int = 0,
  agenda: Agenda,

  requests: [Request],
  arrived: Size = 0,
  ended: Size = 0,
  balancer: Balancer,
  ledger: Ledger,

  servers: List<Server>,
  timings: List<Timing>,
  rota: Rota,
  timetable: Timetable,

  coordinator: Coordinator,
  collect_at: Int,  // The setup's, for as long as that's still to come.
  turns: List<Turn> = [],
  collections: List<Collection> = [],
}
  // The rota and the heaps have the limits that the user gave.
  claim @rota.required == @setup.required and @rota.phases.size == @setup.servers
  claim @servers.size == @setup.servers and @timings.size == @setup.servers
  claim every server in @servers {
    server.heap.capacity == @setup.heap and server.heap.resident == @setup.resident
  }
  claim @balancer.next_in_rotation < @servers.size
  // A server that's down has no requests, and only its resident data.
  claim every server, phase in @rota.phases {
    if phase is :down {
      @servers[server].unfinished == 0 and @servers[server].heap.used == @setup.resident
    }
  }
  claim every outcome in @ledger.outcomes {
    if outcome is some(known) and known.ending is :lost {
      has_crash(@timetable.crashes, known.server, known.ended_at)
    }
  }

pub fn run(trace: Trace, setup: Setup, policy: Policy, outages: [Outage] = []) -> Replay {
  // Every request ends exactly once: none ends twice, and none is left without an end.
  claim before Ledger.settle(ledger, request, _) {
    request < ledger.outcomes.size and ledger.outcomes[request] is none
  }

  claim before Ledger.close(ledger) {
    every outcome in ledger.outcomes { outcome is not none }
  }

  claim if succeeds { result.outcomes.size == trace.requests.size }
  claim terminates

  // Only a forced collection or a crash can leave the group short.
  claim if succeeds and result.fewest_available < setup.required {
    result.collections.any(collection => collection.cause is :forced)
      or outages.any(outage => outage.kind is :crash)
  }

  // A request is only lost if its own server crashed just then, so never to a restart.
  claim if succeeds {
    every outcome in result.outcomes {
      if outcome.ending is :lost { has_crash(outages, outcome.server, outcome.ended_at) }
    }
  }

  // Servers are made due at most once, at the time that the user gave, and only if coordinated.
  claim Coordinator.call_for_turns.calls.size <= 1
  claim before Coordinator.call_for_turns(_, at, _, _) {
    policy is :coordinated and setup.collect_at == at
  }

  // Each of these has one caller, whose claims say when it's called.
  claim never uses Rota.begin_turn except [Coordinator.look]
  claim never uses Ledger.settle except [Group.settle]
  claim never uses Server.accept except [Group.admit_next]
  claim never uses Server.collect except [Group.collect]
  claim never uses Rota.bring_back except [Group.resume]

  start = trace.requests.first()?.arrival else 0
  rota = Rota.new(setup.servers, setup.required)
  var group = Group {
    setup,
    requests: trace.requests,
    servers: List.filled(setup.servers, Server.new(setup)),
    timings: List.filled(setup.servers, Timing {}),
    balancer: Balancer.new(),
    timetable: Timetable.new(outages, rota),
    rota,
    coordinator: Coordinator.new(setup, start),
    ledger: Ledger.new(trace.requests.size),
    collect_at: if policy is :coordinated {
      setup.collect_at else unscheduled
    } else {
      unscheduled
    },
    agenda: Agenda.new(setup.servers),
  }

  spec crashes = group.timetable.crashes
  while group.next_event() is some(at) {
    invariant group.is_in_order() and group.setup == setup and group.requests == trace.requests
    invariant group.timetable.crashes == crashes
    invariant group.collect_at == unscheduled
      or (policy is :coordinated
        and setup.collect_at == group.collect_at
        and Coordinator.call_for_turns.calls.size == 0)
    invariant Coordinator.call_for_turns.calls.size <= 1
    decreases (
      unscheduled - group.collect_at,
      group.requests.size - group.arrived,
      group.requests.size - group.ended,
      group.timetable.crashes.size - group.timetable.crashed,
      group.steps_left(),
      group.timetable.restarts.left,
      group.phases_left(),
    )

    // A new turn may have an event before this one.
    if at > group.now and policy is :coordinated and group.begin_turns() { continue }
    if at > group.collect_at { group.call_for_turns() } else { group.handle_event(at) }
  }

  proof nothing_is_left(group)
  Replay {
    outcomes: group.ledger.close(),
    collections: take group.collections,
    turns: take group.turns,
    called_off: group.rota.turns_called_off,
    fewest_available: group.rota.fewest_available,
    restarts: group.timetable.restarts.done,
    restarts_left: group.timetable.restarts.left,
  }
}

// The replay ends with its last request, even if a server is still away.
fn Group.next_event(self) -> Int? {
  claim if result is none {
    @ended == @requests.size
      or (@arrived >= @requests.size and every event in @agenda.events() { event is none })
  }

  if @ended == @requests.size { return none }
  from_outside = min(@requests.get(@arrived)?.arrival else unscheduled, @timetable.next_at)
  if @agenda.first() is some(event) { return min(event.at, from_outside) }
  if from_outside == unscheduled { none } else { from_outside }
}

fn Group.handle_event(edit self, at: Int) {
  proved require @is_in_order()
  claim if succeeds { @is_in_order() and @is_further_on(old self) }

  @now = at
  if @agenda.first() is some(event) and event.at == at {
    if event.rank == alarm_rank { @end_phase(event.server) } else { @take_step(event.server) }
    @update_agenda(event.server)
  } else if @timetable.next_crash_at() == at {
    @crash_next()
  } else if @requests.get(@arrived)?.arrival == at {
    @admit_next()
  } else {
    @begin_restart()
  }
}

// This has to follow any change to a server's phase or steps.
fn Group.update_agenda(edit self, server: Size) {
  proved require @agenda.events().size == @timings.size
  claim @agenda.events().size == @timings.size and server < @timings.size
  claim @is_on_agenda(server)
  claim every other, event in @agenda.events() {
    other == server or event == (old @agenda).events()[other]
  }

  timing = @timings[server]
  step = timing.steps.peek()
    .map(first => Event { at: first.at + timing.paused_for, rank: first.request, server })
  event = match @rota.phases[server] {
    :serving | :draining(:restart, _) => step
    :draining(:turn, _) => {
      limit = timing.turn_began_at + @setup.drain_limit
      if step is some(next) and next.at < limit {
        step
      } else {
        Event { at: limit, rank: alarm_rank, server }
      }
    }
    :collecting | :overrun(_) | :stalled | :down => Event {
      at: timing.resumes_at,
      rank: alarm_rank,
      server,
    }
  }

  if event is some(next) { @agenda.set(next) } else { @agenda.clear(server) }
}

fn Group.end_phase(edit self, server: Size) {
  claim @moves_no_request(old self)
  claim if succeeds and (old self).is_only_short_if_interrupted() {
    @is_only_short_if_interrupted()
  }

  claim if succeeds { @phases_left() < (old self).phases_left() }

  match @rota.phases[server] {
    :serving => panic("only a drain, a pause or an outage has an end")
    :draining(:restart, _) => panic("a restart's drain has no limit")
    :draining(:turn, _) => @collect_as_planned(server)
    :stalled | :overrun(:restart) | :down => @resume(server)
    :collecting | :overrun(:turn) => {
      @coordinator.note_turn_ended(@now - @timings[server].turn_began_at)
      @resume(server)
    }
  }
}

fn Group.resume(edit self, server: Size) {
  // A server is never due a turn once it has collected or been down.
  claim not @coordinator.due.has(server)
  claim @phases_left() < (old self).phases_left()

  @rota.bring_back(server)
  @timetable.reschedule(@now, @rota)
  @coordinator.note_server_back(@now, server, @servers[server].heap.used)
  proof fewer_phases_left(old self, self, server)
}

fn Group.end_drain_if_empty(edit self, server: Size) {
  claim @moves_no_request(old self)
  claim if (old self).is_only_short_if_interrupted() { @is_only_short_if_interrupted() }

  if @servers[server].unfinished > 0 { return }
  match @rota.phases[server] {
    :draining(:turn, _) => @collect_as_planned(server)
    :draining(:restart, _) => @try_to_go_down(server)
    else => {}
  }
}
