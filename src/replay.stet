// Replays a trace against a group of servers, by jumping from one event to the next.
//
// Within one microsecond, pauses, outages and drains end first. Then running requests take their
// steps, oldest first, servers crash, new requests arrive, restarts begin, and last the coordinator
// may begin turns, which include those that are due at the setup's `collect_at`.
import ./agenda { Agenda, Event, unscheduled }
import ./balancer { Balancer }
import ./coordinator { Coordinator }
import ./ledger { Ending, Ledger, Outcome }
import ./outage { Outage }
import ./restarts { Restart }
import ./rota { Rota, is_available }
import ./server { Server, an_idle_server_holds_nothing }
import ./setup { Setup }
import ./timetable { Timetable }
import ./trace { Request, Trace }
import ./units { Bytes }

part proofs/replay

// Only pauses can take the clock this far, which is some 73,000 years.
const max_clock = 1 << 61

pub data ClockOverflow {}

pub type Policy = uncoordinated | coordinated
pub type Cause = planned | forced

pub data Collection { cause: Cause, server: Size, paused_at: Int, pause: Int, copied: Bytes }
pub data Turn { server: Size, began_at: Int }

pub data Replay {
  outcomes: List<Outcome>,  // One for each of the trace's requests, in the same order.
  collections: List<Collection>,
  turns: List<Turn>,
  called_off: Int,  // How many of those turns.
  fewest_available: Int,
  restarts: List<Restart>,  // Those that were done.
  restarts_left: Int,
}

// When a worker next has something to do, on its server's own clock. That clock stops during a
// pause, which puts off all of the server's steps without touching them.
type Step { at: Int, request: Size, worker: Size }

fn is_earlier(a: Step, b: Step) -> Bool { (a.at, a.request) < (b.at, b.request) }

// A step's rank in the agenda is its request, so the end of a drain or a pause comes before any.
const alarm_rank = -1

type Timing {
  steps: Heap<Step> = Heap(),
  paused_for: Int = 0,     // How far the server's clock is behind, once its latest pause is over.
  resumes_at: Int = 0,     // When its latest pause or outage ends.
  turn_began_at: Int = 0,  // When its latest turn began.
}

type Group {
  setup: Setup,
  now: Int = 0,
  agenda: Agenda,

  requests: [Request],
  arrived: Size = 0,
  ended: Size = 0,
  balancer: Balancer,
  ledger: Ledger,

  servers: List<Server>,
  timings: List<Timing>,
  rota: Rota,
  timetable: Timetable,

  coordinator: Coordinator,
  collect_at: Int,  // The setup's, for as long as that's still to come.
  turns: List<Turn> = [],
  collections: List<Collection> = [],
}
  // The rota and the heaps have the limits that the user gave.
  claim @rota.required == @setup.required and @rota.phases.size == @setup.servers
  claim @servers.size == @setup.servers and @timings.size == @setup.servers
  claim every server in @servers {
    server.heap.capacity == @setup.heap and server.heap.resident == @setup.resident
  }
  claim @balancer.next_in_rotation < @servers.size
  // A server that's down has no requests, and only its resident data.
  claim every server, phase in @rota.phases {
    if phase is :down {
      @servers[server].unfinished == 0 and @servers[server].heap.used == @setup.resident
    }
  }
  claim every outcome in @ledger.outcomes {
    if outcome is some(known) and known.ending is :lost {
      has_crash(@timetable.crashes, known.server, known.ended_at)
    }
  }

pub fn run(trace: Trace, setup: Setup, policy: Policy, outages: [Outage] = []) -> Replay {
  // Every request ends exactly once: none ends twice, and none is left without an end.
  claim before Ledger.settle(ledger, request, _) {
    request < ledger.outcomes.size and ledger.outcomes[request] is none
  }

  claim before Ledger.close(ledger) {
    every outcome in ledger.outcomes { outcome is not none }
  }

  claim if succeeds { result.outcomes.size == trace.requests.size }
  claim terminates

  // Only a forced collection or a crash can leave the group short.
  claim if succeeds and result.fewest_available < setup.required {
    result.collections.any(collection => collection.cause is :forced)
      or outages.any(outage => outage.kind is :crash)
  }

  // A request is only lost if its own server crashed just then, so never to a restart.
  claim if succeeds {
    every outcome in result.outcomes {
      if outcome.ending is :lost { has_crash(outages, outcome.server, outcome.ended_at) }
    }
  }

  // Servers are made due at most once, at the time that the user gave, and only if coordinated.
  claim Coordinator.call_for_turns.calls.size <= 1
  claim before Coordinator.call_for_turns(_, at, _, _) {
    policy is :coordinated and setup.collect_at == at
  }

  // Each of these has one caller, whose claims say when it's called.
  claim never uses Rota.begin_turn except [Coordinator.look]
  claim never uses Ledger.settle except [Group.settle]
  claim never uses Server.accept except [Group.admit_next]
  claim never uses Server.collect except [Group.collect]
  claim never uses Rota.bring_back except [Group.resume]

  start = trace.requests.first()?.arrival else 0
  rota = Rota.new(setup.servers, setup.required)
  var group = Group {
    setup,
    requests: trace.requests,
    servers: List.filled(setup.servers, Server.new(setup)),
    timings: List.filled(setup.servers, Timing {}),
    balancer: Balancer.new(),
    timetable: Timetable.new(outages, rota),
    rota,
    coordinator: Coordinator.new(setup, start),
    ledger: Ledger.new(trace.requests.size),
    collect_at: if policy is :coordinated {
      setup.collect_at else unscheduled
    } else {
      unscheduled
    },
    agenda: Agenda.new(setup.servers),
  }

  spec crashes = group.timetable.crashes
  while group.next_event() is some(at) {
    invariant group.is_in_order() and group.setup == setup and group.requests == trace.requests
    invariant group.timetable.crashes == crashes
    invariant group.collect_at == unscheduled
      or (policy is :coordinated
        and setup.collect_at == group.collect_at
        and Coordinator.call_for_turns.calls.size == 0)
    invariant Coordinator.call_for_turns.calls.size <= 1
    decreases (
      unscheduled - group.collect_at,
      group.requests.size - group.arrived,
      group.requests.size - group.ended,
      group.timetable.crashes.size - group.timetable.crashed,
      group.steps_left(),
      group.timetable.restarts.left,
      group.phases_left(),
    )

    // A new turn may have an event before `due`.
    if at > group.now and policy is :coordinated and group.begin_turns() { continue }
    if at > group.collect_at { group.call_for_turns() } else { group.handle_event(at) }
  }

  proof nothing_is_left(group)
  Replay {
    outcomes: group.ledger.close(),
    collections: take group.collections,
    turns: take group.turns,
    called_off: group.rota.turns_called_off,
    fewest_available: group.rota.fewest_available,
    restarts: group.timetable.restarts.done,
    restarts_left: group.timetable.restarts.left,
  }
}

// The replay ends with its last request, even if a server is still away.
fn Group.next_event(self) -> Int? {
  claim if result is none {
    @ended == @requests.size
      or (@arrived >= @requests.size and every event in @agenda.events() { event is none })
  }

  if @ended == @requests.size { return none }
  from_outside = min(@requests.get(@arrived)?.arrival else unscheduled, @timetable.next_at)
  if @agenda.first() is some(event) { return min(event.at, from_outside) }
  if from_outside == unscheduled { none } else { from_outside }
}

fn Group.handle_event(edit self, at: Int) {
  proved require @is_in_order()
  claim if succeeds { @is_in_order() and @is_further_on(old self) }

  @now = at
  if @agenda.first() is some(event) and event.at == at {
    if event.rank == alarm_rank { @end_phase(event.server) } else { @take_step(event.server) }
    @update_agenda(event.server)
  } else if @timetable.next_crash_at() == at {
    @crash_next()
  } else if @requests.get(@arrived)?.arrival == at {
    @admit_next()
  } else {
    @begin_restart()
  }
}

// This has to follow any change to a server's phase or steps.
fn Group.update_agenda(edit self, server: Size) {
  proved require @agenda.events().size == @timings.size
  claim @agenda.events().size == @timings.size and server < @timings.size
  claim @is_on_agenda(server)
  claim every other, event in @agenda.events() {
    other == server or event == (old @agenda).events()[other]
  }

  timing = @timings[server]
  step = timing.steps.peek()
    .map(first => Event { at: first.at + timing.paused_for, rank: first.request, server })
  event = match @rota.phases[server] {
    :serving | :draining(:restart, _) => step
    :draining(:turn, _) => {
      limit = timing.turn_began_at + @setup.drain_limit
      if step is some(next) and next.at < limit {
        step
      } else {
        Event { at: limit, rank: alarm_rank, server }
      }
    }
    :collecting | :overrun(_) | :stalled | :down => Event {
      at: timing.resumes_at,
      rank: alarm_rank,
      server,
    }
  }

  if event is some(next) { @agenda.set(next) } else { @agenda.clear(server) }
}

fn Group.admit_next(edit self) {
  proved require @is_in_order() and @arrived < @requests.size
  claim @is_in_order() and @arrived == old @arrived + 1
  claim before Ledger.settle(ledger, request, _) { is_unsettled(ledger, request) }

  // A server that's down or taking its turn gets no new requests.
  claim every server, phase in @rota.phases {
    if phase is :draining(_, _) | :collecting | :overrun(_) | :down {
      identical(@servers[server], (old @servers)[server])
    }
  }

  request = @arrived
  @arrived += 1
  server = @balancer.choose(@servers, @rota.phases) else {
    @settle(request, :refused, none)
    return
  }

  worker = @servers[server].accept(request) else return
  @schedule(server, worker, 0)
  @update_agenda(server)
}

fn Group.schedule(edit self, server: Size, worker: Size, work: Int) {
  proved require server < @servers.size
  proved require @servers[server].running_on(worker) is not none
  proved require has_steps(@servers[server], @timings[server].steps.items(), worker)
  claim has_steps(@servers[server], @timings[server].steps.items(), none)
  claim every other, timing in @timings {
    other == server or timing.steps.items() == (old @timings)[other].steps.items()
  }

  request = @servers[server].request_of(worker)
  edit timing = @timings[server]
  at = max(@now, timing.resumes_at) - timing.paused_for + work
  timing.steps.push(Step { at, request, worker }, is_earlier)
}

fn Group.take_step(edit self, server: Size) {
  proved require @is_in_order()
  claim if succeeds {
    @is_balanced()
      and @are_scheduled()
      and @are_on_agenda(server)
      and @is_only_short_if_interrupted()
  }

  claim if succeeds {
    @ended > old @ended or (@ended == old @ended and @steps_left() < (old self).steps_left())
  }

  claim before Ledger.settle(ledger, request, _) { is_unsettled(ledger, request) }

  spec timings = @timings
  step = @timings[server].steps.pop(is_earlier) else panic("the agenda had a step")
  proof taking_a_step(
    @servers[server],
    timings[server].steps.items(),
    step,
    @timings[server].steps.items(),
  )
  prove @servers[server].unfinished > 0
  prove @rota.phases[server] is not :down
  Step { request, worker, .. } = step
  match @servers[server].step(worker, @requests[request]) {
    :works_for(work) => @schedule(server, worker, work)
    :needs_collection => {
      @collect_by_force(server)
      @schedule(server, worker, 0)
    }
    :ends(ending) => {
      prove @servers[server].holds(request) >= 1 and @is_balanced()
      prove @is_open(request)
      @settle(request, ending, server)
      if ending is :finished { @coordinator.note_request_finished(@requests[request]) }
      if @servers[server].release(worker) { @schedule(server, worker, 0) }
      @end_drain_if_empty(server)
    }
  }
}

fn Group.settle(edit self, request: Size, ending: Ending, server: Size?) {
  // A server that's down ends no request, and only a crash loses one.
  proved require if server is some(index) { @rota.phases.get(index) != :down }
  proved require if ending is :lost { has_crash(@timetable.crashes, server, @now) }

  // A request is only refused if every server is down or closed to it.
  proved require if ending is :refused {
    every phase in @rota.phases { phase is :down | :draining(_, _) | :collecting | :overrun(_) }
  }

  @ledger.settle(request, Outcome { ending, server, ended_at: @now })
  @ended += 1
}

fn Group.crash_next(edit self) {
  proved require @is_in_order() and @timetable.next_crash_at() == @now
  claim @is_in_order() and @timetable.crashed == old @timetable.crashed + 1 and @ended >= old @ended
  claim before Ledger.settle(ledger, request, _) { is_unsettled(ledger, request) }

  Outage { server, length, .. } = @timetable.take_crash()
  @lose_requests(server)
  @servers[server].wipe()
  prove @are_scheduled()

  // The rest of an outage still has to pass, but the rest of a pause doesn't.
  edit timing = @timings[server]
  was_down = @rota.phases[server] is :down
  timing.resumes_at = if was_down { max(timing.resumes_at, @now + length) } else { @now + length }

  if @rota.crash(server) is some(recalled) { @update_agenda(recalled) }
  @timetable.reschedule(@now, @rota)
  @update_agenda(server)
}

// Each worker that's let go takes a request from the queue, so those are lost in their turn.
fn Group.lose_requests(edit self, server: Size) {
  require server < @servers.size
  proved require has_crash(@timetable.crashes, server, @now)
  proved require @is_balanced() and @are_scheduled()
  claim terminates
  claim before Ledger.settle(ledger, request, _) { is_unsettled(ledger, request) }
  claim @is_balanced() and @are_scheduled() and @ended >= old @ended
  claim every other, timing in @timings {
    other == server or timing.steps.items() == (old @timings)[other].steps.items()
  }

  loop {
    invariant @is_balanced() and @are_scheduled() and @ended >= old @ended
    invariant every other, timing in @timings {
      other == server or timing.steps.items() == (old @timings)[other].steps.items()
    }

    decreases @servers[server].unfinished

    spec steps = @timings[server].steps.items()
    step = @timings[server].steps.pop(is_earlier) else return
    proof taking_a_step(@servers[server], steps, step, @timings[server].steps.items())
    @settle(step.request, :lost, server)
    if @servers[server].release(step.worker) { @schedule(server, step.worker, 0) }
  }
}

fn Group.begin_restart(edit self) {
  proved require @is_in_order()
  claim if succeeds { @is_in_order() and @is_further_on(old self) }

  server = @timetable.restarts.next(@rota)?.server else panic("a restart was scheduled")
  @rota.begin_restart(server)
  proof fewer_phases_left(old self, self, server)
  @timetable.reschedule(@now, @rota)
  @end_drain_if_empty(server)
  @update_agenda(server)
}

// If the group is short, the server reopens instead, and its restart is still the first it has.
fn Group.try_to_go_down(edit self, server: Size) {
  // A restart loses nothing, since its server is empty.
  proved require @servers.get(server)?.unfinished == 0
  claim @moves_no_request(old self)
  claim if (old @rota).phases.count(is_available) >= @setup.required {
    @timetable.restarts.left < old @timetable.restarts.left
  }

  claim if (old self).is_only_short_if_interrupted() { @is_only_short_if_interrupted() }

  if not @rota.try_to_go_down(server) { return @timetable.reschedule(@now, @rota) }

  outage = @timetable.restarts.finish(server, @now)
  @servers[server].wipe()
  @timings[server].resumes_at = @now + outage.length
}

// If no server is due, the clock stays where it is, so that the coordinator takes no extra look.
fn Group.call_for_turns(edit self) {
  claim @collect_at == unscheduled

  at = replace(edit @collect_at, unscheduled)
  @coordinator.call_for_turns(at, @servers, @rota)
  if not @coordinator.due.is_empty() { @now = at }
}

// Returns whether any turn began.
fn Group.begin_turns(edit self) -> Bool {
  proved require @is_in_order()
  claim if succeeds { @is_in_order() }
  claim if succeeds { @steps_left() == (old self).steps_left() }
  claim if succeeds and result { @phases_left() < (old self).phases_left() }
  claim if succeeds and not result { @phases_left() == (old self).phases_left() }
  claim if succeeds { @timetable.restarts.left == old @timetable.restarts.left }

  begun = @coordinator.look(@now, @servers, edit @rota)
  for server in begun {
    invariant @is_in_order() and @steps_left() == (old self).steps_left()
    invariant @timetable.restarts.left == old @timetable.restarts.left
    invariant every other in 0..@servers.size {
      if begun.has(other) {
        @rota.phases[other] is :draining(:turn, _) | :collecting
          and (old self).phases_left_for(other) == 4
      } else {
        @phases_left_for(other) == (old self).phases_left_for(other)
      }
    }

    @turns.push(Turn { server, began_at: @now })
    @timings[server].turn_began_at = @now
    @timetable.reschedule(@now, @rota)
    @end_drain_if_empty(server)
    @update_agenda(server)
  }

  proof if begun.first() is some(first) { fewer_phases_left(old self, self, first) }
  not begun.is_empty()
}

fn Group.end_phase(edit self, server: Size) {
  claim @moves_no_request(old self)
  claim if succeeds and (old self).is_only_short_if_interrupted() {
    @is_only_short_if_interrupted()
  }

  claim if succeeds { @phases_left() < (old self).phases_left() }

  match @rota.phases[server] {
    :serving => panic("only a drain, a pause or an outage has an end")
    :draining(:restart, _) => panic("a restart's drain has no limit")
    :draining(:turn, _) => @collect_as_planned(server)
    :stalled | :overrun(:restart) | :down => @resume(server)
    :collecting | :overrun(:turn) => {
      @coordinator.note_turn_ended(@now - @timings[server].turn_began_at)
      @resume(server)
    }
  }
}

fn Group.resume(edit self, server: Size) {
  // A server is never due a turn once it has collected or been down.
  claim not @coordinator.due.has(server)
  claim @phases_left() < (old self).phases_left()

  @rota.bring_back(server)
  @timetable.reschedule(@now, @rota)
  @coordinator.note_server_back(@now, server, @servers[server].heap.used)
  proof fewer_phases_left(old self, self, server)
}

fn Group.end_drain_if_empty(edit self, server: Size) {
  claim @moves_no_request(old self)
  claim if (old self).is_only_short_if_interrupted() { @is_only_short_if_interrupted() }

  if @servers[server].unfinished > 0 { return }
  match @rota.phases[server] {
    :draining(:turn, _) => @collect_as_planned(server)
    :draining(:restart, _) => @try_to_go_down(server)
    else => {}
  }
}

fn Group.collect_as_planned(edit self, server: Size) {
  proved require @rota.phases.get(server) is some(:draining(:turn, _))
  claim if succeeds { @phases_left() < (old self).phases_left() }

  @rota.begin_planned_pause(server)
  @collect(server, :planned)
}

fn Group.collect_by_force(edit self, server: Size) {
  proved require @are_on_agenda(server)
  claim @moves_no_request(old self) and @are_on_agenda(server)
  claim if succeeds { @has_forced_collection() }

  if @rota.begin_forced_pause(server) is some(recalled) { @update_agenda(recalled) }
  @timetable.reschedule(@now, @rota)
  @collect(server, :forced)
}

fn Group.collect(edit self, server: Size, cause: Cause) {
  // A pause is only counted as planned if it's the server's turn, and enough others are available.
  proved require @rota.phases.get(server) is some(phase) and match cause {
    :planned =>
      phase is :collecting and @rota.phases.count(each => each is :serving) >= @setup.required
    :forced => phase is :stalled | :overrun(_)
  }

  // It's listed once, with the bytes of the resident data and of the running requests' objects.
  claim if succeeds {
    @collections.last() is some(last)
      and @collections == old @collections + [last]
      and (last.cause, last.server, last.paused_at) == (cause, server, @now)
      and last.copied == @setup.resident + @servers[server].heap.in_use.sum(sizes => sizes.sum())
  }

  claim @moves_no_request(old self)
  claim every other, each in @servers {
    other == server or each.heap.used == (old @servers)[other].heap.used
  }

  copied = @servers[server].collect()
  pause = @setup.pause_for(copied)
  if pause > max_clock - @now { fail ClockOverflow {} }

  @timings[server].paused_for += pause
  @timings[server].resumes_at = @now + pause
  @collections.push(Collection { cause, server, paused_at: @now, pause, copied })
}
