// What crashes and restarts do to the group. The timetable says when they begin.
part of replay

fn Group.crash_next(edit self) {
  proved require @is_in_order() and @timetable.next_crash_at() == @now
  claim @is_in_order() and @timetable.crashed == old @timetable.crashed + 1 and @ended >= old @ended
  claim before Ledger.settle(ledger, request, _) { is_unsettled(ledger, request) }

  Outage { server, length, .. } = @timetable.take_crash()
  @lose_requests(server)
  @servers[server].wipe()
  prove @are_scheduled()

  // The rest of an outage still has to pass, but the rest of a pause doesn't.
  edit timing = @timings[server]
  was_down = @rota.phases[server] is :down
  timing.resumes_at = if was_down { max(timing.resumes_at, @now + length) } else { @now + length }

  if @rota.crash(server) is some(recalled) { @update_agenda(recalled) }
  @timetable.reschedule(@now, @rota)
  @update_agenda(server)
}

// Each worker that's let go takes a request from the queue, so those are lost in their turn.
fn Group.lose_requests(edit self, server: Size) {
  require server < @servers.size
  proved require has_crash(@timetable.crashes, server, @now)
  proved require @is_balanced() and @are_scheduled()
  claim terminates
  claim before Ledger.settle(ledger, request, _) { is_unsettled(ledger, request) }
  claim @is_balanced() and @are_scheduled() and @ended >= old @ended
  claim every other, timing in @timings {
    other == server or timing.steps.items() == (old @timings)[other].steps.items()
  }

  loop {
    invariant @is_balanced() and @are_scheduled() and @ended >= old @ended
    invariant every other, timing in @timings {
      other == server or timing.steps.items() == (old @timings)[other].steps.items()
    }

    decreases @servers[server].unfinished

    spec steps = @timings[server].steps.items()
    step = @timings[server].steps.pop(is_earlier) else return
    proof taking_a_step(@servers[server], steps, step, @timings[server].steps.items())
    @settle(step.request, :lost, server)
    if @servers[server].release(step.worker) { @schedule(server, step.worker, 0) }
  }
}

fn Group.begin_restart(edit self) {
  proved require @is_in_order()
  claim if succeeds { @is_in_order() and @is_further_on(old self) }

  server = @timetable.restarts.next(@rota)?.server else panic("a restart was scheduled")
  @rota.begin_restart(server)
  proof fewer_phases_left(old self, self, server)
  @timetable.reschedule(@now, @rota)
  @end_drain_if_empty(server)
  @update_agenda(server)
}

// If the group is short, the server reopens instead, and its restart is still the first it has.
fn Group.try_to_go_down(edit self, server: Size) {
  // A restart loses nothing, since its server is empty.
  proved require @servers.get(server)?.unfinished == 0
  claim @moves_no_request(old self)
  claim if (old @rota).phases.count(is_available) >= @setup.required {
    @timetable.restarts.left < old @timetable.restarts.left
  }

  claim if (old self).is_only_short_if_interrupted() { @is_only_short_if_interrupted() }

  if not @rota.try_to_go_down(server) { return @timetable.reschedule(@now, @rota) }

  outage = @timetable.restarts.finish(server, @now)
  @servers[server].wipe()
  @timings[server].resumes_at = @now + outage.length
}
