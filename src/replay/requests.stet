// A request's way through the group, from its arrival to its end.
part of replay

fn Group.admit_next(edit self) {
  proved require @is_in_order() and @arrived < @requests.size
  claim @is_in_order() and @arrived == old @arrived + 1
  claim before Ledger.settle(ledger, request, _) { is_unsettled(ledger, request) }

  // A server that's down or taking its turn gets no new requests.
  claim every server, phase in @rota.phases {
    if phase is :draining(_, _) | :collecting | :overrun(_) | :down {
      identical(@servers[server], (old @servers)[server])
    }
  }

  request = @arrived
  @arrived += 1
  server = @balancer.choose(@servers, @rota.phases) else {
    @settle(request, :refused, none)
    return
  }

  worker = @servers[server].accept(request) else return
  @schedule(server, worker, 0)
  @update_agenda(server)
}

fn Group.schedule(edit self, server: Size, worker: Size, work: Int) {
  proved require server < @servers.size
  proved require @servers[server].running_on(worker) is not none
  proved require has_steps(@servers[server], @timings[server].steps.items(), worker)
  claim has_steps(@servers[server], @timings[server].steps.items(), none)
  claim every other, timing in @timings {
    other == server or timing.steps.items() == (old @timings)[other].steps.items()
  }

  request = @servers[server].request_of(worker)
  edit timing = @timings[server]
  at = max(@now, timing.resumes_at) - timing.paused_for + work
  timing.steps.push(Step { at, request, worker }, is_earlier)
}

fn Group.take_step(edit self, server: Size) {
  proved require @is_in_order()
  claim if succeeds {
    @is_balanced()
      and @are_scheduled()
      and @are_on_agenda(server)
      and @is_only_short_if_interrupted()
  }

  claim if succeeds {
    @ended > old @ended or (@ended == old @ended and @steps_left() < (old self).steps_left())
  }

  claim before Ledger.settle(ledger, request, _) { is_unsettled(ledger, request) }

  spec timings = @timings
  step = @timings[server].steps.pop(is_earlier) else panic("the agenda had a step")
  proof taking_a_step(
    @servers[server],
    timings[server].steps.items(),
    step,
    @timings[server].steps.items(),
  )
  prove @servers[server].unfinished > 0
  prove @rota.phases[server] is not :down
  Step { request, worker, .. } = step
  match @servers[server].step(worker, @requests[request]) {
    :works_for(work) => @schedule(server, worker, work)
    :needs_collection => {
      @collect_by_force(server)
      @schedule(server, worker, 0)
    }
    :ends(ending) => {
      prove @servers[server].holds(request) >= 1 and @is_balanced()
      prove @is_open(request)
      @settle(request, ending, server)
      if ending is :finished { @coordinator.note_request_finished(@requests[request]) }
      if @servers[server].release(worker) { @schedule(server, worker, 0) }
      @end_drain_if_empty(server)
    }
  }
}

fn Group.settle(edit self, request: Size, ending: Ending, server: Size?) {
  // A server that's down ends no request, and only a crash loses one.
  proved require if server is some(index) { @rota.phases.get(index) != :down }
  proved require if ending is :lost { has_crash(@timetable.crashes, server, @now) }

  // A request is only refused if every server is down or closed to it.
  proved require if ending is :refused {
    every phase in @rota.phases { phase is :down | :draining(_, _) | :collecting | :overrun(_) }
  }

  @ledger.settle(request, Outcome { ending, server, ended_at: @now })
  @ended += 1
}
