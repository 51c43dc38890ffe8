// Turns, including those for the setup's `collect_at`, and collections, planned or forced.
part of replay

// If no server is due, the clock stays where it is, so that the coordinator takes no extra look.
fn Group.call_for_turns(edit self) {
  claim @collect_at == unscheduled

  at = replace(edit @collect_at, unscheduled)
  @coordinator.call_for_turns(at, @servers, @rota)
  if not @coordinator.due.is_empty() { @now = at }
}

// Returns whether any turn began.
fn Group.begin_turns(edit self) -> Bool {
  proved require @is_in_order()
  claim if succeeds { @is_in_order() }
  claim if succeeds { @steps_left() == (old self).steps_left() }
  claim if succeeds and result { @phases_left() < (old self).phases_left() }
  claim if succeeds and not result { @phases_left() == (old self).phases_left() }
  claim if succeeds { @timetable.restarts.left == old @timetable.restarts.left }

  begun = @coordinator.look(@now, @servers, edit @rota)
  for server in begun {
    invariant @is_in_order() and @steps_left() == (old self).steps_left()
    invariant @timetable.restarts.left == old @timetable.restarts.left
    invariant every other in 0..@servers.size {
      if begun.has(other) {
        @rota.phases[other] is :draining(:turn, _) | :collecting
          and (old self).phases_left_for(other) == 4
      } else {
        @phases_left_for(other) == (old self).phases_left_for(other)
      }
    }

    @turns.push(Turn { server, began_at: @now })
    @timings[server].turn_began_at = @now
    @timetable.reschedule(@now, @rota)
    @end_drain_if_empty(server)
    @update_agenda(server)
  }

  proof if begun.first() is some(first) { fewer_phases_left(old self, self, first) }
  not begun.is_empty()
}

fn Group.collect_as_planned(edit self, server: Size) {
  proved require @rota.phases.get(server) is some(:draining(:turn, _))
  claim if succeeds { @phases_left() < (old self).phases_left() }

  @rota.begin_planned_pause(server)
  @collect(server, :planned)
}

fn Group.collect_by_force(edit self, server: Size) {
  proved require @are_on_agenda(server)
  claim @moves_no_request(old self) and @are_on_agenda(server)
  claim if succeeds { @has_forced_collection() }

  if @rota.begin_forced_pause(server) is some(recalled) { @update_agenda(recalled) }
  @timetable.reschedule(@now, @rota)
  @collect(server, :forced)
}

fn Group.collect(edit self, server: Size, cause: Cause) {
  // A pause is only counted as planned if it's the server's turn, and enough others are available.
  proved require @rota.phases.get(server) is some(phase) and match cause {
    :planned =>
      phase is :collecting and @rota.phases.count(each => each is :serving) >= @setup.required
    :forced => phase is :stalled | :overrun(_)
  }

  // It's listed once, with the bytes of the resident data and of the running requests' objects.
  claim if succeeds {
    @collections.last() is some(last)
      and @collections == old @collections + [last]
      and (last.cause, last.server, last.paused_at) == (cause, server, @now)
      and last.copied == @setup.resident + @servers[server].heap.in_use.sum(sizes => sizes.sum())
  }

  claim @moves_no_request(old self)
  claim every other, each in @servers {
    other == server or each.heap.used == (old @servers)[other].heap.used
  }

  copied = @servers[server].collect()
  pause = @setup.pause_for(copied)
  if pause > max_clock - @now { fail ClockOverflow {} }

  @timings[server].paused_for += pause
  @timings[server].resumes_at = @now + pause
  @collections.push(Collection { cause, server, paused_at: @now, pause, copied })
}
