type Count = Int where 1 <= it <= 7
type Few = Int where 0 <= it < 3

test "the first event is the least of a plain list" (
  servers: Count,
  changes: List<(u8, (Few, Few)?)>,
) {
  var agenda = Agenda.new(servers), plain = Map<Int, (Int, Int, Int)>()
  for (choice, change) in changes {
    server = Int(choice) % servers
    if change is some((at, rank)) {
      agenda.set(Event { at, rank, server })
      plain[server] = (at, rank, server)
    } else {
      agenda.clear(server)
      _ = plain.swap_remove(server)
    }

    expect agenda.first()
      == plain.values().min().map(((at, rank, first)) => Event { at, rank, server: first })
  }
}

test "an event at the last possible time isn't taken for no event" {
  var agenda = Agenda.new(2)
  event = Event { at: Int.max_value(), rank: 5, server: 1 }
  agenda.set(event)
  expect agenda.first() == event
}
