// What became of each request. A replay's outcomes can only come from here. `replay.run` is proved
// never to reach the panics, which are for builds and tests that skip the proofs.

pub type Ending =
  | finished
  | out_of_memory
  | lost     // Its server crashed.
  | refused  // No server could take it, so its outcome names none.

pub data Outcome { ending: Ending, server: Size?, ended_at: Int }

pub type Ledger { pub readonly outcomes: List<Outcome?> }

pub fn Ledger.new(request_count: Size) -> Ledger {
  claim result.outcomes.size == request_count
  claim every outcome in result.outcomes { outcome is none }

  Ledger { outcomes: List.filled(request_count, none) }
}

pub fn Ledger.settle(edit self, request: Size, outcome: Outcome) {
  // This only returns for a request that was still open, and it leaves the others alone.
  claim (old @outcomes)[request] is none
  claim @outcomes == (old @outcomes).with_item_at(request, outcome)

  if @outcomes[request] is not none { panic("a request ended twice") }
  @outcomes[request] = outcome
}

pub fn Ledger.close(self) -> List<Outcome> {
  // This only returns once every request is settled.
  claim result.size == @outcomes.size
  claim every request, outcome in result { @outcomes[request] == outcome }

  @outcomes.map(outcome => outcome else panic("a request never ended"))
}
