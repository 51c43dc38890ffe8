// What became of each request. A replay's outcomes can only come from here, so a bug that ended a
// request twice, or lost one, would stop the program and not skew its report.

pub type Ending = finished | out_of_memory

pub data Outcome { ending: Ending, server: Size, ended_at: Int }

pub type Ledger { outcomes: List<Outcome?> }

pub fn Ledger.new(request_count: Size) -> Ledger {
  claim result.outcomes.size == request_count
  claim every outcome in result.outcomes { outcome is none }

  Ledger { outcomes: List.filled(request_count, none) }
}

pub fn Ledger.settle(edit self, request: Size, outcome: Outcome) {
  // This only returns for a request that was still open, and it leaves the others alone.
  claim (old @outcomes)[request] is none and @outcomes[request] == outcome
  claim @outcomes.size == (old @outcomes).size
  claim every other in 0..@outcomes.size {
    other == request or @outcomes[other] == (old @outcomes)[other]
  }

  if @outcomes[request] is not none { panic("a request ended twice") }
  @outcomes[request] = outcome
}

pub fn Ledger.close(self) -> List<Outcome> {
  // This only returns once every request is settled.
  claim result.size == @outcomes.size
  claim every request, outcome in result { @outcomes[request] == outcome }

  @outcomes.map(outcome => outcome else panic("a request never ended"))
}
