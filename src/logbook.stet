// The latest results, and the samples behind the very latest. Older ones are forgotten, so that an
// instrument that's left running doesn't fill its memory.
import shared_state { Queue, Table, Visitor }
import ./outcome { Outcome }
import ./sampler { ClosureId, Sample }

data Trace { id: ClosureId, samples: List<Sample> }

pub data Capacity {
  // This has to be more than the closures that can begin during one long one, which is under 8,000.
  outcomes: Int = 100_000,
  traces: Int = 500,
} where outcomes > 0

pub type Logbook {
  pub readonly capacity: Capacity,
  outcomes: Table<ClosureId, Outcome> = Table(),
  traces: Queue<Trace> = Queue(),

  // The id of every result that has ever been recorded.
  pub readonly recorded: ProofOnly<List<ClosureId>> = proof_only([]),
}
  // It holds each of them under its own id, until one that's later by its whole capacity is
  // recorded.
  claim every id: ClosureId {
    match @outcomes.get(id) {
      some(outcome) => outcome.id == id and @recorded.has(id)
      none => not @recorded.has(id) or @recorded.has(id + @capacity.outcomes)
    }
  }

pub fn Logbook.new(capacity: Capacity) -> Logbook { Logbook { capacity } }

pub fn Logbook.visit_tables(edit self, edit visitor: Visitor) {
  @outcomes.visit(edit visitor)
  @traces.visit(edit visitor)
}

pub fn Logbook.record(edit self, outcome: Outcome, take samples: List<Sample>) {
  require not @outcomes.has(outcome.id)
  proved require not @recorded.has(outcome.id)
  claim identical(@outcome(outcome.id), some(outcome))
  claim @recorded == old @recorded + [outcome.id] and @capacity == old @capacity

  @outcomes.put(outcome.id, outcome)
  @outcomes.remove(outcome.id - @capacity.outcomes)
  @recorded = proof_only(@recorded + [outcome.id])
  @traces.push_back(Trace { id: outcome.id, samples })
  if @traces.size() > @capacity.traces { @traces.pop_front() }
}

// Once `closure_count` closures have begun, none from this one on has been forgotten.
pub fn Logbook.oldest_kept(self, closure_count: Int) -> ClosureId {
  max(closure_count - @capacity.outcomes, 0) + 1
}

pub fn Logbook.outcome(self, id: ClosureId) -> read Outcome? { @outcomes.get(id) }

pub fn Logbook.samples(self, id: ClosureId) -> List<Sample>? {
  for at in 0..@traces.size() {
    if @traces.get(at) is some(kept) and kept.id == id { return kept.samples }
  }

  none
}
