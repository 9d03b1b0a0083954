// The latest results, and the samples behind the very latest. Older ones are forgotten, so that an
// instrument that's left running doesn't fill its memory.
import shared_state { Queue, Table, Visitor }
import ./outcome { Outcome }
import ./sampler { ClosureId, Sample }

data Trace { id: ClosureId, samples: List<Sample> }

pub type Logbook {
  // This has to be more than the closures that can begin during one long one, which is under 8,000.
  max_outcomes: Int,
  max_traces: Int,
  outcomes: Table<ClosureId, Outcome> = Table(),
  traces: Queue<Trace> = Queue(),
}

pub fn Logbook.new(max_outcomes: Int = 100_000, max_traces: Int = 500) -> Logbook {
  Logbook { max_outcomes, max_traces }
}

pub fn Logbook.visit_tables(edit self, edit visitor: Visitor) {
  @outcomes.visit(edit visitor)
  @traces.visit(edit visitor)
}

pub fn Logbook.record(edit self, outcome: Outcome, take samples: List<Sample>) {
  require not @outcomes.has(outcome.id)

  @outcomes.put(outcome.id, outcome)
  @outcomes.remove(outcome.id - @max_outcomes)
  @traces.push_back(Trace { id: outcome.id, samples })
  if @traces.size() > @max_traces { @traces.pop_front() }
}

// Once `closure_count` closures have begun, none from this one on has been forgotten.
pub fn Logbook.oldest_kept(self, closure_count: Int) -> ClosureId {
  max(closure_count - @max_outcomes, 0) + 1
}

pub fn Logbook.outcome(self, id: ClosureId) -> read Outcome? { @outcomes.get(id) }

pub fn Logbook.samples(self, id: ClosureId) -> List<Sample>? {
  for at in 0..@traces.size() {
    if @traces.get(at) is some(kept) and kept.id == id { return kept.samples }
  }

  none
}
