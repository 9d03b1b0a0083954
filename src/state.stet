// The state that all connections share. A change runs on a draft, so one that fails or panics
// leaves the state as it was.
import shared_state { SharedState, Visitor }
import ./air { Air }
import ./logbook { Logbook }
import ./manifold { Manifold }
import ./outcome
import ./rounds { Scheduler }
import ./sampler { Sampler }
import ./site { Site }

pub shared port Shared = SharedState<State>

pub type State {
  pub readonly site: Site,
  pub readonly has_manual_clock: Bool,
  pub manifold: Manifold = Manifold(),
  pub sampler: Sampler,
  pub air: Air,
  pub scheduler: Scheduler = Scheduler(),
  pub logbook: Logbook = Logbook(),
}

pub fn State.new(site: Site, has_manual_clock: Bool) -> State {
  State { site, has_manual_clock, sampler: Sampler(site), air: Air(site) }
}

pub fn share(state: State) -> SharedState<State> { shared_state.new(state, State.visit_tables) }

fn State.visit_tables(edit self, edit visitor: Visitor) { @logbook.visit_tables(edit visitor) }

pub fn State.advance(edit self, seconds: Int) {
  for _ in 0..seconds { @tick() }
}

// Plays one second.
fn State.tick(edit self) {
  // The sampler judges its samples by what the valves and the pump really did.
  claim @sampler.feed.history == old @sampler.feed.history + [@manifold.feeder()]

  @scheduler.step(edit @manifold, edit @sampler)
  feeder = @manifold.feeder()
  @air.tick(feeder, index => @sampler.stations[index].is_shut(@sampler.now))
  for closure in @sampler.tick(feeder, @air.reading_ppb) {
    @logbook.record(outcome.assess(closure, @site), closure.samples)
  }
}
