// The state that all connections share. A change runs on a draft, so one that fails or panics
// leaves the state as it was.
import shared_state { SharedState, Visitor }
import ./air { Air, Flux, Leak, Wind }
import ./feed { Second }
import ./logbook { Capacity, Logbook }
import ./manifold { Manifold }
import ./outcome
import ./rounds { RoundId, Scheduler }
import ./sampler { stations_working_on, ClosureId, Sampler }
import ./site { ChamberIndex, LidSeconds, Site }

pub shared port Shared = SharedState<State>

pub type State {
  pub readonly site: Site,
  pub readonly has_manual_clock: Bool,
  pub manifold: Manifold = Manifold(),
  pub readonly sampler: Sampler,
  pub readonly air: Air,
  pub scheduler: Scheduler = Scheduler(),
  pub readonly logbook: Logbook,
}
  // The sampler and the air both have the site's chambers.
  claim @sampler.stations.size == @site.chambers.size and @air.plots.size == @site.chambers.size
  claim every index, station in @sampler.stations { station.chamber == @site.chambers[index] }

  // The lid that the air feels is the one that the sampler works, so it's never shut past its
  // limit.
  claim every index, plot in @air.plots {
    plot.tally.seconds_shut == @sampler.stations[index].seconds_shut
  }

  claim every index, plot in @air.plots {
    plot.tally.seconds_shut <= @site.chambers[index].lid_limit_s
  }

  // Every closure is either in progress or has had exactly one result, and nothing else has had
  // one.
  claim @logbook.recorded == @sampler.completed
  claim every id: ClosureId {
    stations_working_on(@sampler.stations, id) + @logbook.recorded.count(each => each == id)
      == Int(1 <= id <= @sampler.closure_count)
  }

pub proof fn closure_is_accounted_for(state: State, id: Int) {
  claim (1 <= id <= state.sampler.closure_count)
    == (state.logbook.recorded.has(id)
      or any station in state.sampler.stations { station.closure?.id == id })
}

pub fn State.new(site: Site, has_manual_clock: Bool, capacity: Capacity = Capacity {}) -> State {
  State {
    site,
    has_manual_clock,
    sampler: Sampler(site),
    air: Air(site),
    logbook: Logbook(capacity),
  }
}

pub fn share(state: State) -> SharedState<State> { shared_state.new(state, State.visit_tables) }

fn State.visit_tables(edit self, edit visitor: Visitor) { @logbook.visit_tables(edit visitor) }

pub fn State.shut_lid(edit self, index: ChamberIndex, seconds: LidSeconds) -> ClosureId {
  @sampler.shut_lid(index, seconds)
}

pub fn State.extend_closure(edit self, index: ChamberIndex, seconds: LidSeconds) -> Int {
  @sampler.extend_closure(index, seconds)
}

pub fn State.open_lid(edit self, index: ChamberIndex) { @sampler.open_lid(index) }

pub fn State.cancel_round(edit self, id: RoundId) { @scheduler.cancel(edit @sampler, id) }

pub fn State.set_flux(edit self, index: ChamberIndex, flux: Flux) { @air.plots[index].flux = flux }

pub fn State.set_leak(edit self, index: ChamberIndex, leak: Leak) { @air.plots[index].leak = leak }

pub fn State.set_wind(edit self, index: ChamberIndex, wind: Wind) { @air.plots[index].wind = wind }

pub fn State.advance(edit self, seconds: Int) {
  claim @sampler.now == old @sampler.now + max(seconds, 0)

  for _ in 0..seconds { @tick() }
}

// Plays one second.
fn State.tick(edit self) {
  // The sampler judges its samples by what the valves, the pump and the analyzer really did.
  claim @sampler.feed.history
    == old @sampler.feed.history + [Second { feeder: @manifold.feeder(), ppb: @air.reading_ppb }]

  // Air is drawn from the chamber whose valve is open, if the pump runs, and from no other.
  claim every index, plot in @air.plots {
    plot.tally.parcels_drawn
      == (old @air.plots)[index].tally.parcels_drawn
        + Int(@manifold.is_pumping and @manifold.open_valve == index)
  }

  @scheduler.step(edit @manifold, edit @sampler)
  feeder = @manifold.feeder()
  @air.tick(feeder, index => @sampler.stations[index].is_shut(@sampler.now))
  complete = @sampler.tick(feeder, @air.reading_ppb)
  spec ids = complete.map(closure => closure.id)
  for at, closure in complete {
    invariant @logbook.recorded == old @logbook.recorded + ids[..at]

    prove @sampler.completed == @logbook.recorded + [closure.id] + ids[at + 1..]
    prove @sampler.completed.count(each => each == closure.id) <= 1
    prove @logbook.recorded.count(each => each == closure.id) == 0
    @logbook.record(outcome.assess(closure, @site, @sampler.feed.history), closure.samples)
  }
}
