// The requests that only read.
import ./air { Plot }
import ./protocol { Query }
import ./sampler { Station }
import ./state { State }

// Returns the reply.
pub fn run(state: State, query: Query) -> Text {
  match query {
    :chambers =>
      listing(state.sampler.stations.map(station => describe_station(station, state.sampler.now)))
    :status => "OK {describe_status(state)}"
    :plot(name) => "OK {describe_plot(state.air.plots[state.site.find(name)])}"
  }
}

fn listing(lines: [Text]) -> Text {
  var reply = "OK {lines.size}"
  for line in lines { reply.add("\n{line}") }
  reply
}

fn describe_station(station: Station, now: Int) -> Text {
  chamber = station.chamber
  lid = if station.is_shut(now) {
    "shut"
  } else if station.is_ready(now) {
    "open"
  } else {
    "airing"
  }

  "{chamber.name} lid={lid} volume_ml={chamber.volume_ml} area_cm2={chamber.area_cm2} "
    + "tube_m={chamber.tube_m} delay={chamber.delay()} limit={chamber.lid_limit_s}"
}

fn describe_status(state: State) -> Text {
  manifold = state.manifold
  valve = if manifold.open_valve is some(index) { state.site.chambers[index].name[..] } else { "-" }
  pump = if manifold.is_pumping { "on" } else { "off" }
  clearance = if is_reading_own_air(state) { "clear" } else { "stale" }
  "time={state.sampler.now} valve={valve} pump={pump} air={clearance} ppm={format_ppm(state.air.reading_ppb)}"
}

// The valve or the pump may have been switched since the last reading.
fn is_reading_own_air(state: State) -> Bool {
  state.sampler.cleared_chamber() is some(index) and state.manifold.feeder() == index
}

fn describe_plot(plot: Plot) -> Text {
  "flux={plot.flux} leak={plot.leak} wind={plot.wind} ppm={plot.ppm.to_fixed(3)}"
}

fn format_ppm(ppb: Int) -> Text { (F64(ppb) / 1_000.0).to_fixed(3) }
