// The requests that only read.
import ./air { Plot }
import ./protocol { Query }
import ./rejection { Rejection }
import ./rounds { Round }
import ./sampler { ClosureId, Station }
import ./state { closure_is_accounted_for, State }
import ./total { Total, Window, WindowOptions }
import ./verdict { Verdict }

const results_per_page = 100

// Returns the reply.
pub fn run(state: State, query: Query) -> Text {
  match query {
    :chambers =>
      listing(state.sampler.stations.map(station => describe_station(station, state.sampler.now)))
    :status => "OK {describe_status(state)}"
    :plot(name) => "OK {describe_plot(state.air.plots[state.site.find(name)])}"
    :result(id) => "OK {describe_closure(state, id)}"
    :results(after) => listing(page_of_results(state, after))
    :samples(id) => listing(sample_lines(state, id))
    :rounds => listing(state.scheduler.rounds.map(round => describe_round(state, round)))
    :total(names, options) => listing(total_lines(state, names, options))
  }
}

fn listing(lines: [Text]) -> Text {
  var reply = "OK {lines.size}"
  for line in lines { reply.add("\n{line}") }
  reply
}

fn describe_station(station: Station, now: Int) -> Text {
  chamber = station.chamber
  lid = if station.is_shut(now) {
    "shut"
  } else if station.is_ready(now) {
    "open"
  } else {
    "airing"
  }

  "{chamber.name} lid={lid} volume_ml={chamber.volume_ml} area_cm2={chamber.area_cm2} "
    + "tube_m={chamber.tube_m} delay={chamber.delay()} limit={chamber.lid_limit_s}"
}

fn describe_status(state: State) -> Text {
  manifold = state.manifold
  valve = if manifold.open_valve is some(index) { state.site.chambers[index].name[..] } else { "-" }
  pump = if manifold.is_pumping { "on" } else { "off" }
  clearance = if is_reading_own_air(state) { "clear" } else { "stale" }
  "time={state.sampler.now} valve={valve} pump={pump} air={clearance} ppm={format_ppm(state.air.reading_ppb)} "
    + "round={or_dash(state.scheduler.running())}"
}

// The valve or the pump may have been switched since the last reading.
fn is_reading_own_air(state: State) -> Bool {
  state.sampler.cleared_chamber() is some(index) and state.manifold.feeder() == index
}

fn describe_plot(plot: Plot) -> Text {
  "flux={plot.flux} leak={plot.leak} wind={plot.wind} ppm={plot.ppm.to_fixed(3)}"
}

fn page_of_results(state: State, after: ClosureId) -> List<Text> {
  newest = state.sampler.closure_count
  if after >= newest { return [] }
  first = max(after + 1, state.logbook.oldest_kept(newest))
  var lines = List<Text>()
  for id in first..min(first + results_per_page, newest + 1) {
    lines.push(describe_closure(state, id))
  }

  lines
}

fn describe_closure(state: State, id: ClosureId) -> Text {
  // A closure is pending or has a result to show, until a whole logbook of later ones have begun.
  spec newest = state.sampler.closure_count
  claim if 1 <= id <= newest and newest < id + state.logbook.capacity.outcomes { succeeds }
  claim if succeeds { 1 <= id <= newest }

  proof closure_is_accounted_for(state, id)
  proof closure_is_accounted_for(state, id + state.logbook.capacity.outcomes)
  if state.sampler.station_working_on(id) is some(station) {
    return "{id} {station.chamber.name} pending"
  }

  outcome = state.logbook.outcome(id) else fail why_not_logged(state, id)
  flags = outcome.verdict.flags().map(flag => flag.name).join(",")
  "{id} {state.site.chambers[outcome.chamber].name} shut={outcome.shut_at} opened={outcome.opened_at} "
    + "samples={outcome.sample_count} {describe_rate(outcome.verdict)} flags={if flags.is_empty() { "-" } else { flags }}"
}

fn describe_rate(verdict: Verdict) -> Text {
  match verdict {
    :few => "flux=- error=- loss=- r2=-"
    :faint(line) => describe_fit(line.flux, line.flux_error, "-", line.r_squared)
    :sound(curve) | :leak(curve) | :leak_and_poor(curve) | :poor(curve) =>
      describe_fit(curve.flux, curve.flux_error, curve.loss.to_fixed(1), curve.r_squared)
  }
}

fn describe_fit(flux: F64, flux_error: F64, loss: Str, r_squared: F64) -> Text {
  // A long closure can measure a flux of 0.001, which three places would round away.
  places = if flux.abs() < 0.1 { 6 } else { 3 }
  error = if flux_error.is_finite() { flux_error.to_fixed(places) } else { "-" }
  "flux={flux.to_fixed(places)} error={error} loss={loss} r2={r_squared.to_fixed(4)}"
}

fn sample_lines(state: State, id: ClosureId) -> List<Text> {
  samples = state.logbook.samples(id) else fail why_not_logged(state, id)
  samples.map(sample => "{sample.at} {format_ppm(sample.ppb)}")
}

fn why_not_logged(state: State, id: ClosureId) -> Rejection {
  if not (1 <= id <= state.sampler.closure_count) { return :missing }
  if state.sampler.station_working_on(id) is none { :forgotten } else { :pending }
}

fn total_lines(state: State, names: Str, options: WindowOptions) -> List<Text> {
  window = Window(options, state.sampler.now)
  chambers = state.site.find_all(names)
  totals = total.add_up(state, window)
  chambers.map(index => "{state.site.chambers[index].name} {describe_total(totals[index])}")
}

fn describe_total(sum: Total) -> Text {
  "used={sum.used} skipped={sum.skipped} covered={sum.covered} "
    + "mean={format_amount(sum.mean_flux())} carbon={format_amount(sum.carbon())}"
}

// Rounding first keeps a tiny uptake from showing as -0.000000.
fn format_amount(amount: F64?) -> Text {
  if amount is some(value) { value.round_to(6).to_fixed(6) } else { "-" }
}

fn describe_round(state: State, round: Round) -> Text {
  names = round.chambers.map(index => state.site.chambers[index].name[..]).join(",")
  stage = if state.scheduler.running() == round.id {
    "running"
  } else if round.due_at <= state.sampler.now {
    "due"
  } else {
    "waiting"
  }

  "{round.id} {names} seconds={round.seconds} state={stage} due={round.due_at} "
    + "every={round.period} left={or_dash(round.passes_left)}"
}

fn or_dash(number: Int?) -> Text {
  if number is some(value) { "{value}" } else { "-" }
}

fn format_ppm(ppb: Int) -> Text { (F64(ppb) / 1_000.0).to_fixed(3) }
