// Adds up a plot's carbon over a window of time. Its flux runs in a straight line from each usable
// rate to the next.
import ./outcome { Outcome }
import ./rejection { Rejection }
import ./sampler { ClosureId }
import ./state { State }

const carbon_grams_per_mole = 12.011

pub type Time = Int where it >= 0
pub type Gap = Int where 1 <= it <= 366 * 86_400  // In seconds.

// It includes `from` and not `to`. Rates that are more than `max_gap` apart aren't joined.
pub data Window { from: Time, to: Time, max_gap: Gap } where from <= to

// A usable rate, at the time when its lid shut.
data TimedFlux { at: Int, flux: F64 }

pub type Total {
  pub readonly used: Int = 0,
  pub readonly skipped: Int = 0,
  pub readonly covered: Int = 0,  // In seconds.
  micromoles: F64 = 0.0,          // Per m².
  latest: TimedFlux? = none,
}

// Returns a total for each of the site's chambers, from one pass through the logbook.
pub fn add_up(state: State, window: Window) -> List<Total> {
  newest = state.sampler.closure_count
  oldest = state.logbook.oldest_kept(newest)

  // A forgotten rate is no later than the oldest that's kept, so its line ends within a gap of
  // that.
  if oldest > 1 and window.from - window.max_gap < shut_time(state, oldest) {
    fail Rejection.forgotten
  }

  var totals = List.filled(state.site.chambers.size, Total {})
  for id in oldest..newest + 1 {
    outcome = state.logbook.outcome(id) else continue  // It's pending.
    totals[outcome.chamber] = totals[outcome.chamber].plus(outcome, window)
  }

  totals
}

fn shut_time(state: State, id: ClosureId) -> Int {
  if state.sampler.station_working_on(id)?.closure is some(closure) { return closure.shut_at }
  state.logbook.outcome(id)?.shut_at else panic("a closure that's kept is pending or has a result")
}

pub fn Total.mean_flux(self) -> F64? {
  if @covered == 0 { none } else { @micromoles / F64(@covered) }
}

// In grams per m².
pub fn Total.carbon(self) -> F64? {
  if @covered == 0 { none } else { @micromoles / 1e6 * carbon_grams_per_mole }
}

// A plot's results have to be added in the order that they shut, including those outside the
// window.
fn Total.plus(self, outcome: Outcome, window: Window) -> Total {
  count = Int(window.from <= outcome.shut_at < window.to)
  flux = outcome.usable_flux() else return Total { ..self, skipped: @skipped + count }
  next = TimedFlux { at: outcome.shut_at, flux }
  var total = Total { ..self, used: @used + count, latest: next }
  if @latest is some(previous) and next.at - previous.at <= window.max_gap {
    (start, end) = (max(previous.at, window.from), min(next.at, window.to))
    if start < end {
      total.covered += end - start
      total.micromoles += area_under(previous, next, start, end)
    }
  }

  total
}

// A straight line's mean from `start` to `end` is its height midway.
fn area_under(previous: TimedFlux, next: TimedFlux, start: Int, end: Int) -> F64 {
  seconds = F64(end - start)
  share = (F64(start - previous.at) + seconds / 2.0) / F64(next.at - previous.at)
  (previous.flux + (next.flux - previous.flux) * share) * seconds
}
