// Adds up a plot's carbon over a window of time. Its flux runs in a straight line from each usable
// rate to the next.
import ./outcome { Outcome }
import ./rejection { Rejection }
import ./sampler { ClosureId }
import ./state { State }

const carbon_grams_per_mole = 12.011

pub type Time = Int where it >= 0
pub type Gap = Int where 1 <= it <= 366 * 86_400  // In seconds.

// It includes `from` and not `to`. Rates that are more than `max_gap` apart aren't joined.
pub data Window { from: Time, to: Time, max_gap: Gap } where from <= to

// The parts of a window that a request gave.
pub data WindowOptions { from: Time? = none, to: Time? = none, max_gap: Gap? = none }

// Seven hours, so that a six-hourly round can be held up without leaving a gap in its total.
const default_max_gap = 25_200

// By default, a window runs from the instrument's start until now.
pub fn Window.new(options: WindowOptions, now: Time) -> Window {
  (from, to) = (options.from else 0, options.to else now)
  if from > to { fail Rejection.bad }
  Window { from, to, max_gap: options.max_gap else default_max_gap }
}

// A usable rate, at the time when its lid shut.
data TimedFlux { at: Int, flux: F64 }

pub type Total {
  pub readonly used: Int = 0,
  pub readonly skipped: Int = 0,
  pub readonly covered: Int = 0,  // In seconds.
  micromoles: F64 = 0.0,          // Per m².
  latest: TimedFlux? = none,
}

// Returns a total for each of the site's chambers, from one pass through the logbook.
pub fn add_up(state: State, window: Window) -> List<Total> {
  // A poor, few or pending closure, or another plot's, never adds to a plot's carbon.
  spec end = state.sampler.closure_count + 1
  claim if succeeds {
    result.size == state.site.chambers.size and every chamber, total in result {
      has_same_carbon(total, of_own_rates(state, chamber, window, end))
    }
  }

  claim if state.sampler.closure_count <= state.logbook.capacity.outcomes { succeeds }

  newest = state.sampler.closure_count
  oldest = state.logbook.oldest_kept(newest)

  // A forgotten rate is no later than the oldest that's kept, so its line ends within a gap of
  // that.
  if oldest > 1 and window.from - window.max_gap < shut_time(state, oldest) {
    fail Rejection.forgotten
  }

  var totals = List.filled(state.site.chambers.size, Total {})
  for id in oldest..newest + 1 {
    invariant every chamber, total in totals {
      has_same_carbon(total, of_own_rates(state, chamber, window, id))
    }

    outcome = state.logbook.outcome(id) else continue  // It's pending.
    totals[outcome.chamber] = totals[outcome.chamber].plus(outcome, window)
  }

  totals
}

fn shut_time(state: State, id: ClosureId) -> Int {
  if state.sampler.station_working_on(id)?.closure is some(closure) { return closure.shut_at }
  state.logbook.outcome(id)?.shut_at else panic("a closure that's kept is pending or has a result")
}

pub fn Total.mean_flux(self) -> F64? {
  if @covered == 0 { none } else { @micromoles / F64(@covered) }
}

// In grams per m².
pub fn Total.carbon(self) -> F64? {
  if @covered == 0 { none } else { @micromoles / 1e6 * carbon_grams_per_mole }
}

// A plot's results have to be added in the order that they shut, including those outside the
// window.
fn Total.plus(self, outcome: Outcome, window: Window) -> Total {
  count = Int(window.from <= outcome.shut_at < window.to)
  flux = outcome.verdict.usable_flux() else return Total { ..self, skipped: @skipped + count }
  next = TimedFlux { at: outcome.shut_at, flux }
  var total = Total { ..self, used: @used + count, latest: next }
  if @latest is some(previous) and next.at - previous.at <= window.max_gap {
    (start, end) = (max(previous.at, window.from), min(next.at, window.to))
    if start < end {
      total.covered += end - start
      total.micromoles += area_under(previous, next, start, end)
    }
  }

  total
}

// A straight line's mean from `start` to `end` is its height midway.
fn area_under(previous: TimedFlux, next: TimedFlux, start: Int, end: Int) -> F64 {
  seconds = F64(end) - F64(start)
  share = (F64(start) - F64(previous.at) + seconds / 2.0) / (F64(next.at) - F64(previous.at))
  (previous.flux + (next.flux - previous.flux) * share) * seconds
}

pub spec data Sum { covered: Int = 0, micromoles: F64 = 0.0, latest: TimedFlux? = none }

// The sum of this plot's results that are kept, come before the id `end`, and aren't poor or few.
pub spec fn of_own_rates(state: State, chamber: Int, window: Window, end: Int) -> Sum {
  decreases end

  id = end - 1
  if id < state.logbook.oldest_kept(state.sampler.closure_count) { return Sum {} }
  before = of_own_rates(state, chamber, window, id)
  if id > state.sampler.closure_count { return before }
  outcome = state.logbook.outcome(id) else return before
  if outcome.chamber != chamber { return before }
  flux = outcome.verdict.usable_flux() else return before
  joined(before, TimedFlux { at: outcome.shut_at, flux }, window)
}

spec fn joined(before: Sum, next: TimedFlux, window: Window) -> Sum {
  previous = before.latest else return Sum { ..before, latest: next }
  (start, end) = (max(previous.at, window.from), min(next.at, window.to))
  if next.at > previous.at + window.max_gap or end <= start {
    return Sum { ..before, latest: next }
  }

  Sum {
    covered: before.covered + end - start,
    micromoles: before.micromoles + area_under(previous, next, start, end),
    latest: next,
  }
}

pub spec fn has_same_carbon(total: Total, sum: Sum) -> Bool {
  total.covered == sum.covered
    and identical(total.micromoles, sum.micromoles)
    and identical(total.latest, sum.latest)
}

// Splitting a window at any second neither loses a covered second nor counts one twice.
pub proof fn covered_seconds_add_up(
  state: State,
  chamber: Int,
  window: Window,
  split: Time,
  end: Int,
) {
  require window.from <= split <= window.to
  decreases end

  spec whole = of_own_rates(state, chamber, window, end)
  spec first = of_own_rates(state, chamber, Window { ..window, to: split }, end)
  spec second = of_own_rates(state, chamber, Window { ..window, from: split }, end)
  claim first.covered + second.covered == whole.covered
  claim identical(first.latest, whole.latest) and identical(second.latest, whole.latest)

  if end > 1 {
    covered_seconds_add_up(state, chamber, window, split, end - 1)
  }
}
