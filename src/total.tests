import ./outcome { LineRate, Rate }

table Kind      | is_usable: Bool {
  sound         | true
  leak          | true
  faint         | true
  poor          | false
  leak_and_poor | false
  few           | false
}

fn result_of(kind: Kind, flux: F64, shut_at: Int) -> Outcome {
  sound = Rate {
    flux,
    flux_error: 0.0,
    flux_doubt: 0.0,
    loss: 2.0,
    loss_error: 0.0,
    r_squared: 1.0,
    lowest_ppm: 420.0,
  }

  poor = Rate { ..sound, flux: -58.0, flux_error: 99.0 }
  line = LineRate {
    flux,
    flux_error: 0.0,
    flux_doubt: 0.0,
    r_squared: 1.0,
    scatter_ppm: 0.2,
    start_ppm: 420.0,
    chamber_height_cm: 12.0,
  }

  few = Outcome { id: 1, chamber: 0, shut_at, opened_at: shut_at + 1, sample_count: 0, rate: none }
  match kind {
    :sound => Outcome { ..few, rate: sound }
    :leak => Outcome { ..few, rate: Rate { ..sound, loss: 40.0 } }
    :faint => Outcome { ..few, rate: poor, line }
    :poor => Outcome { ..few, rate: poor, line: LineRate { ..line, scatter_ppm: 5.0 } }
    :leak_and_poor => Outcome { ..few, rate: Rate { ..poor, loss: 40.0 } }
    :few => few
  }
}

type Pause = Int where 1 <= it <= 12
type Tenths = Int where -9 <= it <= 9
type Length = Int where 0 <= it <= 60

data Visit { pause: Pause, kind: Kind, tenths: Tenths }

fn Visit.flux(self) -> F64 { F64(@tenths) / 10.0 + 0.0123456789 }

// The ticket's rules, a second at a time. Each visit comes with the time when it shut.
fn expect_model(total: Total, visits: [(Int, Visit)], window: Window) {
  inside = visits.filter(((at, _)) => at >= window.from and at < window.to)
  expect total.used == inside.count(((_, visit)) => visit.kind.is_usable)
  expect total.skipped == inside.count(((_, visit)) => not visit.kind.is_usable)

  usable = visits.filter(((_, visit)) => visit.kind.is_usable)
  var fluxes = List<F64>()
  for second in window.from..window.to {
    (start, before) = usable.last_where(((at, _)) => at <= second) else continue
    (end, after) = usable.first_where(((at, _)) => at > second) else continue
    if end - start > window.max_gap { continue }
    (since, until) = (F64(second - start) + 0.5, F64(end - second) - 0.5)
    fluxes.push((before.flux() * until + after.flux() * since) / (since + until))
  }

  expect total.covered == fluxes.size
  if fluxes.is_empty() {
    expect total.mean_flux() is none and total.carbon() is none
  } else {
    expect total.mean_flux() is some(mean) and mean.is_near(fluxes.sum() / F64(fluxes.size), 1e-12)
    expect total.carbon() is some(grams) and grams.is_near(fluxes.sum() * 0.000012011, 1e-15)
  }
}

test "a total agrees with one that's added up a second at a time" (
  visits: [Visit; 16],
  from: Length,
  length: Length,
  max_gap: Pause,
) {
  window = Window { from, to: from + length, max_gap }
  var total = Total {}, timed = List<(Int, Visit)>(), now = 0
  for visit in visits {
    total = total.plus(result_of(visit.kind, visit.flux(), now), window)
    timed.push((now, visit))
    now += visit.pause
  }

  expect_model(total, timed, window)
}
