// Whole closures, from the air to the result, grouped by the rule that they check. verdict.tests
// has the exact limits of the flags.
import ./air { Air, Flux, Leak, Wind }
import ./caller { demo_state, field, number, result_after, send, send_all, state_with }
import ./rates { meter_tall }
import ./sampler { Sampler }
import ./site { Chamber, LidSeconds, TubeMeters }

data Trial {
  flux: Flux = 3.0,
  leak: Leak = 0.0,
  wind: Wind = 0.0,
  tube_m: TubeMeters = 40,
  seconds: LidSeconds = 120,
}

// Measures a plot in the worst way that's allowed: its lid shuts just as the valve switches to it,
// from a chamber that has built up thousands of ppm. `meddle` is called before each second.
fn measure_while(trial: Trial, meddle: fn(edit Air, Int)) -> Verdict {
  field_site = Site {
    chambers: [
      Chamber { name: "plot", tube_m: trial.tube_m, lid_limit_s: 3_600 },
      Chamber { name: "hot", tube_m: 2 },
    ],
  }

  var world = Air(field_site), lids = Sampler(field_site)
  world.plots[0].flux = trial.flux
  world.plots[0].leak = trial.leak
  world.plots[0].wind = trial.wind
  world.plots[1].flux = 100.0
  _ = lids.shut_lid(1, 300)
  loop {
    if lids.now == 200 { _ = lids.shut_lid(0, trial.seconds) }
    meddle(edit world, lids.now - 200)
    feeder = if lids.now < 200 { 1 } else { 0 }
    world.tick(feeder, index => lids.stations[index].is_shut(lids.now))
    for closure in lids.tick(feeder, world.reading_ppb) {
      if closure.chamber == 0 {
        return assess(closure, field_site, lids.feed.history).verdict
      }
    }
  }
}

fn measure(trial: Trial) -> Verdict {
  measure_while(trial, (_, _) => {})
}

fn Verdict.has_flux(self, flux: F64, share: F64) -> Bool {
  self is :sound(curve) | :leak(curve) | :leak_and_poor(curve) | :poor(curve)
    and curve.flux.is_near(flux, flux.abs() * share)
}

const hour_chamber = Chamber { name: "a", tube_m: 2, lid_limit_s: 3_600 }

// Makes an hour's closure, of which the analyzer sees the start and the end.
fn result_with_gap(chamber: Chamber, settings: [Str], seen: Int, missed: Int) -> Text {
  var state = state_with([chamber])
  send_all(edit state, settings)
  result_after(state, [
    "LID a CLOSE",
    "ADVANCE {seen}",
    "PUMP OFF",
    "ADVANCE {missed}",
    "PUMP ON",
    "ADVANCE 3600",
  ])
}

fn expect_close_or_poor(result: Str, flux: F64, tolerance: F64) {
  is_close = number(result, "flux").is_near(flux, tolerance)
  expect (result, is_close or field(result, "flags").contains("poor")) == (result, true)
}

const long_then_short: List<Str> = [
  "ADVANCE 1187", "PLOT p1 FLUX 15", "PLOT p1 WIND 1", "ROUND p1 300", "ROUND p1 45", "ADVANCE 500",
]

// A sound closure gives its soil's flux, with no flag.

test "a tight chamber gives its soil's flux, however long its tube" {
  trial = Trial { flux: each(3.0, 20.0, -3.0), tube_m: each(1, 17, 60, 200), seconds: 180 }
  verdict = measure(trial)
  expect verdict.flags() == []
  expect verdict.has_flux(trial.flux, 0.015)
}

// At this loss the slope falls by 3% a second, so a rate shows when the fit takes the lid to have
// shut.
test "readings are moved back to the very second, however long the tube" {
  verdict = measure(Trial { flux: 100.0, leak: 180.0, tube_m: each(1, 2, 3, 60, 200) })
  expect verdict.has_flux(100.0, 0.01)
}

test "closures of one plot that follow each other as closely as they may have no flag" {
  var state = demo_state()
  send_all(edit state, [
    "PLOT p1 FLUX {each(2, 100)}",
    "ROUND p1 {each(120, 300)} TIMES 5",
    "ADVANCE 2000",
  ])
  for id in 1..=5 {
    expect field(send(edit state, "RESULT {id}"), "flags") == "-"
  }
}

test "a closure that's seen late has no flag if its samples are enough" {
  result = result_after(demo_state(), [
    "PLOT p2 FLUX 10", "LID p2 CLOSE", "ADVANCE 120", "VALVE p2 OPEN", "ADVANCE 300",
  ])
  expect field(result, "flags") == "-" and number(result, "flux").is_near(10.0, 0.2)
}

// Their 26 samples could hide gusts that bend the curve, but they agree with a tight chamber's
// rise.
test "short closures of a strong flux in still air mostly have no flag" {
  var state = demo_state()
  send_all(edit state, ["PLOT p1 FLUX 15", "ROUND p1 45 EVERY 200 TIMES 100", "ADVANCE 20000"])
  expect send(edit state, "RESULTS").count("flags=-") >= 90
}

// The analyzer takes turns between two shut chambers. Little of the hot one's air is left at each
// turn, but it rises just as the faint one's does, so it leaves no scatter.
test "a faint plot's rate isn't raised by a hot one that shares the analyzer" {
  var state =
    state_with([Chamber { ..hour_chamber, name: "faint" }, Chamber { ..hour_chamber, name: "hot" }])
  send_all(edit state, [
    "PLOT faint FLUX 0.05",
    "PLOT hot FLUX 100",
    "LID faint CLOSE",
    "LID hot CLOSE",
  ])
  turn = each(21, 45)
  for _ in 0..120 {
    send_all(edit state, ["VALVE hot OPEN", "ADVANCE 10", "VALVE faint OPEN", "ADVANCE {turn}"])
  }

  // The shorter turns are over before the line has cleared.
  result = send(edit state, "RESULT 1")
  expect field(result, "flags") == if turn == 21 { "few" } else { "-" }
  if turn == 45 { expect number(result, "flux").is_near(0.05, 0.001) }
}

test "a faint plot's rate isn't spoiled by rounding" {
  result =
    result_after(state_with([hour_chamber]), ["PLOT a FLUX 0.0035", "LID a CLOSE", "ADVANCE 3601"])
  expect field(result, "flags") == "-"
  expect number(result, "flux").is_near(0.0035, 0.00035)
  expect number(result, "error") > 0.0
}

// A closure that can't give a sure rate is flagged.

test "a closure that's too short to sample has no rate" {
  verdict = measure(Trial { seconds: each(1, 30) })
  expect verdict.flags() == [:few] and verdict is :few
}

test "gusts, a gaping leak or a short closure make a poor fit" {
  trial = each(Trial { wind: 20.0 }, Trial { leak: 1_000.0 }, Trial { seconds: 48 })
  expect measure(trial).flags().has(:poor)
}

test "a gaping leak, gusts or a short closure leave a small rate poor, with its curve's numbers" {
  var state = demo_state()
  send_all(edit state, [
    "PLOT p1 LEAK 1000", "PLOT p2 FLUX 0.1", "PLOT p2 WIND 5", "PLOT p3 FLUX 0.1",
  ])
  send_all(edit state, ["ROUND p1,p2 120", "ROUND p3 40", "ADVANCE 900"])
  expect send(edit state, "RESULTS") == """
    OK 3
    1 p1 shut=25 opened=145 samples=101 flux=0.272 error=0.666 loss=521.4 r2=0.0679 flags=poor
    2 p2 shut=176 opened=296 samples=98 flux=1100.620 error=11551.991 loss=2307.7 r2=0.0997 flags=poor
    3 p3 shut=335 opened=375 samples=18 flux=0.016696 error=0.983197 loss=84.7 r2=0.0036 flags=poor
    """
}

test "mild gusts can leave a rate poor, faint or with no flag" {
  var state = demo_state()
  send_all(edit state, ["PLOT p1 WIND 1", "PLOT p8 WIND 1", "PLOT p4 FLUX 0.3", "PLOT p4 WIND 0.3"])
  send_all(edit state, ["ROUND p1,p4,p8 120", "ADVANCE 1000"])
  expect send(edit state, "RESULTS") == """
    OK 3
    1 p1 shut=25 opened=145 samples=101 flux=1.958 error=0.085 loss=0.0 r2=0.9984 flags=poor
    2 p4 shut=186 opened=306 samples=98 flux=0.290 error=0.007 loss=- r2=0.9790 flags=faint
    3 p8 shut=389 opened=509 samples=98 flux=5.504 error=0.110 loss=1.9 r2=0.9998 flags=-
    """
}

// After the gap, the rise has long since leveled off, so all those samples say the same thing.
test "a leaky closure that's seen for one second and then much later has no error that's NaN" {
  for leak in [500, 700, 1_000] {
    for missed in [50, 100, 200] {
      result = result_after(demo_state(), [
        "PLOT p1 FLUX 20",
        "PLOT p1 LEAK {leak}",
        "ADVANCE 25",
        "LID p1 CLOSE",
        "ADVANCE 20",
        "PUMP OFF",
        "ADVANCE {missed}",
        "PUMP ON",
        "ADVANCE 300",
      ])
      expect field(result, "error") == "-" or number(result, "error").is_finite()
    }
  }
}

// A steady plot's rate is close to the truth or flagged, whatever came before and however little of
// it was seen.

test "a rate with no flag is within a tenth of the truth, and most ordinary closures have no flag" {
  var trusted = 0
  for flux in [-20.0, -1.0, 0.2, 1.0, 4.0, 30.0] {
    for leak in [0.0, 5.0, 20.0, 100.0, 1_000.0] {
      for wind in [0.0, 1.0, 10.0] {
        for (tube_m, seconds) in [(1, 35), (9, 60), (200, 60), (30, 120), (120, 300), (50, 900)] {
          trial = Trial { flux, leak, wind, tube_m, seconds }
          verdict = measure(trial)
          if not verdict.flags().is_empty() { continue }
          expect (trial, verdict.has_flux(flux, 0.1)) == (trial, true)
          trusted += 1
        }
      }
    }
  }

  expect trusted >= 60
}

// Airing leaves 40 ppm of the first closure, and losing those hides a part of the second's rise.
test "a closure that begins with the last one's air still in the chamber is poor" {
  var state = demo_state()
  send_all(edit state, ["PLOT p1 FLUX 100", "LID p1 CLOSE", "ADVANCE 330"])
  result = result_after(state, ["PLOT p1 FLUX 0.2", "LID p1 CLOSE", "ADVANCE 301"], id: 2)
  expect number(result, "flux") < 0.18 and number(result, "error") < 0.03 * number(result, "flux")
  expect field(result, "flags") == "poor"
}

// Gusts bend these curves so that they begin too low, and the leftover air hides that.
test "a short closure straight after a long one, in mild gusts, is close or poor" {
  expect field(result_after(demo_state(), long_then_short, id: 1), "flags") == "-"
  expect_close_or_poor(result_after(demo_state(), long_then_short, id: 2), 15.0, 1.5)

  chamber = Chamber { name: "a", tube_m: 6, volume_ml: 25_000, area_cm2: 1_000, lid_limit_s: 3_600 }
  result = result_after(
    state_with([chamber]),
    ["ADVANCE 20308", "PLOT a WIND 1", "ROUND a 2400", "ROUND a 180", "ADVANCE 3000"],
    id: 2,
  )
  expect_close_or_poor(result, 2.0, 0.2)
}

// A curve through these 26 samples is followed back over four minutes, so the least bend in it
// takes a rate far off.
test "a closure that's only seen near its end is flagged if its rate is far off" {
  var state = demo_state(), far_off = 0
  send_all(edit state, ["PLOT p2 FLUX 60"])
  for id in 1..=200 {
    send_all(edit state, [
      "LID p2 CLOSE", "ADVANCE 240", "VALVE p2 OPEN", "ADVANCE 300", "VALVE p1 OPEN",
    ])
    result = send(edit state, "RESULT {id}")
    if number(result, "flux").is_near(60.0, 6.0) { continue }
    expect (result, field(result, "flags")) == (result, "poor")
    far_off += 1
  }

  expect far_off > 0
}

test "a gusty closure that's seen only at its two ends is close or poor" {
  result = result_after(demo_state(), [
    "ADVANCE 560", "PLOT p1 FLUX 5", "PLOT p1 WIND 2", "LID p1 CLOSE 300", "ADVANCE 20",
    "VALVE p2 OPEN", "ADVANCE 235", "VALVE p1 OPEN", "ADVANCE 145",
  ])
  expect field(result, "samples") == "21"
  expect_close_or_poor(result, 5.0, 0.5)
}

// A leak is flagged and allowed for, and nothing else is called one.

test "a leak is flagged and measured, and the rate allows for it" {
  verdict = measure(Trial { leak: 40.0, tube_m: each(2, 200), seconds: 180 })
  expect verdict.flags() == [:leak]
  expect verdict.has_flux(3.0, 0.03)
  expect verdict is :leak(curve) and curve.loss.is_near(41.8, 2.0)
}

test "mild gusts don't get a tight chamber called leaky" {
  result =
    result_after(demo_state(), ["ADVANCE 192", "PLOT p8 WIND 1", "ROUND p8 60", "ADVANCE 300"])
  expect field(result, "flags") == "poor"
  expect number(result, "flux").is_near(5.5, 3.0 * number(result, "error"))
  expect not field(result_after(demo_state(), long_then_short, id: 2), "flags").contains("leak")
}

// The fall stops dead at zero, but if that moment is missed, a leak's curve fits the rest closely.
test "a chamber whose soil has taken up all its CO2 is poor, and isn't said to leak" {
  (flux, seen) = each((-2.8, 180), (-5.0, 80))
  result = result_with_gap(hour_chamber, ["PLOT a FLUX {flux}"], seen, missed: 2_820)
  expect field(result, "flags") == "poor"
}

test "however much the soil takes up, a rate is close or poor, and only a leak is called one" {
  var measured = 0
  for flux in [-0.5, -1.5, -2.2, -3.0, -5.0, -12.0, -40.0] {
    for (leak, wind) in [(0, 0), (0, 3), (0, 30), (5, 0), (40, 0)] {
      for (seen, missed) in [(30, 3_400), (80, 1_500), (180, 2_800), (400, 2_000), (3_600, 1)] {
        settings = ["PLOT a FLUX {flux}", "PLOT a LEAK {leak}", "PLOT a WIND {wind}"]
        result = result_with_gap(hour_chamber, settings.map(line => line[..]), seen, missed)
        flags = field(result, "flags")
        if leak < 8 { expect not flags.contains("leak") }
        if flags.contains("poor") { continue }
        expect number(result, "flux").is_near(flux, 0.1 * flux.abs())
        measured += 1
      }
    }
  }

  expect measured > 25
}

// A small rise gets a faint rate, which is within 0.1 in a tight chamber up to a meter tall.

test "still soil is faint" { expect measure(Trial { flux: 0.0 }).flags() == [:faint] }

test "a blank plot gets a faint rate" {
  result = result_after(demo_state(), ["PLOT p1 FLUX 0", "ROUND p1 120", "ADVANCE 200"])
  expect field(result, "samples") == "101"
  expect number(result, "flux").is_near(0.0005, 0.001)
  expect number(result, "error").is_near(0.003, 0.001)
  expect number(result, "r2") < 0.001
  expect field(result, "loss") == "-" and field(result, "flags") == "faint"
}

// A line joins the two ends neatly, but the soil has taken back two fifths of the rise.
test "a line that the soil's own loss takes over 0.1 off is poor, and a smaller one is faint" {
  sign = each(1.0, -1.0)
  larger = result_with_gap(meter_tall, ["PLOT a FLUX {sign * 0.5}"], seen: 30, missed: 3_530)
  expect field(larger, "flags") == "poor"
  smaller = result_with_gap(meter_tall, ["PLOT a FLUX {sign * 0.22}"], seen: 30, missed: 3_530)
  expect field(smaller, "flags") == "faint" and number(smaller, "flux").is_near(sign * 0.22, 0.1)
}

test "in a chamber over a meter tall, such a line is faint" {
  taller = Chamber { ..meter_tall, volume_ml: 10_001 }
  result = result_with_gap(taller, ["PLOT a FLUX 0.5"], seen: 30, missed: 3_530)
  expect field(result, "flags") == "faint" and number(result, "flux").is_near(0.305, 0.01)
}

test "a gusty faint closure that's seen only at its two ends is close or poor" {
  chamber = Chamber {
    name: "a",
    tube_m: 100,
    volume_ml: 100_000,
    area_cm2: 1_000,
    lid_limit_s: 600,
  }

  result = result_after(state_with([chamber]), [
    "ADVANCE 930", "PLOT a FLUX 0.95", "PLOT a WIND 1", "LID a CLOSE 450", "ADVANCE 71", "PUMP OFF",
    "ADVANCE 342", "PUMP ON", "ADVANCE 200",
  ])
  expect field(result, "samples") == "17"
  expect_close_or_poor(result, 0.95, 0.1)
}

// A plot that changes under its lid, or a faint one that leaks, is flagged only if its readings
// show it.

test "a flux that jumps partway through makes a poor fit" {
  verdict =
    measure_while(Trial {}, (world, second) => if second == 70 { world.plots[0].flux = 9.0 })
  expect verdict.flags() == [:poor]
}

// The readings stray from the curve for minutes on end, but from one second to the next the
// analyzer's noise is larger.
test "a leak that stops partway through makes a poor fit" {
  verdict = measure_while(
    Trial { flux: 0.5, leak: 8.0, tube_m: 2, seconds: 900 },
    (world, second) => if second == 300 { world.plots[0].leak = 0.0 },
  )
  expect verdict.flags() == [:poor]
  expect not verdict.has_flux(0.5, 0.1)
}

// These readings look sound. README.md warns of each case.
test "a plot that changes under its lid, or a faint one that leaks, can still give a usable rate" {
  (requests, flux, flags) = each(
    ("ADVANCE 30,LID p1 CLOSE 120,ADVANCE 40,PLOT p1 LEAK 20,ADVANCE 200", "2.211", "leak"),
    ("ADVANCE 30,LID p1 CLOSE 120,ADVANCE 60,PLOT p1 FLUX 1.8,ADVANCE 200", "2.141", "leak"),
    ("PLOT p1 FLUX 0.25,PLOT p1 LEAK 1000,ROUND p1 120,ADVANCE 200", "0.001179", "faint"),
  )
  result = result_after(demo_state(), requests.split(',').list())
  expect field(result, "flux") == flux and field(result, "flags") == flags
}

test "a faint plot's slight leak goes unseen, and a longer closure mends a small, leaking one's poor" {
  var state = demo_state()
  send_all(edit state, ["PLOT p1 FLUX 0.3", "PLOT p1 LEAK 15", "PLOT p2 FLUX 1", "PLOT p2 LEAK 40"])
  send_all(edit state, ["ROUND p1,p2 120", "ROUND p2 300", "ADVANCE 1000"])
  expect send(edit state, "RESULTS") == """
    OK 3
    1 p1 shut=25 opened=145 samples=101 flux=0.253 error=0.004 loss=- r2=0.9868 flags=faint
    2 p2 shut=176 opened=296 samples=98 flux=0.959 error=0.026 loss=38.4 r2=0.9972 flags=leak,poor
    3 p2 shut=326 opened=626 samples=278 flux=0.995 error=0.011 loss=41.6 r2=0.9987 flags=leak
    """
  totals = send(edit state, "TOTAL p1,p2").lines()
  expect totals[1].starts_with("p1 used=1 skipped=0 ")
  expect totals[2].starts_with("p2 used=1 skipped=1 ")
}

// A verdict's limits only mean what they say if the errors are in the same units as their numbers.

test "a curve's numbers and their errors are converted alike" {
  found = Curve {
    start: 421.0,
    slope: 3.0,
    slope_error: 0.25,
    slope_margin: 1.5,
    loss: 0.5,
    loss_margin: 0.125,
    r_squared: 0.75,
    drift: 1.0,
  }

  points = [Point { seconds: 4, ppm: 430.0 }, Point { seconds: 4, ppm: 425.0 }]
  expect to_curve_rate(found, points, 0.5) == CurveRate {
    flux: 6.0,
    flux_error: 0.5,
    flux_doubt: 2.0,
    flux_margin: 3.0,
    loss: 3_000.0,
    loss_margin: 750.0,
    r_squared: 0.75,
    lowest_ppm: 425.0,
  }
}

test "a line's flux and its error are converted alike" {
  unit = 0.5
  found = Line {
    start: 421.0,
    slope: 4.0 * unit,
    slope_error: 0.5 * unit,
    slope_margin: 2.0 * unit,
    scatter: 0.125,
    r_squared: 0.75,
  }

  points = [Point { seconds: 20, ppm: 430.0 }, Point { seconds: 100, ppm: 425.0 }]
  expect to_line_rate(found, points, unit) == LineRate {
    flux: 4.0,
    flux_error: 0.5,
    worst_miss: found.worst_miss(points, 0.0003) / unit,
    r_squared: 0.75,
    scatter_ppm: 0.125,
    start_ppm: 421.0,
  }
}
