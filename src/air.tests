import ./calibration { analyzer_lag, gust_covariances }
import ./caller { demo_state, number, send, send_all }
import ./feed
import ./sampler { Sampler }
import ./site { Chamber, TubeMeters }

// Two chambers whose soil is still, and whose tubes have the same length.
fn still_air(tube_m: TubeMeters) -> Air {
  var air = Air(Site { chambers: [Chamber { name: "a", tube_m }, Chamber { name: "b", tube_m }] })
  for edit plot in air.plots { plot.flux = 0.0 }
  air
}

fn Air.run(edit self, feeder: ChamberIndex?, seconds: Int) {
  for _ in 0..seconds { @tick(feeder, _ => true) }
}

test "a shut chamber rises as the gas law says" {
  // 4 L at 20 °C and 101.325 kPa is 0.1663 mol, and 3 µmol/m²/s on 318 cm² is 0.0954 µmol/s.
  var air = still_air(10)
  air.plots[0].flux = 3.0
  air.run(none, 10)
  expect air.plots[0].ppm.is_near(420.0 + 10.0 * 0.0954 / 0.1663, 0.02)
}

test "a puff reaches the analyzer after its tube's delay, spread out but all there" {
  var air = still_air(60)
  air.plots[0].ppm += 1_000.0
  air.run(0, 1)
  puff = air.plots[0].ppm - outdoor_ppm  // The soil has taken a little back.
  air.plots[0].ppm = outdoor_ppm

  var excess = List<F64>()
  for _ in 0..100 {
    excess.push(air.analyzer_ppm - outdoor_ppm)
    air.run(0, 1)
  }

  expect excess[..25].all(ppm => ppm < 0.1)
  expect 100.0 < excess[30] < 333.0
  expect excess.sum().is_near(puff, 0.01)
  mean_arrival = List.filled_by(100, second => F64(second) * excess[second]).sum() / puff
  expect mean_arrival.is_near(F64(30 + analyzer_lag), 0.05)
}

test "a tube keeps its old air until it's pumped again" {
  var air = still_air(60)
  air.plots[0].ppm = 900.0
  air.run(0, 60)
  air.plots[0].ppm = outdoor_ppm
  air.run(1, 100)
  expect air.analyzer_ppm.is_near(outdoor_ppm, 0.01)
  air.run(0, 20)
  expect air.analyzer_ppm > 880.0
}

test "gusts are of the size that was set, and never take a parcel below zero" {
  var air = still_air(2), squares = 0.0
  air.plots[0].wind = 20.0
  for _ in 0..2_000 {
    air.run(0, 1)
    squares += (air.plots[0].tube[0] - outdoor_ppm).powi(2)
  }

  expect (squares / 2_000.0).sqrt().is_near(20.0, 1.0)
  air.plots[0].ppm = 0.0
  _ = air.plots[0].pump(gust: -1.0)
  expect air.plots[0].tube == [0.0]
}

test "the gusts that reach the analyzer have the covariances that the instrument expects" {
  tube_m = each(1, 30, 200)
  var air = still_air(tube_m), excess = List<F64>()
  air.plots[0].wind = 1.0
  for _ in 0..40_000 {
    air.run(0, 1)
    excess.push(air.analyzer_ppm - outdoor_ppm)
  }

  for apart, expected in gust_covariances(Chamber { name: "a", tube_m }) {
    products = List.filled_by(excess.size - apart, at => excess[at] * excess[at + apart])
    expect (products.sum() / F64(products.size)).is_near(expected, 0.008)
  }
}

test "uptake never takes a chamber below zero" {
  var air = still_air(10)
  air.plots[0].flux = -100.0
  air.run(0, 300)
  expect air.plots[0].ppm == 0.0
}

test "a caller sets a plot's conditions, and sees the analyzer follow its lid" {
  var state = demo_state()
  send_all(edit state, ["PLOT p1 FLUX 10", "PLOT p1 LEAK 0.5", "PLOT p1 WIND 0.1"])
  expect send(edit state, "PLOT p1") == "OK flux=10 leak=0.5 wind=0.1 ppm=420.000"
  send_all(edit state, ["LID p1 CLOSE 100", "ADVANCE 100"])
  expect 580.0 < number(send(edit state, "STATUS"), "ppm") < 600.0
  send_all(edit state, ["ADVANCE 60"])
  expect 419.0 < number(send(edit state, "STATUS"), "ppm") < 421.0
}

test "a plot's conditions have to be in range" {
  var state = demo_state()
  setting = each("FLUX nan", "FLUX inf", "FLUX 100.1", "FLUX x", "LEAK -1", "WIND 1e9")
  expect send(edit state, "PLOT p1 {setting}") == "ERR bad"
}

// The sampler's proofs are about the clearing time. This shows that the time is long enough.
test "for every tube, under a thousandth of the old air is left after the clearing time" {
  for tube_m in 1..=200 {
    var air = still_air(tube_m)
    air.analyzer_ppm += 1_000.0
    for edit parcel in air.plots[0].tube { parcel += 1_000.0 }
    air.run(0, feed.clearing_seconds(Chamber { name: "a", tube_m }))
    expect air.analyzer_ppm - outdoor_ppm < 1.0
  }
}

// No site lets a chamber hold more.
type Ppm = Int where 0 <= it <= 350_000
type Turn = Int where 1 <= it <= 150

// Each of two chambers holds steady air, and its tube begins with other air that was left in it.
test "whatever the line held before, a sample is of its own air, to within the analyzer's noise" (
  tubes: [TubeMeters; 2],
  in_chamber: [Ppm; 2],
  in_tube: [Ppm; 2],
  turns: [Turn; 8],
) {
  chambers =
    List.filled_by(2, at => Chamber { name: "c{at}", tube_m: tubes[at], lid_limit_s: 3_600 })
  var air = Air(Site { chambers }), lids = Sampler(Site { chambers })
  for at, edit plot in air.plots {
    plot.tube = List.filled(plot.tube.size, F64(in_tube[at]))
    _ = lids.shut_lid(at, 3_600)
  }

  for turn, seconds in turns {
    feeder = turn % 2
    for _ in 0..seconds {
      air.plots[feeder].ppm = F64(in_chamber[feeder])
      air.tick(feeder, _ => true)
      _ = lids.tick(feeder, air.reading_ppb)
      if lids.latest_sample_at(feeder) == lids.now {
        expect air.analyzer_ppm.is_near(air.plots[feeder].ppm, analyzer_noise_ppm)
      }
    }

    // Taking no samples would pass the test above.
    if seconds >= chambers[feeder].delay() + 40 { expect lids.latest_sample_at(feeder) == lids.now }
  }
}

fn Sampler.latest_sample_at(self, index: ChamberIndex) -> Int? {
  (try @stations[index].closure).samples.last()?.at
}
