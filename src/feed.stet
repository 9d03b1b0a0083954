// Keeps track of whose air is in the analyzer, from what the valves and the pump have done.
import ./calibration
import ./site { Chamber, ChamberIndex }

// After a tube's old air has been pumped out, it takes this long to flush the analyzer down to less
// than this share of what it held.
const flush_seconds = 20
const share_left_by_flush = 0.001

// The least time that a chamber has to feed the analyzer before a reading is of its own, fresh air.
pub fn clearing_seconds(chamber: Chamber) -> Int {
  // As README.md gives it: a second for every 2 m of tube, and 20 s more.
  claim result == (chamber.tube_m + 1) / 2 + 20

  chamber.delay() + flush_seconds
}

// The chamber that fed the analyzer in one second, and the reading at the end of it.
pub data Second { feeder: ChamberIndex?, ppb: Int }

pub type Feed {
  pub readonly source: ChamberIndex? = none,

  // How long the source has fed the analyzer without a break. Stopping the pump is a break too,
  // since the air that stood in the tube is older than the tube's delay says.
  pub readonly seconds: Size = 0,

  // The range of the readings in those seconds, which covers both the old air and the new.
  lowest_ppb: Int = 0,
  highest_ppb: Int = 0,

  // Each second since the start.
  pub readonly history: ProofOnly<List<Second>> = proof_only([]),
}
  claim @seconds <= @history.size
  claim every second in @history.size - @seconds..@history.size {
    @history[second].feeder == @source
  }

pub fn Feed.new() -> Feed { Feed {} }

// Whether the analyzer is reading the fresh air of `source`. A small share of very different air
// can outweigh a faint plot's whole rise, so what's left also has to be lost in the noise.
pub fn Feed.has_cleared(self, source: Chamber) -> Bool {
  claim if result { @seconds >= clearing_seconds(source) }

  extra_seconds = @seconds - clearing_seconds(source)
  if extra_seconds < 0 { return false }
  share_left = share_left_by_flush * (1.0 - calibration.analyzer_turnover).powi(extra_seconds)
  share_left * F64(@highest_ppb - @lowest_ppb) / 1_000.0 < calibration.analyzer_noise_ppm
}

// Records one second, at the end of which the analyzer read `ppb`.
pub fn Feed.tick(edit self, feeder: ChamberIndex?, ppb: Int) {
  claim @history == old @history + [Second { feeder, ppb }]

  is_unbroken = feeder == @source
  @seconds = if is_unbroken { @seconds + 1 } else { 1 }
  @lowest_ppb = if is_unbroken { min(@lowest_ppb, ppb) } else { ppb }
  @highest_ppb = if is_unbroken { max(@highest_ppb, ppb) } else { ppb }
  @source = feeder
  @history = proof_only(@history + [Second { feeder, ppb }])
}
