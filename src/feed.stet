// Keeps track of whose air is in the analyzer, from what the valves and the pump have done.
import ./site { Chamber, ChamberIndex }

// After a tube's old air has been pumped out, it takes this long to flush the analyzer down to less
// than a thousandth of what it held.
const flush_seconds = 20

// How long a chamber has to feed the analyzer before a reading is of its own, fresh air.
pub fn clearing_seconds(chamber: Chamber) -> Int {
  // As README.md gives it: a second for every 2 m of tube, and 20 s more.
  claim result == (chamber.tube_m + 1) / 2 + 20

  chamber.delay() + flush_seconds
}

pub type Feed {
  pub readonly source: ChamberIndex? = none,

  // How long the source has fed the analyzer without a break. Stopping the pump is a break too,
  // since the air that stood in the tube is older than the tube's delay says.
  pub readonly seconds: Size = 0,

  // The chamber that fed the analyzer in each second since the start.
  pub readonly history: ProofOnly<List<ChamberIndex?>> = proof_only([]),
}
  claim @seconds <= @history.size
  claim every second in @history.size - @seconds..@history.size { @history[second] == @source }

pub fn Feed.new() -> Feed { Feed {} }

// Records one second.
pub fn Feed.tick(edit self, feeder: ChamberIndex?) {
  claim @history == old @history + [feeder]

  @seconds = if feeder == @source { @seconds + 1 } else { 1 }
  @source = feeder
  @history = proof_only(@history + [feeder])
}
