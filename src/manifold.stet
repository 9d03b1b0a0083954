// The valves and the pump. There's room to name only one open valve, so two chambers can never
// feed the analyzer together.
import ./rejection { Rejection }
import ./site { ChamberIndex }

// It starts by drawing from the first chamber.
pub type Manifold {
  pub readonly open_valve: ChamberIndex? = 0,
  pub readonly is_pumping: Bool = true,
}
  // The pump never pulls against closed valves.
  claim if @is_pumping { @open_valve is not none }

pub fn Manifold.new() -> Manifold { Manifold {} }

// The chamber whose air is being drawn to the analyzer.
pub fn Manifold.feeder(self) -> ChamberIndex? {
  claim (result is not none) == @is_pumping
  claim if @is_pumping { result == @open_valve }

  if @is_pumping { @open_valve } else { none }
}

// The valve that was open closes in the same movement, so the pump can keep running.
pub fn Manifold.open(edit self, chamber: ChamberIndex) {
  claim @open_valve == chamber and @is_pumping == old @is_pumping

  @open_valve = chamber
}

pub fn Manifold.close(edit self, chamber: ChamberIndex) {
  claim fails == (old @is_pumping and old @open_valve == chamber)
  claim if succeeds { @open_valve != chamber }

  if @open_valve != chamber { return }
  if @is_pumping { fail Rejection.pumping }
  @open_valve = none
}

pub fn Manifold.start_pump(edit self) {
  claim succeeds == (old @open_valve is not none)
  claim if succeeds { @is_pumping }

  if @open_valve is none { fail Rejection.sealed }
  @is_pumping = true
}

pub fn Manifold.stop_pump(edit self) {
  claim not @is_pumping

  @is_pumping = false
}
