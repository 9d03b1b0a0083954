// The simulated world: the air under each lid, in each tube and in the analyzer. Only the world
// knows each plot's flux, leak and wind, and what its air really holds. Callers can see and set
// those with PLOT, but the instrument measures from the analyzer's readings, and from what
// calibration.stet tells it beforehand.
//
// Concentrations are CO2 in ppm, and every rate is per second unless it says otherwise.
import random
import ./calibration { analyzer_noise_ppm, analyzer_turnover, mix, outdoor_ppm, soil_exchange }
import ./site { ChamberIndex, Site }

const open_lid_exchange = 0.2  // How fast an open chamber trades air with the outdoors.

pub type Flux = F64 where -100.0 <= it <= 100.0  // µmol per m² per second. Below 0 is uptake.
pub type Leak = F64 where 0.0 <= it <= 1_000.0   // Percent of a shut chamber's air per minute.
pub type Wind = F64 where 0.0 <= it <= 100.0     // The standard deviation of gusts, in ppm.

// What has really happened to a plot, counted for the proofs at the places where it happens.
pub spec data Tally {
  seconds_shut: Int = 0,  // How many of the latest seconds it has spent shut, without a break.
  parcels_drawn: Int = 0,
}

pub type Plot {
  pub flux: Flux,
  pub leak: Leak = 0.0,
  pub wind: Wind = 0.0,
  pub readonly ppm: F64 = outdoor_ppm,
  pub readonly tally: ProofOnly<Tally> = proof_only(Tally {}),
  rise_per_flux: F64,

  // A parcel for each second of pumping, the nearest to the analyzer first. It stands still while
  // the pump draws from another tube.
  tube: List<F64>,
}

// Solves d(excess)/dt = rise - exchange * excess over one second.
fn Plot.breathe(edit self, is_shut: Bool) {
  exchange = soil_exchange + @leak / 100.0 / 60.0 + if is_shut { 0.0 } else { open_lid_exchange }

  // An open lid swings clear of the soil.
  rise = if is_shut { @flux * @rise_per_flux } else { 0.0 }
  balance = outdoor_ppm + rise / exchange

  // Uptake stops when none is left.
  @ppm = max(balance + (@ppm - balance) * (-exchange).exp(), 0.0)
  @tally =
    proof_only(Tally { ..@tally, seconds_shut: if is_shut { @tally.seconds_shut + 1 } else { 0 } })
}

// Draws a parcel into the tube, and returns the one that comes out of its far end.
fn Plot.pump(edit self, gust: F64) -> F64 {
  @tube.push(max(@ppm + gust * @wind, 0.0))
  arriving = @tube.remove(0)
  mix(edit @tube)
  @tally = proof_only(Tally { ..@tally, parcels_drawn: @tally.parcels_drawn + 1 })
  arriving
}

pub type Air {
  pub plots: List<Plot>,
  pub readonly reading_ppb: Int = to_ppb(outdoor_ppm),  // What the analyzer shows, with its noise.
  analyzer_ppm: F64 = outdoor_ppm,
  noise: random.Rng = random.new(1),  // The seed is fixed, so that a session can be repeated.
}

// The plots start with fluxes of 2, 2.5 and so on, which repeat after eight.
pub fn Air.new(site: Site) -> Air {
  plots = List.filled_by(site.chambers.size, index => {
    chamber = site.chambers[index]
    Plot {
      flux: 2.0 + 0.5 * F64(index % 8),
      rise_per_flux: site.rise_per_flux(chamber),
      tube: List.filled(chamber.delay(), outdoor_ppm),
    }
  })

  Air { plots }
}

// Plays one second. The sampled air goes back to its chamber, so pumping doesn't dilute it.
pub fn Air.tick(edit self, feeder: ChamberIndex?, is_shut: fn(ChamberIndex) -> Bool) {
  claim @plots.size == old @plots.size
  claim every index, before in old @plots {
    @plots[index].tally.seconds_shut
      == if is_shut(index) { before.tally.seconds_shut + 1 } else { 0 }
  }

  claim every index, before in old @plots {
    @plots[index].tally.parcels_drawn == before.tally.parcels_drawn + Int(feeder == index)
  }

  for index in 0..@plots.size { @plots[index].breathe(is_shut(index)) }

  if feeder is some(index) {
    arriving = @plots[index].pump(@noise.normal())
    @analyzer_ppm += analyzer_turnover * (arriving - @analyzer_ppm)
  }

  @reading_ppb = to_ppb(@analyzer_ppm + analyzer_noise_ppm * @noise.normal())
}

fn to_ppb(ppm: F64) -> Int {
  (ppm * 1_000.0).round().to_int() else panic("a concentration is finite, since its inputs are")
}
