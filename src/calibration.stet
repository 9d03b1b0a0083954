// What the instrument is told beforehand, besides its site: how air behaves in every chamber, tube
// and analyzer. The simulated world in air.stet follows these too, so the instrument's model of it
// is exact. Concentrations are CO2 in ppm, and every rate is per second.
import ./site { Chamber }

pub const outdoor_ppm = 420.0
pub const soil_exchange = 0.0003  // Even a tight chamber loses some of its excess into the ground.
const tube_mixing = 0.02  // The share of a parcel that it trades with each neighbor as it moves.
pub const analyzer_turnover = 1.0 / 3.0  // The share of its air that each parcel replaces.
pub const analyzer_noise_ppm = 0.2

// By how many seconds the analyzer's mixing makes it trail a steady rise, which is
// (1 - turnover) / turnover.
pub const analyzer_lag = 2

// What one second of pumping does to the parcels of air in a tube.
pub fn mix(edit parcels: [F64]) {
  var from_previous = 0.0
  for at in 0..parcels.size {
    to_next = if at + 1 < parcels.size {
      tube_mixing * (parcels[at] - parcels[at + 1])
    } else {
      0.0
    }

    parcels[at] += from_previous - to_next
    from_previous = to_next
  }
}

// By this many seconds after a gust, the analyzer has next to nothing left of it.
const gust_seconds = 24

// The covariance that a wind of 1 gives two readings, by how many seconds apart they are. It
// depends only on the tube and the analyzer.
pub fn gust_covariances(chamber: Chamber) -> List<F64> {
  var covariances = List.filled_by(2 * gust_seconds + 1, at => {
    kept = (1.0 - analyzer_turnover).powi((at - gust_seconds).abs())
    kept * analyzer_turnover / (2.0 - analyzer_turnover)
  })

  // The air of each of the two readings was mixed in every second that it spent in the tube.
  for _ in 0..2 * chamber.delay() { mix(edit covariances) }
  covariances.split_off(gust_seconds)
}
