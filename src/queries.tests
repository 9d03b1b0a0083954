import ./caller { number }
import ./rates { sound_curve, verdict_on }
import ./verdict { CurveRate }

fn shown(flux: F64, flux_error: F64) -> Text {
  describe_rate(verdict_on(CurveRate { ..sound_curve, flux, flux_error }))
}

// These cover fluxes from 0.0001, which no site can measure, up to 1,000.
type Digits = Int where 1_000 <= it <= 9_999
type Places = Int where 1 <= it <= 7

test "a flux and its error are shown to within a hundredth of the flux" (
  digits: Digits,
  places: Places,
  is_uptake: Bool,
) {
  size = F64(digits) / 10.0.powi(places)
  flux = if is_uptake { -size } else { size }
  line = shown(flux, 0.02 * size)
  expect number(line, "flux").is_near(flux, size / 100.0)
  expect number(line, "error").is_near(0.02 * size, size / 100.0)
}

test "an error that has no bound is shown as a dash" {
  expect shown(2.0, F64.infinity()) == "flux=2.000 error=- loss=2.0 r2=1.0000"
}
