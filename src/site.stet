// The field site: its chambers, their tubes and the weather. None of it changes while the server
// runs.
import json { Json }
import ./rejection { Rejection }

pub type Name = Text where is_name(it), "must be 1 to 32 of a-z, 0-9 and -, and not begin with -"

fn is_name(text: Str) -> Bool {
  1 <= text.size <= 32
    and not text.starts_with("-")
    and text.bytes.all(c => c is 'a'..='z' | '0'..='9' | '-')
}

pub type Milliliters = Int where 100 <= it <= 1_000_000
pub type SquareCentimeters = Int where 10 <= it <= 10_000
pub type TubeMeters = Int where 1 <= it <= 200
pub type LidSeconds = Int where 1 <= it <= 3_600

// The default sizes are those of a common chamber for a 20 cm collar.
pub data Chamber {
  name: Name,
  tube_m: TubeMeters,
  volume_ml: Milliliters = 4_000,
  area_cm2: SquareCentimeters = 318,
  lid_limit_s: LidSeconds = 300,
} where volume_ml >= 5 * area_cm2, "must be at least 5 cm tall"

// The pump draws 1.5 liters a minute through tubes with a 4 mm bore.
const meters_per_second = 2

// The seconds of pumping that it takes to bring air from this chamber to the analyzer.
pub fn Chamber.delay(self) -> Int { @tube_m.ceil_div(meters_per_second) }

pub type Celsius = F64 where -50.0 <= it <= 60.0
pub type Kilopascals = F64 where 50.0 <= it <= 110.0

const max_chambers = 64

pub data Site is Json {
  chambers: List<Chamber>,
  temperature_c: Celsius = 20.0,
  pressure_kpa: Kilopascals = 101.325,
}
  where 1 <= chambers.size <= max_chambers, "must have 1 to 64 chambers",
    has_distinct_names(chambers), "can't have two chambers with one name"

fn has_distinct_names(chambers: [Chamber]) -> Bool {
  chambers.all(chamber => chambers.count(other => other.name == chamber.name) == 1)
}

const gas_constant = 8.314462618  // J/(mol K)

// How many ppm a second a flux of 1 µmol/m²/s adds to this chamber, by the ideal gas law.
pub fn Site.rise_per_flux(self, chamber: Chamber) -> F64 {
  liters = F64(chamber.volume_ml) / 1_000.0
  moles = @pressure_kpa * liters / (gas_constant * (@temperature_c + 273.15))
  F64(chamber.area_cm2) / 10_000.0 / moles
}

pub type ChamberIndex = Size  // A position in a site's chambers.

pub fn Site.find(self, name: Str) -> ChamberIndex {
  @chambers.find_where(chamber => chamber.name == name) else fail Rejection.chamber
}

// `names` has commas between them, or is * for the whole site.
pub fn Site.find_all(self, names: Str) -> List<ChamberIndex> {
  if names == "*" { return List.filled_by(@chambers.size, index => index) }
  found = names.split(',').map(name => @find(name))
  if Set.of(found).size < found.size { fail Rejection.twice }
  found
}

// Eight plots along a transect.
pub fn demo() -> Site {
  Site {
    chambers: [
      Chamber { name: "p1", tube_m: 10 },
      Chamber { name: "p2", tube_m: 20 },
      Chamber { name: "p3", tube_m: 30 },
      Chamber { name: "p4", tube_m: 40 },
      Chamber { name: "p5", tube_m: 50 },
      Chamber { name: "p6", tube_m: 60 },
      Chamber { name: "p7", tube_m: 80 },
      Chamber { name: "p8", tube_m: 100 },
    ],
  }
}
