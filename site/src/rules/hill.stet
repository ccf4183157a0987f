// The shape of a hill. Every hill has the same proportions, and its number decides its size.
import random
import ./vector { Vector }

pub const last_hill_number = 9999
pub type HillNumber = Int where 1 <= it <= last_hill_number

pub fn read_hill_number(text: Str) -> HillNumber? { HillNumber.of(try text.trim().to_int()) }

// A higher gate is further up the inrun, and gives more speed.
pub const lowest_gate = 1
pub const highest_gate = 20
pub type Gate = Int where lowest_gate <= it <= highest_gate

// A hill's par distance, in meters.
type KPoint = Int where 90 <= it <= 180

pub data Hill { number: HillNumber, name: Text, k_point: KPoint }

const k_points: List<KPoint> = [90, 100, 110, 120, 125, 130, 145, 160, 180]

const name_starts: List<Text> = [
  "Raven", "Lynx", "Ember", "Frost", "Juniper", "Falcon", "Lantern", "Silver", "Wolf", "Aurora",
]

const name_ends: List<Text> = ["Fell", "Ridge", "Horn", "Crag", "Leap", "Hollow", "Pass", "Brow"]

pub fn Hill.numbered(number: HillNumber) -> Hill {
  var rng = random.new(number)
  start = name_starts[rng.below(name_starts.size)]
  end = name_ends[rng.below(name_ends.size)]
  Hill { number, name: "{start} {end}", k_point: k_points[rng.below(k_points.size)] }
}

// The snow's steepness at some level distance from the lip, which is given as a share of the K
// point. The steepness changes evenly from one bend to the next.
data Bend { at: F64, steepness: F64 }

const inrun = [
  Bend { at: 0.0, steepness: 0.19 },
  Bend { at: 0.06, steepness: 0.19 },
  Bend { at: 0.32, steepness: 0.68 },
  Bend { at: 99.0, steepness: 0.68 },
]

const landing_slope = [
  Bend { at: 0.0, steepness: 0.2 },
  Bend { at: 0.42, steepness: 0.72 },
  Bend { at: 0.86, steepness: 0.64 },
  Bend { at: 1.05, steepness: 0.54 },
  Bend { at: 1.55, steepness: 0.0 },
  Bend { at: 99.0, steepness: 0.0 },
]

// How far the lip stands above the landing slope, as a share of the K point.
const lip_height = 0.028

// Adds up `rate` from the lip to `reach`, by Simpson's rule between each pair of bends.
fn integrate(bends: [Bend], reach: F64, rate: fn(F64) -> F64) -> F64 {
  var total = 0.0
  for i in 1..bends.size {
    (from, to) = (bends[i - 1], bends[i])
    width = min(reach, to.at) - from.at
    if width <= 0.0 { break }
    change = (to.steepness - from.steepness) * width / (to.at - from.at)
    ends = rate(from.steepness) + rate(from.steepness + change)
    total += width * (ends + 4.0 * rate(from.steepness + change / 2.0)) / 6.0
  }

  total
}

// The K point, as the length that everything on the hill is in proportion to.
pub fn Hill.size(self) -> F64 { F64(@k_point) }

// The height of the inrun before the lip, and of the landing slope from there on.
pub fn Hill.snow_height(self, x: F64) -> F64 {
  if x < 0.0 {
    return @size() * integrate(inrun, -x / @size(), steepness => steepness)
  }

  -@size() * (lip_height + integrate(landing_slope, x / @size(), steepness => steepness))
}

pub fn Hill.snow_at(self, x: F64) -> Vector { Vector { x, y: @snow_height(x) } }

// Where a short, straight line from above the snow to below it goes in.
pub fn Hill.snow_between(self, above: Vector, below: Vector) -> Vector {
  var high = above, low = below
  for _ in 0..20 {
    middle = (high + low) * 0.5
    if middle.y > @snow_height(middle.x) { high = middle } else { low = middle }
  }

  @snow_at(low.x)
}

// The direction of the snow, in degrees above level. It never looks across the drop at the lip.
pub fn Hill.snow_degrees(self, x: F64) -> F64 {
  from = if x < 0.0 { x - 0.02 } else { x }
  (@snow_at(from + 0.01) - @snow_at(from)).degrees()
}

// Distances are measured along the snow, from below the lip.
pub fn Hill.meters_at(self, x: F64) -> F64 {
  @size() * integrate(landing_slope, x / @size(), steepness => (1.0 + steepness * steepness).sqrt())
}

// The inverse of `meters_at`. Each pass takes off most of the error that's left.
pub fn Hill.x_at(self, meters: F64) -> F64 {
  var x = meters
  for _ in 0..8 { x -= (@meters_at(x) - meters) * 0.85 }
  x
}

pub fn Hill.gate_x(self, gate: Gate) -> F64 { -@size() * (0.45 + 0.007 * F64(gate)) }
