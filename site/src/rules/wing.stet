// A jumper has two wings, which are the body and the skis. Each lifts more as it meets the air
// more steeply, until the air tears away from it. All angles are in degrees.

// `limit` is the steepest angle of attack that the air will cling to.
pub table Surface | label: Str | limit: F64 | lowest_pitch: F64 | highest_pitch: F64 {
  body            | "Body"     | 48.0       | -10.0             | 85.0
  skis            | "Skis"     | 30.0       | -35.0             | 45.0
}

// Within so many degrees of its limit, a wing is said to be on the edge.
pub const edge_width = 6.0

// These rates are for a second of the jumper's time, which the page stretches.
const turn_rate = 220.0
const tearing_rate = 5.0
const mending_rate = 4.0

pub table Airflow | label: Str {
  slack           | "Too flat"
  clinging        | "Clinging"
  edge            | "On the edge"
  torn            | "Torn away"
}

// `pitch` is measured from level, and `attack` from the oncoming air. `torn` is the share of the
// wing that the air has let go of.
pub data Wing { surface: Surface, pitch: F64, attack: F64 = 0.0, torn: F64 = 0.0 }

// How many degrees steeper the wing could be before the air tears away.
pub fn Wing.margin(self) -> F64 { @surface.limit - @attack }

pub fn Wing.airflow(self) -> Airflow {
  if @margin() < 0.0 or @torn > 0.0 { return :torn }
  if @margin() <= edge_width { return :edge }
  if @margin() <= 3.0 * edge_width { :clinging } else { :slack }
}

// Turns toward the pitch that's wanted, while the jumper moves through the air along `heading`.
pub fn Wing.turned(self, wanted: F64, heading: F64, seconds: F64) -> Wing {
  target = wanted.clamp(@surface.lowest_pitch, @surface.highest_pitch)
  pitch = @pitch + (target - @pitch).clamp(-turn_rate * seconds, turn_rate * seconds)
  attack = pitch - heading
  rate = if attack > @surface.limit { tearing_rate } else { -mending_rate }
  Wing { surface: @surface, pitch, attack, torn: (@torn + rate * seconds).clamp(0.0, 1.0) }
}

// The wing's lift, as a share of the most that it can give.
pub fn Wing.lift(self) -> F64 {
  steepness = (@attack / @surface.limit).clamp(-0.2, 1.0)
  steepness * (1.5 - 0.5 * steepness) * (1.0 - 0.35 * @torn)
}

// The wing's drag, on the same scale as its lift.
pub fn Wing.drag(self) -> F64 {
  0.55 + 0.12 * min(@attack.abs() / @surface.limit, 1.0) + 0.15 * @torn
}
