// The air over a hill. It doesn't change with time, so it's the same whenever someone jumps.
import random
import ./hill { Hill }
import ./vector { Vector }

// Speeds are kept in whole centimeters a second, so that two winds can be compared exactly.
type Centimeters = Int

// A column of rising air, which is strongest at `x` and fades to nothing `radius` meters away.
pub data Pocket { x: Int, radius: Int, rise: Centimeters }

pub data Wind { headwind: Centimeters = 0, pockets: List<Pocket> = [] }

// The pockets stay where the hill has them, and each round has its own strengths and headwind.
pub fn Wind.for_round(hill: Hill, round_index: Int) -> Wind {
  var terrain = random.new(hill.number * 100 + 99)
  var weather = random.new(hill.number * 100 + round_index)
  count = 2 + terrain.below(2)
  spacing = hill.size() * 0.62 / F64(count)
  var pockets = List<Pocket>()
  for i in 0..count {
    x = hill.size() * 0.13 + spacing * (F64(i) + 0.35 + 0.3 * terrain.float())
    radius = hill.size() * (0.055 + 0.015 * terrain.float())
    rise = 220 + weather.below(200)
    pockets.push(Pocket { x: x.to_int_clamped(), radius: radius.to_int_clamped(), rise })
  }

  Wind { headwind: 10 * (weather.below(15) - 4), pockets }
}

pub fn Pocket.rise_at(self, x: F64) -> F64 {
  offset = (x - F64(@x)) / F64(@radius)
  closeness = max(0.0, 1.0 - offset * offset)
  F64(@rise) / 100.0 * closeness * closeness
}

// A headwind follows the hill, which is why it carries a jumper further.
const up_the_slope = Vector { x: -0.8, y: 0.6 }

// The air's velocity, in meters a second.
pub fn Wind.at(self, x: F64) -> Vector {
  var rise = 0.0
  for pocket in @pockets { rise += pocket.rise_at(x) }
  up_the_slope * (F64(@headwind) / 100.0) + Vector { y: rise }
}

pub fn Wind.label(self) -> Text {
  if @headwind == 0 { return "Calm" }
  speed = (F64(@headwind).abs() / 100.0).to_fixed(1)
  if @headwind > 0 { "{speed} m/s ahead" } else { "{speed} m/s behind" }
}
