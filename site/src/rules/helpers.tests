// A player's flights, for the tests to generate.
import ../aim
import ./flight { Conditions, Control }
import ./hill { Gate, Hill, HillNumber }
import ./jump { Jump }
import ./pilot { Pilot }
import ./wind { Wind }

pub type RoundIndex = Int where 0 <= it <= 2

pub data Venue { number: HillNumber, round_index: RoundIndex = 0, gate: Gate = 12 }

pub fn Venue.conditions(self) -> Conditions {
  hill = Hill.numbered(@number)
  Conditions { hill, gate: @gate, wind: Wind.for_round(hill, @round_index) }
}

pub type Ticks = Int where 1 <= it <= 80

// The pitches reach past the wings' ranges, so they cover the whole screen.
pub data Pose { body: i8, skis: i8, held_for: Ticks }

// Goes through its poses over and over, and springs so many tenths of a meter past the lip.
pub data Hand { poses: List<Pose>, springs_at: i8 } where poses.size > 0

pub fn Hand.fly(self, conditions: Conditions) -> Jump {
  by_tick = @poses.flat_map(pose => List.filled(pose.held_for, pose))
  var flown = Jump(conditions)
  while flown.outcome is none {
    pose = by_tick[flown.past.size % by_tick.size]
    springs = flown.now.position.x >= F64(@springs_at) / 10.0
    flown.advance(Control { body: F64(pose.body), skis: F64(pose.skis), springs })
  }

  flown
}

pub type Degrees = Int where 0 <= it <= 14

// Drifts between bold and timid, and so both gains and loses.
pub data Drifter { margin: Degrees, sway: Degrees, phase: u8 }

pub fn Drifter.fly(self, conditions: Conditions) -> Jump {
  Pilot { margin: F64(@margin), sway: F64(@sway), phase: F64(@phase) }.fly(conditions)
}

// Never springs, and never moves the controls.
pub fn fly_untouched(conditions: Conditions) -> Jump {
  var flown = Jump(conditions)
  while flown.outcome is none { flown.advance(aim.takeoff.pose()) }
  flown
}
