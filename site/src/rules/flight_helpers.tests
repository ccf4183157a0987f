// A player's flights, for the tests to generate.
import ../aim
import ./flight { Conditions, Control }
import ./hill { Gate, Hill, HillNumber }
import ./jump { Jump }
import ./moves { Moves }
import ./pilot { Pilot }
import ./wind { Wind }

pub type RoundIndex = Int where 0 <= it <= 2

pub data Venue { number: HillNumber, round_index: RoundIndex = 0, gate: Gate = 12 }

pub fn Venue.conditions(self) -> Conditions {
  hill = Hill.numbered(@number)
  Conditions { hill, gate: @gate, wind: Wind.for_round(hill, @round_index) }
}

pub type Ticks = Int where 1 <= it <= 80

// The pitches reach past the wings' ranges, so they cover the whole screen.
pub data Pose { body: i8, skis: i8, held_for: Ticks }

// Goes through its poses over and over, and springs so many tenths of a meter past the lip.
pub data Hand { poses: List<Pose>, springs_at: i8 } where poses.size > 0

pub fn Hand.control(self, flown: Jump) -> Control {
  var tick = flown.past.size % @poses.sum(pose => Int(pose.held_for)), index = 0
  while tick >= @poses[index].held_for {
    tick -= @poses[index].held_for
    index += 1
  }

  springs = flown.now.position.x >= F64(@springs_at) / 10.0
  Control { body: F64(@poses[index].body), skis: F64(@poses[index].skis), springs }
}

pub fn Hand.fly(self, conditions: Conditions) -> Jump {
  var flown = Jump(conditions)
  while flown.outcome is none { flown.advance(@control(flown)) }
  flown
}

pub type Degrees = Int where 0 <= it <= 14

// Drifts between bold and timid, and so both gains and loses.
pub data Drifter { margin: Degrees, sway: Degrees, phase: u8 }

pub fn Drifter.fly(self, conditions: Conditions) -> Jump {
  Pilot { margin: F64(@margin), sway: F64(@sway), phase: F64(@phase) }.fly(conditions)
}

// Never springs, and never moves the controls.
pub fn fly_untouched(conditions: Conditions) -> Jump {
  var flown = Jump(conditions)
  while flown.outcome is none { flown.advance(aim.takeoff.pose()) }
  flown
}

// The moves of a pilot's whole jump, or of an untouched one if there's no pilot.
pub fn moves_of(flier: Pilot?, conditions: Conditions) -> Moves {
  var flown = Jump(conditions), made = Moves()
  while flown.outcome is none {
    control = flier?.control(flown.now, conditions) else aim.takeoff.pose()
    flown.advance(control)
    made.add(control, 1, flown)
  }

  made
}
