// How a jumper moves from the gate to the snow, one fixed tick at a time.
import ./hill { Gate, Hill }
import ./vector { Vector }
import ./wind { Wind }
import ./wing { Wing }

// The length of a tick, in seconds of the jumper's time.
pub const tick = 0.01

const gravity = 9.81

// Forces and speeds are scaled by the hill's size, so that good flying is alike on every hill.
const wing_strength = 0.47
const inrun_drag = 0.13
const rise_strength = 0.14
const spring_strength = 0.11

// A spring counts within so many meters either side of the lip, and is strongest at the lip.
pub const spring_reach = 7.0

// A spring is perfect within so many meters of the lip.
const perfect_reach = 1.0

pub type Spring = perfect | early | late | missed

// All that bears on a jump, apart from what the jumper does.
pub data Conditions { hill: Hill, gate: Gate, wind: Wind }

// The pitches that a jumper is trying to hold, and whether they spring in this tick.
pub data Control { body: F64, skis: F64, springs: Bool = false }

// A jumper at one instant. `sprang_at` is how many meters past the lip they sprang.
pub data Motion {
  seconds: F64 = 0.0,
  position: Vector,
  velocity: Vector = Vector {},
  body: Wing,
  skis: Wing,
  sprang_at: F64? = none,
}

pub fn at_gate(conditions: Conditions) -> Motion {
  claim result.is_on_inrun()

  crouched(conditions.hill, conditions.hill.gate_x(conditions.gate), 0.0)
}

fn crouched(hill: Hill, x: F64, speed: F64) -> Motion {
  slope = hill.snow_degrees(x)
  Motion {
    position: hill.snow_at(x),
    velocity: Vector.toward(slope) * speed,
    body: Wing { surface: :body, pitch: slope + 25.0 },
    skis: Wing { surface: :skis, pitch: slope },
  }
}

pub fn Motion.is_on_inrun(self) -> Bool { @position.x < 0.0 }

pub fn Motion.height(self, hill: Hill) -> F64 { @position.y - hill.snow_height(@position.x) }

pub fn Motion.has_landed(self, hill: Hill) -> Bool { not @is_on_inrun() and @height(hill) <= 0.0 }

// Whether the jumper would be on the snow after going straight on for so long.
pub fn Motion.lands_within(self, seconds: F64, hill: Hill) -> Bool {
  ahead = @position + @velocity * seconds
  not @is_on_inrun() and ahead.y <= hill.snow_height(ahead.x)
}

pub fn Motion.is_torn(self) -> Bool { @body.airflow() == :torn or @skis.airflow() == :torn }

pub fn Motion.can_spring(self) -> Bool { @sprang_at is none and @position.x.abs() < spring_reach }

pub fn Motion.spring(self) -> Spring {
  offset = @sprang_at else return :missed
  if offset.abs() <= perfect_reach { return :perfect }
  if offset < 0.0 { :early } else { :late }
}

pub fn Motion.next(self, conditions: Conditions, control: Control) -> Motion {
  var next = if @is_on_inrun() { @slid(conditions.hill) } else { @flown(conditions, control) }
  next.seconds = @seconds + tick
  springs_now = control.springs and @can_spring()
  next.sprang_at = if springs_now { @position.x } else { @sprang_at }

  // An early spring takes effect at the lip, and a late one at once.
  if next.sprang_at is some(offset) and not next.is_on_inrun() and (@is_on_inrun() or springs_now) {
    next.velocity.y += spring_speed(offset, conditions.hill)
  }

  // The snow cuts the last tick short.
  if next.has_landed(conditions.hill) {
    next.position = conditions.hill.snow_between(@position, next.position)
  }

  next
}

fn spring_speed(offset: F64, hill: Hill) -> F64 {
  spring_strength * hill.size().sqrt() * (1.0 - offset.abs() / spring_reach)
}

fn Motion.slid(self, hill: Hill) -> Motion {
  direction = Vector.toward(hill.snow_degrees(@position.x))
  pull = -gravity * direction.y - inrun_drag * @velocity.length().powi(2) / hill.size()
  speed = @velocity.length() + pull * tick
  position = @position + direction * (speed * tick)
  if position.x < 0.0 { return crouched(hill, position.x, speed) }

  // Even a jumper who never springs gets some lift from straightening up at the lip.
  rise = Vector { y: rise_strength * hill.size().sqrt() }
  Motion { ..self, position, velocity: direction * speed + rise }
}

// The jumper's velocity through the air. Rising air makes it point further down.
pub fn Motion.through(self, wind: Wind) -> Vector { @velocity - wind.at(@position.x) }

fn Motion.flown(self, conditions: Conditions, control: Control) -> Motion {
  air = @through(conditions.wind)
  body = @body.turned(control.body, air.degrees(), tick)
  skis = @skis.turned(control.skis, air.degrees(), tick)
  force = air.turned_left() * (body.lift() + skis.lift()) - air * (body.drag() + skis.drag())
  push = force * (wing_strength * air.length() / conditions.hill.size())
  velocity = @velocity + (push - Vector { y: gravity }) * tick
  Motion { ..self, position: @position + velocity * tick, velocity, body, skis }
}
