// The jumper, who is drawn larger than life so that the air around them can be read.
import browser
import ../rules/flight { Motion }
import ../rules/hill { Hill }
import ../rules/scoring { Landing }
import ../rules/vector { Vector }
import ./camera { Camera }
import ./pen { Pen, disc, line }

const magnification = 3.1

// These lengths are in meters, before they're magnified.
pub const body_length = 1.75
pub const ski_front = 1.45
pub const ski_back = 0.95

// The direction of each part, in degrees from level.
pub data Posture { skis: F64, shin: F64, thigh: F64, torso: F64, arm: F64 }
pub Posture is vector

// These are for level snow.
const crouch = Posture { skis: 0.0, shin: 62.0, thigh: 155.0, torso: 10.0, arm: 186.0 }
const one_degree = Posture { skis: 1.0, shin: 1.0, thigh: 1.0, torso: 1.0, arm: 1.0 }

table landed(landing: Landing) -> Posture {
  :telemark   => Posture { skis: 0.0, shin: 62.0, thigh: 120.0, torso: 88.0, arm: 25.0 }
  :two_footed => Posture { skis: 0.0, shin: 60.0, thigh: 165.0, torso: 50.0, arm: -10.0 }
  :fall       => Posture { skis: 20.0, shin: 150.0, thigh: 195.0, torso: 172.0, arm: 100.0 }
}

// A jumper unfolds over the first meters of air, and the skis settle to the slope over the last.
pub fn posture_of(motion: Motion, hill: Hill) -> Posture {
  slope = hill.snow_degrees(motion.position.x)
  lean = motion.body.pitch
  clearance = if motion.position.x < 10.0 { 1.0 } else { motion.height(hill) / 1.5 }
  skis = slope + (motion.skis.pitch - slope) * clearance.clamp(0.0, 1.0)
  flying = Posture {
    skis,
    shin: lean + 6.0,
    thigh: lean + 9.0,
    torso: lean - 9.0,
    arm: lean + 184.0,
  }

  blend(crouch + one_degree * slope, flying, motion.position.x / 3.5)
}

pub fn posture_after(motion: Motion, hill: Hill, landing: Landing, seconds: F64) -> Posture {
  settled = landed(landing) + one_degree * hill.snow_degrees(motion.position.x)
  blend(posture_of(motion, hill), settled, seconds * 4.0)
}

fn blend(from: Posture, to: Posture, share: F64) -> Posture {
  from + (to - from) * share.clamp(0.0, 1.0)
}

// A camera in which the jumper's boots are at zero, and lengths are the figure's own.
pub fn close_up(camera: Camera, position: Vector) -> Camera {
  Camera {
    ..camera,
    focus: Vector {},
    anchor: camera.project(position),
    scale: camera.scale * magnification,
  }
}

pub fn draw(pen: Pen, lens: Camera, posture: Posture, suit: Str) {
  ankle = Vector.toward(posture.skis + 90.0) * 0.09
  knee = ankle + Vector.toward(posture.shin) * 0.44
  hip = knee + Vector.toward(posture.thigh) * 0.44
  spine = Vector.toward(posture.torso)
  shoulder = hip + spine * 0.5
  hand = shoulder + Vector.toward(posture.arm) * 0.62

  draw_ski(pen, lens, posture.skis + 3.5, "#7c89bd")
  limb(pen, lens, [ankle, knee], suit, 0.16)
  limb(pen, lens, [knee, hip], suit, 0.21)
  limb(pen, lens, [hip, shoulder], suit, 0.27)
  pen.line_cap = :butt
  limb(pen, lens, [hip + spine * 0.14, shoulder - spine * 0.02], "#f7f9ff", 0.28)
  pen.line_cap = :round
  limb(pen, lens, [shoulder, hand], "#1a2148", 0.13)
  limb(pen, lens, [shoulder, hand], suit, 0.1)
  disc(pen, lens.project(hand), lens.scale * 0.07, "#1a2148")
  draw_head(pen, lens, shoulder + spine * 0.24, posture.torso * 0.4 - 35.0)
  toe = ankle + Vector.toward(posture.skis - 8.0) * 0.18
  limb(pen, lens, [toe, ankle, ankle + Vector.toward(posture.shin) * 0.1], "#1a2148", 0.16)
  draw_ski(pen, lens, posture.skis, "#ffffff")
}

fn draw_head(pen: Pen, lens: Camera, head: Vector, gaze: F64) {
  disc(pen, lens.project(head), lens.scale * 0.15, "#f7f9ff")
  disc(pen, lens.project(head + Vector.toward(gaze - 40.0) * 0.07), lens.scale * 0.09, "#e9b996")
  goggles = [0.03, 0.12].map(reach => head + Vector.toward(gaze) * reach)
  limb(pen, lens, goggles, "#1a2148", 0.085)
}

fn draw_ski(pen: Pen, lens: Camera, pitch: F64, color: Str) {
  along = Vector.toward(pitch)
  bend = along * (ski_front - 0.12)
  points = [along * -ski_back, bend, bend + Vector.toward(pitch + 28.0) * 0.15]
  limb(pen, lens, points, "#1a2148", 0.075)
  limb(pen, lens, points, color, 0.045)
}

fn limb(pen: Pen, lens: Camera, points: [Vector], color: Str, width: F64) {
  line(pen, points.map(point => lens.project(point)), color, width * lens.scale)
}
