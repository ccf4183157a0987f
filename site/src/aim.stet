// The screen is a map of poses: further right leans the body further forward, and higher up raises
// the tips of the skis.
import json { Json }
import ./rules/flight { Conditions, Control, Motion }
import ./rules/pilot { Pilot }
import ./rules/wing { Surface }

// A point on the screen, as shares of its width and height from the top left corner.
pub data Aim { x: F64, y: F64 }
pub Aim is Json

// A pose that's safely short of both limits at the lip.
pub const takeoff = Aim.of_pose(Control { body: 36.0, skis: 18.0 })

// The coach leaves room for a hand that follows a moment late.
const coach = Pilot { margin: 4.0, stands_at: 0.4 }

// Where the coach would put the pointer.
pub fn Aim.advised(motion: Motion, conditions: Conditions) -> Aim {
  if motion.is_on_inrun() { takeoff } else { Aim.of_pose(coach.control(motion, conditions)) }
}

pub fn Aim.of_pose(pose: Control) -> Aim {
  Aim { x: share_of(:body, pose.body), y: share_of(:skis, pose.skis) }
}

pub fn Aim.pose(self) -> Control {
  Control { body: pitch_at(:body, @x), skis: pitch_at(:skis, @y) }
}

pub fn Aim.moved(self, across: F64, down: F64) -> Aim {
  Aim { x: (@x + across).clamp(0.0, 1.0), y: (@y + down).clamp(0.0, 1.0) }
}

fn pitch_at(surface: Surface, share: F64) -> F64 {
  surface.highest_pitch - share * (surface.highest_pitch - surface.lowest_pitch)
}

fn share_of(surface: Surface, pitch: F64) -> F64 {
  (surface.highest_pitch - pitch) / (surface.highest_pitch - surface.lowest_pitch)
}
