// What's drawn to help the player: the lip's target, their own aim, and the coach's ring.
import browser
import ../aim { Aim }
import ../rules/flight { Motion }
import ../rules/vector { Vector }
import ./camera { Camera }
import ./pen { Pen, disc, glow, night, ring, write }

const gold = "#ffe45c"

// The words over a ring reach so many pixels to each side at most, and keep inside the window.
const label_reach = 54.0

// A ring closes on the lip, and meets it at the moment to spring.
pub fn draw_lip_target(pen: Pen, camera: Camera, motion: Motion) {
  if not motion.is_on_inrun() or motion.sprang_at is not none { return }
  lip = camera.project(Vector {})
  glow(pen, lip, camera.scale * 2.5, "255 228 92", 0.7)
  disc(pen, lip, camera.scale * 0.35, gold)
  ring(pen, lip, camera.scale * (0.35 - motion.position.x * 0.4), gold, 3.0)
}

pub fn draw_aim(pen: Pen, size: Vector, pointer: Aim) {
  disc(pen, on_screen(pointer, size), 8.0, night)
  disc(pen, on_screen(pointer, size), 5.5, "#ffffff")
}

pub fn draw_advice(pen: Pen, size: Vector, advised: Aim, label: Str) {
  at = on_screen(advised, size)
  disc(pen, at, 24.0, "{night}66")
  ring(pen, at, 24.0, "#ffffff", 4.0)
  x = max(label_reach, min(at.x, size.x - label_reach))
  write(pen, label, Vector { x, y: at.y - 40.0 }, "#ffffff", room: 2.0 * label_reach)
}

fn on_screen(point: Aim, size: Vector) -> Vector {
  Vector { x: point.x * size.x, y: point.y * size.y }
}
