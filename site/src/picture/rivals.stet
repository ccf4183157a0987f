// The rivals' flights, replayed beside the player's as lights with trails.
import browser
import ../rules/jump { Jump }
import ../rules/jumpers { Jumper, rival_count }
import ../rules/round { Round }
import ../rules/vector { Vector }
import ./camera { Camera }
import ./pen { Pen, disc, line, night, tag }

const trail_ticks = 12

// Shows each rival where they were so many ticks after leaving the gate.
pub fn draw(pen: Pen, camera: Camera, held: Round, ticks: F64) {
  var tags = List<Vector>()
  for i, flown in held.jumps[..rival_count] {
    jumper = Jumper.all[i]
    position = position_at(flown, ticks)

    // A rival who's level with the player fades out, so as not to hide the ribbons.
    presence = (((position - camera.focus).length() - 1.0) / 2.0).clamp(0.0, 1.0)
    if presence == 0.0 { continue }
    pen.global_alpha = presence
    trail =
      List.filled_by(trail_ticks, back => camera.project(position_at(flown, ticks - F64(back))))
    line(pen, trail, "{jumper.color}80", 3.0)
    disc(pen, trail[0], 7.0, night)
    disc(pen, trail[0], 5.0, jumper.color)
    tags.push(draw_tag(pen, jumper, trail[0], tags))
  }

  pen.global_alpha = 1
}

// Writes a name below a rival, and below any other name that's in the way. Returns where it went.
fn draw_tag(pen: Pen, jumper: Jumper, rival: Vector, taken: [Vector]) -> Vector {
  var at = rival + Vector { y: 20.0 }
  while taken.any(other => (other.x - at.x).abs() < 54.0 and (other.y - at.y).abs() < 17.0) {
    at.y += 1.0
  }

  tag(pen, jumper.label, at, jumper.color, size: 11.0)
  at
}

// A rival who has landed stays on the spot, to mark it.
fn position_at(flown: Jump, ticks: F64) -> Vector {
  index = ticks.floor().to_int_clamped(0, flown.past.size)
  from = (flown.past.get(index) else flown.now).position
  to = (flown.past.get(index + 1) else flown.now).position
  from + (to - from) * ticks.floor_mod(1.0)
}
