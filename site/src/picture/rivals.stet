// The rivals' flights, replayed beside the player's as lights with trails.
import browser
import ../rules/jump { Jump }
import ../rules/jumpers { Jumper, rival_count }
import ../rules/round { Round }
import ../rules/vector { Vector }
import ./camera { Camera }
import ./figure
import ./pen { Pen, disc, line, night, tag }
import ./ribbons

const trail_ticks = 12

// A name's lozenge fits in so many pixels.
const name_size = Vector { x: 54.0, y: 17.0 }

data Name { jumper: Jumper, spot: Vector }

// Shows each rival where they were so many ticks after leaving the gate.
pub fn draw(pen: Pen, camera: Camera, held: Round, ticks: F64, is_in_air: Bool) {
  var names = List<Name>()
  for i, flown in held.jumps[..rival_count] {
    jumper = Jumper.all[i]
    position = position_at(flown, ticks)

    // A rival who's level with the player fades out, so as not to hide the ribbons.
    presence = (((position - camera.focus).length() - 1.0) / 2.0).clamp(0.0, 1.0)
    if presence == 0.0 { continue }
    pen.global_alpha = presence
    trail =
      List.filled_by(trail_ticks, back => camera.project(position_at(flown, ticks - F64(back))))
    spot = name_spot(camera, trail[0], names.map(name => name.spot), is_in_air)
    line(pen, [trail[0], spot], "{jumper.color}60", 1.0)
    line(pen, trail, "{jumper.color}80", 3.0)
    disc(pen, trail[0], 7.0, night)
    disc(pen, trail[0], 5.0, jumper.color)
    names.push(Name { jumper, spot })
  }

  // A name hides no ribbon, so it needn't fade with its light.
  pen.global_alpha = 1
  for name in names {
    tag(pen, name.jumper.label, name.spot, name.jumper.color, size: 11.0)
  }
}

// A name goes below its rival's light, and below any other name that's in the way. It only makes
// way for a player in the air, since after that the marks may cover the space ahead.
fn name_spot(camera: Camera, light: Vector, taken: [Vector], is_in_air: Bool) -> Vector {
  var below = light + Vector { y: 20.0 }
  loop {
    spot = if is_in_air { clear_of_player(camera, below) } else { below }
    is_free = taken.all(
      other => (other.x - spot.x).abs() >= name_size.x or (other.y - spot.y).abs() >= name_size.y
    )
    if is_free { return spot }
    below.y += 1.0
  }
}

// Moves a name that's within the ribbons' reach out ahead of them, where even a phone has room.
fn clear_of_player(camera: Camera, spot: Vector) -> Vector {
  lens = figure.close_up(camera, camera.focus)
  radius = ribbons.reach * lens.scale
  rise = max(0.0, (spot.y - lens.anchor.y).abs() - name_size.y / 2.0)
  if rise >= radius { return spot }
  room = (radius * radius - rise * rise).sqrt() + name_size.x / 2.0
  if (spot.x - lens.anchor.x).abs() >= room {
    spot
  } else {
    Vector { ..spot, x: lens.anchor.x + room }
  }
}

// A rival who has landed stays on the spot, to mark it.
fn position_at(flown: Jump, ticks: F64) -> Vector {
  index = ticks.floor().to_int_clamped(0, flown.past.size)
  from = (flown.past.get(index) else flown.now).position
  to = (flown.past.get(index + 1) else flown.now).position
  from + (to - from) * ticks.floor_mod(1.0)
}
