import ../playback { Playback }
import ../rules/hill { Hill }
import ./camera { jump_framing }

test "a rival is drawn level with a player who flies just as they did, and stays where they land" {
  held = Round(Hill.numbered(1), 0, 14)
  twin = jumpers.rival_pilots(held.conditions.hill, 0)[0]
  var shown = Playback(held.conditions)
  shown.play(0.1, motion => twin.control(motion, held.conditions))
  while not shown.has_landed() {
    expect (position_at(held.jumps[0], shown.ticks()) - shown.motion().position).length() < 0.001
    shown.play(0.1, motion => twin.control(motion, held.conditions))
  }

  expect position_at(held.jumps[0], 9999.5) == shown.jump.now.position
}

type Pixels = Int where 320 <= it <= 2560
type Offsets = List<(i8, i8)> where it.size <= 5

test "wherever the rivals are, their names are clear of the ribbons and of each other" (
  width: Pixels,
  height: Pixels,
  decimeters: Offsets,
) {
  size = Vector { x: F64(width), y: F64(height) }
  camera = Camera.following(Vector { x: 50.0 }, size, jump_framing)
  lens = figure.close_up(camera, camera.focus)
  var spots = List<Vector>()
  for (x, y) in decimeters {
    light = camera.project(camera.focus + Vector { x: F64(x), y: F64(y) } * 0.1)
    spot = name_spot(camera, light, spots, true)

    // This is the point of the name that's nearest to the boots.
    nearest = Vector {
      x: lens.anchor.x.clamp(spot.x - 27.0, spot.x + 27.0),
      y: lens.anchor.y.clamp(spot.y - 8.0, spot.y + 8.0),
    }

    expect (nearest - lens.anchor).length() > ribbons.reach * lens.scale - 0.001
    expect spots.all(other => (other.x - spot.x).abs() >= 54.0 or (other.y - spot.y).abs() >= 16.0)
    spots.push(spot)
  }
}

test "a name that's moved out of the way stays on a phone's screen" {
  size = each(Vector { x: 320.0, y: 900.0 }, Vector { x: 568.0, y: 320.0 })
  camera = Camera.following(Vector { x: 50.0 }, size, jump_framing)
  spot = name_spot(camera, camera.anchor - Vector { y: 20.0 }, [], true)
  expect camera.anchor.x < spot.x < size.x - 27.0 and spot.y == camera.anchor.y

  // After the landing, it's back below its light.
  expect name_spot(camera, camera.anchor - Vector { y: 20.0 }, [], false) == camera.anchor
}
