// Maps the hill's meters to the screen's pixels.
import ../rules/vector { Vector }

// The point `focus` on the hill is drawn at `anchor`, with `scale` pixels to a meter.
pub data Camera { size: Vector, focus: Vector, anchor: Vector, scale: F64 }

// Where the player's boots are in a jump, as shares of the window. views/hud.css leaves room there.
pub const jump_framing = Vector { x: 0.33, y: 0.44 }

// Follows a jumper, and closes in as they near the lip. `framing` is where they are on the screen,
// as shares of its width and height.
pub fn Camera.following(position: Vector, size: Vector, framing: Vector) -> Camera {
  nearness = (1.0 + (position.x + 8.0) / 45.0).clamp(0.0, 1.0)
  zoom = 0.55 + 0.45 * nearness * nearness * (3.0 - 2.0 * nearness)
  anchor = Vector { x: size.x * framing.x, y: size.y * framing.y }
  Camera { size, focus: position, anchor, scale: zoom * max((size.x * size.y).sqrt(), 1.0) / 37.0 }
}

pub fn Camera.project(self, point: Vector) -> Vector {
  @anchor + Vector { x: point.x - @focus.x, y: @focus.y - point.y } * @scale
}

// The hill's x at the two edges of the screen, with room for things that overhang them.
pub fn Camera.span(self) -> (F64, F64) {
  left = @focus.x - @anchor.x / @scale
  (left - 10.0, left + @size.x / @scale + 10.0)
}

// The numbers of the things in view, of a row that has one every `spacing` meters.
pub fn Camera.slots(self, spacing: F64) -> List<Int> {
  (left, right) = @span()
  first = (left / spacing).floor().to_int_clamped()
  List.filled_by(((right - left) / spacing).to_int_clamped(0, 999) + 2, i => first + i)
}
