// The open air: pockets of rising wind, and the snow that drifts by.
import browser
import ../rules/flight { Conditions }
import ../rules/vector { Vector }
import ../rules/wind { Pocket }
import ./camera { Camera }
import ./pen { Pen, disc, line, scatter, shade }

pub const pocket_rgb = "126 255 178"

// Streamers and snowflakes repeat up the sky, every so many meters.
const repeat_height = 64.0

pub fn draw_pockets(pen: Pen, camera: Camera, conditions: Conditions, clock: F64) {
  (left, right) = camera.span()
  for pocket in conditions.wind.pockets {
    if F64(pocket.x + pocket.radius) < left or F64(pocket.x - pocket.radius) > right { continue }
    draw_column(pen, camera, pocket)
    for index in 0..pocket.rise / 4 { draw_streamer(pen, camera, pocket, index, clock) }
  }
}

fn draw_column(pen: Pen, camera: Camera, pocket: Pocket) {
  left = Vector { x: camera.project(Vector { x: F64(pocket.x - pocket.radius) }).x }
  right = Vector { x: camera.project(Vector { x: F64(pocket.x + pocket.radius) }).x }
  down = Vector { y: camera.size.y }
  (clear, tinted) = ("rgb({pocket_rgb} / 0)", "rgb({pocket_rgb} / 0.17)")
  shade(pen, [left, right, right + down, left + down], left, right, [clear, tinted, clear])
}

// A streamer climbs as fast as the air does where it is.
fn draw_streamer(pen: Pen, camera: Camera, pocket: Pocket, index: Int, clock: F64) {
  x = F64(pocket.x) + F64(pocket.radius) * (1.5 * scatter(index, 11.0) - 0.75)
  rise = pocket.rise_at(x)
  y = in_view(repeat_height * scatter(index, 12.0) + (1.0 + rise) * clock, camera)
  points = List.filled_by(12, i => {
    height = y - 0.35 * F64(i)
    camera.project(Vector { x: x + 0.25 * (height * 1.3 + F64(index)).sin(), y: height })
  })

  for length in [12, 7, 3] {
    line(pen, points[..length], "rgb({pocket_rgb} / {0.1 + 0.06 * rise})", camera.scale * 0.1)
  }
}

pub fn draw_snowfall(pen: Pen, camera: Camera, clock: F64) {
  for i in camera.slots(0.4) {
    size = scatter(i, 13.0)
    x = F64(i) * 0.4 + 0.5 * (clock + F64(i)).sin()
    y = in_view(repeat_height * scatter(i, 14.0) - clock * (0.5 + size), camera)
    disc(pen, camera.project(Vector { x, y }), camera.scale * (0.03 + 0.05 * size), "#ffffff80")
  }
}

// The repeat of a height that's nearest the camera.
fn in_view(y: F64, camera: Camera) -> F64 {
  bottom = camera.focus.y - repeat_height / 2.0
  bottom + (y - bottom).floor_mod(repeat_height)
}
