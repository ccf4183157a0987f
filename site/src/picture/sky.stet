// The sky and the far mountains. All the skies are dim, so that the ribbons stand out.
import browser
import ../rules/hill { Hill }
import ../rules/vector { Vector }
import ./camera { Camera }
import ./pen { Pen, disc, glow, scatter, shade }

table Sky   | top: Str  | middle: Str | horizon: Str | peaks: Str | haze: Str {
  dusk      | "#0e1440" | "#4a3579"   | "#f08f6c"    | "#8d76ad"  | "#2b2c5e"
  blue_hour | "#06122f" | "#173f7c"   | "#6fb1d6"    | "#6d93c4"  | "#1a335e"
  northern  | "#030a1c" | "#0a3345"   | "#2fa58c"    | "#4f8496"  | "#102c46"
  dawn      | "#141a45" | "#5d3a76"   | "#e2789a"    | "#a07fb4"  | "#322a5c"
}

pub fn draw(pen: Pen, camera: Camera, hill: Hill) {
  sky = Sky.all[(hill.number - 1) % Sky.all.size]
  size = camera.size
  corners = [Vector {}, Vector { x: size.x }, size, Vector { y: size.y }]
  shade(pen, corners, Vector {}, Vector { y: size.y * 0.7 }, [sky.top, sky.middle, sky.horizon])
  draw_stars(pen, size)
  for layer, color in [sky.peaks, sky.middle, sky.haze] {
    draw_range(pen, camera, F64(layer), F64(hill.number), [
      color,
      if layer == 2 { sky.top } else { sky.haze },
    ])
  }
}

fn draw_stars(pen: Pen, size: Vector) {
  for i in 0..70 {
    depth = scatter(i, 2.0)
    at = Vector { x: scatter(i, 1.0) * size.x, y: depth * size.y * 0.45 }
    disc(pen, at, 0.5 + scatter(i, 3.0) * 0.8, "rgb(255 255 255 / {0.8 * (1.0 - depth)})")
  }

  moon = Vector { x: size.x * 0.84, y: size.y * 0.2 }
  glow(pen, moon, 130.0, "255 240 215", 0.3)
  disc(pen, moon, 19.0, "#fff4de")
}

// A nearer layer of mountains is lower on the screen, and slides by faster.
fn draw_range(pen: Pen, camera: Camera, layer: F64, seed: F64, colors: [Str]) {
  size = camera.size
  drift = camera.focus * (size.y * (0.0005 + 0.0011 * layer))
  base = size.y * (0.66 + 0.13 * layer) + drift.y * 0.8
  step = max(size.y, 200.0) * 0.035
  first = (drift.x / step).floor().to_int_clamped()
  var points: List<Vector> = [size, Vector { y: size.y }]
  for i in first..first + (size.x / step).to_int_clamped() + 3 {
    rise = ridge_height(i, seed + 7.0 * layer) * size.y * (0.25 - 0.04 * layer)
    points.push(Vector { x: F64(i) * step - drift.x, y: base - rise })
  }

  shade(pen, points, Vector { y: base - size.y * 0.24 }, Vector { y: base + size.y * 0.08 }, colors)
}

// Zigzags of two sizes make the peaks, and a little noise roughens them.
fn ridge_height(i: Int, seed: F64) -> F64 {
  0.6 * zigzag(F64(i) / 19.0 + seed * 0.37)
    + 0.32 * zigzag(F64(i) / 7.3 + seed * 0.61)
    + 0.08 * scatter(i, seed)
}

fn zigzag(turns: F64) -> F64 { (2.0 * turns.floor_mod(1.0) - 1.0).abs() }
