// The inrun, the landing slope, and what stands beside them.
import browser
import ../rules/flight { Conditions }
import ../rules/hill { Hill, highest_gate }
import ../rules/vector { Vector }
import ./camera { Camera }
import ./pen { Pen, disc, glow, line, scatter, shade, shape, tag, write }

// The slope is seen from a little above. This is from its middle to its far edge, in meters.
const across = Vector { x: 1.3, y: 1.3 }

// Where the forest gives way to the crowd, as a share of the hill's size.
const crowd_from = 0.72
const coats: List<Text> = ["#7d3550", "#7f6a4c", "#2f5a8f", "#356b6b", "#5f4a8c", "#6b7299"]

pub fn draw(pen: Pen, camera: Camera, conditions: Conditions, clock: F64) {
  hill = conditions.hill
  for i in camera.slots(2.3) {
    if F64(i) * 2.3 > hill.size() * crowd_from { break }
    x = (F64(i) + scatter(i, 4.0)) * 2.3
    draw_pine(pen, camera, ground_at(hill, x) + across, 1.6 + 2.4 * scatter(i, 5.0), "#111b3a")
  }

  draw_crowd(pen, camera, hill, clock)
  draw_floodlights(pen, camera, hill)
  draw_snow(pen, camera, hill)
  draw_distances(pen, camera, hill)
  draw_inrun(pen, camera, conditions)
  for i in camera.slots(3.1) {
    depth = 8.0 + 16.0 * scatter(i, 6.0)
    foot = ground_at(hill, F64(i) * 3.1) - Vector { y: depth }
    draw_pine(pen, camera, foot, 1.4 + depth * 0.13, "#1c2a55")
  }
}

// Behind the lip, the ground runs on up the mountain below the inrun's tower.
fn ground_at(hill: Hill, x: F64) -> Vector {
  if x >= 0.0 { hill.snow_at(x) } else { Vector { x, y: hill.snow_height(0.0) - 0.2 * x } }
}

fn draw_snow(pen: Pen, camera: Camera, hill: Hill) {
  middle = camera.slots(2.0).map(i => ground_at(hill, F64(i) * 2.0))
  far = middle.map(point => camera.project(point + across))
  near = middle.map(point => camera.project(point - across))
  (left, right) = camera.span()
  depths = [right, left].map(x => camera.project(Vector { x, y: -400.0 }))
  below = camera.project(ground_at(hill, camera.focus.x))
  into_hill = Vector { x: -8.0, y: 20.0 } * camera.scale
  shade(pen, near + depths, below, below + into_hill, ["#8fa3d6", "#4c5f9f", "#27346b"])
  shape(pen, far + near.reversed(), "#e6edff")
  line(pen, far, "#9fb2e0", camera.scale * 0.12)
}

fn draw_distances(pen: Pen, camera: Camera, hill: Hill) {
  for meters in 20..hill.k_point * 3 / 2 by 5 {
    is_k = meters == hill.k_point
    if meters % 10 != 0 and not is_k { continue }
    middle = hill.snow_at(hill.x_at(F64(meters)))
    ends = [camera.project(middle - across), camera.project(middle + across)]
    (color, width, label) = if is_k {
      ("#f0485a", 0.25, "K {meters}")
    } else {
      ("#a9b9e2", 0.08, "{meters}")
    }

    line(pen, ends, color, camera.scale * width)
    write(
      pen,
      label,
      camera.project(middle - across * 1.6),
      "#fff",
      size: max(12.0, camera.scale * 0.6),
    )
  }
}

// This line runs on past the edge of the slope, so that its label is clear of the distances.
pub fn draw_lead_line(pen: Pen, camera: Camera, hill: Hill, meters: F64) {
  middle = hill.snow_at(hill.x_at(meters))
  sign = camera.project(middle - across * 2.8)
  line(pen, [sign, camera.project(middle + across)], "#19c96b", camera.scale * 0.25)
  tag(pen, "To lead", sign, "#7effb2", size: 14.0)
}

// This one is wider, and its label hangs lower, so that both show when it meets the line to lead.
pub fn draw_tour_line(pen: Pen, camera: Camera, hill: Hill, meters: F64) {
  middle = hill.snow_at(hill.x_at(meters))
  end = camera.project(middle - across * 2.8)
  sign = end + Vector { y: 72.0 }
  line(pen, [end, camera.project(middle + across)], "#9b4dff", camera.scale * 0.5)
  line(pen, [end, sign], "#9b4dff", 2.0)
  tag(pen, "To win the tour", sign, "#d9bcff", size: 14.0)
}

fn draw_inrun(pen: Pen, camera: Camera, conditions: Conditions) {
  hill = conditions.hill
  top = hill.gate_x(highest_gate) - 6.0
  for i in camera.slots(6.0) {
    if F64(i - 1) * 6.0 < top or i > 0 { continue }
    x = F64(i) * 6.0 - 0.6
    strut = [ground_at(hill, x), hill.snow_at(x), ground_at(hill, x - 6.0), hill.snow_at(x - 6.0)]
    line(pen, strut.map(point => camera.project(point)), "#222c58", camera.scale * 0.22)
  }

  track = List.filled_by(41, i => camera.project(hill.snow_at(top * F64(i) / 40.0 - 0.01)))
  pen.line_cap = :butt
  line(
    pen,
    track.map(point => point + Vector { y: camera.scale * 0.7 }),
    "#39467f",
    camera.scale * 1.1,
  )
  line(
    pen,
    track.map(point => point + Vector { y: camera.scale * 0.2 }),
    "#e6edff",
    camera.scale * 0.35,
  )
  pen.line_cap = :round
  gate = hill.snow_at(hill.gate_x(conditions.gate) - 3.0)
  sign = camera.project(gate + Vector { y: 4.0 })
  line(pen, [camera.project(gate), sign], "#e6edff", camera.scale * 0.15)
  disc(pen, sign, camera.scale * 1.1, "#e6edff")
  write(pen, "{conditions.gate}", sign, "#111b3a", size: camera.scale * 1.1)
}

fn draw_pine(pen: Pen, camera: Camera, foot: Vector, height: F64, color: Str) {
  side = [(0.3, -0.2), (0.12, 0.3), (0.22, 0.28), (0.07, 0.62), (0.14, 0.6), (0.0, 1.0)]
  right = side.map(((x, y)) => Vector { x, y })
  left = side.map(((x, y)) => Vector { x: -x, y }).reversed()
  shape(pen, (right + left).map(point => camera.project(foot + point * height)), color)
}

fn draw_floodlights(pen: Pen, camera: Camera, hill: Hill) {
  for i in camera.slots(27.0) {
    if i <= 0 { continue }
    foot = hill.snow_at(F64(i) * 27.0) + across
    lamp = camera.project(foot + Vector { y: 5.0 })
    line(pen, [camera.project(foot), lamp], "#0c142e", camera.scale * 0.12)
    glow(pen, lamp, camera.scale * 4.0, "255 236 196", 0.45)
    disc(pen, lamp, camera.scale * 0.2, "#fffaf0")
  }
}

fn draw_crowd(pen: Pen, camera: Camera, hill: Hill, clock: F64) {
  for i in camera.slots(0.9) {
    if F64(i) * 0.9 < hill.size() * crowd_from { continue }
    hop = 0.2 * (clock * 4.0 + 6.0 * scatter(i, 7.0)).sin().abs()
    foot = hill.snow_at((F64(i) + 0.5 * scatter(i, 8.0)) * 0.9) + across
    chest = foot + Vector { y: 0.6 + 0.5 * scatter(i, 9.0) + hop }
    coat = coats[(scatter(i, 10.0) * F64(coats.size)).to_int_clamped(0, coats.size - 1)]
    line(pen, [camera.project(foot), camera.project(chest)], coat, camera.scale * 0.55)
    disc(pen, camera.project(chest + Vector { y: 0.5 }), camera.scale * 0.2, "#a8909a")
  }
}
