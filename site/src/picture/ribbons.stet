// The ribbons that show the air on each wing. They lie along it while the air clings, their ends
// shiver as the limit nears, and they peel off and thrash once it's torn away.
import browser
import ../rules/vector { Vector }
import ../rules/wing { Airflow, Wing, edge_width }
import ./camera { Camera }
import ./figure
import ./pen { Pen, shade }

// These lengths are the figure's own, in meters.
const piece_length = 0.07
const lead_length = 0.9
const tail_length = 1.6

// No ribbon, and no part of the jumper, is ever further than this from the boots.
pub const reach = 3.0

pub table color_of(airflow: Airflow) -> Literal {
  :slack    => "#9aa8d0"
  :clinging => "#63d8ff"
  :edge     => "#ffe45c"
  :torn     => "#ff4d6d"
}

// The side of a wing that its ribbons run along. The body's are over the back and the skis' are
// underneath, so that the two can be told apart.
data Face { front: F64, length: F64, side: F64, gap: F64 }

fn face_of(wing: Wing) -> Face {
  match wing.surface {
    :body => Face { front: figure.body_length, length: figure.body_length, side: 1.0, gap: 0.42 }
    :skis => Face {
      front: figure.ski_front,
      length: figure.ski_front + figure.ski_back,
      side: -1.0,
      gap: 0.12,
    }
  }
}

pub fn draw(pen: Pen, lens: Camera, wing: Wing, clock: F64) {
  color = color_of(wing.airflow())
  clear = "{color}00"
  for layer in [0.0, 1.0, 2.0] {
    middle = course(wing, layer, clock).map(point => lens.project(point))
    edges = twisted(middle, lens.scale * (0.04 - 0.007 * layer), clock * 9.0 + layer * 2.0)
    (head, tail) = (middle[0], middle[middle.size - 1])

    // A dark shadow keeps the ribbon readable when it passes in front of the snow.
    pen.shadow_color = "#10163c"
    pen.shadow_offset_y = 2
    shade(pen, edges, head, tail, [clear, color, color, color, color, clear])
    pen.shadow_color = "transparent"
  }
}

// Follows one ribbon from ahead of the wing to behind it. `layer` counts outward from the wing.
fn course(wing: Wing, layer: F64, clock: F64) -> List<Vector> {
  face = face_of(wing)
  along = Vector.toward(wing.pitch)
  front = along * face.front + along.turned_left() * (face.side * (face.gap + 0.12 * layer))
  var points: List<Vector> = [], at = Vector {}, passes_front = Vector {}
  var run = -lead_length
  while run < face.length + tail_length {
    if run <= 0.0 { passes_front = at }
    points.push(at)
    at -= Vector.toward(direction_at(wing, face, run, clock + layer * 1.7)) * piece_length
    run += piece_length
  }

  points.map(point => point - passes_front + front)
}

// Which way the ribbon lies, `run` meters behind the front of the wing.
fn direction_at(wing: Wing, face: Face, run: F64, clock: F64) -> F64 {
  lets_go_at = face.length * (1.0 - 0.85 * wing.torn)
  hold = ramp(run + 0.5, 0.5) * (1.0 - ramp(run - face.length, 1.2))
  loose = ramp(run - lets_go_at, 0.6)
  nerves = ramp(edge_width - wing.margin(), edge_width)
  shiver = (4.0 + 32.0 * nerves * nerves) * (run * 11.0 - clock * 22.0).sin()
  thrash = 70.0 * (run * 5.0 - clock * 13.0).sin() - 42.0 * face.side
  wing.pitch - wing.attack * (1.0 - hold) + loose * (shiver + wing.torn * thrash)
}

fn ramp(value: F64, full: F64) -> F64 { (value / full).clamp(0.0, 1.0) }

// The outline of a ribbon whose twists travel along it, which shows which way the air runs.
fn twisted(middle: [Vector], half_width: F64, phase: F64) -> List<Vector> {
  var upper = List<Vector>(), lower = List<Vector>()
  for i in 1..middle.size {
    outward = Vector.toward((middle[i] - middle[i - 1]).degrees() + 90.0)
    width = half_width * (0.65 + 0.35 * (F64(i) * 0.4 - phase).sin())
    upper.push(middle[i] + outward * width)
    lower.push(middle[i] - outward * width)
  }

  upper + lower.reversed()
}
