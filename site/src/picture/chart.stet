// Lays flights over one another, and marks where each gained or lost distance.
import browser
import ../rules/flight { Conditions }
import ../rules/story { Swing, change_label }
import ../rules/vector { Vector }
import ./air { pocket_rgb }
import ./chart_layout { Axis, Layout, Trace, spread }
import ./pen { Pen, disc, line, night, shape, tag, write }

const ink = "#b4bee0"
const gain_color = "#5df29a"
const loss_color = "#ff5c7a"

// `chosen` is drawn boldly, over `others`. Flights from another round than its own are dashed.
pub fn draw(pen: Pen, size: Vector, conditions: Conditions, chosen: Trace, others: [Trace]) {
  traces = others + [chosen]
  layout = Layout.fitting(traces, conditions.hill.size(), size)
  pen.clear_rect(0, 0, size.x, size.y)
  draw_plot(pen, layout.meters, layout.height, conditions, "Meters above the snow")
  draw_plot(pen, layout.meters, layout.lead, conditions, "Meters gained on the jury's trial jump")
  for other in others {
    pen.global_alpha = 0.7
    draw_flight(pen, layout, other, 1.5, is_dashed: other.round_index != chosen.round_index)
    for swing in other.story.swings { draw_mark(pen, mark_at(layout, other, swing), swing, 4.0) }
  }

  pen.global_alpha = 1
  draw_flight(pen, layout, chosen, 3.5)
  draw_labeled_marks(pen, layout, chosen)
  draw_names(pen, layout, traces, chosen.round_index)
}

fn draw_plot(pen: Pen, across: Axis, up: Axis, conditions: Conditions, title: Str) {
  pen.fill_style = "rgb({pocket_rgb} / 0.08)"
  for pocket in conditions.wind.pockets {
    left = across.at(conditions.hill.meters_at(F64(pocket.x - pocket.radius)))
    right = across.at(conditions.hill.meters_at(F64(pocket.x + pocket.radius)))
    pen.fill_rect(left, up.end, right - left, up.start - up.end)
  }

  for value in up.ticks(26.0) {
    y = up.at(F64(value))
    color = if value == 0 { "#ffffff70" } else { "#ffffff16" }
    line(pen, [Vector { x: across.start, y }, Vector { x: across.end, y }], color, 1.0)
    write(pen, "{value}", Vector { x: across.start - 18.0, y }, ink, size: 11.0)
  }

  for value in across.ticks(56.0) {
    write(
      pen,
      "{value} m",
      Vector { x: across.at(F64(value)), y: up.start + 14.0 },
      ink,
      size: 11.0,
    )
  }

  x = across.at(conditions.hill.size())
  line(pen, [Vector { x, y: up.start }, Vector { x, y: up.end }], "#f0485a80", 1.0)
  write(pen, "K", Vector { x: x - 8.0, y: up.end + 6.0 }, loss_color, size: 11.0)
  pen.text_align = :left
  write(pen, title, Vector { y: up.end - 16.0 }, "#fff", room: F64(pen.canvas.client_width) - 1.0)
  pen.text_align = :center
}

fn draw_flight(pen: Pen, layout: Layout, flown: Trace, width: F64, is_dashed: Bool = false) {
  var heights = List<Vector>(), leads = List<Vector>()
  for point in flown.story.checkpoints {
    x = layout.meters.at(point.meters)
    heights.push(Vector { x, y: layout.height.at(point.height) })
    leads.push(Vector { x, y: layout.lead.at(flown.lead_at(point)) })
  }

  if is_dashed { pen.set_line_dash([4, 5]) }
  for curve in [heights, leads] {
    line(pen, curve, flown.jumper.color, width)
    disc(pen, curve[curve.size - 1], width + 1.5, flown.jumper.color)
  }

  pen.set_line_dash(List<F64>())
}

// A swing is marked on the flight's path.
fn mark_at(layout: Layout, flown: Trace, swing: Swing) -> Vector {
  point = flown.story.middle_of(swing)
  Vector { x: layout.meters.at(point.meters), y: layout.height.at(point.height) }
}

fn color_of(swing: Swing) -> Literal {
  if swing.is_gain() { gain_color } else { loss_color }
}

// A gain points up and a loss points down, so they differ by more than color.
fn draw_mark(pen: Pen, at: Vector, swing: Swing, size: F64) {
  tip = if swing.is_gain() { -1.0 } else { 1.0 }
  corners = [
    Vector { y: 1.2 * tip },
    Vector { x: 1.05, y: -0.6 * tip },
    Vector { x: -1.05, y: -0.6 * tip },
  ]
  shape(pen, corners.map(corner => at + corner * (size + 2.5)), night)
  shape(pen, corners.map(corner => at + corner * size), color_of(swing))
}

// The largest swings are labeled first, above their marks or else below. One that finds no room is
// left to the account beside the chart.
fn draw_labeled_marks(pen: Pen, layout: Layout, flown: Trace) {
  var taken = flown.story.swings.map(swing => mark_at(layout, flown, swing))
  for swing in flown.story.swings.sorted_by(it => -it.half_meters.abs()) {
    at = mark_at(layout, flown, swing)
    draw_mark(pen, at, swing, 8.0)

    // A label at the lip keeps off the axis's numbers.
    x = max(at.x, layout.meters.start + 14.0)
    spots = [-22.0, 22.0, -40.0, 40.0].map(offset => Vector { x, y: at.y + offset })
    spot = spots.first_where(it => has_room(it, taken)) else continue
    taken.push(spot)
    tag(pen, change_label(swing.half_meters), spot, color_of(swing))
  }
}

fn has_room(spot: Vector, taken: [Vector]) -> Bool {
  taken.all(other => (other.x - spot.x).abs() > 42.0 or (other.y - spot.y).abs() > 16.0)
}

// Names each line at the right of the lower plot, level with its end where there's room.
fn draw_names(pen: Pen, layout: Layout, traces: [Trace], round_index: Int) {
  ordered = traces.sorted_by(flown => end_of(layout, flown).y)
  heights = spread(ordered.map(flown => end_of(layout, flown).y), 13.0, layout.lead.start)
  pen.text_align = :left
  for i, flown in ordered {
    at = Vector { x: layout.meters.end + 12.0, y: heights[i] }
    name = if flown.round_index == round_index {
      flown.jumper.label
    } else {
      "R{flown.round_index + 1}"
    }

    line(pen, [end_of(layout, flown), at - Vector { x: 3.0 }], "#ffffff26", 1.0)
    write(pen, name, at, flown.jumper.color, size: 11.0)
  }
}

fn end_of(layout: Layout, flown: Trace) -> Vector {
  point = flown.story.checkpoints[flown.story.checkpoints.size - 1]
  Vector { x: layout.meters.at(point.meters), y: layout.lead.at(flown.lead_at(point)) }
}
