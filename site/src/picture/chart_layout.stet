// What the chart shows, and where its two plots go. The upper one has each flight's height above
// the snow, and the lower one how far ahead of the jury's trial jump it stood.
import ../rules/jumpers { Jumper }
import ../rules/round { Round }
import ../rules/story { Checkpoint, Story }
import ../rules/vector { Vector }

// One flight on the chart.
pub data Trace { jumper: Jumper, round_index: Int, story: Story }

pub fn traces_of(rounds: [Round]) -> List<Trace> {
  var traces = List<Trace>()
  for round_index, held in rounds {
    for i, flown in held.jumps {
      traces.push(Trace { jumper: Jumper.all[i], round_index, story: Story.of_jump(flown) })
    }
  }

  traces
}

// How many meters the flight had gained on the trial by a checkpoint.
pub fn Trace.lead_at(self, point: Checkpoint) -> F64 {
  point.forecast - @story.checkpoints[0].forecast
}

// Maps the values from `low` to `high` onto the pixels from `start` to `end`.
pub data Axis { low: F64, high: F64, start: F64, end: F64 }

pub fn Axis.at(self, value: F64) -> F64 {
  @start + (@end - @start) * (value - @low) / (@high - @low)
}

// Round values to label, at least `gap` pixels apart.
pub fn Axis.ticks(self, gap: F64) -> List<Int> {
  step =
    [1, 2, 5, 10, 20, 50].first_where(size => (@at(F64(size)) - @at(0.0)).abs() >= gap) else 100
  first = (@low / F64(step)).ceil().to_int_clamped()
  last = (@high / F64(step)).floor().to_int_clamped()
  List.filled_by(last - first + 1, i => (first + i) * step)
}

pub data Layout { meters: Axis, height: Axis, lead: Axis }

pub fn Layout.fitting(traces: [Trace], k_point: F64, size: Vector) -> Layout {
  var furthest = k_point, highest = 1.0, best = 2.0, worst = -2.0
  for flown in traces {
    for point in flown.story.checkpoints {
      furthest = max(furthest, point.meters)
      highest = max(highest, point.height)
      best = max(best, flown.lead_at(point))
      worst = min(worst, flown.lead_at(point))
    }
  }

  divide = size.y * 0.52
  Layout {
    meters: Axis { low: 0.0, high: furthest, start: 34.0, end: size.x - 56.0 },
    height: Axis { low: 0.0, high: highest * 1.15, start: divide - 22.0, end: 26.0 },
    lead: Axis { low: worst - 2.0, high: best + 2.0, start: size.y - 22.0, end: divide + 34.0 },
  }
}

// Moves labels at these heights, which are in order, until they're `gap` apart and above `floor`.
pub fn spread(heights: [F64], gap: F64, floor: F64) -> List<F64> {
  var placed = List<F64>()
  for i, height in heights {
    below_last = placed.last().map(last => last + gap) else height
    placed.push(min(max(height, below_last), floor - gap * F64(heights.size - 1 - i)))
  }

  placed
}
