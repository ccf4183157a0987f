import ../rules/hill { Hill }

test "an axis has round ticks that fit it" {
  axis = Axis { low: -12.0, high: 8.0, start: 300.0, end: 100.0 }
  expect axis.at(0.0) == 180.0
  expect axis.ticks(30.0) == [-10, -5, 0, 5]
}

test "labels are pushed apart, and stay on the chart" {
  expect spread([10.0, 12.0, 60.0, 99.0, 100.0], 10.0, 100.0) == [10.0, 20.0, 60.0, 90.0, 100.0]
}

test "every flight fits inside both plots" {
  held = Round(Hill.numbered(each(1..=4)), 0, 14)
  traces = traces_of([held])
  layout = Layout.fitting(traces, held.conditions.hill.size(), Vector { x: 600.0, y: 500.0 })
  for flown in traces {
    for point in flown.story.checkpoints {
      expect layout.meters.low <= point.meters <= layout.meters.high
      expect layout.height.low <= point.height < layout.height.high
      expect layout.lead.low < flown.lead_at(point) < layout.lead.high
    }
  }
}
