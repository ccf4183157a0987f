import ../rules/contest { Contest }
import ../rules/distance { Distance }
import ../rules/flight_helpers { Hand }
import ../rules/hill { Hill, HillNumber }

test "an axis has round ticks that fit it" {
  axis = Axis { low: -12.0, high: 8.0, start: 300.0, end: 100.0 }
  expect axis.at(0.0) == 180.0
  expect axis.ticks(30.0) == [-10, -5, 0, 5]
}

test "labels are pushed apart, and stay on the chart" {
  expect spread([10.0, 12.0, 60.0, 99.0, 100.0], 10.0, 100.0) == [10.0, 20.0, 60.0, 90.0, 100.0]
}

fn expect_inside(layout: Layout, flown: Trace) {
  for point in flown.story.checkpoints {
    expect layout.meters.low <= point.meters <= layout.meters.high
    expect layout.height.low <= point.height < layout.height.high
    expect layout.lead.low < flown.lead_at(point) < layout.lead.high
  }
}

test "every flight fits inside both plots" {
  held = Round(Hill.numbered(each(1..=4)), 0, 14)
  traces = traces_of([held])
  layout = Layout.fitting(traces, held.conditions.hill.size(), Vector { x: 600.0, y: 500.0 })
  for flown in traces { expect_inside(layout, flown) }
}

test "after a wild contest the chart has every flight, under its own name and inside both plots" (
  number: HillNumber,
  hands: (Hand, Hand, Hand),
) {
  var played = Contest(Hill.numbered(number))
  for hand in [hands.0, hands.1, hands.2] {
    expect played.record(hand.fly(played.current_round().conditions))
    played.begin_next_round()
  }

  traces = traces_of(played.rounds)
  expect traces.size == 18 and Set.of(traces.map(it => (it.jumper, it.round_index))).size == 18
  layout = Layout.fitting(traces, played.hill.size(), Vector { x: 600.0, y: 500.0 })
  for flown in traces {
    recorded = played.rounds[flown.round_index].outcome_of(flown.jumper)?.distance
    expect flown.story.checkpoints.last().map(end => Distance.measure(end.meters)) == recorded
    expect_inside(layout, flown)
  }
}
