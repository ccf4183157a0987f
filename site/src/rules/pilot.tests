import ./flight_helpers { Venue }
import ./hill { Gate, HillNumber }
import ./scoring { Outcome }

fn outcome(pilot: Pilot) -> Outcome {
  pilot.fly(Venue { number: 1 }.conditions()).outcome else panic("no landing")
}

test "the landing depends on how soon the jumper stands up" {
  expect outcome(Pilot { margin: 5.0, stands_at: 0.3 }).landing == :telemark
  expect outcome(Pilot { margin: 5.0, stands_at: 0.12 }).landing == :two_footed
  expect outcome(Pilot { margin: 5.0, stands_at: 0.0 }).landing == :fall
}

test "standing up to land isn't a wobble, but standing up long before is" {
  expect outcome(Pilot { margin: 5.0, stands_at: 0.45 }).wobbles == 0
  expect outcome(Pilot { margin: 5.0, stands_at: 1.0 }).wobbles > 0
}

test "a jumper on the edge who ignores the pockets wobbles, and lands short" {
  (alert, careless) = (Pilot { margin: 2.0 }, Pilot { margin: 2.0, wind_sense: 0.0 })
  expect outcome(alert).wobbles == 0 and outcome(careless).wobbles > 5
  expect outcome(careless).distance < outcome(alert).distance
}

test "however wildly it's flown, a jump comes down on the hill within ten seconds" (
  number: HillNumber,
  gate: Gate,
  poses: List<(i8, i8, Bool)>,
) {
  var flown = Jump(Venue { number, gate }.conditions())
  var ticks_in_air = 0
  while flown.outcome is none {
    (body, skis, springs) = poses.get(ticks_in_air / 20) else (30, 10, false)
    flown.advance(Control { body: F64(body), skis: F64(skis), springs })
    if not flown.now.is_on_inrun() { ticks_in_air += 1 }
    expect ticks_in_air < 1000
  }

  expect flight.spring_reach < flown.now.position.x < 1.55 * flown.conditions.hill.size()
}
