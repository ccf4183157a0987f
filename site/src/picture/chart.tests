import ../rules/flight_helpers { Drifter, Hand, Venue }
import ../rules/jump { Jump }
import ../rules/jury { trial_pilot }
import ../rules/pilot { Pilot }
import ../rules/story { Story }

// A pixel is a meter here, so a mark's x is how far down the hill it is.
const life_size = Axis { low: 0.0, high: 1.0, start: 0.0, end: 1.0 }

fn meters_of_mark(told: Story, swing: Swing) -> F64 {
  layout = Layout { meters: life_size, height: life_size, lead: life_size }
  mark_at(layout, Trace { jumper: :you, round_index: 0, story: told }, swing).x
}

test "a short mistake in a long glide is marked where it was made" {
  given = Venue { number: 48 }.conditions()
  var flown = Jump(given)
  while flown.outcome is none {
    is_too_flat = 48.0 < given.hill.meters_at(flown.now.position.x) < 55.0
    flying = if is_too_flat { Pilot { margin: 20.0 } } else { trial_pilot }
    flown.advance(flying.control(flown.now, given))
  }

  told = Story.of_jump(flown)
  expect told.swings.size == 1
  expect 48.0 < meters_of_mark(told, told.swings[0]) < 55.0
}

test "a gain is marked where the flight was gaining, and a loss where it was losing" (
  venue: Venue,
  drifter: Drifter,
  hand: Hand,
) {
  for flown in [drifter.fly(venue.conditions()), hand.fly(venue.conditions())] {
    told = Story.of_jump(flown)
    points = told.checkpoints
    for swing in told.swings {
      meters = meters_of_mark(told, swing)
      expect (meters == 0.0) == (swing.cause is :spring(_))

      // Two checkpoints are at the lip, and the spring comes between them.
      at = points.find_last_where(point => point.meters <= meters) else panic("it's on the inrun")
      change = points[at].forecast - points[at - 1].forecast
      expect if swing.is_gain() { change > 0.0 } else { change < 0.0 }
      expect swing.from < at <= swing.to
    }
  }
}
