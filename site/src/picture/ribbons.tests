import ../rules/flight_helpers { Hand, Venue }
import ../rules/wing { Surface }

// The furthest that the nearest ribbon strays from its place beside a level wing.
fn stray(wing: Wing) -> F64 {
  face = face_of(wing)
  var furthest = 0.0
  for point in course(wing, 0.0, 0.0) {
    if face.front - face.length < point.x < face.front {
      furthest = max(furthest, (point.y * face.side - face.gap).abs())
    }
  }

  furthest
}

test "a ribbon lies along its wing until the air tears away" {
  wing = Wing { surface: each(Surface.all), pitch: 0.0, attack: 29.0 }
  expect stray(wing) < 0.02
  expect stray(Wing { ..wing, torn: 1.0 }) > 0.5
}

test "however wildly a jump is flown, its ribbons stay within their reach" (
  venue: Venue,
  hand: Hand,
  clock: u16,
) {
  in_air = hand.fly(venue.conditions()).past.filter(motion => not motion.is_on_inrun())
  for tick in 0..in_air.size by 5 {
    for wing in [in_air[tick].body, in_air[tick].skis] {
      for layer in [0.0, 1.0, 2.0] {
        // A ribbon is 0.04 wide on each side of its course.
        points = course(wing, layer, F64(clock) + 0.03 * F64(tick))
        expect points.all(point => point.length() + 0.04 <= reach)
      }
    }
  }
}
