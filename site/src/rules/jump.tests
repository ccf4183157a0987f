import ./flight_helpers { Hand, Venue }
import ./jumpers { Jumper, rival_pilots }

// Lays a tape along the snow in short, straight pieces.
fn taped(hill: Hill, x: F64) -> F64 {
  var tape = 0.0
  for piece in 0..200 {
    (from, to) = (x * F64(piece) / 200.0, x * F64(piece + 1) / 200.0)
    tape += (hill.snow_at(to) - hill.snow_at(from)).length()
  }

  tape
}

// Follows a jump on from its last moment in the air, a microsecond at a time.
fn first_contact(flown: Jump) -> F64 {
  var at = flown.past[flown.past.size - 1].position
  expect at.y > flown.conditions.hill.snow_height(at.x)
  while at.y > flown.conditions.hill.snow_height(at.x) { at += flown.now.velocity * 0.000001 }
  at.x
}

test "a jump's distance is what a tape reads where it met the snow" (venue: Venue, hand: Hand) {
  flown = hand.fly(venue.conditions())
  x = first_contact(flown)
  expect flown.now.position.x.is_near(x, 0.0001)

  // The tape is good to a millimeter.
  recorded = flown.outcome?.distance.meters() else panic("no landing")
  expect recorded - 0.001 <= taped(flown.conditions.hill, x) < recorded + 0.501
}

test "of two jumpers who meet the snow at 122.39 and 122.34 meters, neither is given 122.5" {
  given = Venue { number: 471, round_index: 2, gate: 10 }.conditions()
  rival = rival_pilots(given.hill, 2)[Int(each(Jumper.ingrid, Jumper.kenji))]
  expect rival.fly(given).outcome?.distance.label() == "122.0 m"
}

test landing_at {
  40.0 => :telemark
  39.9 => :two_footed
  15.0 => :two_footed
  14.9 => :fall
}
