import ./flight_helpers { Hand, Venue, fly_untouched, moves_of }
import ./jury

test "a jump that's saved at any tick comes back the same" (venue: Venue, hand: Hand, ticks: u16) {
  given = venue.conditions()
  var flown = Jump(given), moves = Moves()
  while flown.outcome is none and flown.past.size < ticks {
    control = hand.control(flown)
    flown.advance(control)
    moves.add(control, 1, flown)
  }

  expect json.decode<Moves>(json.encode(moves)).replay(given) == flown
}

test "pitches that aren't round numbers come back to the last digit" (venue: Venue) {
  given = venue.conditions()
  moves = moves_of(jury.trial_pilot, given)
  expect json.decode<Moves>(json.encode(moves)).replay(given) == jury.trial_pilot.fly(given)
}

test "moves that stop short, run on, or earn other points are refused" {
  given = Venue { number: 1, gate: 13 }.conditions()
  whole = fly_untouched(given)
  held = Move { body: 36.0, skis: 18.0, springs: false, ticks: whole.past.size }
  expect Moves { all: [held], points: 1302 }.replay(given)?.outcome == whole.outcome
  damaged = each(
    Moves { all: [Move { ..held, ticks: held.ticks - 1 }], points: 1302 },
    Moves { all: [Move { ..held, ticks: held.ticks + 1 }], points: 1302 },
    Moves { all: [Move { ..held, ticks: 1_000_000_000_000 }], points: 1302 },
    Moves { all: [held], points: 1303 },
    Moves { all: [held], points: none },
  )
  expect damaged.replay(given) is none
}
