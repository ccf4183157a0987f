// A computer jumper's way of flying. It has the same controls as the player.
import ./flight { Conditions, Control, Motion }
import ./jump { Jump }
import ./wing { Surface }

pub data Pilot {
  // How many degrees short of the limit it means to fly.
  margin: F64,
  // How many degrees it drifts either side of that, and where in its drift it starts.
  sway: F64 = 0.0,
  phase: F64 = 0.0,
  // The share of the wind that it allows for.
  wind_sense: F64 = 1.0,
  // How many meters past the lip it springs.
  springs_at: F64 = 0.0,
  // How many seconds before the snow it starts to stand.
  stands_at: F64 = 0.25,
}

const standing_pitch = 55.0

pub fn Pilot.control(self, motion: Motion, conditions: Conditions) -> Control {
  heading = motion.velocity.degrees()
  felt = heading + (motion.through(conditions.wind).degrees() - heading) * @wind_sense
  base = felt - @margin + @sway * (2.2 * motion.seconds + @phase).sin()
  is_standing = motion.lands_within(@stands_at, conditions.hill)
  Control {
    body: if is_standing { standing_pitch } else { base + Surface.body.limit },
    skis: base + Surface.skis.limit,
    springs: motion.position.x >= @springs_at,
  }
}

pub fn Pilot.fly(self, conditions: Conditions) -> Jump {
  claim result.conditions == conditions and result.outcome is not none
  claim identical(result.now, touchdown(self, flight.at_gate(conditions), conditions))

  var flown = Jump(conditions)
  spec start = flown.now
  while flown.outcome is none {
    invariant identical(
      flown.now,
      touchdown.given(self, start, conditions).after(flown.past.size).motion,
    )

    flown.advance(@control(flown.now, conditions))
  }

  flown
}

// How a pilot comes down who takes over a flight at `from`.
pub fn touchdown(pilot: Pilot, from: Motion, conditions: Conditions) -> Motion {
  claim if from.has_landed(conditions.hill) { identical(result, from) }

  var motion = from
  while not motion.has_landed(conditions.hill) {
    motion = motion.next(conditions, pilot.control(motion, conditions))
  }

  motion
}
