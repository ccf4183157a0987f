// One jump, from the gate to the judges' marks. The player and the computer both jump through
// `Jump.advance`, which is the only way to add to a path or to get an outcome.
import ./distance { Distance }
import ./flight { Conditions, Control, Motion }
import ./hill { Hill }
import ./scoring { Landing, Outcome }

// The landing begins so many seconds before the snow. Standing up tears the air from the body, so
// the judges count no wobbles from then on.
pub const landing_seconds = 0.45

// How upright the body has to be at the snow, in degrees from level.
pub const telemark_pitch = 40.0
const two_footed_pitch = 15.0

const ticks_per_wobble = 10

pub type Jump {
  pub readonly conditions: Conditions,
  pub readonly now: Motion,
  // The motion at each tick before `now`.
  pub readonly past: List<Motion> = [],
  pub readonly outcome: Outcome? = none,
}
  // A jump runs from the gate to its first tick on the snow, and has an outcome just from then on.
  claim identical(@past.first() else @now, flight.at_gate(@conditions))
  claim every motion in @past { not motion.has_landed(@conditions.hill) }
  claim (@outcome is not none) == @now.has_landed(@conditions.hill)
  // Nobody earns distance under the snow: a jump ends on its surface.
  claim if @outcome is not none {
    identical(@now.position, @conditions.hill.snow_at(@now.position.x))
  }
  // The outcome says where it came down, and how.
  claim if @outcome is some(marks) {
    marks.distance == Distance.measure(@conditions.hill.meters_at(@now.position.x))
      and marks.landing == landing_at(@now.body.pitch)
      and marks.wobbles == @past.count(it => is_wobbling(it, @conditions.hill)) / ticks_per_wobble
  }

pub fn Jump.new(conditions: Conditions) -> Jump {
  claim result.conditions == conditions
  claim identical(result.now, flight.at_gate(conditions))
  claim result.past.is_empty() and result.outcome is none

  Jump { conditions, now: flight.at_gate(conditions) }
}

pub fn Jump.advance(edit self, control: Control) {
  // A jump is flown to its end in the conditions that it began in, and then never changes.
  claim @conditions == old @conditions
  claim if old @outcome is none {
    identical(@now, (old @now).next(@conditions, control))
      and identical(@past, old @past + [old @now])
  } else {
    identical(self, old self)
  }

  if @outcome is not none { return }
  @past.push(@now)
  @now = @now.next(@conditions, control)
  if @now.has_landed(@conditions.hill) { @outcome = judge(@past, @now, @conditions.hill) }
}

fn judge(path: [Motion], touchdown: Motion, hill: Hill) -> Outcome {
  Outcome {
    distance: Distance.measure(hill.meters_at(touchdown.position.x)),
    landing: landing_at(touchdown.body.pitch),
    wobbles: path.count(motion => is_wobbling(motion, hill)) / ticks_per_wobble,
  }
}

fn is_wobbling(motion: Motion, hill: Hill) -> Bool {
  motion.is_torn() and not motion.lands_within(landing_seconds, hill)
}

pub fn Jump.is_landing(self, motion: Motion) -> Bool {
  motion.lands_within(landing_seconds, @conditions.hill)
}

fn landing_at(body_pitch: F64) -> Landing {
  if body_pitch >= telemark_pitch { return :telemark }
  if body_pitch >= two_footed_pitch { :two_footed } else { :fall }
}
