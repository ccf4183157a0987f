// Plays a jump out against the real clock: quickly down the inrun, and slowly through the air.
import ./rules/flight { Conditions, Control, Motion, tick }
import ./rules/jump { Jump }
import ./rules/wing { Wing }

// Seconds of the jumper's time for each real one.
const inrun_pace = 1.7
const flight_pace = 0.28

// `owed` is the jumper's time that hasn't yet made up a whole tick.
pub type Playback {
  pub readonly jump: Jump,
  pub readonly since_landing: F64 = 0.0,
  pub readonly owed: F64 = 0.0,
}

pub fn Playback.new(conditions: Conditions) -> Playback { Playback { jump: Jump(conditions) } }

pub fn Playback.resumed(jump: Jump, owed: F64) -> Playback { Playback { jump, owed } }

// Skips the inrun, where there's nothing to steer, as far as the first place to spring.
pub fn Playback.from_lip(conditions: Conditions) -> Playback {
  var skipped = Jump(conditions)
  while not skipped.now.can_spring() { skipped.advance(Control { body: 0.0, skis: 0.0 }) }
  Playback { jump: skipped }
}

// Ticks have a fixed length, so the same controls give the same jump at any frame rate.
pub fn Playback.play(edit self, real_seconds: F64, control: fn(Motion) -> Control) {
  if @has_landed() {
    @since_landing += real_seconds
    return
  }

  @owed += real_seconds * pace_at(@jump.now.position.x)
  while @owed >= tick {
    @jump.advance(control(@jump.now))
    @owed -= tick
  }
}

pub fn Playback.has_landed(self) -> Bool { @jump.outcome is not none }

pub fn Playback.is_landing(self) -> Bool { @jump.is_landing(@jump.now) }

// Time has finished slowing before the lip is in reach, so that a spring can be timed.
fn pace_at(x: F64) -> F64 {
  mix(flight_pace, inrun_pace, ((-x - flight.spring_reach - 2.0) / 28.0).clamp(0.0, 1.0))
}

// What to draw. A tick lasts about two frames in the air, so this lies between the last two.
pub fn Playback.motion(self) -> Motion {
  if @has_landed() { return @coasting() }
  (before, now) = (@jump.past.last() else @jump.now, @jump.now)
  share = @owed / tick
  Motion {
    ..now,
    position: before.position + (now.position - before.position) * share,
    body: Wing { ..now.body, pitch: mix(before.body.pitch, now.body.pitch, share) },
    skis: Wing { ..now.skis, pitch: mix(before.skis.pitch, now.skis.pitch, share) },
  }
}

// How many ticks after the gate the drawn instant is. It runs on after the landing.
pub fn Playback.ticks(self) -> F64 {
  F64(@jump.past.size) - 1.0 + (@owed + @since_landing * flight_pace) / tick
}

// After landing, the jumper glides down to the level outrun and stops there.
fn Playback.coasting(self) -> Motion {
  hill = @jump.conditions.hill
  share_left = (-@since_landing / 16.0 - (@since_landing / 7.0).powi(2)).exp()
  x = mix(1.7 * hill.size(), @jump.now.position.x, share_left)
  Motion { ..@jump.now, position: hill.snow_at(x) }
}

fn mix(from: F64, to: F64, share: F64) -> F64 { from + (to - from) * share }
