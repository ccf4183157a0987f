// Puts the picture of a jump together, from the back to the front.
import browser
import ../playback { Playback }
import ../rules/vector { Vector }
import ./air
import ./camera { Camera }
import ./figure
import ./pen { Pen, disc, scatter }
import ./ribbons
import ./sky
import ./slope

// `clock` is in real seconds, and drives all that flutters.
pub fn draw_hill(pen: Pen, camera: Camera, playback: Playback, clock: F64) {
  conditions = playback.jump.conditions
  sky.draw(pen, camera, conditions.hill)
  air.draw_pockets(pen, camera, conditions, clock)
  slope.draw(pen, camera, conditions, clock)
  air.draw_snowfall(pen, camera, clock)
}

pub fn draw_jumper(pen: Pen, camera: Camera, playback: Playback, suit: Str, clock: F64) {
  (motion, hill) = (playback.motion(), playback.jump.conditions.hill)
  lens = figure.close_up(camera, motion.position)
  if playback.jump.outcome is some(outcome) {
    draw_spray(pen, lens, hill.snow_degrees(motion.position.x), playback.since_landing)
    posture = figure.posture_after(motion, hill, outcome.landing, playback.since_landing)
    figure.draw(pen, lens, posture, suit)
    return
  }

  // The ribbons fade in as the jumper unfolds.
  pen.global_alpha = ((motion.position.x - 1.0) / 3.0).clamp(0.0, 1.0)
  ribbons.draw(pen, lens, motion.body, clock)
  ribbons.draw(pen, lens, motion.skis, clock)
  pen.global_alpha = 1
  figure.draw(pen, lens, figure.posture_of(motion, hill), suit)
}

fn draw_spray(pen: Pen, lens: Camera, snow_degrees: F64, seconds: F64) {
  for i in 0..50 {
    age = (seconds * 1.5 + scatter(i, 15.0)).floor_mod(1.0)
    at = Vector.toward(snow_degrees + 180.0 - 30.0 * scatter(i, 16.0)) * (0.4 + 2.2 * age)
    strength = (1.0 - age) * max(0.0, 1.0 - seconds / 5.0)
    disc(pen, lens.project(at), lens.scale * (0.02 + 0.07 * age), "rgb(255 255 255 / {strength})")
  }
}
