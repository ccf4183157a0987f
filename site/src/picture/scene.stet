// Puts the picture of a jump together, from the back to the front.
import browser
import ../playback { Playback }
import ./camera { Camera }
import ./pen { Pen, disc }
import ./sky
import ./slope

// `clock` is in real seconds, and drives all that flutters.
pub fn draw(pen: Pen, camera: Camera, playback: Playback, clock: F64) {
  conditions = playback.jump.conditions
  sky.draw(pen, camera, conditions.hill)
  slope.draw(pen, camera, conditions, clock)
  disc(pen, camera.project(playback.shown().position), 8.0, "orange")
}
