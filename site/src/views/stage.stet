// The canvas that fills the window, and the loop that moves and paints it.
import browser
import ../aim { Aim }
import ../controls
import ../flying
import ../game
import ../picture/camera { Camera, jump_framing }
import ../picture/guides
import ../picture/pen { Pen, pen_for }
import ../picture/rivals
import ../picture/scene
import ../picture/slope
import ../rules/flight { Control }
import ../rules/jumpers { Jumper }
import ../rules/vector { Vector }
import ../sound
import ../turn

// A long gap between frames counts as this many seconds, so that a hiccup can't ruin a flight.
const longest_frame = 0.2
const trial_suit = "#b9c6f2"

pub view Stage() {
  <canvas
    class="stage"
    role="img"
    aria-label="A ski jumper on the hill, with ribbons of air along the body and the skis"
    on.pointermove={controls.follow(event)}
    on.pointerdown={if event.button == 0 { turn.spring() }}
    on.mount={await animate(element)}
  ></canvas>
}

fn animate(canvas: HTMLCanvasElement) {
  var clock = 0.0
  var last_frame = await Window.next_frame()
  loop {
    now = await Window.next_frame()
    seconds = if is_held_still() { 0.0 } else { min((now - last_frame) / 1000.0, longest_frame) }
    last_frame = now
    clock += seconds
    if game.phase == :briefing { game.play_trial(seconds) }
    if game.phase == :jumping { flying.advance(seconds) }
    paint(canvas, clock)
    if game.shows_hill and not game.is_paused { sound.follow(game.shown) }
  }
}

// Someone who has asked for less motion sees the hill move only in their own jumps.
fn is_held_still() -> Bool {
  game.phase != :jumping and Window.matches_media("(prefers-reduced-motion: reduce)")
}

fn paint(canvas: HTMLCanvasElement, clock: F64) {
  (width, height) = Window.size()
  size = Vector { x: F64(width), y: F64(height) }
  pen = pen_for(canvas, size) else return
  camera = Camera.following(game.shown.motion().position, size, framing(size))
  suit = if game.phase == :briefing { trial_suit } else { Jumper.you.color }
  scene.draw_hill(pen, camera, game.shown, clock)
  if game.phase == :jumping and not turn.current.is_practice { paint_rivalry(pen, camera) }
  scene.draw_jumper(pen, camera, game.shown, suit, clock)
  if game.is_flying { paint_guides(pen, camera) }
}

fn paint_rivalry(pen: Pen, camera: Camera) {
  if game.tour_target is some(:at_least(needed)) {
    slope.draw_tour_line(pen, camera, game.conditions.hill, needed.meters())
  }

  if game.lead_in_reach is some(needed) {
    slope.draw_lead_line(pen, camera, game.conditions.hill, needed.meters())
  }

  rivals.draw(pen, camera, game.competition.current_round(), game.shown.ticks(), game.is_flying)
}

fn paint_guides(pen: Pen, camera: Camera) {
  motion = game.shown.motion()
  guides.draw_lip_target(pen, camera, motion)
  if turn.current.resumes_in > 0.0 and not motion.is_on_inrun() {
    left_at = Aim.of_pose(Control { body: motion.body.pitch, skis: motion.skis.pitch })
    guides.draw_advice(pen, camera.size, left_at, "You were here")
  } else if motion.is_on_inrun() or turn.current.is_practice {
    label = if motion.is_on_inrun() { "Start here" } else { "Follow me" }
    guides.draw_advice(pen, camera.size, Aim.advised(motion, game.conditions), label)
  }

  guides.draw_aim(pen, camera.size, controls.pointer)
}

// Keeps the jumper clear of the briefing, which is at the left or, on a phone, at the bottom.
fn framing(size: Vector) -> Vector {
  if game.phase != :briefing { return jump_framing }
  if size.x > 700.0 { Vector { x: 0.66, y: 0.42 } } else { Vector { x: 0.45, y: 0.2 } }
}
