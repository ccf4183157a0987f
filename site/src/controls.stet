// Turns the mouse, a finger or the arrow keys into the pose that the player wants.
import ./aim { Aim }

// How many pixels a finger slides to cross the whole range of poses.
const finger_range = 500.0

// These are shares of the screen each second. Standing up to land needs a quicker move than flying.
const key_speed = 0.16
const standing_key_speed = 0.7

pub var pointer = aim.takeoff
var held_keys = Set<Text>()

pub fn reset() { @pointer = aim.takeoff }
pub fn restore(left_at: Aim) { @pointer = left_at }

// A mouse points at a pose. A finger nudges it from anywhere, so that it needn't hide the ribbons.
pub fn follow(event: PointerEvent) {
  @pointer = if event.touch {
    @pointer.moved(event.dx / finger_range, event.dy / finger_range)
  } else {
    Aim { x: 0.0, y: 0.0 }.moved(event.x / event.width, event.y / event.height)
  }
}

pub fn hold(key: Str) { @held_keys.add(key) }
pub fn release(key: Str) { @held_keys.swap_remove(key) }
pub fn release_all() { @held_keys = Set<Text>() }

pub fn apply_keys(seconds: F64, is_landing: Bool) {
  across = axis("ArrowLeft", "ArrowRight")
  across_speed = if is_landing and across < 0.0 { standing_key_speed } else { key_speed }
  down = axis("ArrowUp", "ArrowDown")
  @pointer = @pointer.moved(across * across_speed * seconds, down * key_speed * seconds)
}

fn axis(less: Str, more: Str) -> F64 { pressure(more) - pressure(less) }

fn pressure(key: Str) -> F64 {
  if @held_keys.has(key) { 1.0 } else { 0.0 }
}
