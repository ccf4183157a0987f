// The player's turn on the hill, which is all that the page knows of one jump besides its playback.
// `begin` and `restore` each replace it whole, so nothing is carried over from the last.
import ./controls
import ./playback { Playback }
import ./progress { Attempt }
import ./rules/flight { Control }
import ./rules/moves { Moves }

const resume_seconds = 1.5

pub type Turn {
  // A practice jump has a coach, and isn't recorded.
  pub is_practice: Bool = false,
  pub is_paused: Bool = false,
  // After a pause the jump waits so many seconds more, while the hand finds its place again.
  pub resumes_in: F64 = 0.0,
  pub is_new_best: Bool = false,
  // What the player has done so far.
  moves: Moves = Moves(),
  // A press is kept until a tick has used it, since a frame in slow motion may have no tick.
  wants_spring: Bool = false,
}

pub var current = Turn {}

pub fn begin(is_practice: Bool) {
  controls.reset()
  @current = Turn { is_practice }
}

// A saved turn comes back paused.
pub fn restore(left: Attempt) {
  controls.restore(left.pointer)
  @current = Turn { is_paused: true, moves: left.moves, wants_spring: left.wants_spring }
}

// What a tour saves of this turn, for `restore` to bring back.
pub fn attempt(shown: Playback) -> Attempt {
  Attempt {
    moves: @current.moves,
    pointer: controls.pointer,
    wants_spring: @current.wants_spring,
    owed: shown.owed,
  }
}

pub fn pause() { @current.is_paused = true }

pub fn resume() {
  @current.is_paused = false
  @current.resumes_in = resume_seconds
}

pub fn spring() { @current.wants_spring = @current.resumes_in == 0.0 }

pub fn mark_as_best() { @current.is_new_best = true }

// Flies the jump on by one frame, in the pose that the controls give.
pub fn play(edit shown: Playback, seconds: F64) {
  controls.apply_keys(seconds, shown.is_landing())
  if @current.resumes_in > 0.0 {
    @current.resumes_in = max(0.0, @current.resumes_in - seconds)
    return
  }

  control = Control { ..controls.pointer.pose(), springs: @current.wants_spring }
  ticks_before = shown.jump.past.size
  shown.play(seconds, _ => control)
  if shown.jump.past.size == ticks_before { return }
  @current.moves.add(control, shown.jump.past.size - ticks_before, shown.jump)
  @current.wants_spring = false
}
