// Takes the player's turn from the gate to the snow. A tour's jump is saved on the way, and any
// jump but a practice is counted as it lands.
import ./game
import ./records
import ./rules/jump { Jump }
import ./touring
import ./turn
import ./unsaved

// A tour's jump is saved this often, in case the page goes without warning.
const seconds_between_saves = 0.5

var seconds_unsaved = 0.0

pub fn start_jump(as_practice: Bool = false) {
  unsaved.retry(:jump_starts)
  game.show_new_turn(as_practice)
  save_place()
}

pub fn pause() {
  if game.is_paused or not game.is_flying { return }
  turn.pause()
  save_place()
}

pub fn resume() {
  turn.resume()
  save_place()
}

pub fn advance(seconds: F64) {
  if game.is_paused { return }
  was_flying = game.is_flying
  game.play_turn(seconds)
  if game.is_flying {
    @seconds_unsaved += seconds
    if @seconds_unsaved >= seconds_between_saves { save_place() }
  } else if was_flying {
    // This comes first, so that the jump is held against any best that another tab has saved.
    unsaved.retry(:jump_lands)
    if not turn.current.is_practice { count_jump(game.shown.jump) }
  }
}

fn save_place() {
  @seconds_unsaved = 0.0
  if not game.is_touring or turn.current.is_practice { return }
  if not touring.save_place(turn.attempt(game.shown), game.shown.jump) { game.fall_behind() }
}

fn count_jump(take flown: Jump) {
  outcome = flown.outcome else panic("it has landed")
  if not game.is_touring {
    game.record_single(flown)
  } else if not touring.record(turn.attempt(game.shown), flown) {
    return game.fall_behind()
  }

  if records.offer(flown.conditions.hill.number, outcome) { turn.mark_as_best() }
}
