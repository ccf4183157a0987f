// A ski jump that's flown with the pointer. This file picks the screen and hears the keys.
import ./controls
import ./game
import ./views/briefing { Briefing }
import ./views/hud { Hud }
import ./views/marks { Marks }
import ./views/results { Results }
import ./views/stage { Stage }

// The marks wait a moment, so that the landing can be seen.
const judging_seconds = 1.0

view Page() {
  <main class="dark" on.keydown={press(event)} on.keyup={controls.release(event.key)}>
    <Stage/>
    match game.phase {
      :briefing => <Briefing/>
      :jumping => <Jumping/>
      :results => <Results/>
    }
  </main>
}

view Jumping() {
  if game.shown.jump.outcome is some(outcome) and game.shown.since_landing > judging_seconds {
    <Marks outcome={outcome}/>
  } else {
    <Hud/>
  }
}

fn press(event: KeyEvent) {
  if not game.is_flying { return }
  match event.key {
    "ArrowUp" | "ArrowDown" | "ArrowLeft" | "ArrowRight" => controls.hold(event.key)
    " " => if not event.repeat { game.spring() }
    else => return
  }

  event.prevent_default()
}
