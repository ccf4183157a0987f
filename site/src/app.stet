// A ski jump that's flown with the pointer. This file picks the screen and hears the keys.
import ./controls
import ./game
import ./views/hud { Hud }
import ./views/stage { Stage }

view Page() {
  <main class="dark" on.keydown={press(event)} on.keyup={controls.release(event.key)}>
    <Stage/>
    match game.phase {
      :briefing => <button class="panel" autofocus on.click={game.start_jump()}>"Jump"</button>
      :jumping => <Hud/>
    }
  </main>
}

fn press(event: KeyEvent) {
  if game.phase != :jumping or game.shown.has_landed() { return }
  match event.key {
    "ArrowUp" | "ArrowDown" | "ArrowLeft" | "ArrowRight" => controls.hold(event.key)
    " " => if not event.repeat { game.spring() }
    else => return
  }

  event.prevent_default()
}
