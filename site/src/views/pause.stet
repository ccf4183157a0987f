import widgets/dialog
import ../game
import ./briefing { HowToFly }

pub view Paused() {
  <dialog.Dialog aria-label="Paused" on.close={game.resume()}>
    <div class="stack">
      <h2>"Paused"</h2>
      <HowToFly/>
      <div class="actions">
        <button class="primary" autofocus on.click={game.resume()}>"Fly on"</button>
        if game.is_practice {
          <button on.click={game.show_briefing()}>"End practice"</button>
        }
      </div>
    </div>
  </dialog.Dialog>
}
