import widgets/dialog
import ../flying
import ../game
import ../rules/contest { Contest, round_count }
import ../turn
import ./briefing { HowToFly }
import ./start_over { StartOver }

// The Escape that opened this may still be held, so only a fresh press closes it.
pub view Paused() {
  <dialog.Dialog
    aria-label="Paused"
    on.close={flying.resume()}
    on.keydown.escape={if event.repeat { event.prevent_default() }}
  >
    <div class="stack">
      <hgroup>
        <h2>"Paused"</h2>
        <p>{whereabouts(game.competition, turn.current.is_practice)}</p>
      </hgroup>
      <HowToFly/>
      <div class="actions">
        <button class="primary" autofocus on.click={flying.resume()}>"Fly on"</button>
        if turn.current.is_practice {
          <button on.click={game.show_briefing()}>"End practice"</button>
        }
        <StartOver/>
      </div>
    </div>
  </dialog.Dialog>
}

fn whereabouts(competition: Contest, is_practice: Bool) -> Text {
  (name, number) = (competition.hill.name, competition.rounds.size)
  if is_practice { return "{name}, practice for round {number}" }
  "{name}, round {number} of {round_count}"
}
