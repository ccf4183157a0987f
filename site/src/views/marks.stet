// The judges' marks, which come up while the player glides out.
import ../flying
import ../game
import ../rules/scoring { Outcome, points_label }
import ../turn

pub view Marks(outcome: Outcome) {
  <section class="marks panel" aria-label="The judges' marks">
    <h2 role="status">"{outcome.distance.label()} · {outcome.landing.label}"</h2>
    if turn.current.is_new_best {
      <p><span class="badge primary">"Your best on this hill"</span></p>
    }
    <dl class="facts">
      <div>
        <dt>"Distance"</dt><dd>{points_label(outcome.distance_points())}</dd>
      </div>
      <div><dt>"Style"</dt><dd>{points_label(outcome.style_points())}</dd></div>
      <div><dt>"Points"</dt><dd>{points_label(outcome.points())}</dd></div>
    </dl>
    <p class="muted">{remark(outcome)}</p>
    <div class="actions">
      if turn.current.is_practice {
        <button class="primary" autofocus on.click={game.show_briefing()}>
          "Back to the contest"
        </button>
        <button on.click={flying.start_jump(as_practice: true)}>"Practice again"</button>
      } else {
        <button class="primary" autofocus on.click={game.show_results()}>
          "See the standings"
        </button>
      }
    </div>
  </section>
}

fn remark(outcome: Outcome) -> Literal {
  match outcome.landing {
    :fall => "You were still lying on the air. Sweep left when the snow is close."
    :two_footed => "Sweep further left, or sooner, for a telemark."
    :telemark if outcome.wobbles > 0 => "A fine landing, but the judges saw the air tear away."
    :telemark => "Full marks for style."
  }
}
