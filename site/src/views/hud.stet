// What's written over the hill during the player's jump.
import ../game
import ../picture/ribbons
import ../rules/distance { Distance }
import ../rules/flight { Motion, Spring }
import ../rules/jump { telemark_pitch }
import ../rules/wing { Wing, edge_width }
import ../turn

// A gauge runs from so many degrees short of the limit to so many past it.
const gauge_short = 24.0
const gauge_past = 6.0

pub view Hud() {
  live now = game.shown.jump.now
  live flown = Distance.measure(game.conditions.hill.meters_at(@now.position.x))

  <div class="hud">
    <p class="odometer">
      if @now.is_on_inrun() {
        "{(@now.velocity.length() * 3.6).to_fixed(0)} km/h"
      } else {
        "{@flown.label()}"
      }
    </p>
    if not game.shown.has_landed() {
      <p class="cue" class.urgent={game.shown.is_landing()} role="status">{cue(@now)}</p>
      if not @now.is_on_inrun() {
        <div class="gauges panel"><Gauge wing={@now.body}/><Gauge wing={@now.skis}/></div>
      }
    }
  </div>
}

fn cue(now: Motion) -> Str {
  if turn.current.resumes_in > 0.0 { return "Get ready…" }
  if game.shown.is_landing() {
    return if now.body.pitch >= telemark_pitch { "Hold it there" } else { "← Stand up to land" }
  }

  if now.position.x < 8.0 and spring_verdict(now.spring()) is some(verdict) { return verdict }
  if now.is_on_inrun() { return "Click, tap or press Space at the lip" }
  advice(now.body.airflow(), now.skis.airflow())
}

table spring_verdict(spring: Spring) -> Literal? {
  :perfect => "A perfect spring!"
  :early   => "You sprang early"
  :late    => "You sprang late"
  :missed  => none
}

table advice(body: wing.Airflow, skis: wing.Airflow) -> Literal {
  :torn  | :torn  => "↘ Lean forward and lower the tips"
  :torn  | _      => "→ Lean forward"
  _      | :torn  => "↓ Lower the tips"
  :slack | :slack => "↖ Open up to the air"
  :slack | _      => "← Lean back a little"
  _      | :slack => "↑ Raise the tips"
  _      | _      => ""
}

view Gauge(wing: Wing) {
  <div class="gauge">
    <span>{wing.surface.label}</span>
    <strong style.color={ribbons.color_of(wing.airflow())}>{wing.airflow().label}</strong>
    <div class="track">
      <div class="edge" style.left="{percent_at(edge_width)}%"></div>
      <div class="past" style.left="{percent_at(0.0)}%"></div>
      <div class="needle" style.left="{percent_at(wing.margin())}%"></div>
    </div>
  </div>
}

fn percent_at(margin: F64) -> F64 {
  (100.0 * (gauge_short - margin) / (gauge_short + gauge_past)).clamp(0.0, 100.0).round_to(1)
}
