// The chart of the flights, with the controls that choose one and an account of it in words.
import browser
import widgets/tabs
import ../picture/chart
import ../picture/chart_layout { Trace, traces_of }
import ../picture/pen { pen_for }
import ../rules/distance { Distance }
import ../rules/flight { Conditions }
import ../rules/jumpers { Jumper }
import ../rules/round { Round }
import ../rules/scoring { Outcome, points_label }
import ../rules/story { Story, change_label }
import ../rules/vector { Vector }

pub view Flights(rounds: [Round]) {
  var round_index: Int = rounds.size - 1
  var jumper = Jumper.you

  live traces = traces_of(rounds)
  live chosen = @traces.first_where(it => it.jumper == @jumper and it.round_index == @round_index)

  // These are the rest of the round's flights, and the chosen jumper's from the other rounds.
  live others = @traces.filter(it => (it.jumper == @jumper) != (it.round_index == @round_index))

  flown = @chosen else return
  outcome = rounds[flown.round_index].outcome_of(flown.jumper) else return

  <section class="flights">
    <div class="choices">
      <tabs.Tabs
        id="rounds"
        aria-label="Rounds"
        items={List.filled_by(rounds.size, i => Int(i))}
        selected={@round_index}
        on.select={@round_index = value}
      >
        view label(index) { "Round {index + 1}" }
      </tabs.Tabs>
      <div class="legend" role="group" aria-label="Whose flight to follow">
        for other in Jumper.all {
          <button class="ghost small" aria-pressed={other == @jumper} on.click={@jumper = other}>
            <span class="dot" style.background-color={other.color}></span>{other.label}
          </button>
        }
      </div>
    </div>
    <tabs.Panel id="rounds">
      <Chart conditions={rounds[flown.round_index].conditions} chosen={flown} others={@others}/>
    </tabs.Panel>
    <p class="key muted">
      <span class="gain">"▲"</span>" gained distance · "<span class="loss">"▼"</span>
      " lost distance · green bands are rising air"
      if rounds.size > 1 { " · dashes are the same jumper's other rounds" }
    </p>
  </section>
  <Account flown={flown} outcome={outcome}/>
}

view Chart(conditions: Conditions, chosen: Trace, others: [Trace]) {
  task paint {
    restart on chosen.jumper, chosen.round_index

    loop {
      await next_draw()
      canvas = document.element("canvas#chart")
      size = Vector { x: F64(canvas.client_width), y: F64(canvas.client_height) }
      if pen_for(canvas, size) is some(pen) { chart.draw(pen, size, conditions, chosen, others) }
      await Window.wait_for(["resize"])
    }
  }

  <canvas
    id="chart"
    role="img"
    aria-label="The flights laid together, with their gains and losses"
  ></canvas>
}

view Account(flown: Trace, outcome: Outcome) {
  points = flown.story.checkpoints

  <section class="account">
    <h2>"{flown.jumper.label}, round {flown.round_index + 1}"</h2>
    <ul>
      <li>
        <span>"The jury's trial jump"</span><b>{Distance.measure(points[0].forecast).label()}</b>
      </li>
      for swing in flown.story.swings key swing.from {
        <li>
          <span>{swing.label()}</span>
          if swing.cause is :pose(_) {
            <small class="muted">
              "{points[swing.from].meters.to_fixed(0)}–{points[swing.to].meters.to_fixed(0)} m"
            </small>
          }
          <b class={if swing.is_gain() { "gain" } else { "loss" }}>
            "{change_label(swing.half_meters)} m"
          </b>
        </li>
      }
      <li>
        <span>"This flight"</span><b>{Distance.measure(points[points.size - 1].meters).label()}</b>
      </li>
    </ul>
    <Points outcome={outcome}/>
  </section>
}

view Points(outcome: Outcome) {
  <dl class="points">
    for item in outcome.items() key item.label {
      <div>
        <dt>{item.label}</dt>
        <dd><b class.loss={item.points < 0}>{points_label(item.points)}</b></dd>
      </div>
    }
    <div><dt>"Points"</dt><dd><b>{points_label(outcome.points())}</b></dd></div>
  </dl>
}
