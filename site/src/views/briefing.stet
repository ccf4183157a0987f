// The card before each round, beside a replay of the jury's trial jump.
import icons { Icon }
import widgets/toasts
import ../flying
import ../game
import ../records
import ../rules/contest { round_count }
import ../rules/hill { last_hill_number, read_hill_number }
import ../rules/round { Round }
import ./start_over { StartOver }
import ./tour_parts { Itinerary, TourExits, TourOffer, TourTarget }

pub view Briefing() {
  live venue = game.competition.hill
  live can_choose = game.tour is none and game.competition.rounds.size == 1

  <section class="briefing panel" class.touring={game.tour is not none}>
    <h1>"Leaning on the Air"</h1>
    if game.tour is some(circuit) { <Itinerary circuit={circuit}/> }
    <header>
      <hgroup>
        <h2>{@venue.name}</h2>
        <p>
          "K {@venue.k_point} m"
          if records.best_on(@venue.number) is some(best) { " · your best {best.label()}" }
        </p>
      </hgroup>
      if @can_choose { <HillPicker/> }
    </header>
    <dl class="facts">
      <div><dt>"Round"</dt><dd>"{game.competition.rounds.size} of {round_count}"</dd></div>
      <div><dt>"Gate"</dt><dd>"{game.conditions.gate}"</dd></div>
      <div><dt>"Wind"</dt><dd>{game.conditions.wind.label()}</dd></div>
      <div>
        <dt>"To lead, if clean"</dt><dd>{game.lead_in_reach?.label() else "Out of reach"}</dd>
      </div>
    </dl>
    if game.tour_target is some(target) { <TourTarget target={target}/> }
    <p class="ruling muted">{ruling(game.competition.current_round())}</p>
    <div class="actions">
      <button class="primary" autofocus on.click={flying.start_jump()}>"Jump"</button>
      <button on.click={flying.start_jump(as_practice: true)}>"Practice with a coach"</button>
    </div>
    if game.tour is not none {
      <TourExits/>
    } else if @can_choose {
      <TourOffer/>
    } else {
      <div class="actions"><StartOver/></div>
    }
    <HowToFly/>
  </section>
}

view HillPicker() {
  <label>
    "Hill"
    <input
      aria-label="Hill number"
      inputmode="numeric"
      value="{game.competition.hill.number}"
      on.change={choose_hill(value)}
    />
  </label>
  <button
    class="icon"
    aria-label="Another hill"
    data-tip="Another hill"
    on.click={game.start_on_another_hill()}
  >
    <Icon name={icons.dices}/>
  </button>
}

fn choose_hill(typed: Str) {
  if read_hill_number(typed) is some(number) {
    game.start_contest(number)
  } else {
    toasts.show("Choose a hill from 1 to {last_hill_number}.", kind: :warning)
  }
}

fn ruling(held: Round) -> Text {
  opening = "The jury's trial jump from gate {held.first_gate} went {held.first_trial.label()}"
  if held.conditions.gate == held.first_gate { return "{opening}, so the gate stays." }
  "{opening}, past the K point, so the gate comes down to {held.conditions.gate}."
}

pub view HowToFly() {
  <ol class="how">
    <li><b>"Spring."</b>" Click, tap or press Space at the lip."</li>
    <li>
      <b>"Lean."</b>
      " Move right to lean forward, and down to lower the ski tips. Arrow keys work too."
    </li>
    <li>
      <b>"Read the ribbons. "</b><em class="edge">"Gold"</em>" and shivering is the most lift. "
      <em class="torn">"Red"</em>
      " has torn away. Ease off in "
      <em class="pocket">"rising air"</em>"."
    </li>
    <li><b>"Land."</b>" Sweep left to stand up just before the snow."</li>
  </ol>
}
