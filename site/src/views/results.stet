// The screen after each round, and at the end of the contest.
import ../game
import ../rules/contest { Contest }
import ./flights { Flights }
import ./standings { ContestStandings }
import ./start_over { StartOver }
import ./tour_parts { TourExits }

pub view Results() {
  live is_last = game.competition.is_over() and game.tour is none

  <Sheet competition={game.competition} holds_focus={@is_last}>
    <div class="actions">
      if @is_last {
        <button on.click={game.start_contest(game.competition.hill.number)}>"Play again"</button>
        <button class="primary" on.click={game.start_on_another_hill()}>"Another hill"</button>
      } else {
        <button class="primary" autofocus on.click={game.move_on()}>
          if game.competition.is_over() { "See the tour's table" } else { "Next round" }
        </button>
        <StartOver/>
      }
    </div>
    if game.tour is some(circuit) and not circuit.is_over() { <TourExits/> }
  </Sheet>
}

// A contest's standings, charts and accounts. `children` are its buttons.
pub view Sheet(competition: Contest, holds_focus: Bool = false, children: view()) {
  <div class="backdrop">
    <section class="results panel">
      <header>
        <hgroup>
          // The keys scroll from wherever the focus is. At the end it's kept off the buttons, so
          // that one press too many can't start a new contest.
          <h1 tabindex="-1" autofocus={holds_focus}>{headline(competition)}</h1>
          <p class="muted">"{competition.hill.name}, K {competition.hill.k_point} m"</p>
        </hgroup>
        <div class="row">children()</div>
      </header>
      <ContestStandings competition={competition}/>
      <Flights rounds={competition.rounds}/>
    </section>
  </div>
}

fn headline(competition: Contest) -> Text {
  rank = competition.standings().rank_of(:you)
  if not competition.is_over() {
    return "You're {rank.label()} after round {competition.rounds.size}"
  }

  if rank.place > 1 { return "You finish {rank.label()}" }
  if rank.is_shared { "You share the win!" } else { "You win!" }
}
