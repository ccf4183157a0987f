// The screen after each round, and at the end of the contest.
import ../game
import ../rules/contest { Contest }
import ./flights { Flights }
import ./standings { Standings }

pub view Results() {
  <div class="backdrop">
    <section class="results panel">
      <header>
        <hgroup>
          // The keys scroll from wherever the focus is. At the end it's kept off the buttons, so
          // that one press too many can't start a new contest.
          <h1 tabindex="-1" autofocus={game.competition.is_over()}>{headline(game.competition)}</h1>
          <p class="muted">"{game.competition.hill.name}, K {game.competition.hill.k_point} m"</p>
        </hgroup>
        <div class="actions">
          if game.competition.is_over() {
            <button on.click={game.start_contest(game.competition.hill.number)}>
              "Play again"
            </button>
            <button class="primary" on.click={game.start_on_another_hill()}>"Another hill"</button>
          } else {
            <button class="primary" autofocus on.click={game.next_round()}>"Next round"</button>
          }
        </div>
      </header>
      <Standings/>
      <Flights rounds={game.competition.rounds}/>
    </section>
  </div>
}

fn headline(competition: Contest) -> Text {
  rows = competition.standings()
  place = rows.first_where(row => row.jumper == :you)?.place else panic("everyone has a place")
  is_shared = rows.count(row => row.place == place) > 1
  rank = if is_shared { "joint {ordinal(place)}" } else { ordinal(place) }
  if not competition.is_over() { return "You're {rank} after round {competition.rounds.size}" }
  if place > 1 { return "You finish {rank}" }
  if is_shared { "You share the win!" } else { "You win!" }
}

fn ordinal(place: Int) -> Text {
  match place {
    1 => "1st"
    2 => "2nd"
    3 => "3rd"
    else => "{place}th"
  }
}
