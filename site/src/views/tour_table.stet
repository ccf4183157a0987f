// The screen after each hill of a tour, which at the end has the podium.
import ../game
import ../questions
import ../rules/tour { Tour, hill_count }
import ../tally
import ./podium { Podium }
import ./results { Sheet }
import ./standings { TourStandings }
import ./tour_parts { TourExits }

pub view TourTable(circuit: Tour) {
  // The hill that was last looked back at gets the focus again afterward.
  var chosen: Size? = none
  var is_looking_back = false

  if @is_looking_back and @chosen is some(index) {
    <Sheet competition={circuit.contests[index]}>
      <div class="actions">
        <button class="primary" autofocus on.click={@is_looking_back = false}>
          "Back to the tour's table"
        </button>
      </div>
    </Sheet>
  } else {
    <Summary
      circuit={circuit}
      chosen={@chosen}
      on.choose={(@chosen, @is_looking_back) = (value, true)}
    />
  }
}

view Summary(circuit: Tour, chosen: Size?, on.choose: Size) {
  <div class="backdrop">
    <section class="tour-table panel">
      <hgroup>
        // At the end the focus is kept off the buttons, so that one press too many starts nothing.
        <h1 tabindex="-1" autofocus={circuit.is_over() and chosen is none}>{headline(circuit)}</h1>
        <p class="muted">
          "Tour {circuit.number}, after hill {circuit.finished_count()} of {hill_count}"
        </p>
      </hgroup>
      if circuit.is_over() {
        <Podium circuit={circuit}/>
        <p class="tally">
          "{tally.finished.with_noun("tour", "tours")} finished · {tally.won} won"
        </p>
      }
      <div class="actions">
        if circuit.is_over() {
          <button class="primary" on.click={questions.start_tour(circuit.next_number())}>
            "Next tour"
          </button>
        } else {
          <button class="primary" autofocus={chosen is none} on.click={game.move_on()}>
            "Next hill"
          </button>
        }
      </div>
      <TourStandings circuit={circuit}/>
      <div class="hills" role="group" aria-label="Look back at a hill">
        <small class="muted" aria-hidden="true">"Look back at"</small>
        for i, competition in circuit.contests key i {
          <button class="small" autofocus={chosen == i} on.click={on.choose(i)}>
            {competition.hill.name}
          </button>
        }
      </div>
      <TourExits/>
    </section>
  </div>
}

fn headline(circuit: Tour) -> Text {
  rank = circuit.standings().rank_of(:you)
  if not circuit.is_over() { return "You're {rank.label()} in the tour" }
  if not circuit.is_won() { return "You finish the tour {rank.label()}" }
  if rank.is_shared { "You share the tour's win!" } else { "You win the tour!" }
}
