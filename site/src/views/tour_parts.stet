// What a tour adds to the briefing and the results.
import ../game
import ../questions
import ../rules/tour { Target, Tour, hill_count }
import ../touring

pub view TourOffer() {
  <div class="actions">
    if touring.is_unfinished {
      <button on.click={game.continue_tour()}>"Continue the tour"</button>
    } else {
      <button on.click={questions.start_tour(game.competition.hill.number)}>"Start a tour"</button>
    }
  </div>
}

pub view Itinerary(circuit: Tour) {
  <section class="itinerary" aria-label="The tour">
    <p>
      <span>"Tour {circuit.number}, hill {circuit.contests.size} of {hill_count}"</span>
      if circuit.finished_count() > 0 {
        rank = circuit.standings().rank_of(:you)
        <b>"You're {rank.label()}, with {circuit.total_of(:you)} points"</b>
      }
    </p>
    <ol>
      for i, venue in circuit.hills() key i {
        <li
          class.finished={i < circuit.finished_count()}
          aria-current={if i + 1 == circuit.contests.size { "step" } else { "false" }}
        >
          {venue.name}
        </li>
      }
    </ol>
  </section>
}

pub view TourTarget(target: Target) {
  <dl class="target">
    <dt>"To win the tour, if clean"</dt>
    <dd>
      match target {
        :any_jump => "Any jump"
        :at_least(needed) => "{needed.label()}"
        :out_of_reach => "Out of reach"
      }
    </dd>
  </dl>
}

pub view TourExits() {
  <div class="exits">
    <button class="ghost small" on.click={game.leave_tour()}>"Single contests"</button>
    if touring.is_unfinished {
      <button class="ghost small" on.click={questions.give_up_tour()}>"Give up the tour"</button>
    }
  </div>
}
