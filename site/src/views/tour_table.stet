// The screen after each hill of a tour.
import ../game
import ../rules/tour { Tour, hill_count }
import ./standings { TourStandings }
import ./tour_parts { TourExits, rank_in }

pub view TourTable(circuit: Tour) {
  <div class="backdrop">
    <section class="tour-table panel">
      <hgroup>
        <h1>"You're {rank_in(circuit)} in the tour"</h1>
        <p class="muted">
          "Tour {circuit.number}, after hill {circuit.finished_count()} of {hill_count}"
        </p>
      </hgroup>
      <div class="actions">
        <button class="primary" autofocus on.click={game.move_on()}>"Next hill"</button>
      </div>
      <TourStandings circuit={circuit}/>
      <TourExits/>
    </section>
  </div>
}
