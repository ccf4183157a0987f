import ../game
import ../questions

// A tour has one jump a round, and a landed jump stands, so only a single contest offers this.
pub view StartOver() {
  if game.tour is none {
    <button on.click={questions.start_over()}>"Start over"</button>
  }
}
