import ../game

pub view Behind() {
  <div class="backdrop">
    <section class="behind panel stack">
      <div class="stack" role="alert">
        <h1>"This tab is behind"</h1>
        <p>"The tour has gone on in another tab. Nothing counts here until you catch up."</p>
      </div>
      <div class="actions">
        <button class="primary" autofocus on.click={game.continue_tour()}>"Catch up"</button>
        <button on.click={game.leave_tour()}>"Single contests"</button>
      </div>
    </section>
  </div>
}
