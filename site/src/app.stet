// A ski jump that's flown with the pointer. This file draws the screen that game.stet has picked,
// and hears the keys.
import browser
import icons { Icon }
import router
import widgets/dialog
import widgets/toasts
import widgets/tooltips
import ./controls
import ./flying
import ./game
import ./other_tabs  // Importing it starts its watch.
import ./questions
import ./records
import ./rules/contest { Contest }
import ./rules/hill { read_hill_number }
import ./sound
import ./tour_store
import ./touring
import ./turn
import ./views/behind { Behind }
import ./views/briefing { Briefing }
import ./views/hud { Hud }
import ./views/marks { Marks }
import ./views/pause { Paused }
import ./views/results { Results }
import ./views/stage { Stage }
import ./views/tour_table { TourTable }

// Only a jump that the contest has counted can become a best, and only on its own hill.
claim before records.offer(number, offered) {
  any Contest.record(_, counted) returned true {
    counted.outcome == offered and counted.conditions.hill.number == number
  }
}

// A tour is never given up without asking.
claim before touring.give_up() { dialog.confirm returned true }

// Starting over asks first, unless no jump has counted.
claim before questions.discard_contest() {
  dialog.confirm returned true or Contest.has_counted_jump returned false
}

// A tab saves the tour only after finding that it isn't behind.
claim before tour_store.save(_) { tour_store.is_current() returned true }

// The marks wait a moment, so that the landing can be seen.
const judging_seconds = 1.0

task open_tour_in_address {
  touring.catch_up()
  number = read_hill_number(router.query("tour") else return) else return
  if touring.kept?.tour.number == number { game.show_tour() } else { questions.start_tour(number) }
}

// A key that's let go in another window is never reported, so this lets go of them all.
fn interrupt() {
  controls.release_all()
  flying.pause()
}

task pause_when_away {
  loop {
    await Window.wait_for(["blur", "visibilitychange", "pagehide"])
    interrupt()
  }
}

view Page() {
  <main
    class="dark"
    class.flying={game.is_flying}
    on.mount={window.on_keydown(key => pause_on_escape(key), capture: true)}
    on.keydown={press(event)}
    on.keyup={controls.release(event.key)}
  >
    <Stage/>
    match game.phase {
      // One briefing can lead straight to another, which has to open afresh, at "Jump".
      :briefing => <Briefing key={(game.tour is none, game.competition.rounds.size)}/>
      :jumping => <Jumping/>
      :results => <Results/>
      :tour_table => if game.tour is some(circuit) { <TourTable circuit={circuit}/> }
      :behind => <Behind/>
    }
    <div class="corner" hidden={not game.shows_hill}>
      <button
        class="icon"
        aria-label="Sound"
        data-tip="Sound"
        aria-pressed={sound.is_on}
        on.click={sound.toggle()}
      >
        <Icon name={if sound.is_on { icons.volume_2 } else { icons.volume_x }}/>
      </button>
      if game.is_flying {
        <button class="icon" aria-label="Pause" on.click={interrupt()}>
          <Icon name={icons.pause}/>
        </button>
      }
    </div>
    if game.is_paused and not questions.start_tour.running { <Paused/> }
    if tour_store.has_failed {
      <p class="tour-warning" role="alert">"Couldn't save the tour. Keep this tab open."</p>
    }
    <dialog.ConfirmDialog/>
    <toasts.ToastList/>
    <tooltips.Tooltips/>
  </main>
}

view Jumping() {
  if game.shown.jump.outcome is some(outcome) and game.shown.since_landing > judging_seconds {
    <Marks outcome={outcome}/>
  } else {
    <Hud/>
  }
}

fn press(event: KeyEvent) {
  if not game.is_flying { return }
  match event.key {
    "ArrowUp" | "ArrowDown" | "ArrowLeft" | "ArrowRight" => controls.hold(event.key)
    " " => if not event.repeat { turn.spring() }
    else => return
  }

  event.prevent_default()
}

// The window captures the key for this, since a tooltip or a toast would keep it from the page.
fn pause_on_escape(event: KeyboardEvent) {
  if event.key != "Escape" or not game.is_flying or game.is_paused { return }
  event.prevent_default()
  if not event.repeat { interrupt() }
}
