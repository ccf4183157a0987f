// The steps that would throw away a contest or a tour, and the questions that they ask first.
import widgets/dialog
import ./game
import ./rules/hill { HillNumber }
import ./touring

// Begins the single contest again. It asks first if that would throw away a jump that counted.
pub action start_over() {
  skip if running

  // It never reaches what's saved, so it can't lose a best or change a tour.
  claim never uses Storage

  if game.single.has_counted_jump() and not await agrees_to_start_over() { return }
  discard_contest()
}

fn discard_contest() { game.start_contest(game.single.hill.number) }

fn agrees_to_start_over() -> Bool {
  await dialog.confirm(
    "Start {game.single.hill.name} over?",
    detail: "You'll be back in round 1, with no points. Your bests stay.",
    accept: "Start over",
    decline: "Keep going",
    is_destructive: true,
  )
}

// If another tour is unfinished, this opens that one, and asks whether to give it up.
pub action start_tour(number: HillNumber) {
  skip if running

  if not game.is_touring { touring.catch_up() }
  if touring.is_unfinished {
    game.show_tour()
    if not await agrees_to_give_up("Give up, and start tour {number}") { return }
    if not touring.give_up() { return game.fall_behind() }
  }

  if touring.start(number) { game.show_tour() } else if game.is_touring { game.fall_behind() }
}

pub action give_up_tour() {
  skip if running

  if not await agrees_to_give_up("Give up") { return }
  number = game.competition.hill.number
  if touring.give_up() { game.start_contest(number) } else { game.fall_behind() }
}

fn agrees_to_give_up(accept: Str) -> Bool {
  circuit = game.tour else return false
  await dialog.confirm(
    "Give up tour {circuit.number}?",
    detail: "It will count as neither finished nor won. Your bests stay.",
    accept: accept,
    decline: "Keep my tour",
    is_destructive: true,
  )
}
