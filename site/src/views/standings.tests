// A tie takes a jump that's right to a tenth of a point. So this rehearses jumps off the page until
// one earns just that, and then repeats its moves on the page.
import test_tabs { BrowserTab, css, wait }
import ../aim { Aim }
import ../page_helpers { open_game, point, text_of, wait_for_marks }
import ../playback { Playback }
import ../rules/flight { Conditions, Control }
import ../rules/flight_helpers { Venue }
import ../rules/pilot { Pilot }
import ../rules/scoring { Tenths }

with test_tabs

// The player points somewhere, perhaps springs, and then holds still for so many frames.
data Move { pointer: Aim, springs: Bool = false, frames: Int = 0 }

// Follows a pilot as a mouse can in the tests' window: by whole pixels, five times a second. A move
// is slow to make in a browser, so this lets the pilot get 10 pixels away first.
fn rehearse(pilot: Pilot, conditions: Conditions) -> (List<Move>, Tenths?) {
  var shown = Playback(conditions)
  var moves = List<Move>()
  var move = Move { pointer: on_pixel(aim.takeoff) }
  while not shown.has_landed() {
    now = shown.jump.now
    wanted = pilot.control(now, conditions)
    pointer = if now.is_on_inrun() { move.pointer } else { on_pixel(Aim.of_pose(wanted)) }
    springs = wanted.springs and now.can_spring()
    if springs or (pointer.x - move.pointer.x).abs() * 800.0 > 10.0 {
      moves.push(move)
      move = Move { pointer, springs }
    }

    move.frames += 1
    shown.play(0.2, _ => Control { ..move.pointer.pose(), springs })
  }

  (moves + [move], shown.jump.outcome?.points())
}

fn on_pixel(exact: Aim) -> Aim {
  Aim { x: (exact.x * 800.0).round() / 800.0, y: (exact.y * 600.0).round() / 600.0 }
}

fn moves_that_earn(points: Tenths, conditions: Conditions) -> List<Move> {
  for hundredths in 0..1000 by 5 {
    (moves, earned) =
      rehearse(Pilot { margin: F64(hundredths) / 100.0, stands_at: 0.3 }, conditions)
    if earned == points { return moves }
  }

  panic("no rehearsal earned those points")
}

fn jump_for(tab: BrowserTab, points: Tenths, venue: Venue) {
  tab.click("Jump")
  for move in moves_that_earn(points, venue.conditions()) {
    point(tab, move.pointer.x, move.pointer.y)
    if move.springs { tab.press("space") }
    wait(200ms * move.frames)
  }

  wait_for_marks(tab)
  tab.click("See the standings")
}

// Each row's place, name and total.
fn standings(tab: BrowserTab) -> List<Text> {
  tab.texts(css("tbody tr")).map(row => {
    words = row.words().list()
    "{words[0]} {words[1]} {words[words.size - 1]}"
  })
}

test "matching Ingrid's points shares her place, skips the next, and in the end shares the win" {
  set_time_limit(4m)
  tab = open_game()

  // Ingrid's points in each round are in page_helpers.tests' `hill_1_table`.
  jump_for(tab, 1880, Venue { number: 1, round_index: 0, gate: 13 })
  expect text_of(tab, "h1") == "You're joint 2nd after round 1"
  expect standings(tab) == [
    "1 Oskar 188.5", "2 Ingrid 188.0", "2 You 188.0", "4 Kenji 186.8", "5 Mateja 176.5",
    "6 Tuuli 166.5",
  ]

  tab.click("Next round")
  jump_for(tab, 1910, Venue { number: 1, round_index: 1, gate: 12 })
  expect text_of(tab, "h1") == "You're joint 1st after round 2"

  tab.click("Next round")
  jump_for(tab, 1935, Venue { number: 1, round_index: 2, gate: 11 })
  expect text_of(tab, "h1") == "You share the win!"
  expect standings(tab) == [
    "1 Ingrid 572.5", "1 You 572.5", "3 Oskar 561.4", "4 Kenji 553.0", "5 Mateja 526.0",
    "6 Tuuli 491.0",
  ]
}
