import ./page_helpers { progress_after }
import ./rules/flight_helpers { moves_of }
import ./rules/jury { trial_pilot }

fn read_back(kept: Progress) -> Progress? { Progress.read(kept.tour_text(), kept.jump_text("a")) }

test "a tour reads back the same from each briefing, flight, result and table" {
  set_time_limit(2m)
  var kept = Progress("first", each(1, 9998))
  for index in 0..12 {
    expect read_back(kept) == kept and kept.jump() is none
    given = kept.tour.current_round().conditions
    whole = moves_of(trial_pilot, given)
    for made in [Moves(), Moves { all: whole.all[..whole.all.size - 50], points: none }, whole] {
      flown = made.replay(given) else panic("the moves are sound")
      attempt = Attempt {
        moves: made,
        pointer: Aim { x: 0.3, y: 0.7 },
        wants_spring: true,
        owed: 0.004,
      }

      expect kept.note(attempt, flown)
      expect read_back(kept) == kept and kept.jump() == flown
    }

    kept.move_on()
    expect kept.is_at_table == (index % 3 == 2) and read_back(kept) == kept
    if kept.is_at_table { kept.move_on() }
  }

  expect kept.tour.is_over() and kept.is_at_table and read_back(kept) == kept
}

test "a landed jump can't be started again, and moving on can't drop one in the air" {
  var kept = progress_after(1, 1)
  given = kept.tour.current_round().conditions
  at_gate = Attempt { moves: Moves(), pointer: aim.takeoff, wants_spring: false, owed: 0.0 }
  expect not kept.note(at_gate, Jump(given)) and kept == progress_after(1, 1)
  kept.move_on()
  expect kept.note(at_gate, Jump(kept.tour.current_round().conditions))
  kept.move_on()
  expect kept.latest == at_gate and kept.tour.current_contest().rounds.size == 2
}

test "either text is damaged if it's cut short anywhere" {
  kept = progress_after(1, 2)
  (whole, last) = (kept.tour_text(), kept.jump_text("a") else "")
  expect Progress.read(whole, last) == kept
  for size in 0..whole.size { expect Progress.read(whole[..size], last) is none }
  for size in 0..last.size { expect Progress.read(whole, last[..size]) is none }
}

test "a text that's whole, but that no tour could have written, is damaged" {
  kept = progress_after(1, 2)
  (sound, damaged) = each(
    (`"number":1`, `"number":2`),
    (`"number":1`, `"number":0`),
    (`"is_at_table":false`, `"is_at_table":true`),
    (`"points":1302`, `"points":1902`),
    (`"points":1290`, `"points":1890`),
    (`"index":1`, `"index":2`),
    (`"owed":0`, `"owed":9`),
  )
  last = kept.jump_text("a") else ""
  expect Progress.read(kept.tour_text().replace(sound, damaged), last.replace(sound, damaged))
    is none
}

test "a jump's text that's left over from an earlier round or tour counts for nothing" {
  var kept = progress_after(1, 1)
  left_over = kept.jump_text("a")
  kept.move_on()
  expect Progress.read(kept.tour_text(), left_over) == kept
  expect Progress.read(Progress("other", 1).tour_text(), left_over) == Progress("other", 1)
}
