import test_tabs { becomes_true, css, wait }
import ./page_helpers {
  fly_well, hill_1_table, marks_on_landing, open_game, play_round, point, text_of, wait_for_marks,
}

with test_tabs

test "a contest runs for three rounds, and its totals add up" {
  set_time_limit(3m)
  tab = open_game()
  expect text_of(tab, ".facts dd") == "1 of 3 | 13 | 0.1 m/s ahead | 129.0 m"
  expect text_of(tab, ".ruling")
    == "The jury's trial jump from gate 14 went 131.5 m, past the K point, so the gate comes down to 13."
  play_round(tab)
  expect text_of(tab, "h1") == "You're 6th after round 1"
  tab.click("Next round")
  expect text_of(tab, ".facts dd") == "2 of 3 | 12 | 0.4 m/s ahead | Out of reach"
  expect text_of(tab, ".ruling")
    == "The jury's trial jump from gate 13 went 132.5 m, past the K point, so the gate comes down to 12."
  play_round(tab)
  tab.click("Next round")
  play_round(tab)
  expect text_of(tab, "h1") == "You finish 6th" and not tab.is_visible("Next round")
  expect tab.texts(css("tbody tr")) == hill_1_table
  tab.click("Play again")
  expect text_of(tab, ".facts dd") == "1 of 3 | 13 | 0.1 m/s ahead | 129.0 m"
}

test "the marks show the distance, the style and their sum" {
  set_time_limit(2m)
  tab = open_game()
  tab.click("Jump")
  wait_for_marks(tab)
  expect text_of(tab, ".marks h2") == "82.0 m · Two-footed"

  // Style is 60, less 4 for the landing and 0.3 for each of 26 wobbles.
  expect text_of(tab, ".marks dd") == "82.0 | 48.2 | 130.2"
}

test "sweeping left when the page says to stand gives a telemark, and lying flat gives a fall" {
  set_time_limit(2m)
  (x, landing) = each((0.3, "Telemark"), (0.9, "Fall"))
  tab = open_game()
  tab.click("Jump")
  point(tab, 0.9, 0.7)
  expect becomes_true(40s, () => text_of(tab, ".cue") == "← Stand up to land")
  wait(400ms)
  point(tab, x, 0.7)
  wait_for_marks(tab)
  expect text_of(tab, ".marks h2").ends_with(landing)
  tab.click("See the standings")
  expect text_of(tab, "tbody tr:last-child").contains("fall, ") == (landing == "Fall")
}

test "a practice jump doesn't count, and leaves nothing behind for the real one" {
  set_time_limit(2m)
  tab = open_game()
  tab.click("Practice with a coach")
  fly_well(tab)
  tab.click(css(".stage"))
  tab.click("Back to the contest")
  expect text_of(tab, ".facts dd") == "1 of 3 | 13 | 0.1 m/s ahead | 129.0 m"
  expect text_of(tab, "hgroup p") == "K 130 m" and tab.stored(:local, "records") is none
  play_round(tab)
  expect text_of(tab, "tbody tr:last-child") == "6 You 82.0 m 130.2 130.2"
}

test "a practice after a best isn't called one, and leads back to its own round's briefing" {
  set_time_limit(2m)
  tab = open_game(address: "/?hill=1")
  tab.click("Jump")
  wait_for_marks(tab)
  expect tab.is_visible("Your best on this hill")
  tab.click("See the standings")
  tab.click("Next round")
  tab.click("Practice with a coach")
  expect marks_on_landing(tab) == "80.5 m · Two-footed | 129.0"
  expect tab.is_visible("Sweep further left, or sooner, for a telemark.")
  expect not tab.is_visible("Your best on this hill")
  tab.click("Back to the contest")
  expect text_of(tab, ".facts dd").starts_with("2 of 3 | 12 | ")
  expect text_of(tab, "hgroup p") == "K 130 m · your best 82.0 m"
}
