import test_tabs { BrowserTab, css, wait }
import ../page_helpers {
  briefing_after, expect_to_fit, hill_1_table, marks_on_landing, open_game, open_saved, play_round,
  point, progress_after, store_bests, text_of, wait_for_marks, wait_for_meters,
}

with test_tabs

const first_facts = "1 of 3 | 13 | 0.1 m/s ahead | 129.0 m"

fn agree(tab: BrowserTab) {
  expect tab.is_focused("Keep going")
  tab.press("tab")
  tab.press("enter")
}

fn expect_first_briefing(tab: BrowserTab, facts: Str) {
  expect text_of(tab, ".facts dd").starts_with(facts) and tab.is_focused("Jump")
  expect tab.count(css("dialog")) == 0 and not tab.is_visible("Start over")
}

test "before any jump has landed it asks nothing, and the flight sets no best" {
  set_time_limit(2m)
  tab = open_game(address: "/?hill=1")
  expect_first_briefing(tab, first_facts)
  tab.click("Jump")
  wait_for_meters(tab, 40.0)
  tab.press("escape")
  expect tab.is_visible("Silver Leap, round 1 of 3") and tab.is_focused("Fly on")
  tab.click("Start over")
  expect_first_briefing(tab, first_facts)
  expect text_of(tab, "hgroup p") == "K 130 m" and tab.stored(:local, "records") is none
  tab.press("enter")
  expect text_of(tab, ".odometer") == "0 km/h"
  expect marks_on_landing(tab) == "82.0 m · Two-footed | 130.2"
}

test "declining leaves a paused jump at its spot, and it flies on as an unbroken one" {
  set_time_limit(2m)
  tab = open_game(address: "/?hill=1")
  play_round(tab)
  tab.click("Next round")
  tab.click("Jump")
  wait_for_meters(tab, 40.0)
  tab.press("escape")
  spot = text_of(tab, ".odometer, .gauge strong")

  // A key that's held long enough to repeat mustn't go on to close the pause.
  for (key, repeats) in [("escape", 0), ("escape", 3), ("enter", 0), ("escape", 0)] {
    tab.click("Start over")
    expect tab.is_focused("Keep going")
    tab.key_down(key)
    for _ in 0..repeats { tab.key_repeat(key) }
    tab.key_up(key)
    wait(2s)
    expect tab.is_visible("Silver Leap, round 2 of 3") and not tab.is_visible("Keep going")
    expect text_of(tab, ".odometer, .gauge strong") == spot
  }

  tab.click("Fly on")
  expect marks_on_landing(tab) == "80.5 m · Two-footed | 129.0"
}

test "starting over from a practice keeps the best, and the next jump counts" {
  set_time_limit(2m)
  tab = open_game(address: "/?hill=2")
  play_round(tab)
  expect text_of(tab, "tbody tr:last-child") == "6 You 62.5 m 111.9 111.9"
  tab.click("Next round")
  tab.click("Practice with a coach")
  tab.click("Pause")
  expect tab.is_visible("Lynx Hollow, practice for round 2")
  tab.click("End practice")
  expect text_of(tab, ".facts dd").starts_with("2 of 3 | ")
  tab.click("Practice with a coach")
  tab.click("Pause")
  tab.click("Start over")
  agree(tab)
  expect_first_briefing(tab, "1 of 3 | 12 | ")
  expect text_of(tab, "hgroup p") == "K 100 m · your best 62.5 m"
  tab.click("Jump")
  tab.click("Pause")
  expect tab.is_visible("Lynx Hollow, round 1 of 3") and not tab.is_visible("End practice")
  tab.click("Fly on")
  wait_for_marks(tab)
  tab.click("See the standings")
  expect text_of(tab, "tbody tr:last-child") == "6 You 62.5 m 111.9 111.9"
}

test "a practice that has landed isn't asked about" {
  set_time_limit(2m)
  tab = open_game()
  tab.click("Practice with a coach")
  wait_for_marks(tab)
  tab.click("Practice again")
  tab.click("Pause")
  tab.resize(320, 640)
  expect_to_fit(tab, "dialog")
  tab.click("Start over")
  expect_first_briefing(tab, first_facts)
}

test "the pose and the spring of a dropped jump aren't carried into the next" {
  set_time_limit(2m)
  tab = open_game()
  tab.click("Jump")
  point(tab, 0.7, 0.55)
  wait_for_meters(tab, 0.0)
  tab.key_down("right")
  tab.press("space")
  tab.press("escape")
  tab.press("tab")
  tab.press("enter")
  expect_first_briefing(tab, first_facts)
  tab.press("enter")
  expect marks_on_landing(tab) == "82.0 m · Two-footed | 130.2"
}

test "a tour's pause has no Start over" {
  set_time_limit(2m)
  tab = open_saved(briefing_after(each(0, 1)))
  tab.click(each("Jump", "Practice with a coach"))
  tab.click("Pause")
  expect tab.is_visible("Fly on") and not tab.is_visible("Start over")
}

test "a round's results ask first, and the same jump again is no new best" {
  set_time_limit(2m)
  tab = open_game(address: "/?hill=1")
  play_round(tab)
  bests = tab.stored(:local, "records")
  expect tab.is_focused("Next round")
  for key in ["enter", "escape"] {
    tab.click("Start over")
    expect tab.is_focused("Keep going")
    tab.press(key)
    expect tab.count(css("dialog")) == 0
    expect text_of(tab, "tbody tr:last-child") == "6 You 82.0 m 130.2 130.2"
  }

  tab.click("Start over")
  agree(tab)
  expect_first_briefing(tab, first_facts)
  expect text_of(tab, "hgroup p") == "K 130 m · your best 82.0 m"
  expect tab.stored(:local, "records") == bests

  // The jump that was thrown away isn't asked about again.
  tab.click("Jump")
  tab.click("Pause")
  tab.click("Start over")
  expect_first_briefing(tab, first_facts)
  tab.click("Jump")
  expect marks_on_landing(tab) == "82.0 m · Two-footed | 130.2"
  expect not tab.is_visible("Your best on this hill")
  tab.click("See the standings")
  expect text_of(tab, "tbody tr:last-child") == "6 You 82.0 m 130.2 130.2"
}

test "from the third briefing, the whole contest is again the one that the link opens" {
  set_time_limit(3m)
  tab = open_game(address: "/?hill=1")
  ruling = text_of(tab, ".ruling")
  for _ in 0..2 {
    play_round(tab)
    expect tab.is_visible("Start over") and tab.is_focused("Next round")
    tab.press("enter")
    expect tab.is_visible("Start over") and tab.is_focused("Jump")
  }

  expect text_of(tab, ".facts dd").starts_with("3 of 3 | 11 | ")
  tab.click("Start over")
  agree(tab)
  expect_first_briefing(tab, first_facts)
  expect text_of(tab, ".ruling") == ruling
  for _ in 0..2 {
    play_round(tab)
    tab.click("Next round")
  }

  play_round(tab)
  expect tab.texts(css("tbody tr")) == hill_1_table
  expect text_of(tab, "[role=tab]") == "Round 1 | Round 2 | Round 3"
  expect text_of(tab, ".actions button") == "Play again | Another hill"
}

test "it works by keyboard at 320 pixels, and keeps the address and the sound" {
  set_time_limit(2m)
  tab = open_game(address: "/?hill=9998")
  tab.resize(320, 640)
  tab.click("Sound")
  play_round(tab)
  expect_to_fit(tab, ".results")
  tab.press("tab")
  expect tab.is_focused("Start over")
  tab.press("shift+tab")
  tab.press("enter")
  expect_to_fit(tab, ".briefing")
  for _ in 0..2 { tab.press("tab") }
  tab.press("enter")
  expect tab.is_visible("Start Juniper Brow over?")
  expect_to_fit(tab, "dialog")
  tab.press("escape")
  expect text_of(tab, ".facts dd").starts_with("2 of 3 | ") and tab.is_focused("Start over")
  tab.press("space")
  agree(tab)
  expect_first_briefing(tab, "1 of 3 | ")
  expect_to_fit(tab, ".briefing")
  expect text_of(tab, "h2") == "Juniper Brow" and tab.address() == "/?hill=9998"
  expect tab.attribute("Sound", "aria-pressed") == "true"
}

test "a fall is a landed jump, and is asked about" {
  set_time_limit(2m)
  tab = open_game()
  tab.click("Jump")
  point(tab, 0.99, 0.99)
  expect marks_on_landing(tab).contains("Fall")
  tab.click("See the standings")
  tab.click("Start over")
  expect tab.is_focused("Keep going")
}

test "a tour's results and briefings have no Start over" {
  set_time_limit(2m)
  tab = open_saved(progress_after(1, 1))
  expect tab.is_visible("Next round") and not tab.is_visible("Start over")
  tab.click("Next round")
  expect tab.is_visible("Jump") and not tab.is_visible("Start over")
}

test "starting over leaves a saved tour alone, and a best that another tab sets meanwhile" {
  set_time_limit(2m)
  mine = briefing_after(4)
  tab = open_saved(mine, address: "/?hill=1")
  play_round(tab)
  tab.click("Start over")
  store_bests(tab, [(1, 248)])
  agree(tab)
  expect_first_briefing(tab, first_facts)
  expect text_of(tab, "hgroup p") == "K 130 m · your best 124.0 m"
  expect tab.stored(:local, "tour") == mine.tour_text()
  tab.click("Continue the tour")
  expect text_of(tab, "h2") == "Lynx Hollow" and text_of(tab, ".facts dd").starts_with("2 of 3 | ")
}
