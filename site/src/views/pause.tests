import test_tabs { BrowserTab, becomes_true, css, role, wait }
import ../page_helpers {
  briefing_after, open_game, open_saved, open_with_notices, text_of, wait_for_lip, wait_for_marks,
}

with test_tabs

test "a pause holds the flight still, lets go of the keys, and leaves the jump as it would have been" {
  set_time_limit(2m)
  tab = open_game()
  tab.click("Jump")
  wait_for_lip(tab)
  tab.key_down("right")
  tab.press("escape")
  held_at = text_of(tab, ".odometer")
  wait(2s)
  tab.press("space")
  wait(600ms)
  expect text_of(tab, ".odometer") == held_at and text_of(tab, ".cue") == "Get ready…"
  wait_for_marks(tab)
  expect text_of(tab, ".marks h2") == "82.0 m · Two-footed"
}

test "leaving the tab pauses a jump, and a jump that counts can't be ended as a practice can" {
  tab = open_game()
  tab.click("Jump")
  tab.hide()
  tab.show()
  expect tab.is_visible("Fly on") and not tab.is_visible("End practice")
  tab.press("escape")
  expect not tab.is_visible("Fly on")
}

test "a practice can be ended from the pause, and the next jump isn't paused" {
  tab = open_game()
  tab.click("Practice with a coach")
  tab.click("Pause")
  tab.click("End practice")
  tab.click("Jump")
  wait_for_lip(tab)
}

test "the pause names the hill and the round, and says if it's a practice" {
  (button, place) = each(
    ("Jump", "Silver Leap, round 1 of 3"),
    ("Practice with a coach", "Silver Leap, practice for round 1"),
  )

  tab = open_game()
  tab.click(button)
  tab.click("Pause")
  expect text_of(tab, "dialog hgroup > *") == "Paused | {place}"
}

test "a tour's pause names the hill that it has reached, after a reload too" {
  set_time_limit(2m)
  tab = open_saved(briefing_after(5))
  tab.click("Jump")
  tab.click("Pause")
  expect text_of(tab, "dialog hgroup p") == "Lynx Hollow, round 3 of 3"
  tab.reload()
  expect text_of(tab, "dialog hgroup p") == "Lynx Hollow, round 3 of 3"
}

test "a jump stays paused when Escape is held long enough to repeat" {
  tab = open_game()
  tab.click("Jump")
  tab.key_down("escape")
  tab.key_repeat("escape")
  tab.key_up("escape")
  wait(3s)
  expect tab.is_visible("Fly on") and text_of(tab, ".odometer") == "0 km/h"
}

test "each press of Escape pauses or resumes once, however long it's held" {
  set_time_limit(2m)
  repeats = each(0..=3)
  tab = open_game()
  tab.click("Jump")
  for is_paused in [true, false, true, false] {
    tab.key_down("escape")
    for _ in 0..repeats {
      tab.key_repeat("escape")
      expect tab.is_visible("Fly on") == is_paused
    }

    tab.key_up("escape")
    wait(200ms)
    expect tab.is_visible("Fly on") == is_paused
  }
}

test "one Escape pauses a tour's jump while the Sound button has the focus and its tooltip" {
  set_time_limit(2m)
  tab = open_game(address: "/?tour=1")
  tab.press("enter")
  wait_for_lip(tab)
  tab.press("tab")
  wait(600ms)
  expect tab.is_focused(role(:button, "Sound")) and tab.texts(role(:tooltip)) == ["Sound"]
  tab.press("escape")
  expect tab.is_visible("Silver Leap, round 1 of 3")
  held_at = text_of(tab, ".odometer")
  wait(2s)
  expect text_of(tab, ".odometer") == held_at
  tab.click("Fly on")
  wait_for_marks(tab)
  expect text_of(tab, ".marks dd") == "82.0 | 48.2 | 130.2"
}

test "one Escape pauses, and the next resumes, whichever button has the mouse or the focus" {
  set_time_limit(3m)
  tab = open_with_notices()
  tab.click("Jump")
  buttons = [css(".toast button"), css("#notices button"), role(:button, "Sound"), "Pause"]
  expect tab.count(css("button")) == buttons.size
  uses_mouse = each(false, true)
  for button in buttons {
    if uses_mouse { tab.hover(button) } else { tab.focus(button) }

    // This is long enough for a tooltip to show.
    wait(600ms)
    for is_paused in [true, false] {
      tab.press("escape")
      expect tab.is_visible("Fly on") == is_paused
    }
  }
}

fn expect_escape_to_open_nothing(tab: BrowserTab) {
  tab.press("escape")
  expect tab.count(css("dialog")) == 0
}

test "Escape opens nothing before a jump, or once it has landed" {
  set_time_limit(2m)
  tab = open_game(address: "/?hill=1")
  expect_escape_to_open_nothing(tab)
  expect tab.is_focused("Jump")
  tab.click("Jump")
  expect becomes_true(40s, () => tab.count(css(".cue")) == 0)
  expect_escape_to_open_nothing(tab)
  expect tab.count(css(".marks")) == 0
  wait_for_marks(tab)
  expect_escape_to_open_nothing(tab)
  tab.click("See the standings")
  expect_escape_to_open_nothing(tab)
  expect text_of(tab, "h1") == "You're 6th after round 1"
}
