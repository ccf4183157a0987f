import test_tabs { wait }
import ../helpers { open_game, text_of, wait_for_lip, wait_for_marks }

with test_tabs

test "a pause holds the flight still, lets go of the keys, and leaves the jump as it would have been" {
  set_time_limit(2m)
  tab = open_game()
  tab.click("Jump")
  wait_for_lip(tab)
  tab.key_down("right")
  tab.press("escape")
  held_at = text_of(tab, ".odometer")
  wait(2s)
  tab.press("space")
  wait(600ms)
  expect text_of(tab, ".odometer") == held_at and text_of(tab, ".cue") == "Get ready…"
  wait_for_marks(tab)
  expect text_of(tab, ".marks h2") == "82.0 m · Two-footed"
}

test "leaving the tab pauses a jump, and a jump that counts can't be abandoned" {
  tab = open_game()
  tab.click("Jump")
  tab.hide()
  tab.show()
  expect tab.is_visible("Fly on") and not tab.is_visible("End practice")
  tab.press("escape")
  expect not tab.is_visible("Fly on")
}

test "a practice can be ended from the pause, and the next jump isn't paused" {
  tab = open_game()
  tab.click("Practice with a coach")
  tab.click("Pause")
  tab.click("End practice")
  tab.click("Jump")
  wait_for_lip(tab)
}
