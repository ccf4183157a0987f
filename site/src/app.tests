import test_tabs { css, wait }
import ./page_helpers { open_game, point, text_of, wait_for_lip }

with test_tabs

test "the hill is drawn under a dark sky" {
  tab = open_game()
  wait(600ms)
  sky = tab.color_at(css(".stage"), 450.0, 2.0)
  expect sky.a == 255 and sky.r < sky.b < 100
}

test "a press far up the inrun is ignored, and only the first one near the lip counts" {
  tab = open_game()
  tab.click("Jump")
  tab.click(css(".stage"))
  wait(1s)
  expect text_of(tab, ".cue") == "Click, tap or press Space at the lip"
  tab.set_frame_rate(20)
  wait_for_lip(tab)
  tab.click(css(".stage"))
  wait(400ms)
  tab.press("space")
  wait(200ms)
  expect text_of(tab, ".cue") == "A perfect spring!"
}

test "Space springs too, and a spring past the lip is late" {
  tab = open_game()
  tab.click("Jump")
  wait_for_lip(tab)
  wait(400ms)
  tab.press("space")
  wait(200ms)
  expect text_of(tab, ".cue") == "You sprang late"
}

test "a dot shows where the player is aiming" {
  tab = open_game()
  tab.click("Jump")
  point(tab, 0.75, 0.5)
  wait(400ms)
  dot = tab.color_at(css(".stage"), 600.0, 300.0)
  expect (dot.r, dot.g, dot.b) == (255, 255, 255)
}

test "the trial jump is replayed behind the briefing, unless less motion is asked for" {
  is_reduced = each(false, true)
  tab = open_game()
  tab.set_reduced_motion(is_reduced)
  wait(600ms)
  before = List.filled_by(10, i => tab.color_at(css(".stage"), 700.0, 60.0 * F64(i)))
  wait(3s)
  after = List.filled_by(10, i => tab.color_at(css(".stage"), 700.0, 60.0 * F64(i)))
  expect (before == after) == is_reduced
}

test "random clicks and keys never break the page" {
  set_time_limit(2m)
  open_game().run_random_steps(40)
}
