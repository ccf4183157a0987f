import test_tabs { css }
import ../page_helpers { expect_to_fit, open_game, text_of, wait_for_marks }

with test_tabs

test "a practice's marks fit 320 pixels" {
  set_time_limit(2m)
  tab = open_game(address: each("/?hill=1", "/?tour=1"))
  tab.resize(320, 640)
  tab.click("Practice with a coach")
  wait_for_marks(tab)
  expect text_of(tab, ".marks dl > div") == "Distance 82.0 | Style 48.2 | Points 130.2"
  expect tab.texts(css(".marks button")) == ["Back to the contest", "Practice again"]
  expect_to_fit(tab, ".marks")

  // The buttons are on two lines, so in a short window the card has to scroll.
  tab.resize(320, 320)
  card = tab.bounding_box(css(".marks"))
  expect card.y >= 0.0 and card.y + card.height <= 320.0
}
