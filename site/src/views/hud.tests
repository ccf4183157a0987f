import test_tabs { css, open_blank_tab, wait }
import ../helpers { text_of }

with test_tabs

// A touch screen has larger buttons.
test "no cue touches a button or leaves the window, from the gate to the snow" {
  set_time_limit(3m)
  (width, has_touch) = each((320, true), (390, false), (420, true))
  tab = open_blank_tab()
  if has_touch { tab.add_touch_screen() }
  tab.resize(width, 500)
  tab.set_frame_rate(5)
  tab.visit("/")
  tab.press("enter")
  var seen = Set<Text>()
  while tab.count(css(".cue")) == 1 {
    seen.add(text_of(tab, ".cue"))
    box = tab.bounding_box(css(".cue"))
    expect box.x >= 0.0 and not tab.overflows_horizontally(css(".cue"))
    for button in tab.bounding_boxes(css("button")) { expect box.x + box.width + 4.0 <= button.x }
    wait(600ms)
  }

  // These are the longest, and the one in large type.
  expect seen.has("Click, tap or press Space at the lip")
  expect seen.has("↘ Lean forward and lower the tips") and seen.has("← Stand up to land")
}
