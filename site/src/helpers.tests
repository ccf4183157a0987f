// Steps that the page tests share. The window is small and the frames are few, to keep them quick.
import test_tabs { BrowserTab, becomes_true, css, open_blank_tab, wait }

pub fn open_game(address: Str = "/") -> BrowserTab {
  tab = open_blank_tab()
  tab.resize(800, 600)
  tab.set_frame_rate(5)
  tab.visit(address)
  tab
}

pub fn text_of(tab: BrowserTab, selector: Str) -> Text { tab.texts(css(selector)).join(" | ") }

// Moves the mouse to shares of the window's width and height.
pub fn point(tab: BrowserTab, x: F64, y: F64) { tab.point_at(css(".stage"), x * 800.0, y * 600.0) }

pub fn wait_for_lip(tab: BrowserTab) {
  expect becomes_true(10s, () => tab.count(css(".gauge")) == 2)
}

pub fn wait_for_marks(tab: BrowserTab) {
  expect becomes_true(40s, () => tab.count(css(".marks")) == 1)
}

// Jumps without touching the controls, and goes on to the standings.
pub fn play_round(tab: BrowserTab) {
  tab.click("Jump")
  wait_for_marks(tab)
  tab.click("See the standings")
}

// Flies a decent jump on hill 1, by sliding the mouse down and to the right as the path steepens.
pub fn fly_well(tab: BrowserTab) {
  point(tab, 0.52, 0.35)
  wait_for_lip(tab)
  tab.press("space")
  for (x, y) in [
    (0.62, 0.47), (0.74, 0.61), (0.76, 0.63), (0.78, 0.66), (0.84, 0.73), (0.88, 0.77),
  ] {
    point(tab, x, y)
    wait(2s)
  }

  expect becomes_true(20s, () => text_of(tab, ".cue") == "← Stand up to land")
  wait(400ms)
  point(tab, 0.3, 0.77)
  wait_for_marks(tab)
}
