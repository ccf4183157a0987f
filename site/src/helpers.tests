// Steps that the page tests share. The window is small and the frames are few, to keep them quick.
import test_tabs { BrowserTab, becomes_true, css, open_blank_tab, wait }

pub fn open_game(address: Str = "/") -> BrowserTab {
  tab = open_blank_tab()
  tab.resize(800, 600)
  tab.set_frame_rate(5)
  tab.visit(address)
  tab
}

pub fn text_of(tab: BrowserTab, selector: Str) -> Text { tab.texts(css(selector)).join(" | ") }

// Moves the mouse to shares of the window's width and height.
pub fn point(tab: BrowserTab, x: F64, y: F64) { tab.point_at(css(".stage"), x * 800.0, y * 600.0) }

pub fn wait_for_lip(tab: BrowserTab) {
  expect becomes_true(10s, () => tab.count(css(".gauge")) == 2)
}

pub fn wait_for_marks(tab: BrowserTab) {
  expect becomes_true(40s, () => tab.count(css(".marks")) == 1)
}

// Jumps without touching the controls, and goes on to the standings.
pub fn play_round(tab: BrowserTab) {
  tab.click("Jump")
  wait_for_marks(tab)
  tab.click("See the standings")
}
