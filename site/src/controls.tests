import test_tabs { BrowserTab, becomes_true, css, wait }
import ./page_helpers { open_game, point, text_of, wait_for_lip, wait_for_marks }

with test_tabs

fn airflows(tab: BrowserTab) -> Text { text_of(tab, ".gauge strong") }

test "the pointer sets the body across the screen, and the skis up and down" {
  tab = open_game()
  tab.click("Jump")
  wait_for_lip(tab)
  point(tab, 0.1, 0.8)
  wait(1600ms)
  expect airflows(tab) == "Torn away | Too flat" and text_of(tab, ".cue") == "→ Lean forward"
  point(tab, 0.99, 0.1)
  wait(2s)
  expect airflows(tab) == "Too flat | Torn away" and text_of(tab, ".cue") == "↓ Lower the tips"
}

test "a finger nudges the pose from wherever it lands" {
  tab = open_game(width: 390, height: 800, has_touch: true)
  tab.tap("Jump")
  tab.finger_down(css(".stage"), 20.0, 200.0)
  tab.finger_move(css(".stage"), 60.0, 450.0)
  tab.cancel_touch()
  wait_for_lip(tab)
  wait(1s)
  expect airflows(tab) == "Clinging | Too flat"
}

test "the arrow keys move the pose for as long as they're held" {
  tab = open_game()
  tab.press("enter")
  tab.key_down("right")
  tab.key_down("down")
  wait(600ms)
  tab.key_up("down")
  wait_for_lip(tab)
  wait(1s)
  expect airflows(tab) == "Too flat | Clinging"
}

test "the left arrow is quick enough to stand up from lying flat" {
  set_time_limit(2m)
  tab = open_game()
  tab.click("Jump")
  point(tab, 0.9, 0.7)
  expect becomes_true(40s, () => text_of(tab, ".cue") == "← Stand up to land")
  wait(400ms)
  tab.key_down("left")
  wait_for_marks(tab)
  expect text_of(tab, ".marks h2").ends_with("Telemark")
}

// Whether the dot that shows the player's aim is at these shares of the window.
fn aims_at(tab: BrowserTab, x: F64, y: F64) -> Bool {
  dot = tab.color_at(css(".stage"), x * 800.0, y * 600.0)
  (dot.r, dot.g, dot.b) == (255, 255, 255)
}

test "an arrow key moves the aim while the player gets ready, as a mouse does" {
  tab = open_game()
  tab.click("Jump")
  wait_for_lip(tab)
  tab.press("escape")
  tab.press("enter")
  point(tab, 0.7, 0.2)
  wait(200ms)
  expect aims_at(tab, 0.7, 0.2)
  tab.key_down("right")
  wait(1s)
  expect text_of(tab, ".cue") == "Get ready…"
  expect aims_at(tab, 0.86, 0.2) and not aims_at(tab, 0.7, 0.2)
}

type Occasion = on_inrun | in_air | getting_ready

test "whenever the mouse can move the aim, each arrow key can too" {
  set_time_limit(2m)
  occasion = each(Occasion.all)
  tab = open_game()
  tab.click("Jump")
  if occasion != :on_inrun { wait_for_lip(tab) }
  for (key, x, y) in [
    ("left", 0.636, 0.2), ("right", 0.764, 0.2), ("up", 0.7, 0.136), ("down", 0.7, 0.264),
  ] {
    if occasion == :getting_ready {
      tab.press("escape")
      tab.press("enter")
    }

    point(tab, 0.7, 0.2)
    wait(200ms)
    expect aims_at(tab, 0.7, 0.2) and not aims_at(tab, x, y)
    tab.key_down(key)
    wait(400ms)
    tab.key_up(key)
    expect aims_at(tab, x, y)
  }
}
