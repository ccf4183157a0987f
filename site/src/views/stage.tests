import test_tabs { BrowserTab, TestColor, css, wait }
import ../page_helpers {
  colors_glided_over, fly_well, open_game, point, text_of, wait_for_lip, wait_for_meters,
}

with test_tabs

// In the tests' window, `jump_framing` puts the jumper's boots at (264, 264). These are the colors
// up or down a column of pixels a little ahead of them.
fn column(tab: BrowserTab, from: F64, step: F64) -> List<TestColor> {
  List.filled_by(45, i => tab.color_at(css(".stage"), 320.0, from + step * F64(i)))
}

fn is_red(color: TestColor) -> Bool { color.r > 220 and color.g < 100 }
fn is_green(color: TestColor) -> Bool { color.r < 60 and color.g > 180 }

// How far along its gauge a needle is, from 0 to 1. The limit is at 0.8.
fn needle(tab: BrowserTab, index: Int) -> F64 {
  track = tab.bounding_boxes(css(".track"))[index]
  box = tab.bounding_boxes(css(".needle"))[index]
  (box.x + box.width / 2.0 - track.x) / track.width
}

test "the ribbons turn red, and the needle passes the limit, only for the wing that's too steep" {
  set_time_limit(2m)
  (x, y, is_body) = each((0.4, 0.7, true), (0.9, 0.2, false))
  tab = open_game()
  tab.click("Jump")
  point(tab, x, y)
  wait_for_lip(tab)
  wait(2s)
  expect column(tab, 228.0, -2.0).any(is_red) == is_body
  expect column(tab, 236.0, 2.0).any(is_red) == not is_body
  expect (needle(tab, 0) > 0.8, needle(tab, 1) > 0.8) == (is_body, not is_body)
}

// The green in the sky straight above the jumper, once they've flown so far.
fn green_overhead(tab: BrowserTab, meters: F64) -> Int {
  wait_for_meters(tab, meters)
  tab.color_at(css(".stage"), 264.0, 4.0).g
}

test "a pocket is drawn where the air rises, which on hill 1 is from about 27 to 43 meters" {
  set_time_limit(2m)
  tab = open_game()
  tab.click("Jump")
  (before, inside, after) =
    (green_overhead(tab, 22.0), green_overhead(tab, 34.0), green_overhead(tab, 46.0))
  expect inside > max(before, after) + 20
}

test "the line to lead, at 129 meters, is drawn a meter short of the K point" {
  set_time_limit(2m)
  tab = open_game()
  tab.click("Jump")
  fly_well(tab)

  // The jumper has just glided past both lines, and this row crosses them below the rivals' names.
  // The lines slant, so a meter between them is 26 pixels along the row.
  behind = List.filled_by(70, i => tab.color_at(css(".stage"), 170.0 - F64(i), 222.0))
  red = behind.find_where(is_red) else panic("there's no K line")
  green = behind.find_where(is_green) else panic("there's no lead line")
  expect 23 <= green - red <= 29
}

test "the hill has no line to lead once the lead is out of reach" {
  set_time_limit(5m)
  tab = open_game()
  expect colors_glided_over(tab).any(is_green)
  tab.click("See the standings")
  tab.click("Next round")
  expect text_of(tab, ".facts div:last-child") == "To lead, if clean Out of reach"
  expect not colors_glided_over(tab).any(is_green)
}

// How many pixels of a column, level with the jumper, have the dark color behind a name.
fn name_pixels(tab: BrowserTab, x: F64) -> Int {
  colors = List.filled_by(200, i => tab.color_at(css(".stage"), x, 170.0 + F64(i)))
  colors.count(color => (color.r, color.g, color.b) == (11, 16, 48))
}

test "the names of rivals who are close by are drawn ahead of the ribbons" {
  set_time_limit(2m)
  tab = open_game()
  tab.click("Jump")
  wait_for_lip(tab)
  wait(8s)
  expect name_pixels(tab, 280.0) == 0
  expect name_pixels(tab, 462.0) >= 30
}

test "the words over a ring stay inside the window when the ring is at its side" {
  tab = open_game()
  tab.click("Jump")
  (x, side) = each((0.0, 0.0), (0.999, 799.0))
  point(tab, x, 0.2)
  wait_for_lip(tab)
  wait(1600ms)
  tab.press("escape")
  tab.press("enter")
  wait(400ms)

  // "You were here" is 40 pixels above the ring, and about 100 wide.
  whites = List.filled_by(100, i => tab.color_at(css(".stage"), (side - F64(i)).abs(), 81.0))
  expect whites[70..].any(color => min(color.r, color.g) > 200)
}
