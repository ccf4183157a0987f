// Steps that the page tests share. The window is small and the frames are few, to keep them quick.
import test_tabs { BrowserTab, TestColor, becomes_true, css, open_blank_tab, wait }
import ./rules/moves { Moves }
import ./aim
import ./progress { Attempt, Progress }
import ./rules/flight_helpers { moves_of }
import ./rules/hill { HillNumber }
import ./rules/pilot { Pilot }

pub fn open_game(
  address: Str = "/",
  width: Int = 800,
  height: Int = 600,
  has_touch: Bool = false,
) -> BrowserTab {
  tab = open_blank_tab()
  if has_touch { tab.add_touch_screen() }
  tab.resize(width, height)
  tab.set_frame_rate(5)
  tab.visit(address)
  tab
}

pub fn text_of(tab: BrowserTab, selector: Str) -> Text { tab.texts(css(selector)).join(" | ") }

// Moves the mouse to shares of the window's width and height.
pub fn point(tab: BrowserTab, x: F64, y: F64) { tab.point_at(css(".stage"), x * 800.0, y * 600.0) }

pub fn wait_for_lip(tab: BrowserTab) {
  expect becomes_true(10s, () => tab.count(css(".gauge")) == 2)
}

pub fn wait_for_meters(tab: BrowserTab, meters: F64) {
  wait_for_lip(tab)
  expect becomes_true(
    20s,
    () => (text_of(tab, ".odometer").cut(' ').0.to_float() else 0.0) >= meters,
  )
}

pub fn wait_for_marks(tab: BrowserTab) {
  expect becomes_true(40s, () => tab.count(css(".marks")) == 1)
}

// The distance and the landing, and then the points.
pub fn marks_on_landing(tab: BrowserTab) -> Text {
  wait_for_marks(tab)
  text_of(tab, ".marks h2, .marks dl > :last-child dd")
}

// Jumps without touching the controls, and goes on to the standings.
pub fn play_round(tab: BrowserTab) {
  tab.click("Jump")
  wait_for_marks(tab)
  tab.click("See the standings")
}

// Flies a decent jump on hill 1, by sliding the mouse down and to the right as the path steepens.
pub fn fly_well(tab: BrowserTab) {
  point(tab, 0.52, 0.35)
  wait_for_lip(tab)
  tab.press("space")
  for (x, y) in [
    (0.62, 0.47), (0.74, 0.61), (0.76, 0.63), (0.78, 0.66), (0.84, 0.73), (0.88, 0.77),
  ] {
    point(tab, x, y)
    wait(2s)
  }

  expect becomes_true(20s, () => text_of(tab, ".cue") == "← Stand up to land")
  wait(400ms)
  point(tab, 0.3, 0.77)
  wait_for_marks(tab)
}

// Jumps untouched, and gives each color that passes under the jumper as they glide out, in the
// order that they first show. `jump_framing` puts the boots at (264, 264).
pub fn colors_glided_over(tab: BrowserTab) -> List<TestColor> {
  tab.click("Jump")
  wait_for_marks(tab)
  tab.set_frame_rate(20)
  var seen = List<TestColor>()
  for _ in 0..140 {
    wait(50ms)
    for i in 0..12 {
      color = tab.color_at(css(".stage"), 264.0, 276.0 + 5.0 * F64(i))
      if not seen.has(color) { seen.push(color) }
    }
  }

  tab.set_frame_rate(5)
  seen
}

// What an untouched contest on hill 1 ends with.
pub const hill_1_table: List<Text> = [
  "1 Ingrid 132.0 m 188.0 131.0 m 191.0 133.5 m 193.5 572.5",
  "2 Oskar 128.5 m 188.5 126.5 m 185.0 128.5 m 187.9 561.4",
  "3 Kenji 128.0 m 186.8 128.5 m 182.7 126.5 m 183.5 553.0",
  "4 Mateja 120.5 m 176.5 114.0 m 170.0 119.5 m 179.5 526.0",
  "5 Tuuli 106.5 m 166.5 101.5 m 161.5 103.0 m 163.0 491.0",
  "6 You 82.0 m 130.2 80.5 m 129.0 79.0 m 127.2 386.4",
]

// The bests as they're saved, around entries such as "[1,248]". It's written out by hand, so that
// the tests fail if the page stops reading what's in players' browsers.
pub fn bests_text(entries: [Str]) -> Text { `{"half_meters_by_hill":[` + entries.join(",") + "]}" }

// Saves bests as another tab would. Each is a hill's number and a count of half meters.
pub fn store_bests(tab: BrowserTab, bests: [(Int, Int)], is_heard: Bool = true) {
  entries = bests.map(((hill, half_meters)) => "[{hill},{half_meters}]")
  tab.store(:local, "records", bests_text(entries), is_heard: is_heard)
}

// A tour whose last jump has just landed. They're all untouched, unless there's a pilot.
pub fn progress_after(number: HillNumber, jumps: Int, flier: Pilot? = none) -> Progress {
  var kept = Progress("{jumps} jumps of tour {number}", number)
  for _ in 0..jumps {
    go_to_briefing(edit kept)
    note_moves(edit kept, moves_of(flier, kept.tour.current_round().conditions))
  }

  kept
}

// The briefing that follows so many jumps of tour 1.
pub fn briefing_after(jumps: Int, flier: Pilot? = none) -> Progress {
  var kept = progress_after(1, jumps, flier: flier)
  go_to_briefing(edit kept)
  kept
}

// The same round, with an untouched jump that's a tick short of the snow.
pub fn about_to_land_after(jumps: Int) -> Progress {
  var kept = briefing_after(jumps)
  var moves = moves_of(none, kept.tour.current_round().conditions)
  moves.all[0].ticks -= 1
  moves.points = none
  note_moves(edit kept, moves)
  kept
}

fn go_to_briefing(edit kept: Progress) {
  kept.move_on()
  if kept.is_at_table { kept.move_on() }
}

fn note_moves(edit kept: Progress, moves: Moves) {
  flown = moves.replay(kept.tour.current_round().conditions) else panic("the moves are sound")
  expect kept.note(Attempt { moves, pointer: aim.takeoff, wants_spring: false, owed: 0.0 }, flown)
}

// Opens the page with this tour saved in the browser.
pub fn open_saved(kept: Progress, address: Str = "/?tour=1") -> BrowserTab {
  tab = open_game()
  tab.store(:local, "tour", kept.tour_text())
  tab.store(:local, "tour.jump", kept.jump_text("a test"))
  tab.visit(address)
  tab
}

// Hill 1's briefing, with a toast up, and the notices that a best and the tour couldn't be saved.
pub fn open_with_notices() -> BrowserTab {
  tab = open_saved(about_to_land_after(0))
  tab.set_storage_full(true)
  tab.click("Fly on")
  wait_for_marks(tab)
  tab.click("See the standings")
  tab.click("Single contests")
  tab.type("Hill number", "0")
  tab.press("enter")
  tab
}

// The window has to be 320 pixels wide.
pub fn expect_to_fit(tab: BrowserTab, panel: Str) {
  expect tab.count(css(panel)) == 1 and not tab.overflows_horizontally(css(panel))
  edges = tab.bounding_box(css(panel))
  expect edges.x >= 0.0 and edges.x + edges.width <= 320.0
  for box in tab.bounding_boxes(css("{panel} :is(button, li, dd, table, .winner)")) {
    expect box.x >= edges.x and box.x + box.width <= edges.x + edges.width
  }
}
