import test_tabs { BrowserTab, becomes_true, css, wait }
import ../page_helpers { open_game, text_of, wait_for_marks }
import ../rules/hill { Hill }
import ../rules/jumpers { rival_pilots }
import ../rules/pilot { Pilot }

fn headlines(pilot_in: fn(Int) -> Pilot) -> List<Text> {
  var competition = Contest(Hill.numbered(1)), seen = List<Text>()
  for index in 0..3 {
    expect competition.record(pilot_in(index).fly(competition.current_round().conditions))
    seen.push(headline(competition))
    competition.begin_next_round()
  }

  seen
}

test "a lead is a win only after the last round" {
  expect headlines(_ => Pilot { margin: 1.0 })
    == ["You're 1st after round 1", "You're 1st after round 2", "You win!"]
}

test "the headline says when a place is shared" {
  expect headlines(index => rival_pilots(Hill.numbered(1), index)[4])[2] == "You finish joint 5th"
}

test "a shared lead is a shared win only after the last round" {
  expect headlines(index => rival_pilots(Hill.numbered(1), index)[0])
    == ["You're joint 2nd after round 1", "You're joint 1st after round 2", "You share the win!"]
}

// Goes from a briefing to that round's results.
fn play_by_keyboard(tab: BrowserTab) {
  tab.press("enter")
  wait_for_marks(tab)
  tab.press("enter")
}

fn shows_end_of_account(tab: BrowserTab) -> Bool {
  account = tab.bounding_box(css(".account"))
  0.0 < account.y + account.height <= 600.0
}

test "End scrolls the final results, and an extra Enter or Space leaves them up" with test_tabs {
  set_time_limit(3m)
  tab = open_game()
  for _ in 0..2 {
    play_by_keyboard(tab)
    tab.press("enter")
  }

  play_by_keyboard(tab)
  tab.press("enter")
  expect text_of(tab, "h1") == "You finish 6th" and not shows_end_of_account(tab)
  tab.press("end")
  expect becomes_true(5s, () => shows_end_of_account(tab))
  tab.press("space")
  wait(1s)
  expect text_of(tab, "h1") == "You finish 6th"
}

// Each key that scrolls down moves the screen's heading up, and its opposite brings it back.
fn expect_keys_to_scroll(tab: BrowserTab) {
  tab.press("home")
  wait(400ms)
  top = tab.bounding_box(css("h1")).y
  for (down, up) in [("end", "home"), ("pagedown", "pageup"), ("down", "up")] {
    tab.press(down)
    expect becomes_true(5s, () => tab.bounding_box(css("h1")).y < top - 20.0)
    tab.press(up)
    expect becomes_true(5s, () => tab.bounding_box(css("h1")).y == top)
  }
}

test "the keys scroll every briefing and every round's results as they open" with test_tabs {
  set_time_limit(3m)
  tab = open_game()
  tab.resize(800, 400)
  for _ in 0..3 {
    expect_keys_to_scroll(tab)
    play_by_keyboard(tab)
    expect_keys_to_scroll(tab)
    tab.press("enter")
  }

  // A new contest takes more than one press.
  tab.press("space")
  expect text_of(tab, "h1") == "You finish 6th"
  tab.press("tab")
  expect tab.is_focused("Play again")
  tab.press("enter")
  expect_keys_to_scroll(tab)
}
