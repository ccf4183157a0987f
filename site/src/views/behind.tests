import test_tabs { BrowserTab, becomes_true, css, wait }
import ../page_helpers {
  briefing_after, marks_on_landing, open_game, open_saved, play_round, progress_after, text_of,
  wait_for_marks, wait_for_meters,
}

with test_tabs

fn is_behind(tab: BrowserTab) -> Bool {
  becomes_true(200ms, () => tab.is_visible("This tab is behind"))
}

test "a second tab can't fly a round that the first has, and catches up with its jump" {
  set_time_limit(2m)
  first = open_game(address: "/?tour=1")
  second = open_game(address: "/?tour=1")
  expect not is_behind(first) and not is_behind(second) and second.is_visible("Jump")
  first.click("Jump")
  expect is_behind(second) and not second.is_visible("Jump")
  wait_for_marks(first)
  second.press("enter")
  expect text_of(second, "tbody tr:last-child") == "6 You 82.0 m 130.2 130.2"
  expect not is_behind(first)
  second.press("enter")
  expect text_of(second, ".facts dd").starts_with("2 of 3 | 12 | ") and is_behind(first)
}

test "a paused jump opens at the same spot in another tab, and only one of them lands it" {
  set_time_limit(2m)
  first = open_game(address: "/?tour=1")
  first.click("Jump")
  wait_for_meters(first, 40.0)
  first.press("escape")
  second = open_game(address: "/?tour=1")
  expect text_of(second, ".odometer") == text_of(first, ".odometer") and not is_behind(first)
  second.click("Fly on")
  expect is_behind(first) and not first.is_visible("Fly on")
  wait_for_marks(second)
  first.click("Catch up")
  expect text_of(first, "tbody tr:last-child") == "6 You 82.0 m 130.2 130.2"
}

test "a tab that takes over a jump in midair stops the one that was flying it" {
  set_time_limit(2m)
  first = open_game(address: "/?tour=1")
  first.click("Jump")
  wait_for_meters(first, 20.0)
  second = open_game(address: "/?tour=1")
  second.click("Fly on")
  expect is_behind(first)
  wait_for_marks(second)
  expect text_of(second, ".marks dd") == "82.0 | 48.2 | 130.2" and is_behind(first)
}

type Step = jump | fly_on | land | move_on | give_up | next_tour

test "a tab that never heard of the other's save still counts nothing" {
  set_time_limit(3m)
  step = each(Step.all)
  var mine = match step {
    :move_on => progress_after(1, 1)
    :next_tour => progress_after(1, 12)
    else => briefing_after(0)
  }

  if step == :next_tour { mine.move_on() }
  tab = open_saved(mine)
  if step is :fly_on | :land { tab.click("Jump") }
  if step == :fly_on { tab.click("Pause") }
  if step == :land { wait_for_meters(tab, 80.5) }
  theirs = progress_after(1, 2)
  tab.store(:local, "tour", theirs.tour_text(), is_heard: false)
  tab.store(:local, "tour.jump", theirs.jump_text("theirs"), is_heard: false)
  match step {
    :jump => tab.click("Jump")
    :fly_on => tab.click("Fly on")
    :land => wait(2s)
    :move_on => tab.click("Next round")
    :next_tour => tab.click("Next tour")
    :give_up => {
      tab.click("Give up the tour")
      tab.click("Give up")
    }
  }

  expect is_behind(tab) and tab.stored(:local, "records") is none
  expect tab.stored(:local, "tour") == theirs.tour_text()
  expect tab.stored(:local, "tour.jump") == theirs.jump_text("theirs")
  tab.click("Catch up")
  expect text_of(tab, "h1") == "You're 6th after round 2"
}

test "a tab catches up with a tour that was replaced, or given up" {
  set_time_limit(2m)
  first = open_game(address: "/?tour=1")
  second = open_game(address: "/?tour=7")
  second.click("Give up, and start tour 7")
  expect is_behind(first)
  first.click("Catch up")
  expect first.address() == "/?tour=7" and first.is_focused("Jump")
  first.click("Give up the tour")
  first.click("Give up")
  expect is_behind(second)
  second.click("Catch up")
  expect second.address() == "/?hill=7" and second.is_visible("That tour is no longer saved.")
}

test "a single contest goes on beside a tour, and offers to continue it from its latest jump" {
  set_time_limit(2m)
  (waiting, flying) = (open_game(address: "/?hill=3"), open_game(address: "/?hill=2"))
  touring = open_game()
  flying.click("Jump")
  touring.click("Start a tour")
  play_round(touring)
  wait_for_marks(flying)
  waiting.click("Continue the tour")
  expect text_of(waiting, "tbody tr:last-child") == "6 You 82.0 m 130.2 130.2"
}

test "starting a tour asks first, if another tab has started one unheard" {
  tab = open_game(address: "/?hill=3")
  tab.store(:local, "tour", briefing_after(1).tour_text(), is_heard: false)
  tab.click("Start a tour")
  expect tab.is_visible("Give up tour 1?")
}

test "a tab that falls behind in a paused practice can leave for a single contest, which starts clean" {
  set_time_limit(3m)
  first = open_game(address: "/?tour=5")
  first.click("Practice with a coach")
  first.click("Pause")
  expect first.count(css("dialog")) == 1
  second = open_game(address: "/?tour=5")
  second.click("Jump")
  expect marks_on_landing(second) == "79.5 m · Two-footed | 128.0"
  expect is_behind(first) and first.count(css("dialog")) == 0

  first.click("Single contests")
  expect first.address() == "/?hill=5" and first.is_visible("Continue the tour")
  expect text_of(first, ".facts dd").starts_with("1 of 3 | 11 | ")
  expect text_of(first, "hgroup p").ends_with(" · your best 79.5 m")
  first.click("Jump")
  expect marks_on_landing(first) == "79.5 m · Two-footed | 128.0"
  expect first.is_visible("See the standings") and not first.is_visible("Your best on this hill")
  expect not is_behind(second) and second.is_visible("Your best on this hill")
}
