import test_tabs { BrowserTab, becomes_true, css, wait }
import ./page_helpers {
  briefing_after, marks_on_landing, open_game, open_saved, play_round, point, progress_after,
  store_bests, text_of, wait_for_lip, wait_for_marks, wait_for_meters,
}

with test_tabs

fn saved_tour(tab: BrowserTab) -> (Text?, Text?) {
  (tab.stored(:local, "tour"), tab.stored(:local, "tour.jump"))
}

fn account_after_landing(tab: BrowserTab) -> Text {
  wait_for_marks(tab)
  tab.click("See the standings")
  text_of(tab, ".account")
}

fn reload_and_fly_on(tab: BrowserTab) {
  spot = text_of(tab, ".odometer, .gauge strong")
  tab.reload()
  wait(1s)
  expect text_of(tab, ".odometer, .gauge strong") == spot and not tab.is_visible("End practice")
  tab.press("enter")
  expect text_of(tab, ".cue") == "Get ready…"
}

test "a jump that's reloaded on the inrun and in the air goes on as an unbroken one" {
  set_time_limit(2m)
  tab = open_game()
  tab.click("Jump")
  unbroken = account_after_landing(tab)
  tab.visit("/?tour=1")
  tab.click("Jump")
  wait(1400ms)
  expect text_of(tab, ".odometer").ends_with("km/h")
  reload_and_fly_on(tab)
  wait_for_meters(tab, 40.0)
  for _ in 0..3 {
    reload_and_fly_on(tab)
    wait(1800ms)
  }

  expect account_after_landing(tab) == unbroken
  expect text_of(tab, "tbody tr:last-child") == "6 You 82.0 m 130.2 130.2"
}

test "a reload keeps the pose, and a spring whether or not a tick has used it" {
  set_time_limit(3m)
  delay = each(0ms, 400ms)
  var accounts = List<Text>()
  for address in ["/?hill=1", "/?tour=1"] {
    tab = open_game(address: address)
    tab.click("Jump")
    point(tab, 0.7, 0.55)
    wait_for_lip(tab)
    tab.press("space")
    wait(delay)
    if address == "/?tour=1" { reload_and_fly_on(tab) }
    accounts.push(account_after_landing(tab))
    tab.close()
  }

  expect accounts[0] == accounts[1] and not accounts[0].contains("82.0 m")
}

test "a jump comes back after the page is closed, by way of a single contest" {
  set_time_limit(2m)
  tab = open_game(address: "/?tour=1")
  tab.click("Jump")
  wait_for_meters(tab, 20.0)
  spot = text_of(tab, ".odometer")
  tab.close()
  later = open_game(address: "/?hill=3")
  later.click("Practice with a coach")
  later.click("Pause")
  later.click("End practice")
  later.click("Continue the tour")
  expect text_of(later, ".odometer") == spot and not later.is_visible("End practice")
  later.click("Fly on")
  expect account_after_landing(later).ends_with("Points 130.2")
}

test "a landed jump stands, though its marks were never seen" {
  set_time_limit(2m)
  tab = open_game(address: "/?tour=1")
  tab.click("Jump")
  expect becomes_true(40s, () => tab.count(css(".cue")) == 0)
  expect tab.count(css(".marks")) == 0
  tab.reload()
  expect text_of(tab, "tbody tr:last-child") == "6 You 82.0 m 130.2 130.2"
  tab.press("enter")
  tab.reload()
  expect text_of(tab, ".facts dd").starts_with("2 of 3 | 12 | 0.4 m/s ahead")
  expect text_of(tab, "hgroup p") == "K 130 m · your best 82.0 m"
}

test "a practice in a tour saves nothing, and a reload drops it" {
  set_time_limit(2m)
  tab = open_saved(briefing_after(1))
  before = saved_tour(tab)
  tab.click("Practice with a coach")
  wait_for_marks(tab)
  tab.click("Practice again")
  wait_for_lip(tab)
  tab.reload()
  expect text_of(tab, ".facts dd").starts_with("2 of 3 | ") and saved_tour(tab) == before
  expect tab.stored(:local, "records") is none
}

test "a save in midair is of that jump alone, and comes a few times a second at most" {
  set_time_limit(2m)
  tab = open_saved(briefing_after(1))
  tab.set_frame_rate(20)
  tab.click("Jump")
  var last = saved_tour(tab), saves = 0
  for _ in 0..42 {
    wait(50ms)
    now = saved_tour(tab)
    expect now.0 == last.0
    if now.1 != last.1 { saves += 1 }
    last = now
  }

  expect 3 <= saves <= 4
}

test "a bad number in a tour's link opens a single contest, and leaves the saved tour alone" {
  mine = briefing_after(1)
  tab = open_saved(mine, address: "/?tour={each("0", "10000", "abc")}")
  expect tab.value("Hill number") == "1" and tab.is_visible("Continue the tour")
  expect saved_tour(tab) == (mine.tour_text(), none)
}

test "single contests never change the tour, and a reload restarts one" {
  set_time_limit(2m)
  tab = open_saved(briefing_after(6))
  before = (text_of(tab, ".itinerary"), saved_tour(tab))
  tab.click("Single contests")
  play_round(tab)
  expect not tab.is_visible("Give up the tour")
  tab.click("Next round")
  expect not tab.is_visible("Continue the tour")
  tab.reload()
  expect tab.value("Hill number") == "3"
  tab.click("Continue the tour")
  expect text_of(tab, "h2") == "Lantern Hollow" and text_of(tab, ".facts dd").starts_with("1 of 3")
  expect text_of(tab, ".itinerary b") == "You're 6th, with 80 points"
  expect (text_of(tab, ".itinerary"), saved_tour(tab)) == before
}

test "giving up asks first, and leaves the bests" {
  set_time_limit(2m)
  tab = open_saved(progress_after(1, 2))
  store_bests(tab, [(1, 248)])
  before = saved_tour(tab)
  tab.click("Give up the tour")
  expect tab.is_visible("Give up tour 1?")
  tab.press("enter")
  expect text_of(tab, "h1") == "You're 6th after round 2" and saved_tour(tab) == before
  tab.click("Give up the tour")
  tab.click("Give up")
  expect tab.is_focused("Jump") and saved_tour(tab) == (none, none)
  tab.reload()
  expect tab.is_visible("Start a tour")
    and text_of(tab, "hgroup p") == "K 130 m · your best 124.0 m"
}

test "a link to another tour asks first, and mine goes on if I decline, even in a jump" {
  set_time_limit(2m)
  tab = open_saved(briefing_after(1))
  tab.click("Jump")
  wait_for_meters(tab, 10.0)
  spot = text_of(tab, ".odometer")
  tab.visit("/?tour=7")
  expect tab.is_visible("Give up tour 1?") and not tab.is_visible("Fly on")
  tab.click("Keep my tour")
  expect tab.address() == "/?tour=1" and tab.is_focused("Fly on")
  expect text_of(tab, ".odometer") == spot
  tab.visit("/?tour=7")
  tab.click("Give up, and start tour 7")
  expect tab.address() == "/?tour=7" and tab.is_focused("Jump")
  tab.reload()
  expect text_of(tab, ".itinerary p") == "Tour 7, hill 1 of 4"
    and not tab.is_visible("Keep my tour")
}

test "a finished tour is replaced without asking" {
  set_time_limit(2m)
  tab = open_saved(progress_after(1, 12), address: "/?tour=9998")
  expect text_of(tab, ".itinerary p") == "Tour 9998, hill 1 of 4"
  expect not tab.is_visible("Keep my tour")
}

test "after a link is declined by keyboard, the keys go on with my tour" {
  set_time_limit(2m)
  (mine, button) = each((briefing_after(6), "Jump"), (progress_after(1, 1), "Next round"))
  tab = open_saved(mine, address: "/?tour=7")
  expect tab.is_focused("Keep my tour")
  tab.press(each("enter", "escape"))
  expect tab.address() == "/?tour=1" and tab.is_focused(button)
}

test "a new tour on the same hills has an id of its own, so that it's counted too" {
  tab = open_game(address: "/?tour=1")
  first = saved_tour(tab)
  tab.click("Give up the tour")
  tab.click("Give up")
  tab.click("Start a tour")
  expect saved_tour(tab).0 is not none and saved_tour(tab) != first
}

test "a jump that's reloaded in the air can be a best, which the hill's single contest shows" {
  set_time_limit(2m)
  tab = open_game(address: "/?tour=2")
  tab.click("Jump")
  wait_for_meters(tab, 20.0)
  reload_and_fly_on(tab)
  expect marks_on_landing(tab) == "62.5 m · Two-footed | 111.9"
  expect tab.is_visible("Your best on this hill")
  tab.visit("/?hill=2")
  expect text_of(tab, "hgroup p") == "K 100 m · your best 62.5 m"
  expect tab.is_visible("Continue the tour")
}

test "a link with a hill and a tour opens the tour, unless that's no tour's number" {
  tab = open_game(address: "/?hill=3&tour=7")
  expect tab.address() == "/?tour=7" and text_of(tab, ".itinerary p") == "Tour 7, hill 1 of 4"
  tab.visit("/?hill=3&tour=0")
  expect tab.value("Hill number") == "3" and text_of(tab, "h2") == "Lantern Hollow"
  expect tab.is_visible("Continue the tour")
}
