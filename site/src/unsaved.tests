import json
import test_tabs { BrowserTab, css, wait }
import ./page_helpers {
  about_to_land_after, briefing_after, marks_on_landing, open_game, open_saved, play_round, point,
  store_bests, text_of, wait_for_marks,
}

with test_tabs

fn has_notice(tab: BrowserTab) -> Bool { tab.screen().contains("couldn't be saved") }

fn land_with_storage_full(tab: BrowserTab) {
  tab.set_storage_full(true)
  play_round(tab)
  expect has_notice(tab)
  tab.set_storage_full(false)
}

fn expect_best(tab: BrowserTab, number: Int, best: Str) {
  tab.visit("/?hill={number}")
  expect text_of(tab, "hgroup p").ends_with(" · your best {best}")
}

test "a best that couldn't be saved is saved later, beside the one that a second tab has set" {
  set_time_limit(3m)
  first = open_game(address: "/?hill=1")
  land_with_storage_full(first)
  second = open_game(address: "/?hill=2")
  play_round(second)
  second.close()
  first.click("Start over")
  first.click(css("dialog button", text: "Start over"))
  first.type("Hill number", "9998")
  first.press("enter")
  play_round(first)
  expect not has_notice(first)
  expect_best(first, 1, "82.0 m")
  expect_best(first, 2, "62.5 m")
  expect_best(first, 9998, "80.5 m")
}

test "a tour's best that couldn't be saved outlasts a reload in the next jump" {
  set_time_limit(3m)
  tab = open_game(address: "/?tour=9998")
  land_with_storage_full(tab)
  tab.click("Next round")
  tab.click("Jump")
  wait(2s)
  tab.reload()
  tab.click("Fly on")
  wait_for_marks(tab)
  expect text_of(tab, ".marks h2").starts_with("79.0 m")
  expect not tab.is_visible("Your best on this hill")
  tab.click("See the standings")
  expect text_of(tab, "tr:has(.you) td:last-child") == "256.5"
  expect_best(tab, 9998, "80.5 m")
}

test "a best that couldn't be saved gives way to another tab's longer one" {
  set_time_limit(3m)
  tab = open_game(address: "/?hill=1")
  land_with_storage_full(tab)
  store_bests(tab, [(1, 248)])
  tab.click("Next round")
  play_round(tab)
  expect text_of(tab, "tr:has(.you) td:nth-child(4) div") == "80.5 m" and not has_notice(tab)
  tab.click("Next round")
  expect text_of(tab, "hgroup p") == "K 130 m · your best 124.0 m"
  expect_best(tab, 1, "124.0 m")
}

test "two tabs that both hold a best both keep it, when they jump again at once" {
  set_time_limit(3m)
  tabs = [open_game(address: "/?hill=1"), open_game(address: "/?hill=2")]
  for tab in tabs { tab.set_storage_full(true) }
  for tab in tabs { tab.click("Jump") }
  for tab in tabs { wait_for_marks(tab) }
  expect tabs.all(has_notice) and saved_bests(tabs[0]) == []
  for tab in tabs { tab.set_storage_full(false) }
  for label in ["See the standings", "Next round", "Jump"] {
    for tab in tabs { tab.click(label) }
  }

  expect not tabs.any(has_notice) and saved_bests(tabs[0]) == [(1, 164), (2, 125)]
}

test "a tour that couldn't be counted is counted later, beside one that another tab has counted" {
  set_time_limit(3m)
  tab = open_saved(briefing_after(11))
  land_with_storage_full(tab)
  tab.store(:local, "finished tours", `{"is_won_by_tour":{"another":true}}`)
  tab.click("See the tour's table")
  expect text_of(tab, ".tally") == "2 tours finished · 1 won" and not has_notice(tab)
  tab.reload()
  expect text_of(tab, ".tally") == "2 tours finished · 1 won"
}

// The times by which a tab has to have saved what it holds.
type Deadline =
  | starting_jump
  | starting_practice
  | landing_fall
  | landing_practice
  | starting_tour
  | saving_in_midair

// Goes from a single contest's briefing to the deadline, and makes room just before it.
fn reach(tab: BrowserTab, deadline: Deadline, make_room: fn()) {
  if deadline == :saving_in_midair { tab.click("Start a tour") }
  if deadline is :starting_jump | :starting_practice | :starting_tour { make_room() }
  tab.click(match deadline {
    :starting_jump | :landing_fall | :saving_in_midair => "Jump"
    :starting_practice | :landing_practice => "Practice with a coach"
    :starting_tour => "Start a tour"
  })

  if deadline is :landing_fall | :landing_practice | :saving_in_midair {
    expect has_notice(tab)
    make_room()
    point(tab, 0.99, 0.99)
    if deadline == :saving_in_midair { wait(1s) } else { wait_for_marks(tab) }
  }
}

fn saved_bests(tab: BrowserTab) -> List<(Int, Int)> {
  text = tab.stored(:local, "records") else return []
  json.decode<Map<Text, List<(Int, Int)>>>(text).values()[0].sorted()
}

fn counted_tours(tab: BrowserTab) -> Int {
  text = tab.stored(:local, "finished tours") else return 0
  json.decode<Map<Text, Map<Text, Bool>>>(text).values()[0].size
}

test "once there's room, each occasion saves all that a tab holds, and all that another has saved" {
  set_time_limit(4m)
  (deadline, other_tab_gains) = (each(Deadline.all), each(-1, 1))

  // A tour's last jump, on hill 4, leaves the tab holding both a best and a count.
  tab = open_saved(about_to_land_after(11))
  tab.set_storage_full(true)
  tab.click("Fly on")
  wait_for_marks(tab)
  meters = text_of(tab, ".marks dl > :first-child dd").to_float() else panic("it's a number")
  held = (meters * 2.0).to_int_clamped()
  tab.click("See the standings")
  tab.click("See the tour's table")
  tab.click("Single contests")

  // This tab misses the other's second best, as one that's frozen does.
  other = held + other_tab_gains
  reach(tab, deadline, () => {
    tab.set_storage_full(false)
    store_bests(tab, [(4, other)])
    store_bests(tab, [(7, 300), (4, other)], is_heard: false)
    tab.store(:local, "finished tours", `{"is_won_by_tour":{"another":true}}`)
  })

  expect saved_bests(tab) == [(4, max(held, other)), (7, 300)]
  expect counted_tours(tab) == 2 and not has_notice(tab)
}

test "a best that's held is the one to beat, and is lost in a reload before the next try" {
  set_time_limit(2m)
  tab = open_game(address: "/?hill=1")
  tab.set_storage_full(true)
  play_round(tab)
  tab.click("Next round")
  tab.click("Jump")
  expect marks_on_landing(tab) == "80.5 m · Two-footed | 129.0"
  expect not tab.is_visible("Your best on this hill")
  tab.click("See the standings")
  tab.click("Next round")
  expect text_of(tab, ".facts dd").starts_with("3 of 3 | ") and has_notice(tab)
  expect text_of(tab, "hgroup p") == "K 130 m · your best 82.0 m"
  tab.set_storage_full(false)
  tab.reload()
  expect text_of(tab, "hgroup p") == "K 130 m"
}
