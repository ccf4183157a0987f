import test_tabs { BrowserTab, css, wait }
import ./helpers { briefing_after, open_game, open_saved, play_round, text_of, wait_for_marks }

with test_tabs

fn has_notice(tab: BrowserTab) -> Bool { tab.screen().contains("couldn't be saved") }

fn land_with_storage_full(tab: BrowserTab) {
  tab.set_storage_full(true)
  play_round(tab)
  expect has_notice(tab)
  tab.set_storage_full(false)
}

fn expect_best(tab: BrowserTab, number: Int, best: Str) {
  tab.visit("/?hill={number}")
  expect text_of(tab, "hgroup p").ends_with(" · your best {best}")
}

test "a best that couldn't be saved is saved later, beside the one that a second tab has set" {
  set_time_limit(3m)
  first = open_game(address: "/?hill=1")
  land_with_storage_full(first)
  second = open_game(address: "/?hill=2")
  play_round(second)
  second.close()
  first.click("Start over")
  first.click(css("dialog button", text: "Start over"))
  first.type("Hill number", "9998")
  first.press("enter")
  play_round(first)
  expect not has_notice(first)
  expect_best(first, 1, "82.0 m")
  expect_best(first, 2, "62.5 m")
  expect_best(first, 9998, "80.5 m")
}

test "a tour's best that couldn't be saved outlasts a reload in the next jump" {
  set_time_limit(3m)
  tab = open_game(address: "/?tour=9998")
  land_with_storage_full(tab)
  tab.click("Next round")
  tab.click("Jump")
  wait(2s)
  tab.reload()
  tab.click("Fly on")
  wait_for_marks(tab)
  expect text_of(tab, ".marks h2").starts_with("79.0 m")
  expect not tab.is_visible("Your best on this hill")
  tab.click("See the standings")
  expect text_of(tab, "tr:has(.you) td:last-child") == "256.5"
  expect_best(tab, 9998, "80.5 m")
}

test "a best that couldn't be saved gives way to another tab's longer one" {
  set_time_limit(3m)
  tab = open_game(address: "/?hill=1")
  land_with_storage_full(tab)
  tab.store(:local, "records", `{"half_meters_by_hill":[[1,248]]}`)
  tab.click("Next round")
  play_round(tab)
  expect text_of(tab, "tr:has(.you) td:nth-child(4) div") == "80.5 m" and not has_notice(tab)
  tab.click("Next round")
  expect text_of(tab, "hgroup p") == "K 130 m · your best 124.0 m"
  expect_best(tab, 1, "124.0 m")
}

test "a tour that couldn't be counted is counted later, beside one that another tab has counted" {
  set_time_limit(3m)
  tab = open_saved(briefing_after(11))
  land_with_storage_full(tab)
  tab.store(:local, "finished tours", `{"is_won_by_tour":{"another":true}}`)
  tab.click("See the tour's table")
  expect text_of(tab, ".tally") == "2 tours finished · 1 won" and not has_notice(tab)
  tab.reload()
  expect text_of(tab, ".tally") == "2 tours finished · 1 won"
}
