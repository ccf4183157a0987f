import test_tabs
import ./page_helpers {
  briefing_after, marks_on_landing, open_game, open_saved, play_round, progress_after, store_bests,
  text_of, wait_for_marks,
}

with test_tabs

const unreadable = "Your saved tour couldn't be read, and has been set aside."
const unsaved = "Couldn't save the tour. Keep this tab open."

test "a tour that's cut short is set aside, and spoils neither the bests nor the count" {
  set_time_limit(3m)
  key = each("tour", "tour.jump")
  tab = open_saved(progress_after(1, 12))
  store_bests(tab, [(1, 248)])
  tab.close()
  second = open_saved(progress_after(1, 2))
  whole = second.stored(:local, key) else panic("it's saved")
  cut = whole[..whole.size - 20]
  second.store(:local, key, cut, is_heard: false)
  second.visit("/?hill=1")
  expect second.is_visible(unreadable) and second.stored(:local, "{key}.unread") == cut
  expect text_of(second, "hgroup p") == "K 130 m · your best 124.0 m"
  second.reload()
  expect not second.is_visible(unreadable)
  second.click("Start a tour")
  expect text_of(second, ".itinerary p") == "Tour 1, hill 1 of 4"
  second.close()

  // This skips to the new tour's last jump.
  last = open_saved(briefing_after(11))
  play_round(last)
  last.click("See the tour's table")
  expect text_of(last, ".tally") == "2 tours finished · 0 won"
}

test "a link to a tour starts it afresh, with a notice, if the saved one is damaged" {
  tab = open_game()
  tab.store(:local, "tour", each("", "null", "\{}", "[1,2"), is_heard: false)
  tab.visit("/?tour=1")
  expect tab.is_visible(unreadable) and text_of(tab, ".itinerary p") == "Tour 1, hill 1 of 4"
}

test "with the storage full a tour goes on in its tab, and is saved whole once there's room" {
  set_time_limit(3m)
  is_full_from_start = each(true, false)
  tab = open_game()
  tab.set_storage_full(is_full_from_start)
  tab.click("Start a tour")
  expect tab.is_visible(unsaved) == is_full_from_start
  tab.set_storage_full(true)
  play_round(tab)
  expect tab.is_visible(unsaved)
  expect text_of(tab, "tbody tr:last-child") == "6 You 82.0 m 130.2 130.2"
  tab.click("Next round")
  tab.click("Single contests")
  tab.click("Continue the tour")
  expect text_of(tab, ".facts dd").starts_with("2 of 3 | 12 | ") and tab.is_visible(unsaved)

  tab.set_storage_full(false)
  tab.click("Jump")
  expect not tab.is_visible(unsaved)
  wait_for_marks(tab)
  tab.reload()
  expect text_of(tab, "tbody tr:last-child") == "6 You 82.0 m 130.2 80.5 m 129.0 259.2"
}

test "a tour that ends with the storage full is counted in its tab, and once there's room" {
  set_time_limit(2m)
  tab = open_saved(briefing_after(11))
  tab.set_storage_full(true)
  play_round(tab)
  tab.click("See the tour's table")
  expect text_of(tab, ".tally") == "1 tour finished · 0 won" and tab.is_visible(unsaved)
  tab.set_storage_full(false)
  tab.click("Next tour")
  tab.close()
  later = open_saved(progress_after(5, 12), address: "/?tour=5")
  later.click("See the tour's table")
  expect text_of(later, ".tally") == "2 tours finished · 0 won"
}

// An earlier version of the game wrote these, so they're never to be brought up to date.
const old_tour = `{"id":"old","number":1,"is_at_table":false,"jumps":[{"all":[{"b":35.99999999999999,"s":18,"up":false,"t":889}],"points":1302}]}`
const old_jump = `{"tour_id":"old","index":1,"stamp":"a","attempt":{"moves":{"all":[{"b":35.99999999999999,"s":18,"up":false,"t":661}]},"pointer":{"x":0.5157894736842106,"y":0.3375},"wants_spring":false,"owed":0.005}}`

test "a tour that an earlier version saved in midair still opens, and flies on" {
  set_time_limit(2m)
  tab = open_game()
  tab.store(:local, "tour", old_tour)
  tab.store(:local, "tour.jump", old_jump)
  tab.visit("/?tour=1")
  expect text_of(tab, "dialog hgroup > *") == "Paused | Silver Leap, round 2 of 3"
  expect text_of(tab, ".odometer") == "27.5 m"
  tab.click("Fly on")
  expect marks_on_landing(tab) == "80.5 m · Two-footed | 129.0"
  tab.click("See the standings")
  expect text_of(tab, "tr:has(.you) td:last-child") == "259.2"
}
