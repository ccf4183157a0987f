import test_tabs { css }
import ../page_helpers {
  briefing_after, open_game, open_saved, progress_after, text_of, wait_for_marks,
}
import ../rules/jury { trial_pilot }
import ../rules/pilot { Pilot }

with test_tabs

test "tour 1, flown untouched by keyboard, ends on a shared top step, and is counted once" {
  set_time_limit(6m)
  tab = open_game(address: "/?tour=1")
  var totals = List<Text>()
  for _ in 0..4 {
    for index in 0..3 {
      tab.press("enter")
      wait_for_marks(tab)
      tab.press("enter")
      if index == 2 {
        totals.push(text_of(tab, "tbody tr:last-child td:last-child"))
      }

      tab.press("enter")
    }

    // On the podium, this is one press too many.
    tab.press("enter")
  }

  tab.press("space")
  expect totals == ["386.4", "332.2", "336.2", "368.4"]
  for _ in 0..3 {
    expect text_of(tab, "h1") == "You finish the tour 6th"
    expect text_of(tab, ".podium li") == "1st Ingrid Kenji | 2nd Nobody | 3rd Oskar"
    expect text_of(tab, "td:first-child") == "1 | 1 | 3 | 4 | 5 | 6"
    expect text_of(tab, "td:nth-child(2)") == "Ingrid | Kenji | Oskar | Mateja | Tuuli | You"
    expect text_of(tab, "td:last-child") == "340 | 340 | 280 | 200 | 180 | 160"
    expect text_of(tab, ".tally") == "1 tour finished · 0 won"
    tab.reload()
    tab.press("enter")
  }

  tab.press("tab")
  expect tab.is_focused("Next tour") and not tab.is_visible("Give up the tour")
  tab.press("enter")
  expect tab.address() == "/?tour=5" and text_of(tab, ".itinerary p") == "Tour 5, hill 1 of 4"
}

test "a shared win is one more tour won" {
  set_time_limit(2m)
  open_saved(progress_after(1, 12)).close()
  tab = open_saved(progress_after(18, 12, flier: trial_pilot), address: "/?tour=18")
  tab.click("See the tour's table")
  expect text_of(tab, "h1") == "You share the tour's win!"
  expect text_of(tab, ".podium li") == "1st Ingrid You | 2nd Nobody | 3rd Kenji"
  expect text_of(tab, "td:last-child").starts_with("360 | 360 | 240 | ")
  expect text_of(tab, ".tally") == "2 tours finished · 1 won"
}

test "tour 9998 is followed by tour 3" {
  set_time_limit(2m)
  tab = open_saved(progress_after(9998, 12, flier: Pilot { margin: 1.0 }), address: "/?tour=9998")
  tab.click("See the tour's table")
  expect text_of(tab, "h1") == "You win the tour!" and tab.count(css(".winner")) >= 3
  tab.click("Next tour")
  expect tab.address() == "/?tour=3"
}

test "a tour counts as its last jump lands, and one that's given up doesn't count" {
  set_time_limit(2m)
  tab = open_saved(briefing_after(11))
  tab.click("Jump")
  wait_for_marks(tab)
  counted = tab.stored(:local, "finished tours")
  expect counted?.ends_with("false}}") == true
  tab.visit("/?hill=1")
  tab.click("Start a tour")
  expect text_of(tab, ".itinerary p") == "Tour 1, hill 1 of 4"
  tab.visit("/?tour=7")
  tab.click("Give up, and start tour 7")
  tab.click("Give up the tour")
  tab.click("Give up")
  expect tab.stored(:local, "finished tours") == counted
}

test "a shared second place shares the second step, and leaves the third empty" {
  set_time_limit(2m)
  tab = open_saved(progress_after(16, 12, flier: trial_pilot), address: "/?tour=16")
  tab.click("See the tour's table")
  expect text_of(tab, "h1") == "You finish the tour joint 2nd"
  expect text_of(tab, ".tally") == "1 tour finished · 0 won"
  expect text_of(tab, "tr:has(.you) td div") == "60 | 60 | 100 | 80"
  expect text_of(tab, "td:first-child") == "1 | 2 | 2 | 4 | 5 | 6"
  expect text_of(tab, "td:nth-child(2)") == "Ingrid | Kenji | You | Oskar | Mateja | Tuuli"
  expect text_of(tab, "td:last-child") == "360 | 300 | 300 | 220 | 180 | 160"
  expect text_of(tab, ".podium li") == "1st Ingrid | 2nd Kenji You | 3rd Nobody"
}
