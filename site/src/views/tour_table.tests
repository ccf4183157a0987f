import test_tabs { css }
import ../helpers { open_game, play_round, text_of }

with test_tabs

test "a tour's first hill leads to its table, and then to the next hill from the opening gate" {
  set_time_limit(3m)
  tab = open_game()
  tab.click("Start a tour")
  expect tab.address() == "/?tour=1" and tab.is_focused("Jump") and tab.count(css("input")) == 0
  expect text_of(tab, ".itinerary p") == "Tour 1, hill 1 of 4"
  expect text_of(tab, ".itinerary li") == "Silver Leap | Lynx Hollow | Lantern Hollow | Ember Brow"
  expect text_of(tab, "[aria-current=step]") == "Silver Leap"
  for _ in 0..2 {
    play_round(tab)
    tab.click("Next round")
  }

  expect text_of(tab, ".facts dd").starts_with("3 of 3 | 11 | ")
  play_round(tab)
  expect text_of(tab, "tbody tr:last-child") == "6 You 82.0 m 130.2 80.5 m 129.0 79.0 m 127.2 386.4"
  tab.click("See the tour's table")
  expect text_of(tab, "th") == "# | Jumper | Silver Leap | Total"
  expect tab.texts(css("tbody tr")) == [
    "1 Ingrid 100 1st 100", "2 Oskar 80 2nd 80", "3 Kenji 60 3rd 60", "4 Mateja 50 4th 50",
    "5 Tuuli 45 5th 45", "6 You 40 6th 40",
  ]

  tab.click("Next hill")
  expect text_of(tab, ".itinerary p > *") == "Tour 1, hill 2 of 4 | You're 6th, with 40 points"
  expect text_of(tab, "[aria-current=step]") == "Lynx Hollow"
  in_tour = text_of(tab, ".facts dd, .ruling")
  expect in_tour.starts_with("1 of 3 | 12 | ") and in_tour.contains("from gate 14")

  tab.click("Single contests")
  expect tab.address() == "/?hill=2" and text_of(tab, ".facts dd, .ruling") == in_tour
  expect tab.count(css(".itinerary")) == 0 and not tab.is_visible("Start a tour")
  tab.click("Continue the tour")
  expect text_of(tab, ".itinerary p > *") == "Tour 1, hill 2 of 4 | You're 6th, with 40 points"
}
