import test_tabs { BrowserTab, css, wait }
import ../page_helpers {
  briefing_after, open_game, open_saved, play_round, progress_after, text_of,
}
import ../rules/jury { trial_pilot }

with test_tabs

test "a tour's first hill leads to its table, and then to the next hill from the opening gate" {
  set_time_limit(3m)
  tab = open_game()
  tab.click("Start a tour")
  expect tab.address() == "/?tour=1" and tab.is_focused("Jump") and tab.count(css("input")) == 0
  expect text_of(tab, ".itinerary p") == "Tour 1, hill 1 of 4"
  expect text_of(tab, ".itinerary li") == "Silver Leap | Lynx Hollow | Lantern Hollow | Ember Brow"
  expect text_of(tab, "[aria-current=step]") == "Silver Leap"
  for _ in 0..2 {
    play_round(tab)
    tab.click("Next round")
  }

  expect text_of(tab, ".facts dd").starts_with("3 of 3 | 11 | ")
  play_round(tab)
  expect text_of(tab, "tbody tr:last-child") == "6 You 82.0 m 130.2 80.5 m 129.0 79.0 m 127.2 386.4"
  tab.click("See the tour's table")
  expect text_of(tab, "th") == "# | Jumper | Silver Leap | Total"
  expect tab.texts(css("tbody tr")) == [
    "1 Ingrid 100 1st 100", "2 Oskar 80 2nd 80", "3 Kenji 60 3rd 60", "4 Mateja 50 4th 50",
    "5 Tuuli 45 5th 45", "6 You 40 6th 40",
  ]

  tab.click("Next hill")
  expect text_of(tab, ".itinerary p > *") == "Tour 1, hill 2 of 4 | You're 6th, with 40 points"
  expect text_of(tab, "[aria-current=step]") == "Lynx Hollow"
  in_tour = text_of(tab, ".facts dd, .ruling")
  expect in_tour.starts_with("1 of 3 | 12 | ") and in_tour.contains("from gate 14")

  tab.click("Single contests")
  expect tab.address() == "/?hill=2" and text_of(tab, ".facts dd, .ruling") == in_tour
  expect tab.count(css(".itinerary")) == 0 and not tab.is_visible("Start a tour")
  tab.click("Continue the tour")
  expect text_of(tab, ".itinerary p > *") == "Tour 1, hill 2 of 4 | You're 6th, with 40 points"
}

// The standings, two of the accounts, and a column of the chart's pixels for each.
fn results_of(tab: BrowserTab) -> List<Text> {
  var seen: List<Text> = [text_of(tab, "hgroup, tbody tr")]
  for choice in ["Round 1", "Kenji"] {
    tab.click(css("button", text: choice))
    wait(400ms)
    pixels = List.filled_by(60, i => tab.color_at(css("#chart"), 300.0, 7.0 * F64(i)))
    expect pixels.any(pixel => pixel != pixels[0])
    seen.push(text_of(tab, ".account") + pixels.map(it => " {it.r},{it.g},{it.b}").join(""))
  }

  seen
}

test "choosing a finished hill shows its results as they first were, even after a reload" {
  set_time_limit(3m)
  tab = open_saved(briefing_after(2))
  play_round(tab)
  at_first = results_of(tab)
  tab.close()

  later = open_saved(progress_after(1, 9))
  later.click("See the tour's table")
  later.reload()
  expect text_of(later, "th") == "# | Jumper | Silver Leap | Lynx Hollow | Lantern Hollow | Total"
  expect text_of(later, "tbody tr:last-child") == "6 You 40 6th 40 6th 40 6th 120"
  expect text_of(later, ".hills button") == "Silver Leap | Lynx Hollow | Lantern Hollow"
  later.press_in(css("button", text: "Lynx Hollow"), "enter")
  expect text_of(later, "tbody tr:last-child td:last-child") == "332.2"
  later.press("enter")
  expect later.is_focused(css("button", text: "Lynx Hollow"))
  later.press("shift+tab")
  later.press("enter")
  expect results_of(later) == at_first
}

test "the table gives everyone who shares a place that place's points" {
  set_time_limit(2m)
  tab = open_saved(progress_after(7, 3, flier: trial_pilot), address: "/?tour=7")
  tab.click("See the tour's table")
  expect text_of(tab, "h1") == "You're joint 2nd in the tour"
  expect tab.texts(css("tbody tr")) == [
    "1 Kenji 100 1st 100", "2 Ingrid 80 2nd 80", "2 You 80 2nd 80", "4 Oskar 50 4th 50",
    "5 Mateja 45 5th 45", "6 Tuuli 40 6th 40",
  ]
}
