import test_tabs { TestColor, css }
import ../page_helpers {
  briefing_after, colors_glided_over, expect_to_fit, open_saved, play_round, progress_after,
  text_of,
}
import ../rules/hill { Hill }
import ../rules/jury { trial_pilot }
import ../rules/pilot { Pilot }

with test_tabs

const tour_line = TestColor { r: 155, g: 77, b: 255, a: 255 }
const lead_line = TestColor { r: 25, g: 201, b: 107, a: 255 }

test "the last briefing says what wins the tour, and the hill has a line there" {
  set_time_limit(3m)
  tab = open_saved(briefing_after(11, flier: trial_pilot))
  expect text_of(tab, ".itinerary b") == "You're joint 1st, with 260 points"
  expect text_of(tab, ".facts div:last-child") == "To lead, if clean 135.5 m"
  expect text_of(tab, ".target") == "To win the tour, if clean 122.0 m"
  lines = [tour_line, lead_line]
  expect colors_glided_over(tab).filter(color => lines.has(color)) == lines
}

test "there's no line when the tour is out of reach, or when any jump wins it" {
  set_time_limit(3m)
  (flier, label) = each((none, "Out of reach"), (some(Pilot { margin: 1.0 }), "Any jump"))
  tab = open_saved(briefing_after(11, flier: flier))
  expect text_of(tab, ".target dd") == label
  expect not colors_glided_over(tab).has(tour_line)
}

test "no earlier briefing says what wins the tour" {
  set_time_limit(2m)
  tab = open_saved(briefing_after(each(8, 10), flier: trial_pilot))
  expect tab.is_visible("Jump") and tab.count(css(".target")) == 0
}

test "each screen of a tour fits 320 pixels" {
  set_time_limit(3m)
  tab = open_saved(briefing_after(11, flier: trial_pilot))
  tab.resize(320, 640)
  expect_to_fit(tab, ".briefing")
  jump = tab.bounding_box("Jump")
  expect jump.y + jump.height < 632.0
  tab.visit("/?tour=9998")
  expect_to_fit(tab, "dialog")
  tab.click("Keep my tour")
  play_round(tab)
  expect_to_fit(tab, ".results")
  tab.click("See the tour's table")
  expect_to_fit(tab, ".tour-table")
  tab.click(css("button", text: "Lantern Hollow"))
  expect_to_fit(tab, ".results")
  tab.store(:local, "tour", none)
  expect_to_fit(tab, ".behind")
}

test "the table fits 320 pixels in the tour whose hills have the longest names" {
  set_time_limit(2m)
  letters = List.filled_by(
    9999,
    i => Hill.numbered(i + 1).name.words().list().map(it => it.size).max() else 0,
  )
  first = List.filled_by(9996, i => Int(i)).max_by(i => letters[i..i + 4].sum()) else 0
  tab = open_saved(progress_after(first + 1, 12), address: "/?tour={first + 1}")
  tab.resize(320, 640)
  tab.click("See the tour's table")
  expect_to_fit(tab, ".tour-table")
}

test "random clicks, keys and reloads never break a tour" {
  set_time_limit(3m)
  open_saved(progress_after(1, each(1, 3))).run_random_steps(30)
}
