import test_tabs { BrowserTab, css, wait }
import ../page_helpers {
  briefing_after, expect_to_fit, open_saved, play_round, progress_after, text_of, wait_for_marks,
}
import ../rules/hill { Hill }
import ../rules/jury { trial_pilot }
import ../rules/pilot { Pilot }

with test_tabs

// Jumps untouched, and gives the lines that pass under the jumper as they glide out, in order.
fn lines_crossed(tab: BrowserTab) -> List<Text> {
  tab.click("Jump")
  wait_for_marks(tab)
  tab.set_frame_rate(20)
  var seen = List<Text>()
  for _ in 0..140 {
    wait(50ms)
    for i in 0..8 {
      color = tab.color_at(css(".stage"), 264.0, 276.0 + 5.0 * F64(i))
      name = match (color.r, color.g, color.b) {
        (155, 77, 255) => "tour"
        (25, 201, 107) => "lead"
        else => continue
      }

      if not seen.has(name) { seen.push(name) }
    }
  }

  seen
}

test "the last briefing says what wins the tour, and the hill has a line there" {
  set_time_limit(3m)
  tab = open_saved(briefing_after(11, flier: trial_pilot))
  expect text_of(tab, ".itinerary b") == "You're joint 1st, with 260 points"
  expect text_of(tab, ".facts div:last-child") == "To lead, if clean 135.5 m"
  expect text_of(tab, ".target") == "To win the tour, if clean 122.0 m"
  expect lines_crossed(tab) == ["tour", "lead"]
}

test "there's no line when the tour is out of reach, or when any jump wins it" {
  set_time_limit(3m)
  (flier, label) = each((none, "Out of reach"), (some(Pilot { margin: 1.0 }), "Any jump"))
  tab = open_saved(briefing_after(11, flier: flier))
  expect text_of(tab, ".target dd") == label
  expect not lines_crossed(tab).has("tour")
}

test "no earlier briefing says what wins the tour" {
  set_time_limit(2m)
  tab = open_saved(briefing_after(each(8, 10), flier: trial_pilot))
  expect tab.is_visible("Jump") and tab.count(css(".target")) == 0
}

test "each screen of a tour fits 320 pixels" {
  set_time_limit(3m)
  tab = open_saved(briefing_after(11, flier: trial_pilot))
  tab.resize(320, 640)
  expect_to_fit(tab, ".briefing")
  jump = tab.bounding_box("Jump")
  expect jump.y + jump.height < 632.0
  tab.visit("/?tour=9998")
  expect_to_fit(tab, "dialog")
  tab.click("Keep my tour")
  play_round(tab)
  expect_to_fit(tab, ".results")
  tab.click("See the tour's table")
  expect_to_fit(tab, ".tour-table")
  tab.click(css("button", text: "Lantern Hollow"))
  expect_to_fit(tab, ".results")
  tab.store(:local, "tour", none)
  expect_to_fit(tab, ".behind")
}

test "the table fits 320 pixels in the tour whose hills have the longest names" {
  set_time_limit(2m)
  letters = List.filled_by(
    9999,
    i => Hill.numbered(i + 1).name.words().list().map(it => it.size).max() else 0,
  )
  first = List.filled_by(9996, i => Int(i)).max_by(i => letters[i..i + 4].sum()) else 0
  tab = open_saved(progress_after(first + 1, 12), address: "/?tour={first + 1}")
  tab.resize(320, 640)
  tab.click("See the tour's table")
  expect_to_fit(tab, ".tour-table")
}

test "random clicks, keys and reloads never break a tour" {
  set_time_limit(3m)
  open_saved(progress_after(1, each(1, 3))).run_random_steps(30)
}
