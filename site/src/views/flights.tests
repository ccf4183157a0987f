import test_tabs { BrowserTab, css, in_row, wait }
import ../page_helpers { fly_well, open_game, play_round, text_of }

with test_tabs

// The colors down the chart's upper plot at some distance, where its longest flight is `furthest`.
fn colors_at(tab: BrowserTab, meters: F64, furthest: F64) -> List<Text> {
  box = tab.bounding_box(css("#chart"))
  x = 34.0 + (box.width - 90.0) * meters / furthest
  snow = box.height * 0.52 - 22.0
  List.filled_by(34, i => {
    color = tab.color_at(css("#chart"), x, snow - 5.0 * F64(i))
    if color.a == 255 { "#{color.r.hex(2)}{color.g.hex(2)}{color.b.hex(2)}" } else { "faint" }
  })
}

test "the chart draws the chosen flight to its landing, and marks and lists its swings" {
  set_time_limit(2m)
  (red, green) = ("#ff5c7a", "#5df29a")
  tab = open_game()
  play_round(tab)
  wait(400ms)
  expect tab.texts(css(".account li")) == [
    "The jury's trial jump 128.5 m",
    "No spring −8.5 m",
    "Flew near the edge 0–8 m +0.5 m",
    "The air tore away 10–73 m −38.0 m",
    "Came down early 73–82 m −0.5 m",
    "This flight 82.0 m",
  ]
  expect colors_at(tab, 82.0, 132.0)[0] == Jumper.you.color

  // The missing spring is marked at the lip.
  expect colors_at(tab, 0.0, 132.0).has(red)

  // Half of the 38 meters are gone by 30.
  expect colors_at(tab, 30.0, 132.0).has(red)

  // This flight lost the most, so in the lower plot it ends just above the bottom.
  box = tab.bounding_box(css("#chart"))
  end = tab.color_at(css("#chart"), 34.0 + (box.width - 90.0) * 82.0 / 132.0, box.height - 27.0)
  expect (end.r, end.g, end.b) == (255, 165, 61)

  tab.click("Kenji")
  wait(400ms)
  expect text_of(tab, ".account h2") == "Kenji, round 1"
  expect tab.texts(css(".account li")).has("Flew near the edge 44–78 m +1.0 m")
  expect colors_at(tab, 48.2, 132.0).has(green)
  expect colors_at(tab, 82.0, 132.0)[0] == "faint"

  tab.resize(390, 800)
  wait(400ms)
  expect colors_at(tab, 128.5, 132.0)[0] == Jumper.kenji.color
  expect not tab.overflows_horizontally(css(".backdrop"))
}

test "the chart opens on the latest round, and can go back to an earlier one" {
  set_time_limit(3m)
  tab = open_game()
  play_round(tab)
  tab.click("Next round")
  tab.click("Jump")
  fly_well(tab)
  expect text_of(tab, ".marks h2") == "123.0 m · Telemark"
  tab.click("See the standings")
  wait(400ms)
  expect text_of(tab, ".account li:last-child") == "This flight 123.0 m"
  expect colors_at(tab, 123.0, 131.0)[0] == Jumper.you.color
  expect text_of(tab, ".points div:last-child")
    == "Points {text_of(tab, "tr:has(.you) td:nth-child(4) small")}"
  tab.click("Round 1")
  wait(400ms)
  expect text_of(tab, ".account li:last-child") == "This flight 82.0 m"
  expect text_of(tab, ".points div:last-child") == "Points 130.2"
  expect colors_at(tab, 82.0, 132.0)[0] == Jumper.you.color
}

test "below each account are its points, which add up to those in the standings" {
  set_time_limit(2m)
  tab = open_game()
  play_round(tab)
  for (name, items, points) in [
    ("Ingrid", "Distance 132.0 | Style 60.0 | Two-footed −4.0", "188.0"),
    ("Kenji", "Distance 128.0 | Style 60.0 | Torn air −1.2", "186.8"),
    ("Oskar", "Distance 128.5 | Style 60.0", "188.5"),
    ("You", "Distance 82.0 | Style 60.0 | Two-footed −4.0 | Torn air −7.8", "130.2"),
  ] {
    tab.click(name)
    expect text_of(tab, ".points div") == "{items} | Points {points}"
    expect tab.texts(in_row(name, css("small"))) == [points]
  }
}
