import test_tabs { css }
import ../page_helpers { open_game, play_round, point, text_of, wait_for_marks }

with test_tabs

test "a hill that's chosen by number is in the address, and comes back the same" {
  tab = open_game()
  tab.type("Hill number", "3")
  tab.press("enter")
  expect tab.address() == "/?hill=3"
  facts = text_of(tab, ".facts dd")
  expect facts.starts_with("1 of 3 | 14 | 0.3 m/s behind")
  expect text_of(tab, ".ruling").ends_with("so the gate stays.")
  tab.reload()
  expect text_of(tab, ".facts dd") == facts
  tab.click("Another hill")
  expect tab.value("Hill number") != "3" and tab.address() == "/?hill={tab.value("Hill number")}"
}

test "a number that's no hill's is refused in the field, and means hill 1 in the address" {
  wrong = each("0", "10000", "steep", "")
  tab = open_game(address: "/?hill={wrong}")
  expect tab.is_visible("Silver Leap")
  tab.type("Hill number", wrong)
  tab.press("enter")
  expect tab.is_visible("Silver Leap") and tab.is_visible("Choose a hill from 1 to 9999.")
  expect tab.value("Hill number") == "1"
}

test "the best jump is kept for its own hill, and a contest's hill can't change halfway" {
  set_time_limit(2m)
  tab = open_game()
  play_round(tab)
  tab.click("Next round")
  expect tab.count(css("input")) == 0
  tab.reload()
  expect text_of(tab, "hgroup p") == "K 130 m · your best 82.0 m"
  tab.visit("/?hill=2")
  expect text_of(tab, "hgroup p") == "K 100 m"
}

test "only a longer jump that's landed is a new best" {
  set_time_limit(3m)
  (half_meters, falls, is_best) = each((163, false, true), (164, false, false), (10, true, false))
  tab = open_game()
  before = `{"half_meters_by_hill":[[1,` + "{half_meters}" + `]]}`
  tab.store(:local, "records", before)
  tab.click("Jump")
  if falls { point(tab, 0.99, 0.99) }
  wait_for_marks(tab)
  expect tab.is_visible("Your best on this hill") == is_best
  expect (tab.stored(:local, "records") != before) == is_best
}

test "a gate that has come down several steps is where the next round's trial starts" {
  set_time_limit(2m)
  tab = open_game(address: "/?hill=5")
  expect text_of(tab, ".ruling")
    == "The jury's trial jump from gate 14 went 138.0 m, past the K point, so the gate comes down to 11."
  play_round(tab)
  tab.click("Next round")
  expect text_of(tab, ".ruling")
    == "The jury's trial jump from gate 11 went 124.0 m, so the gate stays."
  expect text_of(tab, ".facts dd").starts_with("2 of 3 | 11 | 0.1 m/s behind")
}

test "two tabs that jump at once, on different hills, both keep their bests" {
  set_time_limit(2m)
  (first, second) = (open_game(), open_game(address: "/?hill=2"))
  first.click("Jump")
  second.click("Jump")
  wait_for_marks(first)
  wait_for_marks(second)
  on_second = text_of(second, ".marks dl > :first-child dd")
  first.reload()
  second.reload()
  expect text_of(first, "hgroup p") == "K 130 m · your best 82.0 m"
  expect text_of(second, "hgroup p") == "K 100 m · your best {on_second} m"
}

test "one damaged best is passed over, and the others are kept through a later save" {
  set_time_limit(2m)
  tab = open_game()
  tab.store(:local, "records", `{"half_meters_by_hill":[[1,248],[7,300],[9,-20]]}`)
  tab.visit("/?hill=9")
  expect not text_of(tab, "hgroup p").contains("your best")
  tab.visit("/?hill=1")
  expect text_of(tab, "hgroup p") == "K 130 m · your best 124.0 m"
  tab.click("Jump")
  wait_for_marks(tab)
  expect text_of(tab, ".marks h2").starts_with("82.0 m")
  expect not tab.is_visible("Your best on this hill")

  tab.visit("/?hill=2")
  tab.click("Jump")
  wait_for_marks(tab)
  expect tab.is_visible("Your best on this hill")
  on_hill_2 = text_of(tab, ".marks dl > :first-child dd")
  for (number, best) in [(1, "124.0"), (7, "150.0"), (2, on_hill_2)] {
    tab.visit("/?hill={number}")
    expect text_of(tab, "hgroup p").ends_with(" · your best {best} m")
  }
}
