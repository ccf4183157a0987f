import test_tabs
import ../page_helpers { open_game, play_round, text_of }

with test_tabs

test "a hill that's chosen by number is in the address, and comes back the same" {
  tab = open_game()
  tab.type("Hill number", "3")
  tab.press("enter")
  expect tab.address() == "/?hill=3"
  facts = text_of(tab, ".facts dd")
  expect facts.starts_with("1 of 3 | 14 | 0.3 m/s behind")
  expect text_of(tab, ".ruling").ends_with("so the gate stays.")
  tab.reload()
  expect text_of(tab, ".facts dd") == facts
  tab.click("Another hill")
  expect tab.value("Hill number") != "3" and tab.address() == "/?hill={tab.value("Hill number")}"
}

test "a number that's no hill's is refused in the field, and means hill 1 in the address" {
  wrong = each("0", "10000", "steep", "")
  tab = open_game(address: "/?hill={wrong}")
  expect tab.is_visible("Silver Leap")
  tab.type("Hill number", wrong)
  tab.press("enter")
  expect tab.is_visible("Silver Leap") and tab.is_visible("Choose a hill from 1 to 9999.")
  expect tab.value("Hill number") == "1"
}

test "a gate that has come down several steps is where the next round's trial starts" {
  set_time_limit(2m)
  tab = open_game(address: "/?hill=5")
  expect text_of(tab, ".ruling")
    == "The jury's trial jump from gate 14 went 138.0 m, past the K point, so the gate comes down to 11."
  play_round(tab)
  tab.click("Next round")
  expect text_of(tab, ".ruling")
    == "The jury's trial jump from gate 11 went 124.0 m, so the gate stays."
  expect text_of(tab, ".facts dd").starts_with("2 of 3 | 11 | 0.1 m/s behind")
}
