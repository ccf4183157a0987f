import test_tabs { role, wait }
import ./page_helpers { open_game, wait_for_lip }
import ./rules/contest { Contest }
import ./rules/hill { Hill }
import ./rules/pilot { Pilot }

fn frequency_at(margin: F64) -> F64 {
  given = Contest(Hill.numbered(1)).current_round().conditions
  var shown = Playback.from_lip(given)
  shown.play(5.0, motion => Pilot { margin }.control(motion, given))
  rush_of(shown).frequency
}

test "the pitch rises toward the limit, and drops past it" {
  expect frequency_at(-2.0) < frequency_at(12.0) < frequency_at(2.0)
}

test "the sound starts off, and can be turned on and off in the middle of a jump" with test_tabs {
  button = role(:button, name: "Sound")
  tab = open_game()
  expect tab.attribute(button, "aria-pressed") == "false"
  tab.click("Jump")
  tab.click(button)
  wait_for_lip(tab)

  // The button has the focus, but in the air Space is for springing.
  tab.press("space")
  wait(200ms)
  expect tab.attribute(button, "aria-pressed") == "true"
  tab.click(button)
  expect tab.attribute(button, "aria-pressed") == "false"
}
