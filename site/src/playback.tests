import ./rules/hill { Hill, HillNumber }
import ./rules/jury { trial_pilot }
import ./rules/round { Round }

test "at any frame rate a jump ends the same, after a flight of over a quarter of a minute" {
  frame = 1.0 / each(10.0, 60.0, 144.0)
  trial = Round(Hill.numbered(1), 0, 14).trial
  var playback = Playback(trial.conditions), seconds_in_air = 0.0
  while not playback.has_landed() {
    playback.play(frame, motion => trial_pilot.control(motion, trial.conditions))
    if not playback.jump.now.is_on_inrun() { seconds_in_air += frame }
  }

  expect playback.jump.outcome == trial.outcome
  expect 15.0 < seconds_in_air < 20.0
}

test "the replay behind the briefing skips the inrun, and is still the jury's trial" (
  number: HillNumber,
) {
  trial = Round(Hill.numbered(number), 0, 14).trial
  var replay = Playback.from_lip(trial.conditions)
  while not replay.has_landed() {
    replay.play(0.1, motion => trial_pilot.control(motion, trial.conditions))
  }

  expect replay.jump == trial
}
