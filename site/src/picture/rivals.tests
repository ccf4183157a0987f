import ../playback { Playback }
import ../rules/hill { Hill }

test "a rival is drawn level with a player who flies just as they did, and stays where they land" {
  held = Round(Hill.numbered(1), 0, 14)
  twin = jumpers.rival_pilots(held.conditions.hill, 0)[0]
  var shown = Playback(held.conditions)
  shown.play(0.1, motion => twin.control(motion, held.conditions))
  while not shown.has_landed() {
    expect (position_at(held.jumps[0], shown.ticks()) - shown.motion().position).length() < 0.001
    shown.play(0.1, motion => twin.control(motion, held.conditions))
  }

  expect position_at(held.jumps[0], 9999.5) == shown.jump.now.position
}
