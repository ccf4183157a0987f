import browser
import ./picture/camera { Camera }
import ./picture/pen { pen_for }
import ./picture/scene
import ./playback { Playback }
import ./rules/contest { Contest }
import ./rules/hill { Hill }
import ./rules/jury
import ./rules/vector { Vector }

fn show_trial(canvas: HTMLCanvasElement) {
  conditions = Contest(Hill.numbered(1)).current().conditions
  var trial = Playback(conditions)
  var last_frame = await Window.next_frame()
  loop {
    now = await Window.next_frame()
    trial.play((now - last_frame) / 1000.0, motion => jury.trial_pilot.control(motion, conditions))
    last_frame = now
    (width, height) = Window.size()
    size = Vector { x: F64(width), y: F64(height) }
    pen = pen_for(canvas, size) else continue
    camera = Camera.following(trial.shown().position, size, Vector { x: 0.4, y: 0.42 })
    scene.draw_hill(pen, camera, trial, now / 1000.0)
    scene.draw_jumper(pen, camera, trial, "#ffa53d", now / 1000.0)
  }
}

view Page() {
  <canvas
    class="stage"
    role="img"
    aria-label="The hill"
    on.mount={await show_trial(element)}
  ></canvas>
}
