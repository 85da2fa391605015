// The canvas, and the loop that keeps it painted.
import browser
import ./picture/dark
import ./picture/daylight
import ./picture/motion { Cue, Motion }
import ./plans/geometry { Area }
import ./tale

live cue = Cue { night: tale.tonight, held: tale.held, today: tale.today }

live description = match tale.today {
  some(today) => "{today.home.title} in the morning sun, opened like a doll’s house"
  none => "Floor plans, laid over one another in the dark: "
    + tale.tonight.possible.map(home => home.title).join(", ")
}

pub view Picture() {
  <div class="picture">
    <canvas role="img" aria-label={@description} on.mount={await animate(element)}></canvas>
  </div>
}

fn animate(canvas: HTMLCanvasElement) {
  pen = canvas.get_context("2d") else return
  var moving = Motion(@cue), last_frame = await Window.next_frame()
  loop {
    now = await Window.next_frame()
    is_still = Window.matches_media("(prefers-reduced-motion: reduce)")
    moving.next_frame(@cue, (now - last_frame) / 1000.0, is_still)
    last_frame = now
    area = wipe(canvas, pen)
    if moving.light() < 1.0 { dark.paint(pen, area, tale.tonight, moving) }
    if tale.today is some(today) { daylight.paint(pen, area, today, moving) }
  }
}

// Clears the canvas and matches it to the screen's pixels. Returns its area in CSS pixels.
fn wipe(canvas: HTMLCanvasElement, pen: CanvasRenderingContext2D) -> Area {
  area = Area(0, 0, F64(canvas.client_width), F64(canvas.client_height))
  ratio = min(window.device_pixel_ratio, 2.0)
  (width, height) =
    ((area.width() * ratio).to_int_clamped(), (area.depth() * ratio).to_int_clamped())
  if canvas.width != width { canvas.width = width }
  if canvas.height != height { canvas.height = height }
  pen.set_transform(ratio, 0, 0, ratio, 0, 0)
  pen.clear_rect(0, 0, area.width(), area.depth())
  area
}
