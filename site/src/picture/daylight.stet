// Paints the morning: light spreads from the lamp, and the plan turns and stands up as a model.
import browser
import math { tau }
import ../homes { Home }
import ../model/decor { decor_of }
import ../model/house
import ../model/solid { back_to_front }
import ../morning { Morning }
import ../plans/geometry { Area }
import ../plans/survey { plan_of }
import ./brush { Brush, lit }
import ./camera { Camera }
import ./motion { Motion }
import ./shapes

pub fn paint(pen: CanvasRenderingContext2D, canvas: Area, today: Morning, motion: Motion) {
  camera = Camera(motion.pose(today.home), motion.frame, canvas)
  pen.save()
  pen.line_cap = :round
  pen.line_join = :round
  if motion.light() < 1.0 {
    lamp = camera.pixel(plan_of(today.home).light)
    pen.begin_path()
    pen.arc(lamp.x, lamp.y, motion.light() * canvas.width().hypot(canvas.depth()), 0, tau)
    pen.clip()
  }

  paint_sky(pen, canvas, today.home)
  for part in back_to_front(house.build(today.home)) {
    shapes.paint(Brush { pen, camera }, part, motion.seconds)
  }

  pen.restore()
}

fn paint_sky(pen: CanvasRenderingContext2D, canvas: Area, home: Home) {
  (center, radius) = (canvas.center(), 0.49 * min(canvas.width(), canvas.depth()))
  sky = pen.create_linear_gradient(0, center.y - radius, 0, center.y + radius)
  sky.add_color_stop(0, lit(decor_of(home).sky))
  sky.add_color_stop(0.5, lit(0xfff0d4))
  sky.add_color_stop(1, lit(0xfdd9a0, opacity: 0.0))
  pen.fill_style = sky
  pen.begin_path()
  pen.arc(center.x, center.y, radius, 0, tau)
  pen.fill()
}
